# Notes

## Open questions
- **Which screen reader?** The spec names none. The keys are those of NVDA's browse mode, where one
  arrow press moves by one item of the outline, and F stops at buttons as well as fields.
- **Is a private field's label private too?** It's taken not to be, since the helper has to see
  "Card number" to point at it. The shopper's program decides which fields are private.
- **Should a pointer outlive a page change?** It doesn't, even a small change, since the relay can't
  tell whether an item is still the one that the helper meant. The helper points again.

## Rules that must always hold
1. If I press the keys I'm given, from where I said I was, I land on the item pointed at.
2. When my moving or a new page makes my directions wrong, I'm told at once that they're withdrawn.
3. My helper can never press anything, or type into a field, not even through the keys I'm given.
4. My helper never learns what's in a private field.
5. Nothing from my helper talks over my speech, and the remarks that wait reach me in order, once.
6. Only the one helper I invited sees my page, and only until I dismiss them.
