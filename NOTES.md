# Notes

## Rules that must always hold
1. If I press the keys I'm given, from where I said I was, I land on the item pointed at. When my
   moving, an edit or a new page makes them wrong, I'm told at once that they're withdrawn, on a private
   field too.
2. My helper can never press anything, or type into a field, not even through the keys I'm given.
3. My helper never learns what's in a private field. Once an item has been private, they're sent no
   more of its values on that page. In a pause, which there always is while the relay knows that I'm on
   a private field, neither what my helper is sent nor when it's sent depends on my speech, except for
   the one thing that each `ready` lets out.
4. Nothing from my helper talks over my speech, and the remarks that wait reach me in order, once.
5. Only the one helper I invited sees my page, and only until I dismiss them.
6. However the page is edited, the pointer is on the very item that my helper pointed at, or it's gone.
   A change of kind never moves or drops the pointer, or my focus.
7. A helper who follows the edits sees the same page as one who has just joined.
8. Once I've had directions to an item and reached it, I'm not sent there again unless my helper
   points again.

## Other rules

### Directions
- The keys are those of NVDA's browse mode.
- Any move but the next step withdraws the directions, unless it lands on the target. The pointer
  stays, and new directions follow once the speech has room.
- Directions name an item by its present label and kind, with one space between words. A label of over 80
  bytes is cut to between 60 and 80, and a blank one is "unlabeled".
- Pointing at the item that's already pointed at doesn't make a new pointer, so reaching it still brings
  `arrived`.

### Edits
- Keys that still land on the pointed item stand, even by other stops or a longer way than needed. A jump
  or an arrow with nothing ahead of it lands nowhere. Directions that an edit spoils are withdrawn as
  `page-changed`.
- Removing the pointed item withdraws the directions as `gone`, and the helper then gets `not-pointing`,
  even if none stood.
- Removing the focused item withdraws them as `page-changed`, and the helper gets `away` straight after
  `remove`. New directions wait for the next `focus`.
- Giving an item the kind that it has changes nothing, but is answered and passed on.
- The shopper's `edited` comes before any new directions.

### Speech
- A move counts as reading the new item aloud, until `quiet`. After `speaking`, only `quiet` makes room.
- `quiet` and a new rate don't change the time allowed for what the relay has already sent.
- Directions and remarks wait for the rest of a shopper's line.

### Private fields and the pause
- A private field's label isn't private, since the helper has to see "Card number" to point at it.
- A `focus` on a private field begins a pause with or without `typing`. Refusing any line but `focus`
  begins none, and nor does a new page or removing the focused item. Beginning one during one changes
  nothing.
- In a pause, every line but directions and remarks is sent at once.
- What `ready` lets out goes by the usual turns, when the speech has room. If nothing is waiting, it's
  kept for the next to come. Several unused ones count as one, and `dismiss` or the end of the pause
  forgets it. Outside a pause it does nothing.
- `waiting` is sent to the shopper as soon as directions or a remark are waiting in a pause with no
  unused `ready`, even during speech, and after the other lines from the same event. It isn't sent again
  in that pause until something has been let out, the shopper says `dismiss`, or a remark is held when
  no other is. Directions count as waiting only once there's a focus on the present page for them to
  start from.
- The helper can tell that the focus is on a private field, and when directions and remarks are sent.
  They're sent no line about a pause, `ready` or `waiting`.

### Helpers who come and go
- Whenever a helper goes, the shopper gets a new code. The pointer outlasts a helper who leaves, but
  `dismiss` drops it.
- A helper who joins late is told the pointer, but not the directions that stand. So they may be sent
  `progress`, `arrived` or `delivered` for something that they never saw.
- A helper is dropped who falls both 4 MiB and a second behind, where each event counts for 64 bytes more
  than its lines. At 4 MiB, the shopper's next line waits for the rest of that second, or until there's
  space. While directions stand it's a tenth of a second, so that a withdrawal still comes at once.

### Lines
- After a shopper's line is refused, the relay ignores lines about the page until the next `page`. A
  shopper's line that can't be read at all ends the session.
- An edit is refused as `out-of-order` with no complete page, else `no-such-item`, else
  `page-too-large`. A removed item is `no-such-item` in every line, from either side.
- A session may be silent for any time, but a line has 60 seconds from its first byte. A new connection
  also has 60 seconds in which to begin its first line, so that one can take two minutes in all.
- Control characters and direction marks in any text become spaces.
