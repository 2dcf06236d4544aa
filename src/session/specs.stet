// The terms that the session's claims use, in the order of the rules in NOTES.md. None of this is
// built. Where a term looks like the code that it checks, keep the two apart.
part of session

// Terms that several rules share.

spec fn is_start(start: [ToShopper], whole: [ToShopper]) -> Bool {
  start.size <= whole.size and identical(whole[..start.size], start)
}

spec fn Session.page(self) -> Page? {
  match @view {
    :loading(page) | :shown(page) => page
    :blank | :dropped => none
  }
}

spec fn Session.kinds(self) -> [Kind] {
  if @page() is some(page) { page.items.map(item => item.kind) } else { [] }
}

// Whether the line makes sense of the page so far, and keeps it within README.md's limits.
spec fn Session.fits(self, message: FromShopper) -> Bool {
  match message {
    :item(_, label) => @view is :loading(page)
      and page.items.size < 10_000
      and page.text_size + label.size <= 1 << 20
    :value(item, text) => @page() is some(page)
      and page.item(item) is some(field)
      and (field.kind is :private_field
        or (field.kind is :field and page.text_size - field.value.size + text.size <= 1 << 20))
    :end => @view is :loading(_)
    :change(change) => @view is :shown(page) and page.allows(change)
    :focus(focus) => @view is :shown(page) and page.item(focus.item) is not none
    else => true
  }
}

// Rule 1: directions lead to the item, or are withdrawn at once.

// If the directions that stood before have advanced or ended, the shopper's new mail says just how.
spec fn reports_change(before: Session, after: Session) -> Bool {
  after.guide.standing == before.guide.standing or any at, message in after.mail.to_shopper {
    at >= before.mail.to_shopper.size
      and message is :guidance(:updated(update))
      and guide.is_told(before.guide.standing, update, after.guide.standing)
  }
}

// The relay drops the page just when a line doesn't fit it, and then until the next one begins.
spec fn drops_page_on_misfit(before: Session, message: FromShopper, after: Session) -> Bool {
  (after.view is :dropped)
    == (not before.fits(message) or (before.view is :dropped and message is not :page(_)))
}

// Only `page` begins an outline, and only `end` shows one.
spec fn shows_only_complete_page(before: Session, message: FromShopper, after: Session) -> Bool {
  match after.view {
    :loading(_) => message is :page(_) or before.view is :loading(_)
    :shown(_) => message is :end or before.view is :shown(_)
    :blank | :dropped => true
  }
}

// Unless the page is dropped, its kinds and the focus are the ones reported.
spec fn follows_report(before: Session, message: FromShopper, after: Session) -> Bool {
  after.view is :dropped or match message {
    :page(_) => after.view is :loading(page) and page.items.is_empty() and after.guide.focus is none
    :item(kind, _) => after.view is :loading(page) and page.kinds() == before.kinds() + [kind]
    :end => after.view is :shown(page) and page.kinds() == before.kinds()
    :change(change) => after.guide.focus == before.focus_after(change)
    :focus(focus) => after.guide.focus == focus and after.kinds() == before.kinds()
    :away => after.guide.focus is none and after.kinds() == before.kinds()
    else => after.guide.focus == before.guide.focus and after.kinds() == before.kinds()
  }
}

spec fn Session.focus_after(self, change: Edit) -> Focus? {
  if change is :remove(item) and @guide.focus?.item == item { none } else { @guide.focus }
}

// Rule 3: the helper never learns what's in a private field.

spec fn Session.is_private(self, item: Size) -> Bool {
  @page() is some(page) and page.is_private(item)
}

spec fn Session.value_count(self) -> Int {
  @mail.to_helper.count(message => message is :value(_, _))
}

// A value is passed on only from a field that's known never to have been private, so not after a
// refusal.
spec fn passes_on_only_plain_value(before: Session, message: FromShopper, after: Session) -> Bool {
  after.value_count() <= before.value_count()
    or (message is :value(item, _)
      and before.page()?.item(item) is some(field)
      and field.kind is :field
      and not field.has_been_private)
}

// An item that has been private is known to have been, for as long as it's on the page.
spec fn remembers_private(before: Session, after: Session) -> Bool {
  opaque
  was = before.page() else return true
  now = after.page() else return true
  every item: Size {
    if was.has_been_private(item) { now.has_been_private(item) or now.item(item) is none }
  }
}

// Only an accepted focus on an item that isn't private ends a pause, and only `ready` makes a gap
// in one. Any other focus begins one, and so does `away`, or the focused item's becoming private.
spec fn Session.pause_after(self, message: FromShopper) -> Pause {
  match message {
    :focus(focus) if @fits(message) and not @is_private(focus.item) => :off
    :focus(_) | :away if @pause is :off => :holding
    :change(change) if @pause is :off and @makes_focus_private(change) => :holding
    :ready if @pause is not :off => :ready
    :dismiss if @pause is not :off => :holding
    else => @pause
  }
}

spec fn Session.makes_focus_private(self, change: Edit) -> Bool {
  @view is :shown(page)
    and page.counted_as(change) is :rekind(item, :private_field)
    and @guide.focus?.item == item
}

// Whenever the shopper says where they are, and when a pause ends, speech goes unhidden only if
// the relay can see them on an item that isn't private.
spec fn unhides_speech_only_if_safe(before: Session, message: FromShopper, after: Session) -> Bool {
  if after.pause is :off and (message is :focus(_) | :away or before.pause is not :off) {
    after.view is :shown(page)
      and after.guide.focus is some(focus)
      and not page.is_private(focus.item)
  }
}

spec fn differ_only_in_speech(a: Session, b: Session) -> Bool {
  identical(a, Session { ..b, speech: a.speech })
}

// Rule 4: nothing talks over the shopper's speech.

// How many of the messages in the shopper's mail are to be spoken.
spec fn Session.speech_count(self) -> Int {
  @mail.to_shopper.count(message => message is :remark(_) | :guidance(:given(_, _, _)))
}

spec fn Session.has_waiting(self) -> Bool {
  not @remarks.held.is_empty()
    or (@guide.focus is not none and @guide.target() is not none and @guide.standing is none)
}

// The estimate of the speech follows the shopper's reports, and only those.
spec fn estimate_follows_report(
  before: Session,
  message: FromShopper,
  now: MonotonicTime,
  after: Session,
) -> Bool {
  (was, speech) = (before.speech, after.speech)
  speech.relay_ends == was.relay_ends
    and speech.rate == (if message is :rate(rate) { rate } else { was.rate })
    and match message {
      :speaking => speech.reader_ends is none
      :quiet => speech.reader_ends is some(ends) and ends <= now
      :focus(focus) if before.new_item(focus) is some(item) and was.reader_ends is not none =>
        speech.reader_ends == now + speech.time_to_say(wording.reading(item))
      else => speech.reader_ends == was.reader_ends
    }
}

// The item that this report moves the focus to, if it's on the page and the focus was elsewhere.
spec fn Session.new_item(self, focus: Focus) -> Item? {
  :shown(page) = @view else return none
  if focus.item == @guide.focus?.item { none } else { page.item(focus.item) }
}

// Rules 6 and 7: the pointer stays on its item, and the helper sees the same page.

spec fn keeps_or_ends_pointer(before: Session, after: Session) -> Bool {
  after.guide.target() is none or after.guide.target() == before.guide.target()
}

// Each page has a number of its own, so pointing that was meant for an earlier one can't count.
spec fn numbers_pages(before: Session, message: FromShopper, after: Session) -> Bool {
  if message is :page(_) {
    after.pages_begun == before.pages_begun + 1 and after.page()?.number == after.pages_begun
  } else {
    after.pages_begun == before.pages_begun
      and (after.page() is none or after.page()?.number == before.page()?.number)
  }
}

// An outline numbers its items from 0, and after that only an edit changes the numbers.
spec fn numbers_items(before: Session, message: FromShopper, after: Session) -> Bool {
  now = after.page()?.numbering else return true
  match message {
    :page(_) => now.used_count == 0
    :item(_, _) => before.page()?.numbering is some(was)
      and now.numbers == was.numbers + [was.used_count]
      and now.used_count == was.used_count + 1
    :change(_) => true
    else => now == before.page()?.numbering
  }
}

// What an accepted edit does. The pointer stays on its item unless that's removed (rule 6), and
// directions stand just if they still lead there (rule 1). The helper is first sent an edit that
// makes their page the new one (rule 7), and the shopper is last sent `edited`.
spec fn is_edited(before: Session, asked: Edit, after: Session) -> Bool {
  opaque
  :shown(was) = before.view else return false
  :shown(now) = after.view else return false
  change = was.counted_as(asked)
  item = match change {
    :insert(_, _, _) => was.numbering.used_count
    :remove(named) | :relabel(named, _) | :rekind(named, _) => named
  }

  is_target_gone = change is :remove(_) and before.guide.target() == item
  still_lead =
    before.guide.standing is some(held) and guide.are_good(held, now.kinds(), now.numbering)
  keeps_numbers(was, item, change, now)
    and after.guide.target() == (if is_target_gone { none } else { before.guide.target() })
    and after.guide.standing == (if still_lead { before.guide.standing } else { none })
    and follows(was, item, change, now)
    and (not before.has_helper
      or after.mail.to_helper.get(before.mail.to_helper.size) == :change(item, change))
    and after.mail.to_shopper.size > before.mail.to_shopper.size
    and after.mail.to_shopper.last() == :edited
}

// Rule 8: the shopper isn't sent back to an item that they've reached.

// That a pointer has had directions is known for just as long as it lasts.
spec fn remembers_directions(before: Session, after: Session) -> Bool {
  after.guide.last_given()
    == if after.guide.target() == before.guide.target() { before.guide.last_given() } else { none }
}

// A move ends the pointer just if it's to that item and there have been directions, withdrawn or
// not. Both sides are then told.
spec fn ends_on_arrival(before: Session, focus: Focus, after: Session) -> Bool {
  opaque
  if before.guide.target() == focus.item and before.guide.last_given() is some(number) {
    arrival = Guidance.updated(:arrived(number))
    after.guide.target() is none
      and after.mail.to_shopper == before.mail.to_shopper + [:guidance(arrival)]
      and (not before.has_helper or after.mail.to_helper.last() == :guidance(arrival))
  } else {
    after.guide.target() == before.guide.target()
  }
}
