// What each of the shopper's lines does.
part of session

pub fn Session.hear_shopper(edit self, message: FromShopper, now: MonotonicTime) {
  // Rule 1: directions never lapse untold, and go by the page and the focus that were reported.
  claim reports_change(old self, self)
  claim drops_page_on_misfit(old self, message, self)
  claim shows_only_complete_page(old self, message, self)
  claim follows_report(old self, message, self)

  // Rule 3: reporting a private value changes nothing, and no other line lets one out.
  claim if message is :value(item, _) and (old self).is_private(item) { identical(self, old self) }
  claim passes_on_only_plain_value(old self, message, self)
  claim message is :page(_) or remembers_private(old self, self)

  // Rule 3: a report about the speech changes only its estimate, and a pause hides the timing.
  claim if message is :speaking | :quiet | :rate(_) { differ_only_in_speech(self, old self) }
  claim @pause == (old self).pause_after(message)
  claim unhides_speech_only_if_safe(old self, message, self)

  // Rule 4: no line lets speech out by itself, and the estimate follows the reports.
  claim @speech_count() == (old self).speech_count()
  claim estimate_follows_report(old self, message, now, self)

  // Rules 4 and 5: only dismissing gets rid of the helper, and of all that they left waiting.
  claim if message is :dismiss {
    not @has_helper and @remarks.held.is_empty() and @guide.target() is none
  } else {
    @has_helper == old @has_helper and @remarks.held == old @remarks.held
  }

  // Rules 6 and 7: nothing turns the pointer to another item, and the helper can follow each edit.
  claim keeps_or_ends_pointer(old self, self)
  claim numbers_pages(old self, message, self)
  claim numbers_items(old self, message, self)
  claim if message is :change(change) and (old self).fits(message) {
    is_edited(old self, change, self)
  }

  // Rule 8: reaching the item ends a pointer that has had directions.
  claim remembers_directions(old self, self)
  claim if message is :focus(focus) and (old self).fits(message) {
    ends_on_arrival(old self, focus, self)
  }

  @obey_shopper(message, now) catch e {
    @drop_page(match e {
      Refusal(refusal) => refusal
      PageError(error) => refusal_for(error)
    })
  }
}

fn Session.obey_shopper(edit self, message: FromShopper, now: MonotonicTime) {
  match message {
    :page(title) => @begin_page(title)
    :item(kind, label) => @add_item(kind, label)
    :value(item, text) => @set_value(item, text)
    :end => @show_page()
    :change(change) => @edit_page(change)
    :focus(focus) => @move_to(focus, now)
    :away => @go_away()
    :rate(rate) => @speech.set_rate(rate)
    :speaking => @speech.reader_started()
    :quiet => @speech.reader_stopped()
    :ready => @pause.note(:ready_asked)
    :repeat => @announce(@guide.withdraw(:repeated))
    :cancel => @point_at(none)
    :dismiss => @dismiss_helper()
  }
}

fn Session.begin_page(edit self, title: Phrase) {
  @pages_begun += 1
  @change_view(:loading(Page.new(@pages_begun, title)))
}

fn Session.add_item(edit self, kind: Kind, label: Phrase) {
  if edit @view is :loading(page) { page.add(kind, label) } else { fail Refusal.out_of_order }
}

fn Session.set_value(edit self, item: Size, text: Phrase) {
  match edit @view {
    :loading(page) => _ = page.set_value(item, text)
    :shown(page) => if page.set_value(item, text) { @tell_helper(:value(item, text)) }
    :blank | :dropped => fail Refusal.out_of_order
  }
}

fn Session.show_page(edit self) {
  :loading(page) = copy @view else fail Refusal.out_of_order
  @tell_shopper(:page_accepted(page.number))
  @tell_helper(:page(page))
  @change_view(:shown(page))
}

fn Session.edit_page(edit self, asked: Edit) {
  // These claims are an edit's share of those of `hear_shopper`.
  claim succeeds == (old self).fits(:change(asked))
  claim if fails { identical(self, old self) }
  claim if succeeds { is_edited(old self, asked, self) }
  claim if succeeds {
    @view is :shown(page) and page.number == (old self).page()?.number
  }

  claim if succeeds { @guide.focus == (old self).focus_after(asked) }
  spec pause = (old self).pause_after(:change(asked))
  claim identical(self, Session { ..old self, view: @view, guide: @guide, mail: @mail, pause })
  claim keeps_or_ends_pointer(old self, self) and reports_change(old self, self)
  claim @speech_count() == (old self).speech_count() and @value_count() == (old self).value_count()

  if edit @view is not :shown(page) { fail Refusal.out_of_order }
  change = page.counted_as(asked)
  item = page.apply(change)
  (focus_before, target_before) = (@guide.focus, @guide.target())
  update = @guide.edit_page(page.kinds(), page.numbering)
  if change is :rekind(_, :private_field) and @guide.focus?.item == item {
    @pause.note(:focus_made_private)
  }

  @tell_helper(:change(item, change))
  if @guide.focus != focus_before { @tell_helper(:away) }
  @announce(update)
  if @guide.target() != target_before { @tell_helper(:pointing(none)) }
  @tell_shopper(:edited)
}

fn Session.move_to(edit self, focus: Focus, now: MonotonicTime) {
  // These claims are a move's share of those of `hear_shopper`.
  claim succeeds == (old self).fits(:focus(focus))
  claim if fails { identical(self, Session { ..old self, pause: @pause }) }
  claim if succeeds {
    @guide.focus == focus and ends_on_arrival(old self, focus, self)
  }

  claim identical(@view, old @view) and @pause == (old self).pause_after(:focus(focus))
  claim keeps_or_ends_pointer(old self, self) and reports_change(old self, self)
  claim @speech_count() == (old self).speech_count() and @value_count() == (old self).value_count()

  // This comes first, so that a focus which is refused begins a pause too.
  @pause.note(:place_reported)
  :shown(page) = @view else fail Refusal.out_of_order
  item = page.item(focus.item) else fail Refusal.no_such_item
  if focus.item != @guide.focus?.item { @speech.read_item(wording.reading(item), now) }
  is_safe = item.kind is not :private_field
  @set_focus(focus)
  if is_safe { @pause.note(:place_seen_safe) }
}

fn Session.go_away(edit self) {
  @pause.note(:place_reported)
  @set_focus(none)
}

fn Session.set_focus(edit self, focus: Focus?) {
  proved require focus is not some(place) or @guide.numbering.has(place.item)
  proved require @pause is not :off

  if focus?.item != @guide.focus?.item {
    @tell_helper(if focus is some(place) { :focus(place.item) } else { :away })
  }

  @announce(@guide.move_to(focus))
}

fn Session.dismiss_helper(edit self) {
  @lose_helper()
  @point_at(none)
  @remarks.discard()
  @pause.note(:helper_dismissed)
}

table refusal_for(error: PageError) -> Refusal {
  :too_large    => :page_too_large
  :no_such_item => :no_such_item
  :not_a_field  => :not_a_field
}

// Only the first refusal is sent, since the rest of a long outline may already be on its way.
fn Session.drop_page(edit self, refusal: Refusal) {
  if @view is :dropped { return }
  @tell_shopper(:refused(refusal))
  @change_view(:dropped)
}

fn Session.change_view(edit self, take next: View) {
  was_shown = @view is :shown(_)
  update = match next {
    :shown(page) => @guide.change_page(page.kinds(), page.numbering)
    else => @guide.change_page([], Numbering.new())
  }

  @view = next
  @announce(update)
  if was_shown { @tell_helper(:no_page) }
}
