// What each of the shopper's lines does.
part of session

pub fn Session.hear_shopper(edit self, message: FromShopper, now: MonotonicTime) {
  // Reporting what's in a private field changes nothing, and sends nothing to anyone.
  claim if message is :value(item, _) and (old self).is_private(item) { identical(self, old self) }

  // A report about the speech changes only the estimate of it, and sends nothing to anyone.
  claim if message is :speaking | :quiet | :rate(_) { differ_only_in_speech(self, old self) }

  // A value is passed on only from a field that's known never to have been private, so not after a
  // refusal.
  claim @value_count() <= (old self).value_count()
    or (message is :value(item, _)
      and (old self).page()?.item(item) is some(field)
      and field.kind is :field
      and not field.has_been_private)

  // Only a new page forgets that an item has been private.
  claim message is :page(_) or remembers_private(old self, self)

  claim reports_change(old self, self)
  claim @speech_count() == (old self).speech_count()

  // The shopper can end the pointing, but can't turn it to another item.
  claim @guide.target() is none or @guide.target() == (old @guide).target()

  claim remembers_directions(old self, self)
  claim if message is :focus(focus) and (old self).fits(message) {
    ends_on_arrival(old self, focus, self)
  }

  // Each page has a number of its own, so pointing that was meant for an earlier one can't count.
  claim if message is :page(_) {
    @pages_begun == old @pages_begun + 1 and @page()?.number == @pages_begun
  } else {
    @pages_begun == old @pages_begun
      and (@page() is none or @page()?.number == (old self).page()?.number)
  }

  // Dismissing gets rid of the helper, and of all that they left waiting.
  claim if message is :dismiss {
    not @has_helper and @remarks.held.is_empty() and @guide.target() is none
  } else {
    @has_helper == old @has_helper and @remarks.held == old @remarks.held
  }

  // The estimate of the speech follows the shopper's reports, and only those.
  claim @speech.relay_ends == old @speech.relay_ends
  claim @speech.rate == if message is :rate(rate) { rate } else { old @speech.rate }
  claim match message {
    :speaking => @speech.reader_ends is none
    :quiet => @speech.reader_ends is some(ends) and ends <= now
    :focus(focus)
      if (old self).new_item(focus) is some(item) and old @speech.reader_ends is not none =>
        @speech.reader_ends == now + @speech.time_to_say(wording.reading(item))
    else => @speech.reader_ends == old @speech.reader_ends
  }

  // Whenever the shopper says where they are, and when a pause ends, speech goes unhidden only if
  // the relay can see them on an item that isn't private.
  claim if @pause is :off and (message is :focus(_) | :away or old @pause is not :off) {
    @view is :shown(page) and @guide.focus is some(focus) and not page.is_private(focus.item)
  }

  // Only an accepted focus on an item that isn't private ends a pause, and only `ready` makes a gap
  // in one. Any other focus begins one, and so does `away`, or the focused item's becoming private.
  claim @pause == match message {
    :focus(focus) if (old self).fits(message) and not (old self).is_private(focus.item) => :off
    :focus(_) | :away if old @pause is :off => :holding
    :change(change) if old @pause is :off and (old self).makes_focus_private(change) => :holding
    :ready if old @pause is not :off => :ready
    :dismiss if old @pause is not :off => :holding
    else => old @pause
  }

  // The relay drops the page just when a line doesn't fit it, and then until the next one begins.
  claim (@view is :dropped)
    == (not (old self).fits(message) or (old @view is :dropped and message is not :page(_)))

  // Otherwise its page and focus are the ones reported, and it shows only a complete page.
  claim if @view is :shown(_) { message is :end or old @view is :shown(_) }
  claim if @view is :loading(_) { message is :page(_) or old @view is :loading(_) }
  claim @view is :dropped or match message {
    :page(_) => @view is :loading(page) and page.items.is_empty() and @guide.focus is none
    :item(kind, _) => @view is :loading(page) and page.kinds() == (old self).kinds() + [kind]
    :end => @view is :shown(page) and page.kinds() == (old self).kinds()
    :change(change) => @guide.focus
      == if change is :remove(item) and old @guide.focus?.item == item {
        none
      } else {
        old @guide.focus
      }
    :focus(focus) => @guide.focus == focus and @kinds() == (old self).kinds()
    :away => @guide.focus is none and @kinds() == (old self).kinds()
    else => @guide.focus == old @guide.focus and @kinds() == (old self).kinds()
  }

  claim if message is :change(change) and (old self).fits(message) {
    is_edited(old self, change, self)
  }

  // An outline numbers its items from 0, and after that only an edit changes the numbers.
  claim if @page() is some(page) {
    was = (old self).page()?.numbering
    match message {
      :page(_) => page.numbering.used_count == 0
      :item(_, _) => was is some(before)
        and page.numbering.numbers == before.numbers + [before.used_count]
        and page.numbering.used_count == before.used_count + 1
      :change(_) => true
      else => page.numbering == was
    }
  }

  @obey_shopper(message, now) catch e {
    @drop_page(match e {
      Refusal(refusal) => refusal
      PageError(error) => refusal_for(error)
    })
  }
}

fn Session.obey_shopper(edit self, message: FromShopper, now: MonotonicTime) {
  match message {
    :page(title) => @begin_page(title)
    :item(kind, label) => @add_item(kind, label)
    :value(item, text) => @set_value(item, text)
    :end => @show_page()
    :change(change) => @edit_page(change)
    :focus(focus) => @move_to(focus, now)
    :away => @go_away()
    :rate(rate) => @speech.set_rate(rate)
    :speaking => @speech.reader_started()
    :quiet => @speech.reader_stopped()
    :ready => @pause.note(:ready_asked)
    :repeat => @announce(@guide.withdraw(:repeated))
    :cancel => @point_at(none)
    :dismiss => @dismiss_helper()
  }
}

fn Session.begin_page(edit self, title: Phrase) {
  @pages_begun += 1
  @change_view(:loading(Page.new(@pages_begun, title)))
}

fn Session.add_item(edit self, kind: Kind, label: Phrase) {
  if edit @view is :loading(page) { page.add(kind, label) } else { fail Refusal.out_of_order }
}

fn Session.set_value(edit self, item: Size, text: Phrase) {
  match edit @view {
    :loading(page) => _ = page.set_value(item, text)
    :shown(page) => if page.set_value(item, text) { @tell_helper(:value(item, text)) }
    :blank | :dropped => fail Refusal.out_of_order
  }
}

fn Session.show_page(edit self) {
  :loading(page) = copy @view else fail Refusal.out_of_order
  @tell_shopper(:page_accepted(page.number))
  @tell_helper(:page(page))
  @change_view(:shown(page))
}

fn Session.edit_page(edit self, asked: Edit) {
  claim succeeds == (old @view is :shown(page) and page.allows(asked))
  claim if fails { identical(self, old self) }
  claim if succeeds { is_edited(old self, asked, self) }
  claim if succeeds {
    @view is :shown(page) and page.number == (old self).page()?.number
  }

  spec begins_pause = old @pause is :off and (old self).makes_focus_private(asked)
  spec pause = if begins_pause { Pause.holding } else { old @pause }
  claim identical(self, Session { ..old self, view: @view, guide: @guide, mail: @mail, pause })
  claim @guide.target() is none or @guide.target() == (old @guide).target()
  claim if succeeds {
    @guide.focus
      == if asked is :remove(item) and old @guide.focus?.item == item {
        none
      } else {
        old @guide.focus
      }
  }

  claim reports_change(old self, self)
  claim @speech_count() == (old self).speech_count() and @value_count() == (old self).value_count()

  if edit @view is not :shown(page) { fail Refusal.out_of_order }
  change = page.counted_as(asked)
  item = page.apply(change)
  (focus_before, target_before) = (@guide.focus, @guide.target())
  update = @guide.edit_page(page.kinds(), page.numbering)
  if change is :rekind(_, :private_field) and @guide.focus?.item == item {
    @pause.note(:focus_made_private)
  }

  @tell_helper(:change(item, change))
  if @guide.focus != focus_before { @tell_helper(:away) }
  @announce(update)
  if @guide.target() != target_before { @tell_helper(:pointing(none)) }
  @tell_shopper(:edited)
}

fn Session.move_to(edit self, focus: Focus, now: MonotonicTime) {
  claim succeeds == (old self).fits(:focus(focus))
  claim if fails {
    identical(self, Session { ..old self, pause: @pause })
  } else {
    @guide.focus == focus
  }

  claim if succeeds { ends_on_arrival(old self, focus, self) }
  claim identical(@view, old @view)
    and (@guide.target() is none or @guide.target() == (old @guide).target())
  claim @pause
    == if succeeds and not @is_private(focus.item) {
      :off
    } else if old @pause is :off {
      :holding
    } else {
      old @pause
    }

  claim reports_change(old self, self)
  claim @speech_count() == (old self).speech_count() and @value_count() == (old self).value_count()

  @pause.note(:place_reported)
  :shown(page) = @view else fail Refusal.out_of_order
  item = page.item(focus.item) else fail Refusal.no_such_item
  if focus.item != @guide.focus?.item { @speech.read_item(wording.reading(item), now) }
  is_safe = item.kind is not :private_field
  @set_focus(focus)
  if is_safe { @pause.note(:place_seen_safe) }
}

fn Session.go_away(edit self) {
  @pause.note(:place_reported)
  @set_focus(none)
}

fn Session.set_focus(edit self, focus: Focus?) {
  proved require focus is not some(place) or @guide.numbering.has(place.item)
  proved require @pause is not :off

  if focus?.item != @guide.focus?.item {
    @tell_helper(if focus is some(place) { :focus(place.item) } else { :away })
  }

  @announce(@guide.move_to(focus))
}

fn Session.dismiss_helper(edit self) {
  @lose_helper()
  @point_at(none)
  @remarks.discard()
  @pause.note(:helper_dismissed)
}

table refusal_for(error: PageError) -> Refusal {
  :too_large    => :page_too_large
  :no_such_item => :no_such_item
  :not_a_field  => :not_a_field
}

// Only the first refusal is sent, since the rest of a long outline may already be on its way.
fn Session.drop_page(edit self, refusal: Refusal) {
  if @view is :dropped { return }
  @tell_shopper(:refused(refusal))
  @change_view(:dropped)
}

fn Session.change_view(edit self, take next: View) {
  was_shown = @view is :shown(_)
  update = match next {
    :shown(page) => @guide.change_page(page.kinds(), page.numbering)
    else => @guide.change_page([], Numbering.new())
  }

  @view = next
  @announce(update)
  if was_shown { @tell_helper(:no_page) }
}
