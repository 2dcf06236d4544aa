// The rules of one shopper's session. The shopper's connection owns it, and nothing here waits.
part session/specs, session/timing

import ./guide { Guide, Update }
import ./messages { FromHelper, FromShopper, Guidance, Refusal, ToHelper, ToShopper }
import ./numbering { Numbering }
import ./page { Edit, Focus, Item, Kind, Page, PageError, follows, keeps_numbers }
import ./pause { Pause }
import ./phrase { Phrase }
import ./remarks { Remarks }
import ./speech { Speech }
import ./wording

pub data Mail { to_shopper: List<ToShopper> = [], to_helper: List<ToHelper> = [] }

// A page is `dropped` once a line about it has been refused, since the relay's copy may then differ
// from the real one, and keys worked out from it could land anywhere.
type View = blank | loading(Page) | shown(Page) | dropped

pub type Session {
  has_helper: Bool = false,
  view: View = :blank,
  pages_begun: Int = 0,
  guide: Guide = Guide.new(),
  speech: Speech = Speech.new(),
  remarks: Remarks = Remarks.new(),
  were_directions_last: Bool = false,
  pause: Pause = :off,
  mail: Mail = Mail {},
}
  // Routes are worked out on the page that the shopper last sent, and on no other.
  claim if @view is :shown(page) {
    @guide.kinds == page.kinds() and @guide.numbering == page.numbering
  } else {
    @guide.kinds.is_empty()
  }
  // There's a pause whenever the focus is on a private field, however that came about.
  claim if @guide.focus is some(focus) and @view is :shown(page) and page.is_private(focus.item) {
    @pause is not :off
  }
  // Nothing is addressed to a helper who has gone, or kept for one who has yet to come.
  claim @has_helper or @mail.to_helper.is_empty()
  // What's queued for the shopper stays queued, in order, until it's taken to be sent.
  claim every method except [take_mail] { is_start(old @mail.to_shopper, @mail.to_shopper) }

pub fn Session.new() -> Session { Session {} }

// Returns what there is to send since the last call.
pub fn Session.take_mail(edit self) -> Mail {
  // A pause never holds something back without the shopper having been told, once.
  spec must_signal = old @pause is :holding and (old self).has_waiting()
  claim identical(result.to_helper, old @mail.to_helper)
  claim if must_signal {
    identical(result.to_shopper, old @mail.to_shopper + [:waiting])
      and identical(self, Session { ..old self, mail: Mail {}, pause: :signaled })
  } else {
    identical(result, old @mail) and identical(self, Session { ..old self, mail: Mail {} })
  }

  // The signal is added here so that it follows an event's other lines, whatever the event was.
  if @pause.needs_signal() and @has_something_to_say() {
    @pause.note(:signal_sent)
    @tell_shopper(:waiting)
  }

  replace(edit @mail, Mail {})
}

pub fn Session.hear_shopper(edit self, message: FromShopper, now: MonotonicTime) {
  // Reporting what's in a private field changes nothing, and sends nothing to anyone.
  claim if message is :value(item, _) and (old self).is_private(item) { identical(self, old self) }

  // A report about the speech changes only the estimate of it, and sends nothing to anyone.
  claim if message is :speaking | :quiet | :rate(_) { differ_only_in_speech(self, old self) }

  // A value is passed on only from a field that's known never to have been private, so not after a
  // refusal.
  claim @value_count() <= (old self).value_count()
    or (message is :value(item, _)
      and (old self).page()?.item(item) is some(field)
      and field.kind is :field
      and not field.has_been_private)

  // Only a new page forgets that an item has been private.
  claim message is :page(_) or remembers_private(old self, self)

  claim reports_change(old self, self)
  claim @speech_count() == (old self).speech_count()

  // The shopper can end the pointing, but can't turn it to another item.
  claim @guide.target() is none or @guide.target() == (old @guide).target()

  claim remembers_directions(old self, self)
  claim if message is :focus(focus) and (old self).fits(message) {
    ends_on_arrival(old self, focus, self)
  }

  // Each page has a number of its own, so pointing that was meant for an earlier one can't count.
  claim if message is :page(_) {
    @pages_begun == old @pages_begun + 1 and @page()?.number == @pages_begun
  } else {
    @pages_begun == old @pages_begun
      and (@page() is none or @page()?.number == (old self).page()?.number)
  }

  // Dismissing gets rid of the helper, and of all that they left waiting.
  claim if message is :dismiss {
    not @has_helper and @remarks.held.is_empty() and @guide.target() is none
  } else {
    @has_helper == old @has_helper and @remarks.held == old @remarks.held
  }

  // The estimate of the speech follows the shopper's reports, and only those.
  claim @speech.relay_ends == old @speech.relay_ends
  claim @speech.rate == if message is :rate(rate) { rate } else { old @speech.rate }
  claim match message {
    :speaking => @speech.reader_ends is none
    :quiet => @speech.reader_ends is some(ends) and ends <= now
    :focus(focus)
      if (old self).new_item(focus) is some(item) and old @speech.reader_ends is not none =>
        @speech.reader_ends == now + @speech.time_to_say(wording.reading(item))
    else => @speech.reader_ends == old @speech.reader_ends
  }

  // Whenever the shopper says where they are, and when a pause ends, speech goes unhidden only if
  // the relay can see them on an item that isn't private.
  claim if @pause is :off and (message is :focus(_) | :away or old @pause is not :off) {
    @view is :shown(page) and @guide.focus is some(focus) and not page.is_private(focus.item)
  }

  // Only an accepted focus on an item that isn't private ends a pause, and only `ready` makes a gap
  // in one. Any other focus begins one, and so does `away`, or the focused item's becoming private.
  claim @pause == match message {
    :focus(focus) if (old self).fits(message) and not (old self).is_private(focus.item) => :off
    :focus(_) | :away if old @pause is :off => :holding
    :change(change) if old @pause is :off and (old self).makes_focus_private(change) => :holding
    :ready if old @pause is not :off => :ready
    :dismiss if old @pause is not :off => :holding
    else => old @pause
  }

  // The relay drops the page just when a line doesn't fit it, and then until the next one begins.
  claim (@view is :dropped)
    == (not (old self).fits(message) or (old @view is :dropped and message is not :page(_)))

  // Otherwise its page and focus are the ones reported, and it shows only a complete page.
  claim if @view is :shown(_) { message is :end or old @view is :shown(_) }
  claim if @view is :loading(_) { message is :page(_) or old @view is :loading(_) }
  claim @view is :dropped or match message {
    :page(_) => @view is :loading(page) and page.items.is_empty() and @guide.focus is none
    :item(kind, _) => @view is :loading(page) and page.kinds() == (old self).kinds() + [kind]
    :end => @view is :shown(page) and page.kinds() == (old self).kinds()
    :change(change) => @guide.focus
      == if change is :remove(item) and old @guide.focus?.item == item {
        none
      } else {
        old @guide.focus
      }
    :focus(focus) => @guide.focus == focus and @kinds() == (old self).kinds()
    :away => @guide.focus is none and @kinds() == (old self).kinds()
    else => @guide.focus == old @guide.focus and @kinds() == (old self).kinds()
  }

  claim if message is :change(change) and (old self).fits(message) {
    is_edited(old self, change, self)
  }

  // An outline numbers its items from 0, and after that only an edit changes the numbers.
  claim if @page() is some(page) {
    was = (old self).page()?.numbering
    match message {
      :page(_) => page.numbering.used_count == 0
      :item(_, _) => was is some(before)
        and page.numbering.numbers == before.numbers + [before.used_count]
        and page.numbering.used_count == before.used_count + 1
      :change(_) => true
      else => page.numbering == was
    }
  }

  @obey_shopper(message, now) catch e {
    @drop_page(match e {
      Refusal(refusal) => refusal
      PageError(error) => refusal_for(error)
    })
  }
}

table refusal_for(error: PageError) -> Refusal {
  :too_large    => :page_too_large
  :no_such_item => :no_such_item
  :not_a_field  => :not_a_field
}

fn Session.obey_shopper(edit self, message: FromShopper, now: MonotonicTime) {
  match message {
    :page(title) => @begin_page(title)
    :item(kind, label) => @add_item(kind, label)
    :value(item, text) => @set_value(item, text)
    :end => @show_page()
    :change(change) => @edit_page(change)
    :focus(focus) => @move_to(focus, now)
    :away => @go_away()
    :rate(rate) => @speech.set_rate(rate)
    :speaking => @speech.reader_started()
    :quiet => @speech.reader_stopped()
    :ready => @pause.note(:ready_asked)
    :repeat => @announce(@guide.withdraw(:repeated))
    :cancel => @point_at(none)
    :dismiss => @dismiss_helper()
  }
}

fn Session.begin_page(edit self, title: Phrase) {
  @pages_begun += 1
  @change_view(:loading(Page.new(@pages_begun, title)))
}

fn Session.add_item(edit self, kind: Kind, label: Phrase) {
  if edit @view is :loading(page) { page.add(kind, label) } else { fail Refusal.out_of_order }
}

fn Session.set_value(edit self, item: Size, text: Phrase) {
  match edit @view {
    :loading(page) => _ = page.set_value(item, text)
    :shown(page) => if page.set_value(item, text) { @tell_helper(:value(item, text)) }
    :blank | :dropped => fail Refusal.out_of_order
  }
}

fn Session.show_page(edit self) {
  :loading(page) = copy @view else fail Refusal.out_of_order
  @tell_shopper(:page_accepted(page.number))
  @tell_helper(:page(page))
  @change_view(:shown(page))
}

fn Session.edit_page(edit self, asked: Edit) {
  claim succeeds == (old @view is :shown(page) and page.allows(asked))
  claim if fails { identical(self, old self) }
  claim if succeeds { is_edited(old self, asked, self) }
  claim if succeeds {
    @view is :shown(page) and page.number == (old self).page()?.number
  }

  spec begins_pause = old @pause is :off and (old self).makes_focus_private(asked)
  spec pause = if begins_pause { Pause.holding } else { old @pause }
  claim identical(self, Session { ..old self, view: @view, guide: @guide, mail: @mail, pause })
  claim @guide.target() is none or @guide.target() == (old @guide).target()
  claim if succeeds {
    @guide.focus
      == if asked is :remove(item) and old @guide.focus?.item == item {
        none
      } else {
        old @guide.focus
      }
  }

  claim reports_change(old self, self)
  claim @speech_count() == (old self).speech_count() and @value_count() == (old self).value_count()

  if edit @view is not :shown(page) { fail Refusal.out_of_order }
  change = page.counted_as(asked)
  item = page.apply(change)
  (focus_before, target_before) = (@guide.focus, @guide.target())
  update = @guide.edit_page(page.kinds(), page.numbering)
  if change is :rekind(_, :private_field) and @guide.focus?.item == item {
    @pause.note(:focus_made_private)
  }

  @tell_helper(:change(item, change))
  if @guide.focus != focus_before { @tell_helper(:away) }
  @announce(update)
  if @guide.target() != target_before { @tell_helper(:pointing(none)) }
  @tell_shopper(:edited)
}

// Only the first refusal is sent, since the rest of a long outline may already be on its way.
fn Session.drop_page(edit self, refusal: Refusal) {
  if @view is :dropped { return }
  @tell_shopper(:refused(refusal))
  @change_view(:dropped)
}

fn Session.change_view(edit self, take next: View) {
  was_shown = @view is :shown(_)
  update = match next {
    :shown(page) => @guide.change_page(page.kinds(), page.numbering)
    else => @guide.change_page([], Numbering.new())
  }

  @view = next
  @announce(update)
  if was_shown { @tell_helper(:no_page) }
}

fn Session.move_to(edit self, focus: Focus, now: MonotonicTime) {
  claim succeeds == (old self).fits(:focus(focus))
  claim if fails {
    identical(self, Session { ..old self, pause: @pause })
  } else {
    @guide.focus == focus
  }

  claim if succeeds { ends_on_arrival(old self, focus, self) }
  claim identical(@view, old @view)
    and (@guide.target() is none or @guide.target() == (old @guide).target())
  claim @pause
    == if succeeds and not @is_private(focus.item) {
      :off
    } else if old @pause is :off {
      :holding
    } else {
      old @pause
    }

  claim reports_change(old self, self)
  claim @speech_count() == (old self).speech_count() and @value_count() == (old self).value_count()

  @pause.note(:place_reported)
  :shown(page) = @view else fail Refusal.out_of_order
  item = page.item(focus.item) else fail Refusal.no_such_item
  if focus.item != @guide.focus?.item { @speech.read_item(wording.reading(item), now) }
  is_safe = item.kind is not :private_field
  @set_focus(focus)
  if is_safe { @pause.note(:place_seen_safe) }
}

fn Session.go_away(edit self) {
  @pause.note(:place_reported)
  @set_focus(none)
}

fn Session.set_focus(edit self, focus: Focus?) {
  proved require focus is not some(place) or @guide.numbering.has(place.item)
  proved require @pause is not :off

  if focus?.item != @guide.focus?.item {
    @tell_helper(if focus is some(place) { :focus(place.item) } else { :away })
  }

  @announce(@guide.move_to(focus))
}

fn Session.dismiss_helper(edit self) {
  @lose_helper()
  @point_at(none)
  @remarks.discard()
  @pause.note(:helper_dismissed)
}

pub fn Session.hear_helper(edit self, message: FromHelper) {
  // Nothing that a helper sends changes the page, moves the focus or makes room in the speech.
  claim identical(@view, old @view) and @guide.focus == old @guide.focus and @speech == old @speech
  claim reports_change(old self, self)
  claim @speech_count() == (old self).speech_count()
  claim @has_helper == (message is :joined or (old @has_helper and message is not :left))

  // What the helper says joins the end of the held remarks, and nothing else changes them.
  claim if message is :say(text) and text.size <= 500 and (old @remarks.held).size < 100 {
    @remarks.held.last() is some(remark)
      and remark.text == text
      and @remarks.held == old @remarks.held + [remark]
  } else {
    @remarks.held == old @remarks.held
  }

  // Pointing counts just if it names an item of the page that's shown now.
  claim match message {
    :point(number, item)
      if @view is :shown(page) and page.number == number and page.item(item) is not none =>
        @guide.target() == item
    :unpoint => @guide.target() is none
    else => @guide.target() == (old @guide).target()
  }

  claim remembers_directions(old self, self)
  claim @pages_begun == old @pages_begun

  // A remark that's held when no other is has a signal of its own. Nothing else touches the pause.
  claim @pause == match old @pause {
    :signaled if (old @remarks.held).is_empty() and not @remarks.held.is_empty() => :holding
    else => old @pause
  }

  match message {
    :joined => @welcome_helper()
    :say(text) => @hold_remark(text)
    :point(page, item) => @hear_point(page, item)
    :unpoint => @point_at(none)
    :garbled => @tell_helper(:refused(:unknown_command))
    :left => @lose_helper()
  }
}

fn Session.hold_remark(edit self, text: Phrase) {
  number = @remarks.hold(text) catch e {
    return @tell_helper(:refused(match e {
      :too_long => :remark_too_long
      :too_many => :too_many_remarks
    }))
  }

  if @remarks.held.size == 1 { @pause.note(:first_remark_held) }
  @tell_helper(:held(number))
}

// The helper names the page too, since it may have changed while the line was on its way.
fn Session.hear_point(edit self, number: Size, item: Size) {
  if @view is not :shown(page) or page.number != number {
    return @tell_helper(:refused(:stale_page))
  }

  if not @guide.numbering.has(item) { return @tell_helper(:refused(:no_such_item)) }
  @point_at(item)
}

fn Session.point_at(edit self, target: Size?) {
  proved require target is not some(item) or @guide.numbering.has(item)

  @announce(@guide.point_at(target))
  @tell_helper(:pointing(target))
}

pub fn Session.has_directions(self) -> Bool { @guide.standing is not none }

fn Session.has_something_to_say(self) -> Bool { @guide.is_due() or not @remarks.held.is_empty() }

// How long until `speak` has something to send, if nobody says anything first.
pub fn Session.time_until_speech(self, now: MonotonicTime) -> Duration {
  // Nothing waits longer than the speech or a pause makes it.
  claim if @has_waiting() and @pause is :off | :ready and @speech.reader_ends is some(ends) {
    now + result == max(now, max(ends, @speech.relay_ends))
  }

  if @pause.is_holding() or not @has_something_to_say() { return forever }
  from = @speech.has_room_from() else return forever
  if from <= now { 0s } else { from - now }
}

// Sends the next thing that's waiting to be spoken, if the speech has room and no pause holds it.
pub fn Session.speak(edit self, now: MonotonicTime) {
  claim @speech.rate == old @speech.rate and @speech.reader_ends == old @speech.reader_ends
  claim identical(@view, old @view) and @guide.focus == old @guide.focus
  claim @pages_begun == old @pages_begun and @has_helper == old @has_helper

  // In a pause, each thing that's let out uses up a `ready`.
  spec has_turn =
    (old @speech).has_room(now) and (old self).has_waiting() and old @pause is :off | :ready
  claim if has_turn {
    @speech_count() == (old self).speech_count() + 1
      and @pause == if old @pause is :off { :off } else { :holding }
  } else {
    identical(self, old self)
  }

  claim if has_turn {
    match @mail.to_shopper[(old @mail.to_shopper).size] {
      :remark(remark) => old @remarks.held == [remark] + @remarks.held
        and identical(@guide, old @guide)
        and @speech.relay_ends == now + @speech.time_to_say(remark.text)
      :guidance(:given(number, directions, sentence)) => @remarks.held == old @remarks.held
        and @view is :shown(page)
        and number == page.number
        and @speech.relay_ends == now + @speech.time_to_say(sentence)
        and @guide.focus == directions.from
        and (old @guide).target() == directions.target
        and guide.are_good(directions, page.kinds(), page.numbering)
        and page.item(directions.target) is some(target)
        and sentence == wording.sentence(directions.keys, target)
        and (if directions.keys.is_empty() {
          @guide.target() is none
        } else {
          @guide.standing == directions
        })
      else => false
    }
  }

  // Directions can't keep a remark waiting for more than one turn, nor remarks keep directions.
  claim if has_turn {
    is_remark = @mail.to_shopper[(old @mail.to_shopper).size] is :remark(_)
    @were_directions_last == not is_remark
      and is_remark
        == (not (old @remarks.held).is_empty()
          and (old @were_directions_last or not (old @guide).is_due()))
  }

  if @pause.is_holding() or not @has_something_to_say() or not @speech.has_room(now) { return }
  @pause.note(:speech_let_out)

  // Directions and remarks take turns. Otherwise a talkative helper could hold up a correction, or
  // one correction after another could shut out "Wait, stop!".
  has_remark = not @remarks.held.is_empty()
  if @guide.is_due() and not (has_remark and @were_directions_last) {
    @give_directions(now)
  } else {
    @deliver_remark(now)
  }
}

fn Session.deliver_remark(edit self, now: MonotonicTime) {
  proved require @speech.has_room(now) and not @remarks.held.is_empty()

  remark = @remarks.release()
  @speech.say(remark.text, now)
  @were_directions_last = false
  @tell_shopper(:remark(remark))
  @tell_helper(:delivered(remark.number))
}

fn Session.give_directions(edit self, now: MonotonicTime) {
  proved require @speech.has_room(now)

  directions = @guide.give()
  :shown(page) = @view else panic("there's a focus only on a page that's shown")
  target = page.item(directions.target) else panic("the pointer is on the page")
  sentence = wording.sentence(directions.keys, target)
  @speech.say(sentence, now)
  @were_directions_last = true
  @tell_both(:given(page.number, directions, sentence))
  if directions.keys.is_empty() { @announce(:arrived(directions.number)) }
}

fn Session.announce(edit self, update: Update?) {
  if update is some(news) { @tell_both(:updated(news)) }
}

fn Session.tell_both(edit self, guidance: Guidance) {
  @tell_shopper(:guidance(guidance))
  @tell_helper(:guidance(guidance))
}

fn Session.welcome_helper(edit self) {
  @has_helper = true
  @tell_shopper(:helper_joined)
  @tell_helper(:welcome)
  if @view is :shown(page) { @tell_helper(:page(page)) }
  if @guide.focus is some(focus) { @tell_helper(:focus(focus.item)) }
  if @guide.target() is some(item) { @tell_helper(:pointing(item)) }
}

fn Session.lose_helper(edit self) {
  if @has_helper { @tell_shopper(:helper_left) }
  @has_helper = false
  @mail.to_helper.clear()
}

fn Session.tell_shopper(edit self, take message: ToShopper) { @mail.to_shopper.push(message) }

fn Session.tell_helper(edit self, take message: ToHelper) {
  if @has_helper { @mail.to_helper.push(message) }
}
