// Lets directions and remarks out, as the shopper's speech has room for them.
part of session

// Sends the next thing that's waiting to be spoken, if the speech has room and no pause holds it.
pub fn Session.speak(edit self, now: MonotonicTime) {
  // Speaking changes nothing that either side has reported.
  claim @speech.rate == old @speech.rate and @speech.reader_ends == old @speech.reader_ends
  claim identical(@view, old @view) and @guide.focus == old @guide.focus
  claim @pages_begun == old @pages_begun and @has_helper == old @has_helper

  // Rules 3 and 4: one thing is let out just if the speech has room, and in a pause it uses up a
  // `ready`.
  spec has_turn =
    (old @speech).has_room(now) and (old self).has_waiting() and old @pause is :off | :ready
  claim if has_turn {
    @speech_count() == (old self).speech_count() + 1
      and @pause == if old @pause is :off { :off } else { :holding }
  } else {
    identical(self, old self)
  }

  // Rules 1 and 4: it's the oldest remark, or directions that lead from the focus to the pointer,
  // and the estimate allows time to say it.
  claim if has_turn {
    match @mail.to_shopper[(old @mail.to_shopper).size] {
      :remark(remark) => old @remarks.held == [remark] + @remarks.held
        and identical(@guide, old @guide)
        and @speech.relay_ends == now + @speech.time_to_say(remark.text)
      :guidance(:given(number, directions, sentence)) => @remarks.held == old @remarks.held
        and @view is :shown(page)
        and number == page.number
        and @speech.relay_ends == now + @speech.time_to_say(sentence)
        and @guide.focus == directions.from
        and (old @guide).target() == directions.target
        and guide.are_good(directions, page.kinds(), page.numbering)
        and page.item(directions.target) is some(target)
        and sentence == wording.sentence(directions.keys, target)
        and (if directions.keys.is_empty() {
          @guide.target() is none
        } else {
          @guide.standing == directions
        })
      else => false
    }
  }

  // Directions can't keep a remark waiting for more than one turn, nor remarks keep directions.
  claim if has_turn {
    is_remark = @mail.to_shopper[(old @mail.to_shopper).size] is :remark(_)
    @were_directions_last == not is_remark
      and is_remark
        == (not (old @remarks.held).is_empty()
          and (old @were_directions_last or not (old @guide).is_due()))
  }

  if @pause.is_holding() or not @has_something_to_say() or not @speech.has_room(now) { return }
  @pause.note(:speech_let_out)

  // Directions and remarks take turns. Otherwise a talkative helper could hold up a correction, or
  // one correction after another could shut out "Wait, stop!".
  has_remark = not @remarks.held.is_empty()
  if @guide.is_due() and not (has_remark and @were_directions_last) {
    @give_directions(now)
    prove @mail.to_shopper[(old @mail.to_shopper).size] is :guidance(:given(_, _, _))
  } else {
    @deliver_remark(now)
    prove @mail.to_shopper[(old @mail.to_shopper).size] is :remark(_)
  }
}

fn Session.give_directions(edit self, now: MonotonicTime) {
  proved require @speech.has_room(now)

  directions = @guide.give()
  :shown(page) = @view else panic("there's a focus only on a page that's shown")
  target = page.item(directions.target) else panic("the pointer is on the page")
  sentence = wording.sentence(directions.keys, target)
  @speech.say(sentence, now)
  @were_directions_last = true
  @tell_both(:given(page.number, directions, sentence))
  if directions.keys.is_empty() { @announce(:arrived(directions.number)) }
}

fn Session.deliver_remark(edit self, now: MonotonicTime) {
  proved require @speech.has_room(now) and not @remarks.held.is_empty()

  remark = @remarks.release()
  @speech.say(remark.text, now)
  @were_directions_last = false
  @tell_shopper(:remark(remark))
  @tell_helper(:delivered(remark.number))
}

// How long until `speak` has something to send, if nobody says anything first.
pub fn Session.time_until_speech(self, now: MonotonicTime) -> Duration {
  // Nothing waits longer than the speech or a pause makes it.
  claim if @has_waiting() and @pause is :off | :ready and @speech.reader_ends is some(ends) {
    now + result == max(now, max(ends, @speech.relay_ends))
  }

  if @pause.is_holding() or not @has_something_to_say() { return forever }
  from = @speech.has_room_from() else return forever
  if from <= now { 0s } else { from - now }
}

fn Session.has_something_to_say(self) -> Bool { @guide.is_due() or not @remarks.held.is_empty() }
