// What each of the helper's lines does, and their coming and going.
part of session

pub fn Session.hear_helper(edit self, message: FromHelper) {
  // Rule 1: directions never lapse untold.
  claim reports_change(old self, self)

  // Rule 2: nothing that a helper sends changes the page or moves the focus.
  claim identical(@view, old @view) and @pages_begun == old @pages_begun
  claim @guide.focus == old @guide.focus

  // Rule 3: a remark that's held when no other is has a signal of its own. Nothing else touches the
  // pause.
  claim @pause == match old @pause {
    :signaled if (old @remarks.held).is_empty() and not @remarks.held.is_empty() => :holding
    else => old @pause
  }

  // Rule 4: no line makes room in the speech, or lets any out by itself. What the helper says joins
  // the end of the held remarks, and nothing else changes them.
  claim @speech == old @speech and @speech_count() == (old self).speech_count()
  claim if message is :say(text) and text.size <= 500 and (old @remarks.held).size < 100 {
    @remarks.held.last() is some(remark)
      and remark.text == text
      and @remarks.held == old @remarks.held + [remark]
  } else {
    @remarks.held == old @remarks.held
  }

  // Rule 5: there's a helper from when they join until they leave.
  claim @has_helper == (message is :joined or (old @has_helper and message is not :left))

  // Rule 6: pointing counts just if it names an item of the page that's shown now.
  claim match message {
    :point(number, item)
      if @view is :shown(page) and page.number == number and page.item(item) is not none =>
        @guide.target() == item
    :unpoint => @guide.target() is none
    else => @guide.target() == (old @guide).target()
  }

  // Rule 8: only a new pointer forgets that there have been directions.
  claim remembers_directions(old self, self)

  match message {
    :joined => @welcome_helper()
    :say(text) => @hold_remark(text)
    :point(page, item) => @hear_point(page, item)
    :unpoint => @point_at(none)
    :garbled => @tell_helper(:refused(:unknown_command))
    :left => @lose_helper()
  }
}

fn Session.welcome_helper(edit self) {
  @has_helper = true
  @tell_shopper(:helper_joined)
  @tell_helper(:welcome)
  if @view is :shown(page) { @tell_helper(:page(page)) }
  if @guide.focus is some(focus) { @tell_helper(:focus(focus.item)) }
  if @guide.target() is some(item) { @tell_helper(:pointing(item)) }
}

fn Session.hold_remark(edit self, text: Phrase) {
  number = @remarks.hold(text) catch e {
    return @tell_helper(:refused(match e {
      :too_long => :remark_too_long
      :too_many => :too_many_remarks
    }))
  }

  if @remarks.held.size == 1 { @pause.note(:first_remark_held) }
  @tell_helper(:held(number))
}

// The helper names the page too, since it may have changed while the line was on its way.
fn Session.hear_point(edit self, number: Size, item: Size) {
  if @view is not :shown(page) or page.number != number {
    return @tell_helper(:refused(:stale_page))
  }

  if not @guide.numbering.has(item) { return @tell_helper(:refused(:no_such_item)) }
  @point_at(item)
}

fn Session.point_at(edit self, target: Size?) {
  proved require target is not some(item) or @guide.numbering.has(item)

  @announce(@guide.point_at(target))
  @tell_helper(:pointing(target))
}

fn Session.lose_helper(edit self) {
  if @has_helper { @tell_shopper(:helper_left) }
  @has_helper = false
  @mail.to_helper.clear()
}
