// Plays random sessions line by line, and judges them only by what the two sides can see.
import ./reader
import ./wire

type Small = Int where 0 <= it <= 11
type Outline = List<Kind> where it.size <= 40

// This counts around the page, so it names an item of any page that has one.
type Place = Int where 0 <= it < 40

type Rate = Int where 10 <= it <= 2000

type Misfit =
  | focus_on_missing(Place)
  | value_for_missing(Place)
  | insert_before_missing(Place)
  | remove_missing(Place)
  | relabel_missing(Place)
  | rekind_missing(Place)
  | value_for_other_kind
  | stray_item
  | stray_end

type Change =
  | insert(Place, Kind)
  | append(Kind)
  | remove(Place)
  | relabel(Place, length: Small)
  | rekind(Place, Kind)
  | rekind_focused(Kind)
  | rekind_pointed(Kind)

type Changes = List<Change> where 1 <= it.size <= 4

type Action =
  | new_page(Outline)
  | begin_page(Outline)
  | change(Change)
  | misfit(Misfit)
  | wander(Place, is_typing: Bool)
  | follow
  | find_pointed(is_typing: Bool)
  | go_away
  | fill_in(Place, length: Small)
  | ask_again
  | start_speaking
  | stop_speaking
  | get_ready
  | set_rate(Rate)
  | dismiss
  | leave
  | point(Place)
  | point_at_old_page
  | point_at_missing(Place)
  | unpoint
  | say(long_words: Small)
  | say_too_much
  | let_time_pass(seconds: Small)
  | wait_for_relay

// Directions as the shopper's program holds them.
data Held { number: Text, keys: List<Text> }

// An item, with its kind as that's spelled on the wire.
data Entry { number: Int, kind: Text, label: Text }

// The page as the helper's program holds it.
data Screen {
  items: List<Entry> = [],
  values: Map<Int, Text> = Map(),
  at: Int? = none,
  target: Int? = none,
}

type Stage = blank | loading | shown | dropped

type Play {
  session: Session = Session.new(),
  // This one hears all the same lines, except for what's typed in an item that has been private.
  twin: Session = Session.new(),
  // What the helper has been shown. It's none while there's no helper.
  screen: Screen? = none,
  now: MonotonicTime,
  page_number: Int = 0,
  stage: Stage = :blank,
  items: List<Entry> = [],
  used_count: Int = 0,             // of the items' numbers
  values: Map<Int, Text> = Map(),  // of the fields that aren't private
  once_private: Set<Int> = Set(),
  at: Int? = none,
  is_typing: Bool = false,
  is_paused: Bool = false,
  is_ready: Bool = false,
  was_signaled: Bool = false,
  is_speaking: Bool = false,
  rate: Rate = 180,
  listening_until: MonotonicTime,  // to what the relay sent
  reading_until: MonotonicTime,    // the item that the focus moved to
  target: Int? = none,
  held: Held? = none,
  last_given: Text? = none,  // the number of the last directions for this pointer
  said_count: Int = 0,
  unheard: List<Text> = [],
  // The lines that the shopper is about to be sent, apart from those that `read` judges by itself.
  owed: List<Text> = [],
}

fn Play.new() -> Play {
  now = Clock.monotonic()
  Play { now, listening_until: now, reading_until: now }
}

fn Play.shopper(edit self, line: Str) {
  message = wire.parse_shopper(line) else panic("bad line: {line}")
  @session.hear_shopper(message, @now)
  if not line.contains("hunter2") { @twin.hear_shopper(message, @now) }
}

fn Play.pass_on(edit self, message: FromHelper) {
  @session.hear_helper(message)
  @twin.hear_helper(message)
}

// If there's no helper, a new one joins first.
fn Play.helper(edit self, line: Str) {
  if @screen is none {
    @screen = Screen {}
    @owed.push("joined")
    @pass_on(:joined)
  }

  @pass_on(wire.parse_helper(line))
}

fn Play.lose_helper(edit self) {
  if @screen.take() is not none { @owed.push("left") }
}

fn Play.fill_in(edit self, item: Int, length: Int) {
  if @entry(item)?.kind is not some("field" | "private") { return }
  if @once_private.has(item) {
    @shopper("value {item} hunter2{" x".repeat(length)}")
  } else {
    @values[item] = "pears{" x".repeat(length)}"
    @shopper("value {item} {@values[item]}")
  }
}

fn Play.entry(self, item: Int) -> Entry? { @items.first_where(entry => entry.number == item) }

fn position_in(items: [Entry], item: Int?) -> Int {
  items.find_where(entry => entry.number == item) else panic("there's no such item")
}

fn Play.item_at(self, place: Place) -> Int {
  @items.get(place % max(@items.size, 1))?.number else 0
}

// The number of an item that has been removed, or else of the next one to be added.
fn Play.missing_item(self, place: Place) -> Int {
  missing = List.filled_by(@used_count + 1, item => item).filter(item => @entry(item) is none)
  missing[place % missing.size]
}

fn Play.has_item(self, item: Int) -> Bool { @stage is :shown and @entry(item) is not none }

fn Play.lose_page(edit self, stage: Stage) {
  @stage = stage
  @items = []
  @used_count = 0
  @values.clear()
  @once_private.clear()
  @at = none
  @set_target(none)
}

fn Play.set_target(edit self, target: Int?) {
  if target != @target { @last_given = none }
  @target = target
}

fn Play.begin_page(edit self, kinds: [Kind]) {
  @lose_page(:loading)
  @page_number += 1
  @items = kinds.map(kind => @new_entry(kind))
  @shopper("page Shop")
  for entry in copy @items { @shopper("item {entry.kind} {entry.label}") }
}

fn Play.new_entry(edit self, kind: Kind) -> Entry {
  number = @used_count
  @used_count += 1
  if kind is :private_field { @once_private.add(number) }
  Entry { number, kind: kind.word, label: "Label {number}" }
}

fn Play.end_page(edit self) {
  if @stage is not :loading { return @refuse("end", "out-of-order") }
  @stage = :shown
  @owed.push("page {@page_number}")
  @shopper("end")
}

// Sends a line that the relay has to refuse.
fn Play.refuse(edit self, line: Str, reason: Str) {
  if @stage is not :dropped { @owed.push("refused {reason}") }
  @lose_page(:dropped)
  @shopper(line)
}

fn Play.refuse_missing(edit self, line: Str) {
  @refuse(line, if @stage is :shown { "no-such-item" } else { "out-of-order" })
}

fn Play.insert(edit self, before: Int?, kind: Kind) {
  entry = @new_entry(kind)
  line = "insert {before.map(item => "{item}") else "end"} {entry.kind} {entry.label}"
  if @stage is not :shown or (before is some(item) and not @has_item(item)) {
    return @refuse_missing(line)
  }

  @items.insert(if before is none { @items.size } else { position_in(@items, before) }, entry)
  @send_edit(line)
}

fn Play.remove(edit self, item: Int) {
  if not @has_item(item) { return @refuse_missing("remove {item}") }
  @items.retain(entry => entry.number != item)
  @values.swap_remove(item)
  if @at == item { @at = none }
  if @target == item { @set_target(none) }
  @send_edit("remove {item}")
}

fn Play.relabel(edit self, item: Int, length: Int) {
  label = "Renamed {item}{" x".repeat(length)}"
  if not @has_item(item) { return @refuse_missing("relabel {item} {label}") }
  @items[position_in(@items, item)].label = label
  @send_edit("relabel {item} {label}")
}

fn Play.rekind(edit self, item: Int, asked: Str) {
  line = "rekind {item} {asked}"
  if not @has_item(item) { return @refuse_missing(line) }
  if asked == "private" { @once_private.add(item) }
  kind = if asked == "field" and @once_private.has(item) { "private" } else { asked }
  if @entry(item)?.kind != kind { @values.swap_remove(item) }
  @items[position_in(@items, item)].kind = kind
  if @at == item and kind == "private" { @is_paused = true }
  @send_edit(line)
}

// The edit has been made to `items` already. Directions are withdrawn just if it spoils them.
fn Play.send_edit(edit self, line: Str) {
  if @held is some(held) and (@target is none or @landing(held.keys) != @target) {
    @owed.push("withdrawn {held.number} {if @target is none { "gone" } else { "page-changed" }}")
    @held = none
  }

  @owed.push("edited")
  @shopper(line)
}

fn Play.move(edit self, item: Int, is_typing: Bool) {
  line = "focus {item}{if is_typing { " typing" } else { "" }}"
  if not @has_item(item) {
    @is_paused = true
    return @refuse_missing(line)
  }

  entry = @items[position_in(@items, item)]
  if @at != item {
    @reading_until =
      @now + @time_for("{entry.label} {entry.kind} {@values.get(item) else ""}".trim())
  }

  @at = item
  @is_typing = is_typing
  if @target == item and @last_given is some(number) {
    @owed.push("arrived {number}")
    @held = none
    @set_target(none)
  }

  if entry.kind == "private" { @is_paused = true } else { @end_pause() }
  @shopper(line)
}

fn Play.end_pause(edit self) {
  @is_paused = false
  @forget_ready_and_signal()
}

fn Play.forget_ready_and_signal(edit self) {
  @is_ready = false
  @was_signaled = false
}

// Whether the shopper has yet to learn that a pause is keeping something from them.
fn Play.needs_signal(self) -> Bool {
  needs_directions = @at is not none and @target is not none and @held is none
  @is_paused and not @is_ready and not @was_signaled and (needs_directions or @unheard.size > 0)
}

fn Play.send_misfit(edit self, misfit: Misfit) {
  match misfit {
    :focus_on_missing(place) => @move(@missing_item(place), false)
    :insert_before_missing(place) => @insert(@missing_item(place), :text)
    :remove_missing(place) => @remove(@missing_item(place))
    :relabel_missing(place) => @relabel(@missing_item(place), 0)
    :rekind_missing(place) => @rekind(@missing_item(place), "text")
    :value_for_missing(place) => @refuse(
      "value {@missing_item(place)} x",
      if @stage is :blank { "out-of-order" } else { "no-such-item" },
    )
    :value_for_other_kind => if @items.first_where(entry => entry.kind is not "field" | "private")
        is some(entry) {
      @refuse("value {entry.number} x", "not-a-field")
    }
    :stray_item => if @stage is not :loading { @refuse("item link Late", "out-of-order") }
    :stray_end => @end_page()
  }
}

fn Play.point(edit self, page_number: Int, item: Int) {
  if page_number == @page_number and @has_item(item) { @set_target(item) }
  @helper("point {page_number} {item}")
}

fn Play.show_page(edit self, kinds: [Kind]) {
  @begin_page(kinds)
  @end_page()
  if not kinds.is_empty() { @move(0, false) }
}

fn Play.make_change(edit self, change: Change) {
  match change {
    :insert(place, kind) => @insert(@item_at(place), kind)
    :append(kind) => @insert(none, kind)
    :remove(place) => @remove(@item_at(place))
    :relabel(place, length) => @relabel(@item_at(place), length)
    :rekind(place, kind) => @rekind(@item_at(place), kind.word)
    :rekind_focused(kind) => if @at is some(item) { @rekind(item, kind.word) }
    :rekind_pointed(kind) => if @target is some(item) { @rekind(item, kind.word) }
  }
}

fn Play.dismiss(edit self) {
  @lose_helper()
  @set_target(none)
  @unheard.clear()
  @forget_ready_and_signal()
  @shopper("dismiss")
}

fn Play.say(edit self, long_words: Int) {
  @said_count += 1
  text = "I am at {@said_count}{" incomprehensibilities".repeat(long_words)}"
  if @unheard.is_empty() { @was_signaled = false }
  if @unheard.size < 100 { @unheard.push(text) }
  @helper("say {text}")
}

// Takes one step, and judges what the relay makes of it.
fn Play.act(edit self, action: Action) {
  @perform(action)
  mail = @collect_mail()
  @judge(action, mail)
}

// Sends the action's lines, and notes what should come of them.
fn Play.perform(edit self, action: Action) {
  match action {
    :new_page(kinds) => @show_page(kinds)
    :begin_page(kinds) => @begin_page(kinds)
    :change(change) => @make_change(change)
    :misfit(misfit) => @send_misfit(misfit)
    :wander(place, is_typing) => @move(@item_at(place), is_typing)
    :follow => if @held is some(held) {
      @move(@landing(held.keys[..1]) else panic("the next key has nowhere to go"), false)
    }
    :find_pointed(is_typing) => if @target is some(item) { @move(item, is_typing) }
    :go_away => {
      @at = none
      @is_paused = true
      @shopper("away")
    }
    :fill_in(place, length) => @fill_in(@item_at(place), length)
    :ask_again => @shopper("repeat")
    :start_speaking | :stop_speaking => {
      @is_speaking = action is :start_speaking
      @reading_until = @now
      @shopper(if @is_speaking { "speaking" } else { "quiet" })
    }
    :get_ready => {
      if @is_paused { @is_ready = true }
      @shopper("ready")
    }
    :set_rate(rate) => {
      @rate = rate
      @shopper("rate {rate}")
    }
    :dismiss => @dismiss()
    :leave => if @screen is not none {
      @lose_helper()
      @pass_on(:left)
    }
    :point(place) => @point(@page_number, @item_at(place))
    :point_at_old_page => @point(max(@page_number - 1, 0), 0)
    :point_at_missing(place) => @point(@page_number, @missing_item(place))
    :unpoint => {
      @set_target(none)
      @helper("unpoint")
    }
    :say(long_words) => @say(long_words)
    :say_too_much => @helper("say {"x".repeat(501)}")
    :let_time_pass(seconds) => @now += Duration.from_seconds(seconds)
    :wait_for_relay => {
      delay = @session.time_until_speech(@now)
      if delay != forever { @now += delay }
    }
  }
}

// The twin, which is never told a private value, has to send just the same.
fn Play.collect_mail(edit self) -> Mail {
  @session.speak(@now)
  @twin.speak(@now)
  mail = @session.take_mail()
  expect mail == @twin.take_mail()
  mail
}

// Has both sides read the mail that followed the action, and checks what they're left holding.
fn Play.judge(edit self, action: Action, mail: Mail) {
  held_before = @held
  if not mail.to_helper.is_empty() {
    edit screen = @screen else panic("there's no helper to be sent anything")
    screen.show(mail.to_helper, @page_number)
  }

  for message in mail.to_shopper { @read(wire.for_shopper(message)) }
  expect @owed.is_empty() and not @needs_signal()
  expect mail.to_shopper.find(:waiting) is not some(at) or at == mail.to_shopper.size - 1

  // Whatever directions the shopper holds at this moment are good.
  if @held is some(held) {
    expect @target is not none and @landing(held.keys) == @target
  }

  // Neither an edit nor the next key withdraws directions, unless the edit spoils them.
  if action is :change(_) and @stage is :shown {
    expect @held == held_before or held_before is none
  }

  if action is :follow { expect not mail.to_shopper.any(is_withdrawal) }

  // A helper sees the page just as it is, whenever they joined.
  if @screen is some(screen) { expect screen == @true_screen() }
  if action is :change(_) { expect @newcomer_screen() == @true_screen() }
}

fn is_withdrawal(message: ToShopper) -> Bool { message is :guidance(:updated(:withdrawn(_, _))) }

// What a helper would see who joined just now.
fn Play.newcomer_screen(self) -> Screen {
  var session = copy @session, screen = Screen {}
  session.hear_helper(:left)
  session.hear_helper(:joined)
  screen.show(session.take_mail().to_helper, @page_number)
  screen
}

fn Play.true_screen(self) -> Screen {
  if @stage is not :shown { return Screen {} }
  Screen { items: @items, values: @values, at: @at, target: @target }
}

fn number_in(word: Str) -> Int { word.to_int() else panic("{word} isn't a number") }

fn entry_from(item: Str, kind: Str, label: [Str]) -> Entry {
  Entry { number: number_in(item), kind, label: label.join(" ") }
}

fn Screen.show(edit self, messages: [ToHelper], page_number: Int) {
  for line in messages.map(wire.for_helper).join("").lines() {
    expect not line.contains("hunter2")
    words = line.words().list()
    match words {
      ["page", number, "Shop"] => expect number_in(number) == page_number and self == Screen {}
      ["no-page"] => self = Screen {}
      ["item", item, kind, ..] => @items.push(entry_from(item, kind, words[3..]))
      ["insert", item, "end", kind, ..] => @items.push(entry_from(item, kind, words[4..]))
      ["insert", item, before, kind, ..] =>
        @items.insert(position_in(@items, number_in(before)), entry_from(item, kind, words[4..]))
      ["remove", item] => {
        @items.remove(position_in(@items, number_in(item)))
        @values.swap_remove(number_in(item))
      }
      ["relabel", item, ..] =>
        @items[position_in(@items, number_in(item))].label = words[2..].join(" ")
      ["rekind", item, kind] => {
        edit entry = @items[position_in(@items, number_in(item))]
        if entry.kind != kind { @values.swap_remove(entry.number) }
        entry.kind = kind
      }
      ["value", item, ..] => @values[number_in(item)] = line.trim_prefix("value {item} ")
      ["focus", item] => @at = number_in(item)
      ["away"] => @at = none
      ["pointing", item] => @target = number_in(item)
      ["not-pointing"] | ["arrived", _] => @target = none
      else => {}
    }
  }
}

fn Play.read(edit self, line: Str) {
  words = line.words().list()
  match words {
    ["directions", number, page, from, to, keys, ..] => {
      expect @held is none and page.to_int() == @page_number
      expect from.to_int() == @at and to.to_int() == @target

      // The shopper goes by what they hear, and their program by the list of keys.
      sentence = words[6..].join(" ")
      heard = reader.listen_to(sentence)
      target = @items[position_in(@items, @target)]
      kind = target.kind.replace("-", " ").replace("private", "private field")
      expect heard.keys == expand(keys) and heard.destination == "{target.label}, {kind}"
      @held = Held { number, keys: heard.keys }
      @last_given = number
      @hear(sentence)
    }
    ["progress", number, at, keys] => {
      expect @held?.number == number and at.to_int() == @at
      @held = Held { number, keys: expand(keys) }
    }
    ["arrived", number] if @held is not none => {
      expect @held.take()?.number == number and @at == @target
      @set_target(none)
    }
    ["withdrawn", number, _] if @held is not none => expect @held.take()?.number == number
    ["remark", ..] => {
      expect line == "remark {@unheard.first() else "(nothing)"}\n"
      @hear(@unheard.remove(0))
    }
    ["waiting"] => {
      expect @needs_signal()
      @was_signaled = true
    }
    else => expect not @owed.is_empty() and line == "{@owed.remove(0)}\n"
  }
}

fn Play.hear(edit self, text: Str) {
  expect not @is_speaking and @now >= @listening_until and @now >= @reading_until
  expect @is_ready or not @is_paused
  @forget_ready_and_signal()
  @listening_until = @now + @time_for(text)
}

// The least that it takes to say this, by the rule in README.md.
fn Play.time_for(self, text: Str) -> Duration {
  Duration.from_ms(max(text.split(' ').count() * 60_000, text.size * 10_000) / @rate)
}

fn expand(keys: Str) -> List<Text> {
  if keys == "-" { return [] }
  keys.split(',').list().flat_map(run => {
    (key, count) = run.cut('*')
    List.filled((count else "1").to_int() else panic("bad count"), "{key}")
  })
}

// Returns none if there's no focus, or a key has nowhere to go.
fn Play.landing(self, keys: [Text]) -> Int? {
  kinds = @items.map(entry => entry.kind)
  var at = position_in(@items, try @at)
  for index, key in keys {
    expect (key == "escape") == (index == 0 and @is_typing)
    if key != "escape" { at = try reader.press(kinds, at, key) }
  }

  @items[at].number
}

test "any session keeps the rules, and leaves nothing undone" (
  kinds: Outline,
  actions: List<Action>,
  reloads_at_once: Bool,
) {
  var play = Play.new()
  play.act(:unpoint)  // which brings in the first helper
  play.act(:new_page(kinds))
  for action in actions {
    play.act(action)

    // Without this, most long sessions would spend much of their time with no page to point at.
    if reloads_at_once and play.stage is not :shown { play.act(:new_page(kinds)) }
  }

  // A shopper who now listens, and does as they're told, hears every remark and gets there.
  if play.at is none and play.has_item(play.item_at(0)) { play.act(:wander(0, false)) }
  play.act(:stop_speaking)

  // There's a turn for each remark, for one set of directions, and for each of its keys.
  for _ in 0..play.unheard.size + 1 + play.items.size {
    if play.is_paused { play.act(:get_ready) }
    play.act(:wait_for_relay)
    play.act(:follow)
  }

  expect play.target is none and play.unheard.is_empty()
}

// Random actions seldom edit a page while directions stand, so this test does little else.
test "a shopper gets there, or is told why not, while the page keeps changing" (
  kinds: Outline,
  trips: List<(Place, Place, Bool, List<Changes>)>,
) {
  var play = Play.new()
  play.act(:new_page(kinds.first_items(32) + Kind.all))
  for (from, to, is_typing, legs) in trips.first_items(6) {
    play.act(:wander(from, is_typing))
    play.act(:point(to))
    for changes in legs.first_items(6) {
      play.act(:get_ready)
      play.act(:wait_for_relay)
      for change in changes { play.act(:change(change)) }
      play.act(:follow)
    }
  }
}

// Random actions seldom type in an item whose kind has changed, so this test always does.
test "what's typed in an item that has been private stays secret, whatever it becomes" (
  kinds: Outline,
  changes: List<Change>,
) {
  var play = Play.new()
  play.act(:unpoint)  // which brings in the first helper
  play.act(:new_page([Kind.private_field, Kind.field] + kinds.first_items(2)))
  for change in changes.first_items(12) {
    play.act(:change(change))
    for place in 0..play.items.size { play.act(:fill_in(place, 1)) }
  }
}

// Random actions seldom reach an item without its directions, so this test does on every trip.
test "a shopper who finds the item alone isn't sent back to it, whatever came between" (
  kinds: Outline,
  trips: List<(Place, Action, Action, Bool)>,
) {
  var play = Play.new()
  for (to, first, second, is_typing) in trips.first_items(6) {
    if play.stage is not :shown { play.act(:new_page(kinds.first_items(32) + Kind.all)) }
    for action in [Action.wander(0, false), :stop_speaking, :point(to), :wait_for_relay] {
      play.act(action)
    }

    for action in [Action.start_speaking, first, second, :find_pointed(is_typing)] {
      play.act(action)
    }
  }
}
