// Plays random sessions line by line, and judges them only by what the two sides can see.
import ./reader
import ./wire

type Small = Int where 0 <= it <= 11

type Action =
  | new_page(kinds: [Kind; 12])
  | wander(item: Small, is_typing: Bool)
  | follow
  | go_away
  | type_secret(item: Small)
  | ask_again
  | start_speaking
  | stop_speaking
  | point(item: Small)
  | unpoint
  | say
  | pause(seconds: Small)

// Directions as the shopper's program holds them.
data Held { number: Text, keys: List<Text> }

type Play {
  session: Session = Session.new(),
  now: MonotonicTime,
  page_number: Int = 0,
  kinds: List<Text> = [],
  at: Int? = none,
  is_typing: Bool = false,
  is_speaking: Bool = false,
  busy_until: MonotonicTime,
  target: Int? = none,
  held: Held? = none,
  said_count: Int = 0,
  heard_count: Int = 0,
}

fn Play.shopper(edit self, line: Str) {
  @session.hear_shopper(wire.parse_shopper(line) else panic("bad line: {line}"), @now)
}

fn Play.helper(edit self, line: Str) { @session.hear_helper(wire.parse_helper(line)) }

fn Play.move(edit self, item: Int, is_typing: Bool) {
  @at = item
  @is_typing = is_typing
  @shopper("focus {item}{if is_typing { " typing" } else { "" }}")
}

fn Play.act(edit self, action: Action) {
  match action {
    :new_page(kinds) => {
      @page_number += 1
      @kinds = kinds.map(kind => "{kind.word}")
      @target = none
      @shopper("page Shop")
      for kind in kinds { @shopper("item {kind.word} Label") }
      @shopper("end")
      @move(0, false)
    }
    :wander(item, is_typing) => @move(item, is_typing)
    :follow => if @held is some(held) { @move(@landing(held.keys[..1]), false) }
    :go_away => {
      @at = none
      @shopper("away")
    }
    :type_secret(item) => if @kinds[item] == "private" { @shopper("value {item} hunter2") }
    :ask_again => @shopper("repeat")
    :start_speaking | :stop_speaking => {
      @is_speaking = action is :start_speaking
      @shopper(if @is_speaking { "speaking" } else { "quiet" })
    }
    :point(item) => {
      @target = item
      @helper("point {@page_number} {item}")
    }
    :unpoint => {
      @target = none
      @helper("unpoint")
    }
    :say => if @said_count - @heard_count < 100 {
      @said_count += 1
      @helper("say remark number {@said_count}")
    }
    :pause(seconds) => @now += Duration.from_seconds(seconds)
  }

  @session.speak(@now)
  mail = @session.take_mail()
  for message in mail.to_helper { expect not wire.for_helper(message).contains("hunter2") }
  for message in mail.to_shopper { @read(wire.for_shopper(message)) }

  // Whatever directions the shopper holds at this moment are good.
  if @held is some(held) { expect @landing(held.keys) == @target }
}

fn Play.read(edit self, line: Str) {
  words = line.words().list()
  match words {
    ["directions", number, page, from, to, keys, ..] => {
      expect @held is none and page.to_int() == @page_number
      expect from.to_int() == @at and to.to_int() == @target

      // The shopper goes by what they hear, and their program by the list of keys.
      heard = reader.listen_to(words[6..].join(" "))
      expect heard.keys == expand(keys)
      @held = Held { number, keys: heard.keys }
      @hear(words.size - 6)
    }
    ["progress", number, at, keys] => {
      expect @held?.number == number and at.to_int() == @at
      @held = Held { number, keys: expand(keys) }
    }
    ["arrived", number] => {
      expect @held.take()?.number == number and @at == @target
      @target = none
    }
    ["withdrawn", number, _] => expect @held.take()?.number == number
    ["remark", ..] => {
      @heard_count += 1
      expect line == "remark remark number {@heard_count}\n"
      @hear(3)
    }
    else => expect line == "joined\n" or line == "page {@page_number}\n"
  }
}

// At the usual rate there are three words to a second.
fn Play.hear(edit self, word_count: Int) {
  expect not @is_speaking and @now >= @busy_until
  @busy_until = @now + Duration.from_ms(word_count * 1000 / 3)
}

fn expand(keys: Str) -> List<Text> {
  if keys == "-" { return [] }
  keys.split(',').list().flat_map(run => {
    (key, count) = run.cut('*')
    List.filled((count else "1").to_int() else panic("bad count"), "{key}")
  })
}

fn Play.landing(self, keys: [Text]) -> Int {
  var at = @at else panic("there are directions, but no focus")
  for index, key in keys {
    expect (key == "escape") == (index == 0 and @is_typing)
    if key != "escape" {
      at = reader.press(@kinds, at, key) else panic("{key} has nowhere to go")
    }
  }

  at
}

test "any session keeps the rules, and leaves nothing undone" (
  kinds: [Kind; 12],
  actions: List<Action>,
) {
  var play = Play { now: Clock.monotonic(), busy_until: Clock.monotonic() }
  play.session.hear_helper(:joined)
  play.act(:new_page(kinds))
  for action in actions { play.act(action) }

  // A shopper who now listens, and does as they're told, hears every remark and gets there.
  if play.at is none { play.act(:wander(0, false)) }
  play.act(:stop_speaking)
  for _ in 0..120 {
    play.act(:pause(11))
    play.act(:follow)
  }

  expect play.target is none and play.heard_count == play.said_count
}
