// A scene is a test that runs the real main on a simulated network and clock. This file has the
// helpers that scenes share, and scenes/ has the tests, in a file for each subject.
import tasks
import server/scenarios { checkpoint, close, send_sigterm, wait, write_bytes, write_bytes_until }

pub fn with_server(scenario: fn()) {
  scenarios.run(main, settings: ["--listen", "127.0.0.1:8090"], scenario)
}

// A connection is known by its name, which is usually "shopper" or "helper". Use `send` and
// `receive` for what has to come at once, and `exchange` for what both sides get from the shopper's
// lines. Use `send_and_wait` or `receive_all` where the speech may hold something up, or to show
// that nothing more comes.

// Sends text, and returns what begins to arrive within a fifth of a second.
pub fn send(connection: Str, text: Str) -> Text {
  write_bytes(connection, text, 200ms).bytes().utf8_lossy()
}

pub fn receive(connection: Str) -> Text { send(connection, "") }

// Sends text, and returns all that arrives in that time, even after a gap.
pub fn send_and_wait(connection: Str, text: Str, time: Duration = 5s) -> Text {
  write_bytes_until(connection, text, time, _ => false).bytes().utf8_lossy()
}

pub fn receive_all(connection: Str) -> Text { send_and_wait(connection, "", 1m) }

// Sends the shopper's lines, and returns all that the shopper and the helper get in five seconds.
pub fn exchange(lines: Str) -> (Text, Text) { (send_and_wait("shopper", lines), receive("helper")) }

// Sends text, and checks that the connection is closed with this goodbye.
pub fn expect_goodbye(connection: Str, text: Str, goodbye: Str) {
  reply = write_bytes(connection, text, 1s)
  expect reply.bytes() == goodbye and reply.is_closed()
}

// Returns the code from a reply that ends with an invitation.
pub fn code_in(reply: Str) -> Text {
  code = (reply.cut_text("invite ").1 else panic("no invitation in: {reply}")).trim()
  expect code.size == 32
  code
}

// Connects the two to each other, and returns the code that the helper used.
pub fn pair(shopper: Str = "shopper", helper: Str = "helper") -> Text {
  code = code_in(send(shopper, "shopper\n"))
  expect send(helper, "helper {code}\n") == "welcome\n"
  expect receive(shopper) == "joined\n"
  code
}

// Dismisses the helper, and returns what the next one is sent on joining.
pub fn replace_helper(next: Str) -> Text {
  send(next, "helper {code_in(send("shopper", "dismiss\n"))}\n")
}

// The stock page. Its items are numbered from 0, so Add to cart is 2, and 3 and 6 are private.
pub const checkout = """
  page Checkout
  item heading Basket
  item field Name
  item button Add to cart
  item private PIN
  item link Help
  item text Thanks
  item private Card number
  item button Pay now
  end

  """

// Leaves a shopper who listens fast on the checkout page, with a helper and no focus yet.
pub fn pair_at_checkout(shopper: Str = "shopper", helper: Str = "helper") {
  _ = pair(shopper, helper)
  expect send(shopper, "rate 2000\n{checkout}") == "page 1\n"
  expect receive(helper).ends_with("item 7 button Pay now\nend\n")
}

// Points at an item, and checks that both sides get these directions at once.
pub fn expect_directions(page_and_item: Str, directions: Str) {
  item = page_and_item.cut(' ').1 else panic("no item")
  expect send("helper", "point {page_and_item}\n") == "pointing {item}\n{directions}"
  expect receive("shopper") == directions
}

pub const to_add_to_cart = "directions 1 1 0 2 f*2 Press F 2 times, to reach Add to cart, button.\n"

// Leaves the shopper at the top of the checkout page, having heard `to_add_to_cart`.
pub fn point_at_add_to_cart() {
  pair_at_checkout()
  expect exchange("focus 0\n") == ("", "focus 0\n")
  expect_directions("1 2", to_add_to_cart)
  expect exchange("") == ("", "")
}

test "a code admits one helper, and a wrong one admits nobody" with scenarios {
  with_server(() => {
    code = pair()
    for wrong in [code, "0".repeat(32)] {
      expect_goodbye("stranger-{wrong}", "helper {wrong}\n", "bye bad-code\n")
    }

    expect receive("shopper") == ""
  })
}

test "of helpers who use a code at once, just one gets in" with scenarios {
  with_server(() => {
    code = code_in(send("shopper", "shopper\n"))
    replies = simulate(only: [], () => tasks.map_index(3, i => {
      write_bytes("helper-{i}", "helper {code}\n", 5s).bytes().utf8_lossy()
    }))

    expect replies.sorted() == ["bye bad-code\n", "bye bad-code\n", "welcome\n"]
    expect receive("shopper") == "joined\n"
  })
}

test "when a helper leaves, the shopper gets a new code and the old one is spent" with scenarios {
  with_server(() => {
    code = pair()
    close("helper")
    reply = receive("shopper")
    expect reply == "left\ninvite {code_in(reply)}\n"
    expect send("second", "helper {code}\n") == "bye bad-code\n"
    expect send("third", "helper {code_in(reply)}\n") == "welcome\n"
  })
}

test "dismissing ends the helper's connection, or cancels an unused code" with scenarios {
  with_server(() => {
    _ = pair()
    reply = send("shopper", "dismiss\n")
    expect reply == "left\ninvite {code_in(reply)}\n"
    expect_goodbye("helper", "", "bye ended\n")

    expect send("shopper", "dismiss\n").starts_with("invite ")
    expect send("late", "helper {code_in(reply)}\n") == "bye bad-code\n"
  })
}

test "a bad line ends a shopper's session, but a helper may try again" with scenarios {
  with_server(() => {
    expect send("stranger", "hello\n") == "bye bad-line\n"
    _ = pair()
    expect send("helper", "dismiss\npress enter\n") == "refused unknown-command\n".repeat(2)
    expect send("shopper", "hello\n") == "bye bad-line\n"
    expect receive("helper") == "bye ended\n"
  })
}

test "a line may come in pieces, but can't be endless" with scenarios {
  with_server(() => {
    _ = pair()
    expect send("shopper", "dis") == ""
    expect send("helper", "hello\n") == "refused unknown-command\n"
    expect send("shopper", "miss\r\n").starts_with("left\n")
    expect send("shopper", "x".repeat(9000)) == "bye too-long\n"
  })
}

test "a silent session lasts, but a line that's left unfinished ends it" with scenarios {
  with_server(() => {
    _ = pair()
    wait(2h)
    expect send("helper", "hello\n") == "refused unknown-command\n"
    expect send("shopper", "dis") == ""
    wait(61s)
    expect receive("shopper") == "bye idle\n"
  })
}

test "a first line has a minute to begin, and another from its first byte" with scenarios {
  with_server(() => {
    expect receive("stranger") == ""
    if each(false, true) {
      wait(50s)
      expect send("stranger", "sh") == ""
    }

    wait(59s)
    expect receive("stranger") == ""
    wait(1s)
    expect receive("stranger") == "bye idle\n"
  })
}

test "a line has a minute in all, even if it keeps trickling in" with scenarios {
  with_server(() => {
    _ = pair()
    side = each("stranger", "shopper", "helper")
    expect send(side, "s") == ""
    wait(50s)
    expect send(side, "a") == ""
    wait(11s)
    expect receive(side) == "bye idle\n"
  })
}

test "a half-sent line gets no more time for what the relay sends meanwhile" with scenarios {
  with_server(() => {
    point_at_add_to_cart()
    (side, other, line) =
      each(("shopper", "helper", "unpoint\n"), ("helper", "shopper", "cancel\n"))
    expect send(side, "s") == ""
    wait(50s)
    _ = send(other, line)
    expect send(side, "a").starts_with("withdrawn 1 canceled\n")
    wait(11s)
    expect receive(side) == "bye idle\n"
  })
}

test "an outline may take any time, so long as each of its lines comes within a minute"
    with scenarios {
  with_server(() => {
    _ = pair()
    expect send("shopper", "page Slow\nitem li") == ""
    for _ in 0..5 {
      wait(50s)
      expect send("shopper", "nk Pears\nitem li") == ""
    }

    expect send("shopper", "nk Plums\nend\n") == "page 1\n"
  })
}

test "a shutdown doesn't wait for an idle session" with scenarios {
  with_server(() => {
    _ = pair()
    since = checkpoint()
    send_sigterm()
    expect since.exit_codes() == [0]
    expect receive("shopper") == "bye shutdown\n"
  })
}

test "a dismissed helper sees nothing more, nor does another shopper's" with scenarios {
  with_server(() => {
    pair_at_checkout()
    expect exchange("focus 0\n") == ("", "focus 0\n")
    _ = pair("neighbor", "neighbor's helper")
    _ = send("shopper", "dismiss\npage My bank\nend\n")
    expect receive("helper") == "bye ended\n"
    expect receive("neighbor's helper") == ""
  })
}

test "a helper who stops reading is dropped, with no wait if they're a second behind already"
    with scenarios {
  with_server(() => {
    _ = pair()
    long_page = "page Terms\n{"item text {"x".repeat(8000)}\n".repeat(125)}end\n"
    for number in 1..=5 { expect send("shopper", long_page) == "page {number}\n" }

    // The next page won't fit in the room. Without this, the shopper would wait out the rest of the
    // second that a helper has to catch up.
    wait(1s)
    expect send("shopper", long_page).starts_with("page 6\nleft\ninvite ")
  })
}

test "a rate that's out of range is a bad line" with scenarios {
  with_server(() => {
    _ = pair()
    expect send("shopper", "rate {each("0", "9", "2001", "-1", "fast")}\n") == "bye bad-line\n"
  })
}

type Who = ann | bo
type Turn = join(Who) | leave(Who) | dismiss(Who) | hang_up(Who) | new_page(Who) | try_spent(u8)
type Turns = List<Turn> where it.size <= 16

// What the relay should hold for one shopper. `outline` is the page, as a helper is sent it.
data Visit { name: Text, code: Text, helper: Text? = none, page_count: Int = 0, outline: Text = "" }

fn begin_visit(name: Str) -> Visit { Visit { name, code: code_in(send(name, "shopper\n")) } }

// `stranger` names a connection that hasn't been used yet.
fn Visit.take_turn(edit self, turn: Turn, stranger: Str, edit spent: List<Text>) {
  match turn {
    :join(_) if @helper is none => {
      expect send(stranger, "helper {@code}\n") == "welcome\n{@outline}"
      expect receive(@name) == "joined\n"
      @helper = stranger
      spent.push(@code)
    }
    :join(_) => expect_goodbye(stranger, "helper {@code}\n", "bye bad-code\n")
    :leave(_) => if @helper.take() is some(helper) {
      close(helper)
      @expect_new_code(receive(@name), "left\n")
    }
    :dismiss(_) => {
      spent.push(@code)
      @expect_new_code(send(@name, "dismiss\n"), if @helper is none { "" } else { "left\n" })
      if @helper.take() is some(helper) { expect_goodbye(helper, "", "bye ended\n") }
    }
    :hang_up(_) => {
      spent.push(@code)
      close(@name)
      if @helper is some(helper) { expect_goodbye(helper, "", "bye ended\n") }
      self = begin_visit(@name)
    }
    :new_page(_) => {
      lapse = if @outline == "" { "" } else { "no-page\n" }
      @page_count += 1
      @outline = "page {@page_count} For {@name}\nend\n"
      expect send(@name, "page For {@name}\nend\n") == "page {@page_count}\n"
      if @helper is some(helper) { expect receive(helper) == lapse + @outline }
    }
    :try_spent(index) => if not spent.is_empty() {
      expect_goodbye(stranger, "helper {spent[Int(index) % spent.size]}\n", "bye bad-code\n")
    }
  }
}

fn Visit.expect_new_code(edit self, reply: Str, start: Str) {
  expect code_in(reply) != @code
  @code = code_in(reply)
  expect reply == "{start}invite {@code}\n"
}

test "however helpers come and go, a page reaches just the one who's invited" (turns: Turns)
    with scenarios {
  with_server(() => {
    var visits = Who.all.map(who => begin_visit(who.name)), spent = List<Text>()
    for number, turn in turns {
      who = match turn {
        :join(who) | :leave(who) | :dismiss(who) | :hang_up(who) | :new_page(who) => who
        :try_spent(_) => Who.ann
      }

      visits[Int(who)].take_turn(turn, "stranger-{number}", edit spent)
      for visit in visits {
        expect receive(visit.name) == ""
        if visit.helper is some(helper) { expect receive(helper) == "" }
      }
    }
  })
}

test "a helper who joins just as the code is canceled never sees the next page" with scenarios {
  with_server(() => {
    code = code_in(send("shopper", "shopper\nspeaking\n"))
    (to_helper, to_shopper) = simulate(
      only: [],
      () => tasks.all(
        () => send_and_wait("helper", "helper {code}\nsay Wait\n"),
        () => send_and_wait("shopper", "dismiss\npage My bank\nend\n"),
      ),
    )

    expect to_helper is "bye bad-code\n" | "bye ended\n" | "welcome\nbye ended\n"
      | "welcome\nheld 1\nbye ended\n"
    expect to_shopper.trim_prefix("joined\nleft\n").starts_with("invite ")
    expect send("shopper", "quiet\n") == ""
  })
}

test "README.md's example runs as shown" with scenarios {
  with_server(() => {
    _ = pair()
    items = ["heading Your basket", "private Card number", "button Pay now"]
    outline = items.map(item => "item {item}\n").join("")
    expect send("shopper", "page Checkout\n{outline}value 1 4111 1111\nend\n") == "page 1\n"
    expect receive("helper")
      == "page 1 Checkout\nitem 0 {items[0]}\nitem 1 {items[1]}\nitem 2 {items[2]}\nend\n"

    directions = "directions 1 1 0 1 f Press F, to reach Card number, private field.\n"
    expect send_and_wait("shopper", "focus 0\n") == ""
    expect send("helper", "point 1 1\n") == "focus 0\npointing 1\n{directions}"
    expect send_and_wait("shopper", "focus 1\n") == "{directions}arrived 1\n"
    expect send("helper", "say Well done\n") == "focus 1\narrived 1\nheld 1\n"
    expect receive_all("shopper") == "waiting\n"
    expect send("shopper", "ready\n") == "remark Well done\n"
    expect receive("helper") == "delivered 1\n"
  })
}

test "a kind that's missing, unknown or followed by more is a bad line" with scenarios {
  with_server(() => {
    pair_at_checkout()
    line = each("rekind 5", "rekind 5 picture", "rekind 5 button Pay")
    expect send("shopper", "{line}\n") == "bye bad-line\n"
  })
}

// A scene can't read while it writes, so test/run.stet has the burst whose every line is answered.
type Burst = moves | short_values | long_values | edits | pages

// Lines for the checkout page that are more than a helper may fall behind by, and what the helper
// should be sent for them.
fn Burst.lines(self) -> (Text, Text) {
  long = "x".repeat(8000)
  lines = match self {
    :moves => "focus 1\nfocus 0\n".repeat(35_000)
    :short_values => List.filled_by(70_000, count => "value 1 {count}\n").join("")
    :long_values => List.filled_by(700, count => "value 1 {count}{long}\n").join("")
    :edits => List.filled_by(700, count => "relabel 1 {count}{long}\n").join("")
    :pages => "page Terms\n{"item text {long}\n".repeat(125)}end\n".repeat(7)
  }

  if self is not :pages { return (lines, lines) }
  items = List.filled_by(125, item => "item {item} text {long}\n").join("")
  (lines, List.filled_by(7, count => "no-page\npage {count + 2} Terms\n{items}end\n").join(""))
}

// Sends text, and reads until what has come ends with `last`.
fn send_until(connection: Str, text: Str, last: Str) -> Text {
  write_bytes_until(connection, text, 10s, reply => reply.bytes().ends_with(last))
    .bytes()
    .utf8_lossy()
}

test "a helper who keeps reading gets every line of any burst, even while they talk"
    with scenarios {
  set_time_limit(120s)
  with_server(() => {
    pair_at_checkout()
    (lines, expected) = each(Burst.all).lines()
    talk_count = each(0, 2000)
    refusal = "refused unknown-command\n"
    (to_shopper, to_helper) = tasks.all(
      () => send_and_wait("shopper", "{lines}focus 5\n"),
      () => send_until("helper", "hello\n".repeat(talk_count), "focus 5\n"),
    )

    expect not to_shopper.contains("left")
    all_to_helper = to_helper + receive_all("helper")
    expect all_to_helper.count(refusal) == talk_count
    expect all_to_helper.replace(refusal, "") == "{expected}focus 5\n"
  })
}

// Sends more than a helper may fall behind by, and then `lines`. Returns all that the shopper is
// sent up to `edited`, and how many milliseconds that took.
fn flood(lines: Str) -> (Text, Int) {
  start = checkpoint().at
  reply = send_until("shopper", "{Burst.long_values.lines().0}{lines}relabel 1 b\n", "edited\n")
  (reply, checkpoint().at - start)
}

// What a scene takes to drop a helper and invite the next, even with no wait.
const drop_ms = 1

test "a helper who doesn't read a burst costs the shopper a second at most" with scenarios {
  with_server(() => {
    pair_at_checkout()
    (reply, ms) = flood("")
    expect reply == "left\ninvite {code_in(reply.trim_suffix("edited\n"))}\nedited\n"
    (_, ms_with_no_helper) = flood("")
    expect ms - ms_with_no_helper <= 1000 + drop_ms
  })
}

test "a withdrawal comes at once, even behind a burst that the helper isn't reading"
    with scenarios {
  with_server(() => {
    point_at_add_to_cart()
    (reply, ms) = flood("speaking\nfocus 4\n")
    expect reply.starts_with("left\n") and reply.ends_with("withdrawn 1 moved\nedited\n")
    (_, ms_with_no_helper) = flood("")
    expect ms - ms_with_no_helper <= 100 + drop_ms
  })
}

test "a shopper's line may have 8,192 bytes, not counting its ending" with scenarios {
  with_server(() => {
    pair_at_checkout()
    (line, ending) = ("value 1 {"x".repeat(8184)}", each("\n", "\r\n"))
    expect exchange("{line}{ending}") == ("", "{line}\n")
    expect exchange("{line}x{ending}") == ("bye too-long\n", "bye ended\n")
  })
}

test "a helper's line may have 8,192 bytes, and a longer one ends only their connection"
    with scenarios {
  with_server(() => {
    pair_at_checkout()
    line = "say {"x".repeat(8188)}"
    expect send("helper", "{line}\n") == "refused remark-too-long\n"
    expect send("helper", "{line}x\n") == "bye too-long\n"
    reply = receive("shopper")
    expect reply == "left\ninvite {code_in(reply)}\n"
  })
}

test "bad UTF-8, extra spaces and leading zeros are let by, but an empty line isn't"
    with scenarios {
  with_server(() => {
    pair_at_checkout()
    expect write_bytes("shopper", concat(["relabel 2 Caf", [0xe9], "\n"]), 1s).bytes() == "edited\n"
    expect write_bytes("helper", "", 1s).bytes() == "relabel 2 Caf\u{fffd}\n"
    expect exchange("  focus   002  \n") == ("", "focus 2\n")
    expect send("helper", "\n") == "refused unknown-command\n"
    expect exchange("\n") == ("bye bad-line\n", "bye ended\n")
  })
}
