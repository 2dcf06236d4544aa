// A scene is a test that runs the real main on a simulated network and clock. This file has the
// helpers that scenes share, and scenes/ has the tests, in a file for each subject.
import tasks
import server/scenarios { checkpoint, close, send_sigterm, wait, write_bytes, write_bytes_until }

pub fn with_server(scenario: fn()) {
  scenarios.run(main, settings: ["--listen", "127.0.0.1:8090"], scenario)
}

// A connection is known by its name, which is usually "shopper" or "helper". Use `send` and
// `receive` for what has to come at once, and `exchange` for what both sides get from the shopper's
// lines. Use `send_and_wait` or `receive_all` where the speech may hold something up, or to show
// that nothing more comes.

// Sends text, and returns what begins to arrive within a fifth of a second.
pub fn send(connection: Str, text: Str) -> Text {
  write_bytes(connection, text, 200ms).bytes().utf8_lossy()
}

pub fn receive(connection: Str) -> Text { send(connection, "") }

// Sends text, and returns all that arrives in that time, even after a gap.
pub fn send_and_wait(connection: Str, text: Str, time: Duration = 5s) -> Text {
  write_bytes_until(connection, text, time, _ => false).bytes().utf8_lossy()
}

pub fn receive_all(connection: Str) -> Text { send_and_wait(connection, "", 1m) }

// Sends the shopper's lines, and returns all that the shopper and the helper get in five seconds.
pub fn exchange(lines: Str) -> (Text, Text) { (send_and_wait("shopper", lines), receive("helper")) }

// Sends text, and checks that the connection is closed with this goodbye.
pub fn expect_goodbye(connection: Str, text: Str, goodbye: Str) {
  reply = write_bytes(connection, text, 1s)
  expect reply.bytes() == goodbye and reply.is_closed()
}

// Returns the code from a reply that ends with an invitation.
pub fn code_in(reply: Str) -> Text {
  code = (reply.cut_text("invite ").1 else panic("no invitation in: {reply}")).trim()
  expect code.size == 32
  code
}

// Connects the two to each other, and returns the code that the helper used.
pub fn pair(shopper: Str = "shopper", helper: Str = "helper") -> Text {
  code = code_in(send(shopper, "shopper\n"))
  expect send(helper, "helper {code}\n") == "welcome\n"
  expect receive(shopper) == "joined\n"
  code
}

// Dismisses the helper, and returns what the next one is sent on joining.
pub fn replace_helper(next: Str) -> Text {
  send(next, "helper {code_in(send("shopper", "dismiss\n"))}\n")
}

// The stock page. Its items are numbered from 0, so Add to cart is 2, and 3 and 6 are private.
pub const checkout = """
  page Checkout
  item heading Basket
  item field Name
  item button Add to cart
  item private PIN
  item link Help
  item text Thanks
  item private Card number
  item button Pay now
  end

  """

// Leaves a shopper who listens fast on the checkout page, with a helper and no focus yet.
pub fn pair_at_checkout(shopper: Str = "shopper", helper: Str = "helper") {
  _ = pair(shopper, helper)
  expect send(shopper, "rate 2000\n{checkout}") == "page 1\n"
  expect receive(helper).ends_with("item 7 button Pay now\nend\n")
}

// Points at an item, and checks that both sides get these directions at once.
pub fn expect_directions(page_and_item: Str, directions: Str) {
  item = page_and_item.cut(' ').1 else panic("no item")
  expect send("helper", "point {page_and_item}\n") == "pointing {item}\n{directions}"
  expect receive("shopper") == directions
}

pub const to_add_to_cart = "directions 1 1 0 2 f*2 Press F 2 times, to reach Add to cart, button.\n"

// Leaves the shopper at the top of the checkout page, having heard `to_add_to_cart`.
pub fn point_at_add_to_cart() {
  pair_at_checkout()
  expect exchange("focus 0\n") == ("", "focus 0\n")
  expect_directions("1 2", to_add_to_cart)
  expect exchange("") == ("", "")
}

test "a code admits one helper, and a wrong one admits nobody" with scenarios {
  with_server(() => {
    code = pair()
    for wrong in [code, "0".repeat(32)] {
      expect_goodbye("stranger-{wrong}", "helper {wrong}\n", "bye bad-code\n")
    }

    expect receive("shopper") == ""
  })
}

test "of helpers who use a code at once, just one gets in" with scenarios {
  with_server(() => {
    code = code_in(send("shopper", "shopper\n"))
    replies = simulate(only: [], () => tasks.map_index(3, i => {
      write_bytes("helper-{i}", "helper {code}\n", 5s).bytes().utf8_lossy()
    }))

    expect replies.sorted() == ["bye bad-code\n", "bye bad-code\n", "welcome\n"]
    expect receive("shopper") == "joined\n"
  })
}

test "when a helper leaves, the shopper gets a new code and the old one is spent" with scenarios {
  with_server(() => {
    code = pair()
    close("helper")
    reply = receive("shopper")
    expect reply == "left\ninvite {code_in(reply)}\n"
    expect send("second", "helper {code}\n") == "bye bad-code\n"
    expect send("third", "helper {code_in(reply)}\n") == "welcome\n"
  })
}

test "dismissing ends the helper's connection, or cancels an unused code" with scenarios {
  with_server(() => {
    _ = pair()
    reply = send("shopper", "dismiss\n")
    expect reply == "left\ninvite {code_in(reply)}\n"
    expect_goodbye("helper", "", "bye ended\n")

    expect send("shopper", "dismiss\n").starts_with("invite ")
    expect send("late", "helper {code_in(reply)}\n") == "bye bad-code\n"
  })
}

test "a bad line ends a shopper's session, but a helper may try again" with scenarios {
  with_server(() => {
    expect send("stranger", "hello\n") == "bye bad-line\n"
    _ = pair()
    expect send("helper", "dismiss\npress enter\n") == "refused unknown-command\n".repeat(2)
    expect send("shopper", "hello\n") == "bye bad-line\n"
    expect receive("helper") == "bye ended\n"
  })
}

test "a line may come in pieces, but can't be endless" with scenarios {
  with_server(() => {
    _ = pair()
    expect send("shopper", "dis") == ""
    expect send("helper", "hello\n") == "refused unknown-command\n"
    expect send("shopper", "miss\r\n").starts_with("left\n")
    expect send("shopper", "x".repeat(9000)) == "bye too-long\n"
  })
}

test "a silent session lasts, but a line that's left unfinished ends it" with scenarios {
  with_server(() => {
    _ = pair()
    wait(2h)
    expect send("helper", "hello\n") == "refused unknown-command\n"
    expect send("shopper", "dis") == ""
    wait(61s)
    expect receive("shopper") == "bye idle\n"
  })
}

test "a first line has a minute to begin, and another from its first byte" with scenarios {
  with_server(() => {
    expect receive("stranger") == ""
    if each(false, true) {
      wait(50s)
      expect send("stranger", "sh") == ""
    }

    wait(59s)
    expect receive("stranger") == ""
    wait(1s)
    expect receive("stranger") == "bye idle\n"
  })
}

test "a line has a minute in all, even if it keeps trickling in" with scenarios {
  with_server(() => {
    _ = pair()
    side = each("stranger", "shopper", "helper")
    expect send(side, "s") == ""
    wait(50s)
    expect send(side, "a") == ""
    wait(11s)
    expect receive(side) == "bye idle\n"
  })
}

test "a half-sent line gets no more time for what the relay sends meanwhile" with scenarios {
  with_server(() => {
    point_at_add_to_cart()
    (side, other, line) =
      each(("shopper", "helper", "unpoint\n"), ("helper", "shopper", "cancel\n"))
    expect send(side, "s") == ""
    wait(50s)
    _ = send(other, line)
    expect send(side, "a").starts_with("withdrawn 1 canceled\n")
    wait(11s)
    expect receive(side) == "bye idle\n"
  })
}

test "an outline may take any time, so long as each of its lines comes within a minute"
    with scenarios {
  with_server(() => {
    _ = pair()
    expect send("shopper", "page Slow\nitem li") == ""
    for _ in 0..5 {
      wait(50s)
      expect send("shopper", "nk Pears\nitem li") == ""
    }

    expect send("shopper", "nk Plums\nend\n") == "page 1\n"
  })
}

test "a shutdown doesn't wait for an idle session" with scenarios {
  with_server(() => {
    _ = pair()
    since = checkpoint()
    send_sigterm()
    expect since.exit_codes() == [0]
    expect receive("shopper") == "bye shutdown\n"
  })
}

// An outline that comes with values, one of them private.
const filled_form = """
  page Order
  item heading Your basket
  item heading-link Pears
  item text Two pounds
  item field Quantity
  item heading Payment
  item private Card number
  item text We never keep it
  item button Pay now
  item link Help
  value 3 2
  value 5 4111 1111
  end
  focus 0

  """

const filled_form_for_helper = """
  page 1 Order
  item 0 heading Your basket
  item 1 heading-link Pears
  item 2 text Two pounds
  item 3 field Quantity
  value 3 2
  item 4 heading Payment
  item 5 private Card number
  item 6 text We never keep it
  item 7 button Pay now
  item 8 link Help
  end
  focus 0

  """

test "the helper follows the page and the focus, but nothing in a private field" with scenarios {
  with_server(() => {
    _ = pair()
    expect send("shopper", filled_form) == "page 1\n"
    expect receive("helper") == filled_form_for_helper
    expect send("shopper", "focus 3\nvalue 3 12\nvalue 3\nfocus 5\n") == ""
    expect receive("helper") == "focus 3\nvalue 3 12\nvalue 3\nfocus 5\n"
    expect send("shopper", "focus 5 typing\nvalue 5 4\nvalue 5 42\nfocus 5\n") == ""
    expect receive("helper") == ""
    expect send("shopper", "away\npage Thanks\rfocus 1\nend\n") == "page 2\n"
    expect receive("helper") == "away\nno-page\npage 2 Thanks focus 1\nend\n"
  })
}

test "a helper who joins late is shown the page as it is" with scenarios {
  with_server(() => {
    code = code_in(send("shopper", "shopper\n"))
    _ = send("shopper", filled_form)
    expect send("helper", "helper {code}\n") == "welcome\n{filled_form_for_helper}"
  })
}

test "a dismissed helper sees nothing more, nor does another shopper's" with scenarios {
  with_server(() => {
    pair_at_checkout()
    expect exchange("focus 0\n") == ("", "focus 0\n")
    _ = pair("neighbor", "neighbor's helper")
    _ = send("shopper", "dismiss\npage My bank\nend\n")
    expect receive("helper") == "bye ended\n"
    expect receive("neighbor's helper") == ""
  })
}

test "a line that doesn't fit the page drops the page, until the next one" with scenarios {
  with_server(() => {
    pair_at_checkout()
    expect exchange("focus 0\n") == ("", "focus 0\n")
    (line, refusal) = each(
      ("focus 8", "no-such-item"),
      ("value 8 x", "no-such-item"),
      ("value 5 x", "not-a-field"),
      ("item link Late", "out-of-order"),
      ("end", "out-of-order"),
    )
    expect send("shopper", "{line}\nfocus 1\nvalue 6 4111\n") == "refused {refusal}\n"
    expect receive("helper") == "no-page\n"
    expect send("shopper", "page Again\nend\n") == "page 2\n"
  })
}

test "a page that's too large is refused, and no part of it is shown" with scenarios {
  with_server(() => {
    _ = pair()
    items = "item text {"x".repeat(8000)}\n".repeat(132)
    expect send("shopper", "page Terms\n{items}end\n") == "refused page-too-large\n"
    expect receive("helper") == ""
  })
}

test "a helper who stops reading is dropped, with no wait if they're a second behind already"
    with scenarios {
  with_server(() => {
    _ = pair()
    long_page = "page Terms\n{"item text {"x".repeat(8000)}\n".repeat(125)}end\n"
    for number in 1..=5 { expect send("shopper", long_page) == "page {number}\n" }

    // The next page won't fit in the room. Without this, the shopper would wait out the rest of the
    // second that a helper has to catch up.
    wait(1s)
    expect send("shopper", long_page).starts_with("page 6\nleft\ninvite ")
  })
}

// Waits for the next thing that the shopper is sent. Returns it, and the nearest second that it
// took.
fn next_speech() -> (Text, Int) {
  start = checkpoint().at
  text = write_bytes("shopper", "", 1h).bytes().utf8_lossy()
  (text, (checkpoint().at - start + 500) / 1000)
}

test "a withdrawal comes at once, and the correction once the new item has been read"
    with scenarios {
  with_server(() => {
    point_at_add_to_cart()
    expect send("shopper", "rate 30\nfocus 7\n") == "withdrawn 1 moved\n"

    // "Pay now, button" is three words, at two seconds each.
    (text, seconds) = next_speech()
    expect text.starts_with("directions 2 1 7 2 ") and seconds == 6
  })
}

test "directions wait for the reader to stop, and start from where the shopper is then"
    with scenarios {
  with_server(() => {
    pair_at_checkout()
    expect exchange("focus 0\n") == ("", "focus 0\n")
    expect send("shopper", "speaking\n") == ""
    expect send("helper", "point 1 4\npoint 1 7\n") == "pointing 4\npointing 7\n"
    expect send("shopper", "focus 1\n") == ""
    wait(10m)
    expect send("shopper", "quiet\nfocus") == ""
    expect send("shopper", " 6\n") == "waiting\n"
    expect send("shopper", "ready\nquiet\n")
      == "directions 1 1 6 7 f Press F, to reach Pay now, button.\n"
  })
}

test "a rate that's out of range is a bad line" with scenarios {
  with_server(() => {
    _ = pair()
    expect send("shopper", "rate {each("0", "9", "2001", "-1", "fast")}\n") == "bye bad-line\n"
  })
}

test "remarks come in order, each when the one before has been said" with scenarios {
  with_server(() => {
    _ = pair()
    _ = send("shopper", "rate 12\n")
    expect send("helper", "say I see it\nsay Nice\nsay Bye\n")
      == "held 1\ndelivered 1\nheld 2\nheld 3\n"
    expect receive("shopper") == "remark I see it\n"

    // A report of quiet may be about earlier speech, so it doesn't shorten the wait.
    expect send("shopper", "quiet\n") == ""
    wait(10s)
    expect next_speech() == ("remark Nice\n", 5)
    expect next_speech() == ("remark Bye\n", 5)
    expect receive("helper") == "delivered 2\ndelivered 3\n"
  })
}

test "a remark's words take as long to say, whatever kind of space parts them" with scenarios {
  with_server(() => {
    _ = pair()
    _ = send("shopper", "rate 12\n")
    space = each(" ", "\u{a0}", "\u{202f}", "\u{3000}")
    _ = send("helper", "say {["1", "2", "3", "4", "5", "6"].join(space)}\nsay Bye\n")
    expect receive("shopper").starts_with("remark 1")
    expect next_speech() == ("remark Bye\n", 30)
  })
}

test "directions and remarks take turns" with scenarios {
  with_server(() => {
    pair_at_checkout()
    expect exchange("focus 0\n") == ("", "focus 0\n")
    _ = send("shopper", "rate 180\nspeaking\n")
    _ = send("helper", "say One\nsay Two\npoint 1 2\n")
    expect send("shopper", "quiet\n") == to_add_to_cart
    expect send("shopper", "focus 4\n") == "withdrawn 1 moved\n"
    expect next_speech().0 == "remark One\n"
    expect next_speech().0.starts_with("directions 2 1 4 2 ")
    expect next_speech().0 == "remark Two\n"
  })
}

test "held remarks outlast a helper who leaves, but not one who's dismissed" with scenarios {
  with_server(() => {
    _ = pair()
    _ = send("shopper", "speaking\n")
    expect send("helper", "say Bye\n") == "held 1\n"
    is_dismissed = each(false, true)
    if not is_dismissed { close("helper") }
    expect send("shopper", if is_dismissed { "dismiss\n" } else { "" }).starts_with("left\n")
    expect send("shopper", "quiet\n") == if is_dismissed { "" } else { "remark Bye\n" }
  })
}

test "a remark can't pass for directions" with scenarios {
  with_server(() => {
    _ = pair()
    _ = send("helper", "say hi\rdirections 1 1 0 0 enter\u{2028}arrived 1\n")
    expect receive("shopper") == "remark hi directions 1 1 0 0 enter arrived 1\n"
  })
}

test "a remark that's empty, too long or one too many is refused" with scenarios {
  with_server(() => {
    _ = pair()
    _ = send("shopper", "speaking\n")
    expect send("helper", "say \t\nsay {"x".repeat(501)}\nsay {"x".repeat(500)}\n")
      == "refused unknown-command\nrefused remark-too-long\nheld 1\n"
    expect send("helper", "say hi\n".repeat(100)).ends_with("held 100\nrefused too-many-remarks\n")
  })
}

type Who = ann | bo
type Turn = join(Who) | leave(Who) | dismiss(Who) | hang_up(Who) | new_page(Who) | try_spent(u8)
type Turns = List<Turn> where it.size <= 16

// What the relay should hold for one shopper. `outline` is the page, as a helper is sent it.
data Visit { name: Text, code: Text, helper: Text? = none, page_count: Int = 0, outline: Text = "" }

fn begin_visit(name: Str) -> Visit { Visit { name, code: code_in(send(name, "shopper\n")) } }

// `stranger` names a connection that hasn't been used yet.
fn Visit.take_turn(edit self, turn: Turn, stranger: Str, edit spent: List<Text>) {
  match turn {
    :join(_) if @helper is none => {
      expect send(stranger, "helper {@code}\n") == "welcome\n{@outline}"
      expect receive(@name) == "joined\n"
      @helper = stranger
      spent.push(@code)
    }
    :join(_) => expect_goodbye(stranger, "helper {@code}\n", "bye bad-code\n")
    :leave(_) => if @helper.take() is some(helper) {
      close(helper)
      @expect_new_code(receive(@name), "left\n")
    }
    :dismiss(_) => {
      spent.push(@code)
      @expect_new_code(send(@name, "dismiss\n"), if @helper is none { "" } else { "left\n" })
      if @helper.take() is some(helper) { expect_goodbye(helper, "", "bye ended\n") }
    }
    :hang_up(_) => {
      spent.push(@code)
      close(@name)
      if @helper is some(helper) { expect_goodbye(helper, "", "bye ended\n") }
      self = begin_visit(@name)
    }
    :new_page(_) => {
      lapse = if @outline == "" { "" } else { "no-page\n" }
      @page_count += 1
      @outline = "page {@page_count} For {@name}\nend\n"
      expect send(@name, "page For {@name}\nend\n") == "page {@page_count}\n"
      if @helper is some(helper) { expect receive(helper) == lapse + @outline }
    }
    :try_spent(index) => if not spent.is_empty() {
      expect_goodbye(stranger, "helper {spent[Int(index) % spent.size]}\n", "bye bad-code\n")
    }
  }
}

fn Visit.expect_new_code(edit self, reply: Str, start: Str) {
  expect code_in(reply) != @code
  @code = code_in(reply)
  expect reply == "{start}invite {@code}\n"
}

test "however helpers come and go, a page reaches just the one who's invited" (turns: Turns)
    with scenarios {
  with_server(() => {
    var visits = Who.all.map(who => begin_visit(who.name)), spent = List<Text>()
    for number, turn in turns {
      who = match turn {
        :join(who) | :leave(who) | :dismiss(who) | :hang_up(who) | :new_page(who) => who
        :try_spent(_) => Who.ann
      }

      visits[Int(who)].take_turn(turn, "stranger-{number}", edit spent)
      for visit in visits {
        expect receive(visit.name) == ""
        if visit.helper is some(helper) { expect receive(helper) == "" }
      }
    }
  })
}

test "a helper who joins just as the code is canceled never sees the next page" with scenarios {
  with_server(() => {
    code = code_in(send("shopper", "shopper\nspeaking\n"))
    (to_helper, to_shopper) = simulate(
      only: [],
      () => tasks.all(
        () => send_and_wait("helper", "helper {code}\nsay Wait\n"),
        () => send_and_wait("shopper", "dismiss\npage My bank\nend\n"),
      ),
    )

    expect to_helper is "bye bad-code\n" | "bye ended\n" | "welcome\nbye ended\n"
      | "welcome\nheld 1\nbye ended\n"
    expect to_shopper.trim_prefix("joined\nleft\n").starts_with("invite ")
    expect send("shopper", "quiet\n") == ""
  })
}

test "README.md's example runs as shown" with scenarios {
  with_server(() => {
    _ = pair()
    items = ["heading Your basket", "private Card number", "button Pay now"]
    outline = items.map(item => "item {item}\n").join("")
    expect send("shopper", "page Checkout\n{outline}value 1 4111 1111\nend\n") == "page 1\n"
    expect receive("helper")
      == "page 1 Checkout\nitem 0 {items[0]}\nitem 1 {items[1]}\nitem 2 {items[2]}\nend\n"

    directions = "directions 1 1 0 1 f Press F, to reach Card number, private field.\n"
    expect send_and_wait("shopper", "focus 0\n") == ""
    expect send("helper", "point 1 1\n") == "focus 0\npointing 1\n{directions}"
    expect send_and_wait("shopper", "focus 1\n") == "{directions}arrived 1\n"
    expect send("helper", "say Well done\n") == "focus 1\narrived 1\nheld 1\n"
    expect receive_all("shopper") == "waiting\n"
    expect send("shopper", "ready\n") == "remark Well done\n"
    expect receive("helper") == "delivered 1\n"
  })
}

const edited_checkout_for_helper = """
  page 1 Checkout
  item 8 link Skip
  item 0 heading Basket
  item 2 button Add to cart
  item 3 private PIN
  item 4 link Help
  item 5 text Thanks
  item 6 private Card number
  item 7 button Pay now
  item 9 field Email
  value 9 a@b.example
  item 10 private Gift code
  end
  focus 8

  """

test "a late helper gets the edited page in reading order, and nothing private" with scenarios {
  with_server(() => {
    pair_at_checkout()
    expect exchange("insert 0 link Skip\nremove 1\ninsert end field Email\nvalue 9 a@b.example\n").1
      == "insert 8 0 link Skip\nremove 1\ninsert 9 end field Email\nvalue 9 a@b.example\n"
    expect exchange("insert end private Gift code\nvalue 10 1234\nfocus 8\n").1
      == "insert 10 end private Gift code\nfocus 8\n"
    (reply, goodbye) = exchange("dismiss\n")
    expect goodbye == "bye ended\n"
    expect send("second", "helper {code_in(reply)}\n") == "welcome\n{edited_checkout_for_helper}"
  })
}

test "only the shopper edits, and only a complete page" with scenarios {
  with_server(() => {
    pair_at_checkout()
    expect send("helper", "remove 1\ninsert end text X\nrelabel 0 X\n")
      == "refused unknown-command\n".repeat(3)
    expect exchange("remove 1\nremove 1\n")
      == ("edited\nrefused no-such-item\n", "remove 1\nno-page\n")
    expect exchange("relabel 0 X\n") == ("", "")
    expect exchange("page Next\ninsert end text X\n") == ("refused out-of-order\n", "")
    expect send("shopper", "insert 0 picture X\n") == "bye bad-line\n"
  })
}

test "a removed item is no such item, in any line" with scenarios {
  with_server(() => {
    pair_at_checkout()
    line = each("focus 3", "value 3 1234", "insert 3 text X", "relabel 3 X")
    expect exchange("remove 3\n{line}\n")
      == ("edited\nrefused no-such-item\n", "remove 3\nno-page\n")
  })
}

test "the limits count only what's on the page now" with scenarios {
  with_server(() => {
    pair_at_checkout()
    expect exchange("page Links\n{"item link A\n".repeat(10_000)}end\n").0 == "page 2\n"
    _ = receive_all("helper")
    expect exchange("remove 0\ninsert end link X\n")
      == ("edited\nedited\n", "remove 0\ninsert 10000 end link X\n")
    pairs = List.filled_by(1000, item => "remove {item + 1}\ninsert end link X\n")
    expect exchange(pairs.join("")).0 == "edited\n".repeat(2000)
    (line, refusal) =
      each(("insert end link X", "page-too-large"), ("insert 0 link X", "no-such-item"))
    expect exchange("{line}\n").0 == "refused {refusal}\n"
  })
}

test "a late helper gets the new kinds, and a value only if its field stayed one" with scenarios {
  with_server(() => {
    pair_at_checkout()
    expect exchange("value 1 Ann\nrekind 1 field\n")
      == ("edited\n", "value 1 Ann\nrekind 1 field\n")
    expect replace_helper("second").contains("item 1 field Name\nvalue 1 Ann\nitem 2 ")

    edits = "rekind 1 text\nrekind 1 field\nrekind 5 heading-button\n"
    expect send("shopper", edits) == "joined\n{"edited\n".repeat(3)}"
    expect receive("second") == edits
    outline = replace_helper("third")
    expect outline.contains("item 1 field Name\n") and not outline.contains("value")
    expect outline.contains("item 5 heading-button Thanks\n")
  })
}

test "only the shopper changes a kind, and only on a complete page" with scenarios {
  with_server(() => {
    pair_at_checkout()
    expect send("helper", "rekind 5 button\n") == "refused unknown-command\n"
    expect exchange("rekind 1 text\nvalue 1 x\n")
      == ("edited\nrefused not-a-field\n", "rekind 1 text\nno-page\n")
    expect exchange("rekind 0 text\n") == ("", "")
    expect exchange("page Next\nitem text A\nrekind 0 link\n") == ("refused out-of-order\n", "")
  })
}

test "a removed item has no kind to change" with scenarios {
  with_server(() => {
    pair_at_checkout()
    expect exchange("remove 5\nrekind 5 link\n")
      == ("edited\nrefused no-such-item\n", "remove 5\nno-page\n")
  })
}

test "a kind that's missing, unknown or followed by more is a bad line" with scenarios {
  with_server(() => {
    pair_at_checkout()
    line = each("rekind 5", "rekind 5 picture", "rekind 5 button Pay")
    expect send("shopper", "{line}\n") == "bye bad-line\n"
  })
}

test "a value that's lost to a change of kind stops counting toward the limit" with scenarios {
  with_server(() => {
    pair_at_checkout()
    text = "x".repeat(8000)
    fields = List.filled_by(131, item => "item field\nvalue {item} {text}\n")
    expect exchange("page Full\n{fields.join("")}end\n").0 == "page 2\n"
    expect exchange("rekind 0 text\ninsert end text {text}\n").0 == "edited\nedited\n"
    expect exchange("insert end text {text}\n").0 == "refused page-too-large\n"
  })
}

test "a field that becomes private loses its value, and no later helper gets one" with scenarios {
  with_server(() => {
    pair_at_checkout()
    expect exchange("value 1 Ann\nrekind 1 private\nvalue 1 Annie\n")
      == ("edited\n", "value 1 Ann\nrekind 1 private\n")
    expect replace_helper("second").contains("item 1 private Name\nitem 2 ")
    _ = send("shopper", "value 1 Annabel\nrekind 1 field\n")
    expect receive("second") == "rekind 1 private\n"
    expect replace_helper("third").contains("item 1 private Name\nitem 2 ")
    _ = send("shopper", "value 1 Bo\n")
    expect receive("third") == ""
  })
}

test "showing a password doesn't show it to the helper" with scenarios {
  with_server(() => {
    pair_at_checkout()
    expect exchange("focus 3 typing\nrekind 3 field\nvalue 3 12345\n")
      == ("edited\n", "focus 3\nrekind 3 private\n")
    expect exchange("focus 0\nfocus 3\n") == ("", "focus 0\nfocus 3\n")
    expect send("helper", "say Hi\n") == "held 1\n" and receive_all("shopper") == "waiting\n"
    outline = replace_helper("second")
    expect outline.contains("item 3 private PIN\n") and not outline.contains("value")
  })
}

test "an item that has been private is never a plain field, but a new item or page may be"
    with scenarios {
  with_server(() => {
    pair_at_checkout()
    expect exchange("rekind 1 private\nrekind 1 text\nrekind 1 field\nvalue 1 Ann\n").1
      == "rekind 1 private\nrekind 1 text\nrekind 1 private\n"
    expect exchange("rekind 5 field\nvalue 5 x\n").1 == "rekind 5 field\nvalue 5 x\n"
    expect exchange("remove 3\ninsert 4 field Code\nvalue 8 abc\n").1
      == "remove 3\ninsert 8 4 field Code\nvalue 8 abc\n"
    expect exchange(checkout).0 == "page 2\n"
    expect exchange("value 1 Ann\n") == ("", "value 1 Ann\n")
  })
}

// A scene can't read while it writes, so test/run.stet has the burst whose every line is answered.
type Burst = moves | short_values | long_values | edits | pages

// Lines for the checkout page that are more than a helper may fall behind by, and what the helper
// should be sent for them.
fn Burst.lines(self) -> (Text, Text) {
  long = "x".repeat(8000)
  lines = match self {
    :moves => "focus 1\nfocus 0\n".repeat(35_000)
    :short_values => List.filled_by(70_000, count => "value 1 {count}\n").join("")
    :long_values => List.filled_by(700, count => "value 1 {count}{long}\n").join("")
    :edits => List.filled_by(700, count => "relabel 1 {count}{long}\n").join("")
    :pages => "page Terms\n{"item text {long}\n".repeat(125)}end\n".repeat(7)
  }

  if self is not :pages { return (lines, lines) }
  items = List.filled_by(125, item => "item {item} text {long}\n").join("")
  (lines, List.filled_by(7, count => "no-page\npage {count + 2} Terms\n{items}end\n").join(""))
}

// Sends text, and reads until what has come ends with `last`.
fn send_until(connection: Str, text: Str, last: Str) -> Text {
  write_bytes_until(connection, text, 10s, reply => reply.bytes().ends_with(last))
    .bytes()
    .utf8_lossy()
}

test "a helper who keeps reading gets every line of any burst, even while they talk"
    with scenarios {
  set_time_limit(120s)
  with_server(() => {
    pair_at_checkout()
    (lines, expected) = each(Burst.all).lines()
    talk_count = each(0, 2000)
    refusal = "refused unknown-command\n"
    (to_shopper, to_helper) = tasks.all(
      () => send_and_wait("shopper", "{lines}focus 5\n"),
      () => send_until("helper", "hello\n".repeat(talk_count), "focus 5\n"),
    )

    expect not to_shopper.contains("left")
    all_to_helper = to_helper + receive_all("helper")
    expect all_to_helper.count(refusal) == talk_count
    expect all_to_helper.replace(refusal, "") == "{expected}focus 5\n"
  })
}

// Sends more than a helper may fall behind by, and then `lines`. Returns all that the shopper is
// sent up to `edited`, and how many milliseconds that took.
fn flood(lines: Str) -> (Text, Int) {
  start = checkpoint().at
  reply = send_until("shopper", "{Burst.long_values.lines().0}{lines}relabel 1 b\n", "edited\n")
  (reply, checkpoint().at - start)
}

// What a scene takes to drop a helper and invite the next, even with no wait.
const drop_ms = 1

test "a helper who doesn't read a burst costs the shopper a second at most" with scenarios {
  with_server(() => {
    pair_at_checkout()
    (reply, ms) = flood("")
    expect reply == "left\ninvite {code_in(reply.trim_suffix("edited\n"))}\nedited\n"
    (_, ms_with_no_helper) = flood("")
    expect ms - ms_with_no_helper <= 1000 + drop_ms
  })
}

test "a withdrawal comes at once, even behind a burst that the helper isn't reading"
    with scenarios {
  with_server(() => {
    point_at_add_to_cart()
    (reply, ms) = flood("speaking\nfocus 4\n")
    expect reply.starts_with("left\n") and reply.ends_with("withdrawn 1 moved\nedited\n")
    (_, ms_with_no_helper) = flood("")
    expect ms - ms_with_no_helper <= 100 + drop_ms
  })
}

test "an empty page can be edited, and its first item pointed at before there's a focus"
    with scenarios {
  with_server(() => {
    pair_at_checkout()
    expect exchange("page\nend\n") == ("page 2\n", "no-page\npage 2\nend\n")
    expect send("helper", "point 2 0\n") == "refused no-such-item\n"
    expect exchange("insert end button Go\n") == ("edited\n", "insert 0 end button Go\n")
    expect send_and_wait("helper", "point 2 0\n") == "pointing 0\n" and receive("shopper") == ""
    arrival = "directions 1 2 0 0 - You are on Go, button.\narrived 1\n"
    expect exchange("focus 0\n") == (arrival, "focus 0\n{arrival}")
  })
}

test "an unfinished outline uses up a page's number, and the helper gets only the finished one"
    with scenarios {
  with_server(() => {
    pair_at_checkout()
    expect exchange("page A\nitem text x\npage B\nitem field Town\nvalue 0 Ayr\nvalue 0 Ely\nend\n")
      == ("page 3\n", "no-page\npage 3 B\nitem 0 field Town\nvalue 0 Ely\nend\n")
    expect send("helper", "point 2 0\n") == "refused stale-page\n"
  })
}

test "a shopper's line may have 8,192 bytes, not counting its ending" with scenarios {
  with_server(() => {
    pair_at_checkout()
    (line, ending) = ("value 1 {"x".repeat(8184)}", each("\n", "\r\n"))
    expect exchange("{line}{ending}") == ("", "{line}\n")
    expect exchange("{line}x{ending}") == ("bye too-long\n", "bye ended\n")
  })
}

test "a helper's line may have 8,192 bytes, and a longer one ends only their connection"
    with scenarios {
  with_server(() => {
    pair_at_checkout()
    line = "say {"x".repeat(8188)}"
    expect send("helper", "{line}\n") == "refused remark-too-long\n"
    expect send("helper", "{line}x\n") == "bye too-long\n"
    reply = receive("shopper")
    expect reply == "left\ninvite {code_in(reply)}\n"
  })
}

test "bad UTF-8, extra spaces and leading zeros are let by, but an empty line isn't"
    with scenarios {
  with_server(() => {
    pair_at_checkout()
    expect write_bytes("shopper", concat(["relabel 2 Caf", [0xe9], "\n"]), 1s).bytes() == "edited\n"
    expect write_bytes("helper", "", 1s).bytes() == "relabel 2 Caf\u{fffd}\n"
    expect exchange("  focus   002  \n") == ("", "focus 2\n")
    expect send("helper", "\n") == "refused unknown-command\n"
    expect exchange("\n") == ("bye bad-line\n", "bye ended\n")
  })
}
