// A helper who keeps up gets every line, and one who falls behind is dropped.
import tasks
import server/scenarios { checkpoint, wait, write_bytes_until }
import ../main {
  code_in, pair, pair_at_checkout, point_at_add_to_cart, receive_all, send, send_and_wait,
  with_server,
}

// A scene can't read while it writes, so test/run.stet has the burst whose every line is answered.
type Burst = moves | short_values | long_values | edits | pages

// Lines for the checkout page that are more than a helper may fall behind by, and what the helper
// should be sent for them.
fn Burst.lines(self) -> (Text, Text) {
  long = "x".repeat(8000)
  lines = match self {
    :moves => "focus 1\nfocus 0\n".repeat(35_000)
    :short_values => List.filled_by(70_000, count => "value 1 {count}\n").join("")
    :long_values => List.filled_by(700, count => "value 1 {count}{long}\n").join("")
    :edits => List.filled_by(700, count => "relabel 1 {count}{long}\n").join("")
    :pages => "page Terms\n{"item text {long}\n".repeat(125)}end\n".repeat(7)
  }

  if self is not :pages { return (lines, lines) }
  items = List.filled_by(125, item => "item {item} text {long}\n").join("")
  (lines, List.filled_by(7, count => "no-page\npage {count + 2} Terms\n{items}end\n").join(""))
}

// Sends text, and reads until what has come ends with `last`.
fn send_until(connection: Str, text: Str, last: Str) -> Text {
  write_bytes_until(connection, text, 10s, reply => reply.bytes().ends_with(last))
    .bytes()
    .utf8_lossy()
}

test "a helper who keeps reading gets every line of any burst, even while they talk"
    with scenarios {
  set_time_limit(120s)
  with_server(() => {
    pair_at_checkout()
    (lines, expected) = each(Burst.all).lines()
    talk_count = each(0, 2000)
    refusal = "refused unknown-command\n"
    (to_shopper, to_helper) = tasks.all(
      () => send_and_wait("shopper", "{lines}focus 5\n"),
      () => send_until("helper", "hello\n".repeat(talk_count), "focus 5\n"),
    )

    expect not to_shopper.contains("left")
    all_to_helper = to_helper + receive_all("helper")
    expect all_to_helper.count(refusal) == talk_count
    expect all_to_helper.replace(refusal, "") == "{expected}focus 5\n"
  })
}

test "a helper who stops reading is dropped, with no wait if they're a second behind already"
    with scenarios {
  with_server(() => {
    _ = pair()
    long_page = "page Terms\n{"item text {"x".repeat(8000)}\n".repeat(125)}end\n"
    for number in 1..=5 { expect send("shopper", long_page) == "page {number}\n" }

    // The next page won't fit in the room. Without this, the shopper would wait out the rest of the
    // second that a helper has to catch up.
    wait(1s)
    expect send("shopper", long_page).starts_with("page 6\nleft\ninvite ")
  })
}

// Sends more than a helper may fall behind by, and then `lines`. Returns all that the shopper is
// sent up to `edited`, and how many milliseconds that took.
fn flood(lines: Str) -> (Text, Int) {
  start = checkpoint().at
  reply = send_until("shopper", "{Burst.long_values.lines().0}{lines}relabel 1 b\n", "edited\n")
  (reply, checkpoint().at - start)
}

// What a scene takes to drop a helper and invite the next, even with no wait.
const drop_ms = 1

test "a helper who doesn't read a burst costs the shopper a second at most" with scenarios {
  with_server(() => {
    pair_at_checkout()
    (reply, ms) = flood("")
    expect reply == "left\ninvite {code_in(reply.trim_suffix("edited\n"))}\nedited\n"
    (_, ms_with_no_helper) = flood("")
    expect ms - ms_with_no_helper <= 1000 + drop_ms
  })
}

test "a withdrawal comes at once, even behind a burst that the helper isn't reading"
    with scenarios {
  with_server(() => {
    point_at_add_to_cart()
    (reply, ms) = flood("speaking\nfocus 4\n")
    expect reply.starts_with("left\n") and reply.ends_with("withdrawn 1 moved\nedited\n")
    (_, ms_with_no_helper) = flood("")
    expect ms - ms_with_no_helper <= 100 + drop_ms
  })
}
