// A scene is a test that runs the real main on a simulated network and clock. This file has the
// helpers that scenes share, and scenes/ has the tests, in a file for each subject.
import server/scenarios { write_bytes, write_bytes_until }

pub fn with_server(scenario: fn()) {
  scenarios.run(main, settings: ["--listen", "127.0.0.1:8090"], scenario)
}

// A connection is known by its name, which is usually "shopper" or "helper". Use `send` and
// `receive` for what has to come at once, and `exchange` for what both sides get from the shopper's
// lines. Use `send_and_wait` or `receive_all` where the speech may hold something up, or to show
// that nothing more comes.

// Sends text, and returns what begins to arrive within a fifth of a second.
pub fn send(connection: Str, text: Str) -> Text {
  write_bytes(connection, text, 200ms).bytes().utf8_lossy()
}

pub fn receive(connection: Str) -> Text { send(connection, "") }

// Sends text, and returns all that arrives in that time, even after a gap.
pub fn send_and_wait(connection: Str, text: Str, time: Duration = 5s) -> Text {
  write_bytes_until(connection, text, time, _ => false).bytes().utf8_lossy()
}

pub fn receive_all(connection: Str) -> Text { send_and_wait(connection, "", 1m) }

// Sends the shopper's lines, and returns all that the shopper and the helper get in five seconds.
pub fn exchange(lines: Str) -> (Text, Text) { (send_and_wait("shopper", lines), receive("helper")) }

// Sends text, and checks that the connection is closed with this goodbye.
pub fn expect_goodbye(connection: Str, text: Str, goodbye: Str) {
  reply = write_bytes(connection, text, 1s)
  expect reply.bytes() == goodbye and reply.is_closed()
}

// Returns the code from a reply that ends with an invitation.
pub fn code_in(reply: Str) -> Text {
  code = (reply.cut_text("invite ").1 else panic("no invitation in: {reply}")).trim()
  expect code.size == 32
  code
}

// Connects the two to each other, and returns the code that the helper used.
pub fn pair(shopper: Str = "shopper", helper: Str = "helper") -> Text {
  code = code_in(send(shopper, "shopper\n"))
  expect send(helper, "helper {code}\n") == "welcome\n"
  expect receive(shopper) == "joined\n"
  code
}

// Dismisses the helper, and returns what the next one is sent on joining.
pub fn replace_helper(next: Str) -> Text {
  send(next, "helper {code_in(send("shopper", "dismiss\n"))}\n")
}

// The stock page. Its items are numbered from 0, so Add to cart is 2, and 3 and 6 are private.
pub const checkout = """
  page Checkout
  item heading Basket
  item field Name
  item button Add to cart
  item private PIN
  item link Help
  item text Thanks
  item private Card number
  item button Pay now
  end

  """

// Leaves a shopper who listens fast on the checkout page, with a helper and no focus yet.
pub fn pair_at_checkout(shopper: Str = "shopper", helper: Str = "helper") {
  _ = pair(shopper, helper)
  expect send(shopper, "rate 2000\n{checkout}") == "page 1\n"
  expect receive(helper).ends_with("item 7 button Pay now\nend\n")
}

// Points at an item, and checks that both sides get these directions at once.
pub fn expect_directions(page_and_item: Str, directions: Str) {
  item = page_and_item.cut(' ').1 else panic("no item")
  expect send("helper", "point {page_and_item}\n") == "pointing {item}\n{directions}"
  expect receive("shopper") == directions
}

pub const to_add_to_cart = "directions 1 1 0 2 f*2 Press F 2 times, to reach Add to cart, button.\n"

// Leaves the shopper at the top of the checkout page, having heard `to_add_to_cart`.
pub fn point_at_add_to_cart() {
  pair_at_checkout()
  expect exchange("focus 0\n") == ("", "focus 0\n")
  expect_directions("1 2", to_add_to_cart)
  expect exchange("") == ("", "")
}

test "README.md's example runs as shown" with scenarios {
  with_server(() => {
    _ = pair()
    items = ["heading Your basket", "private Card number", "button Pay now"]
    outline = items.map(item => "item {item}\n").join("")
    expect send("shopper", "page Checkout\n{outline}value 1 4111 1111\nend\n") == "page 1\n"
    expect receive("helper")
      == "page 1 Checkout\nitem 0 {items[0]}\nitem 1 {items[1]}\nitem 2 {items[2]}\nend\n"

    directions = "directions 1 1 0 1 f Press F, to reach Card number, private field.\n"
    expect send_and_wait("shopper", "focus 0\n") == ""
    expect send("helper", "point 1 1\n") == "focus 0\npointing 1\n{directions}"
    expect send_and_wait("shopper", "focus 1\n") == "{directions}arrived 1\n"
    expect send("helper", "say Well done\n") == "focus 1\narrived 1\nheld 1\n"
    expect receive_all("shopper") == "waiting\n"
    expect send("shopper", "ready\n") == "remark Well done\n"
    expect receive("helper") == "delivered 1\n"
  })
}
