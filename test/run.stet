// Tries the built relay over real sockets. It crosses the largest page and edits it under standing
// directions, sends long bursts to a helper who reads and to one who doesn't, and runs many
// sessions at once.
//
// It's run in an empty folder, with the program's path in PROGRAM and a free port in PORT.
import exec
import net
import settings
import tasks

unique type Client { socket: net.Conn, unread: List<u8> = [] }

fn connect(port: net.Port, greeting: Str) -> Client {
  client = Client { socket: net.connect("127.0.0.1", port) }
  client.send(greeting)
  client
}

fn Client.send(self, lines: Str) { @socket.add("{lines}\n".bytes) }

// Skips to the next line that begins with `start`, and returns the rest of it.
fn Client.read_to(edit self, start: Str) -> Text {
  loop {
    while @unread.find('\n') is some(end) {
      line = @unread[..end].utf8_lossy()
      @unread.remove_range(0, end + 1)
      if line.contains("hunter2") { panic("a private value was sent on") }
      if line.strip_prefix(start) is some(rest) { return rest }
      if line.starts_with("refused") { panic("{line}, in place of {start}") }
    }

    @unread.append(@socket.next() else panic("the connection closed before {start}"))
  }
}

fn pair(port: net.Port) -> (Client, Client) {
  var shopper = connect(port, "shopper\nrate 2000")
  var helper = connect(port, "helper {shopper.read_to("invite ")}")
  _ = helper.read_to("welcome")
  (shopper, helper)
}

// It has 10,000 items and nearly 1 MiB of labels, and every tenth item is a heading.
fn cross_largest_page(port: net.Port) {
  var (shopper, helper) = pair(port)
  label = "x".repeat(104)
  section = "item heading {label}\n{"item link {label}\n".repeat(8)}item private {label}\n"
  shopper.send("page Everything\n{section.repeat(1000)}value 9 hunter2\nend\nfocus 0\nquiet")
  _ = helper.read_to("item 9999 private")
  _ = helper.read_to("focus 0")
  helper.send("point 1 5000")
  _ = shopper.read_to("directions 1 1 0 5000 h*500 ")
  for item in 10..=5000 by 10 { shopper.send("focus {item}") }
  _ = shopper.read_to("arrived 1")
  _ = helper.read_to("arrived 1")
  fill_pause(edit shopper, edit helper)
}

// The most that can wait in a private field, behind a flood of key echo.
fn fill_pause(edit shopper: Client, edit helper: Client) {
  shopper.send("focus 9999 typing")
  _ = helper.read_to("focus 9999")
  helper.send("{"say {"x".repeat(500)}\n".repeat(100)}point 1 0")
  _ = shopper.read_to("waiting")
  _ = helper.read_to("pointing 0")
  shopper.send("{"speaking\nquiet\n".repeat(10_000)}cancel")
  if helper.read_to("") != "not-pointing" { panic("key echo let something out") }
  shopper.send("ready")
  _ = shopper.read_to("remark ")
  _ = shopper.read_to("waiting")
  _ = helper.read_to("delivered 1")
}

// A full page slides along under the shopper, whose directions are judged again at each edit.
fn edit_largest_page(port: net.Port) {
  var (shopper, helper) = pair(port)
  label = "x".repeat(104)
  shopper.send("page Feed\n{"item text {label}\n".repeat(10_000)}end\nfocus 1001\nquiet")
  _ = helper.read_to("focus 1001")
  helper.send("point 1 5000")
  _ = shopper.read_to("directions 1 1 1001 5000 down*3999 ")

  start = Clock.monotonic()
  for item in 0..1000 {
    shopper.send("remove {item}\ninsert end link {label}\nrelabel {10_000 + item} X")
    for _ in 0..3 {
      if shopper.read_to("") != "edited" { panic("an edit withdrew good directions") }
    }

    _ = helper.read_to("relabel {10_000 + item} X")
  }

  if Clock.monotonic() - start > 10s { panic("the edits took too long") }
  shopper.send("focus 1002")
  _ = shopper.read_to("progress 1 1002 down*3998")
}

// Every item of a full page changes kind, under directions whose one jump crosses them all.
fn rekind_largest_page(port: net.Port) {
  var (shopper, helper) = pair(port)
  label = "x".repeat(104)
  items = "{"item text {label}\n".repeat(9997)}item button Pay\n{"item text {label}\n".repeat(2)}"
  shopper.send("page Terms\n{items}end\nfocus 0\nquiet")
  _ = helper.read_to("focus 0")
  helper.send("point 1 9997")
  _ = shopper.read_to("directions 1 1 0 9997 f ")

  start = Clock.monotonic()
  for item in 0..9997 {
    shopper.send("rekind {item} heading-link")
    if shopper.read_to("") != "edited" { panic("a change of kind withdrew good directions") }
    _ = helper.read_to("rekind {item} heading-link")
  }

  if Clock.monotonic() - start > 20s { panic("the changes of kind took too long") }
  shopper.send("rekind 5000 private\nvalue 5000 hunter2")
  _ = shopper.read_to("withdrawn 1 page-changed")
  _ = helper.read_to("directions 2 1 0 9997 f*2 ")
}

// Reads as fast as it can, and has to be sent just these lines.
fn Client.read_all(self, lines: Str) {
  var received = copy @unread
  while received.size < lines.size {
    received.append(@socket.next() else panic("the connection closed after {received.size} bytes"))
  }

  if received != lines.bytes { panic("a line was lost, added or out of order") }
}

fn pair_at_form(port: net.Port) -> (Client, Client) {
  var (shopper, helper) = pair(port)
  shopper.send("page Checkout\nitem heading Basket\nitem field Name\nend")
  _ = shopper.read_to("page 1")
  _ = helper.read_to("end")
  (shopper, helper)
}

// Each burst is one write, and both sides read as the lines come.
fn send_bursts(port: net.Port) {
  (shopper, helper) = pair_at_form(port)
  (edits, values) = ("relabel 1 a\n".repeat(200_000), "value 1 {"x".repeat(8000)}\n".repeat(600))
  _ = tasks.all(
    () => {
      shopper.socket.add(edits.bytes)
      shopper.socket.add(values.bytes)
    },
    () => shopper.read_all("edited\n".repeat(200_000)),
    () => helper.read_all(edits + values),
  )

  shopper.send("relabel 1 b")
  shopper.read_all("edited\n")
  helper.read_all("relabel 1 b\n")
}

fn flood_stalled_helper(port: net.Port) {
  var (shopper, helper) = pair_at_form(port)
  start = Clock.monotonic()
  shopper.send("{"value 1 {"x".repeat(8000)}\n".repeat(3000)}relabel 1 b")
  for reply in ["left", "invite ", "edited"] {
    if not shopper.read_to("").starts_with(reply) { panic("the shopper wasn't sent {reply}") }
  }

  if Clock.monotonic() - start > 10s { panic("a stalled helper held the shopper up") }
  _ = helper.read_to("value 1 ")
}

fn shop(port: net.Port, number: Int) {
  var (shopper, helper) = pair(port)
  shopper.send("page Shop {number}\nitem text Hi\nitem button Buy {number}\nend\nfocus 0")
  if helper.read_to("page 1 ") != "Shop {number}" { panic("another shopper's page") }
  helper.send("point 1 1\nsay Hello {number}\nsay Bye {number}")
  if not shopper.read_to("directions 1 1 0 1 ").contains("Buy {number},") { panic("wrong item") }
  if shopper.read_to("remark Bye ") != "{number}" { panic("another helper's remark") }
}

fn main() {
  program = Env.get("PROGRAM") else panic("PROGRAM isn't set")
  port = settings.port("PORT") else panic("PORT isn't set")
  command = exec.any_program(program, ["--listen", "127.0.0.1:{port}"])
  :started(server) = exec.start(command, exec.Start { output: :pipe, error: :inherit })
    else panic("the server didn't start")
  if Exec.stream(server, :output)?.next() is none { panic("the server didn't start") }

  tasks.limit_waits(50s, () => {
    cross_largest_page(port)
    edit_largest_page(port)
    rekind_largest_page(port)
    flood_stalled_helper(port)
    send_bursts(port)
    _ = tasks.map_index(50, number => shop(port, number))
  })

  if exec.stop(server, :term, 10s) is not :exited(0) { panic("the server didn't stop cleanly") }
}
