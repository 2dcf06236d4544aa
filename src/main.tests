// These tests run the real main on a simulated network and clock.
import tasks
import server/scenarios { checkpoint, close, send_sigterm, wait, write_bytes }

fn with_server(scenario: fn()) {
  scenarios.run(main, settings: ["--listen", "127.0.0.1:8090"], scenario)
}

// Sends text on the named connection, and returns what arrives within a fifth of a second.
fn send(connection: Str, text: Str) -> Text {
  write_bytes(connection, text, 200ms).bytes().utf8_lossy()
}

fn receive(connection: Str) -> Text { send(connection, "") }

// Returns the code from a reply that ends with an invitation.
fn code_in(reply: Str) -> Text {
  code = (reply.cut_text("invite ").1 else panic("no invitation in: {reply}")).trim()
  expect code.size == 32
  code
}

// Connects the two to each other, and returns the code that the helper used.
fn pair(shopper: Str = "shopper", helper: Str = "helper") -> Text {
  code = code_in(send(shopper, "shopper\n"))
  expect send(helper, "helper {code}\n") == "welcome\n"
  expect receive(shopper) == "joined\n"
  code
}

test "a code admits one helper, and a wrong one admits nobody" with scenarios {
  with_server(() => {
    code = pair()
    for wrong in [code, "0".repeat(32)] {
      reply = write_bytes("stranger-{wrong}", "helper {wrong}\n", 1s)
      expect reply.bytes() == "bye bad-code\n" and reply.is_closed()
    }

    expect receive("shopper") == ""
  })
}

test "of helpers who use a code at once, just one gets in" with scenarios {
  with_server(() => {
    code = code_in(send("shopper", "shopper\n"))
    replies = simulate(only: [], () => tasks.map_index(3, i => {
      write_bytes("helper-{i}", "helper {code}\n", 5s).bytes().utf8_lossy()
    }))

    expect replies.sorted() == ["bye bad-code\n", "bye bad-code\n", "welcome\n"]
    expect receive("shopper") == "joined\n"
  })
}

test "when a helper leaves, the shopper gets a new code and the old one is spent" with scenarios {
  with_server(() => {
    code = pair()
    close("helper")
    reply = receive("shopper")
    expect reply == "left\ninvite {code_in(reply)}\n"
    expect send("second", "helper {code}\n") == "bye bad-code\n"
    expect send("third", "helper {code_in(reply)}\n") == "welcome\n"
  })
}

test "dismissing ends the helper's connection, or cancels an unused code" with scenarios {
  with_server(() => {
    _ = pair()
    reply = send("shopper", "dismiss\n")
    expect reply == "left\ninvite {code_in(reply)}\n"
    goodbye = write_bytes("helper", "", 1s)
    expect goodbye.bytes() == "bye ended\n" and goodbye.is_closed()

    expect send("shopper", "dismiss\n").starts_with("invite ")
    expect send("late", "helper {code_in(reply)}\n") == "bye bad-code\n"
  })
}

test "a bad line ends a shopper's session, but a helper may try again" with scenarios {
  with_server(() => {
    expect send("stranger", "hello\n") == "bye bad-line\n"
    _ = pair()
    expect send("helper", "dismiss\npress enter\n") == "refused unknown-command\n".repeat(2)
    expect send("shopper", "hello\n") == "bye bad-line\n"
    expect receive("helper") == "bye ended\n"
  })
}

test "a line may come in pieces, but can't be endless" with scenarios {
  with_server(() => {
    _ = pair()
    expect send("shopper", "dis") == ""
    expect send("helper", "hello\n") == "refused unknown-command\n"
    expect send("shopper", "miss\r\n").starts_with("left\n")
    expect send("shopper", "x".repeat(9000)) == "bye too-long\n"
  })
}

test "a silent session lasts, but a line that's left unfinished ends it" with scenarios {
  with_server(() => {
    _ = pair()
    wait(2h)
    expect send("helper", "hello\n") == "refused unknown-command\n"
    expect send("shopper", "dis") == ""
    wait(61s)
    expect receive("shopper") == "bye idle\n"
  })
}

test "a shutdown doesn't wait for an idle session" with scenarios {
  with_server(() => {
    _ = pair()
    since = checkpoint()
    send_sigterm()
    expect since.exit_codes() == [0]
    expect receive("shopper") == "bye shutdown\n"
  })
}
