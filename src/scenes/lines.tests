// How lines are read, how long they may be and take, and how a connection ends.
import server/scenarios { checkpoint, send_sigterm, wait, write_bytes }
import ../main {
  code_in, exchange, pair, pair_at_checkout, point_at_add_to_cart, receive, send, with_server,
}

test "a bad line ends a shopper's session, but a helper may try again" with scenarios {
  with_server(() => {
    expect send("stranger", "hello\n") == "bye bad-line\n"
    _ = pair()
    expect send("helper", "dismiss\npress enter\n") == "refused unknown-command\n".repeat(2)
    expect send("shopper", "hello\n") == "bye bad-line\n"
    expect receive("helper") == "bye ended\n"
  })
}

test "bad UTF-8, extra spaces and leading zeros are let by, but an empty line isn't"
    with scenarios {
  with_server(() => {
    pair_at_checkout()
    expect write_bytes("shopper", concat(["relabel 2 Caf", [0xe9], "\n"]), 1s).bytes() == "edited\n"
    expect write_bytes("helper", "", 1s).bytes() == "relabel 2 Caf\u{fffd}\n"
    expect exchange("  focus   002  \n") == ("", "focus 2\n")
    expect send("helper", "\n") == "refused unknown-command\n"
    expect exchange("\n") == ("bye bad-line\n", "bye ended\n")
  })
}

test "a rate that's out of range is a bad line" with scenarios {
  with_server(() => {
    _ = pair()
    expect send("shopper", "rate {each("0", "9", "2001", "-1", "fast")}\n") == "bye bad-line\n"
  })
}

test "a kind that's missing, unknown or followed by more is a bad line" with scenarios {
  with_server(() => {
    pair_at_checkout()
    line = each("rekind 5", "rekind 5 picture", "rekind 5 button Pay")
    expect send("shopper", "{line}\n") == "bye bad-line\n"
  })
}

test "a line may come in pieces, but can't be endless" with scenarios {
  with_server(() => {
    _ = pair()
    expect send("shopper", "dis") == ""
    expect send("helper", "hello\n") == "refused unknown-command\n"
    expect send("shopper", "miss\r\n").starts_with("left\n")
    expect send("shopper", "x".repeat(9000)) == "bye too-long\n"
  })
}

test "a shopper's line may have 8,192 bytes, not counting its ending" with scenarios {
  with_server(() => {
    pair_at_checkout()
    (line, ending) = ("value 1 {"x".repeat(8184)}", each("\n", "\r\n"))
    expect exchange("{line}{ending}") == ("", "{line}\n")
    expect exchange("{line}x{ending}") == ("bye too-long\n", "bye ended\n")
  })
}

test "a helper's line may have 8,192 bytes, and a longer one ends only their connection"
    with scenarios {
  with_server(() => {
    pair_at_checkout()
    line = "say {"x".repeat(8188)}"
    expect send("helper", "{line}\n") == "refused remark-too-long\n"
    expect send("helper", "{line}x\n") == "bye too-long\n"
    reply = receive("shopper")
    expect reply == "left\ninvite {code_in(reply)}\n"
  })
}

test "a silent session lasts, but a line that's left unfinished ends it" with scenarios {
  with_server(() => {
    _ = pair()
    wait(2h)
    expect send("helper", "hello\n") == "refused unknown-command\n"
    expect send("shopper", "dis") == ""
    wait(61s)
    expect receive("shopper") == "bye idle\n"
  })
}

test "a first line has a minute to begin, and another from its first byte" with scenarios {
  with_server(() => {
    expect receive("stranger") == ""
    if each(false, true) {
      wait(50s)
      expect send("stranger", "sh") == ""
    }

    wait(59s)
    expect receive("stranger") == ""
    wait(1s)
    expect receive("stranger") == "bye idle\n"
  })
}

test "a line has a minute in all, even if it keeps trickling in" with scenarios {
  with_server(() => {
    _ = pair()
    side = each("stranger", "shopper", "helper")
    expect send(side, "s") == ""
    wait(50s)
    expect send(side, "a") == ""
    wait(11s)
    expect receive(side) == "bye idle\n"
  })
}

test "a half-sent line gets no more time for what the relay sends meanwhile" with scenarios {
  with_server(() => {
    point_at_add_to_cart()
    (side, other, line) =
      each(("shopper", "helper", "unpoint\n"), ("helper", "shopper", "cancel\n"))
    expect send(side, "s") == ""
    wait(50s)
    _ = send(other, line)
    expect send(side, "a").starts_with("withdrawn 1 canceled\n")
    wait(11s)
    expect receive(side) == "bye idle\n"
  })
}

test "an outline may take any time, so long as each of its lines comes within a minute"
    with scenarios {
  with_server(() => {
    _ = pair()
    expect send("shopper", "page Slow\nitem li") == ""
    for _ in 0..5 {
      wait(50s)
      expect send("shopper", "nk Pears\nitem li") == ""
    }

    expect send("shopper", "nk Plums\nend\n") == "page 1\n"
  })
}

test "a shutdown doesn't wait for an idle session" with scenarios {
  with_server(() => {
    _ = pair()
    since = checkpoint()
    send_sigterm()
    expect since.exit_codes() == [0]
    expect receive("shopper") == "bye shutdown\n"
  })
}
