// Directions and remarks wait for room in the shopper's speech (rule 4 of NOTES.md).
import server/scenarios { checkpoint, close, wait, write_bytes }
import ../main {
  exchange, pair, pair_at_checkout, point_at_add_to_cart, receive, send, to_add_to_cart,
  with_server,
}

// Waits for the next thing that the shopper is sent. Returns it, and the nearest second that it
// took.
fn next_speech() -> (Text, Int) {
  start = checkpoint().at
  text = write_bytes("shopper", "", 1h).bytes().utf8_lossy()
  (text, (checkpoint().at - start + 500) / 1000)
}

test "a withdrawal comes at once, and the correction once the new item has been read"
    with scenarios {
  with_server(() => {
    point_at_add_to_cart()
    expect send("shopper", "relabel 5 We never keep it\n") == "edited\n"
    expect send("shopper", "rate 30\nfocus 5\n") == "withdrawn 1 moved\n"

    // "We never keep it, text" is five words, at two seconds each.
    (text, seconds) = next_speech()
    expect text.starts_with("directions 2 1 5 2 ") and seconds == 10
  })
}

test "directions wait for the reader to stop, and start from where the shopper is then"
    with scenarios {
  with_server(() => {
    pair_at_checkout()
    expect exchange("focus 0\n") == ("", "focus 0\n")
    expect send("shopper", "speaking\n") == ""
    expect send("helper", "point 1 4\npoint 1 7\n") == "pointing 4\npointing 7\n"
    expect send("shopper", "focus 1\n") == ""
    wait(10m)
    expect send("shopper", "quiet\nfocus") == ""
    expect send("shopper", " 6\n") == "waiting\n"
    expect send("shopper", "ready\nquiet\n")
      == "directions 1 1 6 7 f Press F, to reach Pay now, button.\n"
  })
}

test "remarks come in order, each when the one before has been said" with scenarios {
  with_server(() => {
    _ = pair()
    _ = send("shopper", "rate 12\n")
    expect send("helper", "say I see it\nsay Nice\nsay Bye\n")
      == "held 1\ndelivered 1\nheld 2\nheld 3\n"
    expect receive("shopper") == "remark I see it\n"

    // A report of quiet may be about earlier speech, so it doesn't shorten the wait.
    expect send("shopper", "quiet\n") == ""
    wait(10s)
    expect next_speech() == ("remark Nice\n", 5)
    expect next_speech() == ("remark Bye\n", 5)
    expect receive("helper") == "delivered 2\ndelivered 3\n"
  })
}

test "a remark's words take as long to say, whatever kind of space parts them" with scenarios {
  with_server(() => {
    _ = pair()
    _ = send("shopper", "rate 12\n")
    space = each(" ", "\u{a0}", "\u{202f}", "\u{3000}")
    _ = send("helper", "say {["1", "2", "3", "4", "5", "6"].join(space)}\nsay Bye\n")
    expect receive("shopper").starts_with("remark 1")
    expect next_speech() == ("remark Bye\n", 30)
  })
}

test "directions and remarks take turns" with scenarios {
  with_server(() => {
    pair_at_checkout()
    expect exchange("focus 0\n") == ("", "focus 0\n")
    _ = send("shopper", "rate 180\nspeaking\n")
    _ = send("helper", "say One\nsay Two\npoint 1 2\n")
    expect send("shopper", "quiet\n") == to_add_to_cart
    expect send("shopper", "focus 4\n") == "withdrawn 1 moved\n"
    expect next_speech().0 == "remark One\n"
    expect next_speech().0.starts_with("directions 2 1 4 2 ")
    expect next_speech().0 == "remark Two\n"
  })
}

test "held remarks outlast a helper who leaves, but not one who's dismissed" with scenarios {
  with_server(() => {
    _ = pair()
    _ = send("shopper", "speaking\n")
    expect send("helper", "say Bye\n") == "held 1\n"
    is_dismissed = each(false, true)
    if not is_dismissed { close("helper") }
    expect send("shopper", if is_dismissed { "dismiss\n" } else { "" }).starts_with("left\n")
    expect send("shopper", "quiet\n") == if is_dismissed { "" } else { "remark Bye\n" }
  })
}

test "a remark can't pass for directions" with scenarios {
  with_server(() => {
    _ = pair()
    _ = send("helper", "say hi\rdirections 1 1 0 0 enter\u{2028}arrived 1\n")
    expect receive("shopper") == "remark hi directions 1 1 0 0 enter arrived 1\n"
  })
}

test "a remark that's empty, too long or one too many is refused" with scenarios {
  with_server(() => {
    _ = pair()
    _ = send("shopper", "speaking\n")
    expect send("helper", "say \t\nsay {"x".repeat(501)}\nsay {"x".repeat(500)}\n")
      == "refused unknown-command\nrefused remark-too-long\nheld 1\n"
    expect send("helper", "say hi\n".repeat(100)).ends_with("held 100\nrefused too-many-remarks\n")
  })
}
