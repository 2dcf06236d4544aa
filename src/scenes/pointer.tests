// The pointer stays on its item through edits (rule 6 of NOTES.md), and ends when the shopper gets
// there (rule 8).
import tasks
import server/scenarios
import ../main {
  exchange, expect_directions, pair_at_checkout, point_at_add_to_cart, send, send_and_wait,
  with_server,
}

test "the pointer goes with its item, and doesn't come back with a lookalike" with scenarios {
  with_server(() => {
    point_at_add_to_cart()
    expect exchange("remove 2\n")
      == ("withdrawn 1 gone\nedited\n", "remove 2\nwithdrawn 1 gone\nnot-pointing\n")
    expect exchange("insert 3 button Add to cart\n")
      == ("edited\n", "insert 8 3 button Add to cart\n")
    expect send("helper", "point 1 2\n") == "refused no-such-item\n"
    expect_directions(
      "1 8",
      "directions 2 1 0 8 f*2 Press F 2 times, to reach Add to cart, button.\n",
    )
  })
}

test "a helper is told that the pointer is gone, even if no directions stood" with scenarios {
  with_server(() => {
    pair_at_checkout()
    _ = exchange("speaking\nfocus 2\n")
    expect send("helper", "point 1 2\n") == "pointing 2\n"
    expect exchange("remove 2\nquiet\n") == ("edited\n", "remove 2\naway\nnot-pointing\n")
  })
}

test "an edit can't redirect a point that crosses with it" with scenarios {
  with_server(() => {
    pair_at_checkout()
    _ = exchange("insert 1 text Sale\nfocus 0\n")
    (_, to_shopper) = simulate(
      only: [],
      () => tasks.all(
        () => send_and_wait("helper", "point 1 2\n"),
        () => send_and_wait("shopper", "insert 1 button Save\nremove 8\n"),
      ),
    )

    latest = to_shopper.lines().last_where(line => line.starts_with("directions"))
      else panic("no directions")
    expect latest.ends_with(" 1 0 2 f*3 Press F 3 times, to reach Add to cart, button.")
    expect exchange("focus 9\nfocus 1\nfocus 2\n").0.lines().map(line => line.cut(' ').0)
      == ["progress", "progress", "arrived"]
  })
}

test "the pointer stays on an item whose kind changes, and later sentences name the new kind"
    with scenarios {
  with_server(() => {
    pair_at_checkout()
    expect exchange("focus 4\n") == ("", "focus 4\n")
    expect_directions("1 5", "directions 1 1 4 5 down Press Down Arrow, to reach Thanks, text.\n")
    expect exchange("rekind 5 button\n") == ("edited\n", "rekind 5 button\n")

    to_button = "directions 2 1 0 5 f*4 Press F 4 times, to reach Thanks, button.\n"
    expect exchange("focus 0\n")
      == ("withdrawn 1 moved\n{to_button}", "focus 0\nwithdrawn 1 moved\n{to_button}")

    to_text = "directions 3 1 0 5 down*5 Press Down Arrow 5 times, to reach Thanks, text.\n"
    expect exchange("rekind 5 text\n")
      == (
        "withdrawn 2 page-changed\nedited\n{to_text}",
        "rekind 5 text\nwithdrawn 2 page-changed\n{to_text}",
      )
  })
}

test "the focus stays on an item that becomes a field" with scenarios {
  with_server(() => {
    pair_at_checkout()
    expect exchange("focus 5\n") == ("", "focus 5\n")
    expect_directions("1 4", "directions 1 1 5 4 shift+k Press Shift K, to reach Help, link.\n")
    expect exchange("rekind 5 field\n") == ("edited\n", "rekind 5 field\n")
    expect exchange("value 5 12 High Street\n") == ("", "value 5 12 High Street\n")
    expect exchange("focus 4\n").0 == "arrived 1\n"
  })
}

// Reaching the item.

test "a shopper who finds the item after a withdrawal isn't sent back to it" with scenarios {
  with_server(() => {
    point_at_add_to_cart()
    (line, reply) = each(
      ("focus 4", "withdrawn 1 moved\n"),
      ("repeat", "withdrawn 1 repeated\n"),
      ("away", "withdrawn 1 moved\n"),
      ("remove 1", "withdrawn 1 page-changed\nedited\n"),
    )
    expect exchange("speaking\n{line}\n").0 == reply
    expect exchange("focus 2\n") == ("arrived 1\n", "focus 2\narrived 1\n")
    expect exchange("focus 4\nquiet\n") == ("", "focus 4\n")
  })
}

test "an arrival names the last directions given, and comes at once in a pause" with scenarios {
  with_server(() => {
    point_at_add_to_cart()
    expect exchange("repeat\n").0.starts_with("withdrawn 1 repeated\ndirections 2 1 0 2 ")
    expect exchange("focus 3\n").0 == "withdrawn 2 moved\nwaiting\n"
    expect exchange("rekind 2 private\nfocus 2\n")
      == ("edited\narrived 2\n", "rekind 2 private\nfocus 2\narrived 2\n")
    expect exchange("ready\nfocus 4\n") == ("", "focus 4\n")
  })
}

test "passing over an item changes nothing until there have been directions for this pointer"
    with scenarios {
  with_server(() => {
    pair_at_checkout()
    expect exchange("focus 0\nspeaking\n") == ("", "focus 0\n")
    expect send("helper", "point 1 2\n") == "pointing 2\n"
    expect exchange("focus 2\nfocus 4\n").0 == ""
    expect exchange("quiet\n").0
      == "directions 1 1 4 2 shift+f*2 Press Shift F 2 times, to reach Add to cart, button.\n"
    expect exchange("speaking\n") == ("", "")
    expect send("helper", "point 1 1\n") == "withdrawn 1 repointed\npointing 1\n"
    expect exchange("focus 1\n") == ("withdrawn 1 repointed\n", "focus 1\n")
    expect exchange("quiet\n").0 == "directions 2 1 1 1 - You are on Name, field.\narrived 2\n"
  })
}

test "pointing at the same item again doesn't forget its directions" with scenarios {
  with_server(() => {
    point_at_add_to_cart()
    expect exchange("speaking\nfocus 4\n").0 == "withdrawn 1 moved\n"
    expect send("helper", "point 1 2\n") == "pointing 2\n"
    expect exchange("focus 2\n").0 == "arrived 1\n"
  })
}

test "pointing again after unpointing makes a new pointer, which has had no directions"
    with scenarios {
  with_server(() => {
    point_at_add_to_cart()
    expect exchange("speaking\nfocus 4\n")
      == ("withdrawn 1 moved\n", "focus 4\nwithdrawn 1 moved\n")
    expect send("helper", "unpoint\npoint 1 2\n") == "not-pointing\npointing 2\n"
    expect exchange("focus 2\n") == ("", "focus 2\n")
    arrival = "directions 2 1 2 2 - You are on Add to cart, button.\narrived 2\n"
    expect exchange("quiet\n") == (arrival, arrival)
  })
}
