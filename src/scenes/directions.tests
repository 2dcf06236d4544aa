// Directions lead to the item, or are withdrawn at once (rule 1 of NOTES.md).
import server/scenarios { close, wait }
import ../main {
  code_in, exchange, expect_directions, pair_at_checkout, point_at_add_to_cart, receive,
  receive_all, send, with_server,
}

test "pointing becomes keystrokes, and both sides follow them to the end" with scenarios {
  with_server(() => {
    pair_at_checkout()
    expect exchange("focus 1\n") == ("", "focus 1\n")
    expect_directions(
      "1 6",
      "directions 1 1 1 6 f*3 Press F 3 times, to reach Card number, private field.\n",
    )
    expect send("shopper", "focus 2\n") == "progress 1 2 f*2\n"
    expect send("shopper", "focus 3\nfocus 6\n") == "progress 1 3 f\narrived 1\n"
    expect receive("helper")
      == "focus 2\nprogress 1 2 f*2\nfocus 3\nprogress 1 3 f\nfocus 6\narrived 1\n"
  })
}

test "a shopper who starts typing is told to leave the field first" with scenarios {
  with_server(() => {
    point_at_add_to_cart()
    expect send("shopper", "focus 3 typing\nquiet\n") == "withdrawn 1 moved\nwaiting\n"
    expect send("shopper", "ready\n")
      == "directions 2 1 3 2 escape,shift+f Press Escape, then Shift F, to reach Add to cart, button.\n"
  })
}

test "leaving a field by Escape is progress, though the focus stays on its item" with scenarios {
  with_server(() => {
    pair_at_checkout()
    expect exchange("focus 1 typing\n") == ("", "focus 1\n")
    expect_directions(
      "1 4",
      "directions 1 1 1 4 escape,k Press Escape, then K, to reach Help, link.\n",
    )
    expect exchange("focus 1\n") == ("progress 1 1 k\n", "progress 1 1 k\n")
  })
}

test "a new page withdraws directions as it begins, and pointing at the old one is refused"
    with scenarios {
  with_server(() => {
    point_at_add_to_cart()
    expect send("shopper", "page Basket\n") == "withdrawn 1 page-changed\n"
    expect receive("helper") == "withdrawn 1 page-changed\nno-page\n"
    expect send("helper", "point 1 2\npoint 2 0\n") == "refused stale-page\n".repeat(2)
    expect send("shopper", "item button\nend\nfocus 0\nquiet\n") == "page 2\n"
    _ = receive("helper")
    expect send("helper", "point 1 0\npoint 2 1\npoint 2\n")
      == "refused stale-page\nrefused no-such-item\nrefused unknown-command\n"
    _ = send("helper", "point 2 0\n")
    expect receive("shopper") == "directions 2 2 0 0 - You are on an unlabeled button.\narrived 2\n"
  })
}

test "a withdrawal waits neither for the speech nor for the rest of a line" with scenarios {
  with_server(() => {
    point_at_add_to_cart()
    expect send("shopper", "speaking\n") == ""
    (lines, reply) = each(
      ("focus 4\nfoc", "withdrawn 1 moved\n"),
      ("away\nfoc", "withdrawn 1 moved\n"),
      ("page Basket\nitem li", "withdrawn 1 page-changed\n"),
      ("focus 8\nfoc", "refused no-such-item\nwithdrawn 1 page-changed\n"),
    )
    expect send("shopper", lines) == reply
  })
}

test "pointing elsewhere withdraws the directions, even during speech" with scenarios {
  with_server(() => {
    point_at_add_to_cart()
    expect send("shopper", "speaking\n") == ""
    expect send("helper", "point 1 4\n") == "withdrawn 1 repointed\npointing 4\n"
    expect receive("shopper") == "withdrawn 1 repointed\n"
  })
}

test "the shopper can have directions repeated, and either side can cancel them" with scenarios {
  with_server(() => {
    point_at_add_to_cart()
    expect send("shopper", "repeat\n")
      == "withdrawn 1 repeated\ndirections 2 1 0 2 f*2 Press F 2 times, to reach Add to cart, button.\n"
    (side, line) = each(("shopper", "cancel\n"), ("helper", "unpoint\n"), ("shopper", "dismiss\n"))
    expect send(side, line).contains("withdrawn 2 canceled\n")
    wait(10s)
    expect not send("shopper", "focus 4\nquiet\n").contains("directions")
  })
}

test "with no pointer, there's nothing to repeat, and only the helper hears of a cancel"
    with scenarios {
  with_server(() => {
    pair_at_checkout()
    expect exchange("repeat\n") == ("", "")
    expect exchange("cancel\n") == ("", "not-pointing\n")
  })
}

test "a new helper is told the pointer but not the directions, and all the numbers carry on"
    with scenarios {
  with_server(() => {
    point_at_add_to_cart()
    expect send("helper", "say Hi\n") == "held 1\ndelivered 1\n"
    close("helper")
    code = code_in(receive_all("shopper"))
    expect send("helper", "helper {code}\n").ends_with("\nend\nfocus 0\npointing 2\n")
    expect exchange("focus 1\nfocus 2\n")
      == ("joined\nprogress 1 1 f\narrived 1\n", "focus 1\nprogress 1 1 f\nfocus 2\narrived 1\n")
    expect send("helper", "say Bye\n") == "held 2\ndelivered 2\n"
  })
}

// Directions while the page is edited.

test "a new label leaves the directions standing, and is used in the next ones" with scenarios {
  with_server(() => {
    point_at_add_to_cart()
    expect exchange("relabel 2\n") == ("edited\n", "relabel 2\n")
    expect exchange("relabel 2 Buy\rnow\t\n") == ("edited\n", "relabel 2 Buy now\n")
    expect exchange("repeat\n").0
      == "withdrawn 1 repeated\ndirections 2 1 0 2 f*2 Press F 2 times, to reach Buy now, button.\n"
  })
}

test "directions stand through edits that don't change where their keys land" with scenarios {
  with_server(() => {
    point_at_add_to_cart()
    expect exchange("relabel 1 Full name\ninsert 1 text New\nrelabel 2 Buy now\n")
      == ("edited\n".repeat(3), "relabel 1 Full name\ninsert 8 1 text New\nrelabel 2 Buy now\n")
    expect exchange("focus 1\n").0 == "progress 1 1 f\n"
    (withdrawal, directions) = exchange("repeat\n").0.cut_text("\ndirections 2 1 1 2 ")
    expect withdrawal == "withdrawn 1 repeated"
    expect directions?.ends_with("to reach Buy now, button.\n") == true
  })
}

test "directions stand through a change of kind that's out of their way" with scenarios {
  with_server(() => {
    point_at_add_to_cart()
    expect exchange("rekind 5 button\n") == ("edited\n", "rekind 5 button\n")
    expect exchange("focus 1\n").0 == "progress 1 1 f\n"
    expect exchange("focus 2\n").0 == "arrived 1\n"
  })
}

// Shows a second page of a heading, eight buttons and two texts, with the focus at its top.
fn show_buttons() {
  pair_at_checkout()
  items = "item heading Top\n{"item button Buy\n".repeat(8)}{"item text Note\n".repeat(2)}"
  expect exchange("page More\n{items}end\nfocus 0\n").0 == "page 2\n"
}

test "directions stand if their keys get there by other stops" with scenarios {
  with_server(() => {
    show_buttons()
    expect_directions(
      "2 8",
      "directions 1 2 0 8 ctrl+end,shift+f Press Control End, then Shift F, to reach Buy, button.\n",
    )
    expect exchange("insert end text Bye\n") == ("edited\n", "insert 11 end text Bye\n")
    expect exchange("focus 11\n").0 == "progress 1 11 shift+f\n"
    expect exchange("focus 8\n").0 == "arrived 1\n"
  })
}

test "an item in the way withdraws the directions, and new ones go by it" with scenarios {
  with_server(() => {
    point_at_add_to_cart()
    directions = "directions 2 1 0 2 f*3 Press F 3 times, to reach Add to cart, button.\n"
    expect exchange("insert 1 button Save\n")
      == (
        "withdrawn 1 page-changed\nedited\n{directions}",
        "insert 8 1 button Save\nwithdrawn 1 page-changed\n{directions}",
      )
    expect exchange("focus 8\n").0 == "progress 2 8 f*2\n"
  })
}

test "an item that becomes a stop on the way withdraws the directions" with scenarios {
  with_server(() => {
    point_at_add_to_cart()
    expect exchange("insert 1 text Address\n").0 == "edited\n"
    directions = "directions 2 1 0 2 f*3 Press F 3 times, to reach Add to cart, button.\n"
    expect exchange("rekind 8 field\n")
      == (
        "withdrawn 1 page-changed\nedited\n{directions}",
        "rekind 8 field\nwithdrawn 1 page-changed\n{directions}",
      )
  })
}

test "when the focused item is removed, new directions wait for a focus" with scenarios {
  with_server(() => {
    point_at_add_to_cart()
    expect exchange("remove 0\n")
      == ("withdrawn 1 page-changed\nedited\n", "remove 0\naway\nwithdrawn 1 page-changed\n")
    expect exchange("focus 1\n").0.starts_with("directions 2 1 1 2 f ")
  })
}
