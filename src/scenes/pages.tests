// A helper sees the page as it is (rule 7 of NOTES.md), and a line that doesn't fit it is refused.
import server/scenarios
import ../main {
  code_in, exchange, pair, pair_at_checkout, receive, receive_all, replace_helper, send,
  send_and_wait, with_server,
}

// An outline that comes with values, one of them private.
const filled_form = """
  page Order
  item heading Your basket
  item heading-link Pears
  item text Two pounds
  item field Quantity
  item heading Payment
  item private Card number
  item text We never keep it
  item button Pay now
  item link Help
  value 3 2
  value 5 4111 1111
  end
  focus 0

  """

const filled_form_for_helper = """
  page 1 Order
  item 0 heading Your basket
  item 1 heading-link Pears
  item 2 text Two pounds
  item 3 field Quantity
  value 3 2
  item 4 heading Payment
  item 5 private Card number
  item 6 text We never keep it
  item 7 button Pay now
  item 8 link Help
  end
  focus 0

  """

test "the helper follows the page and the focus, but nothing in a private field" with scenarios {
  with_server(() => {
    _ = pair()
    expect send("shopper", filled_form) == "page 1\n"
    expect receive("helper") == filled_form_for_helper
    expect send("shopper", "focus 3\nvalue 3 12\nvalue 3\nfocus 5\n") == ""
    expect receive("helper") == "focus 3\nvalue 3 12\nvalue 3\nfocus 5\n"
    expect send("shopper", "focus 5 typing\nvalue 5 4\nvalue 5 42\nfocus 5\n") == ""
    expect receive("helper") == ""
    expect send("shopper", "away\npage Thanks\rfocus 1\nend\n") == "page 2\n"
    expect receive("helper") == "away\nno-page\npage 2 Thanks focus 1\nend\n"
  })
}

test "a helper who joins late is shown the page as it is" with scenarios {
  with_server(() => {
    code = code_in(send("shopper", "shopper\n"))
    _ = send("shopper", filled_form)
    expect send("helper", "helper {code}\n") == "welcome\n{filled_form_for_helper}"
  })
}

test "an unfinished outline uses up a page's number, and the helper gets only the finished one"
    with scenarios {
  with_server(() => {
    pair_at_checkout()
    expect exchange("page A\nitem text x\npage B\nitem field Town\nvalue 0 Ayr\nvalue 0 Ely\nend\n")
      == ("page 3\n", "no-page\npage 3 B\nitem 0 field Town\nvalue 0 Ely\nend\n")
    expect send("helper", "point 2 0\n") == "refused stale-page\n"
  })
}

test "an empty page can be edited, and its first item pointed at before there's a focus"
    with scenarios {
  with_server(() => {
    pair_at_checkout()
    expect exchange("page\nend\n") == ("page 2\n", "no-page\npage 2\nend\n")
    expect send("helper", "point 2 0\n") == "refused no-such-item\n"
    expect exchange("insert end button Go\n") == ("edited\n", "insert 0 end button Go\n")
    expect send_and_wait("helper", "point 2 0\n") == "pointing 0\n" and receive("shopper") == ""
    arrival = "directions 1 2 0 0 - You are on Go, button.\narrived 1\n"
    expect exchange("focus 0\n") == (arrival, "focus 0\n{arrival}")
  })
}

const edited_checkout_for_helper = """
  page 1 Checkout
  item 8 link Skip
  item 0 heading Basket
  item 2 button Add to cart
  item 3 private PIN
  item 4 link Help
  item 5 text Thanks
  item 6 private Card number
  item 7 button Pay now
  item 9 field Email
  value 9 a@b.example
  item 10 private Gift code
  end
  focus 8

  """

test "a late helper gets the edited page in reading order, and nothing private" with scenarios {
  with_server(() => {
    pair_at_checkout()
    expect exchange("insert 0 link Skip\nremove 1\ninsert end field Email\nvalue 9 a@b.example\n").1
      == "insert 8 0 link Skip\nremove 1\ninsert 9 end field Email\nvalue 9 a@b.example\n"
    expect exchange("insert end private Gift code\nvalue 10 1234\nfocus 8\n").1
      == "insert 10 end private Gift code\nfocus 8\n"
    (reply, goodbye) = exchange("dismiss\n")
    expect goodbye == "bye ended\n"
    expect send("second", "helper {code_in(reply)}\n") == "welcome\n{edited_checkout_for_helper}"
  })
}

test "a late helper gets the new kinds, and a value only if its field stayed one" with scenarios {
  with_server(() => {
    pair_at_checkout()
    expect exchange("value 1 Ann\nrekind 1 field\n")
      == ("edited\n", "value 1 Ann\nrekind 1 field\n")
    expect replace_helper("second").contains("item 1 field Name\nvalue 1 Ann\nitem 2 ")

    edits = "rekind 1 text\nrekind 1 field\nrekind 5 heading-button\n"
    expect send("shopper", edits) == "joined\n{"edited\n".repeat(3)}"
    expect receive("second") == edits
    outline = replace_helper("third")
    expect outline.contains("item 1 field Name\n") and not outline.contains("value")
    expect outline.contains("item 5 heading-button Thanks\n")
  })
}

// Refusals.

test "a line that doesn't fit the page drops the page, until the next one" with scenarios {
  with_server(() => {
    pair_at_checkout()
    expect exchange("focus 0\n") == ("", "focus 0\n")
    (line, refusal) = each(
      ("focus 8", "no-such-item"),
      ("value 8 x", "no-such-item"),
      ("value 5 x", "not-a-field"),
      ("item link Late", "out-of-order"),
      ("end", "out-of-order"),
    )
    expect send("shopper", "{line}\nfocus 1\nvalue 6 4111\n") == "refused {refusal}\n"
    expect receive("helper") == "no-page\n"
    expect send("shopper", "page Again\nend\n") == "page 2\n"
  })
}

test "only the shopper edits, and only a complete page" with scenarios {
  with_server(() => {
    pair_at_checkout()
    expect send("helper", "remove 1\ninsert end text X\nrelabel 0 X\n")
      == "refused unknown-command\n".repeat(3)
    expect exchange("remove 1\nremove 1\n")
      == ("edited\nrefused no-such-item\n", "remove 1\nno-page\n")
    expect exchange("relabel 0 X\n") == ("", "")
    expect exchange("page Next\ninsert end text X\n") == ("refused out-of-order\n", "")
    expect send("shopper", "insert 0 picture X\n") == "bye bad-line\n"
  })
}

test "only the shopper changes a kind, and only on a complete page" with scenarios {
  with_server(() => {
    pair_at_checkout()
    expect send("helper", "rekind 5 button\n") == "refused unknown-command\n"
    expect exchange("rekind 1 text\nvalue 1 x\n")
      == ("edited\nrefused not-a-field\n", "rekind 1 text\nno-page\n")
    expect exchange("rekind 0 text\n") == ("", "")
    expect exchange("page Next\nitem text A\nrekind 0 link\n") == ("refused out-of-order\n", "")
  })
}

test "a removed item is no such item, in any line" with scenarios {
  with_server(() => {
    pair_at_checkout()
    line = each("focus 3", "value 3 1234", "insert 3 text X", "relabel 3 X")
    expect exchange("remove 3\n{line}\n")
      == ("edited\nrefused no-such-item\n", "remove 3\nno-page\n")
  })
}

test "a removed item has no kind to change" with scenarios {
  with_server(() => {
    pair_at_checkout()
    expect exchange("remove 5\nrekind 5 link\n")
      == ("edited\nrefused no-such-item\n", "remove 5\nno-page\n")
  })
}

// The limits on a page.

test "a page that's too large is refused, and no part of it is shown" with scenarios {
  with_server(() => {
    _ = pair()
    items = "item text {"x".repeat(8000)}\n".repeat(132)
    expect send("shopper", "page Terms\n{items}end\n") == "refused page-too-large\n"
    expect receive("helper") == ""
  })
}

test "the limits count only what's on the page now" with scenarios {
  with_server(() => {
    pair_at_checkout()
    expect exchange("page Links\n{"item link A\n".repeat(10_000)}end\n").0 == "page 2\n"
    _ = receive_all("helper")
    expect exchange("remove 0\ninsert end link X\n")
      == ("edited\nedited\n", "remove 0\ninsert 10000 end link X\n")
    pairs = List.filled_by(1000, item => "remove {item + 1}\ninsert end link X\n")
    expect exchange(pairs.join("")).0 == "edited\n".repeat(2000)
    (line, refusal) =
      each(("insert end link X", "page-too-large"), ("insert 0 link X", "no-such-item"))
    expect exchange("{line}\n").0 == "refused {refusal}\n"
  })
}

test "a value that's lost to a change of kind stops counting toward the limit" with scenarios {
  with_server(() => {
    pair_at_checkout()
    text = "x".repeat(8000)
    fields = List.filled_by(131, item => "item field\nvalue {item} {text}\n")
    expect exchange("page Full\n{fields.join("")}end\n").0 == "page 2\n"
    expect exchange("rekind 0 text\ninsert end text {text}\n").0 == "edited\nedited\n"
    expect exchange("insert end text {text}\n").0 == "refused page-too-large\n"
  })
}
