// A helper is sent no value of an item that has been private (rule 3 of NOTES.md). pause.tests has
// the rest of that rule.
import server/scenarios
import ../main {
  checkout, exchange, pair_at_checkout, receive, receive_all, replace_helper, send, with_server,
}

test "a field that becomes private loses its value, and no later helper gets one" with scenarios {
  with_server(() => {
    pair_at_checkout()
    expect exchange("value 1 Ann\nrekind 1 private\nvalue 1 Annie\n")
      == ("edited\n", "value 1 Ann\nrekind 1 private\n")
    expect replace_helper("second").contains("item 1 private Name\nitem 2 ")
    _ = send("shopper", "value 1 Annabel\nrekind 1 field\n")
    expect receive("second") == "rekind 1 private\n"
    expect replace_helper("third").contains("item 1 private Name\nitem 2 ")
    _ = send("shopper", "value 1 Bo\n")
    expect receive("third") == ""
  })
}

test "showing a password doesn't show it to the helper" with scenarios {
  with_server(() => {
    pair_at_checkout()
    expect exchange("focus 3 typing\nrekind 3 field\nvalue 3 12345\n")
      == ("edited\n", "focus 3\nrekind 3 private\n")
    expect exchange("focus 0\nfocus 3\n") == ("", "focus 0\nfocus 3\n")
    expect send("helper", "say Hi\n") == "held 1\n" and receive_all("shopper") == "waiting\n"
    outline = replace_helper("second")
    expect outline.contains("item 3 private PIN\n") and not outline.contains("value")
  })
}

test "an item that has been private is never a plain field, but a new item or page may be"
    with scenarios {
  with_server(() => {
    pair_at_checkout()
    expect exchange("rekind 1 private\nrekind 1 text\nrekind 1 field\nvalue 1 Ann\n").1
      == "rekind 1 private\nrekind 1 text\nrekind 1 private\n"
    expect exchange("rekind 5 field\nvalue 5 x\n").1 == "rekind 5 field\nvalue 5 x\n"
    expect exchange("remove 3\ninsert 4 field Code\nvalue 8 abc\n").1
      == "remove 3\ninsert 8 4 field Code\nvalue 8 abc\n"
    expect exchange(checkout).0 == "page 2\n"
    expect exchange("value 1 Ann\n") == ("", "value 1 Ann\n")
  })
}
