// The pause, which keeps a helper from timing the shopper's keys (rule 3 of NOTES.md).
import server/scenarios { close, wait }
import ../main {
  checkout, code_in, exchange, expect_directions, pair_at_checkout, receive, receive_all, send,
  send_and_wait, with_server,
}
import ../page { Kind }

// What a pause holds up.

test "remarks wait in a private field, whatever the speech, and come out afterwards"
    with scenarios {
  with_server(() => {
    pair_at_checkout()
    expect send("shopper", "focus 3 typing\n") == ""
    expect send("helper", "say One\nsay Two\n") == "focus 3\nheld 1\nheld 2\n"
    expect receive("shopper") == "waiting\n"
    for _ in 0..7 {
      expect send("shopper", "speaking\n") + send("shopper", "quiet\n") == ""
    }

    expect receive_all("shopper") == "" and receive("helper") == ""
    expect send("shopper", "focus 7\n") + receive_all("shopper") == "remark One\nremark Two\n"
  })
}

test "a wrong turn into a private field is told at once, and its correction waits" with scenarios {
  with_server(() => {
    pair_at_checkout()
    expect exchange("focus 0\n") == ("", "focus 0\n")
    keys = "ctrl+end Press Control End, to reach Pay now, button.\n"
    expect_directions("1 7", "directions 1 1 0 7 {keys}")
    expect send("shopper", "focus 3\n") == "withdrawn 1 moved\nwaiting\n"
    expect receive_all("shopper") == ""
    expect send("shopper", "ready\n") == "directions 2 1 3 7 {keys}"
    expect send("shopper", "page Next\n") == "withdrawn 2 page-changed\n"
  })
}

test "directions are followed through private fields as anywhere else" with scenarios {
  with_server(() => {
    pair_at_checkout()
    expect exchange("focus 2\n") == ("", "focus 2\n")
    expect_directions(
      "1 6",
      "directions 1 1 2 6 f*2 Press F 2 times, to reach Card number, private field.\n",
    )
    expect send("shopper", "focus 3\n") == "progress 1 3 f\n"
    expect send("shopper", "focus 6\n") == "arrived 1\n"
    expect receive_all("shopper") == ""
  })
}

// What begins one.

test "a pause begins when the focused item becomes private" with scenarios {
  with_server(() => {
    pair_at_checkout()
    (item, mode) = each((1, " typing"), (1, ""), (5, ""))
    expect exchange("focus {item}{mode}\nspeaking\nready\n") == ("", "focus {item}\n")
    expect send("helper", "say One\nsay Two\n") == "held 1\nheld 2\n"
    expect exchange("rekind {item} private\n") == ("edited\nwaiting\n", "rekind {item} private\n")
    expect exchange("quiet\nspeaking\nquiet\n") == ("", "")
    expect exchange("ready\n") == ("remark One\nwaiting\n", "delivered 1\n")
    expect exchange("focus 0\n") == ("remark Two\n", "focus 0\ndelivered 2\n")
  })
}

test "a pause begins when the focused item, once private, is made a field" with scenarios {
  with_server(() => {
    pair_at_checkout()
    expect exchange("rekind 3 text\nfocus 3\n") == ("edited\n", "rekind 3 text\nfocus 3\n")
    expect send("helper", "say One\n") == "held 1\ndelivered 1\n"
    expect exchange("rekind 3 field\n") == ("remark One\nedited\n", "rekind 3 private\n")
    expect send("helper", "say Two\n") == "held 2\n" and receive_all("shopper") == "waiting\n"
  })
}

test "no pause begins when another item becomes private" with scenarios {
  with_server(() => {
    pair_at_checkout()
    _ = exchange(each("focus 5\n", "focus 5\nremove 5\n"))
    expect exchange("rekind 1 private\n") == ("edited\n", "rekind 1 private\n")
    expect send("helper", "say Hello\n") == "held 1\ndelivered 1\n"
  })
}

test "a focus that's refused begins a pause" with scenarios {
  with_server(() => {
    pair_at_checkout()
    (lines, refusal) =
      each(("focus 99\n", "no-such-item"), ("page Next\nfocus 0\n", "out-of-order"))
    expect exchange(lines) == ("refused {refusal}\n", "no-page\n")
    expect send("helper", "say One\n") == "held 1\n" and receive_all("shopper") == "waiting\n"
  })
}

test "away begins a pause, and doesn't end one" with scenarios {
  with_server(() => {
    pair_at_checkout()
    lines = "focus {each(0, 3)}\naway\n"
    expect exchange(lines) == ("", lines)
    expect send("helper", "say One\nsay Two\n") == "held 1\nheld 2\n"
    expect receive_all("shopper") == "waiting\n"
    expect exchange("ready\n") == ("remark One\nwaiting\n", "delivered 1\n")
    expect exchange("away\n") == ("", "")
    expect exchange("focus 0\n") == ("remark Two\n", "focus 0\ndelivered 2\n")
  })
}

test "neither removing the focused item nor a new page begins a pause" with scenarios {
  with_server(() => {
    pair_at_checkout()
    expect exchange("focus 0\nremove 0\n") == ("edited\n", "focus 0\nremove 0\naway\n")
    if each(false, true) { expect exchange(checkout).0 == "page 2\n" }
    expect send("helper", "say Hi\n") == "held 1\ndelivered 1\n"
    expect receive_all("shopper") == "remark Hi\n"
  })
}

// What it outlasts.

test "a pause outlasts another private field, a new page, a refusal and away" with scenarios {
  with_server(() => {
    pair_at_checkout()
    expect send("shopper", "focus 3\n") == ""
    _ = send("helper", "say Stop\n")
    expect receive_all("shopper") == "waiting\n"
    expect send("shopper", "focus 6\n") + receive_all("shopper") == ""
    expect send("shopper", checkout) + receive_all("shopper") == "page 2\n"
    expect send("shopper", "focus 99\n") + receive_all("shopper") == "refused no-such-item\n"
    expect send("shopper", "focus 7\n") + receive_all("shopper") == ""  // which is ignored
    expect send("shopper", "away\n") + receive_all("shopper") == ""
    expect send("shopper", "{checkout}focus 7\n") + receive_all("shopper")
      == "page 3\nremark Stop\n"
  })
}

test "a pause outlasts the removal of its private field" with scenarios {
  with_server(() => {
    pair_at_checkout()
    expect exchange("focus 3 typing\n") == ("", "focus 3\n")
    expect send("helper", "point 1 4\n") == "pointing 4\n" and receive("shopper") == "waiting\n"
    expect send("helper", "say Stop\n") == "held 1\n" and receive("shopper") == "waiting\n"
    expect exchange("remove 3\n") == ("edited\n", "remove 3\naway\n")
    expect send("helper", "say Wait\n") == "held 2\n"
    expect exchange("quiet\n") == ("", "")
    expect exchange("focus 0\n").0
      == "directions 1 1 0 4 k Press K, to reach Help, link.\nremark Stop\nremark Wait\n"
  })
}

test "a pause and its signal outlast a change to the field's kind" with scenarios {
  with_server(() => {
    pair_at_checkout()
    expect exchange("focus 3 typing\n") == ("", "focus 3\n")
    expect send("helper", "say Stop\n") == "held 1\n" and receive("shopper") == "waiting\n"
    for kind in ["private", "field", "link", "private", "text"] {
      sent = if kind == "field" { "private" } else { kind }
      expect exchange("rekind 3 {kind}\n") == ("edited\n", "rekind 3 {sent}\n")
    }

    expect exchange("focus 3\n") == ("remark Stop\n", "delivered 1\n")
  })
}

test "a pause outlasts a dismissal, which forgets an unused ready and the signal" with scenarios {
  with_server(() => {
    pair_at_checkout()
    expect send("shopper", "focus 3\n") == ""
    _ = send("helper", "say Old\n")
    expect receive("shopper") == "waiting\n"
    reply = send("shopper", "{each("", "speaking\nready\n")}dismiss\nquiet\n")
    expect reply == "left\ninvite {code_in(reply)}\n"
    _ = send("second", "helper {code_in(reply)}\nsay New\n")
    expect receive_all("shopper") == "joined\nwaiting\n"
    expect send("shopper", "ready\n") == "remark New\n"
  })
}

// What `ready` lets out.

test "ready lets out one thing when the speech has room, however often it's said" with scenarios {
  with_server(() => {
    pair_at_checkout()
    expect send("shopper", "focus 3\n") == ""
    expect send("helper", "say One\nsay Two\n") == "focus 3\nheld 1\nheld 2\n"
    expect receive("shopper") == "waiting\n"
    for line in ["speaking", "ready", "ready"] { expect send("shopper", "{line}\n") == "" }
    expect send("shopper", "quiet\n") == "remark One\nwaiting\n"
    expect receive_all("shopper") == "" and receive("helper") == "delivered 1\n"
    expect send("shopper", "ready\n") == "remark Two\n"
  })
}

test "ready is kept for the next thing to come" with scenarios {
  with_server(() => {
    pair_at_checkout()
    expect send("shopper", "focus 3 typing\nready\n") == ""
    directions = "directions 1 1 3 7 escape,ctrl+end "
      + "Press Escape, then Control End, to reach Pay now, button.\n"
    expect send("helper", "point 1 7\n") == "focus 3\npointing 7\n{directions}"
    expect receive("shopper") == directions
    expect send("helper", "say Go on\n") == "held 1\n"
    expect receive_all("shopper") == "waiting\n"
  })
}

test "ready does nothing outside a pause, and lapses when one ends" with scenarios {
  with_server(() => {
    pair_at_checkout()
    lines = each("focus 0\nready\nfocus 3\n", "focus 3\nready\nfocus 7\nfocus 3\n")
    expect send("shopper", lines) == ""
    _ = send("helper", "say Hello\n")
    expect receive_all("shopper") == "waiting\n"
  })
}

test "an unused ready outlasts a change to the field's kind" with scenarios {
  with_server(() => {
    pair_at_checkout()
    expect exchange("focus 3\nready\nrekind 3 text\nrekind 3 private\n").0 == "edited\nedited\n"
    expect send("helper", "say Hello\n") == "held 1\ndelivered 1\n"
  })
}

test "beginning a pause during one keeps an unused ready" with scenarios {
  with_server(() => {
    pair_at_checkout()
    _ = exchange("focus 3\nready\n{each("away", "focus 99", "focus 99\nfocus 0")}\n")
    expect send_and_wait("helper", "say One\nsay Two\n") == "held 1\ndelivered 1\nheld 2\n"
  })
}

// When `waiting` is sent.

test "waiting is sent at once, even during speech or a half-sent line" with scenarios {
  with_server(() => {
    pair_at_checkout()
    expect send("shopper", "focus 3\nspeaking\n{each("", "qui")}") == ""
    _ = send("helper", each("say Stop\n", "point 1 7\n"))
    expect receive("shopper") == "waiting\n"
  })
}

test "waiting is sent as a pause begins with something held, and again in the next pause"
    with scenarios {
  with_server(() => {
    pair_at_checkout()
    expect send("shopper", "speaking\n") == ""
    _ = send("helper", "say Stop\n")
    expect send("shopper", "focus 3\n") == "waiting\n"
    expect send("shopper", "focus 7\nfocus 6\nfoc") == "waiting\n"
  })
}

test "only the first remark sounds the signal again, even if the helper leaves and comes back"
    with scenarios {
  with_server(() => {
    pair_at_checkout()
    expect send("shopper", "focus 3\n") == ""
    _ = send("helper", "point 1 7\nunpoint\npoint 1 0\n")
    expect receive_all("shopper") == "waiting\n"
    _ = send("helper", "say {"x".repeat(501)}\n")
    expect receive_all("shopper") == ""
    _ = send("helper", "say Stop\nsay Hello\n")
    expect receive_all("shopper") == "waiting\n"
    close("helper")
    reply = receive("shopper")
    expect reply == "left\ninvite {code_in(reply)}\n"
    _ = send("second", "helper {code_in(reply)}\nsay Again\n")
    expect receive_all("shopper") == "joined\n"
  })
}

test "the first remark brings no signal while there's an unused ready" with scenarios {
  with_server(() => {
    pair_at_checkout()
    expect send("shopper", "focus 3\n") == ""
    _ = send("helper", "point 1 7\nunpoint\n")
    expect send("shopper", "speaking\nready\n") == "waiting\n"
    _ = send("helper", "say Stop\n")
    expect receive_all("shopper") == ""
    expect send("shopper", "quiet\n") == "remark Stop\n"
  })
}

// What a helper can learn meanwhile.

test "a helper can't count the keys that are typed in a private field" with scenarios {
  with_server(() => {
    pair_at_checkout()
    is_pointing = each(false, true)
    _ = send("shopper", "focus 3 typing\n")
    _ = receive("helper")
    for key in 0..each(4, 7, 16) {
      _ = send("shopper", "speaking\n")
      _ = send("helper", if is_pointing { "point 1 {key % 2}\n" } else { "say .\n" })
      wait(1s)
      _ = send("shopper", "quiet\n")
      expect receive("helper") == ""
    }
  })
}

test "a helper can't count keys after the relay has lost the shopper's place" with scenarios {
  with_server(() => {
    pair_at_checkout()
    expect exchange("focus 0\nremove 1\nvalue 1 Ann\n").0 == "edited\nrefused no-such-item\n"
    expect send("helper", "say One\n") == "held 1\ndelivered 1\n"
    expect exchange("focus 3 typing\n") == ("remark One\n", "")
    expect send("helper", "say Two\n") == "held 2\n" and receive("shopper") == "waiting\n"
    for _ in 0..7 {
      expect (exchange("speaking\n"), exchange("quiet\n")) == (("", ""), ("", ""))
    }

    expect exchange(checkout).0 == "page 2\n"
    expect exchange("focus 0\n") == ("remark Two\n", "focus 0\ndelivered 2\n")
  })
}

test "with away in place of each focus, a helper learns nothing from a keypad" with scenarios {
  with_server(() => {
    pair_at_checkout()
    expect exchange("focus 0\naway\n") == ("", "focus 0\naway\n")
    expect send("helper", "say One\n") == "held 1\n" and receive("shopper") == "waiting\n"
    for _ in 0..4 { expect exchange("away\nspeaking\nquiet\n") == ("", "") }
  })
}

type CheckoutItem = Int where 0 <= it <= 7
type Report = speaking | quiet | slow_rate | fast_rate | half_line

// Each way of coming to a place where the shopper may be typing a secret.
type Entrance = private_field | made_private | away | refused_focus | ignored_focus

// All that can happen without the relay accepting a focus on an item that isn't private.
type PrivateEvent =
  | move(is_to_card: Bool, is_typing: Bool)
  | go_away
  | reload
  | change_page
  | change_kind(CheckoutItem, Kind)
  | misfit
  | repeat
  | cancel
  | change_helper(is_dismissed: Bool)
  | say
  | point(CheckoutItem)
  | unpoint
  | let_time_pass

type PrivateEvents = List<(Report, PrivateEvent)> where 4 <= it.size <= 16

// A shopper who may be typing a secret, and their helper.
data Payer {
  name: Text,
  helper: Text,
  page: Int = 1,
  rest_of_line: Text = "",
  rekinded: Set<Int> = Set(),
}

fn begin_paying(name: Str, has_directions: Bool, entrance: Entrance) -> Payer {
  payer = Payer { name, helper: "{name}'s helper" }
  pair_at_checkout(name, payer.helper)
  _ = send(name, "focus 2\n")
  if has_directions { _ = send(payer.helper, "point 1 6\n") }
  _ = send(name, match entrance {
    :private_field => "focus 3\n"
    :made_private => "rekind 3 button\nfocus 3\nrekind 3 private\n"
    :away => "away\n"
    :refused_focus => "focus 99\n"
    :ignored_focus => "value 99 x\nfocus 3\n"
  })

  _ = receive(payer.helper)
  payer
}

fn Payer.send(edit self, text: Str) -> Text { send(@name, replace(edit @rest_of_line, "") + text) }

fn Payer.report(edit self, report: Report) {
  _ = @send(match report {
    :speaking => "speaking\n"
    :quiet => "quiet\n"
    :slow_rate => "rate 10\n"
    :fast_rate => "rate 2000\n"
    :half_line => "qui"
  })

  if report is :half_line { @rest_of_line = "et\n" }
}

// Returns what the helper is sent meanwhile.
fn Payer.undergo(edit self, event: PrivateEvent) -> Text {
  match event {
    :move(is_to_card, is_typing) => {
      // The field is made private again first, since a focus on any other kind ends the pause.
      item = if is_to_card { 6 } else { 3 }
      if @rekinded.has(item) { _ = @send("rekind {item} private\n") }
      _ = @send("focus {item}{if is_typing { " typing" } else { "" }}\n")
    }
    :go_away => _ = @send("away\n")
    :reload => {
      @page += 1
      _ = @send(checkout)
    }
    :change_page => _ = @send("insert 6 field Town\nrelabel 5 Sum\nremove 3\n")
    :change_kind(item, kind) => {
      @rekinded.add(item)
      _ = @send("rekind {item} {kind.word}\n")
    }
    :misfit => _ = @send("focus 99\n")
    :repeat => _ = @send("repeat\n")
    :cancel => _ = @send("cancel\n")
    :change_helper(is_dismissed) => {
      if not is_dismissed { close(@helper) }
      code = code_in(@send(if is_dismissed { "dismiss\n" } else { "" }))
      @helper += "'s successor"
      return send(@helper, "helper {code}\n")
    }
    :say => return send(@helper, "say .\n")
    :point(item) => return send(@helper, "point {@page} {item}\n")
    :unpoint => return send(@helper, "unpoint\n")
    :let_time_pass => wait(1s)
  }

  receive(@helper)
}

test "in a pause, a helper is sent the same lines at the same points whatever the speech" (
  has_directions: Bool,
  entrance: Entrance,
  events: PrivateEvents,
) with scenarios {
  with_server(() => {
    var aloud = begin_paying("ann", has_directions, entrance)
    var silent = begin_paying("bo", has_directions, entrance)
    for (report, event) in events {
      aloud.report(report)
      expect receive(aloud.helper) == ""
      expect aloud.undergo(event) == silent.undergo(event)
    }
  })
}
