// Only the invited helper sees the page, and only until they're dismissed (rule 5 of NOTES.md).
import tasks
import server/scenarios { close, write_bytes }
import ../main {
  code_in, exchange, expect_goodbye, pair, pair_at_checkout, receive, send, send_and_wait,
  with_server,
}

test "a code admits one helper, and a wrong one admits nobody" with scenarios {
  with_server(() => {
    code = pair()
    for wrong in [code, "0".repeat(32)] {
      expect_goodbye("stranger-{wrong}", "helper {wrong}\n", "bye bad-code\n")
    }

    expect receive("shopper") == ""
  })
}

test "of helpers who use a code at once, just one gets in" with scenarios {
  with_server(() => {
    code = code_in(send("shopper", "shopper\n"))
    replies = simulate(only: [], () => tasks.map_index(3, i => {
      write_bytes("helper-{i}", "helper {code}\n", 5s).bytes().utf8_lossy()
    }))

    expect replies.sorted() == ["bye bad-code\n", "bye bad-code\n", "welcome\n"]
    expect receive("shopper") == "joined\n"
  })
}

test "when a helper leaves, the shopper gets a new code and the old one is spent" with scenarios {
  with_server(() => {
    code = pair()
    close("helper")
    reply = receive("shopper")
    expect reply == "left\ninvite {code_in(reply)}\n"
    expect send("second", "helper {code}\n") == "bye bad-code\n"
    expect send("third", "helper {code_in(reply)}\n") == "welcome\n"
  })
}

test "dismissing ends the helper's connection, or cancels an unused code" with scenarios {
  with_server(() => {
    _ = pair()
    reply = send("shopper", "dismiss\n")
    expect reply == "left\ninvite {code_in(reply)}\n"
    expect_goodbye("helper", "", "bye ended\n")

    expect send("shopper", "dismiss\n").starts_with("invite ")
    expect send("late", "helper {code_in(reply)}\n") == "bye bad-code\n"
  })
}

test "a dismissed helper sees nothing more, nor does another shopper's" with scenarios {
  with_server(() => {
    pair_at_checkout()
    expect exchange("focus 0\n") == ("", "focus 0\n")
    _ = pair("neighbor", "neighbor's helper")
    _ = send("shopper", "dismiss\npage My bank\nend\n")
    expect receive("helper") == "bye ended\n"
    expect receive("neighbor's helper") == ""
  })
}

test "a helper who joins just as the code is canceled never sees the next page" with scenarios {
  with_server(() => {
    code = code_in(send("shopper", "shopper\nspeaking\n"))
    (to_helper, to_shopper) = simulate(
      only: [],
      () => tasks.all(
        () => send_and_wait("helper", "helper {code}\nsay Wait\n"),
        () => send_and_wait("shopper", "dismiss\npage My bank\nend\n"),
      ),
    )

    expect to_helper is "bye bad-code\n" | "bye ended\n" | "welcome\nbye ended\n"
      | "welcome\nheld 1\nbye ended\n"
    expect to_shopper.trim_prefix("joined\nleft\n").starts_with("invite ")
    expect send("shopper", "quiet\n") == ""
  })
}

type Who = ann | bo
type Turn = join(Who) | leave(Who) | dismiss(Who) | hang_up(Who) | new_page(Who) | try_spent(u8)
type Turns = List<Turn> where it.size <= 16

// What the relay should hold for one shopper. `outline` is the page, as a helper is sent it.
data Visit { name: Text, code: Text, helper: Text? = none, page_count: Int = 0, outline: Text = "" }

fn begin_visit(name: Str) -> Visit { Visit { name, code: code_in(send(name, "shopper\n")) } }

// `stranger` names a connection that hasn't been used yet.
fn Visit.take_turn(edit self, turn: Turn, stranger: Str, edit spent: List<Text>) {
  match turn {
    :join(_) if @helper is none => {
      expect send(stranger, "helper {@code}\n") == "welcome\n{@outline}"
      expect receive(@name) == "joined\n"
      @helper = stranger
      spent.push(@code)
    }
    :join(_) => expect_goodbye(stranger, "helper {@code}\n", "bye bad-code\n")
    :leave(_) => if @helper.take() is some(helper) {
      close(helper)
      @expect_new_code(receive(@name), "left\n")
    }
    :dismiss(_) => {
      spent.push(@code)
      @expect_new_code(send(@name, "dismiss\n"), if @helper is none { "" } else { "left\n" })
      if @helper.take() is some(helper) { expect_goodbye(helper, "", "bye ended\n") }
    }
    :hang_up(_) => {
      spent.push(@code)
      close(@name)
      if @helper is some(helper) { expect_goodbye(helper, "", "bye ended\n") }
      self = begin_visit(@name)
    }
    :new_page(_) => {
      lapse = if @outline == "" { "" } else { "no-page\n" }
      @page_count += 1
      @outline = "page {@page_count} For {@name}\nend\n"
      expect send(@name, "page For {@name}\nend\n") == "page {@page_count}\n"
      if @helper is some(helper) { expect receive(helper) == lapse + @outline }
    }
    :try_spent(index) => if not spent.is_empty() {
      expect_goodbye(stranger, "helper {spent[Int(index) % spent.size]}\n", "bye bad-code\n")
    }
  }
}

fn Visit.expect_new_code(edit self, reply: Str, start: Str) {
  expect code_in(reply) != @code
  @code = code_in(reply)
  expect reply == "{start}invite {@code}\n"
}

test "however helpers come and go, a page reaches just the one who's invited" (turns: Turns)
    with scenarios {
  with_server(() => {
    var visits = Who.all.map(who => begin_visit(who.name)), spent = List<Text>()
    for number, turn in turns {
      who = match turn {
        :join(who) | :leave(who) | :dismiss(who) | :hang_up(who) | :new_page(who) => who
        :try_spent(_) => Who.ann
      }

      visits[Int(who)].take_turn(turn, "stranger-{number}", edit spent)
      for visit in visits {
        expect receive(visit.name) == ""
        if visit.helper is some(helper) { expect receive(helper) == "" }
      }
    }
  })
}
