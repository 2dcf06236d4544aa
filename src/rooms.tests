import sim

test "short lines fill a helper's backlog by the memory that they take" with Rooms = new() {
  invitation = invite()
  seat = join(invitation.code) else panic("the code is new")
  var sent_count = 0
  while invitation.send("focus 1\n") { sent_count += 1 }
  expect sent_count == (4 << 20) / 72
  expect seat.receive() == List.filled((256 << 10).ceil_div(72), "focus 1\n")
  expect invitation.send("focus 2\n")
}

test "a code is all of 16 random bytes" with Rooms = new() {
  Random.bytes.answer_next(List.filled_by(16, at => u8(at * 17)))
  expect invite().code == "00112233445566778899aabbccddeeff"
}

// This goes by the codes alone, as a stranger who has collected some would.
test "no digit of a code is fixed, or follows from one other digit" with Rooms = new() {
  codes = List.filled_by(500, _ => copy invite().code)
  expect Set.of(codes).size == 500
  for first in 0..32 {
    for second in 0..first {
      // 500 random pairs of digits take about 220 of the 256 values.
      expect Set.of(codes.map(code => (code[first], code[second]))).size > 180
    }
  }
}

test "a helper who reads slowly can't make the shopper wait past the lag" with Rooms = new() {
  sim.set_max_delay(0ms)
  invitation = invite()
  seat = join(invitation.code) else panic("the code is new")
  text = "x".repeat(300_000)
  start = Clock.monotonic()
  _ = tasks.cancel_when(
    () => loop {
      if invitation.send(text) { continue }
      if not invitation.send_when_full(text, has_directions: false) { break }
    },
    () => while tasks.sleep(300ms) is :woke { _ = seat.receive() },
  )

  expect Clock.monotonic() - start == 1s
}
