test "short lines fill a helper's backlog by the memory that they take" with Rooms = new() {
  invitation = invite()
  seat = join(invitation.code) else panic("the code is new")
  var sent_count = 0
  while invitation.send("focus 1\n") { sent_count += 1 }
  expect sent_count == (4 << 20) / 72
  expect seat.receive() == "focus 1\n" and invitation.send("focus 2\n")
}
