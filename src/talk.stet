// Handles one connection, which is a shopper's or a helper's.
import net
import tasks
import server/listener { Connection, EndReason }
import ./rooms { Invitation, Seat }
import ./session { Mail, Session }
import ./wire

const max_line_size = 8192

pub const options: listener.Options = listener.Options {
  read_timeout: 60s,
  request_read_timeout: 60s,
  shutdown_timeout: 4s,
  files_per_connection: 0,
  memory_per_connection: 4 << 20,
  limits: tasks.Limits { cpu: :per_slice(10s), memory: 16 << 20 },
}

pub fn handle_connection(edit connection: Connection) {
  connection.mark_idle()
  greeting = wire.parse_greeting(connection.read_line(max_line_size).utf8_lossy())

  // Either side may only listen for a long time. TCP keepalive drops a dead one.
  connection.idle_timeout = forever
  match greeting {
    some(:shopper) => serve_shopper(edit connection)
    some(:helper(code)) => serve_helper(edit connection, code)
    none => connection.send("bye bad-line\n")
  }
}

// Why an invitation came to an end.
type Ending = helper_gone | bad_line

fn serve_shopper(edit connection: Connection) {
  var session = Session.new()
  while host_one_helper(edit connection, edit session) is :helper_gone {
    connection.send(text_for_shopper(session.take_mail()))
  }

  connection.send("bye bad-line\n")
}

spec fn was_dismissed() -> Bool { wire.parse_shopper returned some(:dismiss) }

// Invites a helper, and runs the session for as long as that invitation lasts.
fn host_one_helper(edit connection: Connection, edit session: Session) -> Ending {
  // The page goes only to the room that was just opened, and only until the shopper says `dismiss`.
  claim rooms.invite.calls.size == 1
  claim before Invitation.send(to, _) {
    any rooms.invite returned own { own.code == to.code }
  }

  claim before Invitation.send(_, _) { not was_dismissed() }

  // The room closes however this ends, and a dismissal doesn't wait for the connection.
  claim after rooms.invite returned own { rooms.close(own.code) returned _ }
  claim before next_shopper_line(_, _, _) { not was_dismissed() }
  claim before Connection.send(_, _) { not was_dismissed() }

  // The session hears each line that the shopper sends, and is told the time by the clock.
  claim after wire.parse_shopper returned some(line) { Session.hear_shopper(message: line) called }
  claim before Session.hear_shopper(_, message, now) {
    last wire.parse_shopper returned some(message) and last Clock.monotonic returned now
  }

  claim before Session.speak(_, now) { last Clock.monotonic returned now }

  // It hears a helper only through the room, unless that's to say that the helper was dropped.
  claim before Session.hear_helper(_, message) {
    message is :left or (last Invitation.receive returned messages and messages.has(message))
  }

  invitation = rooms.invite()
  connection.send("invite {invitation.code}\n")
  loop {
    line = next_shopper_line(edit connection, invitation, time_to_listen(connection, session))
    if hear_both_sides(edit session, line, invitation) is some(ending) { return ending }
    if is_caught_up(connection) { session.speak(Clock.monotonic()) }
    if not send_mail(edit connection, edit session, invitation) {
      session.hear_helper(:left)
      return :helper_gone
    }
  }
}

// How long to wait for either side, before it's time to speak.
fn time_to_listen(connection: Connection, session: Session) -> Duration {
  if is_caught_up(connection) { session.time_until_speech(Clock.monotonic()) } else { forever }
}

// Tells the session of the shopper's line, if there's one, and of all that the helper has sent.
// Returns none unless that ends the invitation. Like `send_mail`, it's inline since as a call it
// made the runtime grow its frames for every line.
inline fn hear_both_sides(edit session: Session, line: Text?, invitation: Invitation) -> Ending? {
  if line is some(text) {
    message = wire.parse_shopper(text) else return :bad_line
    session.hear_shopper(message, Clock.monotonic())
    if message is :dismiss { return :helper_gone }
  }

  for message in invitation.receive() {
    session.hear_helper(message)
    if message is :left { return :helper_gone }
  }

  none
}

// Sends each side what the session has for them. Returns false if the helper has to be dropped.
inline fn send_mail(
  edit connection: Connection,
  edit session: Session,
  invitation: Invitation,
) -> Bool {
  mail = session.take_mail()
  for_helper = mail.to_helper.map(wire.for_helper).join("")
  is_sent = for_helper.is_empty() or invitation.send(for_helper)
  connection.send(text_for_shopper(mail))
  if is_sent { return true }

  // The shopper's own lines mustn't wait for the helper.
  connection.flush()
  invitation.send_when_full(for_helper, session.has_directions())
}

fn text_for_shopper(mail: Mail) -> Text { mail.to_shopper.map(wire.for_shopper).join("") }

// Nothing is spoken while there's unread input, which may say that the shopper has moved on.
fn is_caught_up(connection: Connection) -> Bool { connection.buffered_size() == 0 }

// Returns none if the helper sends something first, the time runs out, or only part of a line
// comes.
fn next_shopper_line(
  edit connection: Connection,
  invitation: Invitation,
  timeout: Duration,
) -> Text? {
  connection.mark_idle()
  changes = rooms.changes(invitation.code)
  if connection.wait_for_more_input_or(changes, timeout, () => invitation.has_mail())
      is not :input {
    return none
  }

  // A whole line is read without a wait, and one that's already too long is refused without one.
  // The extra byte is for a CR.
  if not connection.buffered().has('\n') and connection.buffered_size() <= max_line_size + 1 {
    return none
  }

  connection.read_line(max_line_size).utf8_lossy()
}

fn serve_helper(edit connection: Connection, code: Str) {
  // Apart from a goodbye, a helper is sent only what comes from the room that their code opened.
  claim before Seat.receive(seat) { rooms.join(code) returned some(_) and seat.code == code }
  claim before Connection.send(_, bytes) {
    bytes == "bye bad-code\n"
      or bytes == "bye ended\n"
      or (last Seat.receive returned texts and bytes == texts.join(""))
  }

  seat = rooms.join(code) else return connection.send("bye bad-code\n")
  changes = rooms.changes(code)
  loop {
    connection.flush()
    if not changes.wait_until(forever, () => seat.has_news() or not seat.is_unanswered()) {
      fail EndReason.draining
    }

    connection.send(seat.receive().join(""))
    if not seat.is_open() { return connection.send("bye ended\n") }

    // Taking one line at a time keeps a helper from flooding the shopper's connection.
    if seat.is_unanswered() { continue }

    connection.mark_idle()
    line = connection.read_line_or(max_line_size, changes, () => seat.has_news()) else continue
    seat.send(wire.parse_helper(line.utf8_lossy()))
  }
}

// The listener calls this whenever a connection ends, unless handle_connection returned normally.
pub fn send_goodbye(socket: net.Conn, reason: EndReason) {
  match reason {
    :full => _ = Net.write(socket, "bye full\n")
    :draining => _ = Net.write(socket, "bye shutdown\n")
    :idle => _ = Net.write(socket, "bye idle\n")
    :too_long => _ = Net.write(socket, "bye too-long\n")
    :stopped(_) | :closed | :aborted => {}
  }
}
