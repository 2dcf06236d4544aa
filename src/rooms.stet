// The only state that connections share. A room passes messages between a shopper's connection and
// one helper's. Its key is the invitation code, and it's never used for a second helper.
import codec
import shared_state { Queue, SharedState, Table, Visitor }
import tasks
import ./messages { FromHelper }

// A helper is dropped who falls behind both in memory, by `max_backlog`, and in time, by `max_lag`.
// Memory alone won't do, since a burst can fill the room before even the fastest helper has had
// time to read. `Invitation.send_when_full` applies the rule.
const max_backlog = 4 << 20

// The shopper's next line waits while the room is full. If it spoils their directions, they have to
// be told at once (rule 1 of NOTES.md).
fn max_lag(has_directions: Bool) -> Duration {
  if has_directions { 100ms } else { 1s }
}

// Each text is charged for its place in the queue too, which is most of what a short one takes.
fn memory_for(text: Str) -> Int { text.size + 64 }

// How much of its backlog a helper's connection takes for one write. With a write for each line, it
// couldn't keep up with the shopper's.
const batch_size = 256 << 10

const room_changed = tasks.Notify.new()

data Letter { text: Text, sent_at: MonotonicTime }

type Room {
  is_taken: Bool = false,
  // This stays short, since a helper's connection waits for it to empty before it reads on.
  from_helper: List<FromHelper> = [],
  to_helper: Queue<Letter> = Queue(),
  backlog: Int = 0,  // the memory for `to_helper`
}

fn Room.has_space_for(self, text: Str) -> Bool { @backlog + memory_for(text) <= max_backlog }

pub type State { rooms: Table<Text, Room> = Table() }
  // A code that has been used never admits anyone again, for as long as its room lasts.
  claim every method except [visit_tables] {
    every code: Text {
      if (old self).is_taken(code) { not @is_vacant(code) }
    }
  }
  // Only a new invitation makes a room, so one that has closed stays closed.
  claim every method except [open, visit_tables] {
    every code: Text {
      if @rooms.has(code) { (old @rooms).has(code) }
    }
  }

spec fn State.is_vacant(self, code: Str) -> Bool {
  @rooms.get(code) is some(room) and not room.is_taken
}

spec fn State.is_taken(self, code: Str) -> Bool { @rooms.get(code) is some(room) and room.is_taken }

// Nothing that's done with one code reaches another shopper's room.
spec fn changes_only(code: Str, before: State, after: State) -> Bool {
  every other: Text {
    other == code or identical(after.rooms.get(other), before.rooms.get(other))
  }
}

pub shared port Rooms = SharedState<State>

fn Room.visit_tables(edit self, edit visitor: Visitor) { @to_helper.visit(edit visitor) }

fn State.visit_tables(edit self, edit visitor: Visitor) {
  @rooms.visit_with_rows(edit visitor, Room.visit_tables)
}

pub fn new() -> SharedState<State> { shared_state.new(State {}, State.visit_tables) }

// What wakes both of a room's connections.
pub fn changes(code: Str) -> tasks.Notify { room_changed.derive_from_text(code) }

// The shopper's end of a room. Dropping it closes the room, with whatever is still in it.
pub unique type Invitation { pub readonly code: Text } cleanup close(code)

pub fn invite() -> Invitation {
  // The code spells out 16 fresh random bytes, so nobody can guess it.
  claim last Random.bytes returned secret and secret.size == 16 and result.code == codec.hex(secret)
  claim State.open(code: result.code) returned _

  code = codec.hex(Random.bytes(16))
  shared_state.change(Rooms, (state, _) => state.open(code))
  Invitation { code }
}

fn State.open(edit self, code: Str) {
  require not @rooms.has(code)
  claim @is_vacant(code) and changes_only(code, old self, self)

  @rooms.put(code, Room {})
}

fn close(code: Str) {
  claim State.close(code: code) returned _

  shared_state.change(Rooms, (state, tx) => {
    state.close(code)
    tx.wake_all(changes(code))
  })
}

fn State.close(edit self, code: Str) {
  claim not @rooms.has(code) and changes_only(code, old self, self)

  @rooms.remove(code)
}

pub fn Invitation.has_mail(self) -> Bool {
  shared_state.read(Rooms, state => not state.rooms.at(@code).from_helper.is_empty())
}

pub fn Invitation.receive(self) -> List<FromHelper> {
  if not @has_mail() { return [] }
  shared_state.change(Rooms, (state, tx) => {
    tx.wake_all(changes(@code))
    state.take_for_shopper(@code)
  })
}

fn State.take_for_shopper(edit self, code: Str) -> List<FromHelper> {
  claim result == (old @rooms).at(code).from_helper and @rooms.at(code).from_helper.is_empty()
  claim changes_only(code, old self, self)

  replace(edit @rooms.at_to_edit(code).from_helper, [])
}

// Returns false, with nothing sent, if the room is too full for this just now.
pub fn Invitation.send(self, text: Str) -> Bool {
  claim before State.post_to_helper(_, code, _) { code == @code }

  letter = Letter { text, sent_at: Clock.monotonic() }
  shared_state.change(Rooms, (state, tx) => {
    is_posted = state.post_to_helper(@code, letter)
    if is_posted { tx.wake_all(changes(@code)) }
    is_posted
  })
}

fn State.post_to_helper(edit self, code: Str, letter: Letter) -> Bool {
  claim changes_only(code, old self, self)

  edit room = @rooms.at_to_edit(code)
  if not room.has_space_for(letter.text) { return false }
  room.backlog += memory_for(letter.text)
  room.to_helper.push_back(letter)
  true
}

// For text that `send` had no space for. Returns false if the helper has to be dropped.
pub fn Invitation.send_when_full(self, text: Str, has_directions: Bool) -> Bool {
  @wait_for_space(text, max_lag(has_directions))
  @send(text)
}

// Gives up once the oldest text in the room is `lag_limit` old. So only a backlog that built up
// faster than that can hold the shopper up, however the helper reads.
fn Invitation.wait_for_space(self, text: Str, lag_limit: Duration) {
  oldest = shared_state.read(Rooms, state => state.rooms.at(@code).to_helper.first()?.sent_at)
  lag = Clock.monotonic() - (oldest else return)
  _ = changes(@code).wait_until(
    max(lag_limit - lag, 0s),
    () => shared_state.read(Rooms, state => state.rooms.at(@code).has_space_for(text)),
  )
}

// The helper's end of a room. However the connection ends, dropping it tells the shopper.
pub unique type Seat { pub readonly code: Text } cleanup post(code, :left)

// Returns none if there's no such room, or a helper has already used it.
pub fn join(code: Str) -> Seat? {
  claim (result is not none) == (last State.admit(code: code) returned true)
  claim State.admit(code: code) called and (result is none or result?.code == code)

  if not shared_state.change(Rooms, (state, _) => state.admit(code)) { return none }
  seat = Seat { code }
  seat.send(:joined)
  seat
}

fn State.admit(edit self, code: Str) -> Bool {
  claim result == (old self).is_vacant(code) and not @is_vacant(code)
  claim changes_only(code, old self, self)

  edit room = @rooms.get_to_edit(code) else return false
  not replace(edit room.is_taken, true)
}

fn post(code: Str, message: FromHelper) {
  shared_state.change(Rooms, (state, tx) => {
    state.post_to_shopper(code, message)
    tx.wake_all(changes(code))
  })
}

fn State.post_to_shopper(edit self, code: Str, message: FromHelper) {
  claim @rooms.has(code) == (old @rooms).has(code) and changes_only(code, old self, self)
  claim if (old @rooms).get(code) is some(room) {
    @rooms.at(code).from_helper == room.from_helper + [message]
  }

  edit room = @rooms.get_to_edit(code) else return
  room.from_helper.push(message)
}

pub fn Seat.send(self, message: FromHelper) { post(@code, message) }

pub fn Seat.is_open(self) -> Bool { shared_state.read(Rooms, state => state.rooms.has(@code)) }

// Whether the shopper's connection has yet to take something that this helper sent.
pub fn Seat.is_unanswered(self) -> Bool {
  shared_state.read(
    Rooms,
    state => state.rooms.get(@code) is some(room) and not room.from_helper.is_empty(),
  )
}

// Whether there's something to receive, or the room has closed. That's news too, since the helper's
// connection has to wake up and say goodbye.
pub fn Seat.has_news(self) -> Bool {
  shared_state.read(Rooms, state => state.rooms.get(@code) is not some(room) or room.backlog != 0)
}

// Returns the next texts, or an empty list if there are none.
pub fn Seat.receive(self) -> List<Text> {
  claim last State.take_for_helper(code: @code) returned texts and result == texts

  shared_state.change(Rooms, (state, tx) => {
    texts = state.take_for_helper(@code)
    if not texts.is_empty() { tx.wake_all(changes(@code)) }
    texts
  })
}

fn State.take_for_helper(edit self, code: Str) -> List<Text> {
  // A helper gets only what was sent to their own room, and nothing once that has closed.
  claim every at, text in result { (old @rooms).get(code)?.to_helper.get(at)?.text == text }
  claim result.is_empty() == ((old @rooms).get(code)?.to_helper.first() is none)
  claim changes_only(code, old self, self)

  edit room = @rooms.get_to_edit(code) else return []

  // The batch is read first, and taken off the queue afterwards. That keeps each text at its old
  // position while it's read, which is what lets the prover follow the first claim.
  var texts = List<Text>(), size = 0
  while size < batch_size and room.to_helper.get(texts.size) is some(letter) {
    size += memory_for(letter.text)
    texts.push(letter.text)
  }

  for _ in texts {
    invariant room.is_taken == (old @rooms).at(code).is_taken

    room.to_helper.pop_front()
  }

  room.backlog -= size
  texts
}
