// A slow, plain screen reader for tests. It knows keys and kinds only as they're spelled on the
// wire.

pub const keys: List<Text> = [
  "h", "shift+h", "f", "shift+f", "k", "shift+k", "down", "up", "ctrl+home", "ctrl+end",
]

// Returns none if the key has nowhere to go.
pub fn press(kinds: [Text], at: Int, key: Str) -> Int? {
  if key == "ctrl+home" { return 0 }
  if key == "ctrl+end" { return kinds.size - 1 }

  direction = if key == "up" or key.starts_with("shift+") { -1 } else { 1 }
  var next = at + direction
  while not is_stop(key.trim_prefix("shift+"), try kinds.get(next)) { next += direction }
  next
}

fn is_stop(key: Str, kind: Str) -> Bool {
  match key {
    "h" => kind.contains("heading")
    "k" => kind.contains("link")
    "f" => kind == "field" or kind == "private" or kind.contains("button")
    "down" | "up" => true
    else => panic("{key} isn't a key that only moves")
  }
}

// The least that a route to each item costs, at 1 for each press and 4 for each run of the same
// key.
pub fn lowest_costs(kinds: [Text], from: Int) -> List<Int> {
  var costs = List.filled_by(kinds.size, item => if item == from { 0 } else { 1000 })
  loop {
    before = copy costs
    for start in 0..kinds.size {
      for key in keys {
        var at = start
        for count in 1..=kinds.size {
          at = press(kinds, at, key) else break
          costs[at] = min(costs[at], costs[start] + 4 + count)
        }
      }
    }

    if costs == before { return costs }
  }
}

// What a listener makes of spoken directions: each key to press, and what they expect to reach.
pub data Heard { keys: List<Text>, destination: Text }

pub fn listen_to(sentence: Str) -> Heard {
  words = sentence.strip_suffix(".") else panic("unfinished: {sentence}")
  if words.strip_prefix("You are on ") is some(destination) {
    return Heard { keys: [], destination }
  }

  (presses, destination) =
    (words.strip_prefix("Press ") else panic("not directions: {sentence}")).cut_text(", to reach ")
  Heard {
    keys: presses.split_text(", then ").flat_map(keys_for),
    destination: destination else panic("no destination: {sentence}"),
  }
}

// Takes "Shift H", or "Shift H 3 times".
fn keys_for(words: Str) -> List<Text> {
  repeated = words.strip_suffix(" times") else return [key_named(words)]
  (name, count) = repeated.cut_last(' ')
  times = count?.to_int() else panic("no count: {words}")
  if times > 10_000 { panic("more presses than any page has items: {words}") }
  List.filled(times, key_named(name))
}

fn key_named(name: Str) -> Text {
  match name {
    "H" | "F" | "K" | "Escape" => name.lower_ascii()
    "Shift H" => "shift+h"
    "Shift F" => "shift+f"
    "Shift K" => "shift+k"
    "Down Arrow" => "down"
    "Up Arrow" => "up"
    "Control Home" => "ctrl+home"
    "Control End" => "ctrl+end"
    else => panic("{name} isn't a key that only moves")
  }
}
