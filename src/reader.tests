// A slow, plain screen reader for tests. It knows keys and kinds only as they're spelled on the
// wire.

pub const keys: List<Text> = [
  "h", "shift+h", "f", "shift+f", "k", "shift+k", "down", "up", "ctrl+home", "ctrl+end",
]

// Returns none if the key has nowhere to go.
pub fn press(kinds: [Text], at: Int, key: Str) -> Int? {
  if key == "ctrl+home" { return 0 }
  if key == "ctrl+end" { return kinds.size - 1 }

  direction = if key == "up" or key.starts_with("shift+") { -1 } else { 1 }
  var next = at + direction
  while not is_stop(key.trim_prefix("shift+"), try kinds.get(next)) { next += direction }
  next
}

fn is_stop(key: Str, kind: Str) -> Bool {
  match key {
    "h" => kind.contains("heading")
    "k" => kind.contains("link")
    "f" => kind == "field" or kind == "private" or kind.contains("button")
    "down" | "up" => true
    else => panic("{key} isn't a key that only moves")
  }
}

pub fn fewest_presses(kinds: [Text], from: Int, target: Int) -> Int {
  var reached = Set.of([from]), presses = 0
  while not reached.has(target) {
    for at in reached.keys() {
      reached.extend(keys.filter_map(key => press(kinds, at, key)))
    }

    presses += 1
  }

  presses
}
