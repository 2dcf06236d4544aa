// Puts directions into words for the shopper to hear.
import unicode
import ./page { Item }
import ./route { Key }

// A paragraph's opening words are enough to know it by.
const min_name_size = 60
const max_name_size = 80

// One key, pressed several times in a row.
pub data Run { key: Key, count: Int }

spec fn repeated(count: Int, key: Key) -> List<Key> { range_list(0, max(count, 0)).map(_ => key) }

pub fn runs(keys: [Key]) -> List<Run> {
  // Pressing each run's key as often as it says is pressing the keys.
  claim result.flat_map(run => repeated(run.count, run.key)) == keys

  found = keys.chunks_by(key => key).map(same => Run { key: same[0], count: same.size })
  proof chunks_spell_keys(keys)
  proof flat_map_same(
    found,
    run => repeated(run.count, run.key),
    keys.chunks_by(key => key),
    same => repeated(same.size, same[0]),
  )
  found
}

proof fn chunks_spell_keys(keys: [Key]) {
  claim keys.chunks_by(key => key).flat_map(same => repeated(same.size, same[0])) == keys
  decreases keys.size

  if keys.size > 0 {
    first = keys.chunks_by(key => key)[0]
    chunks_spell_keys(keys[first.size..])
  }
}

pub fn sentence(keys: [Key], target: Item) -> Text {
  if keys.is_empty() { return "You are on {name(target)}." }
  presses = runs(keys).map(run => {
    if run.count == 1 { "{run.key.spoken}" } else { "{run.key.spoken} {run.count} times" }
  })

  "Press {presses.join(", then ")}, to reach {name(target)}."
}

// About what a screen reader says when the focus moves to the item.
pub fn reading(item: Item) -> Text {
  claim result.starts_with(item.label) and result.ends_with(item.value)
  claim result.size > item.label.size + item.value.size

  "{item.label} {item.kind.spoken} {item.value}"
}

fn name(item: Item) -> Text {
  if item.label.is_blank() { return "an unlabeled {item.kind.spoken}" }
  "{opening_words(unicode.words(item.label).join(" "))}, {item.kind.spoken}"
}

// It stops between words unless that would leave too little, as in a script that has few spaces.
fn opening_words(label: Str) -> Str {
  if label.size <= max_name_size { return label }
  (whole_words, _) = label.first_bytes(max_name_size + 1).cut_last(' ')
  if min_name_size <= whole_words.size <= max_name_size {
    whole_words
  } else {
    label.first_bytes(max_name_size)
  }
}

expect opening_words("pears ".repeat(20)) == "pears ".repeat(13).trim()
expect opening_words("梨".repeat(30)) == "梨".repeat(26)
