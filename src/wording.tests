import ./page { Kind, Page }
import ./phrase
import ./reader

fn item(kind: Kind, label: Str) -> Item {
  var shop = Page.new(1, "Shop")
  shop.add(kind, phrase.of(label))
  shop.items[0]
}

test "every key is spoken as itself, whether it's pressed once or many times" {
  key = each(Key.all)
  keys = List.filled(each(1, 2, 10, 9999), key)
  heard = reader.listen_to(sentence(keys, item(:link, "Help")))
  expect heard.keys == keys.map(pressed => "{pressed.word}")
}

test "a listener presses just the keys of the route, in order" (keys: List<Key>) {
  heard = reader.listen_to(sentence(keys, item(:link, "Help")))
  expect heard.keys == keys.map(key => "{key.word}")
  expect heard.destination == "Help, link"
}

test "a key that comes back is named again" {
  expect sentence([:escape, :up, :up, :previous_link, :up], item(:text, "Total"))
    == "Press Escape, then Up Arrow 2 times, then Shift K, then Up Arrow, to reach Total, text."
}

test "the destination is named by its own kind" {
  expect Kind.all.map(kind => sentence([], item(kind, "Pay"))) == [
    "You are on Pay, text.",
    "You are on Pay, heading.",
    "You are on Pay, link.",
    "You are on Pay, button.",
    "You are on Pay, field.",
    "You are on Pay, private field.",
    "You are on Pay, heading link.",
    "You are on Pay, heading button.",
  ]
}

// What the shopper hears a link with this label called.
fn heard_name(label: Str) -> Text {
  reader.listen_to(sentence([], item(:link, label))).destination.trim_suffix(", link")
}

test heard_name {
  "3 {"梨".repeat(40)}"         => "3 {"梨".repeat(26)}"
  "Add{"\t".repeat(90)}to cart" => "Add to cart"
  "\u{a0}"                      => "an unlabeled link"
  "\u{200b}"                    => "an unlabeled link"
}

type Script = latin | cyrillic | chinese | emoji
type Gap = space | no_break | wide | padding
data Word { script: Script, length: Length, gap_before: Gap }
type Length = Int where 1 <= it <= 50

table letter(script: Script) -> Str {
  :latin    => "a"
  :cyrillic => "я"
  :chinese  => "梨"
  :emoji    => "🍐"
}

fn spell(gap: Gap) -> Text {
  match gap {
    :space => " "
    :no_break => "\u{a0}"
    :wide => "\u{3000}"
    :padding => "\t ".repeat(50)
  }
}

test "a name is its label's words, or enough of their start to know it by" (
  first: Word,
  rest: List<Word>,
) {
  words = [first] + rest
  texts = words.map(word => letter(word.script).repeat(word.length))
  whole = texts.join(" ")
  heard =
    heard_name(List.filled_by(words.size, at => spell(words[at].gap_before) + texts[at]).join(""))
  if whole.size <= 80 {
    expect heard == whole
  } else {
    expect whole.starts_with(heard) and 60 <= heard.size <= 80

    // Only a long word is ever broken.
    expect whole[heard.size] == ' ' or texts[heard.count(" ")].size > 20
  }
}
