import ./reader

fn keys_to(kinds: [Kind], from: Focus, target: Size) -> Text {
  find(kinds, from, target).map(key => key.word).join(" ")
}

const shop: List<Kind> = [
  :text,
  :link,
  :link,
  :link,
  :heading,
  :text,
  :text,
  :heading_link,
  :text,
  :text,
  :button,
  :text,
  :link,
  :text,
  :text,
  :text,
  :text,
]

expect keys_to(shop, Focus { item: 0 }, 7) == "h h"
expect keys_to(shop, Focus { item: 0 }, 3) == "k k k"  // and not "h up"
expect keys_to(shop, Focus { item: 0 }, 9) == "f up"
expect keys_to(shop, Focus { item: 0 }, 15) == "ctrl+end up"
expect keys_to(shop, Focus { item: 12 }, 7) == "shift+h"
expect keys_to(shop, Focus { item: 10, is_typing: true }, 12) == "escape k"
expect keys_to(shop, Focus { item: 10, is_typing: true }, 10) == ""

test "every route lands on its target, and no route is cheaper" (generated: List<Kind>) {
  kinds = generated.first_items(16)
  words = kinds.map(kind => "{kind.word}")
  for from in 0..kinds.size {
    lowest_costs = reader.lowest_costs(words, from)
    for target in 0..kinds.size {
      keys = find(kinds, Focus { item: from }, target)
      var at: Int = from
      for key in keys {
        at = reader.press(words, at, key.word) else panic("nowhere to go")
      }

      expect at == target
      expect keys.size + 4 * keys.chunks_by(key => key).size == lowest_costs[target]
    }
  }
}

test "the largest page is crossed even if it has nothing to jump to" {
  expect find(List.filled(10_000, Kind.text), Focus { item: 0 }, 5000).size == 5000
}

test "a key lands where the model screen reader takes it" (kinds: List<Kind>) {
  words = kinds.map(kind => "{kind.word}")
  for item in 0..kinds.size {
    for key in Key.all.filter(key => key is not :escape) {
      expect press(kinds, Focus { item }, key)?.item == reader.press(words, item, key.word)
    }
  }
}
