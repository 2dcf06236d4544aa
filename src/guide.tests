import ./page { Page }

fn page_of(kinds: [Kind]) -> Page {
  var shop = Page.new(1, "Shop")
  for kind in kinds { shop.add(kind, "") }
  shop
}

// The shopper is at item 0, and has been told to press H twice.
fn guide_with_directions() -> Guide {
  var guide = Guide.new()
  shop = page_of([:text, :text, :heading, :field, :heading, :text, :text, :text])
  _ = guide.change_page(shop.kinds(), shop.numbering)
  _ = guide.move_to(Focus { item: 0 })
  _ = guide.point_at(4)
  expect guide.give().keys == [:next_heading, :next_heading]
  guide
}

test "directions advance as they're followed, and end on arrival" {
  var guide = guide_with_directions()
  expect guide.move_to(Focus { item: 0 }) is none
  expect guide.move_to(Focus { item: 2 }) is some(:advanced(rest)) and rest.keys.size == 1
  expect guide.move_to(Focus { item: 4 }) == :arrived(1)
  expect guide.move_to(Focus { item: 5 }) is none and not guide.is_due()
}

test "a wrong turn withdraws the directions, and new ones start from there" {
  var guide = guide_with_directions()
  focus =
    each(Focus { item: 1 }, Focus { item: 0, is_typing: true }, Focus { item: 2, is_typing: true })
  expect guide.move_to(focus) == :withdrawn(1, :moved)
  expect guide.give() is Directions { number: 2, from, target: 4, .. } and from == focus
}

test "no directions are due while the focus is off the page" {
  var guide = guide_with_directions()
  expect guide.move_to(none) == :withdrawn(1, :moved) and not guide.is_due()
  expect guide.move_to(Focus { item: 7 }) is none and guide.is_due()
}

test "a page change withdraws the directions and the pointer, even if it looks the same" {
  var guide = guide_with_directions()
  expect guide.change_page(copy guide.kinds, copy guide.numbering) == :withdrawn(1, :page_changed)
  expect guide.move_to(Focus { item: 0 }) is none and not guide.is_due()
}

test "only pointing somewhere else withdraws the directions" {
  var guide = guide_with_directions()
  expect guide.point_at(4) is none
  expect guide.point_at(0) == :withdrawn(1, :repointed)
  expect guide.give().keys.is_empty() and not guide.is_due()
}
