test "a page holds its limit of items, and no more" {
  var page = Page.new(1, "Shop")
  for _ in 0..10_000 { page.add(:link, "Pears") }
  expect page.add(:link, "Plums") fails :too_large
}

test "labels and values share one limit, and a replaced value frees its room" {
  var page = Page.new(1, "Shop")
  page.add(:field, "")
  page.add(:private_field, "x".repeat((1 << 20) - 4))
  expect page.set_value(0, "pear") and page.set_value(0, "plum")
  expect page.set_value(0, "pears") fails :too_large
  expect page.add(:text, "x") fails :too_large
  expect not page.set_value(1, "a long secret")
  expect page.items.map(item => item.value) == ["plum", ""]
}

test "a new label takes the old one's room, and leaves the value" {
  var page = Page.new(1, "Shop")
  page.add(:field, "Name")
  page.add(:text, "x".repeat((1 << 20) - 7))
  expect page.set_value(0, "Ann")
  page.relabel(0, "Town")
  expect page.relabel(0, "Email") fails :too_large
  expect page.relabel(2, "Email") fails :no_such_item
  expect page.items[0].label == "Town" and page.items[0].value == "Ann"
}

test "items keep their numbers when another is put before them" {
  var page = Page.new(1, "Shop")
  page.add(:field, "Name")
  page.add(:private_field, "PIN")
  expect page.insert(0, :private_field, "Card") == 2
  expect page.insert(1, :field, "Town") == 3
  expect page.numbering.numbers == [2, 0, 3, 1]
  expect List.filled_by(4, item => page.set_value(item, "{item}")) == [true, false, false, true]
  expect page.items.map(item => item.label + item.value) == ["Card", "Name0", "Town3", "PIN"]
  expect page.insert(4, :text, "") fails :no_such_item
}

test "a removed item frees the room of its label and value, but not its number" {
  var page = Page.new(1, "Shop")
  page.add(:text, "x".repeat((1 << 20) - 7))
  page.add(:field, "Name")
  expect page.set_value(1, "Ann")
  page.remove(1)
  expect page.remove(1) fails :no_such_item
  expect page.insert(1, :text, "Too long") fails :no_such_item
  expect page.insert(none, :text, "Too long") fails :too_large
  expect page.insert(none, :text, "Just so") == 2
}

test "a field keeps its value, and the room for it, only while its kind stays the same" {
  var page = Page.new(1, "Shop")
  page.add(:field, "Name")
  expect page.set_value(0, "Ann")
  kind = each(Kind.all)
  page.rekind(0, kind)
  value = if kind is :field { "Ann" } else { "" }
  has_been_private = kind is :private_field
  expect page.items == [Item { kind, label: "Name", value, has_been_private }]
  expect page.text_size == 4 + value.size
  last_kind = if has_been_private { Kind.private_field } else { Kind.field }
  page.rekind(0, last_kind)
  expect page.items == [Item { kind: last_kind, label: "Name", value, has_been_private }]
  expect page.rekind(1, kind) fails :no_such_item
}
