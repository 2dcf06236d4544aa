// The outline of a page: its items, in the order that they're read aloud.
import ./numbering { Numbering }
import ./phrase { Phrase }

pub const max_items = 10_000
pub const max_text_size = 1 << 20

// A heading that's also a link or a button has a kind of its own, since two jumps stop at it.
pub table Kind   | word: Str        | spoken: Str {
  text           | "text"           | "text"
  heading        | "heading"        | "heading"
  link           | "link"           | "link"
  button         | "button"         | "button"
  field          | "field"          | "field"
  private_field  | "private"        | "private field"
  heading_link   | "heading-link"   | "heading link"
  heading_button | "heading-button" | "heading button"
}

pub type Item { pub readonly kind: Kind, pub readonly label: Phrase, pub readonly value: Phrase }
  // What's in a private field is never kept, so no code can pass it on.
  claim if @kind is :private_field { @value == "" }

// `is_typing` means that the screen reader passes keys to the page, where a letter would be typed.
pub data Focus { item: Size, is_typing: Bool = false }

pub type Page {
  pub readonly number: Int,
  pub readonly title: Phrase,
  pub readonly items: List<Item> = [],
  pub readonly numbering: Numbering = Numbering.new(),
  pub readonly text_size: Int = 0,
}
  claim @numbering.numbers.size == @items.size
  claim @text_size == @items.sum(item => item.label.size + item.value.size)

pub type PageError = too_large | no_such_item | not_a_field

pub fn Page.new(number: Int, title: Phrase) -> Page { Page { number, title } }

pub fn Page.kinds(self) -> List<Kind> { @items.map(item => item.kind) }

pub fn Page.item(self, number: Size) -> read Item? { @items[try @numbering.position(number)] }

fn Page.position(self, item: Size) -> Size fails PageError {
  @numbering.position(item) else fail PageError.no_such_item
}

pub fn Page.add(edit self, kind: Kind, label: Phrase) fails PageError {
  _ = @insert(none, kind, label)
}

// `before` is none to put it last. Returns the new item's number.
pub fn Page.insert(edit self, before: Size?, kind: Kind, label: Phrase) -> Size fails PageError {
  at = if before is some(item) { @position(item) } else { @items.size }
  if @items.size >= max_items or @text_size + label.size > max_text_size {
    fail PageError.too_large
  }

  @text_size += label.size
  @items.insert(at, Item { kind, label, value: "" })
  @numbering.insert(at)
}

pub fn Page.remove(edit self, item: Size) fails PageError {
  at = @position(item)
  removed = @items.remove(at)
  @numbering.remove(at)
  @text_size -= removed.label.size + removed.value.size
}

pub fn Page.relabel(edit self, item: Size, label: Phrase) fails PageError {
  edit found = @items[@position(item)]
  text_size = @text_size - found.label.size + label.size
  if text_size > max_text_size { fail PageError.too_large }
  @text_size = text_size
  found.label = label
}

pub fn Page.is_private(self, item: Size) -> Bool { @item(item)?.kind == :private_field }

// Returns whether the value was kept.
pub fn Page.set_value(edit self, item: Size, value: Phrase) -> Bool fails PageError {
  // Not even the size of a private value leaves a trace.
  claim if (old self).is_private(item) { succeeds and not result and identical(self, old self) }

  edit field = @items[@position(item)]
  if field.kind is :private_field { return false }
  if field.kind is not :field { fail PageError.not_a_field }

  text_size = @text_size - field.value.size + value.size
  if text_size > max_text_size { fail PageError.too_large }
  @text_size = text_size
  field.value = value
  true
}
