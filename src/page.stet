// The outline of a page: its items, in the order that they're read aloud.
import ./numbering { Numbering }
import ./phrase { Phrase }

pub const max_items = 10_000
pub const max_text_size = 1 << 20

// A heading that's also a link or a button has a kind of its own, since two jumps stop at it.
pub table Kind   | word: Str        | spoken: Str {
  text           | "text"           | "text"
  heading        | "heading"        | "heading"
  link           | "link"           | "link"
  button         | "button"         | "button"
  field          | "field"          | "field"
  private_field  | "private"        | "private field"
  heading_link   | "heading-link"   | "heading link"
  heading_button | "heading-button" | "heading button"
}

pub type Item {
  pub readonly kind: Kind,
  pub readonly label: Phrase,
  pub readonly value: Phrase,
  pub readonly has_been_private: Bool,
}
  claim if @kind is :private_field { @has_been_private }
  // What's in an item that has been private is never kept, so no code can pass it on.
  claim if @has_been_private { @kind is not :field and @value == "" }

// `is_typing` means that the screen reader passes keys to the page, where a letter would be typed.
pub data Focus { item: Size, is_typing: Bool = false }

pub type Page {
  pub readonly number: Int,
  pub readonly title: Phrase,
  pub readonly items: List<Item> = [],
  pub readonly numbering: Numbering = Numbering.new(),
  pub readonly text_size: Int = 0,
}
  claim @numbering.numbers.size == @items.size
  claim @text_size == @items.sum(item => item.label.size + item.value.size)

pub type Edit =
  | insert(before: Size?, kind: Kind, label: Phrase)  // `before` is none for the end
  | remove(item: Size)
  | relabel(item: Size, label: Phrase)
  | rekind(item: Size, kind: Kind)

pub type PageError = too_large | no_such_item | not_a_field

pub fn Page.new(number: Int, title: Phrase) -> Page { Page { number, title } }

pub fn Page.kinds(self) -> List<Kind> { @items.map(item => item.kind) }

pub fn Page.item(self, number: Size) -> read Item? {
  claim result == if @numbering.numbers.find(number) is some(at) { @items.get(at) } else { none }

  @items[try @numbering.position(number)]
}

fn Page.position(self, item: Size) -> Size fails PageError {
  @numbering.position(item) else fail PageError.no_such_item
}

pub fn Page.add(edit self, kind: Kind, label: Phrase) fails PageError {
  claim succeeds == (old self).allows(:insert(none, kind, label))
  claim if fails { identical(self, old self) }
  claim @number == old @number
  claim if succeeds { @kinds() == (old self).kinds() + [kind] }
  claim if succeeds {
    was = old @numbering
    @numbering.numbers == was.numbers + [was.used_count]
      and @numbering.used_count == was.used_count + 1
  }

  _ = @insert(none, kind, label)
}

// Whether the edit names an item that's there, and keeps the page within README.md's limits.
pub spec fn Page.allows(self, change: Edit) -> Bool {
  match change {
    :insert(before, _, label) => (before is not some(item) or @item(item) is not none)
      and @items.size < 10_000
      and @text_size + label.size <= 1 << 20
    :remove(item) | :rekind(item, _) => @item(item) is not none
    :relabel(item, label) =>
      @item(item) is some(found) and @text_size - found.label.size + label.size <= 1 << 20
  }
}

// Whether `now` is what a helper who has `was` makes of it, on being sent this edit of this item.
pub spec fn follows(was: Page, item: Size, change: Edit, now: Page) -> Bool {
  opaque
  numbers = was.numbering.numbers
  match change {
    :insert(before, kind, label) => {
      at = (if before is some(next) { numbers.find(next) } else { numbers.size }) else return false
      now.numbering.numbers == numbers[..at] + [item] + numbers[at..]
        and now.items.get(at) is some(added)
        and added.kind == kind
        and added.label == label
        and added.value == ""
        and added.has_been_private == (kind is :private_field)
        and now.items == was.items[..at] + [added] + was.items[at..]
    }
    :remove(named) => item == named
      and numbers.find(item) is some(at)
      and now.numbering.numbers == numbers.without(at)
      and now.items == was.items.without(at)
    :relabel(named, label) => item == named
      and numbers.find(item) is some(at)
      and now.numbering.numbers == numbers
      and now.items.get(at) is some(found)
      and found.kind == was.items[at].kind
      and found.label == label
      and found.value == was.items[at].value
      and found.has_been_private == was.items[at].has_been_private
      and now.items == was.items.with_item_at(at, found)
    :rekind(named, kind) => item == named
      and numbers.find(item) is some(at)
      and now.numbering.numbers == numbers
      and now.items.get(at) is some(found)
      and found.kind == kind
      and found.label == was.items[at].label
      and found.has_been_private == (was.items[at].has_been_private or kind is :private_field)
      and (if kind == was.items[at].kind {
        found.value == was.items[at].value
      } else {
        found.value == ""
      })
      and now.items == was.items.with_item_at(at, found)
  }
}

// An edit can't redirect a `point`. It makes just one number name something else, which is either
// the one that it names or one that has never been used.
pub spec fn keeps_numbers(was: Page, item: Size, change: Edit, now: Page) -> Bool {
  used_count = was.numbering.used_count
  (every other: Size { other == item or now.item(other) == was.item(other) }) and match change {
    :insert(_, _, _) => item == used_count and now.numbering.used_count == used_count + 1
    :remove(named) =>
      item == named and now.item(item) is none and now.numbering.used_count == used_count
    :relabel(named, _) => item == named
      and now.item(item)?.kind == was.item(item)?.kind
      and now.numbering.used_count == used_count
    :rekind(named, kind) =>
      item == named and now.item(item)?.kind == kind and now.numbering.used_count == used_count
  }
}

// Whether the edit would make a plain field of an item that has been private.
pub spec fn Page.would_expose(self, change: Edit) -> Bool {
  change is :rekind(item, :field) and @has_been_private(item)
}

// A page that unmasks a private field, as "Show password" does, hasn't made it any less secret.
pub fn Page.counted_as(self, change: Edit) -> Edit {
  // Every other edit is taken at its word.
  claim if @would_expose(change) {
    change is :rekind(item, _) and result == :rekind(item, :private_field)
  } else {
    result == change
  }

  if change is :rekind(item, :field) and @has_been_private(item) {
    return :rekind(item, :private_field)
  }

  change
}

// Returns the number of the item that was inserted, removed or changed.
pub fn Page.apply(edit self, change: Edit) -> Size fails PageError {
  proved require not @would_expose(change)
  claim succeeds == (old self).allows(change)
  claim @number == old @number and @title == old @title
  claim if fails { identical(self, old self) }
  claim if succeeds { follows(old self, result, change, self) }
  claim if succeeds { keeps_numbers(old self, result, change, self) }

  match change {
    :insert(before, kind, label) => @insert(before, kind, label)
    :remove(item) => {
      @remove(item)
      item
    }
    :relabel(item, label) => {
      @relabel(item, label)
      item
    }
    :rekind(item, kind) => {
      @rekind(item, kind)
      item
    }
  }
}

fn Page.insert(edit self, before: Size?, kind: Kind, label: Phrase) -> Size fails PageError {
  at = if before is some(item) { @position(item) } else { @items.size }
  if @items.size >= max_items or @text_size + label.size > max_text_size {
    fail PageError.too_large
  }

  @text_size += label.size
  @items.insert(at, Item { kind, label, value: "", has_been_private: kind is :private_field })
  @numbering.insert(at)
}

fn Page.remove(edit self, item: Size) fails PageError {
  at = @position(item)
  removed = @items.remove(at)
  @numbering.remove(at)
  @text_size -= removed.label.size + removed.value.size
}

fn Page.relabel(edit self, item: Size, label: Phrase) fails PageError {
  edit found = @items[@position(item)]
  text_size = @text_size - found.label.size + label.size
  if text_size > max_text_size { fail PageError.too_large }
  @text_size = text_size
  found.label = label
}

// Only a plain field has a value, so any change of kind leaves the item empty.
fn Page.rekind(edit self, item: Size, kind: Kind) fails PageError {
  proved require not @would_expose(:rekind(item, kind))

  edit found = @items[@position(item)]
  if found.kind == kind { return }
  @text_size -= found.value.size
  has_been_private = found.has_been_private or kind is :private_field
  found = Item { kind, label: found.label, value: "", has_been_private }
}

pub spec fn Page.is_private(self, item: Size) -> Bool {
  @numbering.numbers.find(item) is some(at) and @items[at].kind is :private_field
}

pub fn Page.has_been_private(self, item: Size) -> Bool { @item(item)?.has_been_private == true }

// Returns whether the value was kept.
pub fn Page.set_value(edit self, item: Size, value: Phrase) -> Bool fails PageError {
  // Not even the size of a private value leaves a trace.
  claim if (old self).is_private(item) { succeeds and not result and identical(self, old self) }

  edit field = @items[@position(item)]
  if field.kind is :private_field { return false }
  if field.kind is not :field { fail PageError.not_a_field }

  text_size = @text_size - field.value.size + value.size
  if text_size > max_text_size { fail PageError.too_large }
  @text_size = text_size
  field.value = value
  true
}
