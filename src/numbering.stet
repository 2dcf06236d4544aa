// Which item is at each position of a page. Lines name an item by its number, which never changes,
// but keys go by its position in reading order, which an edit can shift.

pub type Numbering { pub readonly numbers: List<Size> = [], pub readonly used_count: Size = 0 }
  // No two items have the same number, and a new one's has never been used.
  claim every at, number in @numbers { number < @used_count and @numbers.find(number) == at }

pub fn Numbering.new() -> Numbering { Numbering {} }

pub fn Numbering.position(self, item: Size) -> Size? {
  claim result == @numbers.find(item)

  // There's no need to search unless an edit has shifted the item.
  if @numbers.get(item) == item { item } else { try @numbers.find(item) }
}

pub fn Numbering.has(self, item: Size) -> Bool { @position(item) is not none }

// Returns the new item's number.
pub fn Numbering.insert(edit self, at: Size) -> Size {
  require at <= @numbers.size
  claim result == old @used_count and @used_count == result + 1
  claim @numbers == (old @numbers)[..at] + [result] + (old @numbers)[at..]

  item = @used_count
  @used_count += 1
  @numbers.insert(at, item)
  item
}

pub fn Numbering.remove(edit self, at: Size) {
  require at < @numbers.size

  @numbers.remove(at)
}
