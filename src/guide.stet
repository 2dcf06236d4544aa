// Keeps the shopper's directions true as the focus, the pointer and the page change.
import ./numbering { Numbering }
import ./page { Focus, Kind }
import ./route { Key, leads }

// `from` and `keys` advance as the shopper follows them.
pub data Directions { number: Int, from: Focus, target: Size, keys: List<Key> }

pub table Reason | word: Str {
  moved          | "moved"
  page_changed   | "page-changed"
  gone           | "gone"
  repointed      | "repointed"
  canceled       | "canceled"
  repeated       | "repeated"
}

// What the shopper has to be told at once about the directions that they hold.
pub type Update =
  | advanced(Directions)
  | arrived(number: Int)
  | withdrawn(number: Int, reason: Reason)

// What the helper is pointing at.
pub data Pointer {
  item: Size,
  last_given: Int? = none,  // the number of its last directions, even if they've been withdrawn
}

pub type Guide {
  pub readonly kinds: List<Kind> = [],
  pub readonly numbering: Numbering = Numbering.new(),
  pub readonly focus: Focus? = none,
  pub readonly pointer: Pointer? = none,
  pub readonly standing: Directions? = none,  // given, and not yet finished or withdrawn
  given_count: Int = 0,
}
  claim @numbering.numbers.size == @kinds.size
  claim if @focus is some(focus) { @numbering.has(focus.item) }
  claim if @target() is some(target) { @numbering.has(target) }
  // Directions that stand lead from the reported focus to the item pointed at, on the present page.
  claim if @standing is some(directions) {
    @focus == directions.from
      and @target() == directions.target
      and directions.from.item != directions.target
      and are_good(directions, @kinds, @numbering)
      and @last_given() == directions.number
  }
  // A pointer that has had directions doesn't outlast the shopper's reaching it, so they can't be
  // sent there again.
  claim if @last_given() is not none { @target() is some(target) and @focus?.item != target }
  // Its directions are remembered for just as long as it lasts.
  claim every method except [give] {
    @last_given() == if @target() == (old self).target() { (old self).last_given() } else { none }
  }

// Both ends are on this page, and the keys lead from one to the other.
pub spec fn are_good(directions: Directions, kinds: [Kind], numbering: Numbering) -> Bool {
  opaque
  numbering.position(directions.from.item) is some(start)
    and numbering.position(directions.target) is some(end)
    and leads(kinds, Focus { ..directions.from, item: start }, directions.keys, end)
}

// Someone who held `before`, and is told `update`, holds `after`. So directions never change or
// lapse without the shopper being told.
pub spec fn is_told(before: Directions?, update: Update?, after: Directions?) -> Bool {
  match update {
    none => after == before
    some(:advanced(rest)) => before?.number == rest.number and after == rest
    some(:arrived(number) | :withdrawn(number, _)) => before?.number == number and after is none
  }
}

pub fn Guide.new() -> Guide { Guide {} }

pub fn Guide.target(self) -> Size? { @pointer?.item }

pub spec fn Guide.last_given(self) -> Int? { @pointer?.last_given }

// A new page numbers its items afresh, so neither the focus nor the pointer carries over.
pub fn Guide.change_page(edit self, take kinds: List<Kind>, take numbering: Numbering) -> Update? {
  require numbering.numbers.size == kinds.size
  claim is_told(old @standing, result, @standing)
  claim @kinds == old kinds and @numbering == old numbering
  claim @standing is none and @focus is none and @target() is none

  update = @withdraw(:page_changed)
  @focus = none
  @pointer = none
  @kinds = kinds
  @numbering = numbering
  update
}

// Takes the page as it is after an edit. The focus and the pointer last as long as their items.
pub fn Guide.edit_page(edit self, take kinds: List<Kind>, take numbering: Numbering) -> Update? {
  require numbering.numbers.size == kinds.size
  claim is_told(old @standing, result, @standing)
  claim @kinds == old kinds and @numbering == old numbering
  claim @focus
    == if old @focus is some(focus) and @numbering.has(focus.item) { old @focus } else { none }
  claim @target()
    == if (old self).target() is some(target) and @numbering.has(target) {
      (old self).target()
    } else {
      none
    }

  // Directions stand just if their keys would still get there.
  claim result == match old @standing {
    some(held) if @target() is none => :withdrawn(held.number, :gone)
    some(held) if not are_good(held, @kinds, @numbering) => :withdrawn(held.number, :page_changed)
    else => none
  }

  standing = @standing.take()
  @kinds = kinds
  @numbering = numbering
  if @focus is some(focus) and not @numbering.has(focus.item) { @focus = none }
  if @pointer is some(pointer) and not @numbering.has(pointer.item) { @pointer = none }

  directions = try standing
  if @pointer is none { return :withdrawn(directions.number, :gone) }
  if @focus is none or not @still_lead(directions) {
    return :withdrawn(directions.number, :page_changed)
  }

  @standing = directions
  none
}

fn Guide.still_lead(self, directions: Directions) -> Bool {
  route.reaches(@kinds, @locate(directions.from), directions.keys, @position(directions.target))
}

// `focus` is none when it has left the page.
pub fn Guide.move_to(edit self, focus: Focus?) -> Update? {
  proved require focus is not some(place) or @numbering.has(place.item)
  claim is_told(old @standing, result, @standing)
    or (result is some(:arrived(_)) and old @standing is none and @standing is none)
  claim @focus == focus

  // The pointer stays until the shopper has had directions and gets there, so wrong turns are
  // corrected.
  claim if (old self).last_given() is some(number) and focus?.item == (old self).target() {
    result == :arrived(number) and @target() is none
  } else {
    result is not some(:arrived(_)) and @target() == (old self).target()
  }

  if focus == @focus { return none }
  standing = @standing.take()
  @focus = focus
  if @pointer is some(pointer)
      and focus?.item == pointer.item
      and pointer.last_given is some(number) {
    @pointer = none
    return :arrived(number)
  }

  directions = try standing
  if @landing(directions.from, directions.keys[0]) is not some(next) or focus != next {
    return :withdrawn(directions.number, :moved)
  }

  rest = Directions { ..directions, from: next, keys: copy directions.keys[1..] }
  @standing = rest
  :advanced(rest)
}

// Where the key takes the focus on the present page.
fn Guide.landing(self, from: Focus, key: Key) -> Focus? {
  to = try route.press(@kinds, @locate(from), key)
  Focus { ..to, item: @numbering.numbers[to.item] }
}

fn Guide.position(self, item: Size) -> Size {
  @numbering.position(item) else panic("the focus and the pointer are on the page")
}

// The same focus by position, as route.stet takes it.
fn Guide.locate(self, focus: Focus) -> Focus { Focus { ..focus, item: @position(focus.item) } }

// `target` is none to stop pointing.
pub fn Guide.point_at(edit self, target: Size?) -> Update? {
  proved require target is not some(item) or @numbering.has(item)
  claim is_told(old @standing, result, @standing)
  claim @target() == target

  if target == @target() { return none }
  update = @withdraw(if target is none { :canceled } else { :repointed })
  @pointer = target.map(item => Pointer { item })
  update
}

// The pointer stays, so new directions become due.
pub fn Guide.withdraw(edit self, reason: Reason) -> Update? {
  claim is_told(old @standing, result, @standing) and @standing is none

  :withdrawn((try @standing.take()).number, reason)
}

pub fn Guide.is_due(self) -> Bool {
  @focus is not none and @pointer is not none and @standing is none
}

// Directions are worked out only as they're spoken, so they can't go stale while they wait. They
// have no keys if the shopper is there already, and then they don't stand.
pub fn Guide.give(edit self) -> Directions {
  require @is_due()
  claim result.from == @focus and result.target == (old self).target()
  claim are_good(result, @kinds, @numbering)
  claim if result.keys.is_empty() { @standing is none } else { @standing == result }
  claim @last_given() == if @target() is none { none } else { result.number }

  from = @focus else panic("directions are due only with a focus")
  target = @target() else panic("directions are due only with a target")
  @given_count += 1
  directions = Directions {
    number: @given_count,
    from,
    target,
    keys: route.find(@kinds, @locate(from), @position(target)),
  }

  if from.item == target {
    @pointer = none
  } else {
    @standing = directions
    @pointer = Pointer { item: target, last_given: directions.number }
  }

  directions
}
