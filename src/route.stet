// Finds a short way from the shopper's focus to an item. Here an item is known by its position in
// reading order, and not by its number.
import ./page { Focus, Kind }

// "H 9 times" is easier to follow by ear than "H, then F, then H twice, then K". So a route costs 1
// for each press, and this much more for each key that has to be named.
const key_change_cost = 4

// The only keys that a shopper is ever given. None of them presses or changes anything.
pub table Key      | word: Str   | spoken: Str {
  next_heading     | "h"         | "H"
  previous_heading | "shift+h"   | "Shift H"
  next_field       | "f"         | "F"
  previous_field   | "shift+f"   | "Shift F"
  next_link        | "k"         | "K"
  previous_link    | "shift+k"   | "Shift K"
  down             | "down"      | "Down Arrow"
  up               | "up"        | "Up Arrow"
  top              | "ctrl+home" | "Control Home"
  bottom           | "ctrl+end"  | "Control End"
  escape           | "escape"    | "Escape"
}

// What the screen reader does. A jump with nothing ahead of it lands nowhere, so no route depends
// on whether jumps wrap around.
pub spec fn lands(kinds: [Kind], from: Focus, key: Key, to: Focus) -> Bool {
  (a, b) = (from.item, to.item)
  if a >= kinds.size or b >= kinds.size or to.is_typing { return false }
  if from.is_typing { return key is :escape and b == a }
  match key {
    :next_heading | :next_field | :next_link => a < b
      and is_sought(key, kinds[b])
      and every i in a + 1..b { not is_sought(key, kinds[i]) }
    :previous_heading | :previous_field | :previous_link => b < a
      and is_sought(key, kinds[b])
      and every i in b + 1..a { not is_sought(key, kinds[i]) }
    :down => b == a + 1
    :up => b == a - 1
    :top => b == 0
    :bottom => b == kinds.size - 1
    :escape => false
  }
}

spec fn is_sought(key: Key, kind: Kind) -> Bool {
  match key {
    :next_heading | :previous_heading => kind is :heading | :heading_link | :heading_button
    :next_field | :previous_field => kind is :field | :private_field | :button | :heading_button
    :next_link | :previous_link => kind is :link | :heading_link
    :down | :up | :top | :bottom | :escape => false
  }
}

// Pressing the keys in turn, starting at `from`, ends on `target`.
pub spec fn leads(kinds: [Kind], from: Focus, keys: [Key], target: Int) -> Bool {
  if keys.is_empty() { return from.item == target }
  any to: Focus {
    lands(kinds, from, keys[0], to) and leads(kinds, to, keys[1..], target)
  }
}

// Returns none if the key lands nowhere.
pub fn press(kinds: [Kind], from: Focus, key: Key) -> Focus? {
  require from.item < kinds.size
  claim every to: Focus { (result == to) == lands(kinds, from, key, to) }

  at = from.item
  if from.is_typing {
    return if key is :escape { Focus { item: at } } else { none }
  }

  item = match key {
    :next_heading | :next_field | :next_link | :down =>
      at + 1 + try kinds[at + 1..].find_where(kind => stops_at(key, kind))
    :previous_heading | :previous_field | :previous_link | :up =>
      try kinds[..at].find_last_where(kind => stops_at(key, kind))
    :top => 0
    :bottom => kinds.size - 1
    :escape => return none
  }

  Focus { item }
}

pub fn reaches(kinds: [Kind], from: Focus, keys: [Key], target: Size) -> Bool {
  require from.item < kinds.size
  claim result == leads(kinds, from, keys, target)

  var at = from
  for done, key in keys {
    invariant leads(kinds, at, keys[done..], target) == leads(kinds, from, keys, target)

    at = press(kinds, at, key) else return false
  }

  at.item == target
}

pub fn find(kinds: [Kind], from: Focus, target: Size) -> List<Key> {
  require from.item < kinds.size, target < kinds.size
  claim leads(kinds, from, result, target)

  // No key is typed into a field: Escape comes first, and by `lands` nothing goes back to typing.
  claim if from.is_typing and not result.is_empty() { result[0] is :escape }

  if from.item == target { return [] }
  trails = search(kinds, from.item, target)
  var keys = List<Key>(), at = trails.size - 1
  while trails[at].last is some(last) {
    invariant 0 <= at < trails.size and leads(kinds, Focus { item: trails[at].item }, keys, target)

    keys.insert(0, last.key)
    at = last.before
  }

  if from.is_typing { keys.insert(0, :escape) }
  keys
}

// A way to reach `item`: the trail at index `before`, and then one more key. The trail that has no
// keys is at the start.
data Trail { item: Size, last: Press? }
data Press { before: Size, key: Key }

spec fn are_real(kinds: [Kind], start: Int, trails: [Trail]) -> Bool {
  every trail in trails {
    if trail.last is some(last) {
      last.before < trails.size
        and lands(kinds, Focus { item: trails[last.before].item }, last.key, Focus {
          item: trail.item,
        })
    } else {
      trail.item == start
    }
  }
}

// Dijkstra's search, over each item paired with the key that reached it. The last trail that it
// returns is a cheapest one to the target.
fn search(kinds: [Kind], start: Size, target: Size) -> List<Trail> {
  claim are_real(kinds, start, result) and result.last()?.item == target

  moves = Key.all.map(key => landings(kinds, key))
  var lowest_costs = Key.all.map(_ => List.filled(kinds.size, Int.max_value()))
  var is_reached = List.filled(kinds.size, false)
  var trails: List<Trail> = [Trail { item: start, last: none }], waiting = Heap<(Int, Size)>()
  waiting.push((0, 0), (a, b) => a < b)
  loop {
    invariant are_real(kinds, start, trails)

    (cost, index) = waiting.pop((a, b) => a < b) else panic("the arrow keys reach every item")
    trail = trails[index]
    if trail.item == target {
      trails.push(trail)
      return trails
    }

    // A change of key is cheapest from the first trail to reach an item, so later ones only go on.
    may_change_key = not replace(edit is_reached[trail.item], true)
    for row, key in Key.all {
      is_change = trail.last?.key != key
      if is_change and not may_change_key { continue }
      to = moves[row][trail.item] else continue
      next_cost = cost + 1 + if is_change { key_change_cost } else { 0 }
      if next_cost >= lowest_costs[row][to] { continue }
      lowest_costs[row][to] = next_cost
      waiting.push((next_cost, trails.size), (a, b) => a < b)
      trails.push(Trail { item: to, last: Press { before: index, key } })
    }
  }
}

// Returns where the key goes from each item.
fn landings(kinds: [Kind], key: Key) -> List<Size?> {
  claim result.size == kinds.size
  claim every item in 0..kinds.size {
    if result[item] is some(to) { lands(kinds, Focus { item }, key, Focus { item: to }) }
  }

  match key {
    :next_heading | :next_field | :next_link | :down => next_stops(kinds, key)
    :previous_heading | :previous_field | :previous_link | :up => previous_stops(kinds, key)
    :top => List.filled(kinds.size, Size.of(0))
    :bottom => List.filled(kinds.size, Size.of(kinds.size - 1))
    :escape => List.filled(kinds.size, none)
  }
}

table stops_at(key: Key, kind: Kind) -> Bool {
  :down or :up                       | _                      => true
  :next_heading or :previous_heading | :heading or :heading_link or :heading_button => true
  :next_field or :previous_field     | :field or :private_field or :button or :heading_button => true
  :next_link or :previous_link       | :link or :heading_link => true
  _                                  | _                      => false
}

spec fn is_clear_between(kinds: [Kind], key: Key, low: Int, high: Int) -> Bool {
  every i in 0..kinds.size {
    if low < i < high { not stops_at(key, kinds[i]) }
  }
}

fn next_stops(kinds: [Kind], key: Key) -> List<Size?> {
  claim result.size == kinds.size
  claim every item in 0..kinds.size {
    if result[item] is some(to) {
      item < to < kinds.size and stops_at(key, kinds[to]) and is_clear_between(kinds, key, item, to)
    }
  }

  var stops: List<Size?> = List.filled(kinds.size, none), nearest: Size? = none
  for at in reverse 0..kinds.size {
    invariant if nearest is some(to) {
      at <= to < kinds.size
        and stops_at(key, kinds[to])
        and is_clear_between(kinds, key, at - 1, to)
    }

    stops[at] = nearest
    if stops_at(key, kinds[at]) { nearest = at }
  }

  stops
}

fn previous_stops(kinds: [Kind], key: Key) -> List<Size?> {
  claim result.size == kinds.size
  claim every item in 0..kinds.size {
    if result[item] is some(to) {
      to < item and stops_at(key, kinds[to]) and is_clear_between(kinds, key, to, item)
    }
  }

  var stops: List<Size?> = List.filled(kinds.size, none), nearest: Size? = none
  for at in 0..kinds.size {
    stops[at] = nearest
    if stops_at(key, kinds[at]) { nearest = at }
  }

  stops
}
