// Finds the fewest keystrokes from the shopper's focus to an item.
import ./page { Focus, Kind }

// The only keys that a shopper is ever given. None of them presses or changes anything. Between
// routes of the same length, the search prefers the keys that come first here.
pub table Key      | word: Str   | spoken: Str {
  next_heading     | "h"         | "H"
  previous_heading | "shift+h"   | "Shift H"
  next_field       | "f"         | "F"
  previous_field   | "shift+f"   | "Shift F"
  next_link        | "k"         | "K"
  previous_link    | "shift+k"   | "Shift K"
  down             | "down"      | "Down Arrow"
  up               | "up"        | "Up Arrow"
  top              | "ctrl+home" | "Control Home"
  bottom           | "ctrl+end"  | "Control End"
  escape           | "escape"    | "Escape"
}

// A key, and where the focus is once it has been pressed.
pub data Step { key: Key, to: Focus }

// What the screen reader does. A jump with nothing ahead of it lands nowhere, so no route depends
// on whether jumps wrap around.
pub spec fn lands(kinds: [Kind], from: Focus, key: Key, to: Focus) -> Bool {
  (a, b) = (from.item, to.item)
  if a >= kinds.size or b >= kinds.size or to.is_typing { return false }
  if from.is_typing { return key is :escape and b == a }
  match key {
    :next_heading | :next_field | :next_link => a < b
      and is_sought(key, kinds[b])
      and every i in a + 1..b { not is_sought(key, kinds[i]) }
    :previous_heading | :previous_field | :previous_link => b < a
      and is_sought(key, kinds[b])
      and every i in b + 1..a { not is_sought(key, kinds[i]) }
    :down => b == a + 1
    :up => b == a - 1
    :top => b == 0
    :bottom => b == kinds.size - 1
    :escape => false
  }
}

spec fn is_sought(key: Key, kind: Kind) -> Bool {
  match key {
    :next_heading | :previous_heading => kind is :heading | :heading_link | :heading_button
    :next_field | :previous_field => kind is :field | :private_field | :button | :heading_button
    :next_link | :previous_link => kind is :link | :heading_link
    :down | :up | :top | :bottom | :escape => false
  }
}

// Pressing the steps' keys in turn, starting at `from`, ends on `target`.
pub spec fn leads(kinds: [Kind], from: Focus, steps: [Step], target: Int) -> Bool {
  if steps.is_empty() { return from.item == target }
  lands(kinds, from, steps[0].key, steps[0].to)
    and steps[steps.size - 1].to.item == target
    and every i in 1..steps.size { lands(kinds, steps[i - 1].to, steps[i].key, steps[i].to) }
}

pub fn find(kinds: [Kind], from: Focus, target: Size) -> List<Step> {
  require from.item < kinds.size, target < kinds.size
  claim leads(kinds, from, result, target)

  // No key is typed into a field: Escape comes first, and nothing goes back to typing.
  claim if from.is_typing and not result.is_empty() { result[0].key is :escape }
  claim every step in result { not step.to.is_typing }

  if from.item == target { return [] }
  arrivals = search(kinds, from.item)
  var steps = List<Step>(), at = target
  while at != from.item {
    invariant at < kinds.size and leads(kinds, Focus { item: at }, steps, target)

    arrival = arrivals[at] else panic("the arrow keys reach every item")
    steps.insert(0, Step { key: arrival.key, to: Focus { item: at } })
    at = arrival.from
  }

  if from.is_typing {
    steps.insert(0, Step { key: :escape, to: Focus { item: from.item } })
  }

  steps
}

// The last keystroke of a shortest route to an item.
data Arrival { from: Size, key: Key }

spec fn are_real(kinds: [Kind], arrivals: [Arrival?]) -> Bool {
  arrivals.size == kinds.size and every item in 0..kinds.size {
    if arrivals[item] is some(arrival) {
      lands(kinds, Focus { item: arrival.from }, arrival.key, Focus { item })
    }
  }
}

// A breadth-first search. It returns how each item other than `start` is reached.
fn search(kinds: [Kind], start: Size) -> List<Arrival?> {
  claim are_real(kinds, result)

  moves = Key.all.map(key => landings(kinds, key))
  var arrivals: List<Arrival?> = List.filled(kinds.size, none), queue = Deque<Size>()
  queue.push_back(start)
  while queue.pop_front() is some(from) {
    invariant are_real(kinds, arrivals)

    for index, key in Key.all {
      invariant are_real(kinds, arrivals)

      if moves[index][from] is some(to) and to != start and arrivals[to] is none {
        arrivals[to] = Arrival { from, key }
        queue.push_back(to)
      }
    }
  }

  arrivals
}

// Returns where the key goes from each item.
fn landings(kinds: [Kind], key: Key) -> List<Size?> {
  claim result.size == kinds.size
  claim every item in 0..kinds.size {
    if result[item] is some(to) { lands(kinds, Focus { item }, key, Focus { item: to }) }
  }

  match key {
    :next_heading | :next_field | :next_link | :down => next_stops(kinds, key)
    :previous_heading | :previous_field | :previous_link | :up => previous_stops(kinds, key)
    :top => List.filled(kinds.size, Size.of(0))
    :bottom => List.filled(kinds.size, Size.of(kinds.size - 1))
    :escape => List.filled(kinds.size, none)
  }
}

table stops_at(key: Key, kind: Kind) -> Bool {
  :down or :up                       | _                      => true
  :next_heading or :previous_heading | :heading or :heading_link or :heading_button => true
  :next_field or :previous_field     | :field or :private_field or :button or :heading_button => true
  :next_link or :previous_link       | :link or :heading_link => true
  _                                  | _                      => false
}

spec fn is_clear_between(kinds: [Kind], key: Key, low: Int, high: Int) -> Bool {
  every i in 0..kinds.size {
    if low < i < high { not stops_at(key, kinds[i]) }
  }
}

fn next_stops(kinds: [Kind], key: Key) -> List<Size?> {
  claim result.size == kinds.size
  claim every item in 0..kinds.size {
    if result[item] is some(to) {
      item < to < kinds.size and stops_at(key, kinds[to]) and is_clear_between(kinds, key, item, to)
    }
  }

  var stops: List<Size?> = List.filled(kinds.size, none), nearest: Size? = none
  for at in reverse 0..kinds.size {
    invariant if nearest is some(to) {
      at <= to < kinds.size
        and stops_at(key, kinds[to])
        and is_clear_between(kinds, key, at - 1, to)
    }

    stops[at] = nearest
    if stops_at(key, kinds[at]) { nearest = at }
  }

  stops
}

fn previous_stops(kinds: [Kind], key: Key) -> List<Size?> {
  claim result.size == kinds.size
  claim every item in 0..kinds.size {
    if result[item] is some(to) {
      to < item and stops_at(key, kinds[to]) and is_clear_between(kinds, key, to, item)
    }
  }

  var stops: List<Size?> = List.filled(kinds.size, none), nearest: Size? = none
  for at in 0..kinds.size {
    invariant if nearest is some(to) {
      to < at and stops_at(key, kinds[to]) and is_clear_between(kinds, key, to, at)
    }

    stops[at] = nearest
    if stops_at(key, kinds[at]) { nearest = at }
  }

  stops
}
