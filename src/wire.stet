// How each message is spelled as a line of text.
import ./guide { Directions }
import ./messages { FromHelper, FromShopper, Guidance, ToHelper, ToShopper }
import ./page { Edit, Focus, Kind, Page }
import ./phrase
import ./route { Key }
import ./speech { WordsPerMinute }
import ./wording

pub type Greeting = shopper | helper(code: Text)

pub fn parse_greeting(line: Str) -> Greeting? {
  match line.words().list() {
    ["shopper"] => :shopper
    ["helper", code] => :helper(code)
    else => none
  }
}

pub fn parse_shopper(line: Str) -> FromShopper? {
  match split_word(line) {
    ("page", title) => :page(phrase.of(title))
    ("item", rest) => {
      (word, label) = split_word(rest)
      :item(try parse_kind(word), phrase.of(label))
    }
    ("value", rest) => {
      (item, text) = split_word(rest)
      :value(try parse_number(item), phrase.of(text))
    }
    ("end", "") => :end
    ("insert", rest) => :change(try parse_insert(rest))
    ("remove", item) => :change(:remove(try parse_number(item)))
    ("relabel", rest) => {
      (item, label) = split_word(rest)
      :change(:relabel(try parse_number(item), phrase.of(label)))
    }
    ("rekind", rest) => {
      (item, word) = split_word(rest)
      :change(:rekind(try parse_number(item), try parse_kind(word)))
    }
    ("focus", rest) => :focus(try parse_focus(rest))
    ("away", "") => :away
    ("rate", rate) => :rate(try WordsPerMinute.of(try parse_number(rate)))
    ("speaking", "") => :speaking
    ("quiet", "") => :quiet
    ("ready", "") => :ready
    ("repeat", "") => :repeat
    ("cancel", "") => :cancel
    ("dismiss", "") => :dismiss
    else => none
  }
}

fn parse_insert(text: Str) -> Edit? {
  (place, rest) = split_word(text)
  (word, label) = split_word(rest)
  before: Size? = if place == "end" { none } else { try parse_number(place) }
  :insert(before, try parse_kind(word), phrase.of(label))
}

fn parse_kind(word: Str) -> Kind? { Kind.all.first_where(kind => kind.word == word) }

fn parse_focus(text: Str) -> Focus? {
  match split_word(text) {
    (item, "") => Focus { item: try parse_number(item) }
    (item, "typing") => Focus { item: try parse_number(item), is_typing: true }
    else => none
  }
}

pub fn parse_helper(line: Str) -> FromHelper {
  match split_word(line) {
    ("say", rest) => {
      text = phrase.of(rest)
      if text.is_empty() { :garbled } else { :say(text) }
    }
    ("point", rest) => parse_point(rest) else :garbled
    ("unpoint", "") => :unpoint
    else => :garbled
  }
}

fn parse_point(text: Str) -> FromHelper? {
  (page, item) = split_word(text)
  :point(try parse_number(page), try parse_number(item))
}

// Returns the first word, and all that follows it.
fn split_word(text: Str) -> (Str, Str) {
  (word, rest) = text.trim().cut(' ')
  (word, (rest else "").trim())
}

fn parse_number(text: Str) -> Size? { Size.of(try text.parse_digits(10)) }

pub fn for_shopper(message: ToShopper) -> Text {
  match message {
    :helper_joined => "joined\n"
    :helper_left => "left\n"
    :page_accepted(number) => "page {number}\n"
    :edited => "edited\n"
    :remark(remark) => "remark {remark.text}\n"
    :waiting => "waiting\n"
    :guidance(guidance) => guidance_line(guidance)
    :refused(refusal) => "refused {refusal.word}\n"
  }
}

pub fn for_helper(message: ToHelper) -> Text {
  match message {
    :welcome => "welcome\n"
    :page(page) => outline(page)
    :no_page => "no-page\n"
    :change(item, change) => edit_line(item, change)
    :value(item, text) => line_with("value {item}", text)
    :focus(item) => "focus {item}\n"
    :away => "away\n"
    :held(remark) => "held {remark}\n"
    :delivered(remark) => "delivered {remark}\n"
    :pointing(some(item)) => "pointing {item}\n"
    :pointing(none) => "not-pointing\n"
    :guidance(guidance) => guidance_line(guidance)
    :refused(refusal) => "refused {refusal.word}\n"
  }
}

fn edit_line(item: Size, change: Edit) -> Text {
  match change {
    :insert(some(before), kind, label) => line_with("insert {item} {before} {kind.word}", label)
    :insert(none, kind, label) => line_with("insert {item} end {kind.word}", label)
    :remove(_) => "remove {item}\n"
    :relabel(_, label) => line_with("relabel {item}", label)
    :rekind(_, kind) => "rekind {item} {kind.word}\n"
  }
}

fn guidance_line(guidance: Guidance) -> Text {
  match guidance {
    :given(page, directions, sentence) => {
      Directions { number, from, target, keys } = directions
      "directions {number} {page} {from.item} {target} {key_list(keys)} {sentence}\n"
    }
    :updated(:advanced(rest)) => "progress {rest.number} {rest.from.item} {key_list(rest.keys)}\n"
    :updated(:arrived(number)) => "arrived {number}\n"
    :updated(:withdrawn(number, reason)) => "withdrawn {number} {reason.word}\n"
  }
}

fn key_list(keys: [Key]) -> Text {
  if keys.is_empty() { return "-" }
  wording.runs(keys)
    .map(run => if run.count == 1 { "{run.key.word}" } else { "{run.key.word}*{run.count}" })
    .join(",")
}

fn outline(page: Page) -> Text {
  var lines = line_with("page {page.number}", page.title)
  for at, item in page.items {
    number = page.numbering.numbers[at]
    lines.add(line_with("item {number} {item.kind.word}", item.label))
    if item.value != "" { lines.add(line_with("value {number}", item.value)) }
  }

  lines + "end\n"
}

fn line_with(start: Str, text: Str) -> Text {
  if text.is_empty() { "{start}\n" } else { "{start} {text}\n" }
}
