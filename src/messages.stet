// All that the shopper, the helper and the relay can say to each other. wire.stet spells it.
import ./page { Focus, Kind, Page }
import ./phrase { Phrase }

pub type FromShopper =
  | page(title: Phrase)
  | item(kind: Kind, label: Phrase)
  | value(item: Size, text: Phrase)
  | end
  | focus(Focus)
  | away
  | dismiss

pub type FromHelper = joined | garbled | left

pub type ToShopper = helper_joined | helper_left | page_accepted(number: Int) | refused(Refusal)

pub type ToHelper =
  | welcome
  | page(Page)
  | no_page
  | value(item: Size, text: Phrase)
  | focus(item: Size)
  | away
  | refused(Refusal)

pub table Refusal | word: Str {
  unknown_command | "unknown-command"
  out_of_order    | "out-of-order"
  page_too_large  | "page-too-large"
  no_such_item    | "no-such-item"
  not_a_field     | "not-a-field"
}
