// All that the shopper, the helper and the relay can say to each other. wire.stet spells it.
import ./guide { Directions, Update }
import ./page { Edit, Focus, Kind, Page }
import ./phrase { Phrase }
import ./remarks { Remark }
import ./speech { WordsPerMinute }

pub type FromShopper =
  | page(title: Phrase)
  | item(kind: Kind, label: Phrase)
  | value(item: Size, text: Phrase)
  | end
  | change(Edit)
  | focus(Focus)
  | away
  | rate(WordsPerMinute)
  | speaking
  | quiet
  | ready
  | repeat
  | cancel
  | dismiss

pub type FromHelper =
  | joined
  | say(Phrase)
  | point(page: Size, item: Size)
  | unpoint
  | garbled
  | left

// Both sides are sent these, so that the helper knows what the shopper has heard.
pub type Guidance = given(page: Int, directions: Directions, sentence: Text) | updated(Update)

pub type ToShopper =
  | helper_joined
  | helper_left
  | page_accepted(number: Int)
  | edited
  | guidance(Guidance)
  | remark(Remark)
  | waiting
  | refused(Refusal)

pub type ToHelper =
  | welcome
  | page(Page)
  | no_page
  | change(item: Size, change: Edit)
  | value(item: Size, text: Phrase)
  | focus(item: Size)
  | away
  | held(remark: Int)
  | delivered(remark: Int)
  | pointing(item: Size?)
  | guidance(Guidance)
  | refused(Refusal)

pub table Refusal  | word: Str {
  unknown_command  | "unknown-command"
  out_of_order     | "out-of-order"
  page_too_large   | "page-too-large"
  stale_page       | "stale-page"
  no_such_item     | "no-such-item"
  not_a_field      | "not-a-field"
  remark_too_long  | "remark-too-long"
  too_many_remarks | "too-many-remarks"
}
