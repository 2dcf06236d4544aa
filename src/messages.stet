// All that the shopper, the helper and the relay can say to each other. wire.stet spells it.

pub type FromShopper = dismiss

pub type FromHelper = joined | garbled | left

pub type ToShopper = helper_joined | helper_left

pub type ToHelper = welcome | refused(Refusal)

pub table Refusal | word: Str {
  unknown_command | "unknown-command"
}
