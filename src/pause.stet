// Directions and remarks wait while the shopper is in a private field, or somewhere that the relay
// can't see, since a helper who could time them would learn when each key was echoed.

pub type Pause =
  | off
  | holding
  | signaled  // It's holding, and the shopper has been sent `waiting`.
  | ready     // The shopper has asked to hear one thing, and it has yet to be let out.

// All that can change a pause. Neither an edit nor losing the page ends one, since the shopper may
// still be typing.
pub type Event =
  | place_reported      // The shopper sent `away` or `focus`, even one that's refused or ignored.
  | place_seen_safe     // That was an accepted `focus`, on an item that isn't private.
  | focus_made_private  // An edit made the focused item private.
  | ready_asked         // The shopper sent `ready`.
  | speech_let_out      // Directions or a remark went to the shopper, which uses up a `ready`.
  | helper_dismissed    // Neither a `ready` nor a signal carries over to the next helper.
  | first_remark_held   // No other is held, so any signal was for directions. This may be "Stop!".
  | signal_sent         // The shopper was sent `waiting`.

// The first row that matches applies.
table after(pause: Pause, event: Event) -> Pause {
  :off      | :place_reported or :focus_made_private => :holding
  :off      | _                                      => :off
  _         | :place_seen_safe                       => :off
  _         | :ready_asked                           => :ready
  _         | :speech_let_out or :helper_dismissed   => :holding
  :holding  | :signal_sent                           => :signaled
  :signaled | :first_remark_held                     => :holding
  _         | _                                      => pause
}

pub fn Pause.note(edit self, event: Event) { self = after(self, event) }

// Whether directions and remarks have to wait.
pub fn Pause.is_holding(self) -> Bool { self is :holding | :signaled }

// Whether the shopper has to be sent `waiting`, if anything is.
pub fn Pause.needs_signal(self) -> Bool { self is :holding }
