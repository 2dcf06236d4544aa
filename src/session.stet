// The rules of one shopper's session. The shopper's connection owns it, and nothing here waits.
//
// This file has the state and the mail. For each event, the connection calls `hear_shopper` or
// `hear_helper`, then `speak`, and then `take_mail`. A claim's "Rule N" is that rule of NOTES.md.
part session/shopper, session/helper, session/speaking, session/specs, session/timing

import ./guide { Guide, Update }
import ./messages { FromHelper, FromShopper, Guidance, Refusal, ToHelper, ToShopper }
import ./numbering { Numbering }
import ./page { Edit, Focus, Item, Kind, Page, PageError, follows, keeps_numbers }
import ./pause { Pause }
import ./phrase { Phrase }
import ./remarks { Remarks }
import ./speech { Speech }
import ./wording

pub data Mail { to_shopper: List<ToShopper> = [], to_helper: List<ToHelper> = [] }

// A page is `dropped` once a line about it has been refused, since the relay's copy may then differ
// from the real one, and keys worked out from it could land anywhere.
type View = blank | loading(Page) | shown(Page) | dropped

pub type Session {
  has_helper: Bool = false,
  view: View = :blank,
  pages_begun: Int = 0,
  guide: Guide = Guide.new(),
  speech: Speech = Speech.new(),
  remarks: Remarks = Remarks.new(),
  were_directions_last: Bool = false,
  pause: Pause = :off,
  mail: Mail = Mail {},
}
  // Rule 1: routes are worked out on the page that the shopper last sent, and on no other.
  claim if @view is :shown(page) {
    @guide.kinds == page.kinds() and @guide.numbering == page.numbering
  } else {
    @guide.kinds.is_empty()
  }
  // Rule 3: there's a pause whenever the focus is on a private field, however that came about.
  claim if @guide.focus is some(focus) and @view is :shown(page) and page.is_private(focus.item) {
    @pause is not :off
  }
  // Rule 5: nothing is addressed to a helper who has gone, or kept for one who has yet to come.
  claim @has_helper or @mail.to_helper.is_empty()
  // What's queued for the shopper stays queued, in order, until it's taken to be sent.
  claim every method except [take_mail] { is_start(old @mail.to_shopper, @mail.to_shopper) }

pub fn Session.new() -> Session { Session {} }

// Returns what there is to send since the last call.
pub fn Session.take_mail(edit self) -> Mail {
  // A pause never holds something back without the shopper having been told, once.
  spec must_signal = old @pause is :holding and (old self).has_waiting()
  claim identical(result.to_helper, old @mail.to_helper)
  claim if must_signal {
    identical(result.to_shopper, old @mail.to_shopper + [:waiting])
      and identical(self, Session { ..old self, mail: Mail {}, pause: :signaled })
  } else {
    identical(result, old @mail) and identical(self, Session { ..old self, mail: Mail {} })
  }

  // The signal is added here so that it follows an event's other lines, whatever the event was.
  if @pause.needs_signal() and @has_something_to_say() {
    @pause.note(:signal_sent)
    @tell_shopper(:waiting)
  }

  replace(edit @mail, Mail {})
}

pub fn Session.has_directions(self) -> Bool { @guide.standing is not none }

fn Session.announce(edit self, update: Update?) {
  if update is some(news) { @tell_both(:updated(news)) }
}

fn Session.tell_both(edit self, guidance: Guidance) {
  @tell_shopper(:guidance(guidance))
  @tell_helper(:guidance(guidance))
}

fn Session.tell_shopper(edit self, take message: ToShopper) { @mail.to_shopper.push(message) }

fn Session.tell_helper(edit self, take message: ToHelper) {
  if @has_helper { @mail.to_helper.push(message) }
}
