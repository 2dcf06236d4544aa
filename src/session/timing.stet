// Rule 3 of NOTES.md, against timing. Each function takes two sessions that differ only in their
// speech through one step, by different clocks. Nothing calls them, since they're here to be
// proved.
part of session

// What comes of a shopper's line never depends on the speech.
pub fn shopper_line_hides_speech(
  take a: Session,
  speech: Speech,
  message: FromShopper,
  times: (MonotonicTime, MonotonicTime),
) -> ProofOnly<Bool> {
  claim result

  var b = Session { ..a, speech }
  a.hear_shopper(message, times.0)
  b.hear_shopper(message, times.1)

  // The claims of these calls don't give their mail exactly, so the proof has to read their code.
  prove if message is :item(_, _) { differ_only_in_speech(a, b) } by {
    unfold Session.hear_shopper
    unfold Session.obey_shopper
    unfold Session.add_item
  }

  prove if message is :change(_) { differ_only_in_speech(a, b) } by {
    unfold Session.hear_shopper
    unfold Session.obey_shopper
    unfold Session.edit_page
    unfold Page.counted_as
    unfold Page.apply
  }

  prove if message is :focus(_) { differ_only_in_speech(a, b) } by {
    unfold Session.hear_shopper
    unfold Session.obey_shopper
    unfold Session.move_to
    unfold Session.set_focus
    unfold Guide.move_to
  }

  prove if message is :page(_) { differ_only_in_speech(a, b) } by {
    unfold Session.hear_shopper
    unfold Session.obey_shopper
    unfold Session.begin_page
    unfold Session.change_view
    unfold Guide.change_page
  }

  prove if message is :value(_, _) { differ_only_in_speech(a, b) } by {
    unfold Session.hear_shopper
    unfold Session.obey_shopper
    unfold Session.set_value
    unfold Page.set_value
  }

  prove if message is :end { differ_only_in_speech(a, b) } by {
    unfold Session.hear_shopper
    unfold Session.obey_shopper
    unfold Session.show_page
    unfold Session.change_view
    unfold Guide.change_page
  }

  prove if message is :dismiss { differ_only_in_speech(a, b) } by {
    unfold Session.hear_shopper
    unfold Session.obey_shopper
    unfold Session.dismiss_helper
    unfold Session.point_at
    unfold Guide.point_at
  }

  prove identical(a.mail.to_shopper, b.mail.to_shopper) by { cases message }
  prove identical(a.mail.to_helper, b.mail.to_helper) by { cases message }
  proof_only(differ_only_in_speech(a, b))
}

// Nor does what comes of a helper's.
pub fn helper_line_hides_speech(
  take a: Session,
  speech: Speech,
  message: FromHelper,
) -> ProofOnly<Bool> {
  claim result

  var b = Session { ..a, speech }
  a.hear_helper(message)
  b.hear_helper(message)
  proof_only(differ_only_in_speech(a, b))
}

// Nor does what's then sent, in a pause with no unused `ready`.
pub fn sending_hides_speech(
  take a: Session,
  speech: Speech,
  times: (MonotonicTime, MonotonicTime),
) -> ProofOnly<Bool> {
  claim result

  spec is_on_private = a.guide.focus is some(focus) and a.is_private(focus.item)
  spec is_hidden = (is_on_private or a.pause is not :off) and a.pause is not :ready
  var b = Session { ..a, speech }
  a.speak(times.0)
  b.speak(times.1)
  (mail_a, mail_b) = (a.take_mail(), b.take_mail())
  proof_only(if is_hidden { identical(mail_a, mail_b) and differ_only_in_speech(a, b) })
}
