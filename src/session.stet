// The rules of one shopper's session. The shopper's connection owns it, and nothing here waits.
import ./messages { FromHelper, FromShopper, ToHelper, ToShopper }

pub data Mail { to_shopper: List<ToShopper> = [], to_helper: List<ToHelper> = [] }

pub type Session { pub readonly has_helper: Bool = false, mail: Mail = Mail {} }

pub fn Session.new() -> Session { Session {} }

// Returns what there is to send since the last call.
pub fn Session.take_mail(edit self) -> Mail { replace(edit @mail, Mail {}) }

pub fn Session.hear_shopper(edit self, message: FromShopper) {
  match message {
    :dismiss => @lose_helper()
  }
}

pub fn Session.hear_helper(edit self, message: FromHelper) {
  match message {
    :joined => @welcome_helper()
    :garbled => @tell_helper(:refused(:unknown_command))
    :left => @lose_helper()
  }
}

fn Session.welcome_helper(edit self) {
  @has_helper = true
  @tell_shopper(:helper_joined)
  @tell_helper(:welcome)
}

fn Session.lose_helper(edit self) {
  if @has_helper { @tell_shopper(:helper_left) }
  @has_helper = false
  @mail.to_helper.clear()
}

fn Session.tell_shopper(edit self, take message: ToShopper) { @mail.to_shopper.push(message) }

fn Session.tell_helper(edit self, take message: ToHelper) {
  if @has_helper { @mail.to_helper.push(message) }
}
