// How each message is spelled as a line of text.
import ./messages { FromHelper, FromShopper, ToHelper, ToShopper }

pub type Greeting = shopper | helper(code: Text)

pub fn parse_greeting(line: Str) -> Greeting? {
  match line.words().list() {
    ["shopper"] => :shopper
    ["helper", code] => :helper(code)
    else => none
  }
}

pub fn parse_shopper(line: Str) -> FromShopper? {
  match line.words().list() {
    ["dismiss"] => :dismiss
    else => none
  }
}

pub fn parse_helper(_line: Str) -> FromHelper { :garbled }

pub fn for_shopper(message: ToShopper) -> Text {
  match message {
    :helper_joined => "joined\n"
    :helper_left => "left\n"
  }
}

pub fn for_helper(message: ToHelper) -> Text {
  match message {
    :welcome => "welcome\n"
    :refused(refusal) => "refused {refusal.word}\n"
  }
}
