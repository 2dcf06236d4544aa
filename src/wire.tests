import ./remarks

test parse_shopper {
  "focus 3 typing"            => :focus(Focus { item: 3, is_typing: true })
  "rate 10"                   => :rate(10)
  "rate 2000"                 => :rate(2000)
  "item private"              => :item(:private_field, "")
  "insert end private"        => :change(:insert(none, :private_field, ""))
  "insert 0 link end"         => :change(:insert(0, :link, "end"))
  "rekind 5 heading-link"     => :change(:rekind(5, :heading_link))

  // Guessing at these could type a key into a field, or show the helper a secret.
  "focus 3 Typing"            => none
  "focus 3 typing now"        => none
  "item Private Card number"  => none
  "item password Card number" => none
  "insert last link Help"     => none
  "insert 0 Private PIN"      => none
  "insert 0"                  => none
  "remove 1 2"                => none
  "relabel end Help"          => none
  "rekind 5 Private"          => none
  "rekind 5 field private"    => none
  "rekind end text"           => none
}

// Otherwise the end of the session could tell the helper something about a private value.
test "a value is read, whatever is in it" (text: Text, count: u8) {
  expect parse_shopper("value 5 {text.repeat(count)}") is some(:value(5, _))
}

test "a remark is what the helper wrote, apart from unsafe characters" (text: Text) {
  written = "Non, c'est «à droite» 右 {text}."
  :say(said) = parse_helper("say {written}") else panic("the remark wasn't read")
  expect said.char_list()
    == written.char_list().map(c => if c.is_unsafe_to_print() { ' ' } else { c })
  expect for_shopper(:remark(remarks.Remark { number: 1, text: said })) == "remark {said}\n"
}
