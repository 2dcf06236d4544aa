// The rules of one shopper's session. The shopper's connection owns it, and nothing here waits.
import ./messages { FromHelper, FromShopper, Refusal, ToHelper, ToShopper }
import ./page { Focus, Kind, Page, PageError }
import ./phrase { Phrase }

pub data Mail { to_shopper: List<ToShopper> = [], to_helper: List<ToHelper> = [] }

// A page is `dropped` once a line about it has been refused, since the relay's copy may then differ
// from the real one, and keys worked out from it could land anywhere.
type View = blank | loading(Page) | shown(Page) | dropped

pub type Session {
  has_helper: Bool = false,
  view: View = :blank,
  pages_begun: Int = 0,
  focus: Focus? = none,
  mail: Mail = Mail {},
}

pub fn Session.new() -> Session { Session {} }

// Returns what there is to send since the last call.
pub fn Session.take_mail(edit self) -> Mail { replace(edit @mail, Mail {}) }

pub fn Session.hear_shopper(edit self, message: FromShopper) {
  // Reporting what's in a private field changes nothing, and sends nothing to anyone.
  claim if message is :value(item, _) and (old self).is_private(item) { identical(self, old self) }

  @obey_shopper(message) catch e {
    @drop_page(match e {
      Refusal(refusal) => refusal
      PageError(error) => refusal_for(error)
    })
  }
}

spec fn Session.is_private(self, item: Int) -> Bool {
  match @view {
    :loading(page) | :shown(page) => page.is_private(item)
    :blank | :dropped => false
  }
}

table refusal_for(error: PageError) -> Refusal {
  :too_large    => :page_too_large
  :no_such_item => :no_such_item
  :not_a_field  => :not_a_field
}

fn Session.obey_shopper(edit self, message: FromShopper) {
  match message {
    :page(title) => @begin_page(title)
    :item(kind, label) => @add_item(kind, label)
    :value(item, text) => @set_value(item, text)
    :end => @show_page()
    :focus(focus) => @move_to(focus)
    :away => @set_focus(none)
    :dismiss => @lose_helper()
  }
}

fn Session.begin_page(edit self, title: Phrase) {
  @pages_begun += 1
  @leave_page(:loading(Page.new(@pages_begun, title)))
}

fn Session.add_item(edit self, kind: Kind, label: Phrase) {
  if edit @view is :loading(page) { page.add(kind, label) } else { fail Refusal.out_of_order }
}

fn Session.set_value(edit self, item: Size, text: Phrase) {
  match edit @view {
    :loading(page) => _ = page.set_value(item, text)
    :shown(page) => if page.set_value(item, text) { @tell_helper(:value(item, text)) }
    :blank | :dropped => fail Refusal.out_of_order
  }
}

fn Session.show_page(edit self) {
  :loading(page) = copy @view else fail Refusal.out_of_order
  @tell_shopper(:page_accepted(page.number))
  @tell_helper(:page(page))
  @view = :shown(page)
}

// Only the first refusal is sent, since the rest of a long outline may already be on its way.
fn Session.drop_page(edit self, refusal: Refusal) {
  if @view is :dropped { return }
  @tell_shopper(:refused(refusal))
  @leave_page(:dropped)
}

fn Session.leave_page(edit self, take next: View) {
  if @view is :shown(_) { @tell_helper(:no_page) }
  @focus = none
  @view = next
}

fn Session.move_to(edit self, focus: Focus) {
  :shown(page) = @view else fail Refusal.out_of_order
  if focus.item >= page.items.size { fail Refusal.no_such_item }
  @set_focus(focus)
}

fn Session.set_focus(edit self, focus: Focus?) {
  if focus?.item != @focus?.item {
    @tell_helper(if focus is some(now) { :focus(now.item) } else { :away })
  }

  @focus = focus
}

pub fn Session.hear_helper(edit self, message: FromHelper) {
  // Nothing that a helper sends changes the page or moves the focus.
  claim identical(@view, old @view) and @focus == old @focus

  match message {
    :joined => @welcome_helper()
    :garbled => @tell_helper(:refused(:unknown_command))
    :left => @lose_helper()
  }
}

fn Session.welcome_helper(edit self) {
  @has_helper = true
  @tell_shopper(:helper_joined)
  @tell_helper(:welcome)
  if @view is :shown(page) { @tell_helper(:page(page)) }
  if @focus is some(focus) { @tell_helper(:focus(focus.item)) }
}

fn Session.lose_helper(edit self) {
  if @has_helper { @tell_shopper(:helper_left) }
  @has_helper = false
  @mail.to_helper.clear()
}

fn Session.tell_shopper(edit self, take message: ToShopper) { @mail.to_shopper.push(message) }

fn Session.tell_helper(edit self, take message: ToHelper) {
  if @has_helper { @mail.to_helper.push(message) }
}
