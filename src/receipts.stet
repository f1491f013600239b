// What a deposit's named readers have been sent and have stored, and so how much of it is safe.
// It's kept by name, and outlasts their connections.
import ./rule { Offers, Rule }

pub type Receipts {
  pub readonly safe: Size = 0,
  sent: Map<Text, Size> = Map(),    // where each name's furthest DATA ended
  stored: Map<Text, Size> = Map(),  // each name's highest receipt
}

pub fn Receipts.new() -> Receipts { Receipts {} }

pub fn Receipts.sent_to(self, name: Text) -> Size { @sent.get(name) else 0 }

pub fn Receipts.stored_by(self, name: Text) -> Size { @stored.get(name) else 0 }

// Every byte before this is either safe or has been sent to this name. A reader that started any
// later could give a receipt that covers bytes which nobody has.
pub fn Receipts.furthest_start(self, name: Text) -> Size { max(@safe, @sent_to(name)) }

// A name offers the bytes past the safe offset that its receipt covers. So a rule's allowance is
// how far the safe offset can grow, and what it still needs is who is keeping that from growing.
pub Receipts is Offers {
  fn offer_of(self, name: Text) -> Int { @stored_by(name) - @safe }
}

pub fn Receipts.note_sent(edit self, name: Text, end: Size) {
  if end > @sent_to(name) { @sent[name] = end }
}

pub fn Receipts.add(edit self, rule: Rule, name: Text, offset: Size) {
  if offset <= @stored_by(name) { return }
  @stored[name] = offset
  growth = rule.allowance(self)
  if growth > 0 { @safe += growth }
}
