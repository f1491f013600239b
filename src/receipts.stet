// What a deposit's named readers have been handed and have stored, and so how much of it is safe.
// It's kept by name, and outlasts their connections. Bytes are handed to a name when its connection
// collects them, which is before they're written.
import ./rule { Offers, Rule, met_by_all_or_none, met_by_more }

data Account {
  handed: Size,  // where the name's furthest DATA ended
  stored: Size,  // its highest receipt
}

pub type Receipts {
  pub readonly safe: Size = 0,
  pub readonly are_closed: Bool = false,  // whether the publisher has left, so that none can matter
  accounts: Map<Text, Account> = Map(),
}
  claim every method except [close] { @are_closed == old @are_closed }
  // A receipt covers only bytes that its name was handed, or that are safe already.
  claim every name: Text { @stored_by(name) <= max(@safe, @handed_to(name)) }

// Whether the receipts of some satisfying group have all reached this offset.
pub spec fn Receipts.have_reached(self, rule: Rule, offset: Int) -> Bool {
  rule.is_met(name => offset <= @stored_by(name))
}

// The same, of a group whose readers were also all handed bytes that far.
pub spec fn Receipts.vouch_for(self, rule: Rule, offset: Int) -> Bool {
  rule.is_met(name => offset <= @stored_by(name) and offset <= @handed_to(name))
}

// Whether the safe offset is the highest that they've reached.
pub spec fn Receipts.are_counted(self, rule: Rule) -> Bool {
  @have_reached(rule, @safe) and not @have_reached(rule, @safe + 1)
}

pub fn Receipts.new() -> Receipts { Receipts {} }

pub fn Receipts.handed_to(self, name: Str) -> Size { @accounts.get(name)?.handed else 0 }

pub fn Receipts.stored_by(self, name: Str) -> Size { @accounts.get(name)?.stored else 0 }

// Every byte before this is either safe or has been handed to this name. A reader that started any
// later could give a receipt that covers bytes which nobody has.
pub fn Receipts.furthest_start(self, name: Str) -> Size { max(@safe, @handed_to(name)) }

// A name offers the bytes past the safe offset that its receipt covers. So a rule's allowance is
// how far the safe offset can grow, and what it still needs is who is keeping that from growing.
pub Receipts is Offers {
  fn offer_of(self, name: Text) -> Int { @stored_by(name) - @safe }
}

pub fn Receipts.note_handed(edit self, name: Str, end: Size) {
  claim @safe == old @safe and every each: Text { @stored_by(each) == (old self).stored_by(each) }
  claim every each: Text {
    @handed_to(each)
      == max((old self).handed_to(each), if each == name and not @are_closed { end } else { 0 })
  }

  claim every rule: Rule { not (old self).are_counted(rule) or @are_counted(rule) } by {
    reached_by_more(rule, old self, @safe, self, @safe)
  }

  if @are_closed or end <= @handed_to(name) { return }
  @accounts[name] = Account { handed: end, stored: @stored_by(name) }
}

pub fn Receipts.add(edit self, rule: Rule, name: Str, offset: Size) {
  proved require @are_closed or (@are_counted(rule) and offset <= @furthest_start(name))
  claim @are_closed or @are_counted(rule)
  claim every each: Text { @handed_to(each) == (old self).handed_to(each) }
  claim every each: Text {
    @stored_by(each)
      == max((old self).stored_by(each), if each == name and not @are_closed { offset } else { 0 })
  }

  claim @safe == old @safe or (old @safe < @safe <= offset and @vouch_for(rule, @safe))

  if @are_closed or offset <= @stored_by(name) { return }
  spec before = self
  @accounts[name] = Account { handed: @handed_to(name), stored: offset }
  growth = rule.allowance(self)

  spec given = self
  spec reached = @safe + growth
  proof offers_are_receipts(given, rule, reached)
  proof offers_are_receipts(given, rule, reached + 1)
  if growth <= 0 { return }

  // Only this receipt is new, so the safe offset can't have passed it.
  prove reached <= offset by {
    if reached > offset { reached_by_more(rule, given, reached, before, @safe + 1) }
  }

  @safe += growth
  proof unsafe_receipts_vouch(rule, reached, given, self)
}

// With a long rule, the accounts are large. They fit in the memory that's kept for the publisher's
// connection, and so mustn't outlast it.
pub fn Receipts.close(edit self) {
  claim @are_closed and @safe == old @safe and @accounts.is_empty()

  @accounts = Map()
  @are_closed = true
}

// ## Lemmas

pub proof fn reached_by_more(rule: Rule, fewer: Receipts, offset: Int, more: Receipts, other: Int) {
  require every name: Text {
    fewer.stored_by(name) < offset or other <= more.stored_by(name)
  }

  claim not fewer.have_reached(rule, offset) or more.have_reached(rule, other)

  met_by_more(rule, name => offset <= fewer.stored_by(name), name => other <= more.stored_by(name))
}

proof fn unsafe_receipts_vouch(rule: Rule, offset: Int, given: Receipts, counted: Receipts) {
  require given.safe < offset, given.have_reached(rule, offset)
  require identical(given.accounts, counted.accounts)
  claim counted.vouch_for(rule, offset)

  met_by_more(
    rule,
    name => offset <= given.stored_by(name),
    name => offset <= counted.stored_by(name) and offset <= counted.handed_to(name),
  )
}

pub proof fn offers_are_receipts(receipts: Receipts, rule: Rule, offset: Int) {
  claim rule.can_take(offset - receipts.safe, receipts) == receipts.have_reached(rule, offset)

  met_by_more(
    rule,
    name => offset - receipts.safe <= receipts.offer_of(name),
    name => offset <= receipts.stored_by(name),
  )
  met_by_more(
    rule,
    name => offset <= receipts.stored_by(name),
    name => offset - receipts.safe <= receipts.offer_of(name),
  )
}

pub proof fn nothing_is_safe_at_first(receipts: Receipts, rule: Rule) {
  require receipts.safe == 0, every name: Text { receipts.stored_by(name) == 0 }
  claim receipts.are_counted(rule)

  met_by_all_or_none(rule, name => receipts.safe <= receipts.stored_by(name), true)
  met_by_all_or_none(rule, name => receipts.safe + 1 <= receipts.stored_by(name), false)
}
