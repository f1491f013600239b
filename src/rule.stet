// A publisher's rule about which readers must keep up.

pub type Rule = reader(Text) | group(Group)

// A group is satisfied when at least `need` of its parts are.
pub data Group { need: Int, parts: List<Rule> } where 1 <= need <= parts.size

pub spec fn Rule.mentions(self, name: Text) -> Bool {
  match self {
    :reader(named) => named == name
    :group(group) => any part in group.parts { part.mentions(name) }
  }
}

// The names that the rule mentions, in the order of their first mention.
pub fn Rule.names(self) -> List<Text> {
  claim every name: Text { result.has(name) == @mentions(name) }

  match self {
    :reader(name) => [name]
    :group(group) => {
      var names = Set<Text>()
      for at, part in group.parts {
        invariant every name: Text {
          names.has(name) == any i in 0..at { group.parts[i].mentions(name) }
        }

        names.extend(part.names())
      }

      names.keys()
    }
  }
}

// What a rule means: whether the readers that `is_in` picks out satisfy it.
pub spec fn Rule.is_met(self, is_in: fn(Text) -> Bool) -> Bool {
  match self {
    :reader(name) => is_in(name)
    :group(group) => group.parts.count(part => part.is_met(is_in)) >= group.need
  }
}

// Whether the rule can't do without this reader, even if everyone else is ready.
pub spec fn Rule.needs(self, name: Text) -> Bool { not @is_met(other => other != name) }

// How many bytes the reader of each name can take now.
pub trait Offers { offer_of(self, name: Text) -> Int }

// Whether the readers that each offer to take at least `size` bytes satisfy the rule.
pub spec fn Rule.can_take<O: Offers>(self, size: Int, offers: O) -> Bool {
  @is_met(name => size <= offers.offer_of(name))
}

// The most bytes that every reader of some satisfying group can take.
pub fn Rule.allowance<O: Offers>(self, offers: O) -> Int {
  claim every size: Int { (size <= result) == @can_take(size, offers) }

  match self {
    :reader(name) => offers.offer_of(name)
    :group(group) => {
      var allowances = List<Int>()
      for at, part in group.parts {
        invariant allowances.size == at
        invariant every i in 0..at {
          every size: Int {
            (size <= allowances[i]) == group.parts[i].can_take(size, offers)
          }
        }

        allowances.push(part.allowance(offers))
      }

      nth_largest(allowances, group.need)
    }
  }
}

fn nth_largest(numbers: [Int], n: Int) -> Int {
  proved require 1 <= n <= numbers.size
  claim every floor: Int {
    (floor <= result) == (numbers.count(each => floor <= each) >= n)
  }

  rising = numbers.sorted()
  at = numbers.size - n
  prove every floor: Int {
    (floor <= rising[at]) == (numbers.count(each => floor <= each) >= n)
  } by {
    count_in_sorted(rising, at, floor)
  }

  rising[at]
}

// ## Who is holding things up

spec fn Rule.is_met_by(self, readers: Set<Text>) -> Bool { @is_met(name => readers.has(name)) }

// Whether the rule would be satisfied if `others` were ready too.
spec fn Rule.is_met_with<O: Offers>(self, offers: O, others: Set<Text>) -> Bool {
  @is_met(name => 1 <= offers.offer_of(name) or others.has(name))
}

spec fn Rule.names_nobody_ready<O: Offers>(self, offers: O) -> Bool {
  match self {
    :reader(name) => offers.offer_of(name) < 1
    :group(group) => group.parts.count(part => part.names_nobody_ready(offers)) == group.parts.size
  }
}

// What's left of the rule once the readers that can take a byte are counted, or none if they
// satisfy it.
pub fn Rule.still_needed<O: Offers>(self, offers: O) -> Rule? {
  claim (result is none) == @can_take(1, offers)
  claim if result is some(rest) { rest.names_nobody_ready(offers) }

  // The groups that satisfy the answer are exactly those that would get the stream moving.
  claim every others: Set<Text> {
    @is_met_with(offers, others) == (result is not some(rest) or rest.is_met_by(others))
  }

  match self {
    :reader(name) => if offers.offer_of(name) >= 1 { none } else { self }
    :group(group) => {
      var unmet = List<Rule>(), met = 0
      for at, part in group.parts {
        invariant met + unmet.size == at
        invariant met == group.parts[..at].count(each => each.can_take(1, offers))
        invariant unmet.count(each => each.names_nobody_ready(offers)) == unmet.size
        invariant every others: Set<Text> {
          group.parts[..at].count(each => each.is_met_with(offers, others))
            == met + unmet.count(each => each.is_met_by(others))
        }

        if part.still_needed(offers) is some(rest) { unmet.push(rest) } else { met += 1 }
      }

      if met >= group.need { return none }
      if unmet is [only] { only } else { :group(Group { need: group.need - met, parts: unmet }) }
    }
  }
}

// ## Lemmas

pub proof fn met_by_takers<O: Offers>(rule: Rule, size: Int, offers: O, is_in: fn(Text) -> Bool) {
  require every name: Text { offers.offer_of(name) < size or is_in(name) }
  claim if rule.can_take(size, offers) { rule.is_met(is_in) }

  met_by_more(rule, name => size <= offers.offer_of(name), is_in)
}

pub proof fn taken_by_more<O: Offers>(
  rule: Rule,
  size: Int,
  offers: O,
  other_size: Int,
  other_offers: O,
) {
  require every name: Text {
    offers.offer_of(name) < size or other_size <= other_offers.offer_of(name)
  }

  claim if rule.can_take(size, offers) { rule.can_take(other_size, other_offers) }

  met_by_more(
    rule,
    name => size <= offers.offer_of(name),
    name => other_size <= other_offers.offer_of(name),
  )
}

pub proof fn taken_by_the_needed<O: Offers>(rule: Rule, size: Int, offers: O, name: Text) {
  claim if rule.can_take(size, offers) and rule.needs(name) { size <= offers.offer_of(name) }

  if offers.offer_of(name) < size { met_by_takers(rule, size, offers, other => other != name) }
}

// A group that satisfies a rule still does once more readers have joined it.
pub proof fn met_by_more(rule: Rule, some_in: fn(Text) -> Bool, more_in: fn(Text) -> Bool) {
  require every name: Text { not some_in(name) or more_in(name) }
  claim if rule.is_met(some_in) { rule.is_met(more_in) }

  if rule is :group(group) {
    prove every part in group.parts { not part.is_met(some_in) or part.is_met(more_in) } by {
      met_by_more(part, some_in, more_in)
    }
  }
}

// No rule is satisfied by nobody, and every rule is by everybody.
pub proof fn met_by_all_or_none(rule: Rule, is_in: fn(Text) -> Bool, are_all_in: Bool) {
  require every name: Text { is_in(name) == are_all_in }
  claim rule.is_met(is_in) == are_all_in

  if rule is :group(group) {
    prove every part in group.parts { part.is_met(is_in) == are_all_in } by {
      met_by_all_or_none(part, is_in, are_all_in)
    }
  }
}

proof fn count_in_sorted(rising: [Int], at: Int, floor: Int) {
  require 0 <= at < rising.size, rising.is_sorted()
  claim (floor <= rising[at]) == (rising.count(each => floor <= each) >= rising.size - at)
}
