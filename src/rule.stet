// A publisher's rule about which readers must keep up.

pub type Rule = reader(Text) | group(Group)

// A group is satisfied when at least `need` of its parts are.
pub data Group { need: Int, parts: List<Rule> } where 1 <= need <= parts.size

// What a rule means: whether the readers that `is_in` picks out satisfy it.
pub spec fn Rule.is_met(self, is_in: fn(Text) -> Bool) -> Bool {
  match self {
    :reader(name) => is_in(name)
    :group(group) => group.parts.count(part => part.is_met(is_in)) >= group.need
  }
}

// The most bytes that every reader of some satisfying group can take, if each can take its `offer`.
pub fn Rule.allowance(self, offer: fn(Text) -> Int) -> Int {
  claim every size: Int { (size <= result) == @is_met(name => size <= offer(name)) }

  match self {
    :reader(name) => offer(name)
    :group(group) => {
      var allowances = List<Int>()
      for at, part in group.parts {
        invariant allowances.size == at
        invariant every i in 0..at {
          every size: Int {
            (size <= allowances[i]) == group.parts[i].is_met(name => size <= offer(name))
          }
        }

        allowances.push(part.allowance(offer))
      }

      prove every size: Int {
        allowances.count(each => size <= each)
          == group.parts.count(part => part.is_met(name => size <= offer(name)))
      } by {
        counts_match(
          allowances,
          each => size <= each,
          group.parts,
          part => part.is_met(name => size <= offer(name)),
        )
      }

      nth_largest(allowances, group.need)
    }
  }
}

fn nth_largest(numbers: [Int], n: Int) -> Int {
  proved require 1 <= n <= numbers.size
  claim every floor: Int {
    (floor <= result) == (numbers.count(each => floor <= each) >= n)
  }

  rising = numbers.sorted()
  at = numbers.size - n
  prove every floor: Int {
    (floor <= rising[at]) == (numbers.count(each => floor <= each) >= n)
  } by {
    permutation_filter(rising, numbers, each => floor <= each)
    count_in_sorted(rising, at, floor)
  }

  rising[at]
}

proof fn count_in_sorted(rising: [Int], at: Int, floor: Int) {
  require 0 <= at < rising.size, rising.is_sorted()
  claim (floor <= rising[at]) == (rising.count(each => floor <= each) >= rising.size - at)

  count_join(rising[..at], rising[at..], each => floor <= each)
  count_join(rising[..at + 1], rising[at + 1..], each => floor <= each)
}

proof fn counts_match<A: Exact, B: Exact>(xs: [A], f: fn(A) -> Bool, ys: [B], g: fn(B) -> Bool) {
  require xs.size == ys.size, every i in 0..xs.size { f(xs[i]) == g(ys[i]) }
  claim xs.count(f) == ys.count(g)

  if xs.size > 0 { counts_match(xs[..xs.size - 1], f, ys[..ys.size - 1], g) }
}
