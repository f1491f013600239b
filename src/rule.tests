import ./rule_text

fn parsed(text: Str) -> Rule { rule_text.parse(text) else panic("a malformed rule") }

const oral_history = "all of (east, west, 2 of (ann, bob, cy))"

data FixedOffers { by_name: Map<Text, Int> }

FixedOffers is Offers {
  fn offer_of(self, name: Text) -> Int { @by_name.get(name) else 0 }
}

fn allowance_of(text: Str, offers: [(Text, Int)]) -> Int {
  parsed(text).allowance(FixedOffers { by_name: Map.of_pairs(offers) })
}

test "both archives and the second fastest transcriber set the pace" {
  transcribers: List<(Text, Int)> = [("ann", 10), ("bob", 70), ("cy", 40)]
  expect allowance_of(oral_history, transcribers + [("east", 90), ("west", 80)]) == 40
  expect allowance_of(oral_history, transcribers + [("east", 90), ("west", 5)]) == 5
  expect allowance_of(oral_history, transcribers + [("east", 90)]) == 0
}

test "readers that tie each count" {
  expect allowance_of("2 of (ann, bob, cy)", [("ann", 7), ("bob", 7)]) == 7
}

test "a reader that the rule doesn't name counts for nothing" {
  expect allowance_of("2 of (ann, bob)", [("ann", 7), ("dee", 9)]) == 0
}

test "a reader may count in several groups" {
  text = "any of (all of (ann, bob), all of (ann, cy))"
  expect allowance_of(text, [("ann", 8), ("bob", 3), ("cy", 9)]) == 8
}

fn needed(text: Str, ready: [Text]) -> Text? {
  rest = try parsed(text).still_needed(FixedOffers { by_name: Map.of(ready, name => (name, 1)) })
  rule_text.format(rest)
}

test "what's still needed leaves out the readers that are ready, and the groups that they satisfy" {
  expect needed(oral_history, []) == oral_history
  expect needed(oral_history, ["east", "ann"]) == "all of (west, any of (bob, cy))"
  expect needed(oral_history, ["east", "ann", "cy"]) == "west"
  expect needed(oral_history, ["east", "west"]) == "2 of (ann, bob, cy)"
  expect needed(oral_history, ["east", "west", "ann", "cy"]) is none
}

test "each name is listed once" {
  expect parsed("any of (all of (bob, ann), all of (bob, cy))").names() == ["bob", "ann", "cy"]
}
