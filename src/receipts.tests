import ./rule_text

// The safe offset after each of these receipts.
fn safe_offsets(text: Str, given: [(Text, Size)]) -> List<Size> {
  rule = rule_text.parse(text) else panic("a malformed rule")
  var receipts = Receipts()
  given.map(((name, offset)) => {
    receipts.note_handed(name, offset)
    receipts.add(rule, name, offset)
    receipts.safe
  })
}

test "the safe offset is the highest that all of some satisfying group have reached" {
  given: List<(Text, Size)> = [("east", 9), ("ann", 7), ("bob", 3), ("cy", 12), ("bob", 12)]
  expect safe_offsets("all of (east, 2 of (ann, bob, cy))", given) == [0, 0, 3, 7, 9]
}

test "a name's receipt is its highest" {
  given: List<(Text, Size)> = [("east", 8), ("east", 2), ("west", 5), ("west", 0), ("west", 8)]
  expect safe_offsets("all of (east, west)", given) == [0, 0, 5, 5, 8]
}

test "a name may start from what it was handed, or from what others have made safe" {
  var receipts = Receipts()
  receipts.note_handed("east", 8)
  receipts.note_handed("east", 5)
  expect receipts.furthest_start("east") == 8 and receipts.furthest_start("west") == 0
  receipts.add(:reader("east"), "east", 6)
  expect receipts.furthest_start("east") == 8 and receipts.furthest_start("west") == 6
}
