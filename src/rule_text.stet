// Rules as they're written in the protocol, such as `all of (archive, 2 of (ann, bob, cy))`.
import scan
import ./name { is_name }
import ./rule { Group, Rule }

const max_nesting = 32

data Malformed {}

pub fn parse(text: Str) -> Rule? {
  var input = scan.new(text)
  parsed = parse_rule(edit input) catch _ { return none }
  if input.skip_to_token() is none { parsed } else { none }
}

fn parse_rule(edit input: scan.Scanner) -> Rule {
  max_depth max_nesting + 1  // The innermost name takes a level too.

  word = input.eat_word(name.characters)
  if not input.eat_keyword("of", name.characters) {
    if not is_name(word) { fail Malformed {} }
    return :reader(word)
  }

  input.expect_token("(")
  var parts = List<Rule>()
  loop {
    part = parse_rule(edit input)

    // Otherwise one reader could pass for two.
    if parts.has(part) { fail Malformed {} }
    parts.push(part)
    if not input.eat_token(",") { break }
  }

  input.expect_token(")")
  need: Int = match word {
    "all" => parts.size
    "any" => 1
    else => word.parse_digits(10) else fail Malformed {}
  }

  if not 1 <= need <= parts.size { fail Malformed {} }
  :group(Group { need, parts })
}

pub fn format(shown: Rule) -> Text {
  match shown {
    :reader(reader) => reader
    :group(group) => "{quantity(group)} of ({group.parts.map(part => format(part)).join(", ")})"
  }
}

fn quantity(group: Group) -> Text {
  if group.need == group.parts.size {
    "all"
  } else if group.need == 1 {
    "any"
  } else {
    "{group.need}"
  }
}
