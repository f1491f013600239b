fn reformat(text: Str) -> Text? { format(try parse(text)) }

fn nested(depth: Size) -> Text { "{"all of (".repeat(depth)}ann{")".repeat(depth)}" }

test "a rule is a name, or a quantity of other rules" {
  pair = Rule.group(Group { need: 1, parts: [:reader("ann"), :reader("bob")] })
  expect parse("ann") == :reader("ann")
  expect parse("any of (ann, bob)") == pair
  expect parse("all of (cy, 1 of (ann, bob))")
    == :group(Group { need: 2, parts: [:reader("cy"), pair] })
}

test "a rule is written back in one form" {
  expect reformat(" 3  of(a,b , 2 of(c,d,e)) ") == "all of (a, b, 2 of (c, d, e))"
  expect reformat("1 of (a, b)") == "any of (a, b)"
}

test "no word is reserved" { expect reformat("2 of (all, of, 2)") == "2 of (all, of, 2)" }

test "a name may come up again in another group" {
  text = "any of (all of (a, b), all of (a, c))"
  expect reformat(text) == text
}

test "a rule that everyone or nobody would satisfy is refused" {
  expect parse(each("0 of (a)", "3 of (a, b)", "all of ()", "99999999999999999999 of (a)")) is none
}

test "a group can't count the same part twice" {
  expect parse(each("2 of (a, b, a)", "2 of (any of (a, b), any of (a, b))")) is none
}

test "a malformed rule is refused" {
  expect parse(each("", "a b", "a,", "(a)", "-1 of (a)", "most of (a)", "of (a)", "é")) is none
  expect parse(each("all of a", "all of (a", "all of (a,)", "all of (a))", "all (a)")) is none
}

test "groups nest 32 deep" {
  expect reformat(nested(32)) == nested(32)
  expect parse(nested(33)) is none
}

type Piece = all | any | two | close | comma | ann | bob | cy

test "whatever is accepted reads back the same once it's written" (pieces: List<Piece>) {
  text = pieces
    .map(piece => match piece {
      :all => "all of (ann, "
      :any => "any of ("
      :two => "2 of (bob, "
      :close => "cy)"
      :comma => ", "
      :ann | :bob | :cy => piece.name
    })
    .join("")
  if parse(text) is some(parsed) { expect parse(format(parsed)) == parsed }
}

// ## Rules of any shape

type Member = ann | bob | cy | dee
type Shape = member(Member) | all(List<Shape>) | any(List<Shape>) | at_least(u8, List<Shape>)

// A shape's text, and the rule that the text should be read as. Repeated parts are left out.
fn spell_out(shape: Shape) -> (Text, Rule) {
  shapes = match shape {
    :member(member) => return (member.name, :reader(member.name))
    :all(inner) | :any(inner) | :at_least(_, inner) => inner
  }

  var texts: List<Text> = ["east"], parts: List<Rule> = [:reader("east")]
  for inner in shapes {
    (text, part) = spell_out(inner)
    if not parts.has(part) {
      texts.push(text)
      parts.push(part)
    }
  }

  (word, need): (Text, Int) = match shape {
    :at_least(number, _) => ("{1 + Int(number) % parts.size}", 1 + Int(number) % parts.size)
    :all(_) => ("all", parts.size)
    :any(_) | :member(_) => ("any", 1)
  }

  ("{word} of ({texts.join(", ")})", :group(Group { need, parts }))
}

test "a rule of any shape is read as it was meant, and written so that it reads back" (
  shape: Shape,
) {
  (text, meant) = spell_out(shape)
  expect parse(text) == meant
  expect parse(format(meant)) == meant
}
