import ./samples { Shape, every_tag_set }
import ./syntax

fn simple(text: Str) -> Text { syntax.write(simplify(syntax.parse(text))) }

test "nested groups are flattened, and repeats go" {
  expect simple("a or (b or (a or c))") == "a or b or c"
  expect simple("(a or b) and c and (a or b)") == "(a or b) and c"
  expect simple("a and a") == "a"
  expect simple("not not (a and not not b)") == "a and b"
}

test "true and false are folded" {
  expect simple("a and true") == "a" and simple("false or a") == "a"
  expect simple("a and false") == "false" and simple("a or not false") == "true"
  expect simple("b or (a and not a)") == "b" and simple("b and (not a or a)") == "b"
}

test "a part that can make no difference goes" {
  expect simple("a and (a or b)") == "a"
  expect simple("(b and not a) or c or not a") == "c or not a"
}

test "a group goes if it has all the parts of another beside it, in any order" {
  expect simple("(b and a) or c or (a and b)") == "(b and a) or c"
  expect simple("(a or b or c) and d and (b or a) and (a or b)") == "d and (b or a)"
  expect simple("(a and (b or c)) or ((c or b) and d and a)") == "a and (b or c)"
  expect simple("(a or not (b and c)) and (not (c and b) or a)") == "a or not (b and c)"
  expect simple("d and ((a and b) or (b and a)) and a") == "d and a and b"
}

test "a group stays if it only shares some parts, or is under a `not`" {
  text = each(
    "(a and b and c) or (a and b and d)",
    "(a and (b or c)) or (a and (b or c or d))",
    "not (a or b) and not (a or b or c)",
    "not (a and b) or not (a or b)",
  )

  expect simple(text) == text
}

test "a simple query is left as it was written" {
  text = each("b or a", "not (a or b) and c", "(a and b) or (a and c)")
  expect simple(text) == text
}

test "simplifying keeps the meaning, and leaves nothing to do again" (shape: Shape) {
  original = shape.query()
  simplified = simplify(original)
  for tags in every_tag_set() { expect simplified.matches(tags) == original.matches(tags) }
  expect simplify(simplified) == simplified
}
