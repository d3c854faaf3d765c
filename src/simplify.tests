import ./samples { Shape, every_tag_set }
import ./syntax

fn simple(text: Str) -> Text { syntax.write(simplify(syntax.parse(text))) }

test "nested groups are flattened, and repeats go" {
  expect simple("a or (b or (a or c))") == "a or b or c"
  expect simple("(a or b) and c and (a or b)") == "(a or b) and c"
  expect simple("a and a") == "a"
  expect simple("not not (a and not not b)") == "a and b"
}

test "true and false are folded" {
  expect simple("a and true") == "a" and simple("false or a") == "a"
  expect simple("a and false") == "false" and simple("a or not false") == "true"
  expect simple("b or (a and not a)") == "b" and simple("b and (not a or a)") == "b"
}

test "a part that can make no difference goes" {
  expect simple("a and (a or b)") == "a"
  expect simple("(b and not a) or c or not a") == "c or not a"
}

test "a simple query is left as it was written" {
  text = each("b or a", "not (a or b) and c", "(a and b) or (a and c)")
  expect simple(text) == text
}

test "simplifying keeps the meaning, and leaves nothing to do again" (shape: Shape) {
  original = shape.query()
  simplified = simplify(original)
  for tags in every_tag_set() { expect simplified.matches(tags) == original.matches(tags) }
  expect simplify(simplified) == simplified
}
