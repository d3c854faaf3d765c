import ./samples { Shape, every_tag_set }
import ./syntax

fn simple(text: Str) -> Text { syntax.write(simplify(syntax.parse(text))) }

test "nested groups are flattened, and repeats go" {
  expect simple("a or (b or (a or c))") == "a or b or c"
  expect simple("(a or b) and c and (a or b)") == "(a or b) and c"
  expect simple("a and a") == "a"
  expect simple("not not (a and not not b)") == "a and b"
}

test "true and false are folded" {
  expect simple("a and true") == "a" and simple("false or a") == "a"
  expect simple("a and false") == "false" and simple("a or not false") == "true"
  expect simple("b or (a and not a)") == "b" and simple("b and (not a or a)") == "b"
}

test "a part that can make no difference goes" {
  expect simple("a and (a or b)") == "a"
  expect simple("(b and not a) or c or not a") == "c or not a"
}

test "a group goes if it has all the parts of another beside it, in any order" {
  expect simple("(b and a) or c or (a and b)") == "(b and a) or c"
  expect simple("(a or b or c) and d and (b or a) and (a or b)") == "d and (b or a)"
  expect simple("(a and (b or c)) or ((c or b) and d and a)") == "a and (b or c)"
  expect simple("(a or not (b and c)) and (not (c and b) or a)") == "a or not (b and c)"
  expect simple("d and ((a and b) or (b and a)) and a") == "d and a and b"
}

test "a group stays if it only shares some parts, or is under a `not`" {
  text = each(
    "(a and b and c) or (a and b and d)",
    "(a and (b or c)) or (a and (b or c or d))",
    "not (a or b) and not (a or b or c)",
    "not (a and b) or not (a or b)",
  )

  expect simple(text) == text
}

test "a group goes for holding a `not` that's beside it only if that's written just the same" {
  expect simple("not (a or b) and (not (a or b) or c)") == "not (a or b)"
  reordered = "not (a or b) and (not (b or a) or c)"
  expect simple(reordered) == reordered

  // That `not` counts even though it's dropped itself.
  expect simple("not (a or b) and not (b or a) and (not (b or a) or c)") == "not (a or b)"
}

test "a group that has gone for holding a part beside it takes no other group with it" {
  expect simple("not (a or b) and (not (a or b) or c) and (not (b or a) or c or d)")
    == "not (a or b) and (not (b or a) or c or d)"
}

test "a simple query is left as it was written" {
  text = each("b or a", "not (a or b) and c", "(a and b) or (a and c)")
  expect simple(text) == text
}

test "simplifying keeps the meaning, and leaves nothing to do again" (shape: Shape) {
  original = shape.query()
  simplified = simplify(original)
  for tags in every_tag_set() { expect simplified.matches(tags) == original.matches(tags) }
  expect simplify(simplified) == simplified
}

// The same query, with the parts of every group the other way round.
fn mirrored(query: Query) -> Query {
  match query {
    :term(_) => query
    :negated(inner) => :negated(mirrored(inner))
    :group(join, parts) => :group(join, parts.map(mirrored).reversed())
  }
}

// A spelling that doesn't depend on the order of any group's parts.
fn sorted_text(query: Query) -> Text {
  match query {
    :term(name) => name
    :negated(inner) => "not {sorted_text(inner)}"
    :group(join, parts) => "{join.name}({parts.map(sorted_text).sorted().join(" ")})"
  }
}

fn expect_no_repeats(query: Query) {
  if query is :negated(inner) { expect_no_repeats(inner) }
  :group(_, parts) = query else return
  for i, part in parts {
    expect_no_repeats(part)
    for j, other in parts {
      if i == j { continue }
      expect sorted_text(part) != sorted_text(other)
      if part is :group(_, own) and other is :group(_, theirs) {
        expect not Set.of(own.map(sorted_text)).has_all(Set.of(theirs.map(sorted_text)))
      }
    }
  }
}

fn is_in_written_order(simplified: Query, original: Query) -> Bool {
  var left = simplified.terms().reversed()
  for term in original.terms() {
    if left.last() == term { _ = left.pop() }
  }

  left.is_empty()
}

// Each group is given the shared parts, in one order or the other, and then some of its own.
test "no group is left beside one that it has all the parts of" (
  join: Join,
  shared: [Shape; 2],
  groups: List<(Bool, List<Shape>)>,
) {
  original = Query.group(join, groups.map(((is_mirrored, own)) => {
    group = Query.group(opposite(join), (copy shared[..] + own).map(shape => shape.query()))
    if is_mirrored { mirrored(group) } else { group }
  }))

  simplified = simplify(original)
  expect_no_repeats(simplified)
  expect is_in_written_order(simplified, original) and simplify(simplified) == simplified
  for tags in every_tag_set() { expect simplified.matches(tags) == original.matches(tags) }
}

test "two deep groups are compared quickly" {
  var deep = Query.term("a")
  for i in 0..60 {
    deep = :group(if i % 2 == 0 { :all_of } else { :any_of }, [:term("t{i}"), deep])
  }

  expect simplify(:group(:all_of, [deep, mirrored(deep)])) == deep
}
