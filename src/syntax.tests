import ./samples { Shape, every_tag_set }

fn tidy(text: Str) -> Text { write(parse(text)) }

test "not binds most tightly, then and, then or" {
  expect tidy("a or b and not c") == "a or (b and not c)"
  expect tidy("not a and b") == "not a and b"
  expect tidy("not(a or b)and((c))") == "not (a or b) and c"
  expect parse("a or b and c").matches(Set.of<Text>(["a"]))
  expect not parse("(a or b) and c").matches(Set.of<Text>(["a"]))
}

test "case and spacing don't matter" {
  expect tidy("  Billing\tAND\nNOT notes ") == "billing and not notes"
  expect tidy("TRUE or false") == "true or false"
  expect tidy("Title:CAFE\u{301} or title:हिन्दी") == "title:café or title:हिन्दी"
}

test "a malformed query is refused" {
  expect parse(each("", "a and", "or a", "()", "not", "a and and")) fails :expected_term
  expect parse(each("a&b", "é", "title:", "title:a-b")) fails :expected_term
  expect parse(each("a b", "a)", "(a b)")) fails :expected_operator
  expect parse("(a or b") fails :unclosed
}

test "a query's length and depth are limited" {
  expect parse("not a" + " or a".repeat(31)).terms().size == 32
  expect parse("a" + " or a".repeat(32)) fails :too_long
  expect tidy("(".repeat(64) + "a" + ")".repeat(64)) == "a"
  expect parse("(".repeat(each(65, 2000)) + "a") fails :too_deep
  expect parse("not (".repeat(32) + "not a") fails :too_deep
}

test "what's written reads back with the same meaning" (shape: Shape) {
  original = shape.query()
  read_back = parse(write(original)) catch e {
    expect e is :too_long
    return
  }

  for tags in every_tag_set() { expect read_back.matches(tags) == original.matches(tags) }
}

test "any text is read or refused, and what's read is written exactly" (text: Text) {
  parsed = parse(text) catch _ { return }
  expect parse(write(parsed)) == parsed
}

// What may come before a query, to put it one level deeper.
table Level | opening: Str {
  negation  | "not "
  bracket   | "("
  in_and    | "a and ("
  in_or     | "a or ("
  in_both   | "a or b and ("
  in_not    | "a or b and not ("
}

test "a query that's accepted is accepted as it's written, at any depth" (levels: [Level; 70]) {
  for depth in 0..=levels.size {
    opening = levels[..depth].map(level => level.opening).join("")
    parsed = parse(opening + "a" + ")".repeat(opening.count("("))) catch _ { continue }
    expect parse(write(parsed)) == parsed
  }
}
