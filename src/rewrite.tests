import ./samples { plan_of, split }
import ./syntax

fn rewritten(text: Str, reading: Reading = strict) -> Text {
  plan = plan_of([
    ("a", :merged("c")),
    ("b", :merged("c")),
    ("t", split("l", "x", "r", "y")),
    ("old", :dropped),
    ("legacy", :dropped),
  ])
  syntax.write(rewrite(plan, syntax.parse(text), reading))
}

test "a merged tag becomes its successor" {
  expect rewritten("a or b or c") == "c"
  expect rewritten("x and not (a and b)") == "x and not c"
  expect rewritten("a and not b") == "false"
}

test "a split tag becomes either half" {
  expect rewritten("t") == "l or r"
  expect rewritten("x or t") == "x or l or r"
  expect rewritten("x and not t") == "x and not (l or r)"
}

test "a retired tag is on no article, or read loosely, on every one" {
  expect rewritten("x or old") == "x" and rewritten("x and not old") == "x"
  expect rewritten("x and old") == "false" and rewritten("x and old", ["old"]) == "x"
}

test "each retired tag is read by itself" {
  expect rewritten("x and old and not legacy", ["old"]) == "x"
  expect rewritten("x and old and not legacy", ["legacy", "old"]) == "false"
}

test "a loose reading treats merged and split tags as the strict one does" {
  expect rewritten("old and a and not t", ["old"]) == "c and not (l or r)"
  expect rewritten("a or not old", ["old"]) == "c"
}

test "a search that the plan doesn't name isn't even simplified" {
  expect rewritten("x or not not x or c") == "x or not not x or c"
}
