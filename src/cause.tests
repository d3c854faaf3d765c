import ./samples { plan_of, split }
import ./syntax

fn because(before: Str, after: Str) -> Text {
  causes = Causes(plan_of([
    ("questions", :merged("faq")),
    ("help", :merged("faq")),
    ("faq", :merged("faq")),
    ("old", :dropped),
    ("billing", split("refunds", "true", "billing", "true")),
  ]))

  positions = causes.of_search(syntax.parse(before), syntax.parse(after))
  pick(causes.all, positions).map(cause => "{cause.tag}>{cause.into.join(",")}").join(" ")
}

test "a tag is a cause if the old query names it, or the new one names a successor" {
  expect because("not old", "true") == "old>"
  expect because("faq", "faq") == "help>faq questions>faq"
  expect because("old or questions", "faq") == "help>faq old> questions>faq"
  expect because("refunds", "refunds") == "billing>billing,refunds"
  expect because("mobile", "mobile") == ""
}

test "a successor that's simplified away brings in none of the other tags that lead to it" {
  expect because("questions and not faq", "false") == "questions>faq"
}
