import ./scenes/clients { merge, retire, split }

// Returns "ok", or the refusal's code and the tag or field that it's about.
fn verdict(steps: [Text]) -> Text {
  var state = State {}
  for tag in ["a", "b", "c"] { state.tags.put(tag, :active) }
  state.tags.put("old", :retired)
  _ = plan_for(steps.map(step => json.decode<Step>(step)), state) catch error.Error(e) {
    subject = if e.sentence() is some((_, [(_, tag)])) { tag } else { error.field_of(e) }
    return "{e.client_code()} {subject}"
  }

  "ok"
}

test "steps may lead to new tags or to ones that stay" {
  expect verdict([merge("a b", "new"), split("c", "new", "a", "other", "title:x")]) == "ok"
  expect verdict([merge("a b", "a"), merge("c", "a")]) == "ok"
  expect verdict([split("a", "a", "not b", "c", "b"), retire("b")]) == "ok"
}

test "steps have to fit the vocabulary" {
  expect verdict([retire("x")]) == "unknown_tag x"
  expect verdict([merge("a old", "b")]) == "retired_tag old"
  expect verdict([merge("a", "old")]) == "retired_tag old"
  expect verdict([split("a", "x", "b", "old", "c")]) == "retired_tag old"
  expect verdict([split("a", "x", "b", "y", "not x")]) == "unknown_tag x"
}

test "steps can't contradict each other" {
  expect verdict([merge("a", "b"), retire("a")]) == "bad_steps a"
  expect verdict([merge("a", "b"), merge("b", "c")]) == "bad_steps b"
  expect verdict([merge(each("", "a"), "a")]) == "bad_steps a"
  expect verdict([split("a", "x", "b", "x", "c")]) == "bad_steps a"
}

test "a malformed condition is found by its field" {
  expect verdict([retire("c"), split("a", "x", "b", "y", "b or")])
    == "bad_query steps[1].second.when"
}
