import ./placement { Side }
import ./samples { plan_of, split, tag_set }

fn retagged(plan: Plan, tags: Str, placed: Placements = Map()) -> Text {
  outcome = plan.retag(tag_set(tags), tag_set(tags), placed)
  (outcome.tags.keys().sorted() + outcome.unplaced.map(tag => "{tag}?")).join(" ")
}

test "merged tags become one, a retired one goes, and the rest stay" {
  plan = plan_of([("a", :merged("c")), ("b", :merged("c")), ("old", :dropped)])
  expect retagged(plan, "a b c old x") == "c x"
  expect retagged(plan, "old") == "" and retagged(plan, "") == ""
  expect plan.retires("a") and plan.retires("old") and not plan.retires("c")
}

test "an article takes each half that it matches, and is unplaced if it matches neither" {
  plan = plan_of([("t", split("l", "x", "r", "y"))])
  expect retagged(plan, "t x") == "l x" and retagged(plan, "t y") == "r y"
  expect retagged(plan, "t x y") == "l r x y"
  expect retagged(plan, "t") == "t?"
  expect retagged(plan, "x") == "x"
}

test "a placement overrules the conditions, but only for an article that has the tag" {
  plan = plan_of([("t", split("l", "x", "r", "y"))])
  expect retagged(plan, "t", Map.of_pairs([("t", Side.both)])) == "l r"
  expect retagged(plan, "t x", Map.of_pairs([("t", Side.second)])) == "r x"
  expect retagged(plan, "y", Map.of_pairs([("t", Side.first)])) == "y"
}

test "a condition sees a tag that the same plan retires" {
  plan = plan_of([("x", :dropped), ("t", split("l", "x", "r", "not x"))])
  expect retagged(plan, "x t") == "l"
}

test "a split may keep the old name for one half" {
  plan = plan_of([("t", split("t", "not x", "r", "x"))])
  expect not plan.retires("t")
  expect retagged(plan, "t") == "t" and retagged(plan, "t x") == "r x"
}

test "nothing may lead to a tag that's retired too" {
  expect plan_of([("a", :merged("b")), ("b", :merged("a"))]) fails RetiredSuccessor { tag: "b" }
  expect plan_of([("t", split("l", "x", "r", "y")), ("r", :dropped)]) fails RetiredSuccessor {
    tag: "r",
  }
}
