// These tests break each rule in `State.rules` on purpose. The routes never do, so nothing else
// would notice if a rule were weakened or removed.
import ./access { owner_rank }

fn example() -> State {
  var state = State {}
  state.tags.put("billing", :active)
  state.tags.put("legacy", :retired)
  state
}

fn tagged(tag: Text) -> Article { Article { title: "Paying", tags: Set.of([tag]) } }

// Returns whether the rules let Ann make this edit to the example, if she has this rank.
fn is_allowed(rank: Int, make_edit: fn(edit State)) -> Bool {
  before = example()
  var after = copy before, tx = saved_state.fake_tx("ann", Moment.epoch(), rank)
  make_edit(edit after)
  saved_state.run_rules(before, after, edit tx)
  tx.broken_rule is none
}

test "only staff change tags" {
  expect is_allowed(librarian_rank, state => state.tags.put("new", :active))
  expect not is_allowed(0, state => state.tags.put("new", :active))
}

test "the vocabulary has a limit" {
  expect is_allowed(owner_rank, state => for i in 2..10_000 { state.tags.put("{i}", :active) })
  expect not is_allowed(owner_rank, state => for i in 1..10_000 { state.tags.put("{i}", :active) })
}

test "only staff change articles, and only give them active tags" {
  expect is_allowed(librarian_rank, state => state.articles.put("a", tagged("billing")))
  expect not is_allowed(0, state => state.articles.put("a", tagged("billing")))
  tag: Text = each("legacy", "unknown")
  expect not is_allowed(owner_rank, state => state.articles.put("a", tagged(tag)))
}

fn add_articles(edit state: State, count: Int) {
  for i in 0..count { state.articles.put("{i}", tagged("billing")) }
}

test "the articles have a limit" {
  expect is_allowed(owner_rank, state => add_articles(edit state, 10_000))
  expect not is_allowed(owner_rank, state => add_articles(edit state, 10_001))
}
