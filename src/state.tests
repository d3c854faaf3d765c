// These tests break each rule in `State.rules` on purpose. The routes never do, so nothing else
// would notice if a rule were weakened or removed.
import bitset { BitSet }
import ./change { Receipt }
import ./report { Totals }
import ./plan { Side }

fn example() -> State {
  var state = State {}
  state.tags.put("billing", :active)
  state.tags.put("legacy", :retired)
  state.searches.put("bo's", search_for("billing", "bo"))
  state
}

fn search_for(tag: Str, reader: Str) -> Search {
  Search { reader, name: "Mine", query: :term(tag) }
}

fn tagged(tag: Text) -> Article { Article { title: "Paying", tags: Set.of([tag]) } }

// Returns whether the rules let Ann make this edit to the example, if she has this rank.
fn is_allowed(rank: Int, make_edit: fn(edit State)) -> Bool {
  before = example()
  var after = copy before, tx = saved_state.fake_tx("ann", Moment.epoch(), rank)
  make_edit(edit after)
  saved_state.run_rules(before, after, edit tx)
  tx.broken_rule is none
}

test "only staff change tags" {
  expect is_allowed(librarian_rank, state => state.tags.put("new", :active))
  expect not is_allowed(0, state => state.tags.put("new", :active))
}

test "only an owner closes joining" {
  rank = each(0, librarian_rank, owner_rank)
  expect is_allowed(rank, state => { state.is_joining_open = false }) == (rank == owner_rank)
}

test "the vocabulary has a limit" {
  expect is_allowed(owner_rank, state => for i in 2..10_000 { state.tags.put("{i}", :active) })
  expect not is_allowed(owner_rank, state => for i in 1..10_000 { state.tags.put("{i}", :active) })
}

test "only staff change articles, and only give them active tags" {
  expect is_allowed(librarian_rank, state => state.articles.put("a", tagged("billing")))
  expect not is_allowed(0, state => state.articles.put("a", tagged("billing")))
  tag: Text = each("legacy", "unknown")
  expect not is_allowed(owner_rank, state => state.articles.put("a", tagged(tag)))
}

fn add_articles(edit state: State, count: Int) {
  for i in 0..count { state.articles.put("{i}", tagged("billing")) }
}

test "the articles have a limit" {
  expect is_allowed(owner_rank, state => add_articles(edit state, 10_000))
  expect not is_allowed(owner_rank, state => add_articles(edit state, 10_001))
}

test "only its reader changes a search, and only gives it active tags" {
  expect is_allowed(0, state => state.searches.put("new", search_for("billing", "ann")))
  expect not is_allowed(0, state => state.searches.put("new", search_for("billing", "bo")))
  expect not is_allowed(0, state => state.searches.put("bo's", search_for("billing", "ann")))
  expect not is_allowed(owner_rank, state => state.searches.remove("bo's"))
  tag = each("legacy", "unknown")
  expect not is_allowed(0, state => state.searches.put("new", search_for(tag, "ann")))
}

fn add_searches(edit state: State, count: Int) {
  for i in 0..count { state.searches.put("{i}", search_for("billing", "ann")) }
}

test "each reader's searches have a limit" {
  expect is_allowed(0, state => add_searches(edit state, 100))
  expect not is_allowed(0, state => add_searches(edit state, 101))
}

test "all the searches together have a limit" {
  others = each(9_999, 10_000)
  var before = example(), tx = saved_state.fake_tx("ann", Moment.epoch())
  for i in 1..others {
    before.searches.put("other {i}", search_for("billing", "{i}"))
  }

  var after = copy before
  add_searches(edit after, 1)
  saved_state.run_rules(before, after, edit tx)
  expect (tx.broken_rule is none) == (others == 9_999)
}

fn notice_for(reader: Str) -> Notice {
  (gained, lost, because) = (BitSet(), BitSet(), BitSet())
  Notice { reader, name: "Mine", before: "legacy", after: "billing", gained, lost, because }
}

fn add_notice(edit state: State, bulletin: Str, search: Str, reader: Str) {
  if not state.bulletins.has(bulletin) {
    shared = Bulletin { at: Moment.epoch(), causes: [], articles: Map() }
    state.bulletins.put(bulletin, Frozen.of(shared))
  }

  state.notices.put((bulletin, search), notice_for(reader))
}

test "a removed member's searches and notices are deleted, and nobody else's are" {
  var state = example(), tx = saved_state.fake_tx("ann", Moment.epoch())
  add_searches(edit state, 2)
  for search in ["0", "1"] {
    for bulletin in ["1", "10"] { add_notice(edit state, bulletin, search, "ann") }
  }

  add_notice(edit state, "10", "bo's", "bo")
  state.remove_member(edit tx, "ann")
  expect state.searches.all().keys() == ["bo's"]
  expect state.notices.all().keys() == [("10", "bo's")] and state.bulletins.all().keys() == ["10"]
}

fn add_changes(edit state: State, count: Int) {
  for i in 0..count {
    state.changes.put("{i}", Change { author: "ann", note: "", steps: [] })
  }
}

test "only staff propose changes, up to a limit" {
  expect not is_allowed(0, state => add_changes(edit state, 1))
  expect is_allowed(librarian_rank, state => add_changes(edit state, 10_000))
  expect not is_allowed(librarian_rank, state => add_changes(edit state, 10_001))
}

test "only staff place articles" {
  placed: Placements = Map.of_pairs([("billing", Side.first)])
  expect is_allowed(librarian_rank, state => state.set_placements("change", "pay", placed))
  expect not is_allowed(0, state => state.set_placements("change", "pay", placed))
}

test "a withdrawn change's placements are deleted, and no others are" {
  var state = example()
  for id in ["1", "10"] {
    state.set_placements(id, "pay", Map.of_pairs([("billing", Side.both)]))
  }

  state.remove_change("1")
  expect state.placements.all().keys() == [("10", "pay")]
}

fn record_commit(edit state: State) {
  totals = Totals { retagged: 0, unplaced: 0, rewritten: 0, affected: 0 }
  committed = Receipt { by: "ann", at: Moment.epoch(), totals }
  state.changes.put("done", Change { author: "ann", note: "", steps: [], committed })
}

test "only an owner commits, and only a commit retires a tag" {
  expect is_allowed(owner_rank, state => record_commit(edit state))
  expect not is_allowed(librarian_rank, state => record_commit(edit state))
  expect not is_allowed(owner_rank, state => state.tags.put("unused", :retired))
}

test "a committed change is final" {
  var before = example(), tx = saved_state.fake_tx("ann", Moment.epoch(), owner_rank)
  record_commit(edit before)
  var after = copy before
  after.remove_change("done")
  saved_state.run_rules(before, after, edit tx)
  expect tx.broken_rule is not none
}

test "a commit may rewrite a search, but not take or delete it" {
  (reader, is_deleted) = each(("bo", false), ("ann", false), ("bo", true))
  is_accepted = is_allowed(owner_rank, state => {
    record_commit(edit state)
    state.tags.put("new", :active)
    state.searches.put("bo's", search_for("new", reader))
    if is_deleted { state.searches.remove("bo's") }
  })

  expect is_accepted == (reader == "bo" and not is_deleted)
}

test "a commit can't rename a search" {
  expect not is_allowed(owner_rank, state => {
    record_commit(edit state)
    state.searches.put("bo's", Search { ..search_for("billing", "bo"), name: "x" })
  })
}

type ArticleEdit = retag | retitle | add | remove

test "a commit may retag an article, but not retitle, add or delete one" {
  made = each(ArticleEdit.all)
  var before = example(), tx = saved_state.fake_tx("ann", Moment.epoch(), owner_rank)
  before.articles.put("pay", tagged("billing"))
  var after = copy before
  record_commit(edit after)
  match made {
    :retag => after.articles.put("pay", Article { ..tagged("billing"), tags: Set() })
    :retitle => after.articles.put("pay", Article { ..tagged("billing"), title: "x" })
    :add => after.articles.put("new", tagged("billing"))
    :remove => after.articles.remove("pay")
  }

  saved_state.run_rules(before, after, edit tx)
  expect (tx.broken_rule is none) == (made is :retag)
}

test "a tag is never forgotten, or brought back" {
  expect not is_allowed(owner_rank, state => state.tags.put("legacy", :active))
  expect not is_allowed(owner_rank, state => state.tags.remove("legacy"))
}

test "a commit can't leave a retired tag in an article or a search" {
  (retags, rewrites) = (each(true, false), each(true, false))
  var before = example(), tx = saved_state.fake_tx("ann", Moment.epoch(), owner_rank)
  before.articles.put("pay", tagged("billing"))
  var after = copy before
  record_commit(edit after)
  after.tags.put("billing", :retired)
  after.tags.put("new", :active)
  if retags { after.articles.put("pay", tagged("new")) }
  if rewrites { after.searches.put("bo's", search_for("new", "bo")) }
  saved_state.run_rules(before, after, edit tx)
  expect (tx.broken_rule is none) == (retags and rewrites)
}

// Returns whether the rules let this member, who is an owner, make this edit when Bo's search has
// `count` notices. Their bulletins are numbered from 0.
fn is_allowed_with_notices(member: Str, count: Int, make_edit: fn(edit State)) -> Bool {
  var before = example(), tx = saved_state.fake_tx(member, Moment.epoch(), owner_rank)
  for i in 0..count { add_notice(edit before, "{i}", "bo's", "bo") }
  var after = copy before
  make_edit(edit after)
  saved_state.run_rules(before, after, edit tx)
  tx.broken_rule is none
}

test "only a commit leaves a notice, and only for a search's own reader" {
  (commits, search, reader) = (each(true, false), each("bo's", "unknown"), each("bo", "ann"))
  is_accepted = is_allowed_with_notices("ann", 0, state => {
    if commits { record_commit(edit state) }
    add_notice(edit state, "new", search, reader)
  })

  expect is_accepted == (commits and search == "bo's" and reader == "bo")
}

test "neither its reader nor a commit edits a notice or its bulletin" {
  edits_bulletin = each(false, true)
  expect not is_allowed_with_notices("bo", 1, state => {
    record_commit(edit state)
    if edits_bulletin {
      edited = Bulletin { at: Moment.epoch() + 1s, causes: [], articles: Map() }
      state.bulletins.put("0", Frozen.of(edited))
    } else {
      state.notices.put(("0", "bo's"), Notice { ..notice_for("bo"), name: "x" })
    }
  })
}

test "only its reader dismisses a notice" {
  member = each("bo", "ann")
  expect is_allowed_with_notices(member, 5, state => state.remove_notice(("0", "bo's")))
    == (member == "bo")
}

test "a commit pushes a notice out just when its search would have six" {
  (count, removes) = (each(4, 5), each(false, true))
  is_accepted = is_allowed_with_notices("ann", count, state => {
    record_commit(edit state)
    add_notice(edit state, "new", "bo's", "bo")
    if removes { state.remove_notice(("0", "bo's")) }
  })

  expect is_accepted == (removes == (count == 5))
}

test "a notice doesn't outlast its search or its bulletin, nor a bulletin its notices" {
  expect is_allowed_with_notices("bo", 2, state => state.remove_search("bo's"))
  expect not is_allowed_with_notices("bo", 2, state => state.searches.remove("bo's"))
  expect not is_allowed_with_notices("bo", 2, state => state.bulletins.remove("0"))
  expect not is_allowed_with_notices("bo", 2, state => state.notices.remove(("0", "bo's")))
}
