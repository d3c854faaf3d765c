// These tests break each rule in `State.rules` on purpose. The routes never do, so nothing else
// would notice if a rule were weakened or removed.
import bitset { BitSet }
import ./change { Receipt }
import ./placement { Side }
import ./report { Totals }

fn example() -> State {
  var state = State {}
  state.tags.put("billing", :active)
  state.tags.put("legacy", :retired)
  state.searches.put("bo's", search_for("billing", "bo"))
  state
}

fn search_for(tag: Str, reader: Str) -> Search {
  Search { reader, name: "Mine", query: :term(tag) }
}

fn tagged(tag: Text) -> Article { Article { title: "Paying", tags: Set.of([tag]) } }

// Why the rules refuse this edit, if they do, when a member who has this rank makes it.
fn State.refusal(self, member: Str, rank: Int, make_edit: fn(edit State)) -> error.Error? {
  var after = copy self, tx = saved_state.fake_tx(member, Moment.epoch(), rank)
  make_edit(edit after)
  saved_state.run_rules(self, after, edit tx)
  tx.broken_rule
}

fn State.allows(self, member: Str, rank: Int, make_edit: fn(edit State)) -> Bool {
  @refusal(member, rank, make_edit) is none
}

// The same, for Ann and the example.
fn is_allowed(rank: Int, make_edit: fn(edit State)) -> Bool {
  example().allows("ann", rank, make_edit)
}

test "only staff change tags" {
  expect is_allowed(librarian_rank, state => state.tags.put("new", :active))
  expect not is_allowed(0, state => state.tags.put("new", :active))
}

test "only an owner closes joining" {
  rank = each(0, librarian_rank, owner_rank)
  expect is_allowed(rank, state => { state.is_joining_open = false }) == (rank == owner_rank)
}

test "the vocabulary has a limit" {
  expect is_allowed(owner_rank, state => for i in 2..10_000 { state.tags.put("{i}", :active) })
  expect not is_allowed(owner_rank, state => for i in 1..10_000 { state.tags.put("{i}", :active) })
}

test "only staff change articles, and only give them active tags" {
  expect is_allowed(librarian_rank, state => state.articles.put("a", tagged("billing")))
  expect not is_allowed(0, state => state.articles.put("a", tagged("billing")))
  tag: Text = each("legacy", "unknown")
  expect not is_allowed(owner_rank, state => state.articles.put("a", tagged(tag)))
}

fn add_articles(edit state: State, count: Int) {
  for i in 0..count { state.articles.put("{i}", tagged("billing")) }
}

test "the articles have a limit" {
  expect is_allowed(owner_rank, state => add_articles(edit state, 10_000))
  expect not is_allowed(owner_rank, state => add_articles(edit state, 10_001))
}

test "a limit is the number in its message" {
  expect Limit("There can be at most 10,000 tags, counting retired ones.").most == 10_000
  expect Limit("You can save at most 100 searches.").most == 100
}

test "someone who goes over a limit is told of it only if their role allows the write" {
  (rank, status) = each((librarian_rank, 409), (0, 500))
  refusal = example().refusal("ann", rank, state => add_articles(edit state, 10_001))
  expect refusal is some(e) and e.status == status
}

test "only its reader changes a search, and only gives it active tags" {
  expect is_allowed(0, state => state.searches.put("new", search_for("billing", "ann")))
  expect not is_allowed(0, state => state.searches.put("new", search_for("billing", "bo")))
  expect not is_allowed(0, state => state.searches.put("bo's", search_for("billing", "ann")))
  expect not is_allowed(owner_rank, state => state.searches.remove("bo's"))
  tag = each("legacy", "unknown")
  expect not is_allowed(0, state => state.searches.put("new", search_for(tag, "ann")))
}

fn add_searches(edit state: State, count: Int) {
  for i in 0..count { state.searches.put("{i}", search_for("billing", "ann")) }
}

test "each reader's searches have a limit" {
  expect is_allowed(0, state => add_searches(edit state, 100))
  expect not is_allowed(0, state => add_searches(edit state, 101))
}

test "all the searches together have a limit" {
  others = each(9_999, 10_000)
  var before = example()
  for i in 1..others {
    before.searches.put("other {i}", search_for("billing", "{i}"))
  }

  expect before.allows("ann", 0, state => add_searches(edit state, 1)) == (others == 9_999)
}

fn notice_for(reader: Str) -> Notice {
  (gained, lost, because) = (BitSet(), BitSet(), BitSet())
  Notice { reader, name: "Mine", before: "legacy", after: "billing", gained, lost, because }
}

fn add_notice(edit state: State, bulletin: Str, search: Str, reader: Str) {
  if not state.bulletins.has(bulletin) {
    shared = Bulletin { at: Moment.epoch(), causes: [], articles: Map() }
    state.bulletins.put(bulletin, Frozen.of(shared))
  }

  state.notices.put((bulletin, search), notice_for(reader))
}

test "a removed member's searches and notices are deleted, and nobody else's are" {
  var state = example(), tx = saved_state.fake_tx("ann", Moment.epoch())
  add_searches(edit state, 2)
  for search in ["0", "1"] {
    for bulletin in ["1", "10"] { add_notice(edit state, bulletin, search, "ann") }
  }

  add_notice(edit state, "10", "bo's", "bo")
  state.remove_member(edit tx, "ann")
  expect state.searches.all().keys() == ["bo's"]
  expect state.notices.all().keys() == [("10", "bo's")] and state.bulletins.all().keys() == ["10"]
}

fn add_changes(edit state: State, count: Int) {
  for i in 0..count {
    state.changes.put("{i}", Change { author: "ann", note: "", steps: [] })
  }
}

test "only staff propose changes, up to a limit" {
  expect not is_allowed(0, state => add_changes(edit state, 1))
  expect is_allowed(librarian_rank, state => add_changes(edit state, 10_000))
  expect not is_allowed(librarian_rank, state => add_changes(edit state, 10_001))
}

test "only staff place articles" {
  placed: Placements = Map.of_pairs([("billing", Side.first)])
  expect is_allowed(librarian_rank, state => state.set_placements("change", "pay", placed))
  expect not is_allowed(0, state => state.set_placements("change", "pay", placed))
}

test "a withdrawn change's placements are deleted, and no others are" {
  var state = example()
  for id in ["1", "10"] {
    state.set_placements(id, "pay", Map.of_pairs([("billing", Side.both)]))
  }

  state.remove_change("1")
  expect state.placements.all().keys() == [("10", "pay")]
}

fn record_commit(edit state: State) {
  totals = Totals { retagged: 0, unplaced: 0, rewritten: 0, affected: 0 }
  committed = Receipt { by: "ann", at: Moment.epoch(), totals }
  state.changes.put("done", Change { author: "ann", note: "", steps: [], committed })
}

test "only an owner commits, and only a commit retires a tag" {
  expect is_allowed(owner_rank, state => record_commit(edit state))
  expect not is_allowed(librarian_rank, state => record_commit(edit state))
  expect not is_allowed(owner_rank, state => state.tags.put("unused", :retired))
}

test "a committed change is final" {
  var before = example()
  record_commit(edit before)
  expect not before.allows("ann", owner_rank, state => state.remove_change("done"))
}

test "a commit may rewrite a search, but not take or delete it" {
  (reader, is_deleted) = each(("bo", false), ("ann", false), ("bo", true))
  is_accepted = is_allowed(owner_rank, state => {
    record_commit(edit state)
    state.tags.put("new", :active)
    state.searches.put("bo's", search_for("new", reader))
    if is_deleted { state.searches.remove("bo's") }
  })

  expect is_accepted == (reader == "bo" and not is_deleted)
}

test "a commit can't rename a search" {
  expect not is_allowed(owner_rank, state => {
    record_commit(edit state)
    state.searches.put("bo's", Search { ..search_for("billing", "bo"), name: "x" })
  })
}

type ArticleEdit = retag | retitle | add | remove

test "a commit may retag an article, but not retitle, add or delete one" {
  made = each(ArticleEdit.all)
  var before = example()
  before.articles.put("pay", tagged("billing"))
  is_accepted = before.allows("ann", owner_rank, state => {
    record_commit(edit state)
    match made {
      :retag => state.articles.put("pay", Article { ..tagged("billing"), tags: Set() })
      :retitle => state.articles.put("pay", Article { ..tagged("billing"), title: "x" })
      :add => state.articles.put("new", tagged("billing"))
      :remove => state.articles.remove("pay")
    }
  })

  expect is_accepted == (made is :retag)
}

test "a tag is never forgotten, or brought back" {
  expect not is_allowed(owner_rank, state => state.tags.put("legacy", :active))
  expect not is_allowed(owner_rank, state => state.tags.remove("legacy"))
}

test "a commit can't leave a retired tag in an article or a search" {
  (retags, rewrites) = (each(true, false), each(true, false))
  var before = example()
  before.articles.put("pay", tagged("billing"))
  is_accepted = before.allows("ann", owner_rank, state => {
    record_commit(edit state)
    state.tags.put("billing", :retired)
    state.tags.put("new", :active)
    if retags { state.articles.put("pay", tagged("new")) }
    if rewrites { state.searches.put("bo's", search_for("new", "bo")) }
  })

  expect is_accepted == (retags and rewrites)
}

// The example, where Bo's search has `count` notices. Their bulletins are numbered from 0.
fn with_notices(count: Int) -> State {
  var state = example()
  for i in 0..count { add_notice(edit state, "{i}", "bo's", "bo") }
  state
}

test "only a commit leaves a notice, and only for a search's own reader" {
  (commits, search, reader) = (each(true, false), each("bo's", "unknown"), each("bo", "ann"))
  is_accepted = with_notices(0).allows("ann", owner_rank, state => {
    if commits { record_commit(edit state) }
    add_notice(edit state, "new", search, reader)
  })

  expect is_accepted == (commits and search == "bo's" and reader == "bo")
}

test "neither its reader nor a commit edits a notice or its bulletin" {
  edits_bulletin = each(false, true)
  expect not with_notices(1).allows("bo", owner_rank, state => {
    record_commit(edit state)
    if edits_bulletin {
      edited = Bulletin { at: Moment.epoch() + 1s, causes: [], articles: Map() }
      state.bulletins.put("0", Frozen.of(edited))
    } else {
      state.notices.put(("0", "bo's"), Notice { ..notice_for("bo"), name: "x" })
    }
  })
}

test "only its reader dismisses a notice" {
  member = each("bo", "ann")
  expect with_notices(5).allows(member, owner_rank, state => state.remove_notice(("0", "bo's")))
    == (member == "bo")
}

test "a commit pushes a notice out just when its search would have six" {
  (count, removes) = (each(4, 5), each(false, true))
  is_accepted = with_notices(count).allows("ann", owner_rank, state => {
    record_commit(edit state)
    add_notice(edit state, "new", "bo's", "bo")
    if removes { state.remove_notice(("0", "bo's")) }
  })

  expect is_accepted == (removes == (count == 5))
}

test "a notice doesn't outlast its search or its bulletin, nor a bulletin its notices" {
  before = with_notices(2)
  expect before.allows("bo", owner_rank, state => state.remove_search("bo's"))
  expect not before.allows("bo", owner_rank, state => state.searches.remove("bo's"))
  expect not before.allows("bo", owner_rank, state => state.bulletins.remove("0"))
  expect not before.allows("bo", owner_rank, state => state.notices.remove(("0", "bo's")))
}
