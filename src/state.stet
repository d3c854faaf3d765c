// The stored data, and the rules that it follows. Rows are kept in memory, and each change is
// synced to a log on disk before its response is sent.
import error
import server/saved_state { Tx }
import server/store
import ./access { librarian_rank, owner_rank }
import ./article { Article }
import ./change { Change }
import ./notice { Bulletin, Notice, NoticeKey }
import ./placement { Placements }
import ./query { mentions }
import ./refusals
import ./search { Search }

pub type TagStatus = active | retired

pub data SearchIndexes { reader: store.Index<Text> }

pub SearchIndexes is store.Indexes<Text, Search> {
  fn add_keys(edit self, _id: Text, search: Search) { @reader.add(search.reader) }
}

pub data PlacementIndexes { article: store.Index<Text> }

pub PlacementIndexes is store.Indexes<(Text, Text), Placements> {
  fn add_keys(edit self, key: (Text, Text), _placed: Placements) { @article.add(key.1) }
}

pub data NoticeIndexes { reader: store.Index<Text>, search: store.Index<Text> }

pub NoticeIndexes is store.Indexes<NoticeKey, Notice> {
  fn add_keys(edit self, key: NoticeKey, notice: Notice) {
    @reader.add(notice.reader)
    @search.add(key.1)
  }
}

pub type Tags = store.Table<Text, TagStatus>
pub type Articles = store.Table<Text, Article>
pub type Searches = store.Table<Text, Search, store.InMemory, SearchIndexes>

pub type State {
  // By name. A retired tag keeps its row, so that its name is never used again.
  pub tags: Tags = store.Table(),
  pub articles: Articles = store.Table(),
  pub searches: Searches = store.Table(),
  pub changes: store.Table<Text, Change> = store.Table(),
  // By change and article.
  pub placements: store.Table<(Text, Text), Placements, store.InMemory, PlacementIndexes> =
    store.Table(),
  pub is_joining_open: Bool = true,
  pub notices: store.Table<NoticeKey, Notice, store.InMemory, NoticeIndexes> = store.Table(),
  // These are frozen so that reading one doesn't copy it.
  pub bulletins: store.Table<Text, Frozen<Bulletin>> = store.Table(),
}

pub State is store.Tables

pub const database = saved_state.Database<State>.new()

pub const max_tags = 10_000
pub const max_articles = 10_000
pub const max_searches = 10_000
pub const max_searches_per_reader = 100
pub const max_notices_per_search = 5
pub const max_changes = 10_000

pub fn State.is_active(self, tag: Str) -> Bool { @tags.get(tag) is some(:active) }

pub fn State.require_active(self, tag: Str) {
  if not @tags.has(tag) { fail refusals.unknown_tag(tag) }
  @require_not_retired(tag)
}

pub fn State.require_not_retired(self, tag: Str) {
  if @tags.get(tag) is some(:retired) { fail refusals.retired_tag(tag) }
}

pub fn State.count_searches(self, reader: Str) -> Int {
  @searches.count_by(it => it.reader, reader)
}

pub fn State.count_notices(self, search: Str) -> Int { @notices.count_by(it => it.search, search) }

pub fn State.open_change(self, id: Str) -> Change {
  change = error.found(@changes.get(id))
  if change.committed is not none {
    fail error.conflict("that change has been committed", code: "already_committed")
  }

  change
}

pub fn State.set_placements(edit self, change: Str, article: Str, take placed: Placements) {
  if placed.is_empty() {
    @placements.remove((change, article))
  } else {
    @placements.put((change, article), placed)
  }
}

// Its placements go too, or a later article with the same id would inherit them.
pub fn State.remove_article(edit self, id: Str) {
  @articles.remove(id)
  for key in @placements.all_with_key(it => it.article, id).keys() { @placements.remove(key) }
}

pub fn State.remove_change(edit self, id: Str) {
  @changes.remove(id)
  _ = @placements.remove_range(:under(id))
}

// Whether each notice and bulletin is either as it was, or gone.
pub spec fn only_removes_notices(before: State, after: State) -> Bool {
  every key: NoticeKey {
    after.notices.row(key) is none or identical(after.notices.row(key), before.notices.row(key))
  }
    and every id: Text {
      after.bulletins.row(id) is none
        or identical(after.bulletins.row(id), before.bulletins.row(id))
    }
}

// A bulletin goes with the last of its notices.
pub fn State.remove_notice(edit self, key: NoticeKey) {
  @notices.remove(key)
  if @notices.count_under(key.0) == 0 { @bulletins.remove(key.0) }
}

pub fn State.remove_search(edit self, id: Str) {
  claim only_removes_notices(old self, self)

  @searches.remove(id)
  for key in @notices.all_with_key(it => it.search, id).keys() { @remove_notice(key) }
}

// The library calls this as the member who has been removed.
pub fn State.remove_member(edit self, edit tx: Tx, _member_id: Str) {
  claim only_removes_notices(old self, self)
  claim every id: Text {
    if (old @searches).row(id) is some(search) and search.reader != tx.user_id {
      @searches.row(id) == some(search)
    }
  }

  ids = @searches.all_with_key(it => it.reader, tx.user_id).keys()
  for id in ids {
    invariant every other: Text {
      @searches.row(other) == (old @searches).row(other)
        or (@searches.row(other) is none and ids.has(other))
    }

    @remove_search(id)
  }
}

pub State is saved_state.Stored {
  keeps_members = true

  // This runs after every change, whichever route made it. If a rule is broken, nothing is saved.
  fn rules(before: State, after: State, edit tx: Tx) {
    // A new table won't compile until it's listed here.
    State {
      tags: _,
      articles: _,
      searches: _,
      changes: _,
      placements: _,
      is_joining_open: _,
      notices: _,
      bulletins: _,
    } = after

    guard_roles(before, after, edit tx)
    guard_retirement(before, after, edit tx)
    guard_limits(after, edit tx)
    guard_notices(before, after, edit tx)

    is_final = after.changes.all_old_rows(before.changes, change => change.committed is none)
    kept_final = tx.keeps_rule("a committed change is final", is_final)
    proved require kept_final

    by_commit = is_commit(before, after) or not retires_a_tag(before, after)
    kept_by_commit = tx.keeps_rule("only a commit retires a tag", by_commit)
    proved require kept_by_commit

    kept_retired =
      tx.keeps_rule("a tag is never forgotten, or brought back", stays_retired(before, after))
    proved require kept_retired

    kept_searches = tx.keeps_rule(
      "only its reader changes a search, unless a commit rewrites its query",
      respects_readers(before, after, tx.user_id),
    )
    proved require kept_searches

    kept_titles = tx.keeps_rule(
      "a commit changes only the tags of articles",
      not is_commit(before, after) or only_retags(before, after),
    )
    proved require kept_titles

    kept_as_made = tx.keeps_rule(
      "only a commit leaves a notice, and none is edited",
      stay_as_made(before, after),
    )
    proved require kept_as_made

    // No route can put a tag that isn't active in an article or a search, or leave one there.
    if not tx.skips_proof {
      proved require if articles_are_current(before) { articles_are_current(after) }
      proved require if searches_are_current(before) { searches_are_current(after) }
    }
  }
}

pub spec fn articles_are_current(state: State) -> Bool {
  every id: Text {
    if state.articles.row(id) is some(article) {
      every tag in article.tags { state.tags.row(tag) is some(:active) }
    }
  }
}

pub spec fn searches_are_current(state: State) -> Bool {
  every id: Text {
    if state.searches.row(id) is some(search) {
      every tag: Text {
        if mentions(search.query, tag) { state.tags.row(tag) is some(:active) }
      }
    }
  }
}

pub proof fn new_state_is_current() {
  claim articles_are_current(State {}) and searches_are_current(State {})
}

fn is_commit(before: State, after: State) -> Bool {
  not after.changes.all_changes(before.changes, (_, _, change) => change?.committed is none)
}

fn retires_a_tag(before: State, after: State) -> Bool {
  not after.tags.all_changes(before.tags, (_, _, status) => status is some(:active))
}

fn stays_retired(before: State, after: State) -> Bool {
  after.tags.all_changes(before.tags, (_, old_status, new_status) => {
    old_status is not some(:retired) and new_status is not none
  })
}

fn respects_readers(before: State, after: State, user: Str) -> Bool {
  may_rewrite = is_commit(before, after)
  after.searches.all_changes(before.searches, (_, old_search, new_search) => {
    match (old_search, new_search) {
      (some(was), some(now)) =>
        was.reader == now.reader and (was.reader == user or (may_rewrite and was.name == now.name))
      (some(search), none) | (none, some(search)) => search.reader == user
      (none, none) => true
    }
  })
}

fn only_retags(before: State, after: State) -> Bool {
  after.articles.all_changes(before.articles, (_, was, now) => was?.title == now?.title)
}

fn guard_roles(before: State, after: State, edit tx: Tx) {
  State { tags, articles, changes, placements, .. } = after

  is_staff = tx.role >= librarian_rank
  by_staff = tags.all_changes(before.tags, (_, _, _) => is_staff)
    and articles.all_changes(before.articles, (_, _, _) => is_staff)
    and changes.all_changes(before.changes, (_, _, _) => is_staff)
    and placements.all_changes(before.placements, (_, _, _) => is_staff)
  tx.guard_rule("readers change nothing but searches", by_staff)
  tx.guard_rule("only an owner commits", not is_commit(before, after) or tx.role >= owner_rank)
  tx.guard_rule(
    "only an owner opens or closes joining",
    after.is_joining_open == before.is_joining_open or tx.role >= owner_rank,
  )
}

fn guard_retirement(before: State, after: State, edit tx: Tx) {
  // A retirement can break the rule in rows that weren't edited, so then all of them count as new.
  checked = if retires_a_tag(before, after) { State {} } else { before }
  in_articles = after.articles.all_changes(checked.articles, (_, _, article) => {
    (article else return true).tags.all(tag => after.is_active(tag))
  })

  tx.guard_rule("articles have only active tags", in_articles)

  in_searches = after.searches.all_new_values(
    checked.searches,
    search => search.query,
    query => query.terms().all(tag => after.is_active(tag)),
  )
  tx.guard_rule("searches name only active tags", in_searches)
}

fn guard_notices(before: State, after: State, edit tx: Tx) {
  tx.guard_rule(
    "only its reader removes a notice, unless it's pushed out",
    are_rightly_removed(before, after, tx.user_id),
  )
  tx.guard_rule("a notice belongs to a search and its reader", stay_with_searches(before, after))
  tx.guard_rule("a bulletin lasts just as long as its notices", stay_with_bulletins(before, after))

  within_limit = after.notices.all_changes(before.notices, (key, _, _) => {
    after.count_notices(key.1) <= max_notices_per_search
  })

  tx.guard_rule("each search's notices have a limit", within_limit)
}

fn stay_as_made(before: State, after: State) -> Bool {
  may_add = is_commit(before, after)
  in_notices = after.notices.all_changes(before.notices, (_, was, now) => {
    now is none or (was is none and may_add)
  })

  in_notices and after.bulletins.all_changes(before.bulletins, (_, was, now) => {
    now is none or (was is none and may_add)
  })
}

fn are_rightly_removed(before: State, after: State, user: Str) -> Bool {
  may_push_out = is_commit(before, after)
  after.notices.all_changes(before.notices, (key, was, _) => {
    (was else return true).reader == user
      or (may_push_out and after.count_notices(key.1) == max_notices_per_search)
  })
}

fn stay_with_searches(before: State, after: State) -> Bool {
  have_searches = after.notices.all_changes(before.notices, (key, _, now) => {
    now is none or after.searches.get(key.1)?.reader == now?.reader
  })

  have_searches and after.searches.all_changes(before.searches, (id, _, now) => {
    now is not none or after.count_notices(id) == 0
  })
}

fn stay_with_bulletins(before: State, after: State) -> Bool {
  after.notices.all_changes(before.notices, (key, _, _) => is_kept_if_needed(after, key.0))
    and after.bulletins.all_changes(before.bulletins, (id, _, _) => is_kept_if_needed(after, id))
}

fn is_kept_if_needed(state: State, bulletin: Str) -> Bool {
  state.bulletins.has(bulletin) == (state.notices.count_under(bulletin) > 0)
}

fn guard_limits(after: State, edit tx: Tx) {
  State { tags, articles, searches, changes, .. } = after
  tx.guard_rule(
    "the vocabulary has a limit",
    tags.size() <= max_tags,
    message: "There can be at most 10,000 tags, counting retired ones.",
  )
  tx.guard_rule(
    "the articles have a limit",
    articles.size() <= max_articles,
    message: "There can be at most 10,000 articles.",
  )
  tx.guard_rule(
    "the searches have a limit",
    searches.size() <= max_searches,
    message: "There can be at most 10,000 saved searches.",
  )
  tx.guard_rule(
    "each reader's searches have a limit",
    after.count_searches(tx.user_id) <= max_searches_per_reader,
    message: "You can save at most 100 searches.",
  )
  tx.guard_rule(
    "the changes have a limit",
    changes.size() <= max_changes,
    message: "There can be at most 10,000 changes.",
  )
}
