// The stored data, and the rules that it follows. Rows are kept in memory, and each change is
// synced to a log on disk before its response is sent.
import error
import server/saved_state { Tx }
import server/store
import ./access { librarian_rank, owner_rank }
import ./article { Article }
import ./change { Change }
import ./notice { Bulletin, Notice, NoticeKey }
import ./placement { Placements }
import ./query { mentions }
import ./refusals
import ./search { Search }

pub type TagStatus = active | retired

pub data SearchIndexes { reader: store.Index<Text> }

pub SearchIndexes is store.Indexes<Text, Search> {
  fn add_keys(edit self, _id: Text, search: Search) { @reader.add(search.reader) }
}

pub data PlacementIndexes { article: store.Index<Text> }

pub PlacementIndexes is store.Indexes<(Text, Text), Placements> {
  fn add_keys(edit self, key: (Text, Text), _placed: Placements) {
    (_, article) = key
    @article.add(article)
  }
}

pub data NoticeIndexes { reader: store.Index<Text>, search: store.Index<Text> }

pub NoticeIndexes is store.Indexes<NoticeKey, Notice> {
  fn add_keys(edit self, key: NoticeKey, notice: Notice) {
    (_, search) = key
    @reader.add(notice.reader)
    @search.add(search)
  }
}

pub type Tags = store.Table<Text, TagStatus>
pub type Articles = store.Table<Text, Article>
pub type Searches = store.Table<Text, Search, store.InMemory, SearchIndexes>

pub type State {
  // By name. A retired tag keeps its row, so that its name is never used again.
  pub tags: Tags = store.Table(),
  pub articles: Articles = store.Table(),
  pub searches: Searches = store.Table(),
  pub changes: store.Table<Text, Change> = store.Table(),
  // By change and article.
  pub placements: store.Table<(Text, Text), Placements, store.InMemory, PlacementIndexes> =
    store.Table(),
  pub is_joining_open: Bool = true,
  pub notices: store.Table<NoticeKey, Notice, store.InMemory, NoticeIndexes> = store.Table(),
  // These are frozen so that reading one doesn't copy it.
  pub bulletins: store.Table<Text, Frozen<Bulletin>> = store.Table(),
}

pub State is store.Tables

pub const database = saved_state.Database<State>.new()

// A rule's message can't have a hole in it. So that a limit is written only once, its number is
// read from its message when the program is built.
data Limit { most: Int, message: Literal }

fn Limit.new(message: Literal) -> Limit {
  [most] = message.words().filter_map(word => word.replace(",", "").to_int())
    else panic("a limit's message has just one number")
  Limit { most, message }
}

const tag_limit = Limit("There can be at most 10,000 tags, counting retired ones.")
const article_limit = Limit("There can be at most 10,000 articles.")
const search_limit = Limit("There can be at most 10,000 saved searches.")
const reader_search_limit = Limit("You can save at most 100 searches.")
const change_limit = Limit("There can be at most 10,000 changes.")

pub const max_notices_per_search = 5

pub fn State.is_active(self, tag: Str) -> Bool { @tags.get(tag) is some(:active) }

pub fn State.require_active(self, tag: Str) {
  if not @tags.has(tag) { fail refusals.unknown_tag(tag) }
  @require_not_retired(tag)
}

pub fn State.require_not_retired(self, tag: Str) {
  if @tags.get(tag) is some(:retired) { fail refusals.retired_tag(tag) }
}

pub fn State.count_searches(self, reader: Str) -> Int {
  @searches.count_by(it => it.reader, reader)
}

pub fn State.count_notices(self, search: Str) -> Int { @notices.count_by(it => it.search, search) }

pub fn State.open_change(self, id: Str) -> Change {
  change = error.found(@changes.get(id))
  if change.committed is not none {
    fail error.conflict("that change has been committed", code: "already_committed")
  }

  change
}

pub fn State.set_placements(edit self, change: Str, article: Str, take placed: Placements) {
  if placed.is_empty() {
    @placements.remove((change, article))
  } else {
    @placements.put((change, article), placed)
  }
}

// Its placements go too, or a later article with the same id would inherit them.
pub fn State.remove_article(edit self, id: Str) {
  @articles.remove(id)
  for key in @placements.all_with_key(it => it.article, id).keys() { @placements.remove(key) }
}

pub fn State.remove_change(edit self, id: Str) {
  @changes.remove(id)
  _ = @placements.remove_range(:under(id))
}

// Whether each notice and bulletin is either as it was, or gone.
pub spec fn only_removes_notices(before: State, after: State) -> Bool {
  every key: NoticeKey {
    after.notices.row(key) is none or identical(after.notices.row(key), before.notices.row(key))
  }
    and every id: Text {
      after.bulletins.row(id) is none
        or identical(after.bulletins.row(id), before.bulletins.row(id))
    }
}

// A bulletin goes with the last of its notices.
pub fn State.remove_notice(edit self, key: NoticeKey) {
  (bulletin, _) = key
  @notices.remove(key)
  if @notices.count_under(bulletin) == 0 { @bulletins.remove(bulletin) }
}

pub fn State.remove_search(edit self, id: Str) {
  claim only_removes_notices(old self, self)

  @searches.remove(id)
  for key in @notices.all_with_key(it => it.search, id).keys() { @remove_notice(key) }
}

// The library calls this as the member who has been removed.
pub fn State.remove_member(edit self, edit tx: Tx, _member_id: Str) {
  claim only_removes_notices(old self, self)
  claim every id: Text {
    if (old @searches).row(id) is some(search) and search.reader != tx.user_id {
      @searches.row(id) == some(search)
    }
  }

  ids = @searches.all_with_key(it => it.reader, tx.user_id).keys()
  for id in ids {
    invariant every other: Text {
      @searches.row(other) == (old @searches).row(other)
        or (@searches.row(other) is none and ids.has(other))
    }

    @remove_search(id)
  }
}

pub State is saved_state.Stored {
  keeps_members = true

  // This runs after every change, whichever route made it. If a rule is broken, nothing is saved.
  // A `keeps_rule` is also proved of every route, by the `proved require` after it.
  fn rules(before: State, after: State, edit tx: Tx) {
    // A new table won't compile until it's listed here.
    State {
      tags: _,
      articles: _,
      searches: _,
      changes: _,
      placements: _,
      is_joining_open: _,
      notices: _,
      bulletins: _,
    } = after

    // The client is told only of the first rule that's broken, so roles come before limits.
    is_staff = tx.role >= librarian_rank
    is_owner = tx.role >= owner_rank
    tx.guard_rule(
      "only staff change tags, articles, changes and placements",
      is_staff or staff_tables_are_unchanged(before, after),
    )
    tx.guard_rule("only an owner commits", is_owner or not is_commit(before, after))
    tx.guard_rule(
      "only an owner opens or closes joining",
      is_owner or after.is_joining_open == before.is_joining_open,
    )

    // Tags
    tx.guard_rule("articles have only active tags", articles_have_active_tags(before, after))
    tx.guard_rule("searches name only active tags", searches_name_active_tags(before, after))
    if not tx.skips_proof {
      // Those two are proved of every row, and not just of the ones that they read.
      proved require if articles_are_current(before) { articles_are_current(after) }
      proved require if searches_are_current(before) { searches_are_current(after) }
    }

    kept_by_commit = tx.keeps_rule(
      "only a commit retires a tag",
      is_commit(before, after) or not retires_a_tag(before, after),
    )
    proved require kept_by_commit

    kept_retired = tx.keeps_rule(
      "a tag is never forgotten, or brought back",
      tags_are_never_forgotten_or_revived(before, after),
    )
    proved require kept_retired

    // Changes, articles and searches
    kept_final =
      tx.keeps_rule("a committed change is final", committed_changes_are_final(before, after))
    proved require kept_final

    kept_titles = tx.keeps_rule(
      "a commit changes only the tags of articles",
      not is_commit(before, after) or articles_are_only_retagged(before, after),
    )
    proved require kept_titles

    kept_searches = tx.keeps_rule(
      "only its reader changes a search, unless a commit rewrites its query",
      searches_respect_readers(before, after, tx.user_id),
    )
    proved require kept_searches

    // Limits
    tx.guard_rule(
      "the vocabulary has a limit",
      after.tags.size() <= tag_limit.most,
      message: tag_limit.message,
    )
    tx.guard_rule(
      "the articles have a limit",
      after.articles.size() <= article_limit.most,
      message: article_limit.message,
    )
    tx.guard_rule(
      "the searches have a limit",
      after.searches.size() <= search_limit.most,
      message: search_limit.message,
    )
    tx.guard_rule(
      "each reader's searches have a limit",
      after.count_searches(tx.user_id) <= reader_search_limit.most,
      message: reader_search_limit.message,
    )
    tx.guard_rule(
      "the changes have a limit",
      after.changes.size() <= change_limit.most,
      message: change_limit.message,
    )

    // Notices
    kept_as_made = tx.keeps_rule(
      "only a commit leaves a notice, and none is edited",
      notices_stay_as_a_commit_made_them(before, after),
    )
    proved require kept_as_made

    tx.guard_rule(
      "only its reader removes a notice, unless it's pushed out",
      notices_are_only_dismissed_or_pushed_out(before, after, tx.user_id),
    )
    tx.guard_rule(
      "a notice belongs to a search and its reader",
      notices_belong_to_searches(before, after),
    )
    tx.guard_rule(
      "a bulletin lasts just as long as its notices",
      bulletins_last_as_long_as_notices(before, after),
    )
    tx.guard_rule("each search's notices have a limit", notices_are_within_limit(before, after))
  }
}

pub spec fn articles_are_current(state: State) -> Bool {
  every id: Text {
    if state.articles.row(id) is some(article) {
      every tag in article.tags { state.tags.row(tag) is some(:active) }
    }
  }
}

pub spec fn searches_are_current(state: State) -> Bool {
  every id: Text {
    if state.searches.row(id) is some(search) {
      every tag: Text {
        if mentions(search.query, tag) { state.tags.row(tag) is some(:active) }
      }
    }
  }
}

pub proof fn new_state_is_current() {
  claim articles_are_current(State {}) and searches_are_current(State {})
}

fn is_commit(before: State, after: State) -> Bool {
  not after.changes.all_changes(before.changes, (_, _, change) => change?.committed is none)
}

fn retires_a_tag(before: State, after: State) -> Bool {
  not after.tags.all_changes(before.tags, (_, _, status) => status is some(:active))
}

fn staff_tables_are_unchanged(before: State, after: State) -> Bool {
  after.tags.all_changes(before.tags, (_, _, _) => false)
    and after.articles.all_changes(before.articles, (_, _, _) => false)
    and after.changes.all_changes(before.changes, (_, _, _) => false)
    and after.placements.all_changes(before.placements, (_, _, _) => false)
}

// A retirement can break these two in rows that weren't edited, so then all of them count as new.
fn articles_have_active_tags(before: State, after: State) -> Bool {
  checked = if retires_a_tag(before, after) { State {} } else { before }
  after.articles.all_changes(checked.articles, (_, _, article) => {
    (article else return true).tags.all(tag => after.is_active(tag))
  })
}

fn searches_name_active_tags(before: State, after: State) -> Bool {
  checked = if retires_a_tag(before, after) { State {} } else { before }
  after.searches.all_new_values(
    checked.searches,
    search => search.query,
    query => query.terms().all(tag => after.is_active(tag)),
  )
}

fn tags_are_never_forgotten_or_revived(before: State, after: State) -> Bool {
  after.tags.all_changes(before.tags, (_, old_status, new_status) => {
    old_status is not some(:retired) and new_status is not none
  })
}

fn committed_changes_are_final(before: State, after: State) -> Bool {
  after.changes.all_old_rows(before.changes, change => change.committed is none)
}

fn articles_are_only_retagged(before: State, after: State) -> Bool {
  after.articles.all_changes(before.articles, (_, was, now) => was?.title == now?.title)
}

fn searches_respect_readers(before: State, after: State, user: Str) -> Bool {
  may_rewrite = is_commit(before, after)
  after.searches.all_changes(before.searches, (_, old_search, new_search) => {
    match (old_search, new_search) {
      (some(was), some(now)) =>
        was.reader == now.reader and (was.reader == user or (may_rewrite and was.name == now.name))
      (some(search), none) | (none, some(search)) => search.reader == user
      (none, none) => true
    }
  })
}

fn notices_stay_as_a_commit_made_them(before: State, after: State) -> Bool {
  may_add = is_commit(before, after)
  in_notices = after.notices.all_changes(before.notices, (_, was, now) => {
    now is none or (was is none and may_add)
  })

  in_notices and after.bulletins.all_changes(before.bulletins, (_, was, now) => {
    now is none or (was is none and may_add)
  })
}

fn notices_are_only_dismissed_or_pushed_out(before: State, after: State, user: Str) -> Bool {
  may_push_out = is_commit(before, after)
  after.notices.all_changes(before.notices, ((_, search), was, _) => {
    (was else return true).reader == user
      or (may_push_out and after.count_notices(search) == max_notices_per_search)
  })
}

fn notices_belong_to_searches(before: State, after: State) -> Bool {
  have_searches = after.notices.all_changes(before.notices, ((_, search), _, now) => {
    now is none or after.searches.get(search)?.reader == now?.reader
  })

  have_searches and after.searches.all_changes(before.searches, (id, _, now) => {
    now is not none or after.count_notices(id) == 0
  })
}

fn bulletins_last_as_long_as_notices(before: State, after: State) -> Bool {
  after.notices.all_changes(
    before.notices,
    ((bulletin, _), _, _) => is_kept_if_needed(after, bulletin),
  ) and after.bulletins.all_changes(before.bulletins, (id, _, _) => is_kept_if_needed(after, id))
}

fn is_kept_if_needed(state: State, bulletin: Str) -> Bool {
  state.bulletins.has(bulletin) == (state.notices.count_under(bulletin) > 0)
}

fn notices_are_within_limit(before: State, after: State) -> Bool {
  after.notices.all_changes(before.notices, ((_, search), _, _) => {
    after.count_notices(search) <= max_notices_per_search
  })
}
