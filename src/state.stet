// The stored data, and the rules that it follows. Rows are kept in memory, and each change is
// synced to a log on disk before its response is sent.
import server/saved_state { Tx }
import server/store
import ./access { librarian_rank }
import ./article { Article }
import ./change { Change }
import ./refusals
import ./search { Search }

pub type TagStatus = active | retired

pub data SearchIndexes { reader: store.Index<Text> }

pub SearchIndexes is store.Indexes<Text, Search> {
  fn add_keys(edit self, _id: Text, search: Search) { @reader.add(search.reader) }
}

pub type State {
  // By name. A retired tag keeps its row, so that its name is never used again.
  pub tags: store.Table<Text, TagStatus> = store.Table(),
  pub articles: store.Table<Text, Article> = store.Table(),
  pub searches: store.Table<Text, Search, store.InMemory, SearchIndexes> = store.Table(),
  pub changes: store.Table<Text, Change> = store.Table(),
}

pub State is store.Tables

pub const database = saved_state.Database<State>.new()

pub const max_tags = 10_000
pub const max_articles = 10_000
pub const max_searches = 10_000
pub const max_searches_per_reader = 100
pub const max_changes = 10_000

pub fn State.is_active(self, tag: Str) -> Bool { @tags.get(tag) is some(:active) }

pub fn State.require_active(self, tag: Str) {
  if not @tags.has(tag) { fail refusals.unknown_tag(tag) }
  @require_not_retired(tag)
}

pub fn State.require_not_retired(self, tag: Str) {
  if @tags.get(tag) is some(:retired) { fail refusals.retired_tag(tag) }
}

// The library calls this as the member who has been removed.
pub fn State.remove_member(edit self, edit tx: Tx, _member_id: Str) {
  for id in @searches.all_with_key(it => it.reader, tx.user_id).keys() { @searches.remove(id) }
}

pub State is saved_state.Stored {
  keeps_members = true

  // This runs after every change, whichever route made it. If a rule is broken, nothing is saved.
  fn rules(before: State, after: State, edit tx: Tx) {
    // A new table won't compile until it's listed here.
    State { tags, articles, searches, changes } = after

    is_staff = tx.role >= librarian_rank
    tx.guard_rule("only staff change tags", tags.all_changes(before.tags, (_, _, _) => is_staff))
    by_staff = articles.all_changes(before.articles, (_, _, _) => is_staff)
    tx.guard_rule("only staff change articles", by_staff)

    proposed_by_staff = changes.all_changes(before.changes, (_, _, _) => is_staff)
    tx.guard_rule("only staff propose changes", proposed_by_staff)

    has_active_tags = articles.all_new_values(
      before.articles,
      article => article.tags,
      names => names.all(tag => after.is_active(tag)),
    )
    tx.guard_rule("an article is only given active tags", has_active_tags)

    by_its_reader = searches.all_old_rows(before.searches, search => search.reader == tx.user_id)
      and searches.all_new_values(before.searches, search => search.reader, id => id == tx.user_id)
    tx.guard_rule("only its reader changes a search", by_its_reader)

    names_active_tags = searches.all_new_values(
      before.searches,
      search => search.query,
      query => query.terms().all(tag => after.is_active(tag)),
    )
    tx.guard_rule("a search is only given active tags", names_active_tags)

    tx.guard_rule(
      "the vocabulary has a limit",
      tags.size() <= max_tags,
      message: "There can be at most 10,000 tags, counting retired ones.",
    )
    tx.guard_rule(
      "the articles have a limit",
      articles.size() <= max_articles,
      message: "There can be at most 10,000 articles.",
    )
    tx.guard_rule(
      "the searches have a limit",
      searches.size() <= max_searches,
      message: "There can be at most 10,000 saved searches.",
    )
    tx.guard_rule(
      "each reader's searches have a limit",
      searches.count_by(it => it.reader, tx.user_id) <= max_searches_per_reader,
      message: "You can save at most 100 searches.",
    )
    tx.guard_rule(
      "the changes have a limit",
      changes.size() <= max_changes,
      message: "There can be at most 10,000 changes.",
    )
  }
}
