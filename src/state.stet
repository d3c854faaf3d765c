// The stored data, and the rules that it follows. Rows are kept in memory, and each change is
// synced to a log on disk before its response is sent.
import server/saved_state { Tx }
import server/store
import ./access { librarian_rank }
import ./article { Article }
import ./refusals

pub type TagStatus = active | retired

pub type State {
  // By name. A retired tag keeps its row, so that its name is never used again.
  pub tags: store.Table<Text, TagStatus> = store.Table(),
  pub articles: store.Table<Text, Article> = store.Table(),
}

pub State is store.Tables

pub const database = saved_state.Database<State>.new()

pub const max_tags = 10_000
pub const max_articles = 10_000

pub fn State.is_active(self, tag: Str) -> Bool { @tags.get(tag) is some(:active) }

pub fn State.require_active(self, tag: Str) {
  status = @tags.get(tag) else fail refusals.unknown_tag(tag)
  if status is :retired { fail refusals.retired_tag(tag) }
}

pub State is saved_state.Stored {
  keeps_members = true

  // This runs after every change, whichever route made it. If a rule is broken, nothing is saved.
  fn rules(before: State, after: State, edit tx: Tx) {
    // A new table won't compile until it's listed here.
    State { tags, articles } = after

    is_staff = tx.role >= librarian_rank
    tx.guard_rule("only staff change tags", tags.all_changes(before.tags, (_, _, _) => is_staff))
    by_staff = articles.all_changes(before.articles, (_, _, _) => is_staff)
    tx.guard_rule("only staff change articles", by_staff)

    has_active_tags = articles.all_new_values(
      before.articles,
      article => article.tags,
      names => names.all(tag => after.is_active(tag)),
    )
    tx.guard_rule("an article is only given active tags", has_active_tags)

    tx.guard_rule(
      "the vocabulary has a limit",
      tags.size() <= max_tags,
      message: "There can be at most 10,000 tags, counting retired ones.",
    )
    tx.guard_rule(
      "the articles have a limit",
      articles.size() <= max_articles,
      message: "There can be at most 10,000 articles.",
    )
  }
}
