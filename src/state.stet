// The stored data, and the rules that it follows. Rows are kept in memory, and each change is
// synced to a log on disk before its response is sent.
import server/saved_state { Tx }
import server/store
import ./access { librarian_rank }

pub type TagStatus = active | retired

pub type State {
  // By name. A retired tag keeps its row, so that its name is never used again.
  pub tags: store.Table<Text, TagStatus> = store.Table(),
}

pub State is store.Tables

pub const database = saved_state.Database<State>.new()

pub const max_tags = 10_000

pub State is saved_state.Stored {
  keeps_members = true

  // This runs after every change, whichever route made it. If a rule is broken, nothing is saved.
  fn rules(before: State, after: State, edit tx: Tx) {
    // A new table won't compile until it's listed here.
    State { tags } = after

    is_staff = tx.role >= librarian_rank
    tx.guard_rule("only staff change tags", tags.all_changes(before.tags, (_, _, _) => is_staff))
    tx.guard_rule(
      "the vocabulary has a limit",
      tags.size() <= max_tags,
      message: "There can be at most 10,000 tags, counting retired ones.",
    )
  }
}
