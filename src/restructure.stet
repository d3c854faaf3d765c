// Commits a change, and claims all that a commit does to the stored data.
import error
import ./change { Change, Receipt }
import ./fingerprint { fingerprint }
import ./notify { is_told, leaves_notices, notify, readers_are_told }
import ./report
import ./save_trial {
  articles_stay_current, keeps_its_results, save_trial, searches_stay_current, stores_articles,
  stores_searches, stores_tags, unaffected_stored_searches_keep_their_results,
}
import ./state { State, articles_are_current, searches_are_current }
import ./stored_trial { try_change }

// The trial is run again here, in the same transaction that saves it.
pub fn commit(edit state: State, id: Str, review: Str, owner: Str, now: Moment, bulletin_id: Str) {
  // It saves the trial that was reviewed, and only if every article is placed.
  claim if succeeds {
    try_change(old state, id) returns trial
      and review == fingerprint(trial)
      and every article in trial.articles { article.unplaced.is_empty() }
      and stores_tags(trial.plan, old state.tags, state.tags)
      and stores_articles(trial, old state.articles, state.articles)
      and stores_searches(trial, old state.searches, state.searches)
      and leaves_notices(trial, bulletin_id, now, old state, state)
  }

  // The rule for notices, in terms of what's stored.
  claim if succeeds {
    every search_id: Text {
      is_told(search_id, bulletin_id, old state, state)
        or (keeps_its_results(search_id, old state, state)
          and state.searches.row(search_id) == (old state).searches.row(search_id))
    }
  }

  // The rule for readers, in terms of what's stored.
  claim if succeeds and try_change(old state, id) returns trial {
    every search_id: Text {
      keeps_its_results(search_id, old state, state)
        or any search in trial.searches { search.id == search_id and search.is_affected() }
    }
  }

  // Titles and names may have changed since the review, and stay as they were last saved.
  claim every key: Text {
    state.articles.row(key)?.title == (old state).articles.row(key)?.title
      and state.searches.row(key)?.name == (old state).searches.row(key)?.name
  }

  // No tag is forgotten, or brought back.
  claim every tag: Text {
    state.tags.row(tag) == (old state).tags.row(tag)
      or ((old state).tags.row(tag) is not some(:retired) and state.tags.row(tag) is not none)
  }

  claim if articles_are_current(old state) { articles_are_current(state) }
  claim if searches_are_current(old state) { searches_are_current(state) }

  // Nothing else changes, but for the notices and the receipt.
  claim identical(state.placements, old state.placements)
  claim state.changes.differs_only_at(old state.changes, id)
  claim if succeeds {
    (old state).changes.row(id) is some(was)
      and state.changes.row(id) is some(change)
      and change.committed is some(receipt)
      and receipt.by == owner
      and receipt.at == now
      and change == Change { ..was, committed: change.committed }
  }

  // A placed trial that was reviewed is never refused, and a refusal changes nothing.
  claim if try_change(old state, id) returns trial {
    succeeds
      == (review == fingerprint(trial)
        and every article in trial.articles { article.unplaced.is_empty() })
  }

  claim if fails { identical(state, old state) }

  trial = try_change(state, id)
  if trial.is_blocked() {
    fail error.conflict("some articles match neither side of a split", code: "unplaced_articles")
  }

  if review != fingerprint(trial) {
    fail error.conflict("the trial isn't the one that was reviewed", code: "stale_review")
  }

  save_trial(edit state, trial)
  proof unaffected_stored_searches_keep_their_results(trial, old state, state)
  proof articles_stay_current(trial, old state, state)
  proof searches_stay_current(trial, old state, state)
  notify(edit state, trial, bulletin_id, now)
  proof readers_are_told(trial, bulletin_id, now, old state, state)
  receipt = Receipt { by: owner, at: now, totals: report.totals(trial) }
  _ = state.changes.update(id, change => { change.committed = receipt })
}
