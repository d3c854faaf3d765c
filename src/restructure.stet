// Tries a change on the stored articles and searches, and commits it.
import error
import ./article { Article }
import ./change { Receipt }
import ./report
import ./search { Search }
import ./state { State }
import ./steps
import ./trial { Candidate, Trial }

// Nothing of a trial is stored, so it's never out of date. Its rows are in the order of their ids.
pub fn try_change(state: State, id: Str) -> Trial {
  change = state.open_change(id)
  plan = steps.plan_for(change.steps, state)
  candidates = state.articles.all().to_list().map(((article_id, article)) => Candidate {
    id: article_id,
    article,
    placed: state.placements.get((id, article_id)) else Map(),
  })

  trial.run(plan, candidates, state.searches.all().to_list())
}

// The tags that the change would add to the vocabulary, even if no article takes them.
pub fn new_tags(state: State, trial: Trial) -> List<Text> {
  trial.plan.targets().filter(tag => not state.tags.has(tag))
}

// The trial is run again here, in the same transaction that saves it.
pub fn commit(edit state: State, id: Str, review: Str, owner: Str, now: Moment) {
  trial = try_change(state, id)
  if trial.is_blocked() {
    fail error.conflict("some articles match neither side of a split", code: "unplaced_articles")
  }

  if review != report.fingerprint(trial) {
    fail error.conflict("the trial isn't the one that was reviewed", code: "stale_review")
  }

  apply(edit state, trial)
  receipt = Receipt { by: owner, at: now, totals: report.totals(trial) }
  _ = state.changes.update(id, change => { change.committed = receipt })
}

fn apply(edit state: State, trial: Trial) {
  proved require every article in trial.articles { article.unplaced.is_empty() }

  for tag in trial.plan.targets() { state.tags.put(tag, :active) }
  for tag in trial.plan.retired_tags() { state.tags.put(tag, :retired) }
  for article in trial.articles {
    if article.is_retagged() {
      state.articles.put(article.id, Article { ..article.before, tags: article.tags })
    }
  }

  for search in trial.searches {
    if search.is_rewritten() {
      state.searches.put(search.id, Search { ..search.before, query: search.query })
    }
  }
}
