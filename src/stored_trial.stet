// Tries a stored change on the stored articles and searches.
import ./placement { Placements }
import ./plan { Plan, gives, needs_placing }
import ./state { Articles, Searches, State }
import ./steps
import ./trial { ArticleTrial, Candidate, Trial }

// Nothing of a trial is stored, so it's never out of date. Its rows are in the order of their ids.
pub fn try_change(state: State, id: Str) -> Trial {
  claim if succeeds {
    covers_articles(result, state.articles) and covers_searches(result, state.searches)
  }

  // It follows this change's steps and placements, and only while the change is open.
  claim if succeeds {
    state.changes.row(id) is some(change)
      and change.committed is none
      and steps.plan_for(change.steps, state) returns plan
      and identical(result.plan, plan)
  }

  claim if succeeds {
    every article in result.articles {
      is_retagged_by(
        result.plan,
        article,
        article.before.terms(),
        state.placements.row((id, article.id)) else Map(),
      )
    }
  }

  change = state.open_change(id)
  plan = steps.plan_for(change.steps, state)
  candidates = state.articles.all().to_list().map(((article_id, article)) => Candidate {
    id: article_id,
    article,
    placed: state.placements.get((id, article_id)) else Map(),
  })

  trial.run(plan, candidates, state.searches.all().to_list())
}

// Whether the trial starts from each stored article, in the order of their ids, and from no others.
pub spec fn covers_articles(trial: Trial, articles: Articles) -> Bool {
  rows = articles.entries()
  trial.articles.size == rows.size and every i, article in trial.articles {
    article.id == rows[i].0 and identical(article.before, rows[i].1)
  }
}

pub spec fn covers_searches(trial: Trial, searches: Searches) -> Bool {
  rows = searches.entries()
  trial.searches.size == rows.size
    and every i, search in trial.searches { search.id == rows[i].0 and search.before == rows[i].1 }
}

// Whether the article has just the tags that the plan gives it, and is unplaced for just those that
// it gives no half of.
spec fn is_retagged_by(
  plan: Plan,
  article: ArticleTrial,
  terms: Set<Text>,
  placed: Placements,
) -> Bool {
  every next: Text {
    article.tags.has(next)
      == any tag in article.before.tags { gives(plan, tag, next, terms, placed) }
  }
    and every tag: Text {
      article.unplaced.has(tag)
        == (article.before.tags.has(tag) and needs_placing(plan, tag, terms, placed))
    }
}

// The tags that the change would add to the vocabulary, even if no article takes them.
pub fn new_tags(state: State, trial: Trial) -> List<Text> {
  trial.plan.targets().filter(tag => not state.tags.has(tag))
}
