// Tries a change on the stored articles and searches.
import error
import ./state { State }
import ./steps
import ./trial { Candidate, Trial }

// Nothing of a trial is stored, so it's never out of date. Its rows are in the order of their ids.
pub fn try_change(state: State, id: Str) -> Trial {
  change = error.found(state.changes.get(id))
  plan = steps.plan_for(change.steps, state)
  candidates = state.articles.all().to_list().map(((article_id, article)) => Candidate {
    id: article_id,
    article,
    placed: state.placements.get((id, article_id)) else Map(),
  })

  trial.run(plan, candidates, state.searches.all().to_list())
}

// The tags that the change would add to the vocabulary, even if no article takes them.
pub fn new_tags(state: State, trial: Trial) -> List<Text> {
  trial.plan.targets().filter(tag => not state.tags.has(tag))
}
