// Saves a trial's tags, articles and searches, and proves what that does to the stored rows.
import ./article { Article }
import ./plan { Plan, is_target }
import ./query { holds, same_terms }
import ./search { Search }
import ./state { Articles, Searches, State, Tags, articles_are_current, searches_are_current }
import ./stored_trial { covers_articles, covers_searches }
import ./trial { Trial }

pub fn save_trial(edit state: State, trial: Trial) {
  proved require every article in trial.articles { article.unplaced.is_empty() }
  proved require covers_articles(trial, state.articles) and covers_searches(trial, state.searches)

  save_tags(edit state.tags, trial.plan)
  save_articles(edit state.articles, trial)
  save_searches(edit state.searches, trial)
}

// Whether the plan's tags are retired or active in `after`, and the others are as they were.
pub spec fn stores_tags(plan: Plan, before: Tags, after: Tags) -> Bool {
  every tag: Text {
    if plan.retires(tag) {
      after.row(tag) is some(:retired)
    } else if is_target(plan, tag) {
      after.row(tag) is some(:active)
    } else {
      after.row(tag) == before.row(tag)
    }
  }
}

fn save_tags(edit tags: Tags, plan: Plan) {
  claim stores_tags(plan, old tags, tags)

  targets = plan.targets()
  for done, tag in targets {
    invariant every name: Text {
      tags.row(name) == if targets[..done].has(name) { some(:active) } else { (old tags).row(name) }
    }

    tags.put(tag, :active)
  }

  retired = plan.retired_tags()
  for done, tag in retired {
    invariant every name: Text {
      if retired[..done].has(name) {
        tags.row(name) is some(:retired)
      } else {
        tags.row(name) == if targets.has(name) { some(:active) } else { (old tags).row(name) }
      }
    }

    tags.put(tag, :retired)
  }
}

// Whether each article has the trial's tags and is otherwise as it was, and none is added.
pub spec fn stores_articles(trial: Trial, before: Articles, after: Articles) -> Bool {
  every id: Text { (after.row(id) is none) == (before.row(id) is none) }
    and every article in trial.articles {
      after.row(article.id) == some(Article { ..article.before, tags: article.tags })
    }
}

fn save_articles(edit articles: Articles, trial: Trial) {
  proved require covers_articles(trial, articles)
  claim stores_articles(trial, old articles, articles)

  for done, article in trial.articles {
    invariant every i, each in trial.articles {
      articles.row(each.id)
        == some(if i < done { Article { ..each.before, tags: each.tags } } else { each.before })
    }

    if article.is_retagged() {
      articles.put(article.id, Article { ..article.before, tags: article.tags })
    }
  }
}

// Whether each search has the trial's query and is otherwise as it was, and none is added.
pub spec fn stores_searches(trial: Trial, before: Searches, after: Searches) -> Bool {
  every id: Text { (after.row(id) is none) == (before.row(id) is none) }
    and every search in trial.searches {
      after.row(search.id) == some(Search { ..search.before, query: search.query })
    }
}

fn save_searches(edit searches: Searches, trial: Trial) {
  proved require covers_searches(trial, searches)
  claim stores_searches(trial, old searches, searches)

  for done, search in trial.searches {
    invariant every i, each in trial.searches {
      searches.row(each.id)
        == some(if i < done { Search { ..each.before, query: each.query } } else { each.before })
    }

    if search.is_rewritten() {
      searches.put(search.id, Search { ..search.before, query: search.query })
    }
  }
}

// Whether a stored search is still there, and finds the same stored articles.
pub spec fn keeps_its_results(id: Str, before: State, after: State) -> Bool {
  was = before.searches.row(id) else return true
  now = after.searches.row(id) else return false
  every article_id: Text {
    (before.articles.row(article_id) is some(article) and holds(was.query, article.tags))
      == (after.articles.row(article_id) is some(article) and holds(now.query, article.tags))
  }
}

pub proof fn unaffected_stored_searches_keep_their_results(
  trial: Trial,
  before: State,
  after: State,
) {
  require covers_articles(trial, before.articles) and covers_searches(trial, before.searches)
  require stores_articles(trial, before.articles, after.articles)
  require stores_searches(trial, before.searches, after.searches)
  claim every id: Text {
    keeps_its_results(id, before, after)
      or any search in trial.searches { search.id == id and search.is_affected() }
  }

  prove every search in trial.searches {
    if not search.is_affected() { keeps_its_results(search.id, before, after) }
  } by {
    prove every article in trial.articles {
      after.articles.row(article.id) is some(saved)
        and holds(search.query, saved.tags) == holds(search.query, article.tags)
    } by {
      if after.articles.row(article.id) is some(saved) {
        same_terms(search.query, saved.tags, article.tags)
      }
    }
  }
}

pub proof fn articles_stay_current(trial: Trial, before: State, after: State) {
  require covers_articles(trial, before.articles)
  require stores_tags(trial.plan, before.tags, after.tags)
  require stores_articles(trial, before.articles, after.articles)
  claim if articles_are_current(before) { articles_are_current(after) }

  prove every id: Text {
    if before.articles.row(id) is some(was) {
      any article in trial.articles { article.id == id and identical(article.before, was) }
    }
  }
}

pub proof fn searches_stay_current(trial: Trial, before: State, after: State) {
  require covers_searches(trial, before.searches)
  require stores_tags(trial.plan, before.tags, after.tags)
  require stores_searches(trial, before.searches, after.searches)
  claim if searches_are_current(before) { searches_are_current(after) }
}
