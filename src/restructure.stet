// Commits a change.
import bitset { BitSet }
import error
import ./change { Change, Receipt }
import ./fingerprint { fingerprint }
import ./notice { Bulletin, Notice, lists }
import ./notify { describes, leaves_notices, needs_notice, notify, tells }
import ./query { Query, holds, same_terms }
import ./report
import ./save_trial {
  articles_stay_current, keeps_its_results, save_trial, searches_stay_current, stores_articles,
  stores_searches, stores_tags, unaffected_stored_searches_keep_their_results,
}
import ./state { State, articles_are_current, searches_are_current }
import ./stored_trial { covers_articles, covers_searches, try_change }
import ./trial { ArticleTrial, SearchTrial, Trial }

// The trial is run again here, in the same transaction that saves it.
pub fn commit(edit state: State, id: Str, review: Str, owner: Str, now: Moment, bulletin_id: Str) {
  // It saves the trial that was reviewed, and only if every article is placed.
  claim if succeeds {
    try_change(old state, id) returns trial
      and review == fingerprint(trial)
      and every article in trial.articles { article.unplaced.is_empty() }
      and stores_tags(trial.plan, old state.tags, state.tags)
      and stores_articles(trial, old state.articles, state.articles)
      and stores_searches(trial, old state.searches, state.searches)
      and leaves_notices(trial, bulletin_id, now, old state, state)
  }

  // The rule for notices, in terms of what's stored.
  claim if succeeds {
    every search_id: Text {
      is_told(search_id, bulletin_id, old state, state)
        or (keeps_its_results(search_id, old state, state)
          and state.searches.row(search_id) == (old state).searches.row(search_id))
    }
  }

  // The rule for readers, in terms of what's stored.
  claim if succeeds and try_change(old state, id) returns trial {
    every search_id: Text {
      keeps_its_results(search_id, old state, state)
        or any search in trial.searches { search.id == search_id and search.is_affected() }
    }
  }

  // Titles and names may have changed since the review, and stay as they were last saved.
  claim every key: Text {
    state.articles.row(key)?.title == (old state).articles.row(key)?.title
      and state.searches.row(key)?.name == (old state).searches.row(key)?.name
  }

  // No tag is forgotten, or brought back.
  claim every tag: Text {
    state.tags.row(tag) == (old state).tags.row(tag)
      or ((old state).tags.row(tag) is not some(:retired) and state.tags.row(tag) is not none)
  }

  claim if articles_are_current(old state) { articles_are_current(state) }
  claim if searches_are_current(old state) { searches_are_current(state) }

  // Nothing else changes, but for the notices and the receipt.
  claim identical(state.placements, old state.placements)
  claim state.changes.differs_only_at(old state.changes, id)
  claim if succeeds {
    (old state).changes.row(id) is some(was)
      and state.changes.row(id) is some(change)
      and change.committed is some(receipt)
      and receipt.by == owner
      and receipt.at == now
      and change == Change { ..was, committed: change.committed }
  }

  // A placed trial that was reviewed is never refused, and a refusal changes nothing.
  claim if try_change(old state, id) returns trial {
    succeeds
      == (review == fingerprint(trial)
        and every article in trial.articles { article.unplaced.is_empty() })
  }

  claim if fails { identical(state, old state) }

  trial = try_change(state, id)
  if trial.is_blocked() {
    fail error.conflict("some articles match neither side of a split", code: "unplaced_articles")
  }

  if review != fingerprint(trial) {
    fail error.conflict("the trial isn't the one that was reviewed", code: "stale_review")
  }

  save_trial(edit state, trial)
  proof unaffected_stored_searches_keep_their_results(trial, old state, state)
  proof articles_stay_current(trial, old state, state)
  proof searches_stay_current(trial, old state, state)
  notify(edit state, trial, bulletin_id, now)
  proof readers_are_told(trial, bulletin_id, now, old state, state)
  receipt = Receipt { by: owner, at: now, totals: report.totals(trial) }
  _ = state.changes.update(id, change => { change.committed = receipt })
}

// Whether a stored search's reader has a notice under this bulletin, which has its stored name and
// lists exactly the stored articles that it gained and lost.
spec fn is_told(id: Str, bulletin_id: Str, before: State, after: State) -> Bool {
  was = before.searches.row(id) else return false
  now = after.searches.row(id) else return false
  notice = after.notices.row((bulletin_id, id)) else return false
  bulletin = after.bulletins.row(bulletin_id) else return false
  notice.reader == was.reader and notice.name == was.name and every article_id: Text {
    is_listed_if_changed(article_id, was.query, now.query, notice, bulletin.value, before, after)
  }
}

// Whether a notice lists a stored article as gained just if it was, and likewise as lost.
spec fn is_listed_if_changed(
  id: Str,
  old_query: Query,
  new_query: Query,
  notice: Notice,
  bulletin: Bulletin,
  before: State,
  after: State,
) -> Bool {
  was_found = before.articles.row(id) is some(article) and holds(old_query, article.tags)
  is_found = after.articles.row(id) is some(article) and holds(new_query, article.tags)
  lists(bulletin, notice.gained, id) == (is_found and not was_found)
    and lists(bulletin, notice.lost, id) == (was_found and not is_found)
}

proof fn readers_are_told(
  trial: Trial,
  bulletin_id: Str,
  now: Moment,
  before: State,
  after: State,
) {
  require covers_articles(trial, before.articles) and covers_searches(trial, before.searches)
  require stores_articles(trial, before.articles, after.articles)
  require stores_searches(trial, before.searches, after.searches)
  require leaves_notices(trial, bulletin_id, now, before, after)
  claim every id: Text {
    is_told(id, bulletin_id, before, after)
      or (keeps_its_results(id, before, after)
        and after.searches.row(id) == before.searches.row(id))
  }

  unaffected_stored_searches_keep_their_results(trial, before, after)
  prove every search in trial.searches {
    if needs_notice(search) { is_told(search.id, bulletin_id, before, after) }
  } by {
    if after.notices.row((bulletin_id, search.id)) is some(notice)
        and after.bulletins.row(bulletin_id) is some(bulletin) {
      lists_what_changed(search, trial, notice, bulletin.value, now, before, after)
    }
  }
}

proof fn lists_what_changed(
  search: SearchTrial,
  trial: Trial,
  notice: Notice,
  bulletin: Bulletin,
  now: Moment,
  before: State,
  after: State,
) {
  require any each in trial.searches { identical(each, search) }
  require tells(notice, search, trial) and describes(bulletin, trial, now)
  require covers_articles(trial, before.articles)
  require stores_articles(trial, before.articles, after.articles)
  claim every id: Text {
    is_listed_if_changed(id, search.before.query, search.query, notice, bulletin, before, after)
  }

  lists_by_position(bulletin, notice.gained, trial.articles)
  lists_by_position(bulletin, notice.lost, trial.articles)
  prove every article in trial.articles {
    is_listed_if_changed(
      article.id, search.before.query, search.query, notice, bulletin, before, after,
    )
  } by {
    if after.articles.row(article.id) is some(saved) {
      same_terms(search.query, saved.tags, article.tags)
    }
  }
}

proof fn lists_by_position(bulletin: Bulletin, positions: BitSet, articles: [ArticleTrial]) {
  require every j, later in articles {
    every i in 0..j { articles[i].id < later.id }
  }

  require every at: Int {
    if positions.has(at) {
      0 <= at < articles.size and bulletin.articles.get(at) == some(articles[at].id)
    }
  }

  claim every at, article in articles {
    lists(bulletin, positions, article.id) == positions.has(at)
  }

  claim every id: Text {
    if lists(bulletin, positions, id) {
      any article in articles { article.id == id }
    }
  }
}
