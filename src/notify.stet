// Leaves a notice for each search that a commit changes, and proves that its reader is told just
// what the search gained and lost.
import bitset { BitSet }
import ./cause { bears_on }
import ./notice { Bulletin, Notice, NoticeKey, lists }
import ./query { Query, holds, same_terms }
import ./save_trial {
  keeps_its_results, stores_articles, stores_searches,
  unaffected_stored_searches_keep_their_results,
}
import ./state { State, max_notices_per_search, only_removes_notices }
import ./stored_trial { covers_articles, covers_searches }
import ./syntax
import ./trial { ArticleTrial, SearchTrial, Trial, gained_or_lost, is_gained_or_lost }

// ## The rule, in terms of what's stored

// Whether a stored search's reader has a notice under this bulletin, which has its stored name and
// lists exactly the stored articles that it gained and lost.
pub spec fn is_told(id: Str, bulletin_id: Str, before: State, after: State) -> Bool {
  was = before.searches.row(id) else return false
  now = after.searches.row(id) else return false
  notice = after.notices.row((bulletin_id, id)) else return false
  bulletin = after.bulletins.row(bulletin_id) else return false
  notice.reader == was.reader and notice.name == was.name and every article_id: Text {
    is_listed_if_changed(article_id, was.query, now.query, notice, bulletin.value, before, after)
  }
}

// Whether a notice lists a stored article as gained just if it was, and likewise as lost.
spec fn is_listed_if_changed(
  id: Str,
  old_query: Query,
  new_query: Query,
  notice: Notice,
  bulletin: Bulletin,
  before: State,
  after: State,
) -> Bool {
  was_found = before.articles.row(id) is some(article) and holds(old_query, article.tags)
  is_found = after.articles.row(id) is some(article) and holds(new_query, article.tags)
  lists(bulletin, notice.gained, id) == (is_found and not was_found)
    and lists(bulletin, notice.lost, id) == (was_found and not is_found)
}

// ## The rule, in terms of the trial

spec fn needs_notice(search: SearchTrial) -> Bool {
  search.query != search.before.query
    or any at: Int { search.gained.has(at) or search.lost.has(at) }
}

// Whether a notice is for this search's reader, and says just what the trial does to the search.
spec fn tells(notice: Notice, search: SearchTrial, trial: Trial) -> Bool {
  notice.reader == search.before.reader
    and notice.name == search.before.name
    and notice.before == syntax.write(search.before.query)
    and notice.after == syntax.write(search.query)
    and every at: Int {
      notice.gained.has(at) == search.gained.has(at) and notice.lost.has(at) == search.lost.has(at)
    }
    and every at: Int {
      notice.because.has(at)
        == (0 <= at < trial.causes.all.size
          and bears_on(trial.causes.all[at], search.before.query, search.query))
    }
}

// Whether a bulletin has the trial's causes, and each article that a search gains or loses.
spec fn describes(bulletin: Bulletin, trial: Trial, now: Moment) -> Bool {
  bulletin.at == now
    and bulletin.causes == trial.causes.all
    and every at, article in trial.articles {
      if is_gained_or_lost(at, trial.searches) { bulletin.articles.get(at) == some(article.id) }
    }
}

// Whether each search that the trial changes has a notice under this bulletin, and no other is new.
pub spec fn leaves_notices(
  trial: Trial,
  bulletin_id: Str,
  now: Moment,
  before: State,
  after: State,
) -> Bool {
  every search in trial.searches {
    if needs_notice(search) {
      after.notices.row((bulletin_id, search.id)) is some(notice)
        and tells(notice, search, trial)
        and after.bulletins.row(bulletin_id) is some(bulletin)
        and describes(bulletin.value, trial, now)
    }
  }
    and every key: NoticeKey {
      after.notices.row(key) is none
        or identical(after.notices.row(key), before.notices.row(key))
        or (key.0 == bulletin_id
          and before.notices.row(key) is none
          and any search in trial.searches { search.id == key.1 and needs_notice(search) })
    }
    and every id: Text {
      after.bulletins.row(id) is none
        or identical(after.bulletins.row(id), before.bulletins.row(id))
        or (id == bulletin_id and before.bulletins.row(id) is none)
    }
}

// ## Leaving the notices

pub fn notify(edit state: State, trial: Trial, bulletin_id: Str, now: Moment) {
  proved require every j, later in trial.searches {
    every i in 0..j { trial.searches[i].id < later.id }
  }

  require not state.bulletins.has(bulletin_id) and state.notices.count_under(bulletin_id) == 0
  claim leaves_notices(trial, bulletin_id, now, old state, state)

  if not trial.searches.any(is_changed) { return }

  for done, search in trial.searches {
    invariant every i in 0..done {
      if needs_notice(trial.searches[i]) {
        state.notices.row((bulletin_id, trial.searches[i].id)) is some(notice)
          and tells(notice, trial.searches[i], trial)
      }
    }

    invariant every key: NoticeKey {
      state.notices.row(key) is none
        or identical(state.notices.row(key), (old state).notices.row(key))
        or (key.0 == bulletin_id
          and any each in trial.searches { each.id == key.1 and needs_notice(each) })
    }

    invariant every id: Text {
      state.bulletins.row(id) is none
        or identical(state.bulletins.row(id), (old state).bulletins.row(id))
    }

    if is_changed(search) {
      make_room(edit state, search.id)
      state.notices.insert((bulletin_id, search.id), notice_of(trial, search))
    }
  }

  state.bulletins.insert(bulletin_id, Frozen.of(bulletin_of(trial, now)))
}

fn is_changed(search: SearchTrial) -> Bool {
  claim result == needs_notice(search)

  search.is_rewritten() or search.is_affected()
}

// If a search has all the notices that it may, removes the oldest that gained and lost nothing, or
// else the oldest.
fn make_room(edit state: State, search: Str) {
  claim only_removes_notices(old state, state)
  claim every key: NoticeKey {
    identical(state.notices.row(key), (old state).notices.row(key))
      or (state.notices.row(key) is none and key.1 == search)
  }

  if state.count_notices(search) < max_notices_per_search { return }

  latest_first = state.notices.all_with_key(it => it.search, search).keys()
  harmless = latest_first.filter(key => {
    state.notices.read(key, notice => notice.kept_its_results()) == true
  })

  state.remove_notice(harmless.last() else latest_first[latest_first.size - 1])
}

fn bulletin_of(trial: Trial, now: Moment) -> Bulletin {
  claim describes(result, trial, now)

  involved = gained_or_lost(trial.searches)
  var articles = Map<Int, Text>()
  for at, article in trial.articles {
    if involved.has(at) { articles[at] = article.id }
  }

  Bulletin { at: now, causes: trial.causes.all, articles }
}

fn notice_of(trial: Trial, search: SearchTrial) -> Notice {
  claim tells(result, search, trial)

  Notice {
    reader: search.before.reader,
    name: search.before.name,
    before: syntax.write(search.before.query),
    after: syntax.write(search.query),
    gained: search.gained,
    lost: search.lost,
    because: trial.causes.of_search(search.before.query, search.query),
  }
}

// ## Why the rule for the trial gives the rule for what's stored

pub proof fn readers_are_told(
  trial: Trial,
  bulletin_id: Str,
  now: Moment,
  before: State,
  after: State,
) {
  require covers_articles(trial, before.articles) and covers_searches(trial, before.searches)
  require stores_articles(trial, before.articles, after.articles)
  require stores_searches(trial, before.searches, after.searches)
  require leaves_notices(trial, bulletin_id, now, before, after)
  claim every id: Text {
    is_told(id, bulletin_id, before, after)
      or (keeps_its_results(id, before, after)
        and after.searches.row(id) == before.searches.row(id))
  }

  unaffected_stored_searches_keep_their_results(trial, before, after)
  prove every search in trial.searches {
    if needs_notice(search) { is_told(search.id, bulletin_id, before, after) }
  } by {
    if after.notices.row((bulletin_id, search.id)) is some(notice)
        and after.bulletins.row(bulletin_id) is some(bulletin) {
      lists_what_changed(search, trial, notice, bulletin.value, now, before, after)
    }
  }
}

proof fn lists_what_changed(
  search: SearchTrial,
  trial: Trial,
  notice: Notice,
  bulletin: Bulletin,
  now: Moment,
  before: State,
  after: State,
) {
  require any each in trial.searches { identical(each, search) }
  require tells(notice, search, trial) and describes(bulletin, trial, now)
  require covers_articles(trial, before.articles)
  require stores_articles(trial, before.articles, after.articles)
  claim every id: Text {
    is_listed_if_changed(id, search.before.query, search.query, notice, bulletin, before, after)
  }

  lists_by_position(bulletin, notice.gained, trial.articles)
  lists_by_position(bulletin, notice.lost, trial.articles)
  prove every article in trial.articles {
    is_listed_if_changed(
      article.id, search.before.query, search.query, notice, bulletin, before, after,
    )
  } by {
    if after.articles.row(article.id) is some(saved) {
      same_terms(search.query, saved.tags, article.tags)
    }
  }
}

proof fn lists_by_position(bulletin: Bulletin, positions: BitSet, articles: [ArticleTrial]) {
  require every j, later in articles {
    every i in 0..j { articles[i].id < later.id }
  }

  require every at: Int {
    if positions.has(at) {
      0 <= at < articles.size and bulletin.articles.get(at) == some(articles[at].id)
    }
  }

  claim every at, article in articles {
    lists(bulletin, positions, article.id) == positions.has(at)
  }

  claim every id: Text {
    if lists(bulletin, positions, id) {
      any article in articles { article.id == id }
    }
  }
}
