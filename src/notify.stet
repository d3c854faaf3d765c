// Leaves a notice for each search that a commit changes.
import ./cause { bears_on }
import ./notice { Bulletin, Notice, NoticeKey }
import ./state { State, max_notices_per_search, only_removes_notices }
import ./syntax
import ./trial { SearchTrial, Trial, gained_or_lost, is_gained_or_lost }

fn is_changed(search: SearchTrial) -> Bool {
  claim result == needs_notice(search)

  search.is_rewritten() or search.is_affected()
}

pub spec fn needs_notice(search: SearchTrial) -> Bool {
  search.query != search.before.query
    or any at: Int { search.gained.has(at) or search.lost.has(at) }
}

// Whether a notice is for this search's reader, and says just what the trial does to the search.
pub spec fn tells(notice: Notice, search: SearchTrial, trial: Trial) -> Bool {
  notice.reader == search.before.reader
    and notice.name == search.before.name
    and notice.before == syntax.write(search.before.query)
    and notice.after == syntax.write(search.query)
    and every at: Int {
      notice.gained.has(at) == search.gained.has(at) and notice.lost.has(at) == search.lost.has(at)
    }
    and every at: Int {
      notice.because.has(at)
        == (0 <= at < trial.causes.all.size
          and bears_on(trial.causes.all[at], search.before.query, search.query))
    }
}

// Whether a bulletin has the trial's causes, and each article that a search gains or loses.
pub spec fn describes(bulletin: Bulletin, trial: Trial, now: Moment) -> Bool {
  bulletin.at == now
    and bulletin.causes == trial.causes.all
    and every at, article in trial.articles {
      if is_gained_or_lost(at, trial.searches) { bulletin.articles.get(at) == some(article.id) }
    }
}

// Whether each search that the trial changes has a notice under this bulletin, and no other is new.
pub spec fn leaves_notices(
  trial: Trial,
  bulletin_id: Str,
  now: Moment,
  before: State,
  after: State,
) -> Bool {
  every search in trial.searches {
    if needs_notice(search) {
      after.notices.row((bulletin_id, search.id)) is some(notice)
        and tells(notice, search, trial)
        and after.bulletins.row(bulletin_id) is some(bulletin)
        and describes(bulletin.value, trial, now)
    }
  }
    and every key: NoticeKey {
      after.notices.row(key) is none
        or identical(after.notices.row(key), before.notices.row(key))
        or (key.0 == bulletin_id
          and before.notices.row(key) is none
          and any search in trial.searches { search.id == key.1 and needs_notice(search) })
    }
    and every id: Text {
      after.bulletins.row(id) is none
        or identical(after.bulletins.row(id), before.bulletins.row(id))
        or (id == bulletin_id and before.bulletins.row(id) is none)
    }
}

pub fn notify(edit state: State, trial: Trial, bulletin_id: Str, now: Moment) {
  proved require every j, later in trial.searches {
    every i in 0..j { trial.searches[i].id < later.id }
  }

  require not state.bulletins.has(bulletin_id) and state.notices.count_under(bulletin_id) == 0
  claim leaves_notices(trial, bulletin_id, now, old state, state)

  if not trial.searches.any(is_changed) { return }

  for done, search in trial.searches {
    invariant every i in 0..done {
      if needs_notice(trial.searches[i]) {
        state.notices.row((bulletin_id, trial.searches[i].id)) is some(notice)
          and tells(notice, trial.searches[i], trial)
      }
    }

    invariant every key: NoticeKey {
      state.notices.row(key) is none
        or identical(state.notices.row(key), (old state).notices.row(key))
        or (key.0 == bulletin_id
          and any each in trial.searches { each.id == key.1 and needs_notice(each) })
    }

    invariant every id: Text {
      state.bulletins.row(id) is none
        or identical(state.bulletins.row(id), (old state).bulletins.row(id))
    }

    if is_changed(search) {
      make_room(edit state, search.id)
      state.notices.insert((bulletin_id, search.id), notice_of(trial, search))
    }
  }

  state.bulletins.insert(bulletin_id, Frozen.of(bulletin_of(trial, now)))
}

// If a search has all the notices that it may, removes the oldest that gained and lost nothing, or
// else the oldest.
fn make_room(edit state: State, search: Str) {
  claim only_removes_notices(old state, state)
  claim every key: NoticeKey {
    identical(state.notices.row(key), (old state).notices.row(key))
      or (state.notices.row(key) is none and key.1 == search)
  }

  if state.count_notices(search) < max_notices_per_search { return }

  latest_first = state.notices.all_with_key(it => it.search, search).keys()
  harmless = latest_first.filter(key => {
    state.notices.read(key, notice => notice.kept_its_results()) == true
  })

  state.remove_notice(harmless.last() else latest_first[latest_first.size - 1])
}

fn bulletin_of(trial: Trial, now: Moment) -> Bulletin {
  claim describes(result, trial, now)

  involved = gained_or_lost(trial.searches)
  var articles = Map<Int, Text>()
  for at, article in trial.articles {
    if involved.has(at) { articles[at] = article.id }
  }

  Bulletin { at: now, causes: trial.causes.all, articles }
}

fn notice_of(trial: Trial, search: SearchTrial) -> Notice {
  claim tells(result, search, trial)

  Notice {
    reader: search.before.reader,
    name: search.before.name,
    before: syntax.write(search.before.query),
    after: syntax.write(search.query),
    gained: search.gained,
    lost: search.lost,
    because: trial.causes.of_search(search.before.query, search.query),
  }
}
