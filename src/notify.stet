// Leaves a notice for each search that a commit changes.
import ./fingerprint { gained_or_lost }
import ./notice { Bulletin, Notice }
import ./state { State, max_notices_per_search }
import ./syntax
import ./trial { SearchTrial, Trial }

fn is_changed(search: SearchTrial) -> Bool { search.is_rewritten() or search.is_affected() }

pub fn notify(edit state: State, trial: Trial, bulletin_id: Str, now: Moment) {
  if not trial.searches.any(is_changed) { return }

  state.bulletins.insert(bulletin_id, Frozen.of(bulletin_of(trial, now)))
  for search in trial.searches {
    if is_changed(search) {
      make_room(edit state, search.id)
      state.notices.insert((bulletin_id, search.id), notice_of(trial, search))
    }
  }
}

// If a search has all the notices that it may, removes the oldest that gained and lost nothing, or
// else the oldest.
fn make_room(edit state: State, search: Str) {
  if state.count_notices(search) < max_notices_per_search { return }

  latest_first = state.notices.all_with_key(it => it.search, search).keys()
  harmless = latest_first.filter(key => {
    state.notices.read(key, notice => notice.kept_its_results()) == true
  })

  state.remove_notice(harmless.last() else latest_first[latest_first.size - 1])
}

fn bulletin_of(trial: Trial, now: Moment) -> Bulletin {
  involved = gained_or_lost(trial.searches)
  var articles = Map<Int, Text>()
  for at, article in trial.articles {
    if involved.has(at) { articles[at] = article.id }
  }

  Bulletin { at: now, causes: trial.causes.all, articles }
}

fn notice_of(trial: Trial, search: SearchTrial) -> Notice {
  Notice {
    reader: search.before.reader,
    name: search.before.name,
    before: syntax.write(search.before.query),
    after: syntax.write(search.query),
    gained: search.gained,
    lost: search.lost,
    because: trial.causes.of_search(search.before.query, search.query),
  }
}
