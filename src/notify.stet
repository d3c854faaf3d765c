// Leaves a notice for each search that a commit changes.
import ./fingerprint { gained_or_lost }
import ./notice { Bulletin, Notice }
import ./state { State }
import ./syntax
import ./trial { SearchTrial, Trial }

fn is_changed(search: SearchTrial) -> Bool { search.is_rewritten() or search.is_affected() }

pub fn notify(edit state: State, trial: Trial, bulletin_id: Str, now: Moment) {
  if not trial.searches.any(is_changed) { return }

  state.bulletins.insert(bulletin_id, Frozen.of(bulletin_of(trial, now)))
  for search in trial.searches {
    if is_changed(search) {
      state.notices.insert((bulletin_id, search.id), notice_of(trial, search))
    }
  }
}

fn bulletin_of(trial: Trial, now: Moment) -> Bulletin {
  involved = gained_or_lost(trial.searches)
  var articles = Map<Int, Text>()
  for at, article in trial.articles {
    if involved.has(at) { articles[at] = article.id }
  }

  Bulletin { at: now, causes: trial.causes.all, articles }
}

fn notice_of(trial: Trial, search: SearchTrial) -> Notice {
  Notice {
    reader: search.before.reader,
    name: search.before.name,
    before: syntax.write(search.before.query),
    after: syntax.write(search.query),
    gained: search.gained,
    lost: search.lost,
    because: trial.causes.of_search(search.before.query, search.query),
  }
}
