// Revises a change, and carries its placements over to the new steps.
import error
import ./change { Change }
import ./placement { Placements, Splits, has_same_halves, splits_in }
import ./state { State }

// The splits of a change before and after a revision. `heirs` leads from a tag to the split in
// `after` that counts as the same one.
data Revision { before: Splits, after: Splits, heirs: Map<Text, Text> }

// A placement that can't stay is deleted if `may_drop`, and otherwise the revision is refused.
pub fn revise(edit state: State, id: Str, revised: Change, may_drop: Bool) {
  claim if succeeds and revision_of(old state, id, revised) returns revision {
    every article: Text {
      was = (old state).placements.row((id, article)) else Map()
      now = state.placements.row((id, article)) else Map()
      is_carried_over(revision, was, now, may_drop)
    }
  }

  // A stored side only has a meaning beside the steps that name its halves.
  claim if succeeds { state.changes.row(id) == some(revised) }
  claim if fails { identical(state, old state) }

  revision = revision_of(state, id, revised)
  keys = state.placements.all().under(id).keys()
  rows = keys.map(key => revision.carry_over(state.placements.get(key) else panic("it was listed")))
  lost = rows.sum(row => row.lost)
  if lost > 0 and not may_drop {
    fail error.conflict(
      "this would delete {lost} of the change's placements, so it needs drop_placements",
      code: "placements_lost",
    )
  }

  prove every row in rows { may_drop or row.lost == 0 }
  prove every j, later in keys {
    every i in 0..j { keys[i] != later }
  }

  prove every i, key in keys {
    state.placements.row(key) is some(was)
      and is_carried_over(revision, was, rows[i].kept, may_drop)
      and rows[i].is_changed == (rows[i].kept != was)
  }

  state.changes.put(id, revised)
  for done, key in keys {
    invariant every i in 0..done {
      was = (old state).placements.row(keys[i]) else Map()
      is_carried_over(revision, was, state.placements.row(keys[i]) else Map(), may_drop)
    }

    invariant every i in done..keys.size {
      identical(state.placements.row(keys[i]), (old state).placements.row(keys[i]))
    }

    invariant every other: (Text, Text) {
      if (old state).placements.row(other) is none { state.placements.row(other) is none }
    }

    spec placed = (old state).placements.row(key) else Map()
    prove is_carried_over(revision, placed, rows[done].kept, may_drop)
    (_, article) = key
    prove key == (id, article)
    if rows[done].is_changed { state.set_placements(id, article, rows[done].kept) }
    prove is_carried_over(revision, placed, state.placements.row(key) else Map(), may_drop)
  }

  prove every article: Text {
    if (old state).placements.row((id, article)) is not none { keys.has((id, article)) }
  }

  prove every article: Text {
    was = (old state).placements.row((id, article)) else Map()
    now = state.placements.row((id, article)) else Map()
    is_carried_over(revision, was, now, may_drop)
  }
}

spec fn is_carried_over(
  revision: Revision,
  was: Placements,
  now: Placements,
  may_drop: Bool,
) -> Bool {
  is_as_chosen(revision, was, now) and (may_drop or loses_none(revision, was, now))
}

// Whether each of an article's placements comes from one that it had, and has the same halves as
// all that it comes from.
spec fn is_as_chosen(revision: Revision, was: Placements, now: Placements) -> Bool {
  every heir, side in now {
    (any tag, _ in was { revision.heirs.get(tag) == some(heir) }) and every tag, chosen in was {
      if revision.heirs.get(tag) == some(heir) {
        revision.before.get(tag) is some(old_halves)
          and revision.after.get(heir) is some(new_halves)
          and has_same_halves(chosen, old_halves, side, new_halves)
      }
    }
  }
}

spec fn loses_none(revision: Revision, was: Placements, now: Placements) -> Bool {
  every tag, _ in was { revision.heirs.get(tag) is some(heir) and now.has(heir) }
}

fn revision_of(state: State, id: Str, revised: Change) -> Revision {
  stored = state.changes.get(id) else panic("only a stored change is revised")
  after = splits_in(revised.steps)
  Revision { before: splits_in(stored.steps), after, heirs: heirs_among(state, after.keys()) }
}

// Leads to each of these tags from itself, and from each tag that one or more commits have merged
// into it.
fn heirs_among(state: State, tags: [Text]) -> Map<Text, Text> {
  merged_into = committed_merges(state)
  var heirs = Map<Text, Text>()
  for heir in tags {
    // This ends, since a tag that's merged into another is retired for good.
    var pending: List<Text> = [heir]
    while pending.pop() is some(tag) {
      heirs[tag] = heir
      if merged_into.get(tag) is some(sources) { pending.extend(sources) }
    }
  }

  heirs
}

// The other tags that a commit has merged straight into each tag.
fn committed_merges(state: State) -> Map<Text, List<Text>> {
  var merged_into = Map<Text, List<Text>>()
  state.changes.with_prefix("", (_, change) => {
    if change.committed is none { return }
    for step in change.steps {
      :merge(merge) = step else continue
      for tag in merge.from {
        if tag != merge.into { merged_into.get_or_insert(merge.into, []).push(tag) }
      }
    }
  })

  merged_into
}

// What a revision makes of one article's placements. `lost` is how many of them can't stay.
data Carried { kept: Placements, lost: Size, is_changed: Bool }

// An article stays placed in a split only if all of its placements that meet there come to one
// side.
fn Revision.carry_over(self, placed: Placements) -> Carried {
  claim is_as_chosen(self, placed, result.kept)
  claim if result.lost == 0 { loses_none(self, placed, result.kept) }
  claim result.is_changed == (result.kept != placed)

  var kept = Placements(), lost_splits = Set<Text>()
  for tag, side in placed {
    invariant every heir, _ in kept {
      any from, _ in placed { @heirs.get(from) == some(heir) }
    }

    invariant every from, chosen in placed {
      if not _rest.has(from) and @heirs.get(from) is some(heir) and not lost_splits.has(heir) {
        kept.get(heir) is some(agreed)
          and @before.get(from) is some(old_halves)
          and @after.get(heir) is some(new_halves)
          and has_same_halves(chosen, old_halves, agreed, new_halves)
      }
    }

    heir = @heirs.get(tag) else continue
    was = @before.get(tag) else panic("a placement goes when its split does")
    now = @after.get(heir) else panic("only a split's tag is an heir")
    if now.same_side(side, was) is some(same) and (kept.get(heir) else same) == same {
      kept[heir] = same
    } else {
      lost_splits.add(heir)
    }
  }

  kept.retain((heir, _) => not lost_splits.has(heir))
  lost = placed.count((tag, _) => not (@heirs.get(tag) is some(heir) and kept.has(heir)))
  is_changed = kept != placed
  Carried { kept, lost, is_changed }
}
