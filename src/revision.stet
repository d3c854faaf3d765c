// Revises a change, and carries its placements over to the new steps.
import error
import ./change { Change }
import ./placement { HalfNames, Placements, Side, Splits, is_placed_in, splits_in }
import ./state { State }

// The splits of a change before and after a revision. `heirs` leads from a tag to the split in
// `after` that counts as the same one.
data Revision { before: Splits, after: Splits, heirs: Map<Text, Text> }

// A placement that can't stay is deleted if `may_drop`, and otherwise the revision is refused.
pub fn revise(edit state: State, id: Str, revised: Change, may_drop: Bool) {
  claim if succeeds and revision_of(old state, id, revised) returns revision {
    every article: Text {
      was = (old state).placements.row((id, article)) else Map()
      now = state.placements.row((id, article)) else Map()
      is_carried_over(revision, was, now, may_drop)
    }
  }

  // A stored side only has a meaning beside the steps that name its halves.
  claim if succeeds { state.changes.row(id) == some(revised) }
  claim if fails { identical(state, old state) }

  revision = revision_of(state, id, revised)
  rows = state.placements.all().under(id).to_list()
  lost = rows.sum(((_, placed)) => revision.count_lost(placed))
  if lost > 0 and not may_drop {
    fail error.conflict(
      "this would delete {lost} of the change's placements, so it needs drop_placements",
      code: "placements_lost",
    )
  }

  prove every (_, placed) in rows { may_drop or revision.count_lost(placed) == 0 }
  state.changes.put(id, revised)
  for done, (key, placed) in rows {
    invariant every i in 0..done {
      is_carried_over(revision, rows[i].1, state.placements.row(rows[i].0) else Map(), may_drop)
    }

    invariant every i in done..rows.size {
      identical(state.placements.row(rows[i].0), some(rows[i].1))
    }

    invariant every other: (Text, Text) {
      if (old state).placements.row(other) is none { state.placements.row(other) is none }
    }

    carried = revision.carry_over(placed)
    prove is_carried_over(revision, placed, carried, may_drop)
    if carried != placed { state.set_placements(key.0, key.1, carried) }
    prove is_carried_over(revision, placed, state.placements.row(key) else Map(), may_drop)
  }

  prove every article: Text {
    if (old state).placements.row((id, article)) is some(was) {
      any (key, placed) in rows { key == (id, article) and identical(placed, was) }
    }
  }

  prove every article: Text {
    was = (old state).placements.row((id, article)) else Map()
    now = state.placements.row((id, article)) else Map()
    is_carried_over(revision, was, now, may_drop)
  }
}

spec fn is_carried_over(
  revision: Revision,
  was: Placements,
  now: Placements,
  may_drop: Bool,
) -> Bool {
  is_as_chosen(revision, was, now) and (may_drop or loses_none(revision, was, now))
}

spec fn has_same_halves(side: Side, halves: HalfNames, other: Side, others: HalfNames) -> Bool {
  every half: Text {
    is_placed_in(half, side, halves) == is_placed_in(half, other, others)
  }
}

// Whether each of an article's placements comes from one that it had, and has the same halves as
// all that it comes from.
spec fn is_as_chosen(revision: Revision, was: Placements, now: Placements) -> Bool {
  every heir, side in now {
    (any tag, _ in was { revision.heirs.get(tag) == some(heir) }) and every tag, chosen in was {
      if revision.heirs.get(tag) == some(heir) {
        revision.before.get(tag) is some(old_halves)
          and revision.after.get(heir) is some(new_halves)
          and has_same_halves(chosen, old_halves, side, new_halves)
      }
    }
  }
}

spec fn loses_none(revision: Revision, was: Placements, now: Placements) -> Bool {
  every tag, _ in was { revision.heirs.get(tag) is some(heir) and now.has(heir) }
}

fn revision_of(state: State, id: Str, revised: Change) -> Revision {
  stored = state.changes.get(id) else panic("only a stored change is revised")
  after = splits_in(revised.steps)
  Revision { before: splits_in(stored.steps), after, heirs: heirs_among(state, after.keys()) }
}

// Leads to each of these tags from itself, and from each tag that one or more commits have merged
// into it.
fn heirs_among(state: State, tags: [Text]) -> Map<Text, Text> {
  merged_into = committed_merges(state)
  var heirs = Map<Text, Text>()
  for heir in tags {
    // This ends, since a tag that's merged into another is retired for good.
    var pending: List<Text> = [heir]
    while pending.pop() is some(tag) {
      heirs[tag] = heir
      if merged_into.get(tag) is some(sources) { pending.extend(sources) }
    }
  }

  heirs
}

// The other tags that a commit has merged straight into each tag.
fn committed_merges(state: State) -> Map<Text, List<Text>> {
  var merged_into = Map<Text, List<Text>>()
  state.changes.with_prefix("", (_, change) => {
    if change.committed is none { return }
    for step in change.steps {
      :merge(merge) = step else continue
      for tag in merge.from {
        if tag != merge.into { merged_into.get_or_insert(merge.into, []).push(tag) }
      }
    }
  })

  merged_into
}

fn Revision.count_lost(self, placed: Placements) -> Int {
  claim result >= 0
  claim if result == 0 { loses_none(self, placed, @carry_over(placed)) }

  carried = @carry_over(placed)
  placed.count((tag, _) => not (@heirs.get(tag) is some(heir) and carried.has(heir)))
}

// An article stays placed in a split only if all of its placements that meet there come to one
// side.
fn Revision.carry_over(self, placed: Placements) -> Placements {
  claim is_as_chosen(self, placed, result)

  var sides = Map<Text, Side?>()
  for tag, side in placed {
    invariant every heir, _ in sides {
      any from, _ in placed { @heirs.get(from) == some(heir) }
    }

    invariant every from, chosen in placed {
      if not _rest.has(from) and @heirs.get(from) is some(heir) {
        sides.get(heir) is some(agreed)
          and @before.get(from) is some(old_halves)
          and @after.get(heir) is some(new_halves)
          and (agreed is none
            or (agreed is some(kept) and has_same_halves(chosen, old_halves, kept, new_halves)))
      }
    }

    heir = @heirs.get(tag) else continue
    was = @before.get(tag) else panic("a placement goes when its split does")
    halves = @after.get(heir) else panic("only a split's tag is an heir")
    now = halves.side_of(was.names_of(side))
    sides[heir] = if sides.get(heir) is some(other) and other != now { none } else { now }
  }

  var carried = Placements()
  for heir, side in sides {
    invariant every tag, kept in carried { sides.get(tag) == some(some(kept)) }

    if side is some(agreed) { carried[heir] = agreed }
  }

  carried
}
