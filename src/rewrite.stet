// Rewrites a saved search in the vocabulary that a plan leaves.
import ./placement { Placements }
import ./plan { Plan, gives, is_target, needs_placing, successors }
import ./query { Query, holds, mentions }
import ./simplify { simplify }

// A tag that's retired with no successor is read as being on every article if it's listed here, and
// as being on none if it isn't. A reading that lists any tag is a loose one.
pub type Reading = List<Text>

pub const strict: Reading = []

// The loose readings that are tried for a search, in the order that settles a tie. Each further tag
// would double them, so four or more are all read alike.
pub fn loose_readings(plan: Plan, query: Query) -> List<Reading> {
  // Reading them all alike always comes first.
  claim every tag: Text {
    (result.first() is some(alike) and alike.has(tag))
      == (mentions(query, tag) and plan.fates.get(tag) is some(:dropped))
  }

  named = query.terms().filter(tag => plan.fates.get(tag) is some(:dropped))
  dropped = Set.of(named).keys().sorted()
  match dropped {
    [] => []
    [a, b] => [[a, b], [a], [b]]
    [a, b, c] => [[a, b, c], [a], [b], [c], [a, b], [a, c], [b, c]]
    else => [dropped]
  }
}

// A search that names none of the plan's tags is left exactly as its reader wrote it.
pub fn rewrite(plan: Plan, query: Query, reading: Reading) -> Query {
  claim every tag: Text {
    if mentions(result, tag) { not plan.retires(tag) }
  }

  claim every tag: Text {
    if mentions(result, tag) { mentions(query, tag) or is_target(plan, tag) }
  }

  claim every tags: Set<Text> {
    holds(result, tags) == holds_as_read(plan, query, reading, tags)
  }

  claim if reading == strict {
    every before: Set<Text> {
      every after: Set<Text> {
        if stands_in(plan, query, before, after) { holds(result, after) == holds(query, before) }
      }
    }
  }

  if query.terms().all(tag => successors(plan.fates, tag) == [tag]) {
    proof left_alone(plan, query, reading)
    return query
  }

  simplify(substitute(plan, query, reading))
}

// What a search from before the change means for an article that has these tags after it.
pub spec fn holds_as_read(plan: Plan, query: Query, reading: Reading, tags: Set<Text>) -> Bool {
  match query {
    :term(tag) => match plan.fates.get(tag) {
      none => tags.has(tag)
      some(:merged(into)) => tags.has(into)
      some(:split(first, second)) => tags.has(first.tag) or tags.has(second.tag)
      some(:dropped) => reading.has(tag)
    }
    :negated(inner) => not holds_as_read(plan, inner, reading, tags)
    :group(:all_of, parts) => every part in parts { holds_as_read(plan, part, reading, tags) }
    :group(:any_of, parts) => any part in parts { holds_as_read(plan, part, reading, tags) }
  }
}

// Whether an article has a successor of each of the query's tags just if it had the tag itself.
pub spec fn stands_in(plan: Plan, query: Query, before: Set<Text>, after: Set<Text>) -> Bool {
  every tag: Text {
    if mentions(query, tag) {
      before.has(tag) == any next in successors(plan.fates, tag) { after.has(next) }
    }
  }
}

fn substitute(plan: Plan, query: Query, reading: Reading) -> Query {
  claim every tag: Text {
    if mentions(result, tag) { not plan.retires(tag) }
  }

  claim every tag: Text {
    if mentions(result, tag) { mentions(query, tag) or is_target(plan, tag) }
  }

  claim every tags: Set<Text> {
    holds(result, tags) == holds_as_read(plan, query, reading, tags)
  }

  claim if reading == strict {
    every before: Set<Text> {
      every after: Set<Text> {
        if stands_in(plan, query, before, after) { holds(result, after) == holds(query, before) }
      }
    }
  }

  match query {
    :term(tag) => match plan.fates.get(tag) {
      none => query
      some(:merged(into)) => :term(into)
      some(:split(first, second)) => :group(:any_of, [:term(first.tag), :term(second.tag)])
      some(:dropped) => :group(if reading.has(tag) { :all_of } else { :any_of }, [])
    }
    :negated(inner) => :negated(substitute(plan, inner, reading))
    :group(join, parts) => :group(join, parts.map(part => substitute(plan, part, reading)))
  }
}

proof fn left_alone(plan: Plan, query: Query, reading: Reading) {
  require every tag: Text {
    if mentions(query, tag) { successors(plan.fates, tag) == [tag] }
  }

  claim every tags: Set<Text> {
    holds(query, tags) == holds_as_read(plan, query, reading, tags)
  }

  claim every before: Set<Text> {
    every after: Set<Text> {
      if stands_in(plan, query, before, after) { holds(query, after) == holds(query, before) }
    }
  }
}

// Whether a tag has successors, and no other tag of this article leads to any of them. That's so of
// a tag that's renamed or split into new names, and of one that the plan has nothing to do with.
pub spec fn is_kept_apart(plan: Plan, tag: Str, tags: Set<Text>) -> Bool {
  plan.fates.get(tag) is not some(:dropped) and every other in tags {
    other == tag
      or every next in successors(plan.fates, other) { not successors(plan.fates, tag).has(next) }
  }
}

// A search whose tags are all kept apart neither gains nor loses an article that has been placed,
// whatever the splits' conditions say.
pub proof fn keeps_its_meaning(
  plan: Plan,
  query: Query,
  tags: Set<Text>,
  terms: Set<Text>,
  placed: Placements,
) {
  require every tag: Text {
    if mentions(query, tag) { is_kept_apart(plan, tag, tags) }
  }

  claim if plan.retag(tags, terms, placed) returns retagged and retagged.unplaced.is_empty() {
    holds(rewrite(plan, query, strict), retagged.tags) == holds(query, tags)
  }

  if plan.retag(tags, terms, placed) returns retagged and retagged.unplaced.is_empty() {
    prove every tag: Text {
      if mentions(query, tag) {
        tags.has(tag) == any next in successors(plan.fates, tag) { retagged.tags.has(next) }
      }
    }

    prove stands_in(plan, query, tags, retagged.tags)
  }
}

pub spec fn has_no_not(query: Query) -> Bool {
  match query {
    :term(_) => true
    :negated(_) => false
    :group(_, parts) => every part in parts { has_no_not(part) }
  }
}

// Merges and splits never take a placed article away from a search that has no `not`, in any
// reading.
pub proof fn loses_nothing(
  plan: Plan,
  query: Query,
  reading: Reading,
  tags: Set<Text>,
  terms: Set<Text>,
  placed: Placements,
) {
  require has_no_not(query)
  require every tag: Text {
    if mentions(query, tag) { plan.fates.get(tag) is not some(:dropped) }
  }

  claim if plan.retag(tags, terms, placed) returns retagged and retagged.unplaced.is_empty() {
    if holds(query, tags) { holds(rewrite(plan, query, reading), retagged.tags) }
  }

  if plan.retag(tags, terms, placed) returns retagged and retagged.unplaced.is_empty() {
    still_holds(plan, query, reading, tags, retagged.tags)
  }
}

proof fn still_holds(
  plan: Plan,
  query: Query,
  reading: Reading,
  before: Set<Text>,
  after: Set<Text>,
) {
  require has_no_not(query)
  require every tag: Text {
    if mentions(query, tag) and before.has(tag) {
      any next in successors(plan.fates, tag) { after.has(next) }
    }
  }

  claim if holds(query, before) { holds_as_read(plan, query, reading, after) }
}
