// Rewrites a saved search in the vocabulary that a plan leaves.
import ./plan { Placements, Plan, gives, needs_placing, successors }
import ./query { Query, holds, mentions }
import ./simplify { simplify }

// How to read a tag that's retired with no successor: as being on no article, or on every one.
pub type Reading = strict | loose

// A search that names none of the plan's tags is left exactly as its reader wrote it.
pub fn rewrite(plan: Plan, query: Query, reading: Reading) -> Query {
  claim every tag: Text {
    if mentions(result, tag) { not plan.retires(tag) }
  }

  claim if reading is :strict {
    every before: Set<Text> {
      every after: Set<Text> {
        if stands_in(plan, query, before, after) { holds(result, after) == holds(query, before) }
      }
    }
  }

  if query.terms().all(tag => successors(plan.fates, tag) == [tag]) {
    proof left_alone(plan, query)
    return query
  }

  simplify(substitute(plan, query, reading))
}

// Whether an article has a successor of each of the query's tags just if it had the tag itself.
pub spec fn stands_in(plan: Plan, query: Query, before: Set<Text>, after: Set<Text>) -> Bool {
  every tag: Text {
    if mentions(query, tag) {
      before.has(tag) == any next in successors(plan.fates, tag) { after.has(next) }
    }
  }
}

fn substitute(plan: Plan, query: Query, reading: Reading) -> Query {
  claim every tag: Text {
    if mentions(result, tag) { not plan.retires(tag) }
  }

  claim if reading is :strict {
    every before: Set<Text> {
      every after: Set<Text> {
        if stands_in(plan, query, before, after) { holds(result, after) == holds(query, before) }
      }
    }
  }

  match query {
    :term(tag) => match plan.fates.get(tag) {
      none => query
      some(:merged(into)) => :term(into)
      some(:split(first, second)) => :group(:any_of, [:term(first.tag), :term(second.tag)])
      some(:dropped) => :group(if reading is :strict { :any_of } else { :all_of }, [])
    }
    :negated(inner) => :negated(substitute(plan, inner, reading))
    :group(join, parts) => :group(join, parts.map(part => substitute(plan, part, reading)))
  }
}

proof fn left_alone(plan: Plan, query: Query) {
  require every tag: Text {
    if mentions(query, tag) { successors(plan.fates, tag) == [tag] }
  }

  claim every before: Set<Text> {
    every after: Set<Text> {
      if stands_in(plan, query, before, after) { holds(query, after) == holds(query, before) }
    }
  }
}

// Whether a tag has successors, and no other tag of this article leads to any of them. That's so of
// a tag that's renamed or split into new names, and of one that the plan has nothing to do with.
pub spec fn is_kept_apart(plan: Plan, tag: Str, tags: Set<Text>) -> Bool {
  plan.fates.get(tag) is not some(:dropped) and every other in tags {
    other == tag
      or every next in successors(plan.fates, other) { not successors(plan.fates, tag).has(next) }
  }
}

// A search whose tags are all kept apart neither gains nor loses an article that has been placed,
// whatever the splits' conditions say.
pub proof fn keeps_its_meaning(
  plan: Plan,
  query: Query,
  tags: Set<Text>,
  terms: Set<Text>,
  placed: Placements,
) {
  require every tag: Text {
    if mentions(query, tag) { is_kept_apart(plan, tag, tags) }
  }

  claim if plan.retag(tags, terms, placed) returns retagged and retagged.unplaced.is_empty() {
    holds(rewrite(plan, query, :strict), retagged.tags) == holds(query, tags)
  }

  if plan.retag(tags, terms, placed) returns retagged and retagged.unplaced.is_empty() {
    prove every tag: Text {
      if mentions(query, tag) {
        tags.has(tag) == any next in successors(plan.fates, tag) { retagged.tags.has(next) }
      }
    }

    prove stands_in(plan, query, tags, retagged.tags)
  }
}
