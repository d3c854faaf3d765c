// Tidies a query without changing its meaning. What's left stays in the order it was written in.
import ./query { Join, Query, holds, mentions }

pub fn simplify(query: Query) -> Query {
  claim every terms: Set<Text> { holds(result, terms) == holds(query, terms) }
  claim every term: Text {
    if mentions(result, term) { mentions(query, term) }
  }

  match query {
    :term(_) => query
    :negated(inner) => negation(simplify(inner))
    :group(join, parts) => joined(join, parts.map(part => simplify(part)))
  }
}

table opposite(join: Join) -> Join {
  :all_of => :any_of
  :any_of => :all_of
}

fn negation(take query: Query) -> Query {
  claim every terms: Set<Text> { holds(result, terms) == not holds(query, terms) }
  claim every term: Text {
    if mentions(result, term) { mentions(query, term) }
  }

  match query {
    :negated(inner) => inner
    :group(join, []) => :group(opposite(join), [])
    else => :negated(query)
  }
}

spec fn group_holds(join: Join, parts: [Query], terms: Set<Text>) -> Bool {
  match join {
    :all_of => every part in parts { holds(part, terms) }
    :any_of => any part in parts { holds(part, terms) }
  }
}

spec fn group_mentions(parts: [Query], term: Str) -> Bool {
  any part in parts { mentions(part, term) }
}

// Joins parts that are already simple.
fn joined(join: Join, parts: [Query]) -> Query {
  claim every terms: Set<Text> { holds(result, terms) == group_holds(join, parts, terms) }
  claim every term: Text {
    if mentions(result, term) { group_mentions(parts, term) }
  }

  flat = flattened(join, parts)
  if is_decided(join, flat) { return :group(opposite(join), []) }

  kept = without_redundant(join, without_absorbed(join, flat))
  if kept is [only] { only } else { :group(join, kept) }
}

// `a and (b and a) and true` becomes `a and b`.
fn flattened(join: Join, parts: [Query]) -> List<Query> {
  claim every terms: Set<Text> {
    group_holds(join, result, terms) == group_holds(join, parts, terms)
  }

  claim every term: Text {
    if group_mentions(result, term) { group_mentions(parts, term) }
  }

  without_repeats(parts.flat_map(part => members(join, part)))
}

fn members(join: Join, part: Query) -> List<Query> {
  claim every terms: Set<Text> { group_holds(join, result, terms) == holds(part, terms) }
  claim every term: Text { group_mentions(result, term) == mentions(part, term) }

  if part is :group(inner_join, inner) and inner_join == join { inner } else { [part] }
}

fn without_repeats(parts: [Query]) -> List<Query> {
  claim every part in result { parts.has(part) }
  claim every part in parts { result.has(part) }

  var distinct = List<Query>()
  for part in parts {
    if not distinct.has(part) { distinct.push(part) }
  }

  distinct
}

// `a and false` and `a and not a` match nothing, and their opposites match everything.
fn is_decided(join: Join, parts: [Query]) -> Bool {
  claim if result {
    every terms: Set<Text> { group_holds(join, parts, terms) == (join is :any_of) }
  }

  parts.any(part => match part {
    :group(inner_join, []) => inner_join != join
    :negated(inner) => parts.has(inner)
    else => false
  })
}

// `a and (a or b)` and `a or (a and b)` both become `a`.
fn without_absorbed(join: Join, parts: [Query]) -> List<Query> {
  claim every terms: Set<Text> {
    group_holds(join, result, terms) == group_holds(join, parts, terms)
  }

  claim every part in result { parts.has(part) }

  parts.filter(part => not is_absorbed(join, part, parts))
}

fn is_absorbed(join: Join, part: Query, siblings: [Query]) -> Bool {
  part is :group(inner_join, inner)
    and inner_join != join
    and inner.any(member => member is not :group(_, _) and siblings.has(member))
}

// `(a or b) and (b or a or c)` becomes `a or b`. Of two parts that are alike, the first stays.
fn without_redundant(join: Join, take parts: List<Query>) -> List<Query> {
  claim every terms: Set<Text> {
    group_holds(join, result, terms) == group_holds(join, old parts, terms)
  }

  claim every part in result { (old parts).has(part) }

  var kept = List<Query>()
  for part in take parts {
    // Tags are the commonest parts, and their repeats have already gone.
    if part is not :term(_) {
      if kept.any(other => is_redundant(join, part, other)) { continue }
      kept.retain(other => not is_redundant(join, other, part))
    }

    kept.push(part)
  }

  kept
}

fn is_redundant(join: Join, part: Query, sibling: Query) -> Bool {
  claim if result {
    every terms: Set<Text> {
      holds(part, terms) == holds(sibling, terms) or holds(part, terms) == (join is :all_of)
    }
  }

  if part is :group(kind, own) and sibling is :group(other_kind, theirs) {
    kind != join
      and kind == other_kind
      and theirs.all(wanted => own.any(member => is_alike(member, wanted)))
  } else {
    is_alike(part, sibling)
  }
}

// Whether two simple queries differ only in the order of their groups' parts.
fn is_alike(a: Query, b: Query) -> Bool {
  claim if result {
    every terms: Set<Text> { holds(a, terms) == holds(b, terms) }
  }

  match a {
    :term(name) => b is :term(other) and other == name
    :negated(inner) => b is :negated(other) and is_alike(inner, other)
    :group(join, parts) => {
      :group(other_join, others) = b else return false
      if other_join != join or others.size != parts.size { return false }

      // Searching each list for the other's parts would double the work at every level.
      var twins = List<Int>()
      for done, part in parts {
        invariant twins.size == done and every i, at in twins {
          0 <= at < others.size
            and every terms: Set<Text> { holds(parts[i], terms) == holds(others[at], terms) }
        }

        twins.push(others.find_where(other => is_alike(part, other)) else return false)
      }

      for at in 0..others.size {
        if not twins.has(at) { return false }
      }

      true
    }
  }
}
