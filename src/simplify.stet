// Tidies a query without changing its meaning. What's left stays in the order it was written in.
import ./query { Join, Query, holds, mentions }

pub fn simplify(query: Query) -> Query {
  claim every terms: Set<Text> { holds(result, terms) == holds(query, terms) }
  claim every term: Text {
    if mentions(result, term) { mentions(query, term) }
  }

  match query {
    :term(_) => query
    :negated(inner) => negation(simplify(inner))
    :group(join, parts) => {
      simple = parts.map(part => simplify(part))

      // Without this step, the first claim takes a long search.
      prove every terms: Set<Text> {
        every i, part in parts { holds(simple[i], terms) == holds(part, terms) }
      }

      joined(join, simple)
    }
  }
}

table opposite(join: Join) -> Join {
  :all_of => :any_of
  :any_of => :all_of
}

fn negation(take query: Query) -> Query {
  claim every terms: Set<Text> { holds(result, terms) == not holds(query, terms) }
  claim every term: Text {
    if mentions(result, term) { mentions(query, term) }
  }

  match query {
    :negated(inner) => inner
    :group(join, []) => :group(opposite(join), [])
    else => :negated(query)
  }
}

spec fn group_holds(join: Join, parts: [Query], terms: Set<Text>) -> Bool {
  match join {
    :all_of => every part in parts { holds(part, terms) }
    :any_of => any part in parts { holds(part, terms) }
  }
}

spec fn group_mentions(parts: [Query], term: Str) -> Bool {
  any part in parts { mentions(part, term) }
}

// Joins parts that are already simple.
fn joined(join: Join, parts: [Query]) -> Query {
  claim every terms: Set<Text> { holds(result, terms) == group_holds(join, parts, terms) }
  claim every term: Text {
    if mentions(result, term) { group_mentions(parts, term) }
  }

  flat = flattened(join, parts)
  if is_decided(join, flat) { return :group(opposite(join), []) }

  kept = needed_parts(join, flat)
  if kept is [only] { only } else { :group(join, kept) }
}

// Lists each member once, so `a and (b and a) and true` becomes `a and b`.
fn flattened(join: Join, parts: [Query]) -> List<Query> {
  claim every terms: Set<Text> {
    group_holds(join, result, terms) == group_holds(join, parts, terms)
  }

  claim every term: Text {
    if group_mentions(result, term) { group_mentions(parts, term) }
  }

  listed = parts.flat_map(part => members(join, part))
  var flat = List<Query>()
  for member in listed {
    if not flat.has(member) { flat.push(member) }
  }

  prove every member in flat { listed.has(member) }
  prove every member in listed { flat.has(member) }
  flat
}

fn members(join: Join, part: Query) -> List<Query> {
  claim every terms: Set<Text> { group_holds(join, result, terms) == holds(part, terms) }
  claim every term: Text { group_mentions(result, term) == mentions(part, term) }

  if part is :group(inner_join, inner) and inner_join == join { inner } else { [part] }
}

// `a and false` and `a and not a` match nothing, and their opposites match everything.
fn is_decided(join: Join, parts: [Query]) -> Bool {
  claim if result {
    every terms: Set<Text> { group_holds(join, parts, terms) == (join is :any_of) }
  }

  parts.any(part => match part {
    :group(inner_join, []) => inner_join != join
    :negated(inner) => parts.has(inner)
    else => false
  })
}

// Drops the parts that others beside them make needless. No two are written the same, so every tag
// is needed, and a `not` and a group each have their own test.
fn needed_parts(join: Join, parts: [Query]) -> List<Query> {
  claim every terms: Set<Text> {
    group_holds(join, result, terms) == group_holds(join, parts, terms)
  }

  claim every part in result { parts.has(part) }

  var kept = List<Query>()
  for done, part in parts {
    invariant every each in kept { parts.has(each) }

    // If none of the kept parts decides the group, then nor does one that was dropped for them.
    invariant every terms: Set<Text> {
      if every each in kept { holds(each, terms) == (join is :all_of) } {
        every i in 0..done {
          holds(parts[i], terms) == (join is :all_of) or has_a_lone_sibling(join, parts[i], parts)
        }
      }
    }

    match part {
      :term(_) => {}
      // `not (a or b) and not (b or a)` becomes `not (a or b)`.
      :negated(_) => if kept.any(other => is_alike(part, other)) { continue }
      :group(_, _) => {
        // This comes first, so a group that it drops is never a reason to drop another.
        if has_a_lone_sibling(join, part, parts) { continue }

        // Of two groups with the same parts, the first stays.
        if kept.any(other => has_all_parts_of(join, part, other)) { continue }
        kept.retain(other => not has_all_parts_of(join, other, part))
      }
    }

    kept.push(part)
  }

  kept
}

// Whether a group has a tag or a `not` that's also beside it, written just the same. So
// `a and (a or b)` and `a or (a and b)` both become `a`.
fn has_a_lone_sibling(join: Join, group: Query, siblings: [Query]) -> Bool {
  group is :group(kind, own)
    and kind != join
    and own.any(member => member is not :group(_, _) and siblings.has(member))
}

// Whether a group has all the parts of another beside it, in any order. So
// `(a or b) and (b or a or c)` becomes `a or b`.
fn has_all_parts_of(join: Join, group: Query, sibling: Query) -> Bool {
  claim if result {
    every terms: Set<Text> {
      holds(group, terms) == holds(sibling, terms) or holds(group, terms) == (join is :all_of)
    }
  }

  group is :group(kind, own)
    and sibling is :group(other_kind, theirs)
    and kind != join
    and kind == other_kind
    and theirs.all(wanted => own.any(member => is_alike(member, wanted)))
}

// Whether two simple queries differ only in the order of their groups' parts.
fn is_alike(a: Query, b: Query) -> Bool {
  claim if result {
    every terms: Set<Text> { holds(a, terms) == holds(b, terms) }
  }

  match a {
    :term(name) => b is :term(other) and other == name
    :negated(inner) => b is :negated(other) and is_alike(inner, other)
    :group(join, parts) => {
      :group(other_join, others) = b else return false
      if other_join != join or others.size != parts.size { return false }

      // Searching each list for the other's parts would double the work at every level.
      var twins = List<Int>()
      for done, part in parts {
        invariant twins.size == done and every i, at in twins {
          0 <= at < others.size
            and every terms: Set<Text> { holds(parts[i], terms) == holds(others[at], terms) }
        }

        twins.push(others.find_where(other => is_alike(part, other)) else return false)
      }

      for at in 0..others.size {
        if not twins.has(at) { return false }
      }

      true
    }
  }
}
