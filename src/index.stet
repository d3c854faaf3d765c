// Runs a query on all the articles at once, since a trial runs thousands of them twice. An article
// is known by its position in `rows`.
import bitset { BitSet }
import ./query { Query, holds }

pub type Index { pub readonly rows: List<Set<Text>>, by_tag: Map<Text, BitSet> }
  claim every tag: Text {
    every at: Int {
      is_listed(@by_tag, tag, at) == (0 <= at < @rows.size and @rows[at].has(tag))
    }
  }

spec fn is_listed(by_tag: Map<Text, BitSet>, tag: Str, at: Int) -> Bool {
  by_tag.get(tag) is some(found) and found.has(at)
}

pub fn Index.new(take rows: List<Set<Text>>) -> Index {
  claim identical(result.rows, old rows)

  var by_tag = Map<Text, BitSet>()
  for row, tags in rows { add_row(edit by_tag, row, tags) }

  Index { rows, by_tag }
}

fn add_row(edit by_tag: Map<Text, BitSet>, row: Size, tags: Set<Text>) {
  claim every tag: Text {
    every at: Int {
      is_listed(by_tag, tag, at)
        == (is_listed(old by_tag, tag, at) or (at == row and tags.has(tag)))
    }
  }

  for added in tags {
    invariant every tag: Text {
      every at: Int {
        is_listed(by_tag, tag, at)
          == (is_listed(old by_tag, tag, at)
            or (at == row and tags.has(tag) and not _rest.has(tag)))
      }
    }

    by_tag.get_or_insert(added, BitSet()).add(row)
  }
}

pub fn Index.select(self, query: Query) -> BitSet {
  claim every at: Int {
    result.has(at) == (0 <= at < @rows.size and holds(query, @rows[at]))
  }

  match query {
    :term(tag) => @by_tag.get(tag) else BitSet()
    :negated(inner) => @select(inner).complement(@rows.size)
    :group(:all_of, parts) => {
      var found = BitSet().complement(@rows.size)
      for done, part in parts {
        invariant every at: Int {
          found.has(at)
            == (0 <= at < @rows.size and every i in 0..done { holds(parts[i], @rows[at]) })
        }

        found.retain_all(@select(part))
      }

      found
    }
    :group(:any_of, parts) => {
      var found = BitSet()
      for done, part in parts {
        invariant every at: Int {
          found.has(at)
            == (0 <= at < @rows.size and any i in 0..done { holds(parts[i], @rows[at]) })
        }

        found.add_all(@select(part))
      }

      found
    }
  }
}
