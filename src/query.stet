// The and, or and not expressions of saved searches and of splits' conditions, and what they mean.

pub type Join = all_of | any_of

// A term is a tag's name. In a condition it may also be a word of the title, as in "title:refund".
// `true` is a group that needs all of nothing, and `false` one that needs any of nothing.
pub type Query = term(Text) | negated(Query) | group(Join, List<Query>)

pub const title_prefix = "title:"

// The meaning of a query, for an article that has these terms. The claims about searches all rest
// on this.
pub spec fn holds(query: Query, terms: Set<Text>) -> Bool {
  match query {
    :term(name) => terms.has(name)
    :negated(inner) => not holds(inner, terms)
    :group(:all_of, parts) => every part in parts { holds(part, terms) }
    :group(:any_of, parts) => any part in parts { holds(part, terms) }
  }
}

// The order of a set makes no difference.
pub proof fn same_terms(query: Query, a: Set<Text>, b: Set<Text>) {
  require a == b
  claim holds(query, a) == holds(query, b)
}

pub fn Query.matches(self, terms: Set<Text>) -> Bool {
  claim result == holds(self, terms)

  match self {
    :term(name) => terms.has(name)
    :negated(inner) => not inner.matches(terms)
    :group(:all_of, parts) => parts.all(part => part.matches(terms))
    :group(:any_of, parts) => parts.any(part => part.matches(terms))
  }
}

pub spec fn mentions(query: Query, term: Str) -> Bool {
  match query {
    :term(name) => name == term
    :negated(inner) => mentions(inner, term)
    :group(_, parts) => any part in parts { mentions(part, term) }
  }
}

// Every term that's written in the query, with any repeats.
pub fn Query.terms(self) -> List<Text> {
  claim every term: Text { result.has(term) == mentions(self, term) }

  match self {
    :term(name) => [name]
    :negated(inner) => inner.terms()
    :group(_, parts) => parts.flat_map(part => part.terms())
  }
}
