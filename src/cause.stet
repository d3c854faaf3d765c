// Which of a change's steps bear on a search. Staff see that in a trial, and readers in a notice.
import bitset { BitSet }
import json { Json }
import ./index { Index }
import ./plan { Plan, successors }
import ./query { Query, mentions }

// A tag that's split, retired or merged into another, and its successors.
pub data Cause is Json { tag: Text, into: List<Text> }

// All of a plan's causes, sorted by tag. They're indexed because a commit may ask about thousands
// of them for each of thousands of searches.
pub type Causes { pub readonly all: List<Cause>, by_tag: Index, by_successor: Index }

pub fn Causes.new(plan: Plan) -> Causes {
  moved = plan.fates.keys().filter(tag => successors(plan.fates, tag) != [tag])
  all = moved.sorted().map(tag => Cause { tag, into: successors(plan.fates, tag).sorted() })
  Causes {
    all,
    by_tag: Index(all.map(cause => Set.of([cause.tag]))),
    by_successor: Index(all.map(cause => Set.of(cause.into))),
  }
}

// The positions in `all` of the causes that bear on a search with these two queries.
pub fn Causes.of_search(self, before: Query, after: Query) -> BitSet {
  var found = @by_tag.select(any_term_of(before))
  found.add_all(@by_successor.select(any_term_of(after)))
  found
}

fn any_term_of(query: Query) -> Query {
  :group(:any_of, query.terms().map<Query>(tag => :term(tag)))
}

pub fn pick(all: [Cause], positions: BitSet) -> List<Cause> { positions.list().map(at => all[at]) }
