// Which of a change's steps bear on a search. Staff see that in a trial, and readers in a notice.
import bitset { BitSet }
import json { Json }
import ./index { Index }
import ./plan { Plan, successors }
import ./query { Query, holds, mentions }

// A tag that's split, retired or merged into another, and its successors.
pub data Cause is Json { tag: Text, into: List<Text> }

// All of a plan's causes, sorted by tag. They're indexed because a commit may ask about thousands
// of them for each of thousands of searches.
pub type Causes { pub readonly all: List<Cause>, by_tag: Index, by_successor: Index }
  claim @by_tag.rows.size == @all.size and @by_successor.rows.size == @all.size
  claim every at, cause in @all {
    every tag: Text {
      @by_tag.rows[at].has(tag) == (tag == cause.tag)
        and @by_successor.rows[at].has(tag) == cause.into.has(tag)
    }
  }

spec fn is_moved(plan: Plan, tag: Str) -> Bool {
  plan.fates.get(tag) is some(fate) and not (fate is :merged(into) and into == tag)
}

// Whether these are all of the plan's causes, and no others.
pub spec fn are_causes_of(causes: [Cause], plan: Plan) -> Bool {
  every tag: Text {
    is_moved(plan, tag) == any cause in causes { cause.tag == tag }
  } and every cause in causes { has_successors(cause, plan) }
}

spec fn has_successors(cause: Cause, plan: Plan) -> Bool {
  every next: Text {
    cause.into.has(next) == successors(plan.fates, cause.tag).has(next)
  }
}

pub spec fn bears_on(cause: Cause, before: Query, after: Query) -> Bool {
  mentions(before, cause.tag) or any next in cause.into { mentions(after, next) }
}

pub fn Causes.new(plan: Plan) -> Causes {
  claim are_causes_of(result.all, plan)

  moved = plan.fates.keys().filter(tag => successors(plan.fates, tag) != [tag]).sorted()
  all = moved.map(tag => Cause { tag, into: successors(plan.fates, tag).sorted() })
  prove every tag: Text { is_moved(plan, tag) == moved.has(tag) }
  prove every at, tag in moved { all[at].tag == tag }
  Causes {
    all,
    by_tag: Index(all.map(cause => Set.of([cause.tag]))),
    by_successor: Index(all.map(cause => Set.of(cause.into))),
  }
}

// The positions in `all` of the causes that bear on a search with these two queries.
pub fn Causes.of_search(self, before: Query, after: Query) -> BitSet {
  claim every at: Int {
    result.has(at) == (0 <= at < @all.size and bears_on(@all[at], before, after))
  }

  var found = @by_tag.select(any_term_of(before))
  found.add_all(@by_successor.select(any_term_of(after)))
  found
}

fn any_term_of(query: Query) -> Query {
  claim every tags: Set<Text> {
    holds(result, tags) == any tag in tags { mentions(query, tag) }
  }

  :group(:any_of, query.terms().map<Query>(tag => :term(tag)))
}

pub fn pick(all: [Cause], positions: BitSet) -> List<Cause> {
  claim every cause: Cause {
    result.has(cause) == any at, each in all { positions.has(at) and each == cause }
  }

  positions.list().map(at => all[at])
}
