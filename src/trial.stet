// Tries a plan on a copy of the articles and searches, and compares each search's results.
import bitset { BitSet }
import ./article { Article }
import ./cause { Causes, are_causes_of }
import ./index { Index }
import ./placement { Placements }
import ./plan { Plan, gives, is_target, needs_placing }
import ./query { Query, holds, mentions }
import ./rewrite { Reading, holds_as_read, loose_readings, rewrite, strict }
import ./search { Search }

pub data ArticleTrial { id: Text, before: Article, tags: Set<Text>, unplaced: List<Text> }

pub fn ArticleTrial.is_retagged(self) -> Bool { @tags != @before.tags }

pub fn ArticleTrial.is_unplaced(self) -> Bool { not @unplaced.is_empty() }

// `gained` and `lost` are positions in the trial's articles.
pub data SearchTrial {
  id: Text,
  before: Search,
  reading: Reading,
  query: Query,
  gained: BitSet,
  lost: BitSet,
}

pub fn SearchTrial.is_rewritten(self) -> Bool { @query != @before.query }

pub fn SearchTrial.distance(self) -> Int { @gained.count() + @lost.count() }

// Whether the search is one that an owner has to be shown.
pub fn SearchTrial.is_affected(self) -> Bool {
  claim result == any at: Int { @gained.has(at) or @lost.has(at) }

  not (@gained.is_empty() and @lost.is_empty())
}

pub spec fn is_gained_or_lost(at: Int, searches: [SearchTrial]) -> Bool {
  any search in searches { search.gained.has(at) or search.lost.has(at) }
}

// The positions of the articles that any search gains or loses.
pub fn gained_or_lost(searches: [SearchTrial]) -> BitSet {
  claim every at: Int { result.has(at) == is_gained_or_lost(at, searches) }

  var involved = BitSet()
  for search in searches {
    involved.add_all(search.gained)
    involved.add_all(search.lost)
  }

  involved
}

pub type Trial {
  pub readonly plan: Plan,
  pub readonly causes: Causes,
  pub readonly articles: List<ArticleTrial>,
  pub readonly searches: List<SearchTrial>,
}
  claim every search in @searches { is_exact(search, @articles) }
  // No retired tag survives.
  claim every article in @articles {
    every tag in article.tags { not @plan.retires(tag) }
  }
  claim every search in @searches { names_no_retired_tag(search.query, @plan) }
  // Nor does a tag come from nowhere.
  claim every article in @articles {
    every tag in article.tags { article.before.tags.has(tag) or is_target(@plan, tag) }
  }
  claim every search in @searches { names_no_other_tag(search, @plan) }
  claim every search in @searches { is_read_as(search, @plan, search.reading) }
  claim are_causes_of(@causes.all, @plan)

// Whether a search is said to gain and lose just the articles that it does.
pub spec fn is_exact(search: SearchTrial, articles: [ArticleTrial]) -> Bool {
  every at: Int {
    if 0 <= at < articles.size {
      was_found = holds(search.before.query, articles[at].before.tags)
      is_found = holds(search.query, articles[at].tags)
      search.gained.has(at) == (is_found and not was_found)
        and search.lost.has(at) == (was_found and not is_found)
    } else {
      not search.gained.has(at) and not search.lost.has(at)
    }
  }
}

pub spec fn names_no_retired_tag(query: Query, plan: Plan) -> Bool {
  every tag: Text {
    if mentions(query, tag) { not plan.retires(tag) }
  }
}

// Whether each tag that a search now names is one that it named, or that the plan leads to.
pub spec fn names_no_other_tag(search: SearchTrial, plan: Plan) -> Bool {
  every tag: Text {
    if mentions(search.query, tag) { mentions(search.before.query, tag) or is_target(plan, tag) }
  }
}

// Whether a search now asks for the successors of the tags that it asked for, in this reading.
pub spec fn is_read_as(search: SearchTrial, plan: Plan, reading: Reading) -> Bool {
  every tags: Set<Text> {
    holds(search.query, tags) == holds_as_read(plan, search.before.query, reading, tags)
  }
}

// An article, and where it has been placed by hand.
pub data Candidate { id: Text, article: Article, placed: Placements }

pub fn run(take plan: Plan, candidates: [Candidate], saved: [(Text, Search)]) -> Trial {
  // No article or search is left out.
  claim result.articles.size == candidates.size and result.searches.size == saved.size
  claim every i, article in result.articles {
    article.id == candidates[i].id and identical(article.before, candidates[i].article)
  }

  claim every i, search in result.searches {
    search.id == saved[i].0 and search.before == saved[i].1
  }

  claim identical(result.plan, old plan)
  claim every i, candidate in candidates {
    every tag: Text {
      result.articles[i].unplaced.has(tag)
        == (candidate.article.tags.has(tag)
          and needs_placing(old plan, tag, candidate.article.terms(), candidate.placed))
    }
  }

  claim every i, candidate in candidates {
    every next: Text {
      result.articles[i].tags.has(next) == any tag in candidate.article.tags {
        gives(old plan, tag, next, candidate.article.terms(), candidate.placed)
      }
    }
  }

  // A search is rewritten in another way only to keep an article that the strict one would lose. So
  // that never empties a search, or takes an article from one that needn't have lost any.
  claim every search in result.searches {
    if_strict = rewrite(old plan, search.before.query, strict)
    search.query == if_strict or any article in result.articles {
      holds(search.before.query, article.before.tags)
        and holds(search.query, article.tags)
        and not holds(if_strict, article.tags)
    }
  }

  // That other way is a loose one, and never leaves just `true`.
  claim every search in result.searches {
    search.query == rewrite(old plan, search.before.query, search.reading)
      and (search.reading == strict or search.query is not :group(:all_of, []))
  }

  articles = candidates.map(candidate => try_article(plan, candidate))
  indexes = Indexes {
    before: Index(articles.map(article => article.before.tags)),
    after: Index(articles.map(article => article.tags)),
  }

  searches = saved.map(((id, search)) => try_search(plan, indexes, id, search))
  Trial { plan, causes: Causes(plan), articles, searches }
}

fn try_article(plan: Plan, candidate: Candidate) -> ArticleTrial {
  Candidate { id, article, placed } = candidate
  retagged = plan.retag(article.tags, article.terms(), placed)
  ArticleTrial { id, before: article, tags: retagged.tags, unplaced: retagged.unplaced }
}

data Indexes { before: Index, after: Index }

spec fn is_found_in(index: Index, query: Query, at: Int) -> Bool {
  0 <= at < index.rows.size and holds(query, index.rows[at])
}

spec fn may_replace(if_loose: SearchTrial, if_strict: SearchTrial) -> Bool {
  if_loose.query is not :group(:all_of, [])
    and any at: Int { if_strict.lost.has(at) and not if_loose.lost.has(at) }
}

// Reads retired tags strictly, unless a loose reading keeps an article that would be lost, and
// leaves the search closer to its results. Of those, it takes the first that comes closest.
fn try_search(plan: Plan, indexes: Indexes, id: Str, search: Search) -> SearchTrial {
  claim result.id == id and result.before == search
  claim result.query == rewrite(plan, search.query, result.reading)
  claim is_read_as(result, plan, result.reading)
  claim names_no_retired_tag(result.query, plan) and names_no_other_tag(result, plan)
  claim every at: Int {
    was_found = is_found_in(indexes.before, search.query, at)
    is_found = is_found_in(indexes.after, result.query, at)
    result.gained.has(at) == (is_found and not was_found)
      and result.lost.has(at) == (was_found and not is_found)
  }

  claim if result.reading != strict {
    result.query is not :group(:all_of, []) and any at: Int {
      is_found_in(indexes.before, search.query, at)
        and is_found_in(indexes.after, result.query, at)
        and not is_found_in(indexes.after, rewrite(plan, search.query, strict), at)
    }
  }

  // No reading that's tried, and that may be taken, leaves the search closer to its results.
  spec results = indexes.before.select(search.query)
  spec if_strict =
    compare(id, search, results, strict, rewrite(plan, search.query, strict), indexes.after)
  claim result.distance() <= if_strict.distance()
  claim every reading in loose_readings(plan, search.query) {
    if_loose =
      compare(id, search, results, reading, rewrite(plan, search.query, reading), indexes.after)
    if may_replace(if_loose, if_strict) { result.distance() <= if_loose.distance() }
  }

  found = indexes.before.select(search.query)
  var best = compare(id, search, found, strict, rewrite(plan, search.query, strict), indexes.after)
  if best.lost.is_empty() { return best }

  lost_if_strict = copy best.lost
  for reading in loose_readings(plan, search.query) {
    // A search that matched everything from now on wouldn't be the one that its reader saved.
    loosened = rewrite(plan, search.query, reading)
    if loosened is :group(:all_of, []) { continue }

    loose = compare(id, search, found, reading, loosened, indexes.after)
    keeps_an_article = not loose.lost.has_all(lost_if_strict)
    if keeps_an_article and loose.distance() < best.distance() { best = loose }
  }

  best
}

fn compare(
  id: Str,
  search: Search,
  found: BitSet,
  reading: Reading,
  take query: Query,
  after: Index,
) -> SearchTrial {
  var gained = after.select(query), lost = copy found
  lost.remove_all(gained)
  gained.remove_all(found)
  SearchTrial { id, before: search, reading, query, gained, lost }
}

pub fn Trial.is_blocked(self) -> Bool { @articles.any(article => article.is_unplaced()) }
