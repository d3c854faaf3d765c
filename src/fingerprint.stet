// What an owner accepts by committing a trial, and the hash that stands for it. Other articles and
// searches may be edited during a review without voiding it. So may any search's name, and any
// title, which counts only through what a split's conditions make of it.
import codec
import json { Json }
import sha256 { sha256, sha256_of }
import ./plan { successors }
import ./query { Query, holds, same_terms }
import ./rewrite { strict }
import ./trial {
  ArticleTrial, SearchTrial, Trial, gained_or_lost, is_exact, is_gained_or_lost, is_read_as,
}

pub fn fingerprint(trial: Trial) -> Text { codec.hex(sha256(hashed(trial))) }

// A review can't stand for a trial that would do anything else, unless SHA-256 gives two inputs one
// hash. This holds with the trials swapped too, so the later one does no more and no less.
pub proof fn one_review_has_one_outcome(reviewed: Trial, later: Trial) {
  require fingerprint(reviewed) == fingerprint(later)

  // The reason is that the hashed text can be read back.
  claim if json.try_decode<Outcome>(hashed(later)) returns _ {
    is_collision(hashed(reviewed), hashed(later)) or is_repeated(reviewed, later)
  }

  if hashed(reviewed) == hashed(later) and json.try_decode<Outcome>(hashed(later)) returns decoded {
    prove json.is_copy(decoded, outcome_of(later))
    outcome_is_complete(reviewed, later, outcome_of(reviewed), outcome_of(later))
  }
}

spec fn is_collision(a: [u8], b: [u8]) -> Bool { a != b and sha256_of(a) == sha256_of(b) }

// Whether `later` does all that `reviewed` showed.
spec fn is_repeated(reviewed: Trial, later: Trial) -> Bool {
  every tag, _ in reviewed.plan.fates {
    later.plan.fates.has(tag)
      and successors(later.plan.fates, tag) == successors(reviewed.plan.fates, tag)
  }
    and every article in reviewed.articles {
      not article.is_retagged() or any twin in later.articles { is_same_article(article, twin) }
    }
    and every article in reviewed.articles {
      not article.is_unplaced()
        or any twin in later.articles { twin.id == article.id and twin.is_unplaced() }
    }
    and every search in reviewed.searches {
      not search.is_affected() or any twin in later.searches {
        is_same_search(search, twin) and has_same_effect(search, reviewed, twin, later)
      }
    }
    // What any other search means afterward is settled by the plan, or else by the review.
    and every search in reviewed.searches {
      is_read_as(search, reviewed.plan, strict)
        or any twin in later.searches { is_same_search(search, twin) }
    }
}

spec fn is_same_article(a: ArticleTrial, b: ArticleTrial) -> Bool {
  a.id == b.id and a.before.tags == b.before.tags and a.tags == b.tags
}

spec fn is_same_search(a: SearchTrial, b: SearchTrial) -> Bool {
  a.id == b.id and a.before.query == b.before.query and a.query == b.query
}

// Whether each article that a search gains in `a` is gained by its twin in `b`, and likewise lost.
spec fn has_same_effect(search: SearchTrial, a: Trial, twin: SearchTrial, b: Trial) -> Bool {
  every i, article in a.articles {
    if search.gained.has(i) or search.lost.has(i) {
      any j, other in b.articles {
        is_same_article(article, other)
          and twin.gained.has(j) == search.gained.has(i)
          and twin.lost.has(j) == search.lost.has(i)
      }
    }
  }
}

data TagOutcome { name: Text, successors: List<Text> }
data SearchOutcome { id: Text, before: Query, after: Query }
data ArticleOutcome { id: Text, before: List<Text>, after: List<Text>, unplaced: List<Text> }

// A search is read loosely because of articles that the outcome may not have, so it's listed too.
fn is_in_outcome(search: SearchTrial) -> Bool { search.is_affected() or search.reading != strict }

// The affected and loosened searches, and the articles that are retagged, unplaced, gained or lost.
// These settle what each search gains and loses, which could take 100 million ids to list.
data Outcome is Json {
  tags: List<TagOutcome>,
  searches: List<SearchOutcome>,
  articles: List<ArticleOutcome>,
}

fn hashed(trial: Trial) -> Text {
  claim json.spells(result, outcome_of(trial))

  json.encode_deep(outcome_of(trial)) catch _ { panic("a query's depth is limited") }
}

fn outcome_of(trial: Trial) -> Outcome {
  claim lists_tags(result.tags, trial)
    and lists_searches(result.searches, trial)
    and lists_articles(result.articles, trial)

  Outcome {
    tags: tag_outcomes(trial),
    searches: search_outcomes(trial),
    articles: article_outcomes(trial),
  }
}

spec fn lists_tags(listed: [TagOutcome], trial: Trial) -> Bool {
  fates = trial.plan.fates
  every tag, _ in fates {
    any item in listed { item.name == tag }
  }
    and every item in listed {
      fates.has(item.name) and item.successors == successors(fates, item.name)
    }
}

fn tag_outcomes(trial: Trial) -> List<TagOutcome> {
  claim lists_tags(result, trial)

  fates = trial.plan.fates
  fates.keys().sorted().map(name => TagOutcome { name, successors: successors(fates, name) })
}

spec fn describes_search(item: SearchOutcome, search: SearchTrial) -> Bool {
  item.id == search.id and item.before == search.before.query and item.after == search.query
}

spec fn lists_searches(listed: [SearchOutcome], trial: Trial) -> Bool {
  every search in trial.searches {
    not is_in_outcome(search) or any item in listed { describes_search(item, search) }
  }
    and every item in listed {
      any search in trial.searches { describes_search(item, search) }
    }
}

fn search_outcomes(trial: Trial) -> List<SearchOutcome> {
  claim lists_searches(result, trial)

  var listed = List<SearchOutcome>()
  for search in trial.searches {
    if not is_in_outcome(search) { continue }
    listed.push(SearchOutcome { id: search.id, before: search.before.query, after: search.query })
  }

  listed
}

spec fn describes_article(item: ArticleOutcome, article: ArticleTrial) -> Bool {
  item.id == article.id
    and item.unplaced.is_empty() == article.unplaced.is_empty()
    and every tag: Text {
      item.before.has(tag) == article.before.tags.has(tag)
        and item.after.has(tag) == article.tags.has(tag)
    }
}

spec fn lists_articles(listed: [ArticleOutcome], trial: Trial) -> Bool {
  every at, article in trial.articles {
    if article.is_retagged() or article.is_unplaced() or is_gained_or_lost(at, trial.searches) {
      any item in listed { describes_article(item, article) }
    }
  }
    and every item in listed {
      any article in trial.articles { describes_article(item, article) }
    }
}

fn article_outcomes(trial: Trial) -> List<ArticleOutcome> {
  claim lists_articles(result, trial)

  involved = gained_or_lost(trial.searches)
  var listed = List<ArticleOutcome>()
  for at, article in trial.articles {
    if article.is_retagged() or article.is_unplaced() or involved.has(at) {
      listed.push(article_outcome(article))
    }
  }

  listed
}

fn article_outcome(article: ArticleTrial) -> ArticleOutcome {
  claim describes_article(result, article)

  ArticleOutcome {
    id: article.id,
    before: article.before.tags.keys().sorted(),
    after: article.tags.keys().sorted(),
    unplaced: article.unplaced.sorted(),
  }
}

proof fn outcome_is_complete(a: Trial, b: Trial, of_a: Outcome, of_b: Outcome) {
  require of_a == of_b
  require lists_tags(of_a.tags, a)
    and lists_searches(of_a.searches, a)
    and lists_articles(of_a.articles, a)
  require lists_tags(of_b.tags, b)
    and lists_searches(of_b.searches, b)
    and lists_articles(of_b.articles, b)
  claim is_repeated(a, b)

  prove every at, article in a.articles {
    if article.is_retagged() or is_gained_or_lost(at, a.searches) {
      any twin in b.articles { is_same_article(article, twin) }
    }
  } by {
    if of_a.articles.first_where(item => describes_article(item, article)) is some(item) {
      prove any twin in b.articles { describes_article(item, twin) }
      prove every twin in b.articles {
        if describes_article(item, twin) { is_same_article(article, twin) }
      }
    }
  }

  prove every search in a.searches {
    not is_in_outcome(search) or any twin in b.searches { is_same_search(search, twin) }
  }

  prove every search in a.searches {
    every twin in b.searches {
      if is_same_search(search, twin) { has_same_effect(search, a, twin, b) }
    }
  } by {
    same_effect(search, a, twin, b)
  }
}

proof fn same_effect(search: SearchTrial, a: Trial, twin: SearchTrial, b: Trial) {
  require is_exact(search, a.articles)
    and is_exact(twin, b.articles)
    and is_same_search(search, twin)
  require every at, article in a.articles {
    if search.gained.has(at) or search.lost.has(at) {
      any other in b.articles { is_same_article(article, other) }
    }
  }

  claim has_same_effect(search, a, twin, b)

  prove every i, article in a.articles {
    every j, other in b.articles {
      if is_same_article(article, other) {
        search.gained.has(i) == twin.gained.has(j) and search.lost.has(i) == twin.lost.has(j)
      }
    }
  } by {
    // The same queries treat the same tags alike, before the change and after it.
    same_terms(search.before.query, article.before.tags, other.before.tags)
    same_terms(search.query, article.tags, other.tags)
  }
}
