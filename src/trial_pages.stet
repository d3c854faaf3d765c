// A trial's lists, a page at a time.
import json { Json }
import ./access { Role }
import ./fingerprint { fingerprint }
import ./paging { Wanted }
import ./report { ArticleReport, SearchReport }
import ./trial { ArticleTrial, SearchTrial, Trial }

// `next` is the id of the page's last item. Pages that have the same `review` belong together,
// though rewritten searches that it doesn't cover may come and go between them.
pub data TrialPage<T> { review: Text, items: List<T>, next: Text? }
pub TrialPage<T: Json> is Json { writes_null = true }

// Whether an id is after the page's start, and not left for the pages that follow.
spec fn is_on_page(id: Str, from: Str, next: Text?) -> Bool {
  from < id and (next is none or (next is some(last) and id <= last))
}

pub type SearchList = affected | rewritten

fn SearchList.has(self, search: SearchTrial) -> Bool {
  claim if self is :affected {
    result == any at: Int { search.gained.has(at) or search.lost.has(at) }
  }

  claim if self is :rewritten { result == (search.query != search.before.query) }

  match self {
    :affected => search.is_affected()
    :rewritten => search.is_rewritten()
  }
}

// A search's lists are never cut short, so a page ends early once it has this many gains and
// losses, or this many causes.
const ids_per_page = 100_000

pub fn page_of_searches(
  trial: Trial,
  list: SearchList,
  wanted: Wanted,
  viewer: Role,
  max_ids: Int = ids_per_page,
) -> TrialPage<SearchReport> {
  require max_ids > 0
  proved require every j, later in trial.searches {
    every i in 0..j { trial.searches[i].id < later.id }
  }

  // Following `next` always makes progress, and reaches each of the list's searches on one page.
  claim if result.next is some(last) { wanted.from < last }
  claim every at, search in trial.searches {
    if list.has(search) and is_on_page(search.id, wanted.from, result.next) {
      result.items.has(report.of_search(trial, at, viewer))
    }
  }

  claim every item in result.items {
    is_on_page(item.id, wanted.from, result.next) and any at, search in trial.searches {
      list.has(search) and item == report.of_search(trial, at, viewer)
    }
  }

  claim result.review == fingerprint(trial)

  review = fingerprint(trial)
  var items = List<SearchReport>(), ids = 0, causes = 0
  for position, search in trial.searches {
    invariant (ids == 0 and causes == 0) or not items.is_empty()
    invariant every at in 0..position {
      if list.has(trial.searches[at]) and wanted.from < trial.searches[at].id {
        items.has(report.of_search(trial, at, viewer))
      }
    }

    invariant every item in items {
      wanted.from < item.id and item.id <= items[items.size - 1].id and any at in 0..position {
        list.has(trial.searches[at])
          and item == report.of_search(trial, at, viewer)
          and item.id == trial.searches[at].id
      }
    }

    if search.id <= wanted.from or not list.has(search) { continue }
    if items.size == wanted.limit or ids >= max_ids or causes >= max_ids {
      return TrialPage { review, items, next: items.last()?.id }
    }

    item = report.of_search(trial, position, viewer)
    ids += search.distance()
    causes += item.because.size
    items.push(item)
  }

  TrialPage { review, items, next: none }
}

pub type ArticleList = retagged | unplaced

fn ArticleList.has(self, article: ArticleTrial) -> Bool {
  claim if self is :retagged { result == (article.tags != article.before.tags) }
  claim if self is :unplaced { result == (article.unplaced.size > 0) }

  match self {
    :retagged => article.is_retagged()
    :unplaced => article.is_unplaced()
  }
}

pub fn page_of_articles(
  trial: Trial,
  list: ArticleList,
  wanted: Wanted,
) -> TrialPage<ArticleReport> {
  proved require every j, later in trial.articles {
    every i in 0..j { trial.articles[i].id < later.id }
  }

  claim if result.next is some(last) { wanted.from < last }
  claim every article in trial.articles {
    if list.has(article) and is_on_page(article.id, wanted.from, result.next) {
      result.items.has(report.of_article(article))
    }
  }

  claim every item in result.items {
    is_on_page(item.id, wanted.from, result.next)
      and any article in trial.articles { list.has(article) and item == report.of_article(article) }
  }

  claim result.review == fingerprint(trial)

  review = fingerprint(trial)
  var items = List<ArticleReport>()
  for position, article in trial.articles {
    invariant every at in 0..position {
      if list.has(trial.articles[at]) and wanted.from < trial.articles[at].id {
        items.has(report.of_article(trial.articles[at]))
      }
    }

    invariant every item in items {
      wanted.from < item.id and item.id <= items[items.size - 1].id and any at in 0..position {
        list.has(trial.articles[at])
          and item == report.of_article(trial.articles[at])
          and item.id == trial.articles[at].id
      }
    }

    if article.id <= wanted.from or not list.has(article) { continue }
    if items.size == wanted.limit { return TrialPage { review, items, next: items.last()?.id } }
    items.push(report.of_article(article))
  }

  TrialPage { review, items, next: none }
}
