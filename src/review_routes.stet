// The routes by which staff review a change.
import json { Json }
import server/http { Request, Staff }
import server/verbs { Verbs }
import ./paging { Wanted }
import ./report { ArticleReport, SearchReport, Totals }
import ./restructure { try_change }
import ./state { database }
import ./trial { ArticleTrial, SearchTrial, Trial }

pub fn add_routes(edit router: http.Router<Text>) {
  router.read("GET /changes/:id/trial", summarize)
  router.read("GET /changes/:id/trial/affected", list_affected)
  router.read("GET /changes/:id/trial/rewritten", list_rewritten)
  router.read("GET /changes/:id/trial/retagged", list_retagged)
  router.read("GET /changes/:id/trial/unplaced", list_unplaced)
}

data Summary is Json {
  is_blocked: Bool,
  retired_tags: List<Text>,
  new_tags: List<Text>,
  totals: Totals,
}

fn summarize(_: Staff<Text>, request: Request, id: Str) -> Summary {
  database.read(request, state => {
    trial = try_change(state, id)
    Summary {
      is_blocked: trial.is_blocked(),
      retired_tags: trial.plan.retired_tags(),
      new_tags: restructure.new_tags(state, trial),
      totals: report.totals(trial),
    }
  })
}

// `next` is the id of the page's last item.
data TrialPage<T> { items: List<T>, next: Text? }
TrialPage<T: Json> is Json { writes_null = true }

fn list_affected(
  _: Staff<Text>,
  request: Request,
  id: Str,
  wanted: Wanted,
) -> TrialPage<SearchReport> {
  database.read(
    request,
    state => page_of_searches(try_change(state, id), wanted, search => search.is_affected()),
  )
}

fn list_rewritten(
  _: Staff<Text>,
  request: Request,
  id: Str,
  wanted: Wanted,
) -> TrialPage<SearchReport> {
  database.read(
    request,
    state => page_of_searches(try_change(state, id), wanted, search => search.is_rewritten()),
  )
}

fn list_retagged(
  _: Staff<Text>,
  request: Request,
  id: Str,
  wanted: Wanted,
) -> TrialPage<ArticleReport> {
  database.read(
    request,
    state => page_of_articles(try_change(state, id), wanted, article => article.is_retagged()),
  )
}

fn list_unplaced(
  _: Staff<Text>,
  request: Request,
  id: Str,
  wanted: Wanted,
) -> TrialPage<ArticleReport> {
  database.read(
    request,
    state => page_of_articles(try_change(state, id), wanted, article => article.is_unplaced()),
  )
}

// A search's gains and losses are never cut short, so a page ends early once it has this many.
const ids_per_page = 100_000

fn page_of_searches(
  trial: Trial,
  wanted: Wanted,
  is_listed: fn(SearchTrial) -> Bool,
) -> TrialPage<SearchReport> {
  var items = List<SearchReport>(), ids = 0
  for position, search in trial.searches {
    if search.id <= wanted.from or not is_listed(search) { continue }
    if items.size == wanted.limit or ids >= ids_per_page {
      return TrialPage { items, next: items.last()?.id }
    }

    ids += search.distance()
    items.push(report.of_search(trial, position))
  }

  TrialPage { items, next: none }
}

fn page_of_articles(
  trial: Trial,
  wanted: Wanted,
  is_listed: fn(ArticleTrial) -> Bool,
) -> TrialPage<ArticleReport> {
  var items = List<ArticleReport>()
  for article in trial.articles {
    if article.id <= wanted.from or not is_listed(article) { continue }
    if items.size == wanted.limit { return TrialPage { items, next: items.last()?.id } }
    items.push(report.of_article(article))
  }

  TrialPage { items, next: none }
}
