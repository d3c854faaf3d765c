// The routes for each reader's saved searches.
import error
import json { Json }
import server/http { Created, Reply, Request, Response, SignedIn }
import server/store
import server/verbs { Verbs }
import ./article { Article }
import ./article_routes { ArticleView }
import ./paging { Page, Wanted }
import ./query { holds }
import ./refusals
import ./search { Search }
import ./state { database, State }
import ./syntax { QueryText }

pub fn add_routes(edit router: http.Router<Text>) {
  router.read("GET /searches", list)
  router.write("POST /searches", create)
  router.read("GET /searches/:id", show)
  router.write("PUT /searches/:id", replace_search)
  router.write("DELETE /searches/:id", delete)
  router.read("GET /searches/:id/articles", run)
}

// Someone else's search gets 404, as if it didn't exist.
pub fn own_search(state: State, reader: Str, id: Str) -> Search {
  claim if succeeds { result.reader == reader }
  claim succeeds == (state.searches.row(id) is some(stored) and stored.reader == reader)
  claim if succeeds { state.searches.row(id) == some(result) }

  search = error.found(state.searches.get(id))
  if search.reader != reader { fail error.not_found() }
  search
}

type Lookup = found(Search) | refused(error.Error)

fn look_up(state: State, reader: Str, id: Str) -> Lookup {
  :found(own_search(state, reader, id) catch refusal { return :refused(refusal) })
}

// Every route that takes a search's id starts with `own_search`. Adding, editing or deleting
// someone else's search makes no difference to what that gives, or to how it refuses. Nothing calls
// this.
pub fn others_searches_are_hidden(
  edit state: State,
  reader: Str,
  asked_id: Str,
  hidden_id: Str,
  hidden: Search?,
) -> ProofOnly<Bool> fails nothing {
  claim result

  if state.searches.get(hidden_id)?.reader == reader or hidden?.reader == reader {
    return proof_only(true)
  }

  before = look_up(state, reader, asked_id)
  if hidden is some(search) {
    state.searches.put(hidden_id, search)
  } else {
    state.searches.remove(hidden_id)
  }

  after = look_up(state, reader, asked_id)
  proof_only(identical(before, after))
}

// `notices` is how many it has.
data SearchView is Json { id: Text, name: Text, query: Text, notices: Int }

fn view(state: State, id: Str, search: Search) -> SearchView {
  notices = state.count_notices(id)
  SearchView { id, name: search.name, query: syntax.write(search.query), notices }
}

fn list(caller: SignedIn<Text>, request: Request, wanted: Wanted) -> Page<SearchView> {
  database.read(request, state => own_searches(state, caller.id, wanted))
}

fn own_searches(state: State, reader: Str, wanted: Wanted) -> Page<SearchView> {
  claim every item in result.items {
    state.searches.row(item.id) is some(search)
      and search.reader == reader
      and item == view(state, item.id, search)
  }

  rows = state.searches.all_with_key(it => it.reader, reader)
  page = rows.page(wanted.from, wanted.limit, (id, search) => (id, search))
  Page { items: page.items.map(((id, search)) => view(state, id, search)), next: page.next }
}

fn show(caller: SignedIn<Text>, id: Str) -> SearchView {
  state = database.state()
  view(state, id, own_search(state, caller.id, id))
}

fn run(caller: SignedIn<Text>, request: Request, id: Str, wanted: Wanted) -> Page<ArticleView> {
  database.read(request, state => results(state.articles, own_search(state, caller.id, id), wanted))
}

fn results(
  articles: store.Table<Text, Article>,
  search: Search,
  wanted: Wanted,
) -> Page<ArticleView> {
  claim every item in result.items {
    articles.row(item.id) is some(article) and holds(search.query, article.tags)
  }

  page = articles.all().page(wanted.from, wanted.limit, (id, article) => {
    if search.query.matches(article.tags) { article_routes.view(id, article) } else { none }
  })

  Page { items: page.items, next: page.next }
}

type SearchName = Text where 1 <= it.size <= 200, "must be 1 to 200 bytes"
data NewSearch is Json { name: SearchName, query: Text }

fn NewSearch.checked(self, state: State, reader: Str) -> Search {
  text = error.check_field("query", QueryText.of(@query), "must have at most 2000 bytes")
  query = refusals.parse_query("query", text)
  for term in query.terms() { state.require_active(term) }
  Search { reader, name: @name, query }
}

fn create(caller: SignedIn<Text>, request: Request, new: NewSearch) -> Response {
  database.write(request, caller, (state, tx) => {
    (id, search) = (tx.new_id(), new.checked(state, tx.user_id))
    state.searches.insert(id, search)
    Created(view(state, id, search)).respond()
  })
}

fn replace_search(caller: SignedIn<Text>, request: Request, id: Str, new: NewSearch) -> Response {
  database.write(request, caller, (state, tx) => {
    stored = own_search(state, tx.user_id, id)

    // A search may keep the query that it has, since a split can take it past the limits.
    search = if new.query == syntax.write(stored.query) {
      Search { ..stored, name: new.name }
    } else {
      new.checked(state, tx.user_id)
    }

    state.searches.put(id, search)
    http.json_of(200, view(state, id, search))
  })
}

fn delete(caller: SignedIn<Text>, request: Request, id: Str) -> Response {
  database.write(request, caller, (state, tx) => {
    _ = own_search(state, tx.user_id, id)
    state.remove_search(id)
    http.empty(204)
  })
}
