// The routes for each reader's saved searches.
import error
import json { Json }
import server/http { Created, Reply, Request, Response, SignedIn }
import server/verbs { Verbs }
import ./article_routes { ArticleView }
import ./paging { Page, Wanted }
import ./refusals
import ./search { Search }
import ./state { database, State }
import ./syntax { QueryText }

pub fn add_routes(edit router: http.Router<Text>) {
  router.read("GET /searches", list)
  router.write("POST /searches", create)
  router.read("GET /searches/:id", show)
  router.write("PUT /searches/:id", replace_search)
  router.write("DELETE /searches/:id", delete)
  router.read("GET /searches/:id/articles", run)
}

// Someone else's search gets 404, as if it didn't exist.
fn own_search(state: State, reader: Str, id: Str) -> Search {
  claim if succeeds { result.reader == reader }

  search = error.found(state.searches.get(id))
  if search.reader != reader { fail error.not_found() }
  search
}

data SearchView is Json { id: Text, name: Text, query: Text }

fn view(id: Str, search: Search) -> SearchView {
  SearchView { id, name: search.name, query: syntax.write(search.query) }
}

fn list(caller: SignedIn<Text>, request: Request, wanted: Wanted) -> Page<SearchView> {
  database.read(request, state => {
    rows = state.searches.all_with_key(it => it.reader, caller.id)
    page = rows.page(wanted.from, wanted.limit, (id, search) => view(id, search))
    Page { items: page.items, next: page.next }
  })
}

fn show(caller: SignedIn<Text>, id: Str) -> SearchView {
  view(id, own_search(database.state(), caller.id, id))
}

fn run(caller: SignedIn<Text>, request: Request, id: Str, wanted: Wanted) -> Page<ArticleView> {
  database.read(request, state => {
    search = own_search(state, caller.id, id)
    page = state.articles.all().page(wanted.from, wanted.limit, (article_id, article) => {
      if search.query.matches(article.tags) {
        article_routes.view(article_id, article)
      } else {
        none
      }
    })

    Page { items: page.items, next: page.next }
  })
}

type SearchName = Text where 1 <= it.size <= 200, "must be 1 to 200 bytes"
data NewSearch is Json { name: SearchName, query: QueryText }

fn NewSearch.checked(self, state: State, reader: Str) -> Search {
  query = refusals.parse_query("query", @query)
  for term in query.terms() { state.require_active(term) }
  Search { reader, name: @name, query }
}

fn create(caller: SignedIn<Text>, request: Request, new: NewSearch) -> Response {
  database.write(request, caller, (state, tx) => {
    (id, search) = (tx.new_id(), new.checked(state, tx.user_id))
    state.searches.insert(id, search)
    Created(view(id, search)).respond()
  })
}

fn replace_search(caller: SignedIn<Text>, request: Request, id: Str, new: NewSearch) -> Response {
  database.write(request, caller, (state, tx) => {
    _ = own_search(state, tx.user_id, id)
    search = new.checked(state, tx.user_id)
    state.searches.put(id, search)
    http.json_of(200, view(id, search))
  })
}

fn delete(caller: SignedIn<Text>, request: Request, id: Str) -> Response {
  database.write(request, caller, (state, tx) => {
    _ = own_search(state, tx.user_id, id)
    state.searches.remove(id)
    http.empty(204)
  })
}
