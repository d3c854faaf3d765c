// The routes for each reader's saved searches.
import error
import json { Json }
import server/http { Created, Reply, Request, Response, SignedIn }
import server/verbs { Verbs }
import ./article_routes { ArticleView }
import ./paging { Page, Wanted, page_of }
import ./query { Query, holds }
import ./refusals
import ./search { Search }
import ./state { Articles, State, database }
import ./syntax { QueryText }

pub fn add_routes(edit router: http.Router<Text>) {
  router.read("GET /searches", list)
  router.write("POST /searches", create)
  router.read("GET /searches/:id", show)
  router.write("PUT /searches/:id", save)
  router.write("DELETE /searches/:id", delete)
  router.read("GET /searches/:id/articles", run)
}

// Someone else's search gets 404, as if it didn't exist.
pub fn own_search(state: State, reader: Str, id: Str) -> Search {
  claim if succeeds { result.reader == reader }
  claim succeeds == (state.searches.row(id) is some(stored) and stored.reader == reader)
  claim if succeeds { state.searches.row(id) == some(result) }

  search = error.found(state.searches.get(id))
  if search.reader != reader { fail error.not_found() }
  search
}

type Lookup = found(Search) | refused(error.Error)

fn look_up(state: State, reader: Str, id: Str) -> Lookup {
  :found(own_search(state, reader, id) catch refusal { return :refused(refusal) })
}

// Every route that takes a search's id starts with `own_search`. Adding, editing or deleting
// someone else's search makes no difference to what that gives, or to how it refuses. Nothing calls
// this.
pub fn others_searches_are_hidden(
  edit state: State,
  reader: Str,
  asked_id: Str,
  hidden_id: Str,
  hidden: Search?,
) -> ProofOnly<Bool> fails nothing {
  claim result

  if state.searches.get(hidden_id)?.reader == reader or hidden?.reader == reader {
    return proof_only(true)
  }

  before = look_up(state, reader, asked_id)
  if hidden is some(search) {
    state.searches.put(hidden_id, search)
  } else {
    state.searches.remove(hidden_id)
  }

  after = look_up(state, reader, asked_id)
  proof_only(identical(before, after))
}

// `notices` is how many it has.
data SearchView is Json { id: Text, name: Text, query: Text, notices: Int }

fn view(state: State, id: Str, search: Search) -> SearchView {
  notices = state.count_notices(id)
  SearchView { id, name: search.name, query: syntax.write(search.query), notices }
}

fn list(caller: SignedIn<Text>, request: Request, wanted: Wanted) -> Page<SearchView> {
  database.read(request, state => own_searches(state, caller.id, wanted))
}

fn own_searches(state: State, reader: Str, wanted: Wanted) -> Page<SearchView> {
  claim every item in result.items {
    state.searches.row(item.id) is some(search)
      and search.reader == reader
      and item == view(state, item.id, search)
  }

  rows = state.searches.all_with_key(it => it.reader, reader)
  page = rows.page(wanted.from, wanted.limit, (id, search) => (id, search))
  Page { items: page.items.map(((id, search)) => view(state, id, search)), next: page.next }
}

fn show(caller: SignedIn<Text>, id: Str) -> SearchView {
  state = database.state()
  view(state, id, own_search(state, caller.id, id))
}

fn run(caller: SignedIn<Text>, request: Request, id: Str, wanted: Wanted) -> Page<ArticleView> {
  database.read(request, state => results(state.articles, own_search(state, caller.id, id), wanted))
}

fn results(articles: Articles, search: Search, wanted: Wanted) -> Page<ArticleView> {
  claim every item in result.items {
    articles.row(item.id) is some(article) and holds(search.query, article.tags)
  }

  page = articles.all().page(wanted.from, wanted.limit, (id, article) => {
    if search.query.matches(article.tags) { article_routes.view(id, article) } else { none }
  })

  page_of(page)
}

type SearchName = Text where 1 <= it.size <= 200, "must be 1 to 200 bytes"
data NewSearch is Json { name: SearchName, query: Text }

fn checked_query(state: State, sent: Str) -> Query {
  text = error.check_field("query", QueryText.of(sent), "must have at most 2000 bytes")
  query = refusals.parse_query("query", text)
  for term in query.terms() { state.require_active(term) }
  query
}

fn create(caller: SignedIn<Text>, request: Request, new: NewSearch) -> Response {
  database.write(request, caller, (state, tx) => {
    search = Search { reader: tx.user_id, name: new.name, query: checked_query(state, new.query) }
    id = tx.new_id()
    state.searches.insert(id, search)
    Created(view(state, id, search)).respond()
  })
}

// Without `query`, the search keeps the one that it has.
data SearchEdit { name: SearchName, query: Text? }
SearchEdit is Json { null_is_none = false }

fn save(caller: SignedIn<Text>, request: Request, id: Str, sent: SearchEdit) -> Response {
  database.write(request, caller, (state, tx) => {
    search = apply_edit(edit state, tx.user_id, id, sent)
    http.json_of(200, view(state, id, search))
  })
}

fn apply_edit(edit state: State, reader: Str, id: Str, sent: SearchEdit) -> Search {
  // A name alone is saved just if the search is the reader's own, and changes no search's query.
  claim if sent.query is none {
    succeeds == ((old state).searches.row(id) is some(stored) and stored.reader == reader)
  }

  claim if succeeds {
    state.searches.row(id) is some(saved) and saved.name == sent.name
  }

  claim if sent.query is none {
    every key: Text {
      state.searches.row(key)?.query == (old state).searches.row(key)?.query
    }
  }

  var search = Search { ..own_search(state, reader, id), name: sent.name }

  // A search may keep the query that it has, since a split can take it past the limits.
  if sent.query is some(text) and text != syntax.write(search.query) {
    search.query = checked_query(state, text)
  }

  state.searches.put(id, search)
  search
}

fn delete(caller: SignedIn<Text>, request: Request, id: Str) -> Response {
  database.write(request, caller, (state, tx) => {
    _ = own_search(state, tx.user_id, id)
    state.remove_search(id)
    http.empty(204)
  })
}
