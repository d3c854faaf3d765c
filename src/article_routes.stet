// The routes for articles. Anyone who's signed in may read them, and staff keep them.
import error
import json { Json }
import server/http { Request, Response, SignedIn, Staff }
import server/verbs { Verbs }
import ./article { Article, ArticleId }
import ./paging { Page, Wanted }
import ./state { database }
import ./tag { TagName }

pub fn add_routes(edit router: http.Router<Text>) {
  router.read("GET /articles", list)
  router.read("GET /articles/:id", show)
  router.write("PUT /articles/:id", save)
  router.write("DELETE /articles/:id", delete)
}

pub data ArticleView is Json { id: Text, title: Text, tags: List<Text> }

pub fn view(id: Str, article: Article) -> ArticleView {
  ArticleView { id, title: article.title, tags: article.tags.keys().sorted() }
}

fn list(_: SignedIn<Text>, request: Request, wanted: Wanted) -> Page<ArticleView> {
  database.read(request, state => {
    page = state.articles.all().page(wanted.from, wanted.limit, (id, article) => view(id, article))
    Page { items: page.items, next: page.next }
  })
}

fn show(_: SignedIn<Text>, id: Str) -> ArticleView {
  view(id, error.found(database.state().articles.get(id)))
}

type Title = Text where 1 <= it.size <= 300, "must be 1 to 300 bytes"
type TagList = List<TagName> where it.size <= 20, "can have at most 20 tags"
data NewArticle is Json { title: Title, tags: TagList }

fn save(caller: Staff<Text>, request: Request, id: ArticleId, new: NewArticle) -> Response {
  database.write(request, caller, (state, _) => {
    for tag in new.tags { state.require_active(tag) }
    article = Article { title: new.title, tags: Set.of(new.tags.map<Text>(tag => tag)) }
    status: u16 = if state.articles.has(id) { 200 } else { 201 }
    state.articles.put(id, article)
    http.json_of(status, view(id, article))
  })
}

fn delete(caller: Staff<Text>, request: Request, id: Str) -> Response {
  database.write(request, caller, (state, _) => {
    if not state.articles.has(id) { fail error.not_found() }
    state.remove_article(id)
    http.empty(204)
  })
}
