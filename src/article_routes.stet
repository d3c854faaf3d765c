// The routes for articles. Anyone who's signed in may read them, and staff keep them.
import error
import json { Json }
import server/http { Request, Response, SignedIn, Staff }
import server/verbs { Verbs }
import ./article { Article, ArticleId }
import ./paging { Page, Wanted }
import ./state { database }
import ./tag { TagName }

pub fn add_routes(edit router: http.Router<Text>) {
  router.read("GET /articles", list)
  router.read("GET /articles/:id", show)
  router.write("PUT /articles/:id", save)
  router.write("DELETE /articles/:id", delete)
}

pub data ArticleView is Json { id: Text, title: Text, tags: List<Text> }

pub fn view(id: Str, article: Article) -> ArticleView {
  ArticleView { id, title: article.title, tags: article.tags.keys().sorted() }
}

fn list(_: SignedIn<Text>, request: Request, wanted: Wanted) -> Page<ArticleView> {
  database.read(request, state => {
    page = state.articles.all().page(wanted.from, wanted.limit, (id, article) => view(id, article))
    Page { items: page.items, next: page.next }
  })
}

fn show(_: SignedIn<Text>, id: Str) -> ArticleView {
  view(id, error.found(database.state().articles.get(id)))
}

type Title = Text where 1 <= it.size <= 300, "must be 1 to 300 bytes"
data NewArticle is Json { title: Title, tags: List<TagName> }

const max_tags_per_article = 20

fn save(caller: Staff<Text>, request: Request, id: ArticleId, new: NewArticle) -> Response {
  database.write(request, caller, (state, _) => {
    article = Article { title: new.title, tags: Set.of(new.tags.map<Text>(tag => tag)) }
    stored = state.articles.get(id)

    // An article may keep the tags that it has, since a split can take it past the limit.
    adds_no_tag = stored is some(was) and was.tags.has_all(article.tags)
    if new.tags.size > max_tags_per_article and not adds_no_tag {
      fail error.with_field(error.bad_request("can have at most 20 tags"), "tags")
    }

    for tag in new.tags { state.require_active(tag) }
    status: u16 = if stored is none { 201 } else { 200 }
    state.articles.put(id, article)
    http.json_of(status, view(id, article))
  })
}

fn delete(caller: Staff<Text>, request: Request, id: Str) -> Response {
  database.write(request, caller, (state, _) => {
    if not state.articles.has(id) { fail error.not_found() }
    state.remove_article(id)
    http.empty(204)
  })
}
