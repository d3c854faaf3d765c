// The routes for articles. Anyone who's signed in may read them, and staff keep them.
import error
import json { Json }
import server/http { Request, Response, SignedIn, Staff }
import server/verbs { Verbs }
import ./article { Article, ArticleId }
import ./paging { Page, Wanted, page_of }
import ./state { database, State }
import ./tag { TagName }

pub fn add_routes(edit router: http.Router<Text>) {
  router.read("GET /articles", list)
  router.read("GET /articles/:id", show)
  router.write("PUT /articles/:id", save)
  router.write("DELETE /articles/:id", delete)
}

pub data ArticleView is Json { id: Text, title: Text, tags: List<Text> }

pub fn view(id: Str, article: Article) -> ArticleView {
  ArticleView { id, title: article.title, tags: article.tags.keys().sorted() }
}

fn list(_: SignedIn<Text>, request: Request, wanted: Wanted) -> Page<ArticleView> {
  database.read(request, state => {
    rows = state.articles.all()
    page_of(rows.page(wanted.from, wanted.limit, (id, article) => view(id, article)))
  })
}

fn show(_: SignedIn<Text>, id: Str) -> ArticleView {
  view(id, error.found(database.state().articles.get(id)))
}

type Title = Text where 1 <= it.size <= 300, "must be 1 to 300 bytes"

// Without `tags`, the article keeps the ones that it has.
data ArticleEdit { title: Title, tags: List<TagName>? }
ArticleEdit is Json { null_is_none = false }

fn save(caller: Staff<Text>, request: Request, id: ArticleId, sent: ArticleEdit) -> Response {
  database.write(request, caller, (state, _) => {
    status: u16 = if state.articles.has(id) { 200 } else { 201 }
    http.json_of(status, view(id, apply_edit(edit state, id, sent)))
  })
}

fn apply_edit(edit state: State, id: Str, sent: ArticleEdit) -> Article {
  // A title alone is saved just if there's such an article, and changes no article's tags.
  claim if sent.tags is none { succeeds == ((old state).articles.row(id) is not none) }
  claim if succeeds {
    state.articles.row(id) is some(saved) and saved.title == sent.title
  }

  claim if sent.tags is none {
    every key: Text {
      state.articles.row(key)?.tags == (old state).articles.row(key)?.tags
    }
  }

  stored = state.articles.get(id)
  tags = if sent.tags is some(listed) {
    checked_tags(state, listed, stored)
  } else {
    error.check_field("tags", stored, "is needed").tags
  }

  article = Article { title: sent.title, tags }
  state.articles.put(id, article)
  article
}

const max_tags_per_article = 20

fn checked_tags(state: State, listed: [TagName], stored: Article?) -> Set<Text> {
  tags = Set.of(listed.map<Text>(tag => tag))

  // An article may keep the tags that it has, since a split can take it past the limit.
  adds_no_tag = stored is some(was) and was.tags.has_all(tags)
  if listed.size > max_tags_per_article and not adds_no_tag {
    fail error.with_field(error.bad_request("can have at most {max_tags_per_article} tags"), "tags")
  }

  for tag in listed { state.require_active(tag) }
  tags
}

fn delete(caller: Staff<Text>, request: Request, id: Str) -> Response {
  database.write(request, caller, (state, _) => {
    if not state.articles.has(id) { fail error.not_found() }
    state.remove_article(id)
    http.empty(204)
  })
}
