// The routes by which readers learn what commits did to their searches.
import error
import json { Json }
import server/http { Request, Response, SignedIn }
import server/verbs { Verbs }
import ./cause { Cause }
import ./notice { Bulletin, Notice, NoticeKey, id_of, key_of, lists }
import ./paging { Page, Wanted, page_of }
import ./search_routes { own_search }
import ./state { database, State }

pub fn add_routes(edit router: http.Router<Text>) {
  router.read("GET /notices", list)
  router.read("GET /searches/:id/notices", list_for_search)
  router.read("GET /notices/:id", show)
  router.read("GET /notices/:id/gained", list_gained)
  router.read("GET /notices/:id/lost", list_lost)
  router.write("DELETE /notices/:id", dismiss)
}

// Someone else's notice gets 404, as if it didn't exist.
fn own_notice(state: State, reader: Str, id: Str) -> (NoticeKey, Notice) {
  claim succeeds == (key_of(id) is some(asked) and state.notices.row(asked)?.reader == some(reader))
  claim if succeeds {
    key_of(id) == some(result.0) and identical(state.notices.row(result.0), some(result.1))
  }

  key = error.found(key_of(id))
  notice = error.found(state.notices.get(key))
  if notice.reader != reader { fail error.not_found() }
  (key, notice)
}

pub data NoticeView is Json {
  id: Text,
  search: Text,
  at: Moment,
  name: Text,
  before: Text,
  after: Text,
  gained: Int,
  lost: Int,
  because: List<Cause>,
}

fn bulletin_for(state: State, key: NoticeKey) -> Frozen<Bulletin> {
  (bulletin_id, _) = key
  state.bulletins.get(bulletin_id) else panic("a bulletin lasts as long as its notices")
}

fn view(state: State, key: NoticeKey, notice: Notice) -> NoticeView {
  (_, search) = key
  bulletin = bulletin_for(state, key)
  NoticeView {
    id: id_of(key),
    search,
    at: bulletin.at,
    name: notice.name,
    before: notice.before,
    after: notice.after,
    gained: notice.gained.count(),
    lost: notice.lost.count(),
    because: cause.pick(bulletin.causes, notice.because),
  }
}

fn list(caller: SignedIn<Text>, request: Request, wanted: Wanted) -> Page<NoticeView> {
  database.read(request, state => own_notices(state, caller.id, wanted))
}

// The store ends a page early once its items are large.
fn own_notices(state: State, reader: Str, wanted: Wanted) -> Page<NoticeView> {
  rows = state.notices.all_with_key(it => it.reader, reader)
  page_of(rows.page(wanted.from, wanted.limit, (key, notice) => view(state, key, notice)))
}

fn list_for_search(
  caller: SignedIn<Text>,
  request: Request,
  id: Str,
  wanted: Wanted,
) -> Page<NoticeView> {
  database.read(request, state => notices_of_search(state, caller.id, id, wanted))
}

fn notices_of_search(state: State, reader: Str, id: Str, wanted: Wanted) -> Page<NoticeView> {
  claim succeeds == (state.searches.row(id)?.reader == some(reader))

  _ = own_search(state, reader, id)
  rows = state.notices.all_with_key(it => it.search, id)
  page_of(rows.page(wanted.from, wanted.limit, (key, notice) => view(state, key, notice)))
}

fn show(caller: SignedIn<Text>, request: Request, id: Str) -> NoticeView {
  database.read(request, state => {
    (key, notice) = own_notice(state, caller.id, id)
    view(state, key, notice)
  })
}

// `title` is the present one, or null if no article now has that id.
data ArticleName { id: Text, title: Text? }
ArticleName is Json { writes_null = true }

type GainsOrLosses = gained | lost

fn list_gained(
  caller: SignedIn<Text>,
  request: Request,
  id: Str,
  wanted: Wanted,
) -> Page<ArticleName> {
  database.read(request, state => page_of_gains_or_losses(state, caller.id, id, :gained, wanted))
}

fn list_lost(
  caller: SignedIn<Text>,
  request: Request,
  id: Str,
  wanted: Wanted,
) -> Page<ArticleName> {
  database.read(request, state => page_of_gains_or_losses(state, caller.id, id, :lost, wanted))
}

// `next` is the id of the page's last item.
fn page_of_gains_or_losses(
  state: State,
  reader: Str,
  id: Str,
  list: GainsOrLosses,
  wanted: Wanted,
) -> Page<ArticleName> {
  claim if succeeds {
    own_notice(state, reader, id) returns (key, notice)
      and state.bulletins.row(key.0) is some(bulletin)
      and every item in result.items {
        lists(bulletin.value, if list is :gained { notice.gained } else { notice.lost }, item.id)
          and item.title == state.articles.row(item.id)?.title
      }
  }

  (key, notice) = own_notice(state, reader, id)
  positions = match list {
    :gained => notice.gained
    :lost => notice.lost
  }

  left = bulletin_for(state, key).ids_at(positions).filter(article => wanted.from < article)
  items = left.first_items(wanted.limit)
    .map(article => ArticleName { id: article, title: state.articles.get(article)?.title })

  Page { items, next: if items.size < left.size { items.last()?.id } else { none } }
}

fn dismiss(caller: SignedIn<Text>, request: Request, id: Str) -> Response {
  database.write(request, caller, (state, tx) => {
    (key, _) = own_notice(state, tx.user_id, id)
    state.remove_notice(key)
    http.empty(204)
  })
}
