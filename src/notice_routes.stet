// The routes by which readers learn what commits did to their searches.
import json { Json }
import server/http { Request, SignedIn }
import server/verbs { Verbs }
import ./cause { Cause }
import ./notice { Bulletin, Notice, NoticeKey, id_of }
import ./paging { Page, Wanted }
import ./state { database, State }

pub fn add_routes(edit router: http.Router<Text>) { router.read("GET /notices", list) }

pub data NoticeView is Json {
  id: Text,
  search: Text,
  at: Moment,
  name: Text,
  before: Text,
  after: Text,
  gained: Int,
  lost: Int,
  because: List<Cause>,
}

fn bulletin_for(state: State, key: NoticeKey) -> Frozen<Bulletin> {
  state.bulletins.get(key.0) else panic("a bulletin lasts as long as its notices")
}

fn view(state: State, key: NoticeKey, notice: Notice) -> NoticeView {
  bulletin = bulletin_for(state, key)
  NoticeView {
    id: id_of(key),
    search: key.1,
    at: bulletin.at,
    name: notice.name,
    before: notice.before,
    after: notice.after,
    gained: notice.gained.count(),
    lost: notice.lost.count(),
    because: cause.pick(bulletin.causes, notice.because),
  }
}

fn list(caller: SignedIn<Text>, request: Request, wanted: Wanted) -> Page<NoticeView> {
  database.read(request, state => own_notices(state, caller.id, wanted))
}

// The store ends a page early once its items are large.
fn own_notices(state: State, reader: Str, wanted: Wanted) -> Page<NoticeView> {
  rows = state.notices.all_with_key(it => it.reader, reader)
  page = rows.page(wanted.from, wanted.limit, (key, notice) => view(state, key, notice))
  Page { items: page.items, next: page.next }
}
