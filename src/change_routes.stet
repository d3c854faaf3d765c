// The routes by which staff submit, revise and withdraw changes.
import error
import json { Json }
import server/http { Created, Reply, Request, Response, Staff }
import server/verbs { Verbs }
import ./change { Change, Receipt }
import ./paging { Page, Wanted, page_of }
import ./revision
import ./state { database }
import ./steps { Step }

pub fn add_routes(edit router: http.Router<Text>) {
  router.read("GET /changes", list)
  router.read("GET /changes/:id", show)
  router.write("DELETE /changes/:id", withdraw)

  // A change may restructure hundreds of tags.
  router.with(http.Options { max_body: 256 << 10 }, group => {
    group.write("POST /changes", submit)
    group.write("PUT /changes/:id", revise)
  })
}

pub data ChangeView { id: Text, author: Text, note: Text, steps: List<Step>, committed: Receipt? }
pub ChangeView is Json { writes_null = true }

pub fn view(id: Str, change: Change) -> ChangeView {
  Change { author, note, steps, committed } = change
  ChangeView { id, author, note, steps, committed }
}

fn list(_: Staff<Text>, request: Request, wanted: Wanted) -> Page<ChangeView> {
  database.read(request, state => {
    newest_first = state.changes.all().reversed()
    page_of(newest_first.page(wanted.from, wanted.limit, (id, change) => view(id, change)))
  })
}

fn show(_: Staff<Text>, id: Str) -> ChangeView {
  view(id, error.found(database.state().changes.get(id)))
}

type Note = Text where it.size <= 2000
type Steps = List<Step> where not it.is_empty(), "can't be empty"
data NewChange is Json { note: Note = "", steps: Steps }

fn submit(caller: Staff<Text>, request: Request, new: NewChange) -> Response {
  database.write(request, caller, (state, tx) => {
    _ = steps.plan_for(new.steps, state)
    (id, change) = (tx.new_id(), Change { author: tx.user_id, note: new.note, steps: new.steps })
    state.changes.insert(id, change)
    Created(view(id, change)).respond()
  })
}

data RevisedChange is Json { note: Note = "", steps: Steps, drop_placements: Bool = false }

fn revise(caller: Staff<Text>, request: Request, id: Str, new: RevisedChange) -> Response {
  database.write(request, caller, (state, _) => {
    change = Change { ..state.open_change(id), note: new.note, steps: new.steps }
    _ = steps.plan_for(new.steps, state)
    revision.revise(edit state, id, change, may_drop: new.drop_placements)
    http.json_of(200, view(id, change))
  })
}

fn withdraw(caller: Staff<Text>, request: Request, id: Str) -> Response {
  database.write(request, caller, (state, _) => {
    _ = state.open_change(id)
    state.remove_change(id)
    http.empty(204)
  })
}
