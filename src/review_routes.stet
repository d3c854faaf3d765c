// The routes by which staff review a change, and an owner commits it.
import error
import json { Json }
import server/http { Request, Response, Staff }
import server/verbs { Verbs }
import ./access { Owner, role_now }
import ./change_routes
import ./fingerprint { fingerprint }
import ./notice
import ./paging { Wanted }
import ./report { ArticleReport, SearchReport, Totals }
import ./restructure
import ./state { database }
import ./stored_trial { new_tags, try_change }
import ./trial_pages { SearchList, TrialPage, page_of_articles, page_of_searches }

pub const max_trial_memory = 1 << 30

pub fn add_routes(edit router: http.Router<Text>) {
  // A trial copies every article and search.
  router.with(http.Options { memory: max_trial_memory, cpu: 20s }, group => {
    group.read("GET /changes/:id/trial", summarize)
    group.read("GET /changes/:id/trial/affected", list_affected)
    group.read("GET /changes/:id/trial/rewritten", list_rewritten)
    group.read("GET /changes/:id/trial/retagged", list_retagged)
    group.read("GET /changes/:id/trial/unplaced", list_unplaced)
  })

  // A commit runs a trial while other writers wait, since nothing may be edited between checking it
  // and saving it. It then needs room to make its notices, and to write them.
  router.with(http.Options { memory: 3 * max_trial_memory, cpu: 30s }, group => {
    group.write("POST /changes/:id/commit", commit)
  })
}

// `review` is the trial's fingerprint, which an owner sends back to commit it.
data Summary is Json {
  review: Text,
  is_blocked: Bool,
  retired_tags: List<Text>,
  new_tags: List<Text>,
  totals: Totals,
}

fn summarize(_: Staff<Text>, request: Request, id: Str) -> Summary {
  database.read(request, state => {
    trial = try_change(state, id)
    Summary {
      review: fingerprint(trial),
      is_blocked: trial.is_blocked(),
      retired_tags: trial.plan.retired_tags(),
      new_tags: new_tags(state, trial),
      totals: report.totals(trial),
    }
  })
}

data Approval is Json { review: Text }

fn commit(owner: Owner, request: Request, id: Str, approval: Approval) -> Response {
  database.write(request, owner.caller, (state, tx) => {
    bulletin_id = notice.bulletin_id(tx.new_id())
    restructure.commit(edit state, id, approval.review, tx.user_id, tx.now, bulletin_id)
    http.json_of(200, change_routes.view(id, error.found(state.changes.get(id))))
  })
}

type SearchPage = TrialPage<SearchReport>
type ArticlePage = TrialPage<ArticleReport>

fn list_affected(staff: Staff<Text>, request: Request, id: Str, wanted: Wanted) -> SearchPage {
  list_searches(:affected, staff, request, id, wanted)
}

fn list_rewritten(staff: Staff<Text>, request: Request, id: Str, wanted: Wanted) -> SearchPage {
  list_searches(:rewritten, staff, request, id, wanted)
}

fn list_searches(
  list: SearchList,
  staff: Staff<Text>,
  request: Request,
  id: Str,
  wanted: Wanted,
) -> SearchPage {
  viewer = role_now(database.members(), staff.id)
  database.read(request, state => page_of_searches(try_change(state, id), list, wanted, viewer))
}

fn list_retagged(_: Staff<Text>, request: Request, id: Str, wanted: Wanted) -> ArticlePage {
  database.read(request, state => page_of_articles(try_change(state, id), :retagged, wanted))
}

fn list_unplaced(_: Staff<Text>, request: Request, id: Str, wanted: Wanted) -> ArticlePage {
  database.read(request, state => page_of_articles(try_change(state, id), :unplaced, wanted))
}
