// Signing up, logging in and leaving, and an owner's say in who's a member and in what role.
import error
import json { Json }
import tasks
import server/account
import server/http { Anyone, NoLimit, Request, Response, SignedIn }
import server/members
import server/rules
import server/verbs { Verbs }
import ./access { Owner, Role, role_now }
import ./paging { Page, Wanted }
import ./state { database, State }

pub fn add_routes(edit router: http.Router<Text>) {
  router.write("POST /logout", log_out)
  router.read("GET /joining", show_joining)
  router.write("PUT /joining", set_joining)
  router.read("GET /members", list_members)
  router.write("PUT /members/:id/role", set_role)
  router.write("DELETE /members/:id", remove)

  // These hash a password, so they get a longer time limit.
  router.with(members.slow, group => {
    group.write("POST /join", join)
    group.write("POST /login", log_in)
    group.write("DELETE /me", leave)
  })

  members.on_removed(edit router, database, State.remove_member)
}

// server/members limits the rate of these two itself.
fn join(_: Anyone<NoLimit>, request: Request) -> Response {
  login = members.login_in(request, "name")
  members.sign_up_and_log_in(request, login, database, (draft, member) => {
    // This runs in the change that makes the account, since joining may be closed while the
    // password is being hashed.
    if not draft.state.is_joining_open {
      fail error.new(403, "an owner has closed joining", code: "joining_closed")
    }

    member.to_member().to_response()
  })
}

fn log_in(_: Anyone<NoLimit>, request: Request) -> Response {
  members.log_in_by_name(request, database)
}

fn log_out(caller: SignedIn<Text>, request: Request) -> Response {
  members.log_out(request, caller, database)
}

// This long after logging in, a member has to send their password to leave.
const password_grace = 10m

fn leave(caller: SignedIn<Text>, request: Request) -> Response {
  // Check this first too, so that an owner isn't asked for a password in vain.
  require_not_owner(database.members(), caller.id)
  confirm_if_session_is_old(caller, request)
  database.write(request, caller, (_, tx) => {
    require_not_owner(tx.members, tx.user_id)
    members.remove_account(edit tx, tx.user_id, members.as_self(), database)
    http.empty(204)
  })
}

// So that there's always an owner, as in `set_role`.
fn require_not_owner(everyone: members.Members, id: Str) {
  if role_now(everyone, id) is :owner {
    fail error.conflict("another owner has to remove you, or change your role", code: "own_account")
  }
}

fn confirm_if_session_is_old(caller: SignedIn<Text>, request: Request) {
  sent = account.password_if_sent(request)
  (sessions, now) = (database.members().list_sessions(rules.caller(caller)), Clock.now())
  if sessions.any(each => each.is_current and now - each.started_at < password_grace) { return }

  password = sent else fail error.new(403, "the password is wrong", code: "bad_password")
  members.confirm_password(request, caller, password, database)
}

data Joining is Json { open: Bool }

fn show_joining(_: Owner) -> Joining { Joining { open: database.state().is_joining_open } }

fn set_joining(owner: Owner, request: Request, joining: Joining) -> Response {
  database.write(request, owner.caller, (state, _) => {
    state.is_joining_open = joining.open
    http.json_of(200, joining)
  })
}

// `searches` is how many they have saved.
data MemberView is Json { id: Text, name: Text, role: Role, searches: Int }

fn view(state: State, member: members.Member) -> MemberView {
  searches = state.count_searches(member.id)
  MemberView { id: member.id, name: member.name, role: access.role_of(member.role), searches }
}

fn list_members(_: Owner, wanted: Wanted) -> Page<MemberView> {
  (page, state) = (database.members().list(wanted.from, wanted.limit), database.state())
  Page { items: page.items.map(member => view(state, member)), next: page.next }
}

data NewRole is Json { role: Role }

fn set_role(owner: Owner, request: Request, id: Str, new: NewRole) -> Response {
  database.write(request, owner.caller, (state, tx) => {
    // So that the last owner can't step down by mistake.
    if id == tx.user_id {
      fail error.conflict("you can't change your own role", code: "own_role")
    }

    members.set_role(edit tx, id, new.role.rank, members.allowed_by_app(), database)
    tx.withhold_stored_responses(id)
    http.json_of(200, view(state, error.found(tx.members.get(id))))
  })
}

// An owner needs a way to be rid of a reader who fills the service with searches, or keeps voiding
// a review by editing them.
fn remove(owner: Owner, request: Request, id: Str) -> Response {
  response = database.write(request, owner.caller, (_, tx) => {
    if id == tx.user_id {
      fail error.conflict("you can't remove yourself here", code: "own_account")
    }

    members.remove_account(edit tx, id, members.allowed_by_app(), database)
    http.empty(204)
  })

  // The rules don't let an owner delete anyone's searches, so `on_removed` does that in a later
  // change. Wait for it, or it could void the review that the owner fetches next.
  while database.state().count_searches(id) > 0 {
    if Timer.sleep(5ms) is not :woke { break }
  }

  response
}
