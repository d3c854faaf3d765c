// These tests run the real server on a simulated network, disk and clock.
import json
import tasks
import server/access_test { Customer }
import server/request_search
import server/scenarios { Reply, TestClient, anonymous, day, kill, start, wait }
import server/two_worlds
import ./scenes/clients {
  add_tags, ask_to_join, change_body, column, commit, commit_steps, log_in, log_in_as_owner,
  make_librarian, member_id, merge, place, put_article, retire, review, revise_and_drop, role_path,
  save_search, search_body, set_joining, sign_up, split, submit, with_server,
}
import ./scenes/examples { HelpCenter, set_up_help_center }

with scenarios

test "only an owner gives out roles, and they apply at once" {
  with_server(() => {
    (olive, lee) = (log_in_as_owner(), sign_up("lee"))
    everyone = olive.get("/members")
    expect everyone.text_at("items.0.role") == "owner"
    expect everyone.text_at("items.1.role") == "reader"
    (own_role, role) = (role_path("olive"), role_path("lee"))

    expect olive.put(role, `{"role":"librarian"}`).text_at("role") == "librarian"
    expect lee.post("/tags", `{"name":"a"}`).status() == 201
    expect lee.put(role, `{"role":"owner"}`).status() == 403
    expect olive.put(role, `{"role":"reader"}`).status() == 200
    expect lee.post("/tags", `{"name":"b"}`).status() == 403

    expect olive.put(own_role, `{"role":"reader"}`).text_at("error") == "own_role"
    expect olive.put("/members/nobody/role", `{"role":"reader"}`).status() == 404
  })
}

test "an owner is shown how many searches each member has" {
  with_server(() => {
    (olive, ann, bo) = (log_in_as_owner(), sign_up("ann"), sign_up("bo"))
    searches = [ann, ann, bo].map(reader => save_search(reader, "true"))
    expect column(olive.get("/members"), "searches") == "0 2 1"
    expect olive.put(role_path("ann"), `{"role":"librarian"}`).int_at("searches") == 2
    _ = ann.delete("/searches/{searches[0]}")
    expect column(olive.get("/members"), "searches") == "0 1 1"
  })
}

test "an owner removes a reader, whose searches go too" {
  with_server(() => {
    HelpCenter { lee, ann, change, .. } = set_up_help_center()
    (olive, member) = (log_in_as_owner(), role_path("ann").trim_suffix("/role"))
    expect lee.delete(member).status() == 403
    expect olive.delete(role_path("olive").trim_suffix("/role")).text_at("error") == "own_account"
    expect olive.delete(member).status() == 204
    expect olive.delete(member).status() == 404
    expect ann.get("/searches").status() == 401
    expect lee.get("{change}/trial").int_at("totals.rewritten") == 0
  })
}

test "nobody joins while joining is closed, even after a restart, but members carry on" {
  with_server(() => {
    olive = log_in_as_owner()
    expect olive.get("/joining").body == `{"open":true}`
    expect ask_to_join("reader1").status() == 200
    closed = set_joining(olive, open: false)
    expect closed.status() == 200 and closed.body == `{"open":false}`
    if each(false, true) {
      kill()
      start([])
    }

    refused = ask_to_join("reader2")
    expect refused.status() == 403 and refused.text_at("error") == "joining_closed"
    expect olive.get("/joining").body == `{"open":false}`
    expect column(olive.get("/members"), "name") == "olive reader1"
    expect log_in("reader1").post("/searches", search_body("true")).status() == 201
    expect ask_to_join("reader1").status() == 409
    expect anonymous().post("/join", `{"name":"ann","password":"short"}`).status() == 400

    expect set_joining(olive, open: true).body == `{"open":true}`
    expect ask_to_join("reader2").status() == 200
  })
}

test "only an owner sees or sets whether joining is open, and it's true or false" {
  with_server(() => {
    for member in [sign_up("ann"), make_librarian("lee")] {
      expect member.get("/joining").status() == 403
      expect set_joining(member, open: false).status() == 403
    }

    olive = log_in_as_owner()
    for body in ["", `{}`, `{"open":null}`, `{"open":0}`, `{"open":"false"}`] {
      expect olive.put("/joining", body).status() == 400
    }

    expect olive.get("/joining").body == `{"open":true}`
  })
}

test "OWNER_NAME makes its account while joining is closed" {
  with_server(() => {
    _ = set_joining(log_in_as_owner(), open: false)
    kill()
    start(["OWNER_NAME=pat", "OWNER_PASSWORD=pat password"])
    expect log_in("pat").get("/joining").body == `{"open":false}`
  })
}

test "a join that's under way makes no account once joining has been closed" {
  with_server(() => {
    olive = log_in_as_owner()
    replies = simulate(only: [], () => tasks.map_index(2, i => {
      if i == 0 { return ask_to_join("ann") }
      expect set_joining(olive, open: false).status() == 200
      olive.get("/members")
    }))

    (status, at_closing) = (replies[0].status(), column(replies[1], "name"))
    expect column(olive.get("/members"), "name") == at_closing
    expect status == if at_closing == "olive ann" { 200 } else { 403 }
  })
}

test "an owner finds a nuisance, shuts them out and commits at once" {
  with_server(() => {
    (olive, reader) = (log_in_as_owner(), sign_up("reader1"))
    add_tags(olive, "old billing")
    _ = put_article(olive, "a", "Paying", "old")
    for query in ["old", "billing"] { _ = save_search(reader, query) }
    change = submit(olive, [retire("old")])
    expect column(olive.get("/members"), "searches") == "0 2"
    affected = olive.get("{change}/trial/affected")
    expect column(affected, "reader") == member_id("reader1")
    for open in [false, true, false] {
      expect set_joining(olive, open).status() == 200
      expect review(olive, change) == affected.text_at("review")
    }

    trial = simulate(only: [], () => {
      expect olive.delete("/members/{affected.text_at("items.0.reader")}").status() == 204
      olive.get("{change}/trial")
    })

    expect trial.int_at("totals.affected") == 0
    expect ask_to_join("reader1").text_at("error") == "joining_closed"
    expect commit(olive, change, trial.text_at("review")).status() == 200
  })
}

test "the last owner can't leave" {
  with_server(() => {
    olive = log_in_as_owner()
    expect olive.delete("/me").status() == 409
    expect olive.get("/members").status() == 200
  })
}

test "a reader who becomes the last owner while asking to leave is refused" {
  with_server(() => {
    (olive, pat) = (log_in_as_owner(), sign_up("pat"))
    (olive_role, pat_role) = (role_path("olive"), role_path("pat"))
    replies = tasks.map_index(2, i => {
      if i == 0 { return pat.with_slow_body(1s).call("DELETE", "/me", `{}`) }
      wait(100ms)
      expect olive.put(pat_role, `{"role":"owner"}`).status() == 200
      pat.put(olive_role, `{"role":"librarian"}`)
    })

    expect replies[1].status() == 200
    expect replies[0].status() == 409 and replies[0].text_at("error") == "own_account"
    expect column(pat.get("/members"), "role") == "librarian owner"
  })
}

type Ousting = leave | remove_self | demote_self | remove_other | demote_other

test "whatever two owners do to their accounts at once, one of them is still an owner" {
  set_time_limit(120s)
  oustings = [each(Ousting.all), each(Ousting.all)]
  with_server(() => {
    (owners, roles) = ([log_in_as_owner(), sign_up("pat")], [role_path("olive"), role_path("pat")])
    _ = owners[0].put(roles[1], `{"role":"owner"}`)
    _ = simulate(only: [], () => tasks.map_index(2, i => {
      role = roles[if oustings[i] is :remove_other | :demote_other { 1 - i } else { i }]
      match oustings[i] {
        :leave => owners[i].delete("/me")
        :remove_self | :remove_other => owners[i].delete(role.trim_suffix("/role"))
        :demote_self | :demote_other => owners[i].put(role, `{"role":"librarian"}`)
      }
    }))

    expect owners.any(owner => owner.get("/members").status() == 200)
  })
}

// `own_role` and `other_role` are the paths of Pat's role and of another member's.
fn oust(pat: TestClient, how: Ousting, own_role: Str, other_role: Str) -> Reply {
  role = if how is :remove_other | :demote_other { other_role } else { own_role }
  match how {
    :leave => pat.call("DELETE", "/me", `{"password":"pat password"}`)
    :remove_self | :remove_other => pat.call("DELETE", role.trim_suffix("/role"), `{}`)
    :demote_self | :demote_other => pat.put(role, `{"role":"librarian"}`)
  }
}

fn is_owner(member: TestClient) -> Bool { member.get("/members").status() == 200 }

test "whatever becomes of a member while their request is held back, there's still an owner" {
  set_time_limit(120s)
  (held, meanwhile) = (each(Ousting.all), each(Ousting.remove_other, Ousting.demote_other))
  (first_role, session_age) = (each("reader", "librarian", "owner"), each(0s, day))
  with_server(() => {
    (olive, pat) = (log_in_as_owner(), sign_up("pat"))
    (olive_role, pat_role) = (role_path("olive"), role_path("pat"))
    _ = olive.put(pat_role, json.object().put("role", first_role).finish())
    wait(session_age)
    _ = tasks.map_index(2, i => {
      if i == 0 {
        return oust(pat.with_slow_body(1s), held, pat_role, olive_role)
      }

      wait(100ms)
      expect olive.put(pat_role, `{"role":"owner"}`).status() == 200
      oust(pat, meanwhile, pat_role, olive_role)
    })

    expect is_owner(pat) and not is_owner(olive)
  })
}

test "of leaving and being made an owner at once, just one happens" {
  session_age = each(0s, day)
  with_server(() => {
    (olive, pat, role) = (log_in_as_owner(), sign_up("pat"), role_path("pat"))
    wait(session_age)
    statuses = simulate(only: [], () => tasks.map_index(2, i => match i {
      0 => pat.call("DELETE", "/me", `{"password":"pat password"}`).status()
      else => olive.put(role, `{"role":"owner"}`).status()
    }))

    expect statuses == [204, 404] or statuses == [409, 200]
    expect is_owner(pat) == (statuses[1] == 200)
  })
}

test "someone whose password is too short is told how long it has to be" {
  with_server(() => {
    refused = anonymous().post("/join", `{"name":"ann","password":"short"}`)
    expect refused.status() == 400 and refused.text_at("error") == "bad_password"
    expect refused.text_at("message").contains("at least 8 characters")
    expect not refused.body.contains(`"tag"`)
  })
}

data PlainRefusal is json.Json { error: Text, message: Text, field: Text? }

test "a refusal about an account is a finished sentence, and names no tag" (
  name: Text,
  password: Text,
) {
  with_server(() => {
    body = json.object().put("name", name).put("password", password).finish()
    for path in ["/join", "/join", "/login"] {
      reply = anonymous().post(path, body)
      if reply.status() == 200 { continue }
      expect not json.decode_strict<PlainRefusal>(reply.body).message.contains("\{")
    }
  })
}

test "an old session needs the password to delete the account" {
  with_server(() => {
    (ann, bo) = (sign_up("ann"), sign_up("bo"))
    wait(9m)
    expect bo.delete("/me").status() == 204 and bo.get("/tags").status() == 401

    // A later session doesn't vouch for this one.
    wait(each(1m, day))
    _ = log_in("ann")
    for body in ["", `{"password":"bo password"}`] {
      refused = ann.call("DELETE", "/me", body)
      expect refused.status() == 403 and refused.text_at("error") == "bad_password"
    }

    expect ann.call("DELETE", "/me", `{"password":"ann password"}`).status() == 204
    expect column(log_in_as_owner().get("/members"), "name") == "olive"
  })
}

fn open_change(owner: TestClient) {
  steps = [merge("a c", "b"), split("d", "x", "a", "y", "b"), retire("e")]
  change = submit(owner, steps)
  _ = revise_and_drop(owner, change, steps)
  _ = place(owner, change, "quit", "d", "x y")
}

// The tags and articles are everyone's, so they're made once, and have no reader's name in them.
fn with_articles(scenario: fn()) {
  with_server(() => {
    olive = log_in_as_owner()
    add_tags(olive, "a b c d e")
    _ = put_article(olive, "pay", "Paying", "a")
    _ = put_article(olive, "quit", "Leaving", "d")
    _ = put_article(olive, "stay", "Staying", "d")
    open_change(olive)
    add_tags(olive, "f")
    other = submit(olive, [retire("f")])
    _ = commit(olive, other, review(olive, other))
    scenario()
  })
}

// The search gains "pay" and loses "stay". Its tags are new, and are retired at once, so the commit
// changes nobody else's. Returns a tag that the commit adds, which is only this customer's.
fn leave_notice(owner: TestClient, reader: TestClient, name: Str) -> Text {
  number = access_test.names.find_where(each => each == name) else panic("that's no customer")
  (halved, gone, kept) = ("halved{number}", "gone{number}", "kept{number}")
  add_tags(owner, "{halved} {gone}")
  _ = put_article(owner, "stay", "Staying", "d {gone}")
  body = json.object().put("name", name).put("query", "{halved} or {gone}").finish()
  for _ in 0..2 { _ = reader.post("/searches", body) }
  commit_steps(owner, [split(halved, "a", "true", kept, "true"), retire(gone)])
  _ = reader.delete("/notices/{reader.get("/notices").text_at("items.1.id")}")
  kept
}

// A customer is one reader. The tests below find each route by themselves.
fn set_up_customer(name: Str) -> Customer {
  (reader, spare, olive) = (sign_up(name), log_in(name), log_in_as_owner())
  _ = olive.put(role_path(name), `{"role":"reader"}`)

  // The access test makes up its own merges from the tags that are merged here, so none of those is
  // retired. It only finds a pair that works if shared tags come first, and then one of the
  // customer's by itself. If that stops, it notes that no request worked with two `from`.
  open_change(olive)
  own_tag = leave_notice(olive, reader, name)
  _ = submit(olive, [merge(own_tag, "b")])

  body = json.object().put("name", name).put("query", "a or not b").finish()
  _ = reader.put("/searches/{reader.post("/searches", body).text_at("id")}", body)
  Customer {
    people: [reader],
    staff: [olive],
    staff_only: ["POST /tags", "PUT DELETE /articles/*", "/joining", "/members/*", "/changes/*"],
    leavers: [(spare, spare.new_request("POST", "/logout", ""))],
  }
}

test "each route keeps readers apart" {
  set_time_limit(5m)
  access_test.run(with_articles, set_up_customer, [:shared("/tags"), :shared("/articles/*")])
}

// The test above can't make up a change whose second step is a split, and notes that.
test "only staff submit or revise a change that merges two tags and then splits one" {
  with_articles(() => {
    (olive, ann) = (log_in_as_owner(), sign_up("ann"))
    change = submit(olive, [retire("e")])
    body = change_body([merge("a c", "b"), split("d", "x", "a", "y", "b")])
    before = olive.get("/changes").body
    for (caller, status) in [(ann, 403), (anonymous(), 401)] {
      expect caller.post("/changes", body).status() == status
      expect caller.put(change, body).status() == status
    }

    expect olive.get("/changes").body == before
    expect olive.post("/changes", body).status() == 201 and olive.put(change, body).status() == 200
  })
}

// This sends thousands of generated requests, and fails if one breaks a rule in state.stet, causes
// a panic or gets a 500.
test "no sequence of requests breaks a rule" (seed: request_search.Seed) {
  set_time_limit(120s)
  request_search.run(with_articles, seed, set_up_customer)
}

// This runs in two worlds, and Ann saves her search in only one. Then Bo and a guest try every
// route, and the test fails if they're sent anything different. Every word of the scene is tried in
// every input, so the scene is kept small.
test "no other reader can tell that Ann has a search" {
  set_time_limit(120s)
  two_worlds.run(with_server, worlds => {
    (olive, ann, bo) = (log_in_as_owner(), sign_up("ann"), sign_up("bo"))
    add_tags(olive, "a")
    _ = put_article(olive, "pay", "Paying", "a")
    _ = save_search(bo, "a")
    _ = worlds.secretly(
      owner: ann,
      outsiders: [bo, anonymous()],
      () => ann.post("/searches", search_body("a")),
    )
  })
}
