// Tries every route as every kind of caller, with requests that the library generates.
import json
import server/access_test { Customer }
import server/request_search
import server/scenarios { TestClient, anonymous }
import server/two_worlds
import ./clients {
  add_tags, change_body, commit, commit_steps, log_in, log_in_as_owner, member_path, merge, place,
  put_article, retire, review, revise_and_drop, save_search, search_body, set_role, sign_up, split,
  submit, with_server,
}

with scenarios

fn open_change(owner: TestClient) {
  steps = [merge("a c", "b"), split("d", "x", "a", "y", "b"), retire("e")]
  change = submit(owner, steps)
  _ = revise_and_drop(owner, change, steps)
  _ = place(owner, change, "quit", "d", "x y")
}

// The tags and articles are everyone's, so they're made once, and have no reader's name in them.
fn with_articles(scenario: fn()) {
  with_server(() => {
    olive = log_in_as_owner()
    add_tags(olive, "a b c d e")
    _ = put_article(olive, "pay", "Paying", "a")
    _ = put_article(olive, "quit", "Leaving", "d")
    _ = put_article(olive, "stay", "Staying", "d")
    open_change(olive)
    add_tags(olive, "f")
    other = submit(olive, [retire("f")])
    _ = commit(olive, other, review(olive, other))
    scenario()
  })
}

// The search gains "pay" and loses "stay". Its tags are new, and are retired at once, so the commit
// changes nobody else's. Returns a tag that the commit adds, which is only this customer's.
fn leave_notice(owner: TestClient, reader: TestClient, name: Str) -> Text {
  number = access_test.names.find_where(each => each == name) else panic("that's no customer")
  (halved, gone, kept) = ("halved{number}", "gone{number}", "kept{number}")
  add_tags(owner, "{halved} {gone}")
  _ = put_article(owner, "stay", "Staying", "d {gone}")
  body = json.object().put("name", name).put("query", "{halved} or {gone}").finish()
  for _ in 0..2 { _ = reader.post("/searches", body) }
  commit_steps(owner, [split(halved, "a", "true", kept, "true"), retire(gone)])
  _ = reader.delete("/notices/{reader.get("/notices").text_at("items.1.id")}")
  kept
}

// A customer is one reader. The tests below find each route by themselves.
fn set_up_customer(name: Str) -> Customer {
  (reader, spare, olive) = (sign_up(name), log_in(name), log_in_as_owner())
  _ = set_role(olive, member_path(name), "reader")

  // The access test makes up its own merges from the tags that are merged here, so none of those is
  // retired. It only finds a pair that works if shared tags come first, and then one of the
  // customer's by itself. If that stops, it notes that no request worked with two `from`.
  open_change(olive)
  own_tag = leave_notice(olive, reader, name)
  _ = submit(olive, [merge(own_tag, "b")])

  body = json.object().put("name", name).put("query", "a or not b").finish()
  _ = reader.put("/searches/{reader.post("/searches", body).text_at("id")}", body)
  Customer {
    people: [reader],
    staff: [olive],
    staff_only: ["POST /tags", "PUT DELETE /articles/*", "/joining", "/members/*", "/changes/*"],
    leavers: [(spare, spare.new_request("POST", "/logout", ""))],
  }
}

test "each route keeps readers apart" {
  set_time_limit(5m)
  access_test.run(with_articles, set_up_customer, [:shared("/tags"), :shared("/articles/*")])
}

// The test above can't make up a change whose second step is a split, and notes that.
test "only staff submit or revise a change that merges two tags and then splits one" {
  with_articles(() => {
    (olive, ann) = (log_in_as_owner(), sign_up("ann"))
    change = submit(olive, [retire("e")])
    body = change_body([merge("a c", "b"), split("d", "x", "a", "y", "b")])
    before = olive.get("/changes").body
    for (caller, status) in [(ann, 403), (anonymous(), 401)] {
      expect caller.post("/changes", body).status() == status
      expect caller.put(change, body).status() == status
    }

    expect olive.get("/changes").body == before
    expect olive.post("/changes", body).status() == 201 and olive.put(change, body).status() == 200
  })
}

// This sends thousands of generated requests, and fails if one breaks a rule in state.stet, causes
// a panic or gets a 500.
test "no sequence of requests breaks a rule" (seed: request_search.Seed) {
  set_time_limit(120s)
  request_search.run(with_articles, seed, set_up_customer)
}

// This runs in two worlds, and Ann saves her search in only one. Then Bo and a guest try every
// route, and the test fails if they're sent anything different. Every word of the scene is tried in
// every input, so the scene is kept small.
test "no other reader can tell that Ann has a search" {
  set_time_limit(120s)
  two_worlds.run(with_server, worlds => {
    (olive, ann, bo) = (log_in_as_owner(), sign_up("ann"), sign_up("bo"))
    add_tags(olive, "a")
    _ = put_article(olive, "pay", "Paying", "a")
    _ = save_search(bo, "a")
    _ = worlds.secretly(
      owner: ann,
      outsiders: [bo, anonymous()],
      () => ann.post("/searches", search_body("a")),
    )
  })
}
