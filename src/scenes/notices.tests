// The notices that a commit leaves, and how their readers see and dismiss them.
import json
import tasks
import server/scenarios { Reply, TestClient, anonymous, becomes_true, kill, start }
import ../notice_routes { NoticeView }
import ./clients {
  add_tags, column, commit, commit_steps, log_in_as_owner, make_librarian, member_path, merge,
  place, put_article, retire, review, save_search, search_body, sign_up, split, submit, with_server,
}

with scenarios

// Ann has saved the first five searches, and Bo the sixth.
data TwoReaders {
  olive: TestClient,
  ann: TestClient,
  bo: TestClient,
  change: Text,
  searches: List<Text>,
}

fn set_up_two_readers() -> TwoReaders {
  (olive, ann, bo) = (log_in_as_owner(), sign_up("ann"), sign_up("bo"))
  add_tags(olive, "billing faq questions help old")
  for (id, tags) in [
    ("a", "billing faq"),
    ("b", "billing questions"),
    ("c", "help"),
    ("d", "old"),
  ] {
    _ = put_article(olive, id, "About {id}", tags)
  }

  queries: List<Str> = ["faq", "billing and not faq", "old", "billing", "questions or faq or help"]
  searches = queries.map(query => save_search(ann, query)) + [save_search(bo, "questions")]
  change = submit(olive, [merge("questions help faq", "faq"), retire("old")])
  TwoReaders { olive, ann, bo, change, searches }
}

// The same, once the change is committed.
fn notify_two_readers() -> TwoReaders {
  readers = set_up_two_readers()
  TwoReaders { olive, change, .. } = readers
  expect commit(olive, change, review(olive, change)).status() == 200
  readers
}

const merged = `[{"tag":"help","into":["faq"]},{"tag":"questions","into":["faq"]}]`

data NoticePage is json.Json { items: List<NoticeView>, next: Text? }

fn notices_on(page: Reply) -> List<NoticeView> { json.decode_strict<NoticePage>(page.body).items }

// What each notice on a page says about its search.
fn told(page: Reply) -> List<Text> {
  notices_on(page).map(notice => {
    NoticeView { before, after, gained, lost, because, .. } = notice
    "{before} > {after} +{gained} -{lost} {json.encode(because)}"
  })
}

test "a commit leaves a notice for each search that it changes, and a trial leaves none" {
  with_server(() => {
    TwoReaders { olive, ann, bo, change, searches } = set_up_two_readers()
    (affected, rewritten) =
      (olive.get("{change}/trial/affected"), olive.get("{change}/trial/rewritten"))
    expect commit(olive, change, "another review").text_at("error") == "stale_review"
    expect ann.get("/notices").body == `{"items":[],"next":null}`

    at = commit(olive, change, affected.text_at("review")).text_at("committed.at")
    page = ann.get("/notices")
    expect told(page) == [
      "faq > faq +2 -0 {merged}",
      "billing and not faq > billing and not faq +0 -1 {merged}",
      `old > false +0 -1 [{"tag":"old","into":[]}]`,
      "questions or faq or help > faq +0 -0 {merged}",
    ]

    expect column(page, "search") == [0, 1, 2, 4].map(i => searches[i]).join(" ")
    expect column(page, "at") == [at; 4].join(" ")
    expect column(ann.get("/searches"), "notices") == "1 1 1 0 1"
    expect ann.get("/searches/{searches[0]}").int_at("notices") == 1
    expect told(bo.get("/notices")) == ["questions > faq +2 -0 {merged}"]
    expect told(olive.get("/notices")).is_empty()

    for i in 0..3 {
      expect affected.json_at("items.{i}.because") == page.json_at("items.{i}.because")
    }

    expect rewritten.json_at("items.0.because") == page.json_at("items.2.because")
    expect rewritten.json_at("items.1.because") == merged
  })
}

test "a search that's saved after the review, and isn't affected, gets a notice too" {
  with_server(() => {
    TwoReaders { olive, bo, change, .. } = set_up_two_readers()
    reviewed = review(olive, change)
    expect bo.post("/searches", search_body("help or questions or faq")).int_at("notices") == 0
    expect commit(olive, change, reviewed).status() == 200
    expect told(bo.get("/notices"))
      == ["questions > faq +2 -0 {merged}", "help or questions or faq > faq +0 -0 {merged}"]
  })
}

test "a search that found nothing can become `false` without being affected, and gets a notice" {
  with_server(() => {
    (olive, reader) = (log_in_as_owner(), sign_up("reader1"))
    add_tags(olive, "faq old")
    _ = put_article(olive, "a", "Questions", "faq")
    _ = put_article(olive, "b", "Fax us", "old")
    _ = save_search(reader, "faq and old")
    change = submit(olive, [retire("old")])
    expect column(olive.get("{change}/trial/rewritten"), "after") == "false"
    expect olive.get("{change}/trial/affected").json_at("items") == "[]"

    expect commit(olive, change, review(olive, change)).status() == 200
    expect told(reader.get("/notices")) == [`faq and old > false +0 -0 [{"tag":"old","into":[]}]`]
  })
}

test "a split leaves its notice only once its articles are placed" {
  with_server(() => {
    (olive, ann) = (log_in_as_owner(), sign_up("ann"))
    add_tags(olive, "billing")
    _ = put_article(olive, "refund", "Getting a refund", "billing")
    _ = put_article(olive, "tax", "Sales tax", "billing")
    _ = save_search(ann, "billing")
    change =
      submit(olive, [split("billing", "refunds", "title:refund", "billing", "title:invoice")])
    blocked = commit(olive, change, review(olive, change))
    expect blocked.status() == 409 and blocked.text_at("error") == "unplaced_articles"
    expect told(ann.get("/notices")).is_empty()

    _ = place(olive, change, "tax", "billing", "billing")
    expect commit(olive, change, review(olive, change)).status() == 200
    expect told(ann.get("/notices"))
      == [`billing > refunds or billing +0 -0 [{"tag":"billing","into":["billing","refunds"]}]`]
  })
}

test "the latest commit's notices come first, whenever its change was submitted" {
  with_server(() => {
    (olive, ann) = (log_in_as_owner(), sign_up("ann"))
    add_tags(olive, "a b")
    for query in ["a", "b", "a and b"] { _ = save_search(ann, query) }
    first_submitted = submit(olive, [merge("a", "x")])
    commit_steps(olive, [merge("b", "y")])
    _ = commit(olive, first_submitted, review(olive, first_submitted))
    expect column(ann.get("/notices"), "after") == "x x and y y a and y"
  })
}

fn first_notice(reader: TestClient) -> Text {
  "/notices/" + reader.get("/notices").text_at("items.0.id")
}

// Calls each route that takes the path of a notice or of its search.
fn try_routes(caller: TestClient, notice: Str, search: Str) -> List<Reply> {
  reads = [notice, "{notice}/gained", "{notice}/lost", "{search}/notices"]
  reads.map(path => caller.get(path)) + [caller.delete(notice)]
}

test "someone else's notice is refused just as an unknown one is" {
  unknown_id = each("x", "x-y")
  with_server(() => {
    TwoReaders { olive, ann, bo, searches, .. } = notify_two_readers()
    (notice, search) = (first_notice(bo), "/searches/{searches[5]}")
    for other in [ann, make_librarian("lee"), olive] {
      unknown = try_routes(other, "/notices/{unknown_id}", "/searches/{unknown_id}")
      for i, refused in try_routes(other, notice, search) {
        expect refused.status() == 404 and refused.body == unknown[i].body
      }
    }

    expect try_routes(anonymous(), notice, search).all(reply => reply.status() == 401)
    expect anonymous().get("/notices").status() == 401
    expect bo.get(notice).body == bo.get("/notices").json_at("items.0")
    expect bo.get("{search}/notices").body == bo.get("/notices").body
  })
}

test "dismissing notices between pages skips no other, and deleting a search deletes its own" {
  with_server(() => {
    TwoReaders { ann, searches, .. } = notify_two_readers()
    first = ann.get("/notices?limit=2")
    for notice in notices_on(first) { expect ann.delete("/notices/{notice.id}").status() == 204 }

    last = ann.get("/notices?limit=2&from={first.text_at("next")}")
    expect column(last, "search") == "{searches[2]} {searches[4]}"
      and last.json_at("next") == "null"
    expect ann.delete("/notices/{first.text_at("items.0.id")}").status() == 404

    expect ann.delete("/searches/{searches[2]}").status() == 204
    expect column(ann.get("/notices"), "search") == searches[4]
    expect ann.get("/notices/{last.text_at("items.0.id")}").status() == 404
    expect column(ann.get("/searches"), "notices") == "0 0 0 1"
  })
}

test "dismissing a notice changes no search and voids no review" {
  with_server(() => {
    TwoReaders { olive, bo, .. } = notify_two_readers()
    change = submit(olive, [retire("faq")])
    reviewed = review(olive, change)
    expect bo.delete(first_notice(bo)).status() == 204
    expect column(bo.get("/searches"), "query") == "faq"
    expect commit(olive, change, reviewed).status() == 200
  })
}

test "a notice lists the articles that were gained and lost, in pages" {
  with_server(() => {
    ann = notify_two_readers().ann
    notices = notices_on(ann.get("/notices")).map(notice => "/notices/{notice.id}")
    expect notices.map(notice => column(ann.get("{notice}/gained"), "id")) == ["b c", "", "", ""]
    expect notices.map(notice => column(ann.get("{notice}/lost"), "id")) == ["", "b", "d", ""]

    first = ann.get("{notices[0]}/gained?limit=1")
    expect first.json_at("items") == `[{"id":"b","title":"About b"}]`
    expect ann.get("{notices[0]}/gained?limit=1&from={first.text_at("next")}").body
      == `{"items":[{"id":"c","title":"About c"}],"next":null}`
  })
}

test "later edits, commits and restarts alter nothing in a notice but its articles' titles" {
  with_server(() => {
    TwoReaders { olive, ann, searches, .. } = notify_two_readers()
    notice = first_notice(ann)
    as_made = ann.get(notice).body
    _ = put_article(olive, "b", "VAT", "billing faq")
    _ = olive.delete("/articles/c")
    for id in ["0", "e"] { _ = put_article(olive, id, "New", "faq") }
    edited = ann.put("/searches/{searches[0]}", `{"name":"Money","query":"billing"}`)
    expect edited.int_at("notices") == 1
    if each(false, true) { commit_steps(olive, [merge("faq billing", "all")]) }

    kill()
    start([])
    expect ann.get(notice).body == as_made and ann.get(notice).text_at("name") == "My search"
    expect ann.get("{notice}/gained").json_at("items")
      == `[{"id":"b","title":"VAT"},{"id":"c","title":null}]`
    expect ann.put("/searches/{searches[2]}", search_body("old")).text_at("error") == "retired_tag"
  })
}

// Six commits take a search from t0 to t6. Each gains it an article (+), loses it one (-), or does
// neither (=).
test "a sixth notice pushes out the oldest that gained and lost nothing, or else the oldest" {
  (effects, kept) = each(
    ("+=====", "t6 t5 t4 t3 t1"),
    ("+++++=", "t6 t5 t4 t3 t2"),
    ("-+=+=+", "t6 t5 t4 t2 t1"),
    ("======", "t6 t5 t4 t3 t2"),
  )

  with_server(() => {
    (olive, ann) = (log_in_as_owner(), sign_up("ann"))
    add_tags(olive, "t0 out")
    _ = put_article(olive, "a", "Paper", "t0")
    search = save_search(ann, "t0 and not out")
    for i, effect in effects.bytes {
      add_tags(olive, "x{i}")
      _ = put_article(olive, "{i}", "Paper", if effect == '-' { "t{i} x{i}" } else { "x{i}" })
      commit_steps(olive, match effect {
        '+' => [merge("t{i} x{i}", "t{i + 1}")]
        '-' => [merge("t{i}", "t{i + 1}"), merge("x{i}", "out")]
        else => [merge("t{i}", "t{i + 1}")]
      })
    }

    first = ann.get("/searches/{search}/notices?limit=3")
    last = ann.get("/searches/{search}/notices?from={first.text_at("next")}")
    expect "{column(first, "after")} {column(last, "after")}".replace(" and not out", "") == kept
    expect ann.get("/searches/{search}").int_at("notices") == 5
  })
}

test "a notice keeps its articles when the others from its commit are pushed out or dismissed" {
  with_server(() => {
    TwoReaders { olive, ann, bo, searches, .. } = notify_two_readers()
    lost = "/notices/{ann.get("/searches/{searches[2]}/notices").text_at("items.0.id")}/lost"
    _ = bo.delete(first_notice(bo))
    for i in 0..5 {
      add_tags(olive, "x{i}")
      _ = put_article(olive, "{i}", "Paper", "billing x{i}")
      commit_steps(olive, [merge("x{i}", "faq")])
    }

    expect column(ann.get("/searches"), "notices") == "5 5 1 0 5"
    expect column(ann.get(lost), "id") == "d"
  })
}

test "a reader who has notices can leave or be removed, and others keep theirs" {
  leaves = each(true, false)
  with_server(() => {
    TwoReaders { olive, ann, bo, .. } = notify_two_readers()
    gone = if leaves { ann.delete("/me") } else { olive.delete(member_path("ann")) }
    expect gone.status() == 204

    // The rules refuse to delete a search and leave its notices.
    change = submit(olive, [retire("faq")])
    expect becomes_true(1s, () => olive.get("{change}/trial").int_at("totals.rewritten") == 1)
    expect told(sign_up("ann").get("/notices")).is_empty()
    expect column(bo.get("{first_notice(bo)}/gained"), "id") == "a c"
  })
}

// `simulate` runs this many times, with the server's tasks in a different order each time.
test "a commit that races a dismissal and a deletion leaves just the right notices" {
  with_server(() => {
    (olive, ann) = (log_in_as_owner(), sign_up("ann"))
    add_tags(olive, "t0")
    searches = [save_search(ann, "t0"), save_search(ann, "t0")]
    for i in 0..5 { commit_steps(olive, [merge("t{i}", "t{i + 1}")]) }
    oldest = ann.get("/searches/{searches[0]}/notices").text_at("items.4.id")
    change = submit(olive, [merge("t5", "t6")])
    reviewed = review(olive, change)
    statuses = simulate(only: [], () => tasks.map_index(3, i => match i {
      0 => commit(olive, change, reviewed).status()
      1 => ann.delete("/notices/{oldest}").status()
      else => ann.delete("/searches/{searches[1]}").status()
    }))

    // The oldest is either dismissed or pushed out, and no other goes in its place.
    expect statuses == [200, 204, 204] or statuses == [200, 404, 204]
    expect column(ann.get("/notices"), "after") == "t6 t5 t4 t3 t2"
  })
}
