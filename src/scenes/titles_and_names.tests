// Editing an article's title or a search's name, around a review and its commit.
import json
import tasks
import server/scenarios { TestClient, kill, start }
import ../model { Action, Draft, Word }
import ../samples { Shape }
import ./clients {
  add_tags, column, commit, commit_steps, log_in_as_owner, merge, place, put_article, results,
  retire, retitle, review, save_search, search_body, sign_up, split, submit, with_server,
}
import ./against_model { Round, expect_stored, place_papers, propose, set_up_center }

with scenarios

// `searches` are the paths of the reader's searches, which are all named "Mine".
data NamedSearches { olive: TestClient, reader: TestClient, searches: List<Text> }

fn set_up_named_searches(queries: [Str] = ["faq", "old"]) -> NamedSearches {
  (olive, reader) = (log_in_as_owner(), sign_up("reader1"))
  add_tags(olive, "billing faq questions old payments")
  _ = put_article(olive, "a", "Getting a refund", "billing faq")
  _ = put_article(olive, "b", "Sales tax", "billing questions")
  _ = put_article(olive, "c", "Fax us", "old")
  _ = put_article(olive, "d", "Paying", "payments")
  searches = queries.map(query => {
    "/searches/{reader.post("/searches", search_body(query, "Mine")).text_at("id")}"
  })

  NamedSearches { olive, reader, searches }
}

// The search for "faq" gains b, and the one for "old" loses c.
fn submit_tidying(staff: TestClient) -> Text {
  submit(staff, [merge("questions", "faq"), retire("old")])
}

// Article b matches neither side, so it's placed.
fn submit_split(staff: TestClient) -> Text {
  change = submit(staff, [split("billing", "refunds", "title:refund", "invoices", "title:invoice")])
  expect place(staff, change, "b", "billing", "invoices").status() == 204
  change
}

fn expect_still_reviewed(staff: TestClient, change: Str, reviewed: Str) {
  for list in ["", "/affected", "/rewritten", "/retagged", "/unplaced"] {
    expect staff.get("{change}/trial{list}").text_at("review") == reviewed
  }
}

test "a review outlasts new titles, which the trial shows and the commit keeps" {
  with_server(() => {
    NamedSearches { olive, reader, searches } = set_up_named_searches()
    change = submit_tidying(olive)
    reviewed = review(olive, change)
    expect put_article(olive, "b", "VAT", "questions billing").status() == 200
    expect put_article(olive, "c", "Send us a fax", "old").status() == 200
    expect_still_reviewed(olive, change, reviewed)
    expect column(olive.get("{change}/trial/retagged"), "title") == "VAT Send us a fax"

    expect commit(olive, change, reviewed).status() == 200
    expect reader.get("/articles/b").body == `{"id":"b","title":"VAT","tags":["billing","faq"]}`
    notice = reader.get("{searches[0]}/notices").text_at("items.0.id")
    expect reader.get("/notices/{notice}/gained").json_at("items") == `[{"id":"b","title":"VAT"}]`
  })
}

test "a review outlasts a new title for an article that's gained without being retagged" {
  with_server(() => {
    NamedSearches { olive, .. } = set_up_named_searches()
    change = submit(olive, [merge("faq", "payments")])
    affected = olive.get("{change}/trial/affected")
    expect affected.json_at("items.0.gained") == `["d"]`
    expect put_article(olive, "d", "Paying by card", "payments").status() == 200
    expect commit(olive, change, affected.text_at("review")).status() == 200
    expect olive.get("/articles/d").text_at("title") == "Paying by card"
  })
}

test "a review of a split outlasts new titles that leave each article in its half" {
  with_server(() => {
    NamedSearches { olive, .. } = set_up_named_searches()
    change = submit_split(olive)
    reviewed = review(olive, change)
    expect put_article(olive, "a", "Getting a refund quickly", "billing faq").status() == 200

    // This now matches the other side, but its placement overrules that.
    expect put_article(olive, "b", "Tax on a refund", "billing questions").status() == 200
    expect commit(olive, change, reviewed).status() == 200
    expect olive.get("/articles/a").body
      == `{"id":"a","title":"Getting a refund quickly","tags":["faq","refunds"]}`
    expect olive.get("/articles/b").json_at("tags") == `["invoices","questions"]`
  })
}

test "a new title that moves an article across a split voids the review, until it's put back" {
  (title, refusal) = each(
    ("Getting an invoice", "stale_review"),
    ("Getting a refund or an invoice", "stale_review"),
    ("Getting your money back", "unplaced_articles"),
  )

  with_server(() => {
    NamedSearches { olive, .. } = set_up_named_searches()
    change = submit_split(olive)
    reviewed = review(olive, change)
    expect put_article(olive, "a", title, "billing faq").status() == 200
    expect review(olive, change) != reviewed
    refused = commit(olive, change, reviewed)
    expect refused.status() == 409 and refused.text_at("error") == refusal

    expect place(olive, change, "a", "billing", "refunds").status() == 204
    expect commit(olive, change, reviewed).status() == 200
    article = olive.get("/articles/a")
    expect article.text_at("title") == title and article.json_at("tags") == `["faq","refunds"]`
  })
}

test "a review outlasts a search's new name and a restart, and the notice has that name" {
  with_server(() => {
    NamedSearches { olive, reader, searches } = set_up_named_searches()
    change = submit_tidying(olive)
    reviewed = review(olive, change)
    expect reader.put(searches[0], search_body("faq", "Common questions")).status() == 200
    kill()
    start([])
    expect_still_reviewed(olive, change, reviewed)
    expect column(olive.get("{change}/trial/affected"), "name") == "Common questions Mine"

    expect commit(olive, change, reviewed).status() == 200
    expect reader.get(searches[0]).text_at("name") == "Common questions"
    expect column(reader.get("{searches[0]}/notices"), "name") == "Common questions"
  })
}

test "a review outlasts a new name for a search that reads retired tags as on every article" {
  query = "billing and (faq or questions)"
  with_server(() => {
    NamedSearches { olive, reader, searches } = set_up_named_searches([query])
    change = submit(olive, [retire("faq"), retire("questions")])
    reviewed = review(olive, change)
    expect olive.get("{change}/trial/affected").json_at("items") == "[]"
    expect reader.put(searches[0], search_body(query, "Money")).status() == 200
    expect column(olive.get("{change}/trial/rewritten"), "name") == "Money"

    expect commit(olive, change, reviewed).status() == 200
    search = reader.get(searches[0])
    expect search.text_at("name") == "Money" and search.text_at("query") == "billing"
    notices = reader.get("/notices")
    expect column(notices, "name") == "Money"
    expect notices.int_at("items.0.gained") == 0 and notices.int_at("items.0.lost") == 0
  })
}

test "new tags or a new query void a review, though a new title or name is sent with them" {
  with_server(() => {
    NamedSearches { olive, reader, searches } = set_up_named_searches()
    change = submit_tidying(olive)
    reviewed = review(olive, change)
    edited = match each("article", "search") {
      "article" => put_article(olive, "b", "VAT", "questions")
      else => reader.put(searches[0], search_body("faq and billing", "Money"))
    }

    expect edited.status() == 200
    refused = commit(olive, change, reviewed)
    expect refused.status() == 409 and refused.text_at("error") == "stale_review"
  })
}

test "a title and a name that race a commit neither stop it nor are undone by it" {
  with_server(() => {
    NamedSearches { olive, reader, searches } = set_up_named_searches()
    change = submit_tidying(olive)
    reviewed = review(olive, change)
    replies = simulate(only: [], () => tasks.map_index(3, i => match i {
      0 => commit(olive, change, reviewed)
      1 => put_article(olive, "b", "VAT", "billing questions")
      else => reader.put(searches[0], search_body("faq", "Money"))
    }))

    expect replies[0].status() == 200 and replies[2].status() == 200

    // After the commit, the article's old tags are refused.
    is_retitled = replies[1].status() == 200
    expect is_retitled or replies[1].text_at("error") == "retired_tag"
    article = reader.get("/articles/b")
    expect article.text_at("title") == if is_retitled { "VAT" } else { "Sales tax" }
    expect article.json_at("tags") == `["billing","faq"]`

    was_renamed_first = replies[2].int_at("notices") == 0
    expect reader.get(searches[0]).text_at("name") == "Money"
    expect column(reader.get("{searches[0]}/notices"), "name")
      == if was_renamed_first { "Money" } else { "Mine" }
  })
}

test "a name or a title that's sent alone keeps what a commit stored" {
  with_server(() => {
    (olive, reader) = (log_in_as_owner(), sign_up("reader1"))
    add_tags(olive, "payments")
    _ = put_article(olive, "p", "Paying", "payments")
    _ = put_article(olive, "q", "Your invoice", "payments")
    search = save_search(reader, "payments")
    commit_steps(olive, [
      split("payments", "payments", "not title:invoice", "invoices", "title:invoice"),
    ])

    renamed = reader.put("/searches/{search}", `{"name":"Money"}`)
    expect renamed.status() == 200 and renamed.text_at("name") == "Money"
    expect renamed.text_at("query") == "payments or invoices" and results(reader, search) == "p q"
    retitled = retitle(olive, "q", "Paying twice")
    expect retitled.status() == 200
    expect retitled.body == `{"id":"q","title":"Paying twice","tags":["invoices"]}`

    // Tags that are sent are saved, even if there are none.
    expect olive.put("/articles/q", `{"title":"Paying twice","tags":[]}`).status() == 200
    expect reader.get("/articles/q").json_at("tags") == "[]"
  })
}

test "a name or a title alone makes nothing new, and renames nobody else's search" {
  with_server(() => {
    NamedSearches { olive, reader, searches } = set_up_named_searches()
    before = [reader.get("/articles").body, reader.get("/searches").body]
    for (refused, field) in [
      (retitle(olive, "new", "New"), "tags"),
      (olive.put("/articles/a", `{"title":"New","tags":null}`), "tags"),
      (olive.put("/articles/a", `{"tags":[]}`), "title"),
      (retitle(olive, "a", ""), "title"),
      (reader.post("/searches", `{"name":"Money"}`), "query"),
      (reader.put(searches[0], `{"name":"Money","query":null}`), "query"),
      (reader.put(searches[0], `{"name":"Money","query":""}`), "query"),
      (reader.put(searches[0], `{"query":"old"}`), "name"),
      (reader.put(searches[0], `{"name":""}`), "name"),
    ] {
      expect refused.status() == 400 and refused.text_at("field") == field
    }

    expect sign_up("reader2").put(searches[0], `{"name":"Money"}`).status() == 404
    expect reader.put("/searches/unknown", `{"name":"Money"}`).status() == 404
    expect retitle(reader, "a", "Mine").status() == 403
    expect [reader.get("/articles").body, reader.get("/searches").body] == before
  })
}

test "a commit and the lone title and name that race it are all kept, in any order" {
  with_server(() => {
    NamedSearches { olive, reader, searches } = set_up_named_searches(["billing"])

    // The old tags and query would still be accepted after this.
    change = submit(olive, [split("billing", "billing", "faq", "taxes", "not faq")])
    reviewed = review(olive, change)
    statuses = simulate(only: [], () => tasks.map_index(3, i => match i {
      0 => commit(olive, change, reviewed).status()
      1 => retitle(olive, "b", "VAT").status()
      else => reader.put(searches[0], `{"name":"Money"}`).status()
    }))

    expect statuses == [200, 200, 200]
    expect reader.get("/articles/b").body == `{"id":"b","title":"VAT","tags":["questions","taxes"]}`
    search = reader.get(searches[0])
    expect search.text_at("name") == "Money" and search.text_at("query") == "billing or taxes"
  })
}

test "a new title that leaves an article unplaced voids the review, though its tags stay the same" {
  with_server(() => {
    olive = log_in_as_owner()
    add_tags(olive, "billing payments")
    _ = put_article(olive, "a", "Getting a refund", "billing payments")
    change = submit(olive, [
      split("billing", "billing", "title:refund", "invoices", "title:invoice"),
      split("payments", "payments", "true", "billing", "true"),
    ])

    before = olive.get("{change}/trial")
    expect put_article(olive, "a", "Getting money back", "billing payments").status() == 200
    after = olive.get("{change}/trial")
    expect before.json_at("is_blocked") == "false" and after.json_at("is_blocked") == "true"
    expect after.int_at("totals.retagged") == 0
    expect after.text_at("review") != before.text_at("review")
    expect commit(olive, change, before.text_at("review")).text_at("error") == "unplaced_articles"

    expect place(olive, change, "a", "billing", "billing").status() == 204
    expect commit(olive, change, before.text_at("review")).status() == 200
  })
}

test "a review outlasts any new names, and any new titles that move no article across a split" (
  drafts: [Draft; 6],
  shapes: [Shape; 3],
  round: Round,
  sides: (Word, Word),
  titles: [List<Word>; 6],
) {
  set_time_limit(120s)
  with_server(() => {
    (olive, ann) = (log_in_as_owner(), sign_up("ann"))
    center = set_up_center(olive, drafts)
    queries = shapes.map(shape => model.spelled(model.search_of(shape)))
    searches = queries.map(query => save_search(ann, query))

    // Few generated steps read a title, so the first one always does.
    by_title = Action.split(:a, :x, :word(sides.0), :y, :word(sides.1))
    (change, steps) =
      propose(olive, center, [by_title] + copy round.actions[..]) else panic("that split is valid")
    place_papers(olive, change, center, steps, round.choices)
    reviewed = review(olive, change)

    for i, search in searches {
      expect ann.put("/searches/{search}", search_body(queries[i], "New")).status() == 200
    }

    var next = center.after(steps, round.choices)
    for i, paper in center.papers {
      retitled = Draft { ..drafts[i], words: titles[i] }.paper()
      expect put_article(olive, "{i}", retitled.title(), paper.tags.join(" ")).status() == 200
      if model.objection_to_title(steps, paper, round.choices[i], retitled.words) is some(code) {
        expect review(olive, change) != reviewed
        expect commit(olive, change, reviewed).text_at("error") == code
        _ = put_article(olive, "{i}", paper.title(), paper.tags.join(" "))
      } else {
        next.papers[i].words = retitled.words
      }

      expect review(olive, change) == reviewed
    }

    expect commit(olive, change, reviewed).status() == 200
    expect_stored(ann, next)
    expect column(ann.get("/searches"), "name") == "New New New"
    expect column(ann.get("/notices"), "name").words().all(name => name == "New")
  })
}

test "a new title or name changes nothing else, whatever has been committed" (
  drafts: [Draft; 6],
  shapes: [Shape; 3],
  rounds: [Round; 2],
  titles: [List<Word>; 6],
) {
  set_time_limit(120s)
  with_server(() => {
    (olive, ann) = (log_in_as_owner(), sign_up("ann"))
    var center = set_up_center(olive, drafts)
    searches = shapes.map(shape => save_search(ann, model.spelled(model.search_of(shape))))
    for number, round in rounds {
      if propose(olive, center, round.actions) is some((change, steps)) {
        place_papers(olive, change, center, steps, round.choices)
        expect commit(olive, change, review(olive, change)).status() == 200
        center = center.after(steps, round.choices)
      }

      (queries, notices) = (column(ann.get("/searches"), "query"), ann.get("/notices").body)
      for i, edit paper in center.papers {
        paper.words = Draft { ..drafts[i], words: titles[(i + number) % 6] }.paper().words
        expect retitle(olive, "{i}", paper.title()).status() == 200
      }

      for search in searches {
        body = json.object().put("name", "Name{number}").finish()
        expect ann.put("/searches/{search}", body).status() == 200
      }

      expect_stored(ann, center)
      expect column(ann.get("/searches"), "name") == "Name{number} Name{number} Name{number}"
      expect column(ann.get("/searches"), "query") == queries
      expect ann.get("/notices").body == notices
    }
  })
}
