// What a trial shows, and to whom.
import json
import tasks
import server/scenarios { wait }
import ./clients {
  AffectedPage, add_tags, change_body, column, commit, commit_steps, log_in_as_owner, member_id,
  member_path, merge, put_article, results, review, save_search, search_body, set_role, sign_up,
  split, submit, with_server,
}
import ./examples { HelpCenter, retire_two_tags, set_up_help_center }

with scenarios

test "a trial shows what a change would do, and changes nothing" {
  with_server(() => {
    HelpCenter { lee, ann, change, searches } = set_up_help_center()
    summary = lee.get("{change}/trial")
    expect summary.json_at("retired_tags") == `["billing","legacy","questions"]`
    expect summary.json_at("new_tags") == `["invoices","refunds"]`
    expect summary.json_at("totals") == `{"retagged":4,"unplaced":1,"rewritten":4,"affected":3}`
    expect summary.json_at("is_blocked") == "true"

    affected = lee.get("{change}/trial/affected")
    expect column(affected, "before") == "billing faq legacy"
    expect affected.json_at("items.0.lost") == `["tax"]`
    expect affected.json_at("items.1.gained") == `["app"]`
    expect affected.json_at("items.2.lost") == `["app"]`
    expect affected.json_at("items.1.because") == `[{"tag":"questions","into":["faq"]}]`
    rewritten = lee.get("{change}/trial/rewritten")
    expect column(rewritten, "after") == "invoices or refunds faq mobile false"
    expect rewritten.json_at("items.2.because") == `[{"tag":"legacy","into":[]}]`

    retagged = lee.get("{change}/trial/retagged")
    expect column(retagged, "id") == "app invoice refund tax"
    expect retagged.json_at("items.1.after") == `["faq","invoices"]`
    expect lee.get("{change}/trial/unplaced").json_at("items")
      == `[{"id":"tax","title":"Sales tax","before":["billing"],"after":[],"unplaced":["billing"]}]`

    expect ann.get("{change}/trial/affected").status() == 403
    expect ann.get("/searches/{searches[0]}").text_at("query") == "billing"
    expect results(ann, searches[0]) == "invoice refund tax"
  })
}

test "a rewritten search doesn't keep the repeats that the change made" {
  with_server(() => {
    olive = log_in_as_owner()
    add_tags(olive, "faq questions x y billing refunds invoices")
    cases: List<(Str, Str)> = [
      ("(faq and x) or (x and questions)", "faq and x"),
      ("billing and (refunds or invoices or x)", "refunds or invoices"),
      ("(questions and x) or (faq and refunds)", "(faq and x) or (faq and refunds)"),
      ("not billing and not (invoices or refunds)", "not (refunds or invoices)"),
      ("(questions or x or y) and not y and (x or faq) and (faq or not y)", "not y and (x or faq)"),
      ("(faq and x) or (questions and not x)", "(faq and x) or (faq and not x)"),
      ("faq and not (questions or x)", "faq and not (faq or x)"),
      // This one isn't rewritten.
      ("(x and refunds) or (refunds and x)", "(x and refunds) or (refunds and x)"),
    ]

    searches = cases.map(((before, _)) => save_search(olive, before))
    commit_steps(olive, [
      merge("questions", "faq"),
      split("billing", "refunds", "title:refund", "invoices", "title:invoice"),
    ])

    for i, (_, after) in cases {
      expect olive.get("/searches/{searches[i]}").text_at("query") == after
    }
  })
}

test "a search that needs one retired tag and leaves out another keeps its articles" {
  with_server(() => {
    olive = log_in_as_owner()
    (search, change) = retire_two_tags(olive)
    expect column(olive.get("{change}/trial/rewritten"), "after") == "billing"
    expect olive.get("{change}/trial/affected").json_at("items") == "[]"
    expect commit(olive, change, review(olive, change)).status() == 200
    expect results(olive, search) == "a b"
  })
}

test "a condition misses a word in full-width or Turkish capitals, and can't have a subscript" {
  (word, missed, found) = each(("refund", "Ｒｅｆｕｎｄ", "REFUND"), ("iade", "İade", "IADE"))
  with_server(() => {
    olive = log_in_as_owner()
    add_tags(olive, "billing")
    _ = put_article(olive, "a", missed, "billing")
    _ = put_article(olive, "b", found, "billing")
    change =
      submit(olive, [split("billing", "refunds", "title:{word}", "invoices", "not title:{word}")])
    expect olive.get("{change}/trial").json_at("is_blocked") == "false"
    retagged = olive.get("{change}/trial/retagged")
    expect retagged.json_at("items.0.after") == `["invoices"]`
    expect retagged.json_at("items.1.after") == `["refunds"]`

    refused = olive.post("/changes", change_body([split("billing", "x", "title:co₂", "y", "true")]))
    expect refused.status() == 400 and refused.text_at("error") == "bad_query"
  })
}

test "a trial's lists come in pages" {
  with_server(() => {
    HelpCenter { lee, change, .. } = set_up_help_center()
    for (list, field, first, rest) in [
      ("affected", "before", "billing faq", "legacy"),
      ("retagged", "id", "app invoice", "refund tax"),
    ] {
      page = lee.get("{change}/trial/{list}?limit=2")
      last_page = lee.get("{change}/trial/{list}?limit=2&from={page.text_at("next")}")
      expect column(page, field) == first and column(last_page, field) == rest
      expect last_page.json_at("next") == "null"
    }
  })
}

// Each search for "old" gains all 500 articles, so 200 of them fill a page with 100,000 ids.
test "every affected search is listed, though pages end early" {
  set_time_limit(120s)
  with_server(() => {
    olive = log_in_as_owner()
    add_tags(olive, "old new")
    for i in 0..500 { _ = put_article(olive, "{i}", "Paper", "new") }
    var affected = List<Text>()
    for reader in ["ann", "bo", "cy"].map(name => sign_up(name)) {
      for i in 0..80 {
        if i % 8 == 0 {
          _ = save_search(reader, "old or new")
        } else {
          affected.push(save_search(reader, "old"))
        }
      }
    }

    path = submit(olive, [merge("old", "new")]) + "/trial/affected?limit=1000"
    first = json.decode<AffectedPage>(olive.get(path).body)
    last = json.decode<AffectedPage>(olive.get("{path}&from={first.next else ""}").body)
    expect first.items.size == 200 and last.next is none
    listed = first.items + last.items
    expect listed.map(search => search.id) == affected.sorted()
    expect listed.all(search => search.gained.size == 500)
  })
}

test "a trial tells an owner whose each search is, and tells a librarian nothing of it" {
  with_server(() => {
    HelpCenter { lee, change, .. } = set_up_help_center()
    _ = save_search(lee, "legacy")
    (olive, ann_id, lee_id) = (log_in_as_owner(), member_id("ann"), member_id("lee"))
    for (list, count) in [("affected", 3), ("rewritten", 4)] {
      shown = olive.get("{change}/trial/{list}")
      expect column(shown, "reader") == "{ann_id} ".repeat(count) + lee_id
      expect lee.get("{change}/trial/{list}").body
        == shown.body.replace(json.quote(ann_id), "null").replace(json.quote(lee_id), "null")
    }
  })
}

// The library refuses such a request by itself, but only if it has taken a few seconds.
test "an owner who loses the role while sending a request isn't told whose a search is" {
  (list, is_removed) = (each("affected", "rewritten"), each(false, true))
  with_server(() => {
    (olive, pat, pat_path) = (log_in_as_owner(), sign_up("pat"), member_path("pat"))
    _ = set_role(olive, pat_path, "owner")
    (_, change) = retire_two_tags(olive)
    replies = tasks.map_index(2, i => {
      if i == 0 {
        return pat.with_slow_body(1s).call("GET", "{change}/trial/{list}", `{    }`)
      }

      wait(100ms)
      _ = if is_removed { olive.delete(pat_path) } else { set_role(olive, pat_path, "librarian") }

      olive.post("/searches", search_body("old"))
    })

    expect replies[0].json_at("items.0.reader") == "null"
    expect not replies[0].contains(member_id("olive"))
  })
}
