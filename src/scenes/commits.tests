// Committing a change, by itself, through faults and in races with other requests.
import tasks
import server/scenarios
import ./clients {
  add_tags, change_body, column, commit, everything, log_in_as_owner, member_path, merge, place,
  put_article, results, retire, review, search_body, set_role, sign_up, submit, with_server,
}
import ./examples { HelpCenter, set_up_help_center }

with scenarios

test "an owner commits a change once its articles are placed" {
  with_server(() => {
    HelpCenter { lee, ann, change, searches } = set_up_help_center()
    olive = log_in_as_owner()
    expect commit(olive, change, review(olive, change)).text_at("error") == "unplaced_articles"
    _ = place(lee, change, "tax", "billing", "invoices")
    reviewed = review(olive, change)
    expect olive.get("{change}/trial/affected").text_at("review") == reviewed
    expect commit(lee, change, reviewed).status() == 403
    expect commit(olive, change, reviewed).int_at("committed.totals.affected") == 2

    expect ann.get("/tags").json_at("active") == `["faq","invoices","mobile","refunds"]`
    expect ann.get("/articles/app").json_at("tags") == `["faq","mobile"]`
    expect column(ann.get("/searches"), "query")
      == "invoices or refunds faq faq mobile false mobile"
    expect results(ann, searches[0]) == "invoice refund tax"
    expect results(ann, searches[1]) == "app invoice"
    expect ann.get("/articles/app").text_at("title") == "The app"
    expect ann.get("/searches/{searches[0]}").text_at("name") == "My search"

    for refused in [
      commit(olive, change, reviewed),
      lee.get("{change}/trial"),
      lee.put(change, change_body([retire("faq")])),
      lee.delete(change),
      place(lee, change, "tax", "billing", "refunds"),
      lee.delete("{change}/placements/tax/billing"),
    ] {
      expect refused.text_at("error") == "already_committed"
    }
  })
}

// This runs many times, each with a different fault: a crash, a power loss, a full disk or a failed
// sync, at each write and sync in turn.
test "whatever fails, a commit is saved whole or not at all" {
  with_server(() => {
    HelpCenter { lee, ann, change, .. } = set_up_help_center()
    olive = log_in_as_owner().with_header("idempotency-key", "the commit")
    _ = place(lee, change, "tax", "billing", "invoices")
    (reviewed, before) = (review(olive, change), everything(ann))
    reply = simulate(() => commit(olive, change, reviewed))

    (is_saved, seen) = (lee.get(change).json_at("committed") != "null", everything(ann))
    if reply.end is :status(200) { expect is_saved }

    // An owner who got no reply tries again.
    expect commit(olive, change, reviewed).status() == 200
    after = everything(ann)
    expect after != before and seen == if is_saved { after } else { before }
  })
}

// `simulate` runs this many times, with the server's tasks in a different order each time.
test "edits that race a commit are either reviewed or refused" {
  with_server(() => {
    HelpCenter { lee, ann, change, .. } = set_up_help_center()
    olive = log_in_as_owner()
    _ = place(lee, change, "tax", "billing", "invoices")
    reviewed = review(olive, change)
    statuses = simulate(only: [], () => tasks.map_index(4, i => match i {
      0 | 1 => commit(olive, change, reviewed).status()
      2 => ann.post("/searches", search_body("questions")).status()
      else => put_article(lee, "late", "Late", "billing").status()
    }))

    // Either edit would void the review, and a commit retires the tags that they both use.
    expect statuses == [200, 409, 409, 409]
      or statuses == [409, 200, 409, 409]
      or statuses == [409, 409, 201, 201]
  })
}

// The same race in a shorter scene, so that more orders are tried.
test "a search that races a commit never keeps a retired tag" {
  with_server(() => {
    olive = log_in_as_owner()
    add_tags(olive, "old")
    change = submit(olive, [retire("old")])
    reviewed = review(olive, change)
    statuses = simulate(only: [], () => tasks.map_index(2, i => match i {
      0 => commit(olive, change, reviewed).status()
      else => olive.post("/searches", search_body("old")).status()
    }))

    // With no articles the search isn't affected, so it's either rewritten or refused.
    expect statuses == [200, 201] or statuses == [200, 409]
    expect column(olive.get("/searches"), "query") == if statuses[1] == 201 { "false" } else { "" }
  })
}

test "an owner who loses the role during a commit either commits or is refused" {
  with_server(() => {
    (olive, pat, pat_path) = (log_in_as_owner(), sign_up("pat"), member_path("pat"))
    _ = set_role(olive, pat_path, "owner")
    add_tags(olive, "old")
    change = submit(olive, [retire("old")])
    reviewed = review(pat, change)
    statuses = simulate(only: [], () => tasks.map_index(2, i => match i {
      0 => set_role(olive, pat_path, "librarian").status()
      else => commit(pat, change, reviewed).status()
    }))

    expect statuses == [200, 200] or statuses == [200, 403]
    expect olive.get("/tags").int_at("retired.size") == if statuses[1] == 200 { 1 } else { 0 }
  })
}

test "of two changes that race to merge tags into each other, just one is committed" {
  with_server(() => {
    olive = log_in_as_owner()
    add_tags(olive, "a b")
    _ = put_article(olive, "pay", "Paying", "a b")
    changes = [submit(olive, [merge("a", "b")]), submit(olive, [merge("b", "a")])]
    reviews = changes.map(change => review(olive, change))
    statuses = simulate(
      only: [],
      () => tasks.map_index(2, i => commit(olive, changes[i], reviews[i]).status()),
    )

    expect statuses == [200, 409] or statuses == [409, 200]
    expect olive.get("/articles/pay").json_at("tags")
      == if statuses[0] == 200 { `["b"]` } else { `["a"]` }
  })
}
