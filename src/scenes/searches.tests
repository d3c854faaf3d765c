// Saving and running a reader's searches.
import server/scenarios
import ./clients {
  add_tags, column, log_in_as_owner, put_article, results, save_search, search_body, sign_up,
  with_server,
}

with scenarios

test "a reader saves a search, runs it, edits it and deletes it" {
  with_server(() => {
    (olive, ann) = (log_in_as_owner(), sign_up("ann"))
    add_tags(olive, "billing faq")
    _ = put_article(olive, "pay", "Paying", "billing faq")
    _ = put_article(olive, "refund", "Refunds", "billing")
    id = save_search(ann, "Billing AND (NOT faq)")
    expect ann.get("/searches/{id}").text_at("query") == "billing and not faq"
    expect results(ann, id) == "refund"

    expect ann.put("/searches/{id}", search_body("billing")).status() == 200
    expect results(ann, id) == "pay refund"
    expect column(ann.get("/searches"), "query") == "billing"
    expect column(olive.get("/searches"), "query") == ""
    expect olive.get("/searches/{id}").status() == 404

    expect ann.delete("/searches/{id}").status() == 204
    expect ann.get("/searches/{id}/articles").status() == 404
  })
}

test "a search is refused if it's malformed or names anything but an active tag" {
  with_server(() => {
    ann = sign_up("ann")
    malformed = ann.post("/searches", search_body("(true"))
    expect malformed.status() == 400 and malformed.text_at("field") == "query"
    expect malformed.contains("has a `(` with no `)`")
    expect ann.post("/searches", search_body("not faq")).text_at("tag") == "faq"
    expect ann.post("/searches", search_body("title:pay")).text_at("error") == "unknown_tag"
  })
}
