// Submitting, revising and withdrawing a change.
import server/scenarios
import ./clients {
  add_tags, change_body, commit, log_in_as_owner, make_librarian, member_id, merge, retire, review,
  sign_up, submit, with_server,
}

with scenarios

test "a librarian submits a change, revises it and withdraws it" {
  with_server(() => {
    (lee, ann) = (make_librarian("lee"), sign_up("ann"))
    add_tags(lee, "a b")
    change = submit(lee, [merge("a b", "c")])
    expect lee.get(change).json_at("steps.0") == merge("a b", "c")
    expect ann.get(change).status() == 403
    expect lee.post("/changes", change_body([])).status() == 400
    expect lee.post("/changes", change_body([retire("c")])).text_at("error") == "unknown_tag"

    expect lee.put(change, change_body([retire("a"), retire("a")])).status() == 400
    expect lee.put(change, change_body([retire("a")])).status() == 200
    expect lee.get("/changes").json_at("items.0.steps.0") == retire("a")
    expect lee.get("/tags").body == `{"active":["a","b"],"retired":[]}`

    expect lee.delete(change).status() == 204
    expect lee.get(change).status() == 404
  })
}

test "a change keeps its author, whoever revises and commits it, but not a note that isn't sent" {
  with_server(() => {
    (olive, lee, kim) = (log_in_as_owner(), make_librarian("lee"), make_librarian("kim"))
    add_tags(lee, "old")
    submitted = lee.post("/changes", `{"note":"Tidy up","steps":[{"type":"retire","tag":"old"}]}`)
    change = "/changes/{submitted.text_at("id")}"
    revised = kim.put(change, change_body([merge("old", "archive")]))
    expect revised.status() == 200 and revised.text_at("note") == ""
    expect revised.text_at("author") == member_id("lee")

    committed = commit(olive, change, review(olive, change))
    expect committed.text_at("author") == member_id("lee")
    expect committed.text_at("committed.by") == member_id("olive")
  })
}
