// Submitting, revising and withdrawing a change.
import server/scenarios
import ./clients {
  add_tags, change_body, make_librarian, merge, retire, sign_up, submit, with_server,
}

with scenarios

test "a librarian submits a change, revises it and withdraws it" {
  with_server(() => {
    (lee, ann) = (make_librarian("lee"), sign_up("ann"))
    add_tags(lee, "a b")
    change = submit(lee, [merge("a b", "c")])
    expect lee.get(change).json_at("steps.0") == merge("a b", "c")
    expect ann.get(change).status() == 403
    expect lee.post("/changes", change_body([])).status() == 400
    expect lee.post("/changes", change_body([retire("c")])).text_at("error") == "unknown_tag"

    expect lee.put(change, change_body([retire("a"), retire("a")])).status() == 400
    expect lee.put(change, change_body([retire("a")])).status() == 200
    expect lee.get("/changes").json_at("items.0.steps.0") == retire("a")
    expect lee.get("/tags").body == `{"active":["a","b"],"retired":[]}`

    expect lee.delete(change).status() == 204
    expect lee.get(change).status() == 404
  })
}
