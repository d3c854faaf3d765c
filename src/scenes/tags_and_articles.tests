// Keeping the vocabulary and the articles.
import server/scenarios { anonymous, kill, start }
import ./clients {
  add_tags, change_body, commit, log_in_as_owner, merge, put_article, retire, review, search_body,
  sign_up, submit, with_server,
}
import ./examples { HelpCenter, set_up_help_center }

with scenarios

test "staff add a tag once, and it survives a crash" {
  with_server(() => {
    (olive, ann) = (log_in_as_owner(), sign_up("ann"))
    expect olive.post("/tags", `{"name":"billing"}`).status() == 201
    expect olive.post("/tags", `{"name":"billing"}`).text_at("error") == "tag_exists"
    expect olive.post("/tags", `{"name":"and"}`).status() == 400
    expect ann.post("/tags", `{"name":"mine"}`).status() == 403
    expect anonymous().get("/tags").status() == 401

    kill()
    start([])
    expect ann.get("/tags").body == `{"active":["billing"],"retired":[]}`
  })
}

test "staff keep articles, whose tags have to be in the vocabulary" {
  with_server(() => {
    (olive, ann) = (log_in_as_owner(), sign_up("ann"))
    add_tags(olive, "billing faq")
    expect put_article(olive, "pay", "Paying", "faq billing faq").status() == 201
    expect ann.get("/articles/pay").body == `{"id":"pay","title":"Paying","tags":["billing","faq"]}`
    expect put_article(olive, "pay", "How to pay", "").status() == 200
    expect put_article(ann, "pay", "Mine", "").status() == 403
    expect put_article(olive, "a.b", "Odd", "").status() == 404
    expect put_article(olive, "pay", "Paying", "biling").body
      == `{"error":"unknown_tag","message":"there's no tag named biling","tag":"biling"}`

    expect put_article(olive, "quit", "Leaving", "faq").status() == 201
    first = ann.get("/articles?limit=1")
    expect first.text_at("items.0.title") == "How to pay"
    expect ann.get("/articles?from={first.text_at("next")}").text_at("items.0.id") == "quit"

    expect olive.delete("/articles/pay").status() == 204
    expect olive.delete("/articles/pay").status() == 404
    expect ann.get("/articles/pay").status() == 404
  })
}

test "an article is sent with at most 20 tags" {
  with_server(() => {
    (olive, tags) = (log_in_as_owner(), List.filled_by(21, i => "t{i}"))
    add_tags(olive, tags.join(" "))
    expect put_article(olive, "pay", "Paying", tags[..20].join(" ")).status() == 201
    refused = put_article(olive, "pay", "Paying", tags.join(" "))
    expect refused.status() == 400 and refused.contains("can have at most 20 tags")
  })
}

test "a retired tag can't get back in" {
  with_server(() => {
    HelpCenter { lee, ann, change, .. } = set_up_help_center()
    (olive, other) = (log_in_as_owner(), submit(lee, [retire("legacy")]))
    reviewed = review(olive, change)
    expect commit(olive, other, review(olive, other)).status() == 200
    for refused in [
      lee.post("/tags", `{"name":"legacy"}`),
      put_article(lee, "app", "The app", "legacy"),
      ann.post("/searches", search_body("not legacy")),
      lee.post("/changes", change_body([merge("faq", "legacy")])),
      commit(olive, change, reviewed),
    ] {
      expect refused.text_at("error") == "retired_tag"
    }
  })
}
