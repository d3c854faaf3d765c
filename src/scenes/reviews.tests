// Which edits void a review. titles_and_names.tests has the new titles and names that don't.
import server/scenarios
import ./clients {
  add_tags, column, commit, log_in_as_owner, merge, place, put_article, retire, review,
  revise_and_drop, save_search, search_body, submit, with_server,
}
import ./examples { HelpCenter, retire_two_tags, set_up_help_center }

with scenarios

type Edit =
  | placement
  | steps
  | gained_article
  | new_article
  | new_search
  | edited_search
  | renamed_search
  | harmless

test "a review is void once its outcome changes, and not before" {
  made = each(Edit.all)
  with_server(() => {
    HelpCenter { lee, ann, change, searches } = set_up_help_center()
    olive = log_in_as_owner()
    _ = place(lee, change, "tax", "billing", "invoices")
    reviewed = review(olive, change)
    match made {
      :placement => _ = place(lee, change, "tax", "billing", "refunds")
      :steps => _ = revise_and_drop(lee, change, [retire("legacy")])
      // This isn't retagged, but "mobile and legacy" would now gain it.
      :gained_article => _ = put_article(lee, "plain", "About us", "mobile")
      :new_article => _ = put_article(lee, "new", "New", "questions")
      :new_search => _ = save_search(ann, "not faq")
      :edited_search => _ = ann.put("/searches/{searches[5]}", search_body("questions"))
      :renamed_search => _ = ann.put("/searches/{searches[1]}", `{"name":"Help","query":"faq"}`)
      :harmless => {
        _ = put_article(lee, "about", "Who we are", "")
        _ = save_search(ann, "not billing")
      }
    }

    reply = commit(olive, change, reviewed)
    if made is :renamed_search | :harmless {
      expect reply.status() == 200
    } else {
      expect reply.text_at("error") == "stale_review"
      expect commit(olive, change, review(olive, change)).status() == 200
    }
  })
}

test "a review is void once a search would be rewritten in another way" {
  with_server(() => {
    olive = log_in_as_owner()
    add_tags(olive, "x a b old")
    _ = save_search(olive, "x and (not a or old)")
    change = submit(olive, [merge("a", "b"), retire("old")])
    shown = olive.get("{change}/trial/rewritten")
    expect column(shown, "after") == "x and not b"

    // This isn't retagged, gained or lost, but the search is loosened to keep it.
    _ = put_article(olive, "late", "Late", "x b")
    expect column(olive.get("{change}/trial/rewritten"), "after") == "x"
    expect olive.get("{change}/trial").int_at("totals.affected") == 0
    reply = commit(olive, change, shown.text_at("review"))
    expect reply.status() == 409 and reply.text_at("error") == "stale_review"
  })
}

test "a review is void once a search's retired tags would no longer be read apart" {
  with_server(() => {
    olive = log_in_as_owner()
    (_, change) = retire_two_tags(olive)
    reviewed = review(olive, change)
    for id in ["c", "d", "e"] { _ = put_article(olive, id, "Paying", "billing") }

    reply = commit(olive, change, reviewed)
    expect reply.status() == 409 and reply.text_at("error") == "stale_review"
    affected = olive.get("{change}/trial/affected")
    expect column(affected, "after") == "false" and affected.json_at("items.0.lost") == `["a","b"]`
  })
}

test "a review of a rename stays valid when someone creates the new name, and makes it a merge" {
  with_server(() => {
    olive = log_in_as_owner()
    add_tags(olive, "plans")
    _ = put_article(olive, "a", "Our plans", "plans")
    change = submit(olive, [merge("plans", "pricing")])
    before = olive.get("{change}/trial")
    expect before.json_at("new_tags") == `["pricing"]`

    add_tags(olive, "pricing")
    _ = put_article(olive, "b", "Our prices", "pricing")
    after = olive.get("{change}/trial")
    expect after.json_at("new_tags") == "[]" and after.text_at("review") == before.text_at("review")
    expect commit(olive, change, before.text_at("review")).status() == 200
    for id in ["a", "b"] {
      expect olive.get("/articles/{id}").json_at("tags") == `["pricing"]`
    }
  })
}
