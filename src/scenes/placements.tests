// Placing an article in a split by hand. revisions.tests follows placements through a revision.
import server/scenarios
import ./clients {
  change_body, column, log_in_as_owner, place, put_article, split, unplaced, with_server,
}
import ./examples { HelpCenter, place_against_title, set_up_help_center }

with scenarios

test "an article is placed in one or both halves of a split that applies to it" {
  with_server(() => {
    HelpCenter { lee, ann, change, .. } = set_up_help_center()
    expect place(ann, change, "tax", "billing", "invoices").status() == 403
    expect place(lee, change, "nothing", "billing", "invoices").status() == 404
    expect place(lee, change, "plain", "billing", "invoices").text_at("error") == "cannot_place"
    expect place(lee, change, "app", "mobile", "invoices").text_at("error") == "cannot_place"
    for into in ["", "faq", "invoices faq"] {
      expect place(lee, change, "tax", "billing", into).text_at("error") == "cannot_place"
    }

    expect unplaced(lee, change) == "tax"
    expect place(lee, change, "tax", "billing", "refunds invoices").status() == 204
    expect unplaced(lee, change) == ""
    expect column(lee.get("{change}/trial/affected"), "before") == "faq legacy"
    expect lee.get("{change}/placements").json_at("items")
      == `[{"article":"tax","into":{"billing":["invoices","refunds"]}}]`

    expect lee.delete("{change}/placements/tax/billing").status() == 204
    expect lee.delete("{change}/placements/tax/billing").status() == 404
    expect unplaced(lee, change) == "tax"
  })
}

test "a placement outlasts new conditions, but not its article" {
  with_server(() => {
    HelpCenter { lee, change, .. } = set_up_help_center()
    _ = place(lee, change, "tax", "billing", "invoices")
    _ = lee.put(change, change_body([split("billing", "invoices", "faq", "refunds", "false")]))
    expect unplaced(lee, change) == "refund"

    _ = lee.delete("/articles/tax")
    _ = put_article(lee, "tax", "Another article", "billing")
    expect unplaced(lee, change) == "refund tax"
  })
}

test "a placement does nothing while its article doesn't have the split tag" {
  with_server(() => {
    olive = log_in_as_owner()
    change = place_against_title(olive)
    expect put_article(olive, "a", "Getting a refund", "").status() == 200
    expect olive.get("{change}/placements").json_at("items")
      == `[{"article":"a","into":{"billing":["invoices"]}}]`
    expect olive.get("{change}/trial").int_at("totals.retagged") == 0

    expect put_article(olive, "a", "Getting a refund", "billing").status() == 200
    expect olive.get("{change}/trial/retagged").json_at("items.0.after") == `["invoices"]`
  })
}
