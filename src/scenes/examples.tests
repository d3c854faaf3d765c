// The set-ups that tests on several subjects start from.
import server/scenarios { TestClient }
import ./clients {
  add_tags, make_librarian, merge, place, put_article, retire, save_search, sign_up, split, submit,
}

// A small help center, and a change that merges, splits and retires its tags.
pub data HelpCenter { lee: TestClient, ann: TestClient, change: Text, searches: List<Text> }

pub fn set_up_help_center() -> HelpCenter {
  (lee, ann) = (make_librarian("lee"), sign_up("ann"))
  add_tags(lee, "billing faq questions legacy mobile")
  _ = put_article(lee, "app", "The app", "mobile questions legacy")
  _ = put_article(lee, "invoice", "Reading an invoice", "billing faq")
  _ = put_article(lee, "plain", "About us", "")
  _ = put_article(lee, "refund", "Getting a refund", "billing")
  _ = put_article(lee, "tax", "Sales tax", "billing")
  queries: List<Str> = [
    "billing", "faq", "faq or questions", "mobile and legacy", "legacy", "mobile",
  ]
  searches = queries.map(query => save_search(ann, query))
  change = submit(lee, [
    merge("questions", "faq"),
    split("billing", "invoices", "title:invoice", "refunds", "title:refund"),
    retire("legacy"),
  ])

  HelpCenter { lee, ann, change, searches }
}

// Saves a search that needs one retired tag and leaves out another. Returns it, and the change.
pub fn retire_two_tags(owner: TestClient) -> (Text, Text) {
  add_tags(owner, "billing old legacy beta draft")
  for id in ["a", "b"] { _ = put_article(owner, id, "Paying", "billing old") }
  search = save_search(owner, "billing and old and not legacy")
  (search, submit(owner, "old legacy beta draft".words().map(tag => retire(tag))))
}

// Article a matches `refunds`, but is placed in `invoices`. Returns the change.
pub fn place_against_title(staff: TestClient) -> Text {
  add_tags(staff, "billing")
  _ = put_article(staff, "a", "Getting a refund", "billing")
  change = submit(staff, [split("billing", "refunds", "title:refund", "invoices", "title:invoice")])
  expect place(staff, change, "a", "billing", "invoices").status() == 204
  change
}
