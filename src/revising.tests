// These tests run the real server, and revise a change whose articles have been placed.
import server/scenarios { Reply, TestClient, kill, start }
import ./clients {
  add_tags, change_body, column, commit, commit_steps, log_in_as_owner, merge, owner_settings,
  place, put_article, retire, review, split, submit,
}
import ./main

with scenarios

fn with_server(scenario: fn()) { scenarios.run(main.main, settings: owner_settings, scenario) }

fn by_title(tag: Str, refunds: Str = "refunds") -> Text {
  split(tag, refunds, "title:refund", "invoices", "title:invoice")
}

// Article a is placed against its title, and c matches neither side. Returns the change.
fn set_up_split(staff: TestClient) -> Text {
  add_tags(staff, "billing")
  _ = put_article(staff, "a", "Getting a refund", "billing")
  _ = put_article(staff, "b", "Your invoice", "billing")
  _ = put_article(staff, "c", "Sales tax", "billing")
  change = submit(staff, [by_title("billing")])
  expect place(staff, change, "a", "billing", "invoices").status() == 204
  expect place(staff, change, "c", "billing", "refunds").status() == 204
  change
}

// What each placed article is placed in, as JSON, separated by spaces.
fn placements(staff: TestClient, change: Str) -> Text {
  page = staff.get("{change}/placements")
  List
    .filled_by(page.int_at("items.size"), i => {
      "{page.text_at("items.{i}.article")} {page.json_at("items.{i}.into")}"
    })
    .join(" ")
}

fn revise_and_drop(staff: TestClient, change: Str, steps: [Text]) -> Reply {
  staff.put(change, `{"drop_placements":true,"steps":[` + steps.join(",") + "]}")
}

fn expect_lost(refused: Reply, count: Int) {
  expect refused.status() == 409 and refused.text_at("error") == "placements_lost"
  expect refused.text_at("message").words().filter_map(word => word.to_int()) == [count]
}

test "placements follow their split when commits rename its tag" {
  renames = each("money", "cash funds money")
  with_server(() => {
    olive = log_in_as_owner()
    change = set_up_split(olive)
    var name = "billing"
    for next in renames.words() {
      commit_steps(olive, [merge(name, next)])
      name = next
    }

    kill()
    start([])
    expect olive.put(change, change_body([by_title("money")])).status() == 200
    expect placements(olive, change) == `a {"money":["invoices"]} c {"money":["refunds"]}`
    expect commit(olive, change, review(olive, change)).status() == 200
    expect column(olive.get("/articles"), "tags.0") == "invoices invoices refunds"
    expect column(olive.get("/articles"), "tags.size") == "1 1 1"
  })
}

test "a revision keeps the placements whose halves it has, and deletes others only if told to" {
  with_server(() => {
    olive = log_in_as_owner()
    change = set_up_split(olive)
    placed = `a {"billing":["invoices"]} c {"billing":["refunds"]}`
    swapped = split("billing", "invoices", "title:invoice", "refunds", "title:refund")
    expect olive.put(change, change_body([swapped])).status() == 200
    expect placements(olive, change) == placed

    (before, corrected) = (olive.get(change).body, [by_title("billing", refunds: "refund")])
    expect_lost(olive.put(change, change_body([retire("billing")])), 2)
    expect_lost(olive.put(change, change_body(corrected)), 1)
    expect olive.get(change).body == before and placements(olive, change) == placed

    expect revise_and_drop(olive, change, corrected).status() == 200
    expect placements(olive, change) == `a {"billing":["invoices"]}`
    expect column(olive.get("{change}/trial/unplaced"), "id") == "c"
  })
}

test "two placements that meet in one split become one if they agree, and otherwise both go" {
  into = each("invoices", "refunds", "refunds invoices")
  with_server(() => {
    olive = log_in_as_owner()
    change = set_up_split(olive)
    add_tags(olive, "money")
    _ = put_article(olive, "a", "Getting a refund", "billing money")
    swapped = split("money", "invoices", "false", "refunds", "false")
    expect olive.put(change, change_body([by_title("billing"), swapped])).status() == 200
    expect place(olive, change, "a", "money", into).status() == 204
    commit_steps(olive, [merge("billing", "money")])

    revised = olive.put(change, change_body([by_title("money")]))
    if into == "invoices" {
      expect revised.status() == 200
      expect placements(olive, change) == `a {"money":["invoices"]} c {"money":["refunds"]}`
    } else {
      expect_lost(revised, 2)
      expect revise_and_drop(olive, change, [by_title("money")]).status() == 200
      expect placements(olive, change) == `c {"money":["refunds"]}`
    }
  })
}
