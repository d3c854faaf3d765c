// Revising a change whose articles have been placed.
import json
import server/scenarios { Reply, TestClient, kill, start }
import ../model { Halves }
import ./clients {
  add_tags, change_body, column, commit, commit_steps, log_in_as_owner, merge, place, put_article,
  retire, review, revise_and_drop, split, submit, with_server,
}
import ./examples { place_against_title }

with scenarios

fn by_title(tag: Str, refunds: Str = "refunds") -> Text {
  split(tag, refunds, "title:refund", "invoices", "title:invoice")
}

// Article a is placed against its title, and c matches neither side. Returns the change.
fn set_up_split(staff: TestClient) -> Text {
  change = place_against_title(staff)
  _ = put_article(staff, "b", "Your invoice", "billing")
  _ = put_article(staff, "c", "Sales tax", "billing")
  expect place(staff, change, "c", "billing", "refunds").status() == 204
  change
}

// What each placed article is placed in, as JSON, separated by spaces.
fn placements(staff: TestClient, change: Str) -> Text {
  page = staff.get("{change}/placements")
  List
    .filled_by(page.int_at("items.size"), i => {
      "{page.text_at("items.{i}.article")} {page.json_at("items.{i}.into")}"
    })
    .join(" ")
}

fn expect_lost(refused: Reply, count: Int) {
  expect refused.status() == 409 and refused.text_at("error") == "placements_lost"
  expect refused.text_at("message").words().filter_map(word => word.to_int()) == [count]
}

test "placements follow their split when commits rename its tag" {
  renames = each("money", "cash funds money")
  with_server(() => {
    olive = log_in_as_owner()
    change = set_up_split(olive)
    var name = "billing"
    for next in renames.words() {
      commit_steps(olive, [merge(name, next)])
      name = next
    }

    kill()
    start([])
    expect olive.put(change, change_body([by_title("money")])).status() == 200
    expect placements(olive, change) == `a {"money":["invoices"]} c {"money":["refunds"]}`
    expect commit(olive, change, review(olive, change)).status() == 200
    expect column(olive.get("/articles"), "tags.0") == "invoices invoices refunds"
    expect column(olive.get("/articles"), "tags.size") == "1 1 1"
  })
}

test "a revision keeps the placements whose halves it has, and deletes others only if told to" {
  with_server(() => {
    olive = log_in_as_owner()
    change = set_up_split(olive)
    placed = `a {"billing":["invoices"]} c {"billing":["refunds"]}`
    swapped = split("billing", "invoices", "title:invoice", "refunds", "title:refund")
    expect olive.put(change, change_body([swapped])).status() == 200
    expect placements(olive, change) == placed

    (before, corrected) = (olive.get(change).body, [by_title("billing", refunds: "refund")])
    expect_lost(olive.put(change, change_body([retire("billing")])), 2)
    expect_lost(olive.put(change, change_body(corrected)), 1)
    expect olive.get(change).body == before and placements(olive, change) == placed

    expect revise_and_drop(olive, change, corrected).status() == 200
    expect placements(olive, change) == `a {"billing":["invoices"]}`
    expect column(olive.get("{change}/trial/unplaced"), "id") == "c"
  })
}

test "two placements that meet in one split become one if they agree, and otherwise both go" {
  into = each("invoices", "refunds", "refunds invoices")
  with_server(() => {
    olive = log_in_as_owner()
    change = set_up_split(olive)
    add_tags(olive, "money")
    _ = put_article(olive, "a", "Getting a refund", "billing money")
    swapped = split("money", "invoices", "false", "refunds", "false")
    expect olive.put(change, change_body([by_title("billing"), swapped])).status() == 200
    expect place(olive, change, "a", "money", into).status() == 204
    commit_steps(olive, [merge("billing", "money")])

    revised = olive.put(change, change_body([by_title("money")]))
    if into == "invoices" {
      expect revised.status() == 200
      expect placements(olive, change) == `a {"money":["invoices"]} c {"money":["refunds"]}`
    } else {
      expect_lost(revised, 2)
      expect revise_and_drop(olive, change, [by_title("money")]).status() == 200
      expect placements(olive, change) == `c {"money":["refunds"]}`
    }
  })
}

test "two placements that meet in a split that has the halves of only one of them both go" {
  with_server(() => {
    olive = log_in_as_owner()
    add_tags(olive, "billing money")
    _ = put_article(olive, "a", "Getting a refund", "billing money")
    change = submit(olive, [by_title("billing"), split("money", "cards", "true", "cash", "false")])
    expect place(olive, change, "a", "billing", "invoices").status() == 204
    expect place(olive, change, "a", "money", "cash").status() == 204
    commit_steps(olive, [merge("billing", "money")])

    expect_lost(olive.put(change, change_body([by_title("money")])), 2)
    expect revise_and_drop(olive, change, [by_title("money")]).status() == 200
    expect placements(olive, change) == ""
    expect olive.get("{change}/trial/retagged").json_at("items.0.after") == `["refunds"]`
  })
}

test "a placement doesn't follow a half that another commit renames" {
  with_server(() => {
    olive = log_in_as_owner()
    change = place_against_title(olive)
    add_tags(olive, "invoices")
    commit_steps(olive, [merge("invoices", "bills")])
    trial = olive.get("{change}/trial")
    expect trial.status() == 409 and trial.text_at("error") == "retired_tag"

    steps = [split("billing", "refunds", "title:refund", "bills", "title:invoice")]
    expect_lost(olive.put(change, change_body(steps)), 1)
    expect revise_and_drop(olive, change, steps).status() == 200
    expect olive.get("{change}/trial/retagged").json_at("items.0.after") == `["refunds"]`
  })
}

// A position among the tags that are active.
type Pick = Int where 0 <= it < 4

// What someone else does while the change is open. All but the last are committed.
type Overtaking = merged(Pick, Pick) | renamed(Pick) | halved(Pick) | only_proposed(Pick, Pick)

// How the change splits a tag.
type Cut = xy | yx | xz | zy | uncut

// `choices` are for each of two articles and each active tag, and `cuts` for each active tag.
data Round { choices: [[Halves?; 4]; 2], others: List<Overtaking>, cuts: [Cut; 4], drops: Bool }

// A placement, under the name that its tag has now. `into` is sorted.
data Chosen { article: Int, tag: Text, into: List<Text> }

// A plain version of one open change's placements, written from NOTES.md.
data Desk { active: List<Text>, splits: Map<Text, List<Text>> = Map(), chosen: List<Chosen> = [] }

fn Desk.pick(self, pick: Pick) -> Text { @active[pick % @active.size] }

fn Desk.place_articles(edit self, staff: TestClient, change: Str, choices: [[Halves?; 4]; 2]) {
  for article, row in choices {
    for tag, halves in @splits {
      at = @active.find(tag) else panic("a change splits active tags")
      into: List<Text> = match row[at] else continue {
        :first => [halves[0]]
        :second => [halves[1]]
        :both => halves.sorted()
      }

      expect place(staff, change, "{article}", tag, into.join(" ")).status() == 204
      @chosen.retain(each => each.article != article or each.tag != tag)
      @chosen.push(Chosen { article, tag, into })
    }
  }
}

fn Desk.overtake(edit self, owner: TestClient, other: Overtaking, new_name: Str) {
  match other {
    :merged(from, into) => @merge(owner, @pick(from), @pick(into))
    :renamed(from) => {
      tag = @pick(from)
      @active.push(new_name)
      @merge(owner, tag, new_name)
    }
    :halved(from) => {
      commit_steps(owner, [split(@pick(from), new_name, "true", "{new_name}-rest", "false")])
      @active[from % @active.size] = new_name
    }
    :only_proposed(from, into) => {
      _ = owner.post("/changes", change_body([merge(@pick(from), @pick(into))]))
    }
  }
}

fn Desk.merge(edit self, owner: TestClient, from: Str, into: Str) {
  if from == into { return }
  commit_steps(owner, [merge(from, into)])
  @active.retain(tag => tag != from)
  for edit each in @chosen {
    if each.tag == from { each.tag = into }
  }
}

// Returns the steps, and how many placements can't stay.
fn Desk.revise(edit self, cuts: [Cut]) -> (List<Text>, Int) {
  var steps: List<Text> = [retire("spare")]
  @splits = Map()
  for at, tag in @active {
    if cuts[at] is :uncut { continue }
    halves: List<Text> = [cuts[at].name[..1], cuts[at].name[1..]]
    steps.push(split(tag, halves[0], "false", halves[1], "false"))
    @splits[tag] = halves
  }

  staying = @chosen.filter(each => {
    @splits.get(each.tag) is some(halves)
      and each.into.all(half => halves.has(half))
      and @chosen.all(
        other => other.article != each.article or other.tag != each.tag or other == each
      )
  })

  lost = @chosen.size - staying.size
  @chosen = []
  for each in staying { @chosen.push_unique(each) }
  (steps, lost)
}

fn Desk.expect_stored(self, staff: TestClient, change: Str) {
  page = staff.get("{change}/placements")
  var stored = List<Chosen>()
  for i in 0..page.int_at("items.size") {
    article = page.text_at("items.{i}.article").to_int() else panic("an id here is a number")
    for tag, into in json.decode<Map<Text, List<Text>>>(page.json_at("items.{i}.into")) {
      stored.push(Chosen { article, tag, into: into.sorted() })
    }
  }

  expect stored.size == @chosen.size and stored.all(each => @chosen.has(each))
}

test "no revision moves a placement or deletes one unasked, whatever else is committed" (
  rounds: [Round; 3],
) {
  set_time_limit(120s)
  with_server(() => {
    olive = log_in_as_owner()
    add_tags(olive, "a b c d spare")
    for id in ["0", "1"] { _ = put_article(olive, id, "Paper", "a b c d") }
    var desk = Desk { active: ["a", "b", "c", "d"] }
    change = submit(olive, desk.revise([:xy, :yx, :xy, :xz]).0)
    for number, round in rounds {
      desk.place_articles(olive, change, round.choices)
      for i, other in round.others.first_items(3) { desk.overtake(olive, other, "t{number}{i}") }

      (steps, lost) = desk.revise(round.cuts)
      if lost > 0 {
        before = (olive.get(change).body, placements(olive, change))
        expect_lost(olive.put(change, change_body(steps)), lost)
        expect (olive.get(change).body, placements(olive, change)) == before
      }

      revised = if lost > 0 or round.drops {
        revise_and_drop(olive, change, steps)
      } else {
        olive.put(change, change_body(steps))
      }

      expect revised.status() == 200
      desk.expect_stored(olive, change)
    }
  })
}
