// Runs generated changes through the server, and compares each with the plain one in model.tests.
import json
import server/scenarios { TestClient }
import ../model { Action, Center, Choice, Draft, Rule, Step }
import ../samples { Shape }
import ./clients {
  AffectedPage, add_tags, change_body, column, commit, log_in_as_owner, place, put_article, results,
  review, sign_up, texts_at, unplaced, with_server,
}

with scenarios

// A saved search, and what the model says that it now means.
data Saved { id: Text, name: Text, rule: Rule }

pub data Round { actions: [Action; 4], choices: [Choice; 6] }

test "changes in a row do what the model does, and just what their trials showed" (
  drafts: [Draft; 6],
  shapes: [Shape; 5],
  rounds: [Round; 2],
) {
  set_time_limit(120s)
  with_server(() => {
    (olive, ann) = (log_in_as_owner(), sign_up("ann"))
    var center = set_up_center(olive, drafts)
    var searches = List.filled_by(shapes.size, i => {
      (name, rule) = ("Search {i}", model.search_of(shapes[i]))
      body = json.object().put("name", name).put("query", model.spelled(rule)).finish()
      Saved { id: ann.post("/searches", body).text_at("id"), name, rule }
    })

    for round in rounds {
      (change, steps) = propose(olive, center, round.actions) else continue
      place_papers(olive, change, center, steps, round.choices)
      affected = json.decode<AffectedPage>(olive.get("{change}/trial/affected").body)
      as_saved = ann.get("/searches")
      expect commit(olive, change, affected.review).status() == 200

      next = center.after(steps, round.choices)
      expect_stored(ann, next)
      for i, edit search in searches {
        before = center.results(search.rule)
        search.rule = expect_rewritten(ann, search, steps, before, next)
        after = next.results(search.rule)
        listed =
          affected.items.filter(item => item.id == search.id).map(item => (item.gained, item.lost))
        if after == before {
          expect listed.is_empty()
        } else {
          expect listed == [(model.without(after, before), model.without(before, after))]
        }

        expect_told(ann, json.parse(as_saved.json_at("items.{i}")), steps, before, after)
      }

      center = next
    }
  })
}

pub fn set_up_center(staff: TestClient, drafts: [Draft]) -> Center {
  papers = drafts.map(draft => draft.paper())
  center = Center { active: ["a", "b", "c", "d", "e"], retired: [], papers }
  add_tags(staff, center.active.join(" "))
  for i, paper in papers {
    _ = put_article(staff, "{i}", paper.title(), paper.tags.join(" "))
  }

  center
}

// Builds a change a step at a time, and leaves out each step that's rightly refused.
pub fn propose(staff: TestClient, center: Center, actions: [Action]) -> (Text, List<Step>)? {
  var change: Text? = none, steps = List<Step>()
  for action in actions {
    tried = steps + [center.step_for(action)]
    body = change_body(tried.map(step => step.json()))
    reply = if change is some(path) { staff.put(path, body) } else { staff.post("/changes", body) }
    objections = center.objections(tried)
    if objections.is_empty() {
      expect reply.status() == if change is none { 201 } else { 200 }
      (change, steps) = ("/changes/{reply.text_at("id")}", tried)
    } else {
      expect objections.has(reply.text_at("error"))
      expect reply.status() == if reply.text_at("error") == "bad_steps" { 400 } else { 409 }
    }
  }

  (try change, steps)
}

pub fn place_papers(
  owner: TestClient,
  change: Str,
  center: Center,
  steps: [Step],
  choices: [Choice],
) {
  for i, paper in center.papers {
    for placing in model.retag(steps, paper, choices[i]).placings {
      if placing.is_needed {
        expect commit(owner, change, review(owner, change)).text_at("error") == "unplaced_articles"
        expect unplaced(owner, change).starts_with("{i}")
      }

      expect place(owner, change, "{i}", placing.tag, placing.halves).status() == 204
    }
  }
}

pub fn expect_stored(reader: TestClient, center: Center) {
  (tags, articles) = (reader.get("/tags"), reader.get("/articles"))
  expect texts_at(tags, "active") == center.active and texts_at(tags, "retired") == center.retired
  expect articles.int_at("items.size") == center.papers.size
  for i, paper in center.papers {
    expect articles.text_at("items.{i}.title") == paper.title()
    expect texts_at(articles, "items.{i}.tags") == paper.tags
  }
}

// `was` is the search as it was shown before the commit, when it found `before`.
fn expect_told(reader: TestClient, was: json.Doc, steps: [Step], before: [Text], after: [Text]) {
  (search, old_query) = ("/searches/{was.at("id").text()}", was.at("query").text())
  (new_query, notices) = (reader.get(search).text_at("query"), reader.get("{search}/notices"))
  is_changed = new_query != old_query or after != before
  expect notices.int_at("items.size") == was.at("notices").int() + if is_changed { 1 } else { 0 }
  if not is_changed { return }

  path = "/notices/{notices.text_at("items.0.id")}"
  notice = reader.get(path)
  expect notice.text_at("name") == was.at("name").text()
  expect notice.text_at("before") == old_query and notice.text_at("after") == new_query
  expect notice.json_at("because") == model.because(steps, old_query, new_query)
  for (list, ids) in [
    ("gained", model.without(after, before)),
    ("lost", model.without(before, after)),
  ] {
    expect notice.int_at(list) == ids.size
    expect column(reader.get("{path}/{list}"), "id") == ids.join(" ")
  }
}

// Returns what the search means from now on. `before` is what it found before the change.
fn expect_rewritten(
  reader: TestClient,
  search: Saved,
  steps: [Step],
  before: [Text],
  center: Center,
) -> Rule {
  (stored, found) = (reader.get("/searches/{search.id}"), found_by(reader, search.id))
  query = stored.text_at("query")
  expect stored.text_at("name") == search.name
  expect not query.split_in(ascii_set("() ")).any(word => center.retired.has(word))

  // A reading is passed over if it simplifies to `true`. The model doesn't simplify, so for one
  // that matches everything, it only knows that the search mustn't end up as that word.
  best = center.meaning_of(search.rule, steps, before, _ => false)
  fallback = center.meaning_of(search.rule, steps, before, each => center.matches_everything(each))
  if best != fallback { expect query != "true" }

  rule = if found == center.results(best) { best } else { fallback }
  expect found == center.results(rule)
  rule
}

fn found_by(reader: TestClient, search: Str) -> List<Text> {
  results(reader, search).words().map<Text>(id => id)
}
