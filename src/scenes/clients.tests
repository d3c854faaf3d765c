// The tests in this folder run the real server on a simulated network, disk and clock. This starts
// it, and has the people who call it.
import json
import server/scenarios { Reply, TestClient, anonymous, as_user }
import ../main
import ../report { SearchReport }

// Runs a scene on a fresh server, where Olive is the only owner.
pub fn with_server(scene: fn()) {
  scenarios.run(main.main, settings: ["OWNER_NAME=olive", "OWNER_PASSWORD=olive password"], scene)
}

pub fn ask_to_join(name: Str) -> Reply {
  anonymous().post("/join", "name={name}&password={name}+password", :form)
}

pub fn sign_up(name: Str) -> TestClient { as_user(name).with_login(ask_to_join(name)) }

pub fn set_joining(owner: TestClient, open: Bool) -> Reply {
  owner.put("/joining", json.object().put("open", open).finish())
}

pub fn log_in(name: Str) -> TestClient {
  as_user(name)
    .with_login(anonymous().post("/login", "name={name}&password={name}+password", :form))
}

pub fn log_in_as_owner() -> TestClient { log_in("olive") }

pub fn member_id(name: Str) -> Text {
  everyone = log_in_as_owner().get("/members")
  for i in 0..everyone.int_at("items.size") {
    if everyone.text_at("items.{i}.name") == name { return everyone.text_at("items.{i}.id") }
  }

  panic("nobody has that name")
}

pub fn member_path(name: Str) -> Text { "/members/{member_id(name)}" }

// `member` is a member's path.
pub fn set_role(owner: TestClient, member: Str, role: Str) -> Reply {
  owner.put("{member}/role", json.object().put("role", role).finish())
}

// Here and below, tags are separated by spaces.
pub fn add_tags(staff: TestClient, tags: Str) {
  for tag in tags.words() {
    expect staff.post("/tags", json.object().put("name", tag).finish()).status() == 201
  }
}

pub fn put_article(staff: TestClient, id: Str, title: Str, tags: Str) -> Reply {
  body = json.object().put("title", title).put("tags", tags.words().map<Text>(tag => tag))
  staff.put("/articles/{id}", body.finish())
}

pub fn retitle(staff: TestClient, id: Str, title: Str) -> Reply {
  staff.put("/articles/{id}", json.object().put("title", title).finish())
}

pub fn search_body(query: Str, name: Str = "My search") -> Text {
  json.object().put("name", name).put("query", query).finish()
}

// Returns the new search's id.
pub fn save_search(reader: TestClient, query: Str) -> Text {
  reader.post("/searches", search_body(query)).text_at("id")
}

// One field of each item on a page, separated by spaces.
pub fn column(page: Reply, field: Str) -> Text {
  List.filled_by(page.int_at("items.size"), i => page.text_at("items.{i}.{field}")).join(" ")
}

pub fn results(reader: TestClient, search: Str) -> Text {
  column(reader.get("/searches/{search}/articles"), "id")
}

pub fn make_librarian(name: Str) -> TestClient {
  librarian = sign_up(name)
  expect set_role(log_in_as_owner(), member_path(name), "librarian").status() == 200
  librarian
}

// These three return a step as JSON.
pub fn merge(from: Str, into: Str) -> Text {
  tags = from.words().map<Text>(tag => tag)
  json.object().put("type", "merge").put("from", tags).put("into", into).finish()
}

pub fn split(tag: Str, first: Str, first_when: Str, second: Str, second_when: Str) -> Text {
  json.object()
    .put("type", "split")
    .put("tag", tag)
    .object("first", json.object().put("tag", first).put("when", first_when))
    .object("second", json.object().put("tag", second).put("when", second_when))
    .finish()
}

pub fn retire(tag: Str) -> Text { json.object().put("type", "retire").put("tag", tag).finish() }

pub fn change_body(steps: [Text]) -> Text { `{"steps":[` + steps.join(",") + "]}" }

// Returns the new change's path.
pub fn submit(staff: TestClient, steps: [Text]) -> Text {
  "/changes/{staff.post("/changes", change_body(steps)).text_at("id")}"
}

pub fn revise_and_drop(staff: TestClient, change: Str, steps: [Text]) -> Reply {
  staff.put(change, `{"drop_placements":true,"steps":[` + steps.join(",") + "]}")
}

pub fn place(staff: TestClient, change: Str, article: Str, tag: Str, into: Str) -> Reply {
  body = json.object().put("into", into.words().map<Text>(half => half))
  staff.put("{change}/placements/{article}/{tag}", body.finish())
}

pub fn review(staff: TestClient, change: Str) -> Text {
  staff.get("{change}/trial").text_at("review")
}

pub fn commit(owner: TestClient, change: Str, reviewed: Str) -> Reply {
  owner.post("{change}/commit", json.object().put("review", reviewed).finish())
}

// Submits a change, reviews it and commits it.
pub fn commit_steps(owner: TestClient, steps: [Text]) {
  change = submit(owner, steps)
  expect commit(owner, change, review(owner, change)).status() == 200
}

pub fn unplaced(staff: TestClient, change: Str) -> Text {
  column(staff.get("{change}/trial/unplaced"), "id")
}

pub data AffectedPage is json.Json { review: Text, items: List<SearchReport>, next: Text? }

pub fn everything(reader: TestClient) -> List<Text> {
  ["/tags", "/articles", "/searches", "/notices"].map(path => reader.get(path).body)
}

pub fn texts_at(reply: Reply, path: Str) -> List<Text> {
  json.decode<List<Text>>(reply.json_at(path))
}
