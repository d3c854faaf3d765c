// Opening and closing joining.
import tasks
import server/scenarios { anonymous, kill, start }
import ./clients {
  ask_to_join, column, log_in, log_in_as_owner, make_librarian, search_body, set_joining, sign_up,
  with_server,
}

with scenarios

test "nobody joins while joining is closed, even after a restart, but members carry on" {
  with_server(() => {
    olive = log_in_as_owner()
    expect olive.get("/joining").body == `{"open":true}`
    expect ask_to_join("reader1").status() == 200
    closed = set_joining(olive, open: false)
    expect closed.status() == 200 and closed.body == `{"open":false}`
    if each(false, true) {
      kill()
      start([])
    }

    refused = ask_to_join("reader2")
    expect refused.status() == 403 and refused.text_at("error") == "joining_closed"
    expect olive.get("/joining").body == `{"open":false}`
    expect column(olive.get("/members"), "name") == "olive reader1"
    expect log_in("reader1").post("/searches", search_body("true")).status() == 201
    expect ask_to_join("reader1").status() == 409
    expect anonymous().post("/join", `{"name":"ann","password":"short"}`).status() == 400

    expect set_joining(olive, open: true).body == `{"open":true}`
    expect ask_to_join("reader2").status() == 200
  })
}

test "only an owner sees or sets whether joining is open, and it's true or false" {
  with_server(() => {
    for member in [sign_up("ann"), make_librarian("lee")] {
      expect member.get("/joining").status() == 403
      expect set_joining(member, open: false).status() == 403
    }

    olive = log_in_as_owner()
    for body in ["", `{}`, `{"open":null}`, `{"open":0}`, `{"open":"false"}`] {
      expect olive.put("/joining", body).status() == 400
    }

    expect olive.get("/joining").body == `{"open":true}`
  })
}

test "OWNER_NAME makes its account while joining is closed" {
  with_server(() => {
    _ = set_joining(log_in_as_owner(), open: false)
    kill()
    start(["OWNER_NAME=pat", "OWNER_PASSWORD=pat password"])
    expect log_in("pat").get("/joining").body == `{"open":false}`
  })
}

test "a join that's under way makes no account once joining has been closed" {
  with_server(() => {
    olive = log_in_as_owner()
    replies = simulate(only: [], () => tasks.map_index(2, i => {
      if i == 0 { return ask_to_join("ann") }
      expect set_joining(olive, open: false).status() == 200
      olive.get("/members")
    }))

    (status, at_closing) = (replies[0].status(), column(replies[1], "name"))
    expect column(olive.get("/members"), "name") == at_closing
    expect status == if at_closing == "olive ann" { 200 } else { 403 }
  })
}
