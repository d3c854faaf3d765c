// Members' accounts and roles, and removing a member.
import json
import server/scenarios { anonymous, day, wait }
import ./clients {
  add_tags, ask_to_join, column, commit, log_in, log_in_as_owner, member_id, member_path,
  put_article, retire, review, save_search, set_joining, set_role, sign_up, submit, with_server,
}
import ./examples { HelpCenter, set_up_help_center }

with scenarios

test "only an owner gives out roles, and they apply at once" {
  with_server(() => {
    (olive, lee) = (log_in_as_owner(), sign_up("lee"))
    everyone = olive.get("/members")
    expect everyone.text_at("items.0.role") == "owner"
    expect everyone.text_at("items.1.role") == "reader"
    (olive_path, lee_path) = (member_path("olive"), member_path("lee"))

    expect set_role(olive, lee_path, "librarian").text_at("role") == "librarian"
    expect lee.post("/tags", `{"name":"a"}`).status() == 201
    expect set_role(lee, lee_path, "owner").status() == 403
    expect set_role(olive, lee_path, "reader").status() == 200
    expect lee.post("/tags", `{"name":"b"}`).status() == 403

    expect set_role(olive, olive_path, "reader").text_at("error") == "own_role"
    expect set_role(olive, "/members/nobody", "reader").status() == 404
  })
}

test "an owner is shown how many searches each member has" {
  with_server(() => {
    (olive, ann, bo) = (log_in_as_owner(), sign_up("ann"), sign_up("bo"))
    searches = [ann, ann, bo].map(reader => save_search(reader, "true"))
    expect column(olive.get("/members"), "searches") == "0 2 1"
    expect set_role(olive, member_path("ann"), "librarian").int_at("searches") == 2
    _ = ann.delete("/searches/{searches[0]}")
    expect column(olive.get("/members"), "searches") == "0 1 1"
  })
}

test "an owner removes a reader, whose searches go too" {
  with_server(() => {
    HelpCenter { lee, ann, change, .. } = set_up_help_center()
    (olive, member) = (log_in_as_owner(), member_path("ann"))
    expect lee.delete(member).status() == 403
    expect olive.delete(member_path("olive")).text_at("error") == "own_account"
    expect olive.delete(member).status() == 204
    expect olive.delete(member).status() == 404
    expect ann.get("/searches").status() == 401
    expect lee.get("{change}/trial").int_at("totals.rewritten") == 0
  })
}

test "an owner finds a nuisance, shuts them out and commits at once" {
  with_server(() => {
    (olive, reader) = (log_in_as_owner(), sign_up("reader1"))
    add_tags(olive, "old billing")
    _ = put_article(olive, "a", "Paying", "old")
    for query in ["old", "billing"] { _ = save_search(reader, query) }
    change = submit(olive, [retire("old")])
    expect column(olive.get("/members"), "searches") == "0 2"
    affected = olive.get("{change}/trial/affected")
    expect column(affected, "reader") == member_id("reader1")
    for open in [false, true, false] {
      expect set_joining(olive, open).status() == 200
      expect review(olive, change) == affected.text_at("review")
    }

    trial = simulate(only: [], () => {
      expect olive.delete("/members/{affected.text_at("items.0.reader")}").status() == 204
      olive.get("{change}/trial")
    })

    expect trial.int_at("totals.affected") == 0
    expect ask_to_join("reader1").text_at("error") == "joining_closed"
    expect commit(olive, change, trial.text_at("review")).status() == 200
  })
}

test "someone whose password is too short is told how long it has to be" {
  with_server(() => {
    refused = anonymous().post("/join", `{"name":"ann","password":"short"}`)
    expect refused.status() == 400 and refused.text_at("error") == "bad_password"
    expect refused.text_at("message").contains("at least 8 characters")
    expect not refused.body.contains(`"tag"`)
  })
}

data PlainRefusal is json.Json { error: Text, message: Text, field: Text? }

test "a refusal about an account is a finished sentence, and names no tag" (
  name: Text,
  password: Text,
) {
  with_server(() => {
    body = json.object().put("name", name).put("password", password).finish()
    for path in ["/join", "/join", "/login"] {
      reply = anonymous().post(path, body)
      if reply.status() == 200 { continue }
      expect not json.decode_strict<PlainRefusal>(reply.body).message.contains("\{")
    }
  })
}

test "an old session needs the password to delete the account" {
  with_server(() => {
    (ann, bo) = (sign_up("ann"), sign_up("bo"))
    wait(9m)
    expect bo.delete("/me").status() == 204 and bo.get("/tags").status() == 401

    // A later session doesn't vouch for this one.
    wait(each(1m, day))
    _ = log_in("ann")
    for body in ["", `{"password":"bo password"}`] {
      refused = ann.call("DELETE", "/me", body)
      expect refused.status() == 403 and refused.text_at("error") == "bad_password"
    }

    expect ann.call("DELETE", "/me", `{"password":"ann password"}`).status() == 204
    expect column(log_in_as_owner().get("/members"), "name") == "olive"
  })
}
