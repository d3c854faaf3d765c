// There's always an owner, whatever members do to their own and each other's accounts.
import json
import tasks
import server/scenarios { Reply, TestClient, day, wait }
import ./clients { column, log_in_as_owner, member_path, set_role, sign_up, with_server }

with scenarios

test "the last owner can't leave" {
  with_server(() => {
    olive = log_in_as_owner()
    expect olive.delete("/me").status() == 409
    expect olive.get("/members").status() == 200
  })
}

test "a reader who becomes the last owner while asking to leave is refused" {
  with_server(() => {
    (olive, pat) = (log_in_as_owner(), sign_up("pat"))
    (olive_path, pat_path) = (member_path("olive"), member_path("pat"))
    replies = tasks.map_index(2, i => {
      if i == 0 { return pat.with_slow_body(1s).call("DELETE", "/me", `{}`) }
      wait(100ms)
      expect set_role(olive, pat_path, "owner").status() == 200
      set_role(pat, olive_path, "librarian")
    })

    expect replies[1].status() == 200
    expect replies[0].status() == 409 and replies[0].text_at("error") == "own_account"
    expect column(pat.get("/members"), "role") == "librarian owner"
  })
}

type Ousting = leave | remove_self | demote_self | remove_other | demote_other

// Someone who is logged in, and the path of their account.
data Member { name: Text, client: TestClient, path: Text }

fn olive_and_pat() -> [Member; 2] {
  (olive, pat) = (log_in_as_owner(), sign_up("pat"))
  [
    Member { name: "olive", client: olive, path: member_path("olive") },
    Member { name: "pat", client: pat, path: member_path("pat") },
  ]
}

// Every one of these requests has a body, so that it can be held back.
fn oust(by: Member, how: Ousting, other: Member) -> Reply {
  target = if how is :remove_other | :demote_other { other.path } else { by.path }
  match how {
    :leave =>
      by.client.call("DELETE", "/me", json.object().put("password", "{by.name} password").finish())
    :remove_self | :remove_other => by.client.call("DELETE", target, `{}`)
    :demote_self | :demote_other => set_role(by.client, target, "librarian")
  }
}

fn is_owner(member: TestClient) -> Bool { member.get("/members").status() == 200 }

test "whatever two owners do to their accounts at once, one of them is still an owner" {
  set_time_limit(120s)
  oustings = [each(Ousting.all), each(Ousting.all)]
  with_server(() => {
    owners = olive_and_pat()
    _ = set_role(owners[0].client, owners[1].path, "owner")
    _ = simulate(
      only: [],
      () => tasks.map_index(2, i => oust(owners[i], oustings[i], owners[1 - i])),
    )
    expect owners.any(owner => is_owner(owner.client))
  })
}

test "whatever becomes of a member while their request is held back, there's still an owner" {
  set_time_limit(120s)
  (held, meanwhile) = (each(Ousting.all), each(Ousting.remove_other, Ousting.demote_other))
  (first_role, session_age) = (each("reader", "librarian", "owner"), each(0s, day))
  with_server(() => {
    [olive, pat] = olive_and_pat()
    _ = set_role(olive.client, pat.path, first_role)
    wait(session_age)
    _ = tasks.map_index(2, i => {
      if i == 0 {
        return oust(Member { ..pat, client: pat.client.with_slow_body(1s) }, held, olive)
      }

      wait(100ms)
      expect set_role(olive.client, pat.path, "owner").status() == 200
      oust(pat, meanwhile, olive)
    })

    expect is_owner(pat.client) and not is_owner(olive.client)
  })
}

test "of leaving and being made an owner at once, just one happens" {
  session_age = each(0s, day)
  with_server(() => {
    (olive, pat, pat_path) = (log_in_as_owner(), sign_up("pat"), member_path("pat"))
    wait(session_age)
    statuses = simulate(only: [], () => tasks.map_index(2, i => match i {
      0 => pat.call("DELETE", "/me", `{"password":"pat password"}`).status()
      else => set_role(olive, pat_path, "owner").status()
    }))

    expect statuses == [204, 404] or statuses == [409, 200]
    expect is_owner(pat) == (statuses[1] == 200)
  })
}
