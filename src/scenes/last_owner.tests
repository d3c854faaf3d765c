// There's always an owner, whatever members do to their own and each other's accounts.
import json
import tasks
import server/scenarios { Reply, TestClient, day, wait }
import ./clients { column, log_in_as_owner, role_path, sign_up, with_server }

with scenarios

test "the last owner can't leave" {
  with_server(() => {
    olive = log_in_as_owner()
    expect olive.delete("/me").status() == 409
    expect olive.get("/members").status() == 200
  })
}

test "a reader who becomes the last owner while asking to leave is refused" {
  with_server(() => {
    (olive, pat) = (log_in_as_owner(), sign_up("pat"))
    (olive_role, pat_role) = (role_path("olive"), role_path("pat"))
    replies = tasks.map_index(2, i => {
      if i == 0 { return pat.with_slow_body(1s).call("DELETE", "/me", `{}`) }
      wait(100ms)
      expect olive.put(pat_role, `{"role":"owner"}`).status() == 200
      pat.put(olive_role, `{"role":"librarian"}`)
    })

    expect replies[1].status() == 200
    expect replies[0].status() == 409 and replies[0].text_at("error") == "own_account"
    expect column(pat.get("/members"), "role") == "librarian owner"
  })
}

type Ousting = leave | remove_self | demote_self | remove_other | demote_other

// `own_role` and `other_role` are the paths of Pat's role and of another member's.
fn oust(pat: TestClient, how: Ousting, own_role: Str, other_role: Str) -> Reply {
  role = if how is :remove_other | :demote_other { other_role } else { own_role }
  match how {
    :leave => pat.call("DELETE", "/me", `{"password":"pat password"}`)
    :remove_self | :remove_other => pat.call("DELETE", role.trim_suffix("/role"), `{}`)
    :demote_self | :demote_other => pat.put(role, `{"role":"librarian"}`)
  }
}

fn is_owner(member: TestClient) -> Bool { member.get("/members").status() == 200 }

test "whatever two owners do to their accounts at once, one of them is still an owner" {
  set_time_limit(120s)
  oustings = [each(Ousting.all), each(Ousting.all)]
  with_server(() => {
    (owners, roles) = ([log_in_as_owner(), sign_up("pat")], [role_path("olive"), role_path("pat")])
    _ = owners[0].put(roles[1], `{"role":"owner"}`)
    _ = simulate(only: [], () => tasks.map_index(2, i => {
      role = roles[if oustings[i] is :remove_other | :demote_other { 1 - i } else { i }]
      match oustings[i] {
        :leave => owners[i].delete("/me")
        :remove_self | :remove_other => owners[i].delete(role.trim_suffix("/role"))
        :demote_self | :demote_other => owners[i].put(role, `{"role":"librarian"}`)
      }
    }))

    expect owners.any(owner => owner.get("/members").status() == 200)
  })
}

test "whatever becomes of a member while their request is held back, there's still an owner" {
  set_time_limit(120s)
  (held, meanwhile) = (each(Ousting.all), each(Ousting.remove_other, Ousting.demote_other))
  (first_role, session_age) = (each("reader", "librarian", "owner"), each(0s, day))
  with_server(() => {
    (olive, pat) = (log_in_as_owner(), sign_up("pat"))
    (olive_role, pat_role) = (role_path("olive"), role_path("pat"))
    _ = olive.put(pat_role, json.object().put("role", first_role).finish())
    wait(session_age)
    _ = tasks.map_index(2, i => {
      if i == 0 {
        return oust(pat.with_slow_body(1s), held, pat_role, olive_role)
      }

      wait(100ms)
      expect olive.put(pat_role, `{"role":"owner"}`).status() == 200
      oust(pat, meanwhile, pat_role, olive_role)
    })

    expect is_owner(pat) and not is_owner(olive)
  })
}

test "of leaving and being made an owner at once, just one happens" {
  session_age = each(0s, day)
  with_server(() => {
    (olive, pat, role) = (log_in_as_owner(), sign_up("pat"), role_path("pat"))
    wait(session_age)
    statuses = simulate(only: [], () => tasks.map_index(2, i => match i {
      0 => pat.call("DELETE", "/me", `{"password":"pat password"}`).status()
      else => olive.put(role, `{"role":"owner"}`).status()
    }))

    expect statuses == [204, 404] or statuses == [409, 200]
    expect is_owner(pat) == (statuses[1] == 200)
  })
}
