// Admins' sessions and accounts, and removing an owner.
import json
import server/scenarios {
  TestClient, anonymous, as_user, checkpoint, kill, move_clock, start, start_command, wait_for,
}
import /src/main { with_server }
import ./helpers/requests {
  add_admin, add_machine, boot_at, change_password, issue_key, log_in, password, try_login,
  with_key,
}
import ./helpers/timing { race_many, second_port }

with scenarios

// ## Sessions

test "the first admin signs in with the password from the settings" {
  with_server(() => {
    expect try_login("root", password).text_at("token") != ""
    expect try_login("root", "some other password").status() == 401
    expect try_login("nobody", password).status() == 401
  })
}

test "a session ends at a logout or a new password" {
  with_server(() => {
    (laptop, desk, phone) = (log_in("root"), log_in("root"), log_in("root"))
    expect laptop.post("/logout", "").status() == 204
    expect laptop.get("/steps").status() == 401 and desk.get("/steps").status() == 200

    renewed = as_user("root").with_login(change_password(desk, password, "a newer password"))
    expect phone.get("/steps").status() == 401 and renewed.get("/steps").status() == 200
    expect try_login("root", password).status() == 401
    expect try_login("root", "a newer password").status() == 200
  })
}

test "a change of password that gives the wrong one ends no session, and keeps the old one" {
  with_server(() => {
    (laptop, desk) = (log_in("root"), log_in("root"))
    expect change_password(laptop, "some other password", "a newer password").status() == 403
    expect laptop.get("/steps").status() == 200 and desk.get("/steps").status() == 200
    expect try_login("root", password).status() == 200
  })
}

test "a session ends after 12 idle hours" {
  with_server(() => {
    (used, idle) = (log_in("root"), log_in("root"))
    move_clock(12h - 1m)
    expect used.get("/steps").status() == 200
    move_clock(2m)
    expect idle.get("/steps").status() == 401 and used.get("/steps").status() == 200
  })
}

test "a session ends after 30 days, however much it's used" {
  with_server(() => {
    admin = log_in("root")
    for _ in 0..72 {
      move_clock(10h - 1s)
      expect admin.get("/steps").status() == 200
    }

    move_clock(2m)
    expect admin.get("/steps").status() == 401
  })
}

// ## Accounts

test "only an owner adds and removes admins, and a removed admin's machines still boot" {
  with_server(() => {
    root = log_in("root")
    (ann_id, bo_id) = (add_admin(root, "ann").text_at("id"), add_admin(root, "bo").text_at("id"))
    expect add_admin(root, "ann").status() == 409
    expect add_admin(root, "cy", "some other password").status() == 403

    ann = log_in("ann")
    gate = with_key(issue_key(ann, add_machine(ann, "gate", 1, `{}`)))
    expect add_admin(ann, "cy").status() == 403 and ann.delete("/admins/{bo_id}").status() == 403
    expect root.delete("/admins/{root.get("/admins").text_at("items.0.id")}").status() == 403

    expect root.delete("/admins/{ann_id}").status() == 204
    expect ann.get("/machines").status() == 401 and try_login("ann", password).status() == 401
    expect root.get("/admins").int_at("items.size") == 2
    expect boot_at(gate, 1).status() == 200
  })
}

test "no owner can remove another" {
  with_server(() => {
    kill()
    start(["ADMIN_NAME=second"])
    second = log_in("second")
    listed = second.get("/admins")
    expect listed.int_at("items.size") == 2
    for at in 0..2 {
      expect second.delete("/admins/{listed.text_at("items.{at}.id")}").status() == 403
    }

    expect add_admin(second, "ann").status() == 201
      and add_admin(log_in("root"), "bo").status() == 201
  })
}

// ## Removing an owner

// Each admin's role, by name.
fn roles(admin: TestClient) -> Map<Text, Int> {
  listed = admin.get("/admins")
  Map.of_pairs(List.filled_by(listed.int_at("items.size"), at => {
    (listed.text_at("items.{at}.name"), listed.int_at("items.{at}.role"))
  }))
}

test "an owner is replaced in one restart, and the keys that they issued go on working" {
  with_server(() => {
    root = log_in("root")
    ann_id = add_admin(root, "ann").text_at("id")
    gate = with_key(issue_key(root, add_machine(root, "gate", 1, `{}`)))

    start(["ADMIN_NAME=root2", "REMOVE_OWNER=ROOT"])
    expect root.get("/admins").status() == 401 and try_login("root", password).status() == 401
    root2 = log_in("root2")
    expect roles(root2) == Map.of_pairs([("ann", 1), ("root2", 2)])
    expect boot_at(gate, 1).status() == 200

    listed = root2.get("/admins")
    for (added, removed) in [("root2", "ROOT"), ("root", ""), ("ROOT", "")] {
      start(["ADMIN_NAME={added}", "REMOVE_OWNER={removed}"])
      expect root2.get("/admins").body == listed.body
    }

    start(["ADMIN_NAME=root3"])
    root3 = log_in("root3")
    expect root3.delete("/admins/{listed.text_at("items.1.id")}").status() == 403
    expect root3.delete("/admins/{ann_id}").status() == 204
  })
}

test "REMOVE_OWNER removes neither the only owner nor an ordinary admin" {
  with_server(() => {
    root = log_in("root")
    _ = add_admin(root, "ann")

    kill()
    refused = start_command("ADMIN_NAME= REMOVE_OWNER=root")
    expect refused.wait_for_exit(1m) == 2
    expect refused.stderr().contains("only owner") and refused.stdout() == ""

    for (name, is_warned) in [("ann", true), ("nobody", true), ("", false)] {
      since = checkpoint()
      start(["ADMIN_NAME=", "REMOVE_OWNER={name}"])
      expect since.was_logged("REMOVE_OWNER") == is_warned
      expect roles(root) == Map.of_pairs([("root", 2), ("ann", 1)])
    }

    expect try_login("root", password).status() == 200
      and try_login("ann", password).status() == 200
  })
}

test "a new admin may have a removed owner's name, even with REMOVE_OWNER left in place" {
  with_server(() => {
    start(["ADMIN_NAME=root2", "REMOVE_OWNER=root"])
    expect add_admin(log_in("root2"), "root").status() == 201
    start([])
    expect roles(log_in("root")) == Map.of_pairs([("root2", 2), ("root", 1)])
  })
}

// Starts another copy of the server, and stops it if it serves. Returns whether it did.
fn copy_serves(variables: Str, port: Int = second_port) -> Bool {
  process = start_command("PORT={port} {variables}")
  wait_for(1m, () => process.stdout().contains("ready") or process.exit_code() is not none)
  if process.exit_code() is some(code) {
    expect code == 2 and process.stderr().contains("only owner") and process.stdout() == ""
    return false
  }

  process.signal(:term)
  _ = process.wait_for_exit(1m)
  true
}

type Person = root | ann | bo
data Startup { added: Person?, removed: Person? }
type Startups = List<Startup> where 1 <= it.size <= 5

// The first copy serves throughout, and has to notice what the others do.
test "after any startups, just those who weren't removed get in" (startups: Startups) {
  set_time_limit(5m)
  with_server(() => {
    _ = add_admin(log_in("root"), "ann")
    var expected = Map<Text, Int>(), sessions = Map<Text, TestClient>()
    for (name, role) in [("root", 2), ("ann", 1)] {
      expected[name] = role
      sessions[name] = log_in(name)
    }

    for startup in startups {
      (added, removed) = (startup.added?.name else "", startup.removed?.name else "")
      is_new = added != "" and not sessions.has(added)
      if is_new { expected[added] = 2 }
      is_owner = expected.get(removed) == 2
      is_refused = is_owner and expected.count((_, role) => role == 2) == 1
      if is_owner and not is_refused { _ = expected.swap_remove(removed) }

      expect copy_serves("ADMIN_NAME={added} REMOVE_OWNER={removed}") == not is_refused
      if is_new {
        sessions[added] = if expected.has(added) { log_in(added) } else { anonymous() }
      }

      for name, session in sessions {
        status = if expected.has(name) { 200 } else { 401 }
        expect session.get("/admins").status() == status
        expect try_login(name, password).status() == status
        if expected.has(name) { expect roles(session) == expected }
      }
    }
  })
}

test "REMOVE_OWNER matches the spellings that a login does, and none brings the owner back" {
  with_server(() => {
    expect copy_serves("ADMIN_NAME='Émile B'")
    spelling = each("Émile B", "éMILE b", " Émile B ", "E\u{301}mile B", "Emile B", "Émile  B", "%")
    is_match = try_login(spelling, password).status() == 200
    expect copy_serves("ADMIN_NAME= REMOVE_OWNER='{spelling}'")
    expect roles(log_in("root")).has("Émile B") == not is_match
    if is_match {
      expect copy_serves("ADMIN_NAME='{spelling}'")
      expect try_login(spelling, password).status() == 401
    }
  })
}

test "two servers that start at once never remove the last owner" {
  set_time_limit(5m)
  with_server(() => {
    expect copy_serves("ADMIN_NAME=bo")
    names: List<Text> = ["root", "bo"]
    served = race_many(2, i => copy_serves("REMOVE_OWNER={names[i]}", second_port + i))

    expect served[0] != served[1]
    kept = names[if served[0] { 1 } else { 0 }]
    expect roles(log_in(kept)) == Map.of_pairs([(kept, 2)])
  })
}

test "two servers that start at once to replace the same owner both serve" {
  set_time_limit(5m)
  with_server(() => {
    served = race_many(2, i => copy_serves("ADMIN_NAME=bo REMOVE_OWNER=root", second_port + i))

    expect served == [true, true]
    expect roles(log_in("bo")) == Map.of_pairs([("bo", 2)])
  })
}
