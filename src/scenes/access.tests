// Who may call each route, and what they can learn from it.
import json
import server/access_test { Customer }
import server/scenarios { anonymous, as_user }
import server/test_db
import server/two_worlds
import /src/main { with_server }
import ./helpers/fleets { set_up_three_versions }
import ./helpers/requests {
  add_admin, add_machine, add_step, boot_at, change_password, edit_config, edit_step, issue_key,
  log_in, password, preview_and_save, roll_out, try_add_machine, undo, with_key,
}

with scenarios

test "a stranger gets nothing, and neither a session nor a key stands in for the other" {
  with_server(() => {
    (admin, machine) = set_up_three_versions()
    for path in [
      "/boot?version=1",
      "/steps",
      "/steps/2",
      "/machines",
      "/admins",
      "/rollout?version=2",
      machine,
    ] {
      expect anonymous().get(path).status() == 401
    }

    expect boot_at(admin, 1).status() == 401
    expect add_step(with_key(issue_key(admin, machine)), 4, `{}`).status() == 401
    expect admin.get("/steps/4").status() == 404
  })
}

fn set_up_machine(name: Str) -> Customer {
  _ = add_admin(log_in("root"), "{name}-admin")
  admin = as_user("admin").with_login(change_password(log_in("{name}-admin"), password, password))

  step = `{"renames":{"a":"b","c":"d"},"removals":["e"],"defaults":{"f":"1","g":"2"},`
    + `"splits":{"console":{"separator":",","into":["port","baud"]}}}`
  version = admin.get("/steps").int_at("items.size") + 2
  _ = add_step(admin, version, step)
  _ = edit_step(admin, version, 1, step)
  _ = add_step(admin, version + 1, `{}`)
  _ = admin.get("/steps?after={admin.get("/steps?limit=1").text_at("next")}")

  machine = add_machine(admin, name, 1, json.object().put("host", "{name}.example").finish())
  booting = with_key(issue_key(admin, machine))
  _ = boot_at(booting, 2)
  _ = edit_config(admin, machine, 1, 1, json.object().put("host", "{name}.test").finish())
  _ = undo(admin, machine, 2)
  _ = edit_config(admin, machine, 3, 1, json.object().put("host", "{name}.invalid").finish())

  // These are at the rollout's version already, so it works each time that it's sent.
  spares = ["a", "b"].map(n => (try_add_machine(admin, "{name}-{n}", 1, `{}`).int_at("id"), Text()))
  _ = roll_out(admin, 1, spares)
  Customer {
    people: [booting],
    staff: [log_in("root"), admin],
    staff_only: ["/steps/*", "/machines/*", "/rollout", "/admins/*", "/password", "/logout"],
    never_changes: [
      ([booting], "select id, name, revision, version, saved_from, keys::text from machine"),
      ([booting], "select machine_id, revision, version, keys::text from last_edit"),
      ([booting], "select version, revision, is_frozen, step::text from upgrade_step"),
    ],
  }
}

// This finds each route by itself, including any that's added later.
test "each route keeps machines apart, and away from what's for admins" {
  set_time_limit(5m)
  access_test.run(with_server, set_up_machine, read_rows: test_db.rows)
}

test "a machine can't tell what's in another's config, even from a refusal" {
  set_time_limit(5m)
  two_worlds.run(with_server, worlds => {
    (admin, gate) = set_up_three_versions()
    door = with_key(issue_key(admin, add_machine(admin, "door", 1, `{"tty":"unsplit"}`)))
    _ = worlds.secretly_either(
      owner: admin,
      outsiders: [door, anonymous()],
      () => edit_config(admin, gate, 1, 1, `{"tty":"hunter2,1"}`),
      () => {
        _ = edit_config(admin, gate, 1, 1, `{"disk":"swordfish","root":"sdb"}`)
        preview_and_save(admin, gate, 3)
      },
    )

    // The door gets a config at the first two, and a refusal at the others.
    worlds.also_get(["/boot?version=1", "/boot?version=2", "/boot?version=3", "/boot?version=4"])
  })
}
