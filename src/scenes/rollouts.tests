// Previewing and saving an upgrade of many machines.
import server/scenarios { Reply, kill, start }
import /src/main { with_server }
import ./helpers/fleets { many_keys, set_up_four }
import ./helpers/replies {
  column, everything, expect_about, expect_bad_field, expect_error, frozen_versions,
}
import ./helpers/requests {
  Pick, add_machine, add_step, boot_at, delete_machine, edit_config, edit_step, log_in, pick,
  preview_and_save, preview_rollout, roll_out,
}
import ./helpers/timing { race }

with scenarios

// ## Previewing

fn changed_keys(listed: Reply, at: Int) -> List<Text> {
  List.filled_by(
    listed.int_at("items.{at}.changes.size"),
    n => listed.text_at("items.{at}.changes.{n}.key"),
  )
}

test "a rollout's preview says which machines are ready, waiting or refused, and saves nothing" {
  with_server(() => {
    (admin, fleet) = set_up_four()
    _ = (boot_at(fleet[0], 2), boot_at(fleet[1], 1))
    before = everything(admin)

    listed = preview_rollout(admin, 2)
    expect column(listed, "status") == [`"ready"`, `"waiting"`, `"refused"`, `"waiting"`]
    expect changed_keys(listed, 0) == ["baud", "console", "disk", "port", "root"]
    expect changed_keys(listed, 1) == ["disk", "root"]
    expect listed.json_at("items.2")
      == `{"status":"refused","id":3,"name":"c","version":1,"booted":null,`
        + `"code":"bad_split","field":"keys.console"}`
    expect listed.json_at("items.3")
      == `{"status":"waiting","id":4,"name":"d","version":1,"booted":null,`
        + `"preview_id":"4-1-2-1","changes":`
        + `[{"key":"disk","before":"sdd1","after":null},{"key":"root","before":null,"after":"sdd1"}]}`

    expect preview_rollout(admin, 1).body == `{"items":[]}`
    expect_error(preview_rollout(admin, 3), 409, "unknown_version")
    for query in [
      "", "?version=0", "?version=1001", "?version=2&after=x", "?version=2&limit=1001",
    ] {
      expect admin.get("/rollout{query}").status() == 400
    }

    expect preview_rollout(fleet[0], 2).status() == 401
      and fleet[0].get("/machines").status() == 401
    expect everything(admin) == before
  })
}

test "a machine that's refused for no one key has no field in a rollout's preview" {
  with_server(() => {
    admin = log_in("root")
    _ = add_step(admin, 2, `{"defaults":{"a":"1"}}`)
    _ = add_machine(admin, "pump", 1, many_keys(500))
    expect preview_rollout(admin, 2).json_at("items.0")
      == `{"status":"refused","id":1,"name":"pump","version":1,"booted":null,"code":"too_many_keys"}`
  })
}

test "the pages of a rollout's preview have each machine that's below its version once" {
  with_server(() => {
    admin = log_in("root")
    _ = (add_step(admin, 2, `{}`), add_step(admin, 3, `{}`))
    for at, version in [1, 3, 2, 1, 3] { _ = add_machine(admin, "m{at}", version, `{}`) }

    first = admin.get("/rollout?version=3&limit=2")
    expect column(first, "id") == ["1", "3"]
    second = admin.get("/rollout?version=3&limit=2&after={first.text_at("next")}")
    expect column(second, "id") == ["4"] and not second.contains(`"next"`)
  })
}

// ## Saving

test "a rollout saves every machine as it was previewed, or none" {
  with_server(() => {
    (admin, fleet) = set_up_four()
    _ = (boot_at(fleet[0], 2), boot_at(fleet[1], 1))
    seen = preview_rollout(admin, 2)
    (a, b, d) = (pick(seen, 0), pick(seen, 1), pick(seen, 3))
    expect edit_config(admin, "/machines/3", 1, 1, `{"console":"tty1"}`).status() == 200
    before = everything(admin)

    expect_about(roll_out(admin, 2, [a, b]), "breaks_boot", 2)
    missing = roll_out(admin, 2, [a, (99, "x"), b])
    expect missing.status() == 404 and missing.text_at("field") == "machines.99"
    expect_bad_field(roll_out(admin, 2, [a, a]), "machines")
    expect_bad_field(roll_out(admin, 2, []), "machines")
    expect roll_out(fleet[0], 2, [a]).status() == 401
    expect everything(admin) == before

    expect boot_at(fleet[1], 2).status() == 200
    expect edit_config(admin, "/machines/4", 1, 1, `{"disk":"sdd2"}`).status() == 200
    edited = everything(admin)
    expect_about(roll_out(admin, 2, [a, b, d]), "stale_preview", 4)
    expect everything(admin) == edited

    saved = roll_out(admin, 2, [b, a])
    expect saved.status() == 200
    expect saved.body
      == `{"items":[{"id":2,"name":"b","revision":2,"version":2,"booted":2},`
        + `{"id":1,"name":"a","revision":2,"version":2,"booted":2}]}`
    expect admin.get("/machines/1").json_at("keys")
      == `{"root":"sda1","port":"ttyS0","baud":"9600"}`
    expect frozen_versions(admin) == [2]
    expect roll_out(admin, 2, [b, a]).body == saved.body
    expect column(preview_rollout(admin, 2), "name") == [`"c"`, `"d"`]
    expect_error(boot_at(fleet[1], 1), 409, "downgrade")
    expect admin.get("/machines/2").int_at("booted") == 2

    _ = add_step(admin, 3, `{"defaults":{"timeout":"5"}}`)
    expect boot_at(fleet[0], 3).status() == 200
    expect preview_rollout(admin, 3).text_at("items.0.status") == "ready"
    expect boot_at(fleet[0], 2).status() == 200
    kill()
    start([])
    later = preview_rollout(admin, 3)
    expect later.int_at("items.0.booted") == 2 and later.text_at("items.0.status") == "waiting"
    expect_about(preview_and_save(admin, "/machines/1", 3), "breaks_boot", 1)

    expect roll_out(admin, 3, [pick(later, 3)]).int_at("items.0.revision") == 3
    expect admin.get("/machines/4").json_at("keys") == `{"root":"sdd2","timeout":"5"}`
    expect frozen_versions(admin) == [2, 3]
  })
}

test "a rollout is refused as the first machine in its list is, and says why" {
  with_server(() => {
    (admin, fleet) = set_up_four()
    _ = boot_at(fleet[1], 1)
    seen = preview_rollout(admin, 2)
    (a, b) = (pick(seen, 0), pick(seen, 1))
    c: Pick = (3, "x")

    unsplit = roll_out(admin, 2, [a, c, b, (99, "x")])
    expect_about(unsplit, "bad_split", 3)
    expect unsplit.text_at("error")
      == "machines.3: keys.console: has the wrong number of pieces for version 2"
    expect roll_out(admin, 2, [b, c]).body == preview_and_save(admin, "/machines/2", 2).body
    expect_about(roll_out(admin, 3, [b, a]), "unknown_version", 2)
    expect_about(roll_out(admin, 2, [(4, a.1)]), "stale_preview", 4)

    expect roll_out(admin, 2, [a]).status() == 200
    expect_about(roll_out(admin, 1, [b, a]), "downgrade", 1)
    expect roll_out(admin, 2, [(1, "")]).int_at("items.0.revision") == 2

    unknown = List.filled_by(1_001, n => (n + 5, "x".repeat(100)))
    expect_bad_field(roll_out(admin, 2, unknown), "machines")
    expect roll_out(admin, 2, unknown[..1_000]).text_at("field") == "machines.5"
  })
}

test "a rollout is saved whole or not at all, whatever comes at the same time" {
  set_time_limit(5m)
  rival = each("boot", "edit", "step", "deletion", "rollout")
  with_server(() => {
    (admin, fleet) = set_up_four()
    seen = preview_rollout(admin, 2)
    (a, b) = (pick(seen, 0), pick(seen, 1))
    statuses = race(
      () => roll_out(admin, 2, [a, b]),
      () => match rival {
        "boot" => boot_at(fleet[1], 1)
        "edit" => edit_config(admin, "/machines/2", 1, 1, `{}`)
        "step" => edit_step(admin, 2, 1, `{}`)
        "deletion" => delete_machine(admin, "/machines/2", 1)
        else => roll_out(admin, 2, [b, a])
      },
    )

    expect statuses.sorted() == match rival {
      "rollout" => [200, 200]
      "deletion" if statuses[0] != 200 => [204, 404]
      else => [200, 409]
    }

    is_saved = statuses[0] == 200
    expect admin.get("/machines/1").int_at("revision") == if is_saved { 2 } else { 1 }
    expect frozen_versions(admin).has(2) == is_saved
    if is_saved {
      expect admin.get("/machines/2").json_at("keys") == `{"root":"sdb1"}`
    }
  })
}

test "whatever fails, a rollout saves all of its machines or none, and can be sent again" {
  set_time_limit(5m)
  with_server(() => {
    (admin, _) = set_up_four()
    seen = preview_rollout(admin, 2)
    picks = [pick(seen, 0), pick(seen, 1), pick(seen, 3)]
    _ = simulate(() => roll_out(admin, 2, picks))

    versions = column(admin.get("/machines"), "version").join(" ")
    expect versions == if frozen_versions(admin).has(2) { "2 2 1 2" } else { "1 1 1 1" }
    expect column(roll_out(admin, 2, picks), "revision") == ["2", "2", "2"]
  })
}
