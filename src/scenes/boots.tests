// What a boot gets, and which boot decides a machine's `booted`.
import sql { Sql }
import tasks
import server/scenarios { Reply, TestClient, anonymous, kill, start }
import server/test_db
import /src/main { with_server, with_server_after }
import ./helpers/fleets {
  first_keys, second_keys, set_up_four, set_up_gate, set_up_three_versions, third_keys,
}
import ./helpers/replies { column, expect_about, expect_error, frozen_versions }
import ./helpers/requests {
  add_machine, add_step, boot_at, delete_machine, edit_config, issue_key, log_in, preview_and_save,
  preview_id_of, preview_rollout, probe, save, try_add_machine, with_key,
}
import ./helpers/timing { after, crowd_size, long_edit, on_copy, race, race_many, with_second_copy }

with scenarios

// ## What a boot gets

test "a machine gets its config at any version from the stored one on, and no upgrade is saved" {
  with_server(() => {
    (admin, machine) = set_up_three_versions()
    gate = with_key(issue_key(admin, machine))
    expect boot_at(gate, 3).body == "\{\"version\":3,\"keys\":{third_keys}}"
    expect boot_at(gate, 2).json_at("keys") == second_keys
    expect boot_at(gate, 1).json_at("keys") == first_keys
    expect admin.get(machine).int_at("revision") == 1

    expect boot_at(gate, 2).status() == 200  // Or the save would break its last boot.
    _ = preview_and_save(admin, machine, 2)
    expect boot_at(gate, 3).json_at("keys") == third_keys
    expect_error(boot_at(gate, 1), 409, "downgrade")
    expect_error(boot_at(gate, 4), 409, "unknown_version")
    for query in ["", "?version=0", "?version=two", "?version=1001"] {
      expect gate.get("/boot{query}").status() == 400
    }
  })
}

test "a machine is refused a config that would lose a key" {
  with_server(() => {
    (admin, _) = set_up_three_versions()
    door = with_key(issue_key(admin, add_machine(admin, "door", 1, `{"tty":"a","console":"b"}`)))
    expect_error(boot_at(door, 2), 409, "collision")
  })
}

test "a machine that boots while its upgrade is saved gets the same config either way" {
  with_server(() => {
    (admin, machine) = set_up_three_versions()
    (gate, seen) = (with_key(issue_key(admin, machine)), preview_id_of(admin, machine, 2))
    replies = race_many(3, i => {
      if i == 1 { save(admin, machine, 2, seen) } else { boot_at(gate, 3) }
    })

    expect replies[0].json_at("keys") == third_keys and replies[2].json_at("keys") == third_keys
    expect replies[1].json_at("keys") == second_keys
  })
}

test "a machine that's deleted as it boots gets its config, or is told that it's gone" {
  set_time_limit(5m)
  with_server(() => {
    (admin, machine, gate) = set_up_gate()
    statuses = race(() => boot_at(gate, 2), () => delete_machine(admin, machine, 1))
    expect statuses[0] is 200 | 401 | 404 and statuses[1] == 204
    expect test_db.rows("select * from boot_order").is_empty()
  })
}

// ## Recording it

test "a boot that gets its config is recorded, and changes nothing else" {
  with_server(() => {
    (admin, fleet) = set_up_four()
    expect column(admin.get("/machines"), "booted") == ["null", "null", "null", "null"]
    seen = preview_id_of(admin, "/machines/1", 2)

    expect boot_at(fleet[0], 2).status() == 200 and boot_at(fleet[1], 1).status() == 200
    expect_error(boot_at(fleet[2], 2), 409, "bad_split")
    expect column(admin.get("/machines"), "booted") == ["2", "1", "null", "null"]
    expect column(admin.get("/machines"), "revision") == ["1", "1", "1", "1"]
    expect frozen_versions(admin).is_empty()
    expect save(admin, "/machines/1", 2, seen).int_at("booted") == 2
  })
}

test "a machine's last boot can go down, outlasts a restart, and is shown wherever the machine is" {
  with_server(() => {
    (admin, machine, gate) = set_up_gate()
    expect admin.get(machine).json_at("booted") == "null"
    expect try_add_machine(admin, "door", 1, `{}`).json_at("booted") == "null"
    for version in [1, 2, 2, 1] {
      expect boot_at(gate, version).int_at("version") == version
      expect admin.get(machine).int_at("booted") == version
    }

    expect_error(boot_at(gate, 3), 409, "unknown_version")
    kill()
    start([])
    expect edit_config(admin, machine, 1, 1, `{}`).int_at("booted") == 1
    expect column(admin.get("/machines"), "booted") == ["1", "null"]
  })
}

test "a HEAD gets the status that a boot would, and isn't one" {
  with_server(() => {
    (admin, machine, gate) = set_up_gate()
    expect probe(gate, 2).status() == 200
    expect admin.get(machine).json_at("booted") == "null"

    expect boot_at(gate, 1).status() == 200
    expect probe(gate, 2).status() == 200 and probe(gate, 3).status() == 409
    expect probe(anonymous(), 2).status() == 401 and probe(gate, 0).status() == 400
    expect admin.get(machine).int_at("booted") == 1
    expect preview_rollout(admin, 2).text_at("items.0.status") == "waiting"
    expect_about(preview_and_save(admin, machine, 2), "breaks_boot", 1)
  })
}

test "machines that were added before boots were recorded have no last boot" {
  inserts: [Sql] = [
    "insert into machine (name, version, keys) values ('gate', 1, '\{\"a\":\"1\"}')",
  ]
  with_server_after(:before_booted, inserts, () => {
    admin = log_in("root")
    expect admin.get("/machines/1").json_at("booted") == "null"
    expect boot_at(with_key(issue_key(admin, "/machines/1")), 1).json_at("keys") == `{"a":"1"}`
    expect admin.get("/machines/1").int_at("booted") == 1
  })
}

// ## Boots that overlap

type AskedVersion = Int where 1 <= it <= 5  // No step leads to the last.
data Ask { version: AskedVersion, is_on_second: Bool }

// Sends the boots a second apart, during a long edit.
fn boot_during_edit(admin: TestClient, machine: TestClient, asks: [Ask]) -> List<Reply> {
  (_, replies) = tasks.all(
    () => long_edit(admin),
    () => tasks.map_index(asks.size, at => after(2s + 1s * at, () => {
      boot_at(on_copy(machine, asks[at].is_on_second), asks[at].version)
    })),
  )

  replies
}

test "a boot that was kept waiting doesn't overwrite a later one, unless that's refused" {
  is_on_second = each(false, true)
  with_server(() => with_second_copy(() => {
    (admin, machine, gate) = set_up_gate()
    _ = (add_step(admin, 3, `{}`), boot_at(gate, 1))
    earlier = Ask { version: 2, is_on_second: false }

    replies = boot_during_edit(admin, gate, [earlier, Ask { version: 1, is_on_second }])
    expect replies.map(reply => reply.json_at("keys")) == [`{"root":"sda1"}`, `{"disk":"sda1"}`]
    expect admin.get(machine).int_at("booted") == 1
    expect_about(preview_and_save(admin, machine, 2), "breaks_boot", 1)

    refused = boot_during_edit(admin, gate, [earlier, Ask { version: 4, is_on_second }])
    expect refused[0].status() == 200
    expect_error(refused[1], 409, "unknown_version")
    expect admin.get(machine).int_at("booted") == 2
  }))
}

type Asks = List<Ask> where 2 <= it.size <= 4

test "of any boots that get a config, the last to be asked for decides" (
  asks: Asks,
  is_crowded: Bool,
  was_booted: Bool,
) {
  set_time_limit(5m)
  with_server(() => with_second_copy(() => {
    (admin, machine, gate) = set_up_gate()
    _ = (add_step(admin, 3, `{}`), add_step(admin, 4, `{}`))
    door = with_key(issue_key(admin, add_machine(admin, "door", 1, `{}`)))
    var expected: Int? = none
    if was_booted {
      expected = boot_at(gate, min(asks[asks.size - 1].version, 4)).int_at("version")
    }

    (replies, _) = tasks.all(
      () => boot_during_edit(admin, gate, asks),
      () => tasks.map_index(
        if is_crowded { crowd_size } else { 0 },
        _ => after(1.5s, () => boot_at(door, 2)),
      ),
    )

    for at, ask in asks {
      expect replies[at].status() == if ask.version <= 4 { 200 } else { 409 }
      if ask.version <= 4 { expected = ask.version }
    }

    expect admin.get(machine).json_at("booted").to_int() == expected
  }))
}

test "a later boot decides, even from behind a crowd or just as the earlier one ends" {
  set_time_limit(5m)
  with_server(() => with_second_copy(() => {
    (admin, machine, gate) = set_up_gate()
    _ = (add_step(admin, 3, `{}`), boot_at(gate, 1))
    door = with_key(issue_key(admin, add_machine(admin, "door", 1, `{}`)))
    asks = [Ask { version: 2, is_on_second: false }, Ask { version: 1, is_on_second: true }]
    _ = tasks.all(
      () => boot_during_edit(admin, gate, asks),
      () => tasks.map_index(crowd_size, _ => after(1.5s, () => boot_at(door, 2))),
    )
    expect admin.get(machine).int_at("booted") == 1

    for ms in 0..100 by 4 {
      _ = tasks.all(
        () => boot_during_edit(admin, gate, asks[..1]),
        () => after(9.95s + 1ms * ms, () => boot_at(gate, 1)),
      )
      expect admin.get(machine).int_at("booted") == 1
    }
  }))
}
