// Undoing a machine's latest edit.
import sql { Sql }
import tasks
import server/scenarios { Reply, anonymous, day, kill, move_clock, start }
import server/test_db
import /src/main { with_server, with_server_after }
import ./helpers/direct { run_sql }
import ./helpers/fleets { set_up_gate, set_up_two_keys }
import ./helpers/replies { everything, expect_about, expect_bad_field, expect_error }
import ./helpers/requests {
  add_admin, add_machine, add_step, boot_at, delete_machine, edit_config, edit_step, issue_key,
  log_in, pick, preview_and_save, preview_id_of, preview_rollout, roll_out, save, undo, with_key,
}
import ./helpers/timing { race }

with scenarios

fn kept_edits() -> List<List<Text?>> {
  test_db.rows("select machine_id, revision, version, keys::text from last_edit order by 1")
}

fn expect_config(reply: Reply, revision: Int, held: Str) {
  expect reply.status() == 200
  expect reply.int_at("revision") == revision and reply.json_at("keys") == held
}

test "an undo takes back a machine's latest edit, once" {
  with_server(() => {
    admin = log_in("root")
    _ = add_step(admin, 2, `{"renames":{"disk":"root"}}`)
    a = add_machine(admin, "a", 1, `{"disk":"sda1","quiet":"yes"}`)
    b = add_machine(admin, "b", 1, `{"disk":"sdb1"}`)
    booting = with_key(issue_key(admin, a))

    expect_error(undo(admin, a, 1), 409, "nothing_to_undo")
    expect_error(undo(admin, a, 5), 409, "stale_revision")
    expect_bad_field(admin.post("{a}/undo", `{}`), "revision")
    expect undo(admin, "/machines/99", 1).status() == 404
    expect undo(booting, a, 1).status() == 401 and booting.get("/machines").status() == 401

    _ = edit_config(admin, a, 1, 1, `{"disk":"sad1","debug":"1"}`)
    _ = edit_config(admin, b, 1, 1, `{"disk":"sdb2"}`)
    expect_error(undo(admin, a, 1), 409, "stale_revision")
    undone = undo(admin, a, 2)
    expect_config(undone, 3, `{"disk":"sda1","quiet":"yes"}`)
    expect admin.get(a).body == undone.body
    expect_config(admin.get(b), 2, `{"disk":"sdb2"}`)

    expect_error(undo(admin, a, 2), 409, "stale_revision")
    expect_error(undo(admin, a, 3), 409, "nothing_to_undo")
    expect boot_at(booting, 2).json_at("keys") == `{"root":"sda1","quiet":"yes"}`

    _ = edit_config(admin, a, 3, 1, `{"disk":"sda2"}`)
    expect_config(edit_config(admin, a, 4, 1, `{}`), 5, `{}`)
    expect_error(edit_config(admin, a, 4, 1, `{"disk":"sda3"}`), 409, "stale_revision")
    kill()
    start([])
    restored = undo(admin, a, 5)
    expect_config(restored, 6, `{"disk":"sda2"}`)
    expect restored.int_at("booted") == 2
    expect_error(undo(admin, a, 6), 409, "nothing_to_undo")

    expect_config(edit_config(admin, b, 2, 1, `{"disk":"sdb2"}`), 3, `{"disk":"sdb2"}`)
    expect_config(undo(admin, b, 3), 4, `{"disk":"sdb2"}`)

    expect_config(edit_config(admin, b, 4, 1, `{"disk":"sdb3"}`), 5, `{"disk":"sdb3"}`)
    _ = (add_admin(admin, "ann"), add_admin(admin, "bo"))
    others = [log_in("ann"), log_in("bo")]
    replies = tasks.map_index(2, i => undo(others[i], b, 5)).sorted_by(reply => reply.status())
    expect replies[0].status() == 200
    expect_error(replies[1], 409, "stale_revision")
    expect_config(admin.get(b), 6, `{"disk":"sdb2"}`)
  })
}

test "only what a machine's latest edit replaced is kept, and only until the machine is deleted" {
  with_server(() => {
    (admin, machine, gate) = set_up_gate()
    door = add_machine(admin, "door", 2, `{"a":"1"}`)
    expect boot_at(gate, 2).status() == 200 and kept_edits().is_empty()

    _ = edit_config(admin, machine, 1, 1, `{"disk":"sda2"}`)
    _ = edit_config(admin, door, 1, 2, `{}`)
    _ = edit_config(admin, machine, 2, 1, `{}`)
    expect_about(edit_config(admin, machine, 3, 1, `{"disk":"a","root":"b"}`), "breaks_boot", 1)
    expect kept_edits() == [["1", "2", "1", `{"disk":"sda2"}`], ["2", "1", "2", `{"a":"1"}`]]

    expect delete_machine(admin, machine, 3).status() == 204
    expect kept_edits() == [["2", "1", "2", `{"a":"1"}`]]
  })
}

test "an undo needs an admin and the stored revision, however long ago the edit was" {
  with_server(() => {
    (admin, machine, gate) = set_up_gate()
    _ = edit_config(admin, machine, 1, 1, `{}`)
    for body in ["", `{}`, `{"revision":null}`, `{"revision":"2"}`, `{"revision":2.5}`, `[2]`] {
      expect admin.post("{machine}/undo", body).status() == 400
      expect admin.post("/machines/99/undo", body).status() == 400
    }

    for revision in [1, 3, 0, -2, Int.min_value(), Int.max_value()] {
      expect_error(undo(admin, machine, revision), 409, "stale_revision")
    }

    expect undo(gate, machine, 2).status() == 401 and undo(anonymous(), machine, 2).status() == 401
    move_clock(day * 365 * 20)
    expect_config(undo(log_in("root"), machine, 2), 3, `{"disk":"sda1"}`)
  })
}

test "an undo never takes back a saved upgrade" {
  is_rollout = each(false, true)
  with_server(() => {
    (admin, machine, gate) = set_up_gate()
    _ = edit_config(admin, machine, 1, 1, `{"disk":"sad1"}`)
    saved = if is_rollout {
      roll_out(admin, 2, [pick(preview_rollout(admin, 2), 0)])
    } else {
      preview_and_save(admin, machine, 2)
    }

    expect saved.status() == 200
    before = (everything(admin), kept_edits())
    expect_error(undo(admin, machine, 2), 409, "stale_revision")
    expect_error(undo(admin, machine, 3), 409, "downgrade")
    expect (everything(admin), kept_edits()) == before

    _ = edit_config(admin, machine, 3, 2, `{}`)
    expect_config(undo(admin, machine, 4), 5, `{"root":"sad1"}`)
    expect boot_at(gate, 2).json_at("keys") == `{"root":"sad1"}`
  })
}

test "an undo makes a preview stale, and a saved upgrade isn't an edit to undo" {
  with_server(() => {
    (admin, machine, _) = set_up_gate()
    _ = edit_config(admin, machine, 1, 1, `{"disk":"sad1"}`)
    seen = preview_id_of(admin, machine, 2)
    expect preview_and_save(admin, machine, 1).int_at("revision") == 2
    expect undo(admin, machine, 2).status() == 200
    expect_error(save(admin, machine, 2, seen), 409, "stale_preview")

    expect_config(preview_and_save(admin, machine, 2), 4, `{"root":"sda1"}`)
    expect_error(undo(admin, machine, 4), 409, "nothing_to_undo")
  })
}

test "an undo that would break the machine's last boot changes nothing, and can be sent later" {
  with_server(() => {
    (admin, gate) = set_up_two_keys()
    _ = edit_config(admin, "/machines/1", 1, 1, `{"a":"1"}`)
    expect boot_at(gate, 3).status() == 200
    expect edit_step(admin, 3, 1, `{"renames":{"a":"b"}}`).status() == 200

    before = (everything(admin), kept_edits())
    expect_about(undo(admin, "/machines/1", 2), "breaks_boot", 1)
    expect (everything(admin), kept_edits()) == before

    expect boot_at(gate, 2).status() == 200
    expect_config(undo(admin, "/machines/1", 2), 3, `{"a":"1","b":"2"}`)
  })
}

test "an edit by an older build can't be undone, and nor can the one before it" {
  inserts: [Sql] = [
    "insert into machine (name, revision, version, keys) values ('gate', 2, 1, '\{}')",
  ]
  with_server_after(:before_last_edit, inserts, () => {
    admin = log_in("root")
    expect_error(undo(admin, "/machines/1", 2), 409, "nothing_to_undo")

    // An older build that's still serving makes the second of these edits.
    _ = edit_config(admin, "/machines/1", 2, 1, `{"a":"1"}`)
    expect run_sql("update machine set keys = '\{\"a\":\"2\"}', revision = 4") > 0

    expect_error(undo(admin, "/machines/1", 4), 409, "nothing_to_undo")
    _ = edit_config(admin, "/machines/1", 4, 1, `{"a":"3"}`)
    expect_config(undo(admin, "/machines/1", 5), 6, `{"a":"2"}`)
  })
}

// ## Races and faults

test "when an undo comes at once with another change to its machine, only one of them happens" {
  set_time_limit(5m)
  rival = each("undo", "edit", "upgrade", "deletion")
  with_server(() => {
    (admin, machine, _) = set_up_gate()
    _ = edit_config(admin, machine, 1, 1, `{"disk":"sad1"}`)
    seen = preview_id_of(admin, machine, 2)
    statuses = race(
      () => undo(admin, machine, 2),
      () => match rival {
        "undo" => undo(admin, machine, 2)
        "edit" => edit_config(admin, machine, 2, 1, `{}`)
        "upgrade" => save(admin, machine, 2, seen)
        else => delete_machine(admin, machine, 2)
      },
    )

    is_undone = statuses[0] == 200 or rival == "undo"
    if rival == "deletion" and not is_undone {
      expect statuses == [404, 204] and kept_edits().is_empty()
      return
    }

    expect statuses.sorted() == [200, 409]
    if is_undone {
      expect_config(admin.get(machine), 3, `{"disk":"sda1"}`)
      expect_error(undo(admin, machine, 3), 409, "nothing_to_undo")
    } else if rival == "edit" {
      expect_config(undo(admin, machine, 3), 4, `{"disk":"sad1"}`)
    } else {
      expect_error(undo(admin, machine, 3), 409, "downgrade")
      expect_config(admin.get(machine), 3, `{"root":"sad1"}`)
    }
  })
}

test "of an undo and a boot or a step's edit at once that break a boot together, one is refused" {
  set_time_limit(5m)
  is_boot = each(false, true)
  with_server(() => {
    (admin, gate) = set_up_two_keys()
    renaming: Str = `{"renames":{"a":"b"}}`
    _ = edit_config(admin, "/machines/1", 1, 1, `{"a":"1"}`)
    _ = if is_boot { edit_step(admin, 2, 1, renaming) } else { boot_at(gate, 2) }
    statuses = race(
      () => undo(admin, "/machines/1", 2),
      () => if is_boot { boot_at(gate, 2) } else { edit_step(admin, 2, 1, renaming) },
    )

    expect statuses.sorted() == [200, 409]
    expect boot_at(gate, 2).status() == if is_boot { statuses[1] } else { 200 }
  })
}

test "whatever fails, an edit that was saved can be undone, and just once" {
  set_time_limit(5m)
  with_server(() => {
    (admin, machine, _) = set_up_gate()
    _ = edit_config(admin, machine, 1, 1, `{"disk":"sda2"}`)
    _ = simulate(() => (edit_config(admin, machine, 2, 1, `{}`), undo(admin, machine, 3)))

    match admin.get(machine).int_at("revision") {
      2 => expect_config(undo(admin, machine, 2), 3, `{"disk":"sda1"}`)
      3 => expect_config(undo(admin, machine, 3), 4, `{"disk":"sda2"}`)
      else => {
        expect_error(undo(admin, machine, 3), 409, "stale_revision")
        expect_error(undo(admin, machine, 4), 409, "nothing_to_undo")
        expect_config(admin.get(machine), 4, `{"disk":"sda2"}`)
      }
    }
  })
}
