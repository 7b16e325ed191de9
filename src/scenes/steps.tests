// Adding and editing steps, and when one is frozen.
import sql { Sql }
import server/scenarios { kill, start }
import /src/main { with_server, with_server_after }
import ./helpers/direct { run_sql }
import ./helpers/fleets { first_keys, second_keys, set_up_gate, set_up_three_versions, third_keys }
import ./helpers/replies {
  column, expect_about, expect_bad_field, expect_error, frozen_in_page, frozen_versions,
}
import ./helpers/requests {
  add_machine, add_step, boot_at, delete_machine, edit_config, edit_step, issue_key, log_in, pick,
  preview, preview_and_save, preview_id_of, preview_rollout, roll_out, save, undo, with_key,
}
import ./helpers/timing { race, race_many }

with scenarios

// ## Adding and editing

test "steps are added in order, with no gaps" {
  with_server(() => {
    admin = log_in("root")
    expect_error(add_step(admin, 1, `{}`), 409, "not_next_version")
    expect_error(add_step(admin, 3, `{}`), 409, "not_next_version")
    expect add_step(admin, 2, `{"renames":{"a":"b"}}`).status() == 201
    expect_error(add_step(admin, 2, `{}`), 409, "not_next_version")
    expect add_step(admin, 3, `{}`).status() == 201

    expect admin.get("/steps").int_at("items.size") == 2
    expect admin.get("/steps/2").json_at("step.renames") == `{"a":"b"}`
    expect admin.get("/steps/4").status() == 404
  })
}

test "an edit to a step changes no other, however often they've been edited" {
  with_server(() => {
    admin = log_in("root")
    for version in 2..=4 { _ = add_step(admin, version, `{}`) }
    for revision in 1..=5 {
      for version in 2..=4 {
        step = "\{\"removals\":[\"v{version}r{revision}\"]}"
        expect edit_step(admin, version, revision, step).int_at("revision") == revision + 1
      }

      for version in 2..=4 {
        expect admin.get("/steps/{version}").text_at("step.removals.0") == "v{version}r{revision}"
      }
    }
  })
}

test "a step that's misspelled or contradicts itself is refused" {
  with_server(() => {
    admin = log_in("root")
    expect add_step(admin, 2, `{"renmaes":{"a":"b"}}`).status() == 400
    expect add_step(admin, 2, `{"renames":{"a":"b","a":"c"}}`).status() == 400
    expect add_step(admin, 2, `{"renames":{"a":"b"},"removals":["a"]}`).status() == 400
    expect admin.get("/steps").int_at("items.size") == 0
  })
}

test "a step's request is at most 64 KiB, and its defaults are values like any other" {
  with_server(() => {
    admin = log_in("root")
    body: Str = `{"version":2,"step":{}}`
    expect add_step(admin, 2, `{"defaults":{"a":"\u0000"}}`).status() == 400
    expect admin.post("/steps", body.pad_end(65_537)).status() == 413
    expect admin.post("/steps", body.pad_end(65_536)).status() == 201
  })
}

test "of two admins who add or edit a step at once, one wins and the other is told" {
  with_server(() => {
    admin = log_in("root")
    steps: List<Text> = [`{"removals":["a"]}`, `{"removals":["b"]}`]
    added = race_many(2, i => add_step(admin, 2, steps[i]).status())
    expect added.sorted() == [201, 409]

    edited = race_many(2, i => edit_step(admin, 2, 1, steps[i]).status())
    expect edited.sorted() == [200, 409]
    expect admin.get("/steps/2").text_at("step.removals.0")
      == if edited[0] == 200 { "a" } else { "b" }
  })
}

// ## Frozen steps

test "a step can be edited until a saved upgrade has gone through it" {
  with_server(() => {
    (admin, machine) = set_up_three_versions()
    _ = preview_and_save(admin, add_machine(admin, "door", 2, `{}`), 3)
    expect_error(edit_step(admin, 3, 1, `{}`), 409, "step_frozen")

    _ = preview(admin, machine, 2)
    expect edit_step(admin, 2, 1, `{}`).status() == 200
    _ = preview_and_save(admin, machine, 2)
    expect_error(edit_step(admin, 2, 2, `{}`), 409, "step_frozen")
  })
}

test "a saved upgrade freezes every step that it went through, and no other" {
  with_server(() => {
    admin = log_in("root")
    for version in 2..=6 { expect add_step(admin, version, `{}`).status() == 201 }
    expect preview_and_save(admin, add_machine(admin, "gate", 2, `{}`), 5).status() == 200
    expect frozen_versions(admin) == [3, 4, 5]
    for version in [3, 4, 5] {
      expect_error(edit_step(admin, version, 1, `{}`), 409, "step_frozen")
    }

    for version in [2, 6] { expect edit_step(admin, version, 1, `{}`).status() == 200 }
  })
}

test "a fetch, a preview, a refused save and a config written by hand freeze nothing" {
  with_server(() => {
    (admin, machine) = set_up_three_versions()
    gate = with_key(issue_key(admin, machine))
    expect boot_at(gate, 3).json_at("keys") == third_keys
    expect_error(save(admin, machine, 3, preview_id_of(admin, machine, 2)), 409, "stale_preview")

    // No step is applied to a machine that's added at a later version.
    by_hand = add_machine(admin, "door", 3, `{}`)
    expect edit_config(admin, by_hand, 1, 3, first_keys).json_at("keys") == first_keys
    expect preview_and_save(admin, by_hand, 3).int_at("revision") == 2
    expect frozen_versions(admin).is_empty()

    expect edit_step(admin, 3, 1, `{}`).status() == 200
    expect boot_at(gate, 3).json_at("keys") == second_keys
  })
}

test "a step can be edited again once every machine that was saved through it is deleted" {
  with_server(() => {
    admin = log_in("root")
    _ = add_step(admin, 2, `{"removals":["disk"]}`)
    real = add_machine(admin, "real", 1, `{"disk":"sda1"}`)
    _ = add_machine(admin, "hand", 2, `{}`)
    (t1, t2) = (add_machine(admin, "t1", 1, `{}`), add_machine(admin, "t2", 1, `{}`))
    for trial in [t1, t2] { expect preview_and_save(admin, trial, 2).status() == 200 }

    mended: Str = `{"renames":{"disk":"root"}}`
    expect delete_machine(admin, t1, 2).status() == 204
    expect_error(edit_step(admin, 2, 1, mended), 409, "step_frozen")
    expect delete_machine(admin, t2, 2).status() == 204
    expect admin.get("/steps/2").json_at("is_frozen") == "false"

    seen = preview_id_of(admin, real, 2)
    expect edit_step(admin, 2, 1, mended).json_at("is_frozen") == "false"
    expect_error(save(admin, real, 2, seen), 409, "stale_preview")
    expect boot_at(with_key(issue_key(admin, real)), 2).json_at("keys") == `{"root":"sda1"}`

    expect preview_and_save(admin, real, 2).status() == 200
    expect admin.get("/steps/2").json_at("is_frozen") == "true"
    expect_error(edit_step(admin, 2, 2, `{}`), 409, "step_frozen")
  })
}

test "a deletion only thaws the steps that no other machine was saved through" {
  with_server(() => {
    admin = log_in("root")
    _ = (add_step(admin, 2, `{}`), add_step(admin, 3, `{}`))
    (x, _) = (add_machine(admin, "x", 1, `{}`), add_machine(admin, "y", 2, `{}`))
    seen = preview_rollout(admin, 3)
    expect roll_out(admin, 3, [pick(seen, 0), pick(seen, 1)]).status() == 200
    expect_error(delete_machine(admin, x, 1), 409, "stale_revision")
    expect frozen_versions(admin) == [2, 3]

    kill()
    start([])
    expect delete_machine(admin, x, 2).status() == 204
    expect edit_step(admin, 2, 1, `{}`).status() == 200
    expect_error(edit_step(admin, 3, 1, `{}`), 409, "step_frozen")
  })
}

test "a step stays frozen through its machine's edit and undo, and not for a new one of that name" {
  with_server(() => {
    (admin, _, gate) = set_up_gate()
    _ = (add_step(admin, 3, `{}`), boot_at(gate, 2))
    b = add_machine(admin, "b", 1, `{}`)
    expect preview_and_save(admin, b, 2).status() == 200 and frozen_versions(admin) == [2]
    expect edit_config(admin, b, 2, 2, `{"x":"1"}`).status() == 200
    expect frozen_versions(admin) == [2]
    expect undo(admin, b, 3).status() == 200 and frozen_versions(admin) == [2]

    expect_error(edit_step(admin, 2, 7, `{}`), 409, "step_frozen")
    expect_bad_field(edit_step(admin, 2, 1, `{"defaults":{"x":"\u0000"}}`), "step.defaults.x")
    expect edit_step(admin, 4, 1, `{}`).status() == 404

    expect delete_machine(admin, b, 4).status() == 204
    new_b = add_machine(admin, "b", 2, `{}`)
    expect frozen_versions(admin).is_empty()
    split_disk: Str = `{"splits":{"disk":{"separator":":","into":["bus","slot"]}}}`
    expect_error(edit_step(admin, 2, 7, split_disk), 409, "stale_revision")
    expect_about(edit_step(admin, 2, 1, split_disk), "breaks_boot", 1)
    expect admin.get("/steps/2").int_at("revision") == 1

    // The rollout leaves c alone, since it's at that version already.
    _ = add_machine(admin, "c", 3, `{}`)
    saved = roll_out(admin, 3, [(4, "x"), (3, preview_id_of(admin, new_b, 3))])
    expect saved.status() == 200
    expect column(saved, "name") == [`"c"`, `"b"`] and column(saved, "revision") == ["1", "2"]
    expect frozen_versions(admin) == [3]
  })
}

test "each page of the steps says which of them are frozen" {
  with_server(() => {
    admin = log_in("root")
    for version in 2..=102 { expect add_step(admin, version, `{}`).status() == 201 }
    _ = preview_and_save(admin, add_machine(admin, "b", 2, `{}`), 3)
    _ = preview_and_save(admin, add_machine(admin, "d", 100, `{}`), 102)

    first = admin.get("/steps")
    second = admin.get("/steps?after={first.text_at("next")}")
    expect column(first, "version") == List.filled_by(100, at => "{at + 2}")
    expect column(second, "version") == ["102"] and not second.contains(`"next"`)
    expect frozen_in_page(first) == [3, 101] and frozen_in_page(second) == [102]
  })
}

test "a step that an older build froze stays frozen" {
  inserts: [Sql] = [
    "insert into upgrade_step (version, is_frozen, step) values (2, true, '\{}'), (3, false, '\{}')",
    "insert into machine (name, revision, version, keys) values ('gate', 2, 2, '\{}')",
  ]
  with_server_after(:before_saved_from, inserts, () => {
    admin = log_in("root")
    expect frozen_versions(admin) == [2]
    expect preview_and_save(admin, "/machines/1", 3).status() == 200
    expect frozen_versions(admin) == [2, 3]
    expect delete_machine(admin, "/machines/1", 3).status() == 204
    expect frozen_versions(admin) == [2]
    expect_error(edit_step(admin, 2, 1, `{}`), 409, "step_frozen")
    expect run_sql("update upgrade_step set is_frozen = false") fails _
  })
}

test "when a step is edited as an upgrade is saved through it, only one of them happens" {
  with_server(() => {
    (admin, machine) = set_up_three_versions()
    seen = preview_id_of(admin, machine, 2)
    statuses = race(
      () => save(admin, machine, 2, seen),
      () => edit_step(admin, 2, 1, `{"removals":["root"]}`),
    )

    expect statuses.sorted() == [200, 409]
    expect admin.get(machine).json_at("keys")
      == if statuses[0] == 200 { second_keys } else { first_keys }
    expect admin.get("/steps/2").int_at("revision") == if statuses[0] == 200 { 1 } else { 2 }
  })
}

test "a step isn't edited under a machine that's saved through it as the last other is deleted" {
  set_time_limit(5m)
  with_server(() => {
    (admin, machine, _) = set_up_gate()
    trial = add_machine(admin, "trial", 1, `{}`)
    _ = preview_and_save(admin, trial, 2)
    seen = preview_id_of(admin, machine, 2)
    statuses = race_many(3, i => match i {
      0 => delete_machine(admin, trial, 2).status()
      1 => edit_step(admin, 2, 1, `{}`).status()
      else => save(admin, machine, 2, seen).status()
    })

    expect statuses.sorted() == [200, 204, 409]
    is_saved = statuses[2] == 200
    expect admin.get(machine).int_at("version") == if is_saved { 2 } else { 1 }
    expect admin.get("/steps/2").int_at("revision") == if is_saved { 1 } else { 2 }
    expect frozen_versions(admin).has(2) == is_saved
  })
}
