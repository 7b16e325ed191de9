// No change may keep a machine from booting as it last did. undo.tests and rollouts.tests try that
// on their own routes.
import server/scenarios
import /src/main { with_server }
import ./helpers/direct { run_sql }
import ./helpers/fleets {
  disk_step, set_up_four, set_up_gate, set_up_three_versions, set_up_two_keys,
}
import ./helpers/replies { everything, expect_about, expect_error }
import ./helpers/requests {
  add_machine, add_step, boot_at, delete_machine, edit_config, edit_step, issue_key, log_in,
  preview_and_save, preview_id_of, save, with_key,
}
import ./helpers/timing { race }

with scenarios

test "an edit or a saved upgrade that would break a machine's last boot changes nothing" {
  with_server(() => {
    (admin, fleet) = set_up_four()
    _ = (boot_at(fleet[0], 2), boot_at(fleet[1], 1))
    before = everything(admin)

    crowded: Str = `{"disk":"sda1","root":"sdb1"}`
    edited = edit_config(admin, "/machines/1", 1, 1, crowded)
    expect_about(edited, "breaks_boot", 1)
    expect edited.text_at("error")
      == "machines.1: would be refused at version 2, which it last "
        + "booted, with collision: keys.root: would get two values in version 2"

    saved = preview_and_save(admin, "/machines/2", 2)
    expect_about(saved, "breaks_boot", 2)
    expect saved.text_at("error").contains("downgrade")

    // Every other refusal comes first.
    expect_error(edit_config(admin, "/machines/1", 7, 1, crowded), 409, "stale_revision")
    expect_error(edit_config(admin, "/machines/1", 1, 2, crowded), 409, "needs_upgrade")
    expect_error(
      save(admin, "/machines/2", 2, preview_id_of(admin, "/machines/1", 2)),
      409,
      "stale_preview",
    )
    expect everything(admin) == before

    // These have booted below the step, or not at all.
    expect edit_config(admin, "/machines/2", 1, 1, crowded).status() == 200
    expect edit_config(admin, "/machines/3", 1, 1, `{"console":"tty1"}`).status() == 200
    expect preview_and_save(admin, "/machines/4", 2).status() == 200
    expect delete_machine(admin, "/machines/1", 1).status() == 204
  })
}

test "an edit to a step that would break any machine's last boot changes nothing" {
  with_server(() => {
    (admin, fleet) = set_up_four()
    _ = (boot_at(fleet[3], 2), boot_at(fleet[0], 2), boot_at(fleet[1], 1))
    before = everything(admin)

    at_colons = disk_step.replace(`"separator":","`, `"separator":":"`)
    edited = edit_step(admin, 2, 1, at_colons)
    expect_about(edited, "breaks_boot", 1)
    expect edited.text_at("error").contains("bad_split: keys.console")
    expect_error(edit_step(admin, 2, 7, at_colons), 409, "stale_revision")

    // No machine's disk has a colon in it.
    split_disk: Str = `{"splits":{"disk":{"separator":":","into":["bus","slot"]}}}`
    expect_about(edit_step(admin, 2, 1, split_disk), "breaks_boot", 1)
    expect everything(admin) == before

    expect boot_at(fleet[0], 1).status() == 200
    expect_about(edit_step(admin, 2, 1, split_disk), "breaks_boot", 4)
    expect delete_machine(admin, "/machines/4", 1).status() == 204
    expect edit_step(admin, 2, 1, split_disk).int_at("revision") == 2
  })
}

test "an edit to a step is checked through the steps before and after it, up to the last boot" {
  with_server(() => {
    (admin, machine) = set_up_three_versions()
    gate = with_key(issue_key(admin, machine))
    _ = add_step(admin, 4, `{"renames":{"x":"root"}}`)
    door = with_key(issue_key(admin, add_machine(admin, "door", 3, `{"console":"a"}`)))
    expect boot_at(gate, 4).status() == 200 and boot_at(door, 4).status() == 200

    // Step 2 makes `console`, and step 4 then has two values for `root`.
    to_x: Str = `{"renames":{"console":"x"}}`
    expect_about(edit_step(admin, 3, 1, to_x), "breaks_boot", 1)
    expect boot_at(gate, 3).status() == 200
    expect edit_step(admin, 3, 1, to_x).status() == 200
  })
}

test "an edit to a step is checked against every machine of a large fleet" {
  with_server(() => {
    admin = log_in("root")
    _ = add_step(admin, 2, `{}`)
    _ = run_sql("""
      insert into machine (name, version, booted, keys)
      select 'm' || n, 1, 2, json_build_object('a', '1', 'k' || n, '2') from generate_series(1, 250) n
      """)

    for id in [1, 100, 101, 200, 250] {
      step = "\{\"renames\":\{\"k{id}\":\"a\"}}"
      expect_about(edit_step(admin, 2, 1, step), "breaks_boot", id)
    }
  })
}

// ## Races

test "when a machine boots as an edit or a save would break that boot, only one of them happens" {
  set_time_limit(5m)
  is_upgrade = each(false, true)
  with_server(() => {
    (admin, machine, gate) = set_up_gate()
    (seen, version) = (preview_id_of(admin, machine, 2), if is_upgrade { 1 } else { 2 })
    statuses = race(
      () => boot_at(gate, version),
      () => {
        if is_upgrade { return save(admin, machine, 2, seen) }
        edit_config(admin, machine, 1, 1, `{"disk":"sda1","root":"sdb1"}`)
      },
    )

    expect statuses.sorted() == [200, 409]
    expect admin.get(machine).json_at("booted")
      == if statuses[0] == 200 { "{version}" } else { "null" }
    expect boot_at(gate, version).status() == statuses[0]
  })
}

test "when a machine boots as an edit to a step would break that boot, only one of them happens" {
  set_time_limit(5m)
  with_server(() => {
    (admin, gate) = set_up_two_keys()
    statuses = race(() => boot_at(gate, 2), () => edit_step(admin, 2, 1, `{"renames":{"a":"b"}}`))
    expect statuses.sorted() == [200, 409]
    expect boot_at(gate, 2).status() == statuses[0]
  })
}

test "of two edits at once that only break a boot together, one is refused" {
  set_time_limit(5m)
  is_both_steps = each(false, true)
  with_server(() => {
    (admin, gate) = set_up_two_keys()
    expect boot_at(gate, 3).status() == 200
    statuses = race(
      () => edit_step(admin, 3, 1, `{"renames":{"c":"b"}}`),
      () => {
        if is_both_steps { return edit_step(admin, 2, 1, `{"renames":{"a":"c"}}`) }
        edit_config(admin, "/machines/1", 1, 1, `{"c":"1","b":"2"}`)
      },
    )

    expect statuses.sorted() == [200, 409]
    expect boot_at(gate, 3).status() == 200
  })
}
