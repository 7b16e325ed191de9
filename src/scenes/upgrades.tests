// Previewing and saving one machine's upgrade.
import server/scenarios
import /src/main { with_server }
import ./helpers/fleets { first_keys, many_keys, second_keys, set_up_three_versions, third_keys }
import ./helpers/replies { expect_error, frozen_versions }
import ./helpers/requests {
  add_machine, add_step, edit_config, edit_step, log_in, preview, preview_and_save, preview_id_of,
  save,
}
import ./helpers/timing { race }

with scenarios

test "a preview shows the diff and saves nothing, and saving it twice is saving it once" {
  with_server(() => {
    (admin, machine) = set_up_three_versions()
    seen = preview(admin, machine, 2)
    expect seen.int_at("from") == 1 and seen.int_at("to") == 2 and seen.int_at("changes.size") == 4
    expect seen.json_at("changes.0") == `{"key":"console","before":null,"after":"ttyS0,9600"}`
    expect seen.json_at("changes.1") == `{"key":"quiet","before":"yes","after":null}`
    expect admin.get(machine).json_at("keys") == first_keys

    saved = save(admin, machine, 2, seen.text_at("preview_id"))
    expect saved.json_at("keys") == second_keys and saved.int_at("version") == 2
    expect save(admin, machine, 2, seen.text_at("preview_id")).body == saved.body
    expect admin.get(machine).body == saved.body
    expect preview(admin, machine, 2).int_at("changes.size") == 0
  })
}

test "saving two short upgrades gives the same config as saving one long one" {
  with_server(() => {
    (admin, direct) = set_up_three_versions()
    stepped = add_machine(admin, "door", 1, first_keys)
    _ = preview_and_save(admin, stepped, 2)
    expect preview_and_save(admin, stepped, 3).json_at("keys") == third_keys
    expect preview_and_save(admin, direct, 3).json_at("keys") == third_keys
  })
}

test "an upgrade that goes backward, skips a step or would lose a key is refused" {
  with_server(() => {
    (admin, machine) = set_up_three_versions()
    seen = preview_id_of(admin, machine, 2)
    _ = preview_and_save(admin, machine, 3)
    expect_error(preview(admin, machine, 2), 409, "downgrade")
    expect_error(save(admin, machine, 2, seen), 409, "downgrade")
    expect_error(preview(admin, machine, 4), 409, "unknown_version")

    crowded = add_machine(admin, "door", 1, `{"tty":"a,1","console":"b,2"}`)
    expect_error(save(admin, crowded, 2, seen), 409, "collision")
    expect preview(admin, crowded, 3).text_at("field") == "keys.console"
    expect admin.get(crowded).int_at("revision") == 1

    unsplit = preview(admin, add_machine(admin, "lamp", 1, `{"tty":"a"}`), 3)
    expect_error(unsplit, 409, "bad_split")
    expect unsplit.text_at("field") == "keys.console"
    full = add_machine(admin, "pump", 1, many_keys(500))
    expect_error(preview(admin, full, 2), 409, "too_many_keys")
  })
}

test "a preview only approves the upgrade that it showed" {
  with_server(() => {
    (admin, machine) = set_up_three_versions()
    seen = preview_id_of(admin, machine, 3)
    twin = add_machine(admin, "door", 1, first_keys)
    expect_error(save(admin, twin, 3, seen), 409, "stale_preview")
    expect_error(save(admin, machine, 2, seen), 409, "stale_preview")

    _ = edit_step(admin, 2, 1, `{"removals":["root"]}`)
    expect_error(save(admin, machine, 3, seen), 409, "stale_preview")

    seen_again = preview_id_of(admin, machine, 3)
    _ = edit_config(admin, machine, 1, 1, `{"root":"sda2"}`)
    expect_error(save(admin, machine, 3, seen_again), 409, "stale_preview")
  })
}

test "an edit to any step on the way makes a preview stale, and an edit to another step doesn't" {
  with_server(() => {
    admin = log_in("root")
    for version in 2..=6 { expect add_step(admin, version, `{}`).status() == 201 }
    machine = add_machine(admin, "gate", 2, `{}`)

    // Step 3 goes first and stays the most edited, so the later edits can't hide behind it.
    for (version, revision) in [(3, 1), (3, 2), (4, 1), (5, 1)] {
      stale = preview_id_of(admin, machine, 5)
      expect edit_step(admin, version, revision, `{"defaults":{"a":"1"}}`).status() == 200
      expect_error(save(admin, machine, 5, stale), 409, "stale_preview")
    }

    seen = preview_id_of(admin, machine, 5)
    for version in [2, 6] {
      expect edit_step(admin, version, 1, `{"defaults":{"b":"2"}}`).status() == 200
    }

    expect save(admin, machine, 5, seen).json_at("keys") == `{"a":"1"}`
  })
}

// ## Races and faults

test "when an upgrade and an edit are saved at once, neither wipes out the other" {
  with_server(() => {
    (admin, machine) = set_up_three_versions()
    seen = preview_id_of(admin, machine, 3)
    statuses = race(
      () => save(admin, machine, 3, seen),
      () => edit_config(admin, machine, 1, 1, `{"a":"1"}`),
    )

    expect statuses.sorted() == [200, 409]
    expect admin.get(machine).json_at("keys")
      == if statuses[0] == 200 { third_keys } else { `{"a":"1"}` }
  })
}

test "when two upgrades of one machine are saved at once, it ends at the version that won" {
  with_server(() => {
    (admin, machine) = set_up_three_versions()
    seen = [preview_id_of(admin, machine, 2), preview_id_of(admin, machine, 3)]
    statuses = race(() => save(admin, machine, 2, seen[0]), () => save(admin, machine, 3, seen[1]))

    expect statuses.sorted() == [200, 409]
    (stored, is_short) = (admin.get(machine), statuses[0] == 200)
    expect stored.json_at("keys") == if is_short { second_keys } else { third_keys }
    expect stored.int_at("revision") == 2
    expect frozen_versions(admin).size == if is_short { 1 } else { 2 }
  })
}

test "an upgrade is saved once, even if a reply is lost and it's sent again" {
  with_server(() => {
    (admin, machine) = set_up_three_versions()
    seen = preview_id_of(admin, machine, 3)
    _ = simulate(only: [:lost_reply], () => save(admin, machine, 3, seen))
    saved = save(admin, machine, 3, seen)
    expect saved.json_at("keys") == third_keys and saved.int_at("revision") == 2
  })
}
