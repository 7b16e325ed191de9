// Adding, listing, editing and deleting machines.
import json
import server/scenarios { Reply, TestClient, kill, start }
import /src/main { with_server }
import ./helpers/fleets { many_keys, set_up_gate }
import ./helpers/replies { expect_bad_field, expect_error, frozen_versions }
import ./helpers/requests {
  add_machine, add_step, boot_at, delete_machine, edit_config, edit_step, issue_key, log_in,
  password, preview_and_save, preview_id_of, save, try_add_machine, with_key,
}
import ./helpers/timing { race, race_many }

with scenarios

// ## Adding and listing

test "an admin adds, edits and deletes a machine, which outlasts a restart" {
  with_server(() => {
    admin = log_in("root")
    machine = add_machine(admin, "gate", 1, `{"zone":"é\n\"","a":""}`)
    expect_error(try_add_machine(admin, "gate", 1, `{}`), 409, "name_taken")

    kill()
    start([])
    expect admin.get(machine).json_at("keys") == `{"zone":"é\n\"","a":""}`
    expect edit_config(admin, machine, 1, 1, `{"b":"2"}`).int_at("revision") == 2
    expect admin.get(machine).json_at("keys") == `{"b":"2"}`
    expect admin.get("/machines").text_at("items.0.name") == "gate"

    expect delete_machine(admin, machine, 2).status() == 204
    expect admin.get(machine).status() == 404 and delete_machine(admin, machine, 2).status() == 404
  })
}

test "a machine is added at a version that exists, and edited at the version that it has" {
  with_server(() => {
    admin = log_in("root")
    expect_error(try_add_machine(admin, "gate", 2, `{}`), 409, "unknown_version")
    _ = add_step(admin, 2, `{}`)
    machine = add_machine(admin, "gate", 2, `{}`)
    expect_error(edit_config(admin, machine, 1, 3, `{}`), 409, "needs_upgrade")
    expect_error(edit_config(admin, machine, 1, 1, `{}`), 409, "downgrade")
    expect admin.get(machine).int_at("revision") == 1
  })
}

test "the pages of machines have each one once, with its version and revision" {
  with_server(() => {
    admin = log_in("root")
    _ = add_step(admin, 2, `{}`)
    _ = preview_and_save(admin, add_machine(admin, "gate", 1, `{}`), 2)
    _ = add_machine(admin, "door", 1, `{}`)
    _ = add_machine(admin, "lamp", 2, `{}`)

    first = admin.get("/machines?limit=2")
    expect first.json_at("items")
      == `[{"id":1,"name":"gate","revision":2,"version":2,"booted":null},`
        + `{"id":2,"name":"door","revision":1,"version":1,"booted":null}]`
    expect admin.get("/machines?limit=2&after={first.text_at("next")}").json_at("items")
      == `[{"id":3,"name":"lamp","revision":1,"version":2,"booted":null}]`
  })
}

// ## Editing

test "an edit can't take a config past a step" {
  with_server(() => {
    (admin, machine, gate) = set_up_gate()
    for version in [2, 9, 1_001] {
      expect_error(edit_config(admin, machine, 1, version, `{"disk":"sda1"}`), 409, "needs_upgrade")
    }

    expect_error(edit_config(admin, machine, 7, 2, `{"disk":"sda1"}`), 409, "stale_revision")
    expect edit_config(admin, machine, 1, 0, `{"disk":"sda1"}`).status() == 400

    stored = admin.get(machine)
    expect stored.int_at("version") == 1 and stored.int_at("revision") == 1
    expect boot_at(gate, 2).json_at("keys") == `{"root":"sda1"}`
  })
}

test "an edit has the same limits as a new config, and touches no other machine" {
  with_server(() => {
    admin = log_in("root")
    (gate, door) = (add_machine(admin, "gate", 1, `{}`), add_machine(admin, "door", 1, `{"a":"1"}`))
    untouched = admin.get(door).body
    longest = json.object().put("a", "é".repeat(2_048)).finish()
    expect edit_config(admin, gate, 1, 1, many_keys(501)).status() == 400
    expect edit_config(admin, gate, 1, 1, longest.replace(`é"`, `éx"`)).status() == 400
    expect edit_config(admin, gate, 1, 1, longest).json_at("keys") == longest
    expect_error(edit_config(admin, gate, 3, 1, `{}`), 409, "stale_revision")
    expect delete_machine(admin, gate, 2).status() == 204
    expect admin.get(door).body == untouched
  })
}

test "of two admins who edit a config at once, one wins and the other is told" {
  with_server(() => {
    admin = log_in("root")
    machine = add_machine(admin, "gate", 1, `{}`)
    edits: List<Text> = [`{"a":"1"}`, `{"b":"2"}`]
    statuses = race_many(2, i => edit_config(admin, machine, 1, 1, edits[i]).status())
    expect statuses.sorted() == [200, 409]
    expect admin.get(machine).json_at("keys") == edits[if statuses[0] == 200 { 0 } else { 1 }]
  })
}

// ## Deleting

test "a deletion has to name the stored revision, and one that's refused changes nothing" {
  with_server(() => {
    (admin, machine, gate) = set_up_gate()
    expect edit_config(admin, machine, 1, 1, `{"disk":"sdb1"}`).int_at("revision") == 2
    for revision in [1, 3, 0, -2] {
      expect_error(delete_machine(admin, machine, revision), 409, "stale_revision")
    }

    for query in ["", "?revision=", "?revision=two", "?revision=2.0", "?revision=1&revision=2"] {
      expect admin.delete("{machine}{query}").status() == 400
      expect admin.delete("/machines/999{query}").status() == 400
    }

    expect boot_at(gate, 1).json_at("keys") == `{"disk":"sdb1"}`

    expect boot_at(gate, 2).status() == 200  // Or the save would break its last boot.
    expect preview_and_save(admin, machine, 2).int_at("revision") == 3
    expect_error(edit_config(admin, machine, 3, 1, `{}`), 409, "downgrade")
    expect_error(delete_machine(admin, machine, 2), 409, "stale_revision")
    expect delete_machine(admin, machine, 3).status() == 204
    expect boot_at(gate, 2).status() == 401
    expect delete_machine(admin, machine, 3).status() == 404
  })
}

test "deleting a machine leaves every other machine, and its keys" {
  with_server(() => {
    admin = log_in("root")
    names: List<Text> = ["gate", "door", "lamp"]
    paths = names.map(name => add_machine(admin, name, 1, "\{\"host\":\"{name}\"}"))
    booting = paths.map(path => with_key(issue_key(admin, path)))
    expect delete_machine(admin, paths[1], 1).status() == 204
    for at in [0, 2] {
      expect admin.get(paths[at]).text_at("keys.host") == names[at]
      expect boot_at(booting[at], 1).text_at("keys.host") == names[at]
    }
  })
}

test "when a machine is deleted as an edit or an upgrade is saved, only one of them happens" {
  set_time_limit(5m)
  is_upgrade = each(false, true)
  with_server(() => {
    (admin, machine, gate) = set_up_gate()
    seen = preview_id_of(admin, machine, 2)
    statuses = race(
      () => delete_machine(admin, machine, 1),
      () => {
        if is_upgrade { return save(admin, machine, 2, seen) }
        edit_config(admin, machine, 1, 1, `{"disk":"sdb1"}`)
      },
    )

    booted = boot_at(gate, 2)
    if statuses[0] == 204 {
      expect statuses[1] == 404 and booted.status() == 401 and frozen_versions(admin).is_empty()
    } else {
      expect statuses == [409, 200]
      expect booted.text_at("keys.root") == if is_upgrade { "sda1" } else { "sdb1" }
    }
  })
}

// ## Names and values

test "a name is 1 to 128 letters, digits, dots, dashes or underscores, and case matters" {
  with_server(() => {
    admin = log_in("root")
    for name in ["", "x".repeat(129), "a b", "a/b", "é"] {
      expect try_add_machine(admin, name, 1, `{}`).status() == 400
      expect try_add_machine(admin, "gate", 1, json.object().put(name, "1").finish()).status()
        == 400
    }

    for name in ["x".repeat(128), "azAZ09._-", "gate", "Gate"] {
      held = json.object().put(name, "1").put("a", "2").put("A", "3").finish()
      expect try_add_machine(admin, name, 1, held).json_at("keys") == held
    }
  })
}

test "keys that couldn't all be kept as they were sent are refused" {
  with_server(() => {
    admin = log_in("root")
    too_long = json.object().put("a", "x".repeat(4_097)).finish()
    for held in [`{"a":"1","a":"2"}`, `{"a":1}`, `{"a":null}`, `{"":"1"}`, `{"a":"\u0000"}`] {
      expect try_add_machine(admin, "gate", 1, held).status() == 400
    }

    expect try_add_machine(admin, "gate", 1, too_long).status() == 400
    expect try_add_machine(admin, "gate", 1, many_keys(501)).status() == 400
    expect try_add_machine(admin, "gate", 1, many_keys(500)).status() == 201
  })
}

test "the refusal of a NUL says which value has it" {
  with_server(() => {
    admin = log_in("root")
    _ = add_step(admin, 2, `{"renames":{"disk":"root"}}`)
    held: Str = `{"a":"x","b":"x\u0000y"}`
    expect_bad_field(try_add_machine(admin, "door", 2, held), "keys.b")
    added = try_add_machine(admin, "door", 2, `{"a":"x","b":"xy"}`)
    expect added.status() == 201
    expect_bad_field(edit_config(admin, "/machines/{added.int_at("id")}", 1, 2, held), "keys.b")

    expect_bad_field(add_step(admin, 3, `{"defaults":{"a":"\u0000"}}`), "step.defaults.a")
    split: Str = `{"splits":{"a":{"separator":"\u0000","into":["b","c"]}}}`
    expect_bad_field(add_step(admin, 3, split), "step.splits.a.separator")
    expect add_step(admin, 3, `{}`).status() == 201
  })
}

// Puts `text` in each place where a request has free text to store. Returns each reply, with the
// field that held the text.
fn send_everywhere(admin: TestClient, text: Str) -> List<(Reply, Text)> {
  _ = add_step(admin, 2, `{}`)
  (machine, quoted) = (add_machine(admin, "gate", 1, `{}`), json.quote(text))
  held = "\{\"a\":\"x\",\"b\":{quoted}}"
  defaults = "\{\"defaults\":{held}}"
  split = "\{\"splits\":\{\"a\":\{\"separator\":{quoted},\"into\":[\"b\",\"c\"]}}}"
  new_key = json.object().put("label", text).put("password", password).finish()
  [
    (try_add_machine(admin, "door", 1, held), "keys.b"),
    (edit_config(admin, machine, 1, 1, held), "keys.b"),
    (add_step(admin, 3, defaults), "step.defaults.b"),
    (add_step(admin, 4, split), "step.splits.a.separator"),
    (edit_step(admin, 2, 1, defaults), "step.defaults.b"),
    (edit_step(admin, 2, 2, split), "step.splits.a.separator"),
    (admin.post("{machine}/api-keys", new_key), "label"),
  ]
}

type Piece = Text where it.size <= 20
type Pieces = List<Piece> where it.size <= 3

test "any text is either stored or refused by its field's name" (pieces: Pieces) {
  set_time_limit(5m)
  text = pieces.join(each("\0", `\u0000`))
  with_server(() => {
    for (reply, field) in send_everywhere(log_in("root"), "x{text}") {
      if text.has('\0') { expect_bad_field(reply, field) } else { expect reply.status() < 300 }
    }
  })
}
