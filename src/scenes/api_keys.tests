// Issuing and revoking the keys that machines sign in with.
import json
import server/scenarios { day, move_clock }
import /src/main { with_server }
import ./helpers/fleets { first_keys, set_up_three_versions }
import ./helpers/requests {
  add_machine, boot_at, change_password, delete_machine, issue_key, password, probe, with_key,
}
import ./helpers/timing { race_many }

with scenarios

test "issuing a key takes the admin's password, and a machine that exists" {
  with_server(() => {
    (admin, machine) = set_up_three_versions()
    expect issue_key(admin, machine, "some other password").status() == 403
    expect issue_key(admin, "/machines/999").status() == 404
    expect admin.get("{machine}/api-keys").int_at("items.size") == 0
  })
}

test "a request for a key that repeats an idempotency key issues none, and shows none" {
  with_server(() => {
    (admin, machine) = set_up_three_versions()
    repeating = admin.with_header("idempotency-key", "first-key-for-gate")
    (first, again) = (issue_key(repeating, machine), issue_key(repeating, machine))
    expect first.status() == 201
    expect again.status() == 409 and not again.contains(first.text_at("key"))

    expect issue_key(admin, machine).status() == 201
    expect admin.get("{machine}/api-keys").int_at("items.size") == 2
  })
}

test "each of a machine's keys moves its last boot, until it's revoked" {
  with_server(() => {
    (admin, machine) = set_up_three_versions()
    (first, other) = (issue_key(admin, machine), issue_key(admin, machine))
    expect boot_at(with_key(first), 3).status() == 200 and admin.get(machine).int_at("booted") == 3
    expect boot_at(with_key(other), 2).status() == 200 and admin.get(machine).int_at("booted") == 2

    expect admin.delete("{machine}/api-keys/{first.text_at("id")}").status() == 204
    expect probe(with_key(first), 3).status() == 401 and boot_at(with_key(first), 3).status() == 401
    expect admin.get(machine).int_at("booted") == 2
  })
}

test "a key reaches only its own machine, until it's revoked or the machine is deleted" {
  with_server(() => {
    (admin, gate) = set_up_three_versions()
    door = add_machine(admin, "door", 1, `{"root":"sdb1"}`)
    (gate_key, spare, door_key) =
      (issue_key(admin, gate), issue_key(admin, gate), issue_key(admin, door))
    expect boot_at(with_key(door_key), 1).json_at("keys") == `{"root":"sdb1"}`

    listed = admin.get("{gate}/api-keys")
    expect listed.int_at("items.size") == 2 and not listed.contains(gate_key.text_at("key"))
    expect admin.delete("{door}/api-keys/{spare.text_at("id")}").status() == 404
    expect admin.delete("{gate}/api-keys/{gate_key.text_at("id")}").status() == 204
    expect boot_at(with_key(gate_key), 1).status() == 401
    expect boot_at(with_key(spare), 1).json_at("keys") == first_keys

    _ = delete_machine(admin, door, 1)
    _ = add_machine(admin, "door", 1, `{}`)
    expect boot_at(with_key(door_key), 1).status() == 401
  })
}

test "a key outlasts its issuer's session and password, and years without a boot" {
  with_server(() => {
    (admin, machine) = set_up_three_versions()
    gate = with_key(issue_key(admin, machine))
    expect change_password(admin, password, "a newer password").status() == 200
    move_clock(day * 365 * 20)
    expect boot_at(gate, 1).json_at("keys") == first_keys
  })
}

test "a key that's issued as its machine is deleted doesn't outlive it" {
  set_time_limit(5m)
  with_server(() => {
    (admin, machine) = set_up_three_versions()
    replies = race_many(2, i => {
      if i == 0 { return issue_key(admin, machine) }
      delete_machine(admin, machine, 1)
    })

    expect replies[1].status() == 204
    if replies[0].status() != 404 { expect boot_at(with_key(replies[0]), 1).status() == 401 }
  })
}
