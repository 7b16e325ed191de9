// What the database refuses by itself, and what happens while it's down.
import server/scenarios { set_peer, wait }
import /src/main { with_server }
import ./helpers/direct { run_sql }
import ./helpers/fleets { first_keys, second_keys, set_up_gate, set_up_three_versions, third_keys }
import ./helpers/requests {
  boot_at, issue_key, password, preview_and_save, preview_id_of, save, try_login, with_key,
}

with scenarios

test "the database itself refuses a downgrade, a gap in the versions, or a change to a frozen step" {
  with_server(() => {
    (admin, machine) = set_up_three_versions()
    _ = preview_and_save(admin, machine, 2)
    expect run_sql("update machine set version = 1, revision = 3") fails _
    expect run_sql("update upgrade_step set step = '\{}', revision = 2 where version = 2") fails _
    expect run_sql("insert into upgrade_step (version, step) values (5, '\{}')") fails _
    expect run_sql("insert into upgrade_step (version, step) values (4, '\{}')") > 0
    expect run_sql("update machine set version = 3, revision = 3") > 0
  })
}

test "the database itself refuses an edit that isn't counted, or to delete a step" {
  with_server(() => {
    _ = set_up_three_versions()
    expect run_sql("update machine set keys = '\{}'") fails _
    expect run_sql("update machine set version = 2") fails _
    expect run_sql("update machine set revision = 0") fails _
    expect run_sql("update upgrade_step set step = '\{}'") fails _
    expect run_sql("update upgrade_step set revision = 0") fails _
    expect run_sql("delete from upgrade_step where version = 3") fails _
    expect run_sql("update machine set keys = '\{}', revision = 2") > 0
    expect run_sql("update upgrade_step set step = '\{}', revision = 2") > 0
  })
}

test "the database itself refuses a boot that changes anything else, and an upgrade past one" {
  with_server(() => {
    _ = set_up_gate()
    expect run_sql("update machine set booted = 1, revision = 2") fails _
    expect run_sql("update machine set booted = 1, name = 'x'") fails _
    expect run_sql("update machine set booted = 1, keys = '\{}'") fails _
    expect run_sql("update machine set booted = 1") > 0
    expect run_sql("update machine set version = 2, revision = 2") fails _
  })
}

// A machine that got a 401 or a 404 would take its key for revoked, or itself for deleted.
test "while the database is down, callers are told to try again, and then they get in as before" {
  with_server(() => {
    (admin, machine) = set_up_three_versions()
    (gate, seen) = (with_key(issue_key(admin, machine)), preview_id_of(admin, machine, 2))

    set_peer("sql", :down)
    expect boot_at(gate, 3).status() == 503
    expect save(admin, machine, 2, seen).status() == 503
    expect try_login("root", password).status() == 503

    set_peer("sql", :ok)
    wait(1m)
    expect boot_at(gate, 1).json_at("keys") == first_keys
    expect boot_at(gate, 3).json_at("keys") == third_keys
    expect save(admin, machine, 2, seen).json_at("keys") == second_keys
  })
}
