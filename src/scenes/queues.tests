// Who waits for whom when many requests come at once.
import tasks
import server/scenarios { Reply, TestClient, checkpoint, set_peer }
import /src/main { with_server }
import ./helpers/fleets { set_up_gate }
import ./helpers/replies { column, expect_error }
import ./helpers/requests {
  Pick, add_machine, add_step, boot_at, edit_config, edit_step, issue_key, log_in, pick,
  preview_rollout, roll_out, save, undo, with_key,
}
import ./helpers/timing {
  after, crowd_size, long_edit, on_copy, stall_step, timed, with_second_copy,
}

with scenarios

// ## Boots

test "after a refused boot, one at the usual version still doesn't wait for an edit" {
  with_server(() => {
    (admin, _, gate) = set_up_gate()
    _ = (add_step(admin, 3, `{}`), boot_at(gate, 1))
    expect_error(boot_at(gate, 4), 409, "unknown_version")
    (_, (booted, waited)) =
      tasks.all(() => long_edit(admin), () => after(2s, () => timed(() => boot_at(gate, 1))))

    expect booted.json_at("keys") == `{"disk":"sda1"}` and waited < 1s
  })
}

test "a boot waits for the edit that's under way, and not for those behind it" {
  set_time_limit(5m)
  with_server(() => {
    (admin, _, gate) = set_up_gate()
    for version in 3..=17 { _ = add_step(admin, version, `{"defaults":{"n":"x"}}`) }

    // Each edit takes about five seconds, so five of them fit in a request's time.
    (_, edits, (booted, waited)) = tasks.all(
      () => tasks.map_index(14, at => stall_step(at + 4, 6s + 5.5s * at)),
      () => tasks.map_index(14, at => {
        after(1s + 20ms * at, () => edit_step(admin, at + 4, 1, `{"defaults":{"n":"y"}}`))
      }),
      () => after(1.5s, () => timed(() => boot_at(gate, 3))),
    )

    expect 4s < waited < 5s
    expect booted.json_at("keys") == `{"root":"sda1","n":"x"}`
    for at, edited in edits {
      revision = admin.get("/steps/{at + 4}").int_at("revision")
      expect (edited.status(), revision) == if at < 5 { (200, 2) } else { (503, 1) }
    }
  })
}

test "a crowd of boots all go before an edit that's queued on another copy" {
  set_time_limit(5m)
  with_server(() => with_second_copy(() => {
    (admin, _, gate) = set_up_gate()
    _ = (add_step(admin, 3, `{}`), add_step(admin, 4, `{}`))
    _ = tasks.all(
      () => long_edit(admin),
      () => stall_step(4, 25s),
      () => after(2s, () => edit_step(on_copy(admin, true), 4, 1, `{}`)),
      () => tasks.map_index(crowd_size, _ => {
        (booted, waited) = after(4s, () => timed(() => boot_at(gate, 2)))
        expect booted.status() == 200 and waited < 8s
      }),
    )
  }))
}

type Waiter = step_edit | new_step | config_edit | undo | save | rollout | boot
data Queued { waiter: Waiter, is_crowd: Bool, is_on_second: Bool }
type AllQueued = List<Queued> where it.size <= 2

// Whether these are refused doesn't matter, since they wait first.
fn send_waiter(waiter: Waiter, admin: TestClient, door: TestClient) -> Reply {
  match waiter {
    :step_edit => edit_step(admin, 4, 1, `{}`)
    :new_step => add_step(admin, 5, `{}`)
    :config_edit => edit_config(admin, "/machines/2", 1, 1, `{}`)
    :undo => undo(admin, "/machines/2", 1)
    :save => save(admin, "/machines/2", 2, "2-1-2-1")
    :rollout => roll_out(admin, 2, [(2, "2-1-2-1")])
    :boot => boot_at(door, 2)
  }
}

// The edit that's under way ends after 10 seconds, and any to step 4 after 25.
test "whatever is queued on either copy, a boot waits for one edit at most" (
  queued: AllQueued,
  is_next_on_second: Bool,
) {
  set_time_limit(5m)
  with_server(() => with_second_copy(() => {
    (admin, _, gate) = set_up_gate()
    _ = (add_step(admin, 3, `{}`), add_step(admin, 4, `{}`), boot_at(gate, 1))
    door = with_key(issue_key(admin, add_machine(admin, "door", 1, `{}`)))
    all_queued =
      [Queued { waiter: :step_edit, is_crowd: false, is_on_second: is_next_on_second }] + queued

    _ = tasks.all(
      () => long_edit(admin),
      () => stall_step(4, 25s),
      () => tasks.map(all_queued, one => {
        (by, booting) = (on_copy(admin, one.is_on_second), on_copy(door, one.is_on_second))
        tasks.map_index(
          if one.is_crowd { crowd_size } else { 1 },
          _ => after(2s, () => send_waiter(one.waiter, by, booting)),
        )
      }),
      () => after(4s, () => {
        for (version, longest) in [(1, 1s), (2, 8s)] {
          (booted, waited) = timed(() => boot_at(gate, version))
          expect booted.status() == 200 and waited < longest
        }
      }),
    )
  }))
}

// ## Saves

// `place` is which of three requests saves the machine. One that has a single machine isn't a
// rollout.
type Place = Int where 0 <= it <= 2
type StoredVersion = Int where 1 <= it <= 4
data Placed { version: StoredVersion, place: Place }
type AllPlaced = List<Placed> where 4 <= it.size <= 9

// A deadlock is tried again, so a few only show in the log. Many use up the requests' time.
test "saves of different machines that are sent at once all go through" (fleet: AllPlaced) {
  set_time_limit(5m)
  with_server(() => {
    admin = log_in("root")
    for version in 2..=5 { _ = add_step(admin, version, `{}`) }
    for at, placed in fleet { _ = add_machine(admin, "m{at}", placed.version, `{}`) }
    seen = preview_rollout(admin, 5)
    var lists = Map<Int, List<Pick>>()
    for at, placed in fleet { lists.get_or_insert(placed.place, []).push(pick(seen, at)) }

    since = checkpoint()
    statuses = tasks.map(lists.values(), picks => {
      [(id, preview_id)] = picks else return roll_out(admin, 5, picks).status()
      save(admin, "/machines/{id}", 5, preview_id).status()
    })

    expect statuses.all(status => status == 200) and not since.was_logged("40P01")
    expect column(admin.get("/machines"), "revision").all(revision => revision == "2")
  })
}

// Returns a signed-in admin, a client for the first machine, and what to send to save each of the
// others at version 2.
fn set_up_spares(count: Int) -> (TestClient, TestClient, List<Pick>) {
  (admin, _, gate) = set_up_gate()
  for n in 0..count { _ = add_machine(admin, "m{n}", 1, `{}`) }
  seen = preview_rollout(admin, 2)
  (admin, gate, List.filled_by(count, n => pick(seen, n + 1)))
}

test "saves that take longer together than one request may all go through" {
  set_time_limit(5m)
  is_rollout = each(false, true)
  with_server(() => {
    (admin, _, picks) = set_up_spares(100)
    patient = admin.with_timeout(1h)
    set_peer("sql", :slow(1s))
    statuses = tasks.map(picks, ((id, seen)) => {
      if is_rollout { return roll_out(patient, 2, [(id, seen)]).status() }
      save(patient, "/machines/{id}", 2, seen).status()
    })

    expect statuses.all(status => status == 200)
  })
}

test "a save that's waiting for its turn is refused once its admin has signed out" {
  with_server(() => {
    (admin, _, picks) = set_up_spares(crowd_size)
    (_, _, statuses, _) = tasks.all(
      () => stall_step(2, 10s),
      () => after(1s, () => edit_step(log_in("root"), 2, 1, `{"removals":["a"]}`)),
      () => tasks.map(picks, ((id, seen)) => {
        after(3s, () => save(admin, "/machines/{id}", 2, seen).status())
      }),
      () => after(4s, () => admin.post("/logout", "")),
    )

    expect statuses.has(401) and statuses.all(status => status is 401 | 409)
  })
}
