// Making requests overlap.
import tasks
import server/scenarios { Reply, TestClient, start_command, wait_for }
import ./direct { run_sql }
import ./requests { edit_step }

// ## Races

// Makes `count` calls at once. The test is run again with them in other orders.
pub fn race_many<R>(count: Int, call: concurrent fn(Int) -> R) -> List<R> {
  simulate(only: [], () => tasks.map_index(count, call))
}

// Like `race_many`, for two requests. Returns their statuses.
pub fn race(first: concurrent fn() -> Reply, second: concurrent fn() -> Reply) -> List<Int> {
  race_many(2, i => if i == 0 { first().status() } else { second().status() })
}

// ## Waits

pub fn after<R>(delay: Duration, f: fn() -> R) -> R {
  _ = tasks.sleep(delay)
  f()
}

pub fn timed(f: fn() -> Reply) -> (Reply, Duration) {
  began = Clock.monotonic()
  reply = f()
  (reply, Clock.monotonic() - began)
}

// More than a server has connections to the database.
pub const crowd_size = 20

// A statement takes none of a test's time, so this makes an edit to the step last until `time` is
// up.
pub fn stall_step(version: Int, time: Duration) {
  _ = run_sql("select 1 from upgrade_step where version = {version} for no key update", hold: time)
}

// An edit that leaves step 3 empty. It's sent after 1 second, and is under way until the 10th.
pub fn long_edit(admin: TestClient) {
  revision = admin.get("/steps/3").int_at("revision")
  (_, edited) =
    tasks.all(() => stall_step(3, 10s), () => after(1s, () => edit_step(admin, 3, revision, `{}`)))

  expect edited.status() == 200
}

// ## A second copy of the server

pub const second_port = 9_000

// Runs the scene with a second copy of the server at `second_port`.
pub fn with_second_copy(scene: fn()) {
  process = start_command("PORT={second_port}")
  wait_for(1m, () => process.stdout().contains("ready"))
  scene()
  process.signal(:term)
  _ = process.wait_for_exit(1m)
}

pub fn on_copy(client: TestClient, is_second: Bool) -> TestClient {
  if is_second { client.with_port(second_port) } else { client }
}
