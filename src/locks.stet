// Transactions run at read committed, so only a lock keeps what a handler has checked true until it
// commits. Serializable ones wouldn't do: a long check of the whole fleet would conflict with any
// machine's write, and start again for as long as machines were busy.
//
// A request gets those of these that it needs, always in this order:
// 1. Its turn in one of this server's queues (queues.stet), before its transaction begins.
// 2. The writers' lock, if it adds or edits a step.
// 3. The steps' lock, which it either holds along with others or takes for itself.
// 4. Its machines' rows (`machines.lock`), in order of id.
// 5. Their rows in boot_order.
//
// Each lock lasts until the transaction ends. Unlike a queue, it covers every copy of the server.
import sql { Sql }
import tasks
import server/db { Tx }
import ./access { Admin }
import ./boot_order

const steps_key: Sql = "hashtext(current_schema() || '.steps')"
const writers_key: Sql = "hashtext(current_schema() || '.step_writers')"

// No step is added or edited until this transaction ends. Any number of them can hold this at once.
pub fn hold_steps(edit tx: Tx) {
  _ = tx.one<Bool>("select true from pg_advisory_xact_lock_shared({steps_key})")
}

// Until this transaction ends, nobody else writes a step, or writes a machine on the strength of
// one.
pub fn take_steps(edit tx: Tx) {
  wait_for_other_writers(edit tx)
  lock_steps(edit tx)
}

const pause = 100ms
const max_pauses = 20

// Like `take_steps`, but first pauses for the boots that the last edit held up. Only a few of them
// are waiting at the lock, and the rest are in some server's queue.
pub fn take_steps_after_boots(admin: Admin, edit tx: Tx) {
  wait_for_other_writers(edit tx)

  var before = boot_order.backlog(admin, edit tx)
  for _ in 0..max_pauses {
    if before.is_empty { break }
    _ = tasks.sleep(pause)
    now = boot_order.backlog(admin, edit tx)

    // A boot that was refused or gave up stays in the backlog. So stop once that isn't moving, and
    // no boot is at work.
    if now.decided == before.decided and try_lock_steps(edit tx) { break }
    before = now
  }

  lock_steps(edit tx)  // This doesn't wait if the loop has got the lock already.
}

// Postgres grants a lock in the order that it's asked for, so those who write steps line up here,
// where they aren't ahead of any boot.
fn wait_for_other_writers(edit tx: Tx) {
  _ = tx.one<Bool>("select true from pg_advisory_xact_lock({writers_key})")
}

// Waits for every transaction that holds the steps, and keeps new ones waiting.
fn lock_steps(edit tx: Tx) {
  _ = tx.one<Bool>("select true from pg_advisory_xact_lock({steps_key})")
}

// Like `lock_steps`, but returns false at once if anyone holds them.
fn try_lock_steps(edit tx: Tx) -> Bool {
  tx.one<Bool>("select pg_try_advisory_xact_lock({steps_key})") == true
}
