// Transactions run at read committed, so only a lock keeps what a handler has checked true until it
// commits. Serializable ones wouldn't do: a long check of the whole fleet would conflict with any
// machine's write, and start again for as long as machines were busy.
//
// A transaction holds or takes the steps first, and then locks its machines (`machines.lock`), in
// order of id, and last their rows in boot_order. Each lock lasts until it ends, and covers every
// copy of the server.
import server/db { Tx }

// No step is added or edited until this transaction ends. Any number of them can hold this at once.
pub fn hold_steps(edit tx: Tx) {
  _ = tx.one<Bool>(
    "select true from pg_advisory_xact_lock_shared(hashtext(current_schema() || '.steps'))"
  )
}

// Call this before `take_steps`. Postgres grants a lock in the order that it's asked for, so those
// who write steps line up here, where they aren't ahead of any boot.
pub fn wait_for_other_writers(edit tx: Tx) {
  _ = tx.one<Bool>(
    "select true from pg_advisory_xact_lock(hashtext(current_schema() || '.step_writers'))"
  )
}

// Waits for every transaction that holds the steps, and keeps new ones waiting. So until this one
// ends, nobody else writes a step, or writes a machine on the strength of one.
pub fn take_steps(edit tx: Tx) {
  _ = tx.one<Bool>("select true from pg_advisory_xact_lock(hashtext(current_schema() || '.steps'))")
}

// Like `take_steps`, but returns false at once if anyone holds them.
pub fn try_take_steps(edit tx: Tx) -> Bool {
  tx.one<Bool>("select pg_try_advisory_xact_lock(hashtext(current_schema() || '.steps'))") == true
}
