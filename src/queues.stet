// A server has 16 connections to the database, unless SQL_POOL says otherwise. The library keeps
// two for statements outside a transaction, which leaves 14. A transaction keeps its connection
// while it waits for a lock, so those that may wait or work for long queue here first. The queues
// let in 12 at once, so they always leave two for arriving boots and other short transactions.
import error
import tasks
import server/http
import server/slots

// `configs` is for an edit, an undo or a save of one machine.
pub table Queue | at_once: Int {
  boots         | 4
  configs       | 4
  rollouts      | 3
  steps         | 1
}

// For a route that waits for its turn however many are ahead of it.
pub const patient = http.Options { time_limit: forever }

// Every turn ends, so a queue always moves.
const max_turn = 30s

// Runs `f` once it's this request's turn. Fails with 503 if the request's time is up first.
pub fn Queue.run<R, E>(self, f: fn() -> R fails E) -> R {
  slots.run_when_free(@name, () => @at_once, forever, () => tasks.limit_waits(max_turn, f))
    else fail error.unavailable()
}
