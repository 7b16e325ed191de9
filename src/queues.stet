// A transaction that waits for a lock keeps one of this server's 14 connections for transactions.
// So those that may wait for long queue here first, which leaves some for boots that are arriving.
import error
import server/slots

pub table Queue | at_once: Int {
  boots         | 4
}

// Runs `f` once it's this request's turn. Fails with 503 if the request's time is up first.
pub fn Queue.run<R, E>(self, f: fn() -> R fails E) -> R {
  slots.run_when_free(@name, () => @at_once, forever, f) else fail error.unavailable()
}
