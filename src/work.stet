// How much a request that goes through many machines has done. One unit is about the time that it
// takes to carry a short key through a step. README.md gives these numbers.
import error
import json { Json }
import server/db { Tx }

// About three seconds, which is also how long a boot may have to wait for the request's locks.
const max_work = 50_000_000

const work_per_machine = 200
const json_bytes_per_unit = 8
const saved_bytes_per_unit = 2
const work_between_pauses = 500_000

// More machines than this are too much work, whatever they hold.
pub const max_machines = max_work / work_per_machine

pub type Work { pub readonly done: Int = 0, paused_at: Int = 0 }

pub fn Work.new() -> Work { Work {} }

pub fn Work.add(edit self, amount: Int) { @done += amount }

pub fn Work.add_machines(edit self, count: Int) { @done += count * work_per_machine }

// Counts something that's read or sent.
pub fn Work.add_json<T: Json>(edit self, value: T) {
  @done += json.encode(value).size / json_bytes_per_unit
}

// Saving a config takes longer than reading it, since the database compresses it and sends it back.
pub fn Work.add_save<T: Json>(edit self, value: T) {
  @done += json.encode(value).size / saved_bytes_per_unit
}

// Call this between machines. It fails with 409 once the request has done too much.
pub fn Work.check(edit self, edit tx: Tx) {
  if @done > max_work {
    fail error.conflict("That's too much work for one request.", code: "too_large")
  }

  // A statement lets this core's other requests run, and Postgres ends a transaction that's idle.
  if @done - @paused_at >= work_between_pauses {
    _ = tx.one<Bool>("select true")
    @paused_at = @done
  }
}
