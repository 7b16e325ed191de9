// Counting work, so that a request that goes through many machines can be stopped. Every rate is in
// this file, and README.md gives them too.
import error
import json { Json }
import server/db { Tx }
import ./step { Keys, Step }

// One unit is about the time that it takes to carry a short key through a step.
pub type Work { units: Int }

const units_per_machine = 200
const step_bytes_per_unit = 512
const json_bytes_per_unit = 8
const saved_bytes_per_unit = 2

pub fn Work.zero() -> Work { Work { units: 0 } }

pub fn Work.of_machines(count: Int) -> Work { Work { units: count * units_per_machine } }

// For applying the step and getting these keys.
pub fn Work.of_step(applied: Step, after: Keys) -> Work {
  var bytes = 0
  for name, value in after { bytes += name.size + value.size }
  declared = applied.removals.size + applied.defaults.size
  Work { units: 1 + after.size + bytes / step_bytes_per_unit + declared }
}

// For something that's read or sent.
pub fn Work.of_json<T: Json>(value: T) -> Work {
  Work { units: json.encode(value).size / json_bytes_per_unit }
}

// Saving a config takes longer than reading it, since the database compresses it and sends it back.
pub fn Work.of_saving(keys: Keys) -> Work {
  Work { units: json.encode(keys).size / saved_bytes_per_unit }
}

pub fn Work.plus(self, more: Work) -> Work { Work { units: @units + more.units } }

// This takes several seconds, and a boot may have to wait that long for the request's locks. The
// time varies with the configs, the steps and the hardware.
const max_units = 50_000_000

const units_between_pauses = 500_000

// More machines than this are too much work, whatever they hold.
pub const max_machines = max_units / units_per_machine

// All that a request has done so far. Only one that goes through many machines keeps a tally.
pub type Tally { pub readonly units: Int = 0, paused_at: Int = 0 }

pub fn Tally.new() -> Tally { Tally {} }

pub fn Tally.add(edit self, work: Work) { @units += work.units }

// Call this between machines. It fails with 409 once the request has done too much, and until then
// pauses every so often.
pub fn Tally.check_and_pause(edit self, edit tx: Tx) {
  if @units > max_units {
    fail error.conflict("That's too much work for one request.", code: "too_large")
  }

  // A statement lets this core's other requests run, and Postgres ends a transaction that's idle.
  if @units - @paused_at >= units_between_pauses {
    _ = tx.one<Bool>("select true")
    @paused_at = @units
  }
}
