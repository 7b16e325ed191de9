// No change may keep a machine from booting again at the version that it last booted.
import error
import server/db { Tx }
import server/row
import ./access { Admin }
import ./machines { Machine }
import ./refusals
import ./schema { StoredSteps }
import ./upgrade { Attempt, Config, Version, first_version, last_version }
import ./work { Tally, Work, max_machines }

// Whether the machine has never booted, or these steps take this config to its last boot's version.
pub spec fn still_boots(steps: StoredSteps, machine: Machine, config: Config) -> Bool {
  booted = machine.booted else return true
  not steps.refuse(config, booted)
}

// Fails with 409 if the machine's last boot would be refused, once it had this config and steps.
// Otherwise returns the work that it took to find out.
pub fn check(steps: StoredSteps, machine: Machine, config: Config) -> Work {
  claim succeeds == still_boots(steps, machine, config)

  booted = machine.booted else return Work.zero()
  Attempt { outcome, work } = steps.attempt(config, booted)
  _ = schema.config_or_fail(outcome) catch e {
    why = "would be refused at version {booted}, which it last booted, with {e.code}: {e.public_message()}"
    fail refusals.about_machine(error.conflict(code: "breaks_boot"), machine.id, why)
  }

  work
}

// Call this after writing the step, with the steps taken. It fails as `check` does for the
// lowest id that the step would break, which rolls the write back.
pub fn check_step(admin: Admin, edit tx: Tx, version: Version) {
  // The steps are read again here, as they now are.
  claim before check_batch(_, _, steps, _, _) {
    any schema.read_steps(_, from, to) returned stored {
      from == first_version and to == last_version and identical(stored, steps)
    }
  }

  claim if succeeds { check_batch never failed }

  ids = tx.all<Int>("""
    select id from {access.machines_for_admin(admin)}
    where version < {version} and booted >= {version} order by id limit {max_machines + 1}
    """)
  if ids.is_empty() { return }

  // This fails if the limit has left any out.
  var tally = Tally()
  tally.add(Work.of_machines(ids.size))
  tally.check_and_pause(edit tx)

  steps = schema.read_steps(edit tx, first_version, last_version)
  for group in ids.chunks(max_batch_size) {
    is_small = stored_bytes(admin, edit tx, group) <= max_batch_bytes
    for batch in group.chunks(if is_small { max_batch_size } else { 1 }) {
      check_batch(admin, edit tx, steps, batch, edit tally)
    }
  }
}

// A fleet is too many machines for a statement each, but one config can be 12 MB of JSON.
const max_batch_size = 100
const max_batch_bytes = 4 << 20

fn stored_bytes(admin: Admin, edit tx: Tx, ids: [Int]) -> Int {
  row.required(tx.one<Int>("""
    select coalesce(sum(octet_length(keys::text)), 0) from {access.machines_for_admin(admin)}
    where id = any({ids})
    """))
}

fn check_batch(admin: Admin, edit tx: Tx, steps: StoredSteps, ids: [Int], edit tally: Tally) {
  claim if succeeds {
    any Tx.all<Machine> returned batch {
      every machine in batch { still_boots(steps, machine, machine.config()) }
    }
  }

  batch = tx.all<Machine>(
    "select * from {access.machines_for_admin(admin)} where id = any({ids}) order by id"
  )
  for at, machine in batch {
    invariant every done in batch[..at] { still_boots(steps, done, done.config()) }

    tally.add(check(steps, machine, machine.config()))
    tally.add(Work.of_json(machine.keys.value))
    tally.check_and_pause(edit tx)
  }
}
