// A machine fetches its config, at the version that its firmware understands. Most boots only read
// (`boot_as_before`). One that may change or settle `booted` goes on to `boot_in_order`.
import error
import server/db { Db, Tx }
import server/http
import server/verbs { Verbs }
import ./access { OwnMachine }
import ./boot_order
import ./locks
import ./machines { Machine }
import ./queues { Queue }
import ./schema
import ./upgrade { Config, Version }

pub fn add_routes(edit router: http.Router<Text>) {
  router.with(access.machines_only, for_machines => {
    for_machines.with(schema.long_upgrades, group => group.read("GET /boot", fetch_config))
  })
}

// Whether this is the config that was read, upgraded by the stored steps to that version.
spec fn is_own_upgrade(sent: Config, version: Version) -> Bool {
  any Tx.one<Machine> returned some(machine) {
    schema.stored_steps_give(machine.config(), version, sent)
  }
}

// Whether the machine couldn't be read, or its steps refuse the upgrade.
spec fn is_blocked(version: Version) -> Bool {
  Tx.one<Machine> failed _
    or any Tx.one<Machine> returned some(machine) {
      schema.stored_steps_fail(machine.config(), version)
    }
}

data Wanted is http.Query { version: Version }

// The upgrade isn't saved, so the machine can still boot its older firmware.
fn fetch_config(caller: http.SignedIn<Text>, request: http.Request, wanted: Wanted) -> Config {
  claim if succeeds { is_own_upgrade(result, wanted.version) }

  // The library answers a HEAD by this handler too, and sends no config.
  claim if request.method != "GET" { Db.write never called }

  // Nothing refuses it but the check of its key, its queue and its transactions.
  claim if fails {
    access.own_machine failed _ or db.snapshot failed _ or db.beside_the_request failed _
  }

  (own, version) = (access.own_machine(caller), wanted.version)
  if request.method != "GET" { return db.snapshot(tx => look_up(edit tx, own, version)) }

  // As a route that writes, this would lock the key and then the machine. A deletion locks them in
  // the other order, so a machine that kept booting could put off its own deletion for good.
  db.snapshot(tx => boot_as_before(edit tx, own, version))
    else db.beside_the_request(() => boot_in_order(own, version))
}

// The machine's config at that version. This records no boot.
fn look_up(edit tx: Tx, own: OwnMachine, version: Version) -> Config {
  claim if fails { Tx.one<Machine> returned none or is_blocked(version) }

  machine = error.found(tx.one<Machine>("select * from {own}"))
  config_at(edit tx, machine, version)
}

// Most boots are at the version that's recorded, with no earlier one to overrule. Those take no
// lock and write nothing. Returns none for any other.
fn boot_as_before(edit tx: Tx, own: OwnMachine, version: Version) -> Config? {
  claim if fails { is_blocked(version) }

  machine =
    try tx.one<Machine>("select * from {boot_order.if_settled(own)} where booted = {version}")
  config_at(edit tx, machine, version)
}

// Takes a number before it waits for anything, so that the last boot to be asked for decides.
fn boot_in_order(own: OwnMachine, version: Version) -> Config {
  arrival = db.transaction(tx => boot_order.arrive(edit tx, own, version))
  match arrival {
    :decided => db.snapshot(tx => look_up(edit tx, own, version))
    :undecided(number) =>
      Queue.boots.run(() => db.transaction(tx => boot_and_record(edit tx, own, version, number)))
  }
}

fn boot_and_record(edit tx: Tx, own: OwnMachine, version: Version, number: Int) -> Config {
  // A version is only recorded once the machine's config has been upgraded to it.
  claim before Db.write {
    any config_at returned config { is_own_upgrade(config, version) }
  }

  // It's recorded just if no later boot has been.
  claim before record {
    last boot_order.decide(_, _, asked) returned true and asked == number
  }

  claim if succeeds { record called or boot_order.decide returned false }

  // Neither the steps nor the config can change in between.
  claim before Tx.one<Machine> { locks.hold_steps returned _ }

  claim if fails {
    locks.hold_steps failed _
      or Tx.one<Machine> returned none
      or is_blocked(version)
      or boot_order.decide failed _
  }

  locks.hold_steps(edit tx)
  machine = error.found(tx.one<Machine>("select * from {own} for no key update"))
  config = config_at(edit tx, machine, version)
  if boot_order.decide(edit tx, own, number) { record(edit tx, own, machine.id, version) }
  config
}

fn record(edit tx: Tx, own: OwnMachine, id: Int, version: Version) {
  tx.must_change("update {own} set booted = {version} where id = {id}")
}

// Upgrades the machine's config by the stored steps. Fails with 409 if that's refused.
fn config_at(edit tx: Tx, machine: Machine, version: Version) -> Config {
  claim if succeeds { schema.stored_steps_give(machine.config(), version, result) }
  claim if fails { schema.stored_steps_fail(machine.config(), version) }

  steps = schema.read_steps(edit tx, machine.version, version)
  schema.config_or_fail(steps.attempt(machine.config(), version).outcome)
}
