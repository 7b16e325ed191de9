// A machine fetches its config, at the version that its firmware understands.
import error
import server/db { Tx }
import server/http
import server/verbs { Verbs }
import ./access
import ./machines { Machine }
import ./schema
import ./upgrade { Config, Version }

pub fn add_routes(edit router: http.Router<Text>) {
  router.with(access.machines_only, for_machines => {
    for_machines.with(schema.long_upgrades, group => group.read("GET /boot", fetch_config))
  })
}

data Wanted is http.Query { version: Version }

// The upgrade isn't saved, so the machine can still boot its older firmware.
fn fetch_config(caller: http.SignedIn<Text>, wanted: Wanted) -> Config {
  // What's sent is the stored config, upgraded by the stored steps to the version that's asked for.
  claim if succeeds {
    any Tx.one<Machine> returned some(machine) {
      any schema.upgraded returned upgraded {
        schema.stored_steps_give(machine.config(), wanted.version, upgraded)
          and identical(result, upgraded.config)
      }
    }
  }

  // Nothing refuses it but the check of its key and the snapshot, whose own claim is below.
  claim if fails { access.own_machine failed _ or db.snapshot failed _ }

  own = access.own_machine(caller)
  db.snapshot(tx => {
    // A machine that exists is only refused if its steps refuse the upgrade, or the database fails.
    claim if fails {
      Tx.one<Machine> failed _
        or Tx.one<Machine> returned none
        or any Tx.one<Machine> returned some(machine) {
          schema.stored_steps_fail(machine.config(), wanted.version)
        }
    }

    machine = error.found(tx.one<Machine>("select * from {own}"))
    schema.upgraded(edit tx, machine.config(), wanted.version).config
  })
}
