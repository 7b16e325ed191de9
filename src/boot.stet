// A machine fetches its config, at the version that its firmware understands.
import error
import server/db
import server/http
import server/verbs { Verbs }
import ./access
import ./machines { Machine }
import ./schema
import ./upgrade { Config, Version }

pub fn add_routes(edit router: http.Router<Text>) {
  router.with(access.machines_only, for_machines => {
    for_machines.with(schema.long_upgrades, group => group.read("GET /boot", fetch_config))
  })
}

data Wanted is http.Query { version: Version }

// The upgrade isn't saved, so the machine can still boot its older firmware.
fn fetch_config(caller: http.SignedIn<Text>, wanted: Wanted) -> Config {
  own = access.own_machine(caller)
  db.snapshot(tx => {
    machine = error.found(tx.one<Machine>("select * from {own}"))
    schema.upgraded(edit tx, machine.config(), wanted.version).config
  })
}
