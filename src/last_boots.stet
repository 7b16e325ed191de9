// No change may keep a machine from booting again at the version that it last booted.
import error
import ./machines { Machine }
import ./refusals
import ./schema { Steps }
import ./upgrade { Config }

// Whether the machine has never booted, or these steps take this config to its last boot's version.
pub spec fn still_boots(steps: Steps, machine: Machine, config: Config) -> Bool {
  booted = machine.booted else return true
  not steps.refuse(config, booted)
}

// Fails with 409 if the machine's last boot would be refused, once it had this config and steps.
pub fn check(steps: Steps, machine: Machine, config: Config) {
  claim succeeds == still_boots(steps, machine, config)

  booted = machine.booted else return
  _ = steps.upgraded(config, booted) catch e {
    why = "would be refused at version {booted}, which it last booted, with {e.code}: {e.public_message()}"
    fail refusals.about_machine(error.conflict(code: "breaks_boot"), machine.id, why)
  }
}
