// An admin previews a machine's upgrade as a diff, and then saves the upgrade that they saw.
import error
import json { Json }
import server/db { Tx }
import server/http
import server/verbs { Verbs }
import ./access { Admin }
import ./diff
import ./machines { Machine }
import ./schema { Upgraded }
import ./upgrade { Version }

pub fn add_routes(edit router: http.Router<Text>) {
  router.with(schema.long_upgrades, group => {
    group.query("GET /machines/:id/upgrade", preview)
    group.change("POST /machines/:id/upgrade", save)
  })
}

// Names all that an upgrade's result depends on, so two upgrades with one id have one diff.
fn preview_id(machine: Machine, upgraded: Upgraded) -> Text {
  "{machine.id}-{machine.revision}-{upgraded.config.version}-{upgraded.step_revisions}"
}

data Target is http.Query { version: Version }
data Preview is Json { preview_id: Text, from: Version, to: Version, changes: List<diff.Change> }

fn preview(admin: Admin, edit tx: Tx, id: Int, target: Target) -> Preview {
  machine = machines.find(admin, edit tx, id)
  upgraded = schema.upgraded(edit tx, machine.config(), target.version)
  Preview {
    preview_id: preview_id(machine, upgraded),
    from: machine.version,
    to: upgraded.config.version,
    changes: diff.between(machine.keys.value, upgraded.config.keys),
  }
}

data Approval is Json { version: Version, preview_id: Text }

fn save(admin: Admin, edit tx: Tx, id: Int, approval: Approval) -> Machine {
  machine = machines.find(admin, edit tx, id)

  // There's nothing to save or to approve, as when a save is sent again after a lost reply.
  if approval.version == machine.version { return machine }

  upgraded = schema.upgraded(edit tx, machine.config(), approval.version)
  if approval.preview_id != preview_id(machine, upgraded) {
    fail error.conflict("That isn't the current preview of this upgrade.", code: "stale_preview")
  }

  schema.freeze_steps(admin, edit tx, machine.version, approval.version)
  machines.save_config(admin, edit tx, machine, upgraded.config)
}
