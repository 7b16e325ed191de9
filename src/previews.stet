// An admin previews a machine's upgrade as a diff, and then saves the upgrade that they saw.
import error
import json { Json }
import server/db { Tx }
import server/http
import server/verbs { Verbs }
import ./access { Admin }
import ./diff
import ./locks
import ./machines { Machine }
import ./queues { Queue }
import ./schema { StoredSteps, Upgraded }
import ./upgrade { Config, Version }
import ./work { Tally }

pub fn add_routes(edit router: http.Router<Text>) {
  router.with(schema.long_upgrades, group => {
    group.query("GET /machines/:id/upgrade", preview)
    group.with(queues.patient, saves => saves.write("POST /machines/:id/upgrade", save_in_turn))
  })
}

// Names all that an upgrade's result depends on, so two upgrades with one id have one diff.
fn preview_id(machine: Machine, upgraded: Upgraded) -> Text {
  // Each of the four can be read back from it, so it changes if any of them does.
  claim if machine.id >= 0 and machine.revision >= 0 and upgraded.step_revisions >= 0 {
    result.bytes.parts('-').map(part => parsed_int(part)) == [
      some(machine.id),
      some(machine.revision),
      some(upgraded.config.version),
      some(upgraded.step_revisions),
    ]
  }

  "{machine.id}-{machine.revision}-{upgraded.config.version}-{upgraded.step_revisions}"
}

// Whether the stored steps take the machine's config to `after`, in the upgrade that has this id.
spec fn is_upgrade(machine: Machine, target: Version, id: Str, after: Config) -> Bool {
  any StoredSteps.upgraded returned upgraded {
    schema.stored_steps_give(machine.config(), target, upgraded)
      and identical(after, upgraded.config)
      and id == preview_id(machine, upgraded)
  }
}

pub data Target is http.Query { version: Version }

pub data Preview is Json {
  preview_id: Text,
  from: Version,
  to: Version,
  changes: List<diff.Change>,
}

// Whether it shows the machine's upgrade by these steps, as a diff and with that upgrade's id.
pub spec fn shows(shown: Preview, steps: StoredSteps, machine: Machine, target: Version) -> Bool {
  any StoredSteps.upgraded returned upgraded {
    steps.give(machine.config(), target, upgraded)
      and shown.preview_id == preview_id(machine, upgraded)
      and shown.from == machine.version
      and shown.to == target
      and shown.changes == diff.between(machine.keys.value, upgraded.config.keys)
  }
}

// Fails with 409 if the upgrade is refused.
pub fn of(steps: StoredSteps, machine: Machine, target: Version, edit tally: Tally) -> Preview {
  claim if succeeds { shows(result, steps, machine, target) }
  claim fails == steps.refuse(machine.config(), target)

  upgraded = steps.upgraded(machine.config(), target, edit tally)
  Preview {
    preview_id: preview_id(machine, upgraded),
    from: machine.version,
    to: upgraded.config.version,
    changes: diff.between(machine.keys.value, upgraded.config.keys),
  }
}

fn preview(admin: Admin, edit tx: Tx, id: Int, target: Target) -> Preview {
  // It shows the diff from the stored config to its upgrade by the stored steps, and that one's id.
  claim if succeeds {
    any machines.find(_, _, asked) returned machine {
      asked == id
        and any StoredSteps.upgraded returned upgraded {
          is_upgrade(machine, target.version, result.preview_id, upgraded.config)
            and result.from == machine.version
            and result.to == target.version
            and result.changes == diff.between(machine.keys.value, upgraded.config.keys)
        }
    }
  }

  // It's only refused if the machine can't be found, or its upgrade can't be done.
  claim if fails {
    machines.find failed _ or any machines.find returned machine {
      schema.stored_steps_fail(machine.config(), target.version)
    }
  }

  machine = machines.find(admin, edit tx, id)
  steps = schema.read_steps(edit tx, machine.version, target.version)
  var tally = Tally()
  of(steps, machine, target.version, edit tally)
}

pub data Approval is Json { version: Version, preview_id: Text }

fn save_in_turn(admin: Admin, id: Int, approval: Approval) -> Machine {
  Queue.configs.run(() => db.transaction(tx => save(admin, edit tx, id, approval)))
}

fn save(admin: Admin, edit tx: Tx, id: Int, approval: Approval) -> Machine {
  // What's stored is that machine's upgrade by the stored steps, and has the id that was approved.
  claim before machines.save_config(_, _, _, machine, config, _) {
    machines.was_found(id, machine)
      and is_upgrade(machine, approval.version, approval.preview_id, config)
  }

  // A success means that it was stored, unless the config was at that version already.
  claim if succeeds {
    (any machines.save_config returned saved { identical(result, saved) })
      or (machines.was_found(id, result) and result.version == approval.version)
  }

  claim if any machines.lock returned machine { machine.version == approval.version } {
    machines.save_config never called and succeeds
  }

  // An upgrade that can be done, and has the approved id, only fails in `save_config`.
  claim if fails {
    locks.hold_steps failed _
      or machines.lock failed _
      or machines.save_config failed _
      or any machines.lock returned machine {
        schema.stored_steps_fail(machine.config(), approval.version)
          or any StoredSteps.upgraded returned upgraded {
            approval.preview_id != preview_id(machine, upgraded)
          }
      }
  }

  claim before schema.read_steps { locks.hold_steps returned _ }

  locks.hold_steps(edit tx)
  machine = machines.lock(admin, edit tx, id)

  // There's nothing to save or to approve, as when a save is sent again after a lost reply.
  if approval.version == machine.version { return machine }

  steps = machine.read_steps(edit tx, approval.version)
  var tally = Tally()
  save_upgrade(admin, edit tx, steps, machine, approval, edit tally)
}

// For a machine that's locked, and isn't at that version. `steps` has to reach its last boot too.
pub fn save_upgrade(
  admin: Admin,
  edit tx: Tx,
  steps: StoredSteps,
  machine: Machine,
  approval: Approval,
  edit tally: Tally,
) -> Machine {
  proved require machine.version != approval.version

  // What's stored is the machine's upgrade by these steps, and has the id that was approved.
  claim before machines.save_config(_, _, used, replaced, config, _) {
    identical(used, steps)
      and identical(replaced, machine)
      and any StoredSteps.upgraded returned upgraded {
        steps.give(machine.config(), approval.version, upgraded)
          and identical(config, upgraded.config)
          and approval.preview_id == preview_id(machine, upgraded)
      }
  }

  claim if succeeds {
    any machines.save_config returned saved { identical(result, saved) }
  }

  upgraded = steps.upgraded(machine.config(), approval.version, edit tally)
  if approval.preview_id != preview_id(machine, upgraded) {
    fail error.conflict("That isn't the current preview of this upgrade.", code: "stale_preview")
  }

  machines.save_config(admin, edit tx, steps, machine, upgraded.config, edit tally)
}
