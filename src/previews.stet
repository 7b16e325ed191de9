// An admin previews a machine's upgrade as a diff, and then saves the upgrade that they saw.
import error
import json { Json }
import server/db { Tx }
import server/http
import server/verbs { Verbs }
import ./access { Admin }
import ./diff
import ./locks
import ./machines { Machine }
import ./queues { Queue }
import ./schema { StoredSteps }
import ./upgrade { Attempt, Config, Version }
import ./work { Work }

pub fn add_routes(edit router: http.Router<Text>) {
  router.with(schema.long_upgrades, group => {
    group.query("GET /machines/:id/upgrade", preview)
    group.with(queues.patient, saves => saves.write("POST /machines/:id/upgrade", save_in_turn))
  })
}

// Names all that an upgrade's result depends on, so two upgrades with one id have one diff.
fn preview_id(steps: StoredSteps, machine: Machine, target: Version) -> Text {
  // Each of the four can be read back from it, so it changes if any of them does.
  spec step_revisions = steps.revisions_between(machine.version, target)
  claim if machine.id >= 0 and machine.revision >= 0 and step_revisions >= 0 {
    result.bytes.parts('-').map(part => parsed_int(part))
      == [some(machine.id), some(machine.revision), some(target), some(step_revisions)]
  }

  "{machine.id}-{machine.revision}-{target}-{steps.revisions_between(machine.version, target)}"
}

// ## Previewing

pub data Target is http.Query { version: Version }

pub data Preview is Json {
  preview_id: Text,
  from: Version,
  to: Version,
  changes: List<diff.Change>,
}

// Whether it shows the machine's upgrade by these steps, as a diff and with that upgrade's id.
pub spec fn shows(shown: Preview, steps: StoredSteps, machine: Machine, target: Version) -> Bool {
  steps.attempt(machine.config(), target).outcome is :upgraded(after)
    and shown.preview_id == preview_id(steps, machine, target)
    and shown.from == machine.version
    and shown.to == target
    and shown.changes == diff.between(machine.keys.value, after.keys)
}

// `after` is the machine's config as these steps have upgraded it.
pub fn of(steps: StoredSteps, machine: Machine, after: Config) -> Preview {
  claim if steps.give(machine.config(), after.version, after) {
    shows(result, steps, machine, after.version)
  }

  Preview {
    preview_id: preview_id(steps, machine, after.version),
    from: machine.version,
    to: after.version,
    changes: diff.between(machine.keys.value, after.keys),
  }
}

fn preview(admin: Admin, edit tx: Tx, id: Int, target: Target) -> Preview {
  // It shows that machine's upgrade by the stored steps.
  claim if succeeds {
    any machines.find(_, _, asked) returned machine {
      asked == id and any schema.read_steps returned steps {
        schema.were_read(steps, machine.version, target.version)
          and shows(result, steps, machine, target.version)
      }
    }
  }

  // It's only refused if the machine can't be found, or its upgrade can't be done.
  claim if fails {
    machines.find failed _ or any machines.find returned machine {
      schema.stored_steps_fail(machine.config(), target.version)
    }
  }

  machine = machines.find(admin, edit tx, id)
  steps = schema.read_steps(edit tx, machine.version, target.version)
  after = schema.config_or_fail(steps.attempt(machine.config(), target.version).outcome)
  of(steps, machine, after)
}

// ## Saving

pub data Approval is Json { version: Version, preview_id: Text }

fn save_in_turn(admin: Admin, id: Int, approval: Approval) -> Machine {
  Queue.configs.run(() => db.transaction(tx => save(admin, edit tx, id, approval)))
}

fn save(admin: Admin, edit tx: Tx, id: Int, approval: Approval) -> Machine {
  // It passes on the request and the answer, so `save_one`'s claims hold of the route.
  claim before save_one(_, _, asked, approved, all_steps) {
    locks.hold_steps returned _ and asked == id and approved == approval and all_steps is none
  }

  claim if succeeds {
    any save_one returned saved { identical(result, saved.machine) }
  } else {
    locks.hold_steps failed _ or save_one failed _
  }

  locks.hold_steps(edit tx)
  save_one(admin, edit tx, id, approval, all_steps: none).machine
}

// `replaced` is the machine as it was, or none if it was left alone. `work` is for the steps that
// its config was taken through.
pub data Save { machine: Machine, replaced: Machine?, work: Work }

// Saves a machine's upgrade, for its own route or for a rollout. Call it with the steps held. A
// rollout reads `all_steps` once for its whole list. Without them, this reads the few that it
// needs.
pub fn save_one(
  admin: Admin,
  edit tx: Tx,
  id: Int,
  approval: Approval,
  all_steps: read StoredSteps?,
) -> Save {
  // What's stored is that machine's upgrade by those steps, and has the id that was approved.
  claim before machines.save_config(_, _, steps, machine, config) {
    machines.was_found(id, machine)
      and are_steps_for(machine, approval.version, steps, all_steps)
      and steps.give(machine.config(), approval.version, config)
      and approval.preview_id == preview_id(steps, machine, approval.version)
  }

  // A success means that it was stored, unless the config was at that version already.
  claim if succeeds {
    (any machines.save_config returned saved { identical(result.machine, saved.machine) })
      or (machines.was_found(id, result.machine) and result.machine.version == approval.version)
  }

  claim if any machines.lock returned machine { machine.version == approval.version } {
    machines.save_config never called and succeeds
  }

  // An upgrade that can be done, and has the approved id, only fails in `save_config`.
  claim if fails {
    machines.lock failed _
      or schema.read_steps failed _
      or machines.save_config failed _
      or any approved_upgrade(steps, machine, approved) failed _ {
        machines.was_found(id, machine)
          and are_steps_for(machine, approval.version, steps, all_steps)
          and approved == approval
      }
  }

  machine = machines.lock(admin, edit tx, id)

  // There's nothing to save or to approve, as when a save is sent again after a lost reply.
  if approval.version == machine.version {
    return Save { machine, replaced: none, work: Work.zero() }
  }

  steps = all_steps else machine.read_steps(edit tx, approval.version)
  (config, work) = approved_upgrade(steps, machine, approval)
  saved = machines.save_config(admin, edit tx, steps, machine, config)
  Save { machine: saved.machine, replaced: machine, work: work.plus(saved.work) }
}

// Whether these are the steps that were passed in, or else the stored ones on the machine's way.
spec fn are_steps_for(
  machine: Machine,
  target: Version,
  steps: StoredSteps,
  all_steps: read StoredSteps?,
) -> Bool {
  if all_steps is some(given) {
    identical(steps, given)
  } else {
    schema.were_read(steps, machine.version, target)
  }
}

// Fails with 409 if the upgrade is refused, or isn't the one that was approved.
fn approved_upgrade(steps: StoredSteps, machine: Machine, approval: Approval) -> (Config, Work) {
  claim fails
    == (steps.refuse(machine.config(), approval.version)
      or approval.preview_id != preview_id(steps, machine, approval.version))

  Attempt { outcome, work } = steps.attempt(machine.config(), approval.version)
  config = schema.config_or_fail(outcome)
  if approval.preview_id != preview_id(steps, machine, approval.version) {
    fail error.conflict("That isn't the current preview of this upgrade.", code: "stale_preview")
  }

  (config, work)
}
