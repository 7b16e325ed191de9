// An admin previews an upgrade of the whole fleet, and then saves it for many machines at once.
import error
import format { Flat }
import json { Json }
import sql { Row }
import server/db { Page, PageRequest, Tx }
import server/http
import server/owned
import server/verbs { Verbs }
import ./access { Admin }
import ./diff
import ./locks
import ./machines { Listed, Machine }
import ./previews { Approval, Save, Target }
import ./queues { Queue }
import ./refusals
import ./schema { StoredSteps }
import ./step { Name }
import ./upgrade { Attempt, Version, first_version, last_version }
import ./work { Tally, Work }

// The longest list fits, however its JSON is laid out.
const long_lists = http.Options { max_body: 1 << 20 }

pub fn add_routes(edit router: http.Router<Text>) {
  router.with(schema.many_upgrades, group => {
    group.query("GET /rollout", preview)
    group.with(long_lists, for_lists => {
      for_lists.with(queues.patient, saves => saves.write("POST /rollout", save_in_turn))
    })
  })
}

// ## Previewing

data Refused { code: Text, field: Text? }
data Planned { preview_id: Text, changes: List<diff.Change> }

type Status = refused(Refused) | ready(Planned) | waiting(Planned)
Status is Json { tag = :member("status") }

data Item { id: Int, name: Name, version: Version, booted: Version?, status: Flat<Status> }
Item is Json { writes_null = true }

fn status_of(steps: StoredSteps, machine: Machine, target: Version, edit tally: Tally) -> Status {
  // It's refused just if its own preview is. Otherwise it has that preview's id and changes.
  claim (result is :refused(_)) == steps.refuse(machine.config(), target)
  claim if result is :ready(planned) | :waiting(planned) {
    any previews.of returned own {
      previews.shows(own, steps, machine, target)
        and planned.preview_id == own.preview_id
        and planned.changes == own.changes
    }
  }

  claim if result is not :refused(_) {
    (result is :ready(_)) == (machine.booted is some(booted) and booted >= target)
  }

  Attempt { outcome, work } = steps.attempt(machine.config(), target)
  tally.add(work)
  after = schema.config_or_fail(outcome) catch e {
    field = error.field_of(e)
    return :refused(Refused { code: e.code, field: if field.is_empty() { none } else { field } })
  }

  own = previews.of(steps, machine, after)
  planned = Planned { preview_id: own.preview_id, changes: own.changes }
  if machine.booted is some(booted) and booted >= target {
    :ready(planned)
  } else {
    :waiting(planned)
  }
}

// A page ends once it has taken this much work, which keeps it to about 32 MB and one more machine.
const max_page_work = 4_000_000

data Found is Row { id: Int }

fn preview(admin: Admin, edit tx: Tx, target: Target, paging: owned.Wanted<1_000>) -> Page<Item> {
  schema.check_version_exists(edit tx, target.version)
  below = access.machines_for_admin(admin).where("version < {target.version}")
  wanted = paging.page()
  page = tx.page<Found>(below, "id", wanted)
  steps = schema.read_steps(edit tx, first_version, target.version)

  var items = List<Item>(), tally = Tally()
  for found in page.items {
    if tally.units > max_page_work {
      // Only the library can make a cursor, so ask it for a page that ends where this one does.
      shorter = tx.page<Found>(below, "id", PageRequest { after: wanted.after, limit: items.size })
      return Page { items, next: shorter.next }
    }

    machine = machines.find(admin, edit tx, found.id)
    status = Flat(status_of(steps, machine, target.version, edit tally))
    item = Item {
      id: machine.id,
      name: machine.name,
      version: machine.version,
      booted: machine.booted,
      status,
    }

    tally.add(Work.of_json(machine.keys.value))
    tally.add(Work.of_json(item))
    items.push(item)
  }

  Page { items, next: page.next }
}

// ## Saving

data Approved is Json { id: Int, preview_id: Text }

type AllApproved = List<Approved>
  where 1 <= it.size <= 1_000, "must have 1 to 1,000 machines",
    Set.of(it.map(approved => approved.id)).size == it.size, "can't have an id twice"

data Rollout is Json { version: Version, machines: AllApproved }
data Saved is Json { items: List<Listed> }

fn save_in_turn(admin: Admin, rollout: Rollout) -> Saved {
  Queue.rollouts.run(() => db.transaction(tx => save(admin, edit tx, rollout)))
}

// It's one transaction, so a refusal rolls back the machines that came before it.
fn save(admin: Admin, edit tx: Tx, rollout: Rollout) -> Saved {
  // Only a machine that's in the list is saved, and only with its own `preview_id`.
  claim before previews.save_one(_, _, id, approval, _) {
    approval.version == rollout.version and any approved in rollout.machines {
      id == approved.id and approval.preview_id == approved.preview_id
    }
  }

  // No refusal is passed over, and no machine is.
  claim if succeeds { previews.save_one never failed }

  claim if succeeds {
    every approved in rollout.machines {
      any previews.save_one(_, _, id, approval, _) returned _ {
        id == approved.id
          and approval.version == rollout.version
          and approval.preview_id == approved.preview_id
      }
    }
  }

  claim before schema.read_steps { locks.hold_steps returned _ }

  locks.hold_steps(edit tx)
  machines.lock_in_order(admin, edit tx, rollout.machines.map(approved => approved.id))
  steps = schema.read_steps(edit tx, first_version, last_version)

  var items = List<Listed>(), tally = Tally()
  for approved in rollout.machines {
    approval = Approval { version: rollout.version, preview_id: approved.preview_id }
    saved = previews.save_one(admin, edit tx, approved.id, approval, steps) catch e {
      if e.status is not 404 | 409 { fail e }
      fail refusals.naming_machine(e, approved.id)
    }

    items.push(saved.machine.listed())
    count(saved, edit tally)
    tally.check_and_pause(edit tx)
  }

  Saved { items }
}

fn count(saved: Save, edit tally: Tally) {
  tally.add(Work.of_machines(1))
  tally.add(saved.work)
  if saved.replaced is some(before) {
    tally.add(Work.of_json(before.keys.value))
    tally.add(Work.of_saving(saved.machine.keys.value))
  } else {
    tally.add(Work.of_json(saved.machine.keys.value))
  }
}
