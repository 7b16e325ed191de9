// The routes by which admins read, add and edit the steps.
import error
import json { Json }
import sql { Row }
import server/db { Db, Page, Tx }
import server/http { Created }
import server/owned
import server/row
import server/verbs { Verbs }
import ./access { Admin }
import ./last_boots
import ./locks
import ./nul
import ./queues { Queue }
import ./schema { StoredStep }
import ./step { Step }
import ./upgrade { Version }

pub fn add_routes(edit router: http.Router<Text>) {
  router.read("GET /steps", list_steps)
  router.write("POST /steps", add_in_turn)
  router.query("GET /steps/:version", find_step)
  router.with(schema.many_upgrades, group => group.write("PUT /steps/:version", replace_in_turn))
}

data ShownStep is Row {
  version: Version,
  revision: Int,
  is_frozen_now: Bool,
  step: json.AsText<Step>,
}

ShownStep is Json { is_frozen_now as "is_frozen" }

// While a machine that was saved through a step exists, every other has to go through the same one.
// That's worked out from the machines, so that no save or deletion has to write a step. The column
// `is_frozen` only marks the steps that an older build froze for good.
fn shown_steps(admin: Admin) -> sql.Rows<ShownStep> {
  """
    select version, revision, step, is_frozen or coalesce(version <@ (
      select range_agg(int8range(saved_from, machine.version, '(]'))
      from {access.machines_for_admin(admin)} where saved_from is not null
    ), false) as is_frozen_now
    from {access.steps()}
    """
}

// A step that's just been written can't be frozen. It's new, or else it was found not to be, and no
// machine is saved while its writer has the steps.
fn just_written(take written: StoredStep) -> ShownStep {
  ShownStep {
    version: written.version,
    revision: written.revision,
    is_frozen_now: false,
    step: written.step,
  }
}

fn list_steps(admin: Admin, paging: owned.Wanted<100>) -> Page<ShownStep> {
  db.page<ShownStep>(shown_steps(admin), "version", paging.page())
}

fn find_step(admin: Admin, edit tx: Tx, version: Version) -> ShownStep {
  error.found(tx.one<ShownStep>("select * from {shown_steps(admin)} where version = {version}"))
}

data NewStep is Json { version: Version, step: Step }

fn add_in_turn(admin: Admin, new: NewStep) -> Created<ShownStep> {
  Queue.steps.run(() => db.transaction(tx => add_step(admin, edit tx, new)))
}

fn add_step(admin: Admin, edit tx: Tx, new: NewStep) -> Created<ShownStep> {
  nul.refuse_in_step("step", new.step)
  locks.take_steps(edit tx)
  next = schema.latest_version(edit tx) + 1
  if new.version != next {
    fail error.conflict("The next version is {next}.", code: "not_next_version")
  }

  added = row.required(tx.execute_one<StoredStep>("""
    insert into {access.steps_for_admin(admin)} (version, step)
    values ({new.version}, {json.AsText(new.step)}) returning *
    """))
  check_quota(edit tx)
  Created(just_written(added))
}

data StepEdit is Json { revision: Int, step: Step }

// An ordinary transaction can't pause for the boots that are waiting.
fn replace_in_turn(admin: Admin, version: Version, edited: StepEdit) -> ShownStep {
  Queue.steps.run(
    () => db.transaction_no_retry(tx => replace_step(admin, edit tx, version, edited))
  )
}

fn replace_step(admin: Admin, edit tx: Tx, version: Version, edited: StepEdit) -> ShownStep {
  // Only a step that isn't frozen is replaced, and only at the revision that the admin last read.
  claim before Db.write {
    any find_step(_, _, asked) returned stored {
      asked == version and not stored.is_frozen_now and stored.revision == edited.revision
    }
  }

  claim before find_step { locks.lock_steps returned _ }

  // The fleet is checked against the step as it's written.
  claim before Db.write { last_boots.check_step never called }
  claim if succeeds {
    any last_boots.check_step(_, _, asked) returned _ { asked == version }
  }

  nul.refuse_in_step("step", edited.step)
  locks.take_steps_after_boots(admin, edit tx)
  stored = find_step(admin, edit tx, version)
  if stored.is_frozen_now {
    fail error.conflict("A saved upgrade has used this step. Add a new one.", code: "step_frozen")
  }

  if edited.revision != stored.revision {
    fail error.conflict("The step has changed since you read it.", code: "stale_revision")
  }

  replaced = row.required(tx.execute_one<StoredStep>("""
    update {access.steps_for_admin(admin)}
    set step = {json.AsText(edited.step)}, revision = revision + 1
    where version = {version} returning *
    """))
  check_quota(edit tx)
  last_boots.check_step(admin, edit tx, version)
  just_written(replaced)
}

// One upgrade may read every step, so together they have to fit in a request's memory and time.
const max_schema_bytes = 4 << 20

// Call this after writing a step. Its failure rolls that write back.
fn check_quota(edit tx: Tx) {
  used = row.required(tx.one<Int?>("select sum(octet_length(step::text)) from {access.steps()}"))
  if (used else 0) > max_schema_bytes {
    fail error.conflict("The steps would take over {max_schema_bytes} bytes.", code: "schema_full")
  }
}
