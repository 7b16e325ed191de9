// The schema's stored steps: upgrading by them, and the routes by which admins write them.
import error
import json { Json }
import sql { Row }
import server/db { Db, Page, Tx }
import server/http { Created }
import server/owned
import server/row
import server/verbs { Verbs }
import ./access { Admin }
import ./last_boots
import ./locks
import ./nul
import ./queues { Queue }
import ./step { Step, max_keys }
import ./upgrade { Config, Refusal, Version, first_version }
import ./work { Work }

pub fn add_routes(edit router: http.Router<Text>) {
  router.read("GET /steps", list_steps)
  router.write("POST /steps", add_in_turn)
  router.query("GET /steps/:version", find_step)
  router.with(many_upgrades, group => group.write("PUT /steps/:version", replace_in_turn))
}

// `version` is the one that the step leads to, and `revision` goes up at each edit.
data StoredStep is Row { version: Version, revision: Int, step: json.AsText<Step> }

fn latest_version(edit tx: Tx) -> Version {
  row.required(tx.one<Version?>("select max(version) from {access.steps()}")) else first_version
}

// ## Upgrading

// For a route that upgrades. The largest config takes half a second to go through every version.
pub const long_upgrades = http.Options { cpu: 5s }

// For a route that upgrades many machines. work.stet stops it well before this does.
pub const many_upgrades = http.Options { cpu: 30s }

pub fn check_version_exists(edit tx: Tx, version: Version) {
  if version > latest_version(edit tx) { fail error_for(:no_step(version)) }
}

// The steps that lead from one version to another, as they were read. They can upgrade any number
// of configs. Each step's version and revision are in `revisions`.
pub type Steps { declared: upgrade.Steps, revisions: List<(Version, Int)> }

pub fn read_steps(edit tx: Tx, from: Version, to: Version) -> Steps {
  claim if succeeds {
    any Tx.all<StoredStep> returned rows {
      identical(result.declared, by_version(rows))
        and result.revisions == rows.map(stored => (stored.version, stored.revision))
    }
  }

  rows =
    tx.all<StoredStep>("select * from {access.steps()} where version > {from} and version <= {to}")
  revisions = rows.map(stored => (stored.version, stored.revision))
  Steps { declared: by_version(rows), revisions }
}

fn by_version(take rows: List<StoredStep>) -> upgrade.Steps {
  // `read_steps` and its claim both call this, so it needs claims of its own.
  claim every stored in rows { result.has(stored.version) }
  claim every version, declared in result {
    any stored in rows {
      stored.version == version and identical(stored.step.value, declared)
    }
  }

  var steps = upgrade.Steps()
  for StoredStep { version, step: declared, .. } in take rows { steps[version] = declared.value }
  steps
}

// `step_revisions` is the total over the steps that were used. A revision only goes up, so it
// changes whenever one of them is edited.
pub data Upgraded { config: Config, step_revisions: Int }

spec fn total_revisions(rows: [StoredStep]) -> Int { rows.sum(stored => stored.revision) }

// Why a total is enough: if it's the same at two moments, then no step was edited in between.
pub proof fn any_edit_changes_the_total(seen: [StoredStep], now: [StoredStep]) {
  // A revision never falls, and goes up whenever its step is edited. The database checks that.
  require seen.size == now.size,
    every at in 0..seen.size {
      now[at].revision > seen[at].revision
        or (now[at].revision == seen[at].revision and identical(now[at].step, seen[at].step))
    }

  claim total_revisions(now) >= total_revisions(seen)
  claim if total_revisions(now) == total_revisions(seen) {
    every at in 0..seen.size { identical(now[at].step, seen[at].step) }
  }

  if seen.size > 0 {
    any_edit_changes_the_total(seen[..seen.size - 1], now[..seen.size - 1])
  }
}

// Whether these steps give this upgrade of the config.
pub spec fn Steps.give(self, config: Config, target: Version, given: Upgraded) -> Bool {
  identical(upgrade.upgrade(@declared, config, target), :upgraded(given.config))
    and given.step_revisions == @revisions.sum(((version, revision)) => {
      if config.version < version <= target { revision } else { 0 }
    })
}

pub spec fn Steps.refuse(self, config: Config, target: Version) -> Bool {
  upgrade.upgrade(@declared, config, target) is :refused(_)
}

// Saves nothing, and fails with 409 if the upgrade is refused.
pub fn Steps.upgraded(self, config: Config, target: Version, edit work: Work) -> Upgraded {
  claim if succeeds { @give(config, target, result) }
  claim fails == @refuse(config, target)

  step_revisions = @revisions.sum(((version, revision)) => {
    if config.version < version <= target { revision } else { 0 }
  })

  var cost = 0
  outcome = upgrade.upgrade_and_count(@declared, config, target, edit cost)
  work.add(cost)
  match take outcome {
    :upgraded(after) => Upgraded { config: after, step_revisions }
    :refused(refusal) => fail error_for(refusal)
  }
}

// Whether the steps from the config's version to the target were read, and give this upgrade.
pub spec fn stored_steps_give(config: Config, target: Version, given: Upgraded) -> Bool {
  any read_steps(_, from, to) returned steps {
    from <= config.version and target <= to and steps.give(config, target, given)
  }
}

// Whether those steps were read and refuse the upgrade, or couldn't be read.
pub spec fn stored_steps_fail(config: Config, target: Version) -> Bool {
  read_steps failed _ or any read_steps(_, from, to) returned steps {
    from <= config.version and target <= to and steps.refuse(config, target)
  }
}

// Like `Steps.upgraded`, by the steps that are stored.
pub fn upgraded(edit tx: Tx, config: Config, target: Version) -> Upgraded {
  claim if succeeds { stored_steps_give(config, target, result) }
  claim if fails { stored_steps_fail(config, target) }

  var work = Work()
  read_steps(edit tx, config.version, target).upgraded(config, target, edit work)
}

pub fn error_for(refusal: Refusal) -> error.Error {
  match refusal {
    :downgrade => error.conflict("The stored config is newer than that.", code: "downgrade")
    :no_step(version) =>
      error.conflict("No step leads to version {version}.", code: "unknown_version")
    :conflict(version, :collision(name)) => error.with_field(
      error.conflict("would get two values in version {version}", code: "collision"),
      "keys.{name}",
    )
    :conflict(version, :bad_split(name)) => error.with_field(
      error.conflict("has the wrong number of pieces for version {version}", code: "bad_split"),
      "keys.{name}",
    )
    :conflict(version, :too_many_keys) =>
      error.conflict("Version {version} would have over {max_keys} keys.", code: "too_many_keys")
  }
}

// ## Routes

data ShownStep is Json, Row {
  version: Version,
  revision: Int,
  is_frozen: Bool,
  step: json.AsText<Step>,
}

// While a machine that was saved through a step exists, every other has to go through the same one.
// That's worked out from the machines, so that no save or deletion has to write a step.
fn shown_steps(admin: Admin) -> sql.Rows<ShownStep> {
  """
    select version, revision, step, is_frozen or coalesce(version <@ (
      select range_agg(int8range(saved_from, machine.version, '(]'))
      from {access.machines_for_admin(admin)} where saved_from is not null
    ), false) as is_frozen
    from {access.steps()}
    """
}

fn list_steps(admin: Admin, paging: owned.Wanted<100>) -> Page<ShownStep> {
  db.page<ShownStep>(shown_steps(admin), "version", paging.page())
}

fn find_step(admin: Admin, edit tx: Tx, version: Version) -> ShownStep {
  error.found(tx.one<ShownStep>("select * from {shown_steps(admin)} where version = {version}"))
}

data NewStep is Json { version: Version, step: Step }

fn add_in_turn(admin: Admin, new: NewStep) -> Created<ShownStep> {
  Queue.steps.run(() => db.transaction(tx => add_step(admin, edit tx, new)))
}

fn add_step(admin: Admin, edit tx: Tx, new: NewStep) -> Created<ShownStep> {
  nul.refuse_in_step("step", new.step)
  locks.take_steps(edit tx)
  next = latest_version(edit tx) + 1
  if new.version != next {
    fail error.conflict("The next version is {next}.", code: "not_next_version")
  }

  added = row.required(tx.execute_one<ShownStep>("""
    insert into {access.steps_for_admin(admin)} (version, step)
    values ({new.version}, {json.AsText(new.step)}) returning *
    """))
  check_quota(edit tx)
  Created(added)
}

data StepEdit is Json { revision: Int, step: Step }

// An ordinary transaction can't pause for the boots that are waiting.
fn replace_in_turn(admin: Admin, version: Version, edited: StepEdit) -> ShownStep {
  Queue.steps.run(
    () => db.transaction_no_retry(tx => replace_step(admin, edit tx, version, edited))
  )
}

fn replace_step(admin: Admin, edit tx: Tx, version: Version, edited: StepEdit) -> ShownStep {
  // Only a step that isn't frozen is replaced, and only at the revision that the admin last read.
  claim before Db.write {
    any find_step(_, _, asked) returned stored {
      asked == version and not stored.is_frozen and stored.revision == edited.revision
    }
  }

  claim before find_step { locks.lock_steps returned _ }

  // The fleet is checked against the step as it's written.
  claim before Db.write { last_boots.check_step never called }
  claim if succeeds {
    any last_boots.check_step(_, _, asked) returned _ { asked == version }
  }

  nul.refuse_in_step("step", edited.step)
  locks.take_steps_after_boots(admin, edit tx)
  stored = find_step(admin, edit tx, version)
  if stored.is_frozen {
    fail error.conflict("A saved upgrade has used this step. Add a new one.", code: "step_frozen")
  }

  if edited.revision != stored.revision {
    fail error.conflict("The step has changed since you read it.", code: "stale_revision")
  }

  replaced = row.required(tx.execute_one<ShownStep>("""
    update {access.steps_for_admin(admin)}
    set step = {json.AsText(edited.step)}, revision = revision + 1
    where version = {version} returning *
    """))
  check_quota(edit tx)
  last_boots.check_step(admin, edit tx, version)
  replaced
}

// One upgrade may read every step, so together they have to fit in a request's memory and time.
const max_schema_bytes = 4 << 20

// Call this after writing a step. Its failure rolls that write back.
fn check_quota(edit tx: Tx) {
  used = row.required(tx.one<Int?>("select sum(octet_length(step::text)) from {access.steps()}"))
  if (used else 0) > max_schema_bytes {
    fail error.conflict("The steps would take over {max_schema_bytes} bytes.", code: "schema_full")
  }
}
