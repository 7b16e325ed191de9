// Reading the schema's stored steps, and upgrading by them.
import error
import json
import sql { Row }
import server/db { Tx }
import server/http
import server/row
import ./step { Step, max_keys }
import ./upgrade { Attempt, Config, Outcome, Refusal, Steps, Version, first_version }
import ./access

// `version` is the one that the step leads to, and `revision` goes up at each edit.
pub data StoredStep is Row { version: Version, revision: Int, step: json.AsText<Step> }

pub fn latest_version(edit tx: Tx) -> Version {
  row.required(tx.one<Version?>("select max(version) from {access.steps()}")) else first_version
}

// For a route that upgrades. The largest config takes half a second to go through every version.
pub const long_upgrades = http.Options { cpu: 5s }

// For a route that upgrades many machines. work.stet stops it well before this does.
pub const many_upgrades = http.Options { cpu: 30s }

pub fn check_version_exists(edit tx: Tx, version: Version) {
  if version > latest_version(edit tx) { fail error_for(:no_step(version)) }
}

// ## Reading

// The steps that lead from one version to another, as they were read. They can upgrade any number
// of configs. Each step's version and revision are in `revisions`.
pub type StoredSteps { declared: Steps, revisions: List<(Version, Int)> }

pub fn read_steps(edit tx: Tx, from: Version, to: Version) -> StoredSteps {
  claim if succeeds {
    any Tx.all<StoredStep> returned rows {
      identical(result.declared, by_version(rows))
        and result.revisions == rows.map(stored => (stored.version, stored.revision))
    }
  }

  rows =
    tx.all<StoredStep>("select * from {access.steps()} where version > {from} and version <= {to}")
  revisions = rows.map(stored => (stored.version, stored.revision))
  StoredSteps { declared: by_version(rows), revisions }
}

fn by_version(take rows: List<StoredStep>) -> Steps {
  // `read_steps` and its claim both call this, so it needs claims of its own.
  claim every stored in rows { result.has(stored.version) }
  claim every version, declared in result {
    any stored in rows {
      stored.version == version and identical(stored.step.value, declared)
    }
  }

  var steps = Steps()
  for StoredStep { version, step: declared, .. } in take rows { steps[version] = declared.value }
  steps
}

// Whether these were read from the database, and have every stored step between the two versions.
pub spec fn were_read(steps: StoredSteps, from: Version, to: Version) -> Bool {
  any read_steps(_, low, high) returned stored {
    low <= from and to <= high and identical(stored, steps)
  }
}

// ## Upgrading

// Whether these steps upgrade the config to `after`, at the target version.
pub spec fn StoredSteps.give(self, config: Config, target: Version, after: Config) -> Bool {
  identical(upgrade.upgrade(@declared, config, target).outcome, :upgraded(after))
}

pub spec fn StoredSteps.refuse(self, config: Config, target: Version) -> Bool {
  upgrade.upgrade(@declared, config, target).outcome is :refused(_)
}

// Whether the steps from the config's version to the target were read, and give this upgrade.
pub spec fn stored_steps_give(config: Config, target: Version, after: Config) -> Bool {
  any read_steps(_, from, to) returned steps {
    from <= config.version and target <= to and steps.give(config, target, after)
  }
}

// Whether those steps were read and refuse the upgrade, or couldn't be read.
pub spec fn stored_steps_fail(config: Config, target: Version) -> Bool {
  read_steps failed _ or any read_steps(_, from, to) returned steps {
    from <= config.version and target <= to and steps.refuse(config, target)
  }
}

// Tries the upgrade by these steps, and saves nothing.
pub fn StoredSteps.attempt(self, config: Config, target: Version) -> Attempt {
  upgrade.upgrade(@declared, config, target)
}

// Fails with 409 if the upgrade was refused.
pub fn config_or_fail(take outcome: Outcome) -> Config {
  claim if succeeds { identical(outcome, :upgraded(result)) }
  claim fails == (outcome is :refused(_))

  match take outcome {
    :upgraded(after) => after
    :refused(refusal) => fail error_for(refusal)
  }
}

pub fn error_for(refusal: Refusal) -> error.Error {
  match refusal {
    :downgrade => error.conflict("The stored config is newer than that.", code: "downgrade")
    :no_step(version) =>
      error.conflict("No step leads to version {version}.", code: "unknown_version")
    :conflict(version, :collision(name)) => error.with_field(
      error.conflict("would get two values in version {version}", code: "collision"),
      "keys.{name}",
    )
    :conflict(version, :bad_split(name)) => error.with_field(
      error.conflict("has the wrong number of pieces for version {version}", code: "bad_split"),
      "keys.{name}",
    )
    :conflict(version, :too_many_keys) =>
      error.conflict("Version {version} would have over {max_keys} keys.", code: "too_many_keys")
  }
}

// ## Noticing an edit to a step

// The total of the revisions of the steps between two versions. A revision only goes up, so this
// changes whenever one of them is edited.
pub fn StoredSteps.revisions_between(self, from: Version, to: Version) -> Int {
  // `previews.preview_id` calls this for both code and claims, so it needs a claim of its own.
  claim result == @revisions.sum(((version, revision)) => {
    if from < version <= to { revision } else { 0 }
  })

  @revisions.sum(((version, revision)) => if from < version <= to { revision } else { 0 })
}

spec fn total_revisions(rows: [StoredStep]) -> Int { rows.sum(stored => stored.revision) }

// Why a total is enough: if it's the same at two moments, then no step was edited in between.
pub proof fn any_edit_changes_the_total(seen: [StoredStep], now: [StoredStep]) {
  // A revision never falls, and goes up whenever its step is edited. The database checks that.
  require seen.size == now.size,
    every at in 0..seen.size {
      now[at].revision > seen[at].revision
        or (now[at].revision == seen[at].revision and identical(now[at].step, seen[at].step))
    }

  claim total_revisions(now) >= total_revisions(seen)
  claim if total_revisions(now) == total_revisions(seen) {
    every at in 0..seen.size { identical(now[at].step, seen[at].step) }
  }

  if seen.size > 0 {
    any_edit_changes_the_total(seen[..seen.size - 1], now[..seen.size - 1])
  }
}
