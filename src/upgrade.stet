// Upgrading a config through each version's step in turn.
import json { Json }
import ./step { Conflict, Keys, Name, Step }
import ./work { Work }

pub const first_version = 1
pub const last_version = 1_000

pub type Version = Int where first_version <= it <= last_version

pub data Config is Json { version: Version, keys: Keys }

// Each step is filed under the version that it leads to, so the first version has none.
pub type Steps = Map<Int, Step>

pub type Refusal = downgrade | no_step(Version) | conflict(Version, Conflict)

pub type Outcome = upgraded(Config) | refused(Refusal)

// `work` is for the steps that were applied, even if a later one then refused the upgrade.
pub data Attempt { outcome: Outcome, work: Work }

// Whether this really keeps the keys from going on to version `next`.
spec fn is_blocked(steps: Steps, before: Keys, next: Int, refusal: Refusal) -> Bool {
  match refusal {
    :downgrade => false
    :no_step(version) => version == next and not steps.has(next)
    :conflict(version, conflict) =>
      version == next and steps.get(next) is some(used) and used.has_conflict(before, conflict)
  }
}

// Whether the step to `after`'s version has no conflict with the keys, and turns them into its own.
spec fn follows(steps: Steps, before: Keys, after: Config) -> Bool {
  steps.get(after.version) is some(used)
    and used.turns(before, after.keys)
    and every conflict: Conflict { not used.has_conflict(before, conflict) }
}

// Takes a config to the next version.
fn advance(steps: Steps, config: Config, next: Version) -> Outcome {
  // `upgrade` and its spec both call this, so it needs claims of its own.
  claim if result is :upgraded(after) {
    after.version == next and follows(steps, config.keys, after)
  }

  claim if result is :refused(refusal) { is_blocked(steps, config.keys, next, refusal) }

  declared = steps.get(next) else return :refused(:no_step(next))
  match declared.apply(config.keys) {
    :applied(keys) => :upgraded(Config { version: next, keys })
    :conflict(conflict) => :refused(:conflict(next, conflict))
  }
}

// What an upgrade means: reach the version before the target, and then take one more step.
spec fn stepwise(steps: Steps, config: Config, target: Version) -> Outcome {
  if target < config.version { return :refused(:downgrade) }
  if target == config.version { return :upgraded(config) }
  match stepwise(steps, config, target - 1) {
    :upgraded(previous) => advance(steps, previous, target)
    :refused(refusal) => :refused(refusal)
  }
}

pub fn upgrade(steps: Steps, config: Config, target: Version) -> Attempt {
  claim identical(result.outcome, stepwise(steps, config, target))

  // A config is never downgraded, and only reaches the version that was asked for.
  claim (result.outcome is :refused(:downgrade)) == (target < config.version)
  claim if result.outcome is :upgraded(after) { after.version == target }

  // One that's already there is returned unchanged.
  claim if target == config.version { identical(result.outcome, :upgraded(config)) }

  // A key keeps its name and its value, unless a step on the way declares otherwise.
  claim if result.outcome is :upgraded(after) {
    every name, value in config.keys {
      after.keys.get(name) == value or is_declared(steps, name, config.version, target)
    }
  }

  // One that succeeds has ended with the target's own step, applied as it's declared.
  claim if config.version < target and result.outcome is :upgraded(after) {
    stepwise(steps, config, target - 1) is :upgraded(previous)
      and follows(steps, previous.keys, after)
  }

  // One that can be done is done: it's only refused at a version where something really stops it.
  claim if config.version <= target and result.outcome is :refused(refusal) {
    any reached: Version {
      config.version <= reached < target
        and stepwise(steps, config, reached) is :upgraded(stuck)
        and is_blocked(steps, stuck.keys, reached + 1, refusal)
    }
  }

  var work = Work.zero()
  if target < config.version { return Attempt { outcome: :refused(:downgrade), work } }

  var current = copy config
  while current.version < target {
    invariant identical(stepwise(steps, config, current.version), :upgraded(current))
    invariant every name, value in config.keys {
      current.keys.get(name) == value or is_declared(steps, name, config.version, current.version)
    }

    invariant if config.version < current.version {
      stepwise(steps, config, current.version - 1) is :upgraded(previous)
        and follows(steps, previous.keys, current)
    }

    match advance(steps, current, current.version + 1) {
      :upgraded(next) => {
        work = work.plus(Work.of_step(steps[next.version], next.keys))
        current = next
      }
      :refused(refusal) => {
        proof refusal_is_final(steps, config, current.version + 1, target)
        return Attempt { outcome: :refused(refusal), work }
      }
    }
  }

  Attempt { outcome: :upgraded(current), work }
}

// Whether a step between these two versions renames, splits or removes the key.
spec fn is_declared(steps: Steps, name: Name, from: Int, to: Int) -> Bool {
  any version, declared in steps { from < version <= to and declared.declares(name) }
}

proof fn refusal_is_final(steps: Steps, config: Config, at: Version, target: Version) {
  require config.version <= at <= target, stepwise(steps, config, at) is :refused(_)
  claim identical(stepwise(steps, config, target), stepwise(steps, config, at))

  if at < target { refusal_is_final(steps, config, at, target - 1) }
}

pub proof fn upgrading_again_changes_nothing(steps: Steps, config: Config, target: Version) {
  claim if upgrade(steps, config, target).outcome is :upgraded(once) {
    identical(upgrade(steps, once, target).outcome, :upgraded(once))
  }
}

// Going by way of `middle` gives the same config as going directly, or the same refusal.
pub proof fn upgrades_compose(steps: Steps, config: Config, middle: Version, target: Version) {
  require config.version <= middle <= target

  claim match upgrade(steps, config, middle).outcome {
    :upgraded(halfway) =>
      identical(upgrade(steps, config, target).outcome, upgrade(steps, halfway, target).outcome)
    :refused(refusal) => identical(upgrade(steps, config, target).outcome, :refused(refusal))
  }

  match stepwise(steps, config, middle) {
    :upgraded(halfway) => resumes(steps, config, halfway, target)
    :refused(_) => refusal_is_final(steps, config, middle, target)
  }
}

proof fn resumes(steps: Steps, config: Config, halfway: Config, target: Version) {
  require config.version <= halfway.version <= target
  require identical(stepwise(steps, config, halfway.version), :upgraded(halfway))
  claim identical(stepwise(steps, config, target), stepwise(steps, halfway, target))

  if halfway.version < target { resumes(steps, config, halfway, target - 1) }
}
