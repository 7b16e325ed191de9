// A plain model of what the server stores, written from SPEC.md and NOTES.md. It shares no code
// with the server. A refusal is a failure that has the reply's code.

// `machine` is the place in the fleet of the machine that the reply's field names.
pub data Refused { code: Text, machine: Int? = none }

// Each step adds a key that names its version and revision, so a config shows which steps it has
// been through. Some also rename `a` to `b`, which is a collision if the config has both.
pub data ModelStep { is_renaming: Bool, revision: Int = 1 }

pub fn ModelStep.to_json(self, version: Int) -> Text {
  renames = if @is_renaming { `{"a":"b"}` } else { `{}` }
  "\{\"renames\":{renames},\"defaults\":\{\"v{version}\":\"r{@revision}\"}}"
}

pub data ModelMachine { version: Int, keys: Map<Text, Text>, revision: Int = 1 }

// Steps are filed under the version that they lead to, and the rest under the machine's place.
pub data Fleet {
  steps: Map<Int, ModelStep>,
  machines: List<ModelMachine>,
  booted: Map<Int, Int> = Map(),
  before_edit: Map<Int, ModelMachine> = Map(),
  saved_through: Map<Int, List<Int>> = Map(),
}

pub fn Fleet.is_frozen(self, version: Int) -> Bool {
  @saved_through.any((_, versions) => versions.has(version))
}

// Only the steps notice, so don't ask about that machine again.
pub fn Fleet.delete(edit self, machine: Int) {
  _ = @booted.swap_remove(machine)
  _ = @saved_through.swap_remove(machine)
}

fn Fleet.check_version(self, machine: Int, version: Int) {
  if version < @machines[machine].version { fail Refused { code: "downgrade" } }
}

pub fn Fleet.keys_at(self, machine: Int, target: Int) -> Map<Text, Text> {
  @check_version(machine, target)
  var keys = copy @machines[machine].keys
  for version in @machines[machine].version + 1..=target {
    step = @steps.get(version) else fail Refused { code: "unknown_version" }
    if step.is_renaming and keys.swap_remove("a") is some(value) {
      if keys.has("b") { fail Refused { code: "collision" } }
      keys["b"] = value
    }

    if not keys.has("v{version}") { keys["v{version}"] = "r{step.revision}" }
  }

  keys
}

pub fn Fleet.boot(edit self, machine: Int, version: Int) -> Map<Text, Text> {
  keys = @keys_at(machine, version)
  @booted[machine] = version
  keys
}

// Makes the change, unless some machine would then be refused at the version that it last booted.
fn Fleet.change_safely(edit self, change: fn(edit Fleet)) {
  var after = copy self
  change(edit after)
  for machine in 0..after.machines.size {
    version = after.booted.get(machine) else continue
    _ = after.keys_at(machine, version) catch _ { fail Refused { code: "breaks_boot", machine } }
  }

  self = after
}

pub fn Fleet.edit_step(edit self, version: Int, revision: Int, is_renaming: Bool) {
  step = @steps[version]
  if @is_frozen(version) { fail Refused { code: "step_frozen" } }
  if revision != step.revision { fail Refused { code: "stale_revision" } }
  @change_safely(fleet => {
    fleet.steps[version] = ModelStep { is_renaming, revision: revision + 1 }
  })
}

pub fn Fleet.edit_config(
  edit self,
  machine: Int,
  revision: Int,
  version: Int,
  keys: Map<Text, Text>,
) {
  if revision != @machines[machine].revision { fail Refused { code: "stale_revision" } }
  @check_version(machine, version)
  if version != @machines[machine].version { fail Refused { code: "needs_upgrade" } }
  @change_safely(fleet => {
    fleet.before_edit[machine] = fleet.machines[machine]
    fleet.machines[machine] = ModelMachine { version, keys, revision: revision + 1 }
  })
}

pub fn Fleet.undo(edit self, machine: Int, revision: Int) {
  if revision != @machines[machine].revision { fail Refused { code: "stale_revision" } }
  before = @before_edit.get(machine) else fail Refused { code: "nothing_to_undo" }
  @check_version(machine, before.version)
  @change_safely(fleet => {
    fleet.machines[machine] = ModelMachine { ..before, revision: revision + 1 }
    _ = fleet.before_edit.swap_remove(machine)
  })
}

// `seen` is the fleet as it was at the preview.
pub fn Fleet.save_upgrade(edit self, machine: Int, target: Int, seen: Fleet) {
  stored = @machines[machine]
  if target == stored.version { return }
  keys = @keys_at(machine, target)
  if stored != seen.machines[machine] { fail Refused { code: "stale_preview" } }
  for version in stored.version + 1..=target {
    if @steps[version].revision != seen.steps[version].revision {
      fail Refused { code: "stale_preview" }
    }
  }

  @change_safely(fleet => {
    for version in stored.version + 1..=target {
      fleet.saved_through.get_or_insert(machine, []).push(version)
    }

    fleet.machines[machine] = ModelMachine { version: target, keys, revision: stored.revision + 1 }
  })
}

pub fn Fleet.status(self, machine: Int, target: Int) -> Text {
  _ = @keys_at(machine, target) catch _ { return "refused" }
  if @booted.get(machine) is some(version) and version >= target { "ready" } else { "waiting" }
}

pub fn Fleet.roll_out(edit self, chosen: [Int], target: Int, seen: Fleet) {
  var after = copy self
  for machine in chosen {
    after.save_upgrade(machine, target, seen) catch e { fail Refused { code: e.code, machine } }
  }

  self = after
}
