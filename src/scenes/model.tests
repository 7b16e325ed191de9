// The server beside the plain model in fleet_model.tests.
import json
import server/scenarios { Reply, TestClient }
import /src/main { with_server }
import ./helpers/fleet_model { Fleet, ModelMachine, ModelStep, Refused }
import ./helpers/replies { column, expect_about, expect_error, frozen_versions }
import ./helpers/requests {
  Pick, add_machine, add_step, boot_at, delete_machine, edit_config, edit_step, issue_key, log_in,
  pick, preview, preview_and_save, preview_rollout, probe, roll_out, save, undo, with_key,
}

with scenarios

// ## Making each change in both

type Which = gate | door
type StepVersion = Int where 2 <= it <= 4
type AnyVersion = Int where 1 <= it <= 5  // No step leads to the last.
type Contents = only_a | only_b | both

type Change =
  | edit_step(version: StepVersion, is_renaming: Bool, is_stale: Bool)
  | edit_config(which: Which, version: AnyVersion, contents: Contents, is_stale: Bool)
  | undo(which: Which, is_stale: Bool)
  | upgrade(which: Which, target: AnyVersion)
  | boot(which: Which, version: AnyVersion)

type Changes = List<Change> where it.size <= 2

// In a round, an admin previews an upgrade, others make some changes, and the first then saves.
data Round { which: Which, target: AnyVersion, meanwhile: Changes }

fn keys_of(which: Which, contents: Contents) -> Map<Text, Text> {
  var held = Map<Text, Text>()
  if contents is not :only_b { held["a"] = "{which}-a" }
  if contents is not :only_a { held["b"] = "{which}-b" }
  held
}

// The server's clients and paths, and what it should be holding.
type Twins { admin: TestClient, paths: List<Text>, booting: List<TestClient>, model: Fleet }

fn Twins.new() -> Twins {
  var twins = Twins {
    admin: log_in("root"),
    paths: [],
    booting: [],
    model: Fleet { steps: Map(), machines: [] },
  }

  for version in 2..=4 {
    step = ModelStep { is_renaming: version == 3 }
    expect add_step(twins.admin, version, step.to_json(version)).status() == 201
    twins.model.steps[version] = step
  }

  for which in Which.all {
    held = keys_of(which, :only_a)
    path = add_machine(twins.admin, which.name, 1, json.encode(held))
    twins.booting.push(with_key(issue_key(twins.admin, path)))
    twins.paths.push(path)
    twins.model.machines.push(ModelMachine { version: 1, keys: held })
  }

  twins
}

// Expects the server to have refused just if the model does, and for the same reason.
fn expect_same(reply: Reply, in_model: fn() fails Refused) {
  in_model() catch refused {
    if refused.machine is some(at) { return expect_about(reply, refused.code, at + 1) }
    return expect_error(reply, 409, refused.code)
  }

  expect reply.status() == 200
}

fn keys_in(reply: Reply) -> Map<Text, Text> {
  json.decode<Map<Text, Text>>(reply.json_at("keys")) catch e { panic("{e}") }
}

fn Twins.change(edit self, change: Change) {
  match change {
    :edit_step(version, is_renaming, is_stale) => {
      revision = @model.steps[version].revision - if is_stale { 1 } else { 0 }
      step = ModelStep { is_renaming, revision: revision + 1 }
      reply = edit_step(@admin, version, revision, step.to_json(version))
      expect_same(reply, () => @model.edit_step(version, revision, is_renaming))
    }
    :edit_config(which, version, contents, is_stale) => {
      (at, held) = (Int(which), keys_of(which, contents))
      revision = @model.machines[at].revision - if is_stale { 1 } else { 0 }
      reply = edit_config(@admin, @paths[at], revision, version, json.encode(held))
      expect_same(reply, () => @model.edit_config(at, revision, version, held))
    }
    :undo(which, is_stale) => {
      at = Int(which)
      revision = @model.machines[at].revision - if is_stale { 1 } else { 0 }
      expect_same(undo(@admin, @paths[at], revision), () => @model.undo(at, revision))
    }
    :upgrade(which, target) => @play(Round { which, target, meanwhile: [] })
    :boot(which, version) => @boot(Int(which), version)
  }
}

fn Twins.boot(edit self, at: Int, version: Int) {
  reply = boot_at(@booting[at], version)
  expect_same(reply, () => {
    expected = @model.boot(at, version)
    expect keys_in(reply) == expected and reply.int_at("version") == version
  })
}

fn Twins.play(edit self, round: Round) {
  (at, target, as_seen) = (Int(round.which), round.target, copy @model)
  seen = preview(@admin, @paths[at], target)
  expect_same(seen, () => { _ = @model.keys_at(at, target) })
  for change in round.meanwhile { @change(change) }
  if seen.status() == 200 {
    reply = save(@admin, @paths[at], target, seen.text_at("preview_id"))
    expect_same(reply, () => @model.save_upgrade(at, target, as_seen))
  }
}

fn Twins.compare(self) {
  expect frozen_versions(@admin) == @model.steps.keys().filter(version => @model.is_frozen(version))
  for at, machine in @model.machines {
    stored = @admin.get(@paths[at])
    expect machine == ModelMachine {
      version: stored.int_at("version"),
      keys: keys_in(stored),
      revision: stored.int_at("revision"),
    }

    // Whatever the model says, a machine can boot again as it last did.
    booted = stored.json_at("booted").to_int()
    expect booted == @model.booted.get(at)
    if booted is some(version) { expect boot_at(@booting[at], version).status() == 200 }
  }
}

fn Twins.compare_and_boot(edit self, version: Int) {
  // A probe is answered as the boot will be, and the comparison shows that it changed nothing.
  for at, machine in @booting {
    is_refused = @model.status(at, version) == "refused"
    expect probe(machine, version).status() == if is_refused { 409 } else { 200 }
  }

  @compare()
  for at in 0..@booting.size { @boot(at, version) }
}

// ## Saves and deletions

type Rounds = List<Round> where 1 <= it.size <= 4

test "the server stores, sends and refuses what the model does" (rounds: Rounds) {
  set_time_limit(5m)
  with_server(() => {
    var twins = Twins()
    for round in rounds {
      twins.play(round)
      twins.compare_and_boot(round.target)
    }

    twins.compare_and_boot(4)
  })
}

test "a deletion goes through just if the machine is as I read it" (
  earlier: Changes,
  which: Which,
  meanwhile: Changes,
) {
  set_time_limit(5m)
  with_server(() => {
    var twins = Twins()
    for change in earlier { twins.change(change) }
    (at, as_seen) = (Int(which), copy twins.model)
    revision = twins.admin.get(twins.paths[at]).int_at("revision")
    for change in meanwhile { twins.change(change) }

    reply = delete_machine(twins.admin, twins.paths[at], revision)
    if twins.model.machines[at] == as_seen.machines[at] {
      expect reply.status() == 204 and twins.admin.get(twins.paths[at]).status() == 404
    } else {
      expect_error(reply, 409, "stale_revision")
      twins.compare_and_boot(4)
    }
  })
}

// Each of its saves raises the machine by that many versions, if there are so many.
data Trial { added_at: AddedVersion, saves: Rises }
type AddedVersion = Int where 1 <= it <= 4
type Rise = Int where 1 <= it <= 2
type Rises = List<Rise> where 1 <= it.size <= 2
type Trials = List<Trial> where 1 <= it.size <= 3

test "as machines are saved and deleted, just the model's steps are frozen" (trials: Trials) {
  set_time_limit(5m)
  with_server(() => {
    var twins = Twins()
    for Trial { added_at, saves } in trials {
      at = twins.paths.size
      twins.paths.push(add_machine(twins.admin, "m{at}", added_at, `{}`))
      twins.model.machines.push(ModelMachine { version: added_at, keys: Map() })
      for rise in saves {
        target = min(twins.model.machines[at].version + rise, 4)
        reply = preview_and_save(twins.admin, twins.paths[at], target)
        expect_same(reply, () => twins.model.save_upgrade(at, target, copy twins.model))
      }
    }

    for at in Which.all.size..twins.paths.size {
      revision = twins.model.machines[at].revision
      expect delete_machine(twins.admin, twins.paths[at], revision).status() == 204
      twins.model.delete(at)
      expect frozen_versions(twins.admin)
        == [2, 3, 4].filter(version => twins.model.is_frozen(version))
      for version in 2..=4 { twins.change(:edit_step(version, false, false)) }
    }
  })
}

// ## Undos

data UndoRound { which: Which, contents: Contents, meanwhile: Changes }
type UndoRounds = List<UndoRound> where 1 <= it.size <= 3

// Few random edits name the stored version, so each round begins with one that does.
test "the server undoes and refuses to undo what the model does" (rounds: UndoRounds) {
  set_time_limit(5m)
  with_server(() => {
    var twins = Twins()
    for round in rounds {
      version = twins.model.machines[Int(round.which)].version
      twins.change(:edit_config(round.which, version, round.contents, false))
      for change in round.meanwhile { twins.change(change) }
      for _ in 0..2 {
        twins.change(:undo(round.which, false))
        twins.compare()
      }
    }
  })
}

// ## Rollouts

type Choice = gate | door | gate_first | door_first

table places(choice: Choice) -> List<Int> {
  :gate       => [0]
  :door       => [1]
  :gate_first => [0, 1]
  :door_first => [1, 0]
}

// Compares a rollout's preview with the model and each machine's own. Returns what to send for each
// machine, even one that's refused or isn't listed.
fn Twins.preview_all(self, target: Int) -> List<Pick> {
  var picks = List.filled_by(@paths.size, at => (at + 1, Text()))
  listed = preview_rollout(@admin, target)
  if target > 1 and not @model.steps.has(target) {
    expect_error(listed, 409, "unknown_version")
    return picks
  }

  below = List.filled_by(@paths.size, at => at).filter(at => @model.machines[at].version < target)
  expect column(listed, "id") == below.map(at => "{at + 1}")
  for n, at in below {
    (own, status) = (preview(@admin, @paths[at], target), @model.status(at, target))
    expect listed.text_at("items.{n}.status") == status
    for field in if status == "refused" { ["code", "field"] } else { ["preview_id", "changes"] } {
      expect listed.json_at("items.{n}.{field}") == own.json_at(field)
    }

    if status != "refused" { picks[at] = pick(listed, n) }
  }

  picks
}

data RolloutRound { earlier: Changes, choice: Choice, target: AnyVersion, meanwhile: Changes }
type RolloutRounds = List<RolloutRound> where 1 <= it.size <= 3

test "the server previews, saves and refuses the rollouts that the model does" (
  rounds: RolloutRounds,
) {
  set_time_limit(5m)
  with_server(() => {
    var twins = Twins()
    for round in rounds {
      for change in round.earlier { twins.change(change) }
      (picks, as_seen) = (twins.preview_all(round.target), copy twins.model)
      for change in round.meanwhile { twins.change(change) }

      chosen = places(round.choice)
      reply = roll_out(twins.admin, round.target, chosen.map(at => picks[at]))
      expect_same(reply, () => twins.model.roll_out(chosen, round.target, as_seen))
      twins.compare()
    }
  })
}
