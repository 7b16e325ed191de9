// These tests run the real server beside an empty database, on a simulated network and clock.
import json
import sql { Sql }
import server/db { Schema }
import server/scenarios { Reply, TestClient, kill, start }
import server/test_db
import ./fleet_model { Fleet, ModelMachine, ModelStep, Refused }
import ./scenes/helpers/fleets {
  first_keys, many_keys, second_keys, set_up_four, set_up_three_versions, third_keys,
}
import ./scenes/helpers/replies {
  column, everything, expect_about, expect_bad_field, expect_error, frozen_versions,
}
import ./scenes/helpers/requests {
  Pick, add_machine, add_step, boot_at, delete_machine, edit_config, edit_step, issue_key, log_in,
  password, pick, preview, preview_and_save, preview_id_of, preview_rollout, probe, roll_out, save,
  undo, with_key,
}
import ./scenes/helpers/timing { race }

with scenarios

const first_owner: List<Text> = ["ADMIN_NAME=root", "ADMIN_PASSWORD={password}"]

pub fn with_server(scene: fn()) {
  test_db.run(main, database.Migrations.steps, settings: first_owner, scene)
}

// Each had only the first so many of the migrations in database.stet.
pub table OlderBuild | migrations: Int {
  before_booted      | 16
  before_last_edit   | 19
  before_saved_from  | 20
}

// Starts the server on a database that an older build left, with the rows that `inserts` add.
pub fn with_server_after(build: OlderBuild, inserts: [Sql], scene: fn()) {
  migrations = database.Migrations.steps[..build.migrations]
  test_db.run(main, migrations, settings: first_owner, inserts: inserts, scene)
}

test "a preview shows the diff and saves nothing, and saving it twice is saving it once" {
  with_server(() => {
    (admin, machine) = set_up_three_versions()
    seen = preview(admin, machine, 2)
    expect seen.int_at("from") == 1 and seen.int_at("to") == 2 and seen.int_at("changes.size") == 4
    expect seen.json_at("changes.0") == `{"key":"console","before":null,"after":"ttyS0,9600"}`
    expect seen.json_at("changes.1") == `{"key":"quiet","before":"yes","after":null}`
    expect admin.get(machine).json_at("keys") == first_keys

    saved = save(admin, machine, 2, seen.text_at("preview_id"))
    expect saved.json_at("keys") == second_keys and saved.int_at("version") == 2
    expect save(admin, machine, 2, seen.text_at("preview_id")).body == saved.body
    expect admin.get(machine).body == saved.body
    expect preview(admin, machine, 2).int_at("changes.size") == 0
  })
}

test "saving two short upgrades gives the same config as saving one long one" {
  with_server(() => {
    (admin, direct) = set_up_three_versions()
    stepped = add_machine(admin, "door", 1, first_keys)
    _ = preview_and_save(admin, stepped, 2)
    expect preview_and_save(admin, stepped, 3).json_at("keys") == third_keys
    expect preview_and_save(admin, direct, 3).json_at("keys") == third_keys
  })
}

test "an upgrade that goes backward, skips a step or would lose a key is refused" {
  with_server(() => {
    (admin, machine) = set_up_three_versions()
    seen = preview_id_of(admin, machine, 2)
    _ = preview_and_save(admin, machine, 3)
    expect_error(preview(admin, machine, 2), 409, "downgrade")
    expect_error(save(admin, machine, 2, seen), 409, "downgrade")
    expect_error(preview(admin, machine, 4), 409, "unknown_version")

    crowded = add_machine(admin, "door", 1, `{"tty":"a,1","console":"b,2"}`)
    expect_error(save(admin, crowded, 2, seen), 409, "collision")
    expect preview(admin, crowded, 3).text_at("field") == "keys.console"
    expect admin.get(crowded).int_at("revision") == 1

    unsplit = preview(admin, add_machine(admin, "lamp", 1, `{"tty":"a"}`), 3)
    expect_error(unsplit, 409, "bad_split")
    expect unsplit.text_at("field") == "keys.console"
    full = add_machine(admin, "pump", 1, many_keys(500))
    expect_error(preview(admin, full, 2), 409, "too_many_keys")
  })
}

test "a preview only approves the upgrade that it showed" {
  with_server(() => {
    (admin, machine) = set_up_three_versions()
    seen = preview_id_of(admin, machine, 3)
    twin = add_machine(admin, "door", 1, first_keys)
    expect_error(save(admin, twin, 3, seen), 409, "stale_preview")
    expect_error(save(admin, machine, 2, seen), 409, "stale_preview")

    _ = edit_step(admin, 2, 1, `{"removals":["root"]}`)
    expect_error(save(admin, machine, 3, seen), 409, "stale_preview")

    seen_again = preview_id_of(admin, machine, 3)
    _ = edit_config(admin, machine, 1, 1, `{"root":"sda2"}`)
    expect_error(save(admin, machine, 3, seen_again), 409, "stale_preview")
  })
}

test "an edit to any step on the way makes a preview stale, and an edit to another step doesn't" {
  with_server(() => {
    admin = log_in("root")
    for version in 2..=6 { expect add_step(admin, version, `{}`).status() == 201 }
    machine = add_machine(admin, "gate", 2, `{}`)

    // Step 3 goes first and stays the most edited, so the later edits can't hide behind it.
    for (version, revision) in [(3, 1), (3, 2), (4, 1), (5, 1)] {
      stale = preview_id_of(admin, machine, 5)
      expect edit_step(admin, version, revision, `{"defaults":{"a":"1"}}`).status() == 200
      expect_error(save(admin, machine, 5, stale), 409, "stale_preview")
    }

    seen = preview_id_of(admin, machine, 5)
    for version in [2, 6] {
      expect edit_step(admin, version, 1, `{"defaults":{"b":"2"}}`).status() == 200
    }

    expect save(admin, machine, 5, seen).json_at("keys") == `{"a":"1"}`
  })
}

test "when an upgrade and an edit are saved at once, neither wipes out the other" {
  with_server(() => {
    (admin, machine) = set_up_three_versions()
    seen = preview_id_of(admin, machine, 3)
    statuses = race(
      () => save(admin, machine, 3, seen),
      () => edit_config(admin, machine, 1, 1, `{"a":"1"}`),
    )

    expect statuses.sorted() == [200, 409]
    expect admin.get(machine).json_at("keys")
      == if statuses[0] == 200 { third_keys } else { `{"a":"1"}` }
  })
}

test "when two upgrades of one machine are saved at once, it ends at the version that won" {
  with_server(() => {
    (admin, machine) = set_up_three_versions()
    seen = [preview_id_of(admin, machine, 2), preview_id_of(admin, machine, 3)]
    statuses = race(() => save(admin, machine, 2, seen[0]), () => save(admin, machine, 3, seen[1]))

    expect statuses.sorted() == [200, 409]
    (stored, is_short) = (admin.get(machine), statuses[0] == 200)
    expect stored.json_at("keys") == if is_short { second_keys } else { third_keys }
    expect stored.int_at("revision") == 2
    expect frozen_versions(admin).size == if is_short { 1 } else { 2 }
  })
}

test "an upgrade is saved once, even if a reply is lost and it's sent again" {
  with_server(() => {
    (admin, machine) = set_up_three_versions()
    seen = preview_id_of(admin, machine, 3)
    _ = simulate(only: [:lost_reply], () => save(admin, machine, 3, seen))
    saved = save(admin, machine, 3, seen)
    expect saved.json_at("keys") == third_keys and saved.int_at("revision") == 2
  })
}

fn changed_keys(listed: Reply, at: Int) -> List<Text> {
  List.filled_by(
    listed.int_at("items.{at}.changes.size"),
    n => listed.text_at("items.{at}.changes.{n}.key"),
  )
}

test "a rollout's preview says which machines are ready, waiting or refused, and saves nothing" {
  with_server(() => {
    (admin, fleet) = set_up_four()
    _ = (boot_at(fleet[0], 2), boot_at(fleet[1], 1))
    before = everything(admin)

    listed = preview_rollout(admin, 2)
    expect column(listed, "status") == [`"ready"`, `"waiting"`, `"refused"`, `"waiting"`]
    expect changed_keys(listed, 0) == ["baud", "console", "disk", "port", "root"]
    expect changed_keys(listed, 1) == ["disk", "root"]
    expect listed.json_at("items.2")
      == `{"status":"refused","id":3,"name":"c","version":1,"booted":null,`
        + `"code":"bad_split","field":"keys.console"}`
    expect listed.json_at("items.3")
      == `{"status":"waiting","id":4,"name":"d","version":1,"booted":null,`
        + `"preview_id":"4-1-2-1","changes":`
        + `[{"key":"disk","before":"sdd1","after":null},{"key":"root","before":null,"after":"sdd1"}]}`

    expect preview_rollout(admin, 1).body == `{"items":[]}`
    expect_error(preview_rollout(admin, 3), 409, "unknown_version")
    for query in [
      "", "?version=0", "?version=1001", "?version=2&after=x", "?version=2&limit=1001",
    ] {
      expect admin.get("/rollout{query}").status() == 400
    }

    expect preview_rollout(fleet[0], 2).status() == 401
      and fleet[0].get("/machines").status() == 401
    expect everything(admin) == before
  })
}

test "a machine that's refused for no one key has no field in a rollout's preview" {
  with_server(() => {
    admin = log_in("root")
    _ = add_step(admin, 2, `{"defaults":{"a":"1"}}`)
    _ = add_machine(admin, "pump", 1, many_keys(500))
    expect preview_rollout(admin, 2).json_at("items.0")
      == `{"status":"refused","id":1,"name":"pump","version":1,"booted":null,"code":"too_many_keys"}`
  })
}

test "the pages of a rollout's preview have each machine that's below its version once" {
  with_server(() => {
    admin = log_in("root")
    _ = (add_step(admin, 2, `{}`), add_step(admin, 3, `{}`))
    for at, version in [1, 3, 2, 1, 3] { _ = add_machine(admin, "m{at}", version, `{}`) }

    first = admin.get("/rollout?version=3&limit=2")
    expect column(first, "id") == ["1", "3"]
    second = admin.get("/rollout?version=3&limit=2&after={first.text_at("next")}")
    expect column(second, "id") == ["4"] and not second.contains(`"next"`)
  })
}

test "a rollout saves every machine as it was previewed, or none" {
  with_server(() => {
    (admin, fleet) = set_up_four()
    _ = (boot_at(fleet[0], 2), boot_at(fleet[1], 1))
    seen = preview_rollout(admin, 2)
    (a, b, d) = (pick(seen, 0), pick(seen, 1), pick(seen, 3))
    expect edit_config(admin, "/machines/3", 1, 1, `{"console":"tty1"}`).status() == 200
    before = everything(admin)

    expect_about(roll_out(admin, 2, [a, b]), "breaks_boot", 2)
    missing = roll_out(admin, 2, [a, (99, "x"), b])
    expect missing.status() == 404 and missing.text_at("field") == "machines.99"
    expect_bad_field(roll_out(admin, 2, [a, a]), "machines")
    expect_bad_field(roll_out(admin, 2, []), "machines")
    expect roll_out(fleet[0], 2, [a]).status() == 401
    expect everything(admin) == before

    expect boot_at(fleet[1], 2).status() == 200
    expect edit_config(admin, "/machines/4", 1, 1, `{"disk":"sdd2"}`).status() == 200
    edited = everything(admin)
    expect_about(roll_out(admin, 2, [a, b, d]), "stale_preview", 4)
    expect everything(admin) == edited

    saved = roll_out(admin, 2, [b, a])
    expect saved.status() == 200
    expect saved.body
      == `{"items":[{"id":2,"name":"b","revision":2,"version":2,"booted":2},`
        + `{"id":1,"name":"a","revision":2,"version":2,"booted":2}]}`
    expect admin.get("/machines/1").json_at("keys")
      == `{"root":"sda1","port":"ttyS0","baud":"9600"}`
    expect frozen_versions(admin) == [2]
    expect roll_out(admin, 2, [b, a]).body == saved.body
    expect column(preview_rollout(admin, 2), "name") == [`"c"`, `"d"`]
    expect_error(boot_at(fleet[1], 1), 409, "downgrade")
    expect admin.get("/machines/2").int_at("booted") == 2

    _ = add_step(admin, 3, `{"defaults":{"timeout":"5"}}`)
    expect boot_at(fleet[0], 3).status() == 200
    expect preview_rollout(admin, 3).text_at("items.0.status") == "ready"
    expect boot_at(fleet[0], 2).status() == 200
    kill()
    start([])
    later = preview_rollout(admin, 3)
    expect later.int_at("items.0.booted") == 2 and later.text_at("items.0.status") == "waiting"
    expect_about(preview_and_save(admin, "/machines/1", 3), "breaks_boot", 1)

    expect roll_out(admin, 3, [pick(later, 3)]).int_at("items.0.revision") == 3
    expect admin.get("/machines/4").json_at("keys") == `{"root":"sdd2","timeout":"5"}`
    expect frozen_versions(admin) == [2, 3]
  })
}

test "a rollout is refused as the first machine in its list is, and says why" {
  with_server(() => {
    (admin, fleet) = set_up_four()
    _ = boot_at(fleet[1], 1)
    seen = preview_rollout(admin, 2)
    (a, b) = (pick(seen, 0), pick(seen, 1))
    c: Pick = (3, "x")

    unsplit = roll_out(admin, 2, [a, c, b, (99, "x")])
    expect_about(unsplit, "bad_split", 3)
    expect unsplit.text_at("error")
      == "machines.3: keys.console: has the wrong number of pieces for version 2"
    expect roll_out(admin, 2, [b, c]).body == preview_and_save(admin, "/machines/2", 2).body
    expect_about(roll_out(admin, 3, [b, a]), "unknown_version", 2)
    expect_about(roll_out(admin, 2, [(4, a.1)]), "stale_preview", 4)

    expect roll_out(admin, 2, [a]).status() == 200
    expect_about(roll_out(admin, 1, [b, a]), "downgrade", 1)
    expect roll_out(admin, 2, [(1, "")]).int_at("items.0.revision") == 2

    unknown = List.filled_by(1_001, n => (n + 5, "x".repeat(100)))
    expect_bad_field(roll_out(admin, 2, unknown), "machines")
    expect roll_out(admin, 2, unknown[..1_000]).text_at("field") == "machines.5"
  })
}

test "a rollout is saved whole or not at all, whatever comes at the same time" {
  set_time_limit(5m)
  rival = each("boot", "edit", "step", "deletion", "rollout")
  with_server(() => {
    (admin, fleet) = set_up_four()
    seen = preview_rollout(admin, 2)
    (a, b) = (pick(seen, 0), pick(seen, 1))
    statuses = race(
      () => roll_out(admin, 2, [a, b]),
      () => match rival {
        "boot" => boot_at(fleet[1], 1)
        "edit" => edit_config(admin, "/machines/2", 1, 1, `{}`)
        "step" => edit_step(admin, 2, 1, `{}`)
        "deletion" => delete_machine(admin, "/machines/2", 1)
        else => roll_out(admin, 2, [b, a])
      },
    )

    expect statuses.sorted() == match rival {
      "rollout" => [200, 200]
      "deletion" if statuses[0] != 200 => [204, 404]
      else => [200, 409]
    }

    is_saved = statuses[0] == 200
    expect admin.get("/machines/1").int_at("revision") == if is_saved { 2 } else { 1 }
    expect frozen_versions(admin).has(2) == is_saved
    if is_saved {
      expect admin.get("/machines/2").json_at("keys") == `{"root":"sdb1"}`
    }
  })
}

test "whatever fails, a rollout saves all of its machines or none, and can be sent again" {
  set_time_limit(5m)
  with_server(() => {
    (admin, _) = set_up_four()
    seen = preview_rollout(admin, 2)
    picks = [pick(seen, 0), pick(seen, 1), pick(seen, 3)]
    _ = simulate(() => roll_out(admin, 2, picks))

    versions = column(admin.get("/machines"), "version").join(" ")
    expect versions == if frozen_versions(admin).has(2) { "2 2 1 2" } else { "1 1 1 1" }
    expect column(roll_out(admin, 2, picks), "revision") == ["2", "2", "2"]
  })
}

type Which = gate | door
type StepVersion = Int where 2 <= it <= 4
type AnyVersion = Int where 1 <= it <= 5  // No step leads to the last.
type Contents = only_a | only_b | both

type Change =
  | edit_step(version: StepVersion, is_renaming: Bool, is_stale: Bool)
  | edit_config(which: Which, version: AnyVersion, contents: Contents, is_stale: Bool)
  | undo(which: Which, is_stale: Bool)
  | upgrade(which: Which, target: AnyVersion)
  | boot(which: Which, version: AnyVersion)

type Changes = List<Change> where it.size <= 2
data Round { which: Which, target: AnyVersion, meanwhile: Changes }
type Rounds = List<Round> where 1 <= it.size <= 4

fn keys_of(which: Which, contents: Contents) -> Map<Text, Text> {
  var held = Map<Text, Text>()
  if contents is not :only_b { held["a"] = "{which}-a" }
  if contents is not :only_a { held["b"] = "{which}-b" }
  held
}

// The server's clients and paths, and what it should be holding.
type Twins { admin: TestClient, paths: List<Text>, booting: List<TestClient>, model: Fleet }

fn Twins.new() -> Twins {
  var twins = Twins {
    admin: log_in("root"),
    paths: [],
    booting: [],
    model: Fleet { steps: Map(), machines: [] },
  }

  for version in 2..=4 {
    step = ModelStep { is_renaming: version == 3 }
    expect add_step(twins.admin, version, step.to_json(version)).status() == 201
    twins.model.steps[version] = step
  }

  for which in Which.all {
    held = keys_of(which, :only_a)
    path = add_machine(twins.admin, which.name, 1, json.encode(held))
    twins.booting.push(with_key(issue_key(twins.admin, path)))
    twins.paths.push(path)
    twins.model.machines.push(ModelMachine { version: 1, keys: held })
  }

  twins
}

// Expects the server to have refused just if the model does, and for the same reason.
fn expect_same(reply: Reply, in_model: fn() fails Refused) {
  in_model() catch refused {
    if refused.machine is some(at) { return expect_about(reply, refused.code, at + 1) }
    return expect_error(reply, 409, refused.code)
  }

  expect reply.status() == 200
}

fn keys_in(reply: Reply) -> Map<Text, Text> {
  json.decode<Map<Text, Text>>(reply.json_at("keys")) catch e { panic("{e}") }
}

fn Twins.change(edit self, change: Change) {
  match change {
    :edit_step(version, is_renaming, is_stale) => {
      revision = @model.steps[version].revision - if is_stale { 1 } else { 0 }
      step = ModelStep { is_renaming, revision: revision + 1 }
      reply = edit_step(@admin, version, revision, step.to_json(version))
      expect_same(reply, () => @model.edit_step(version, revision, is_renaming))
    }
    :edit_config(which, version, contents, is_stale) => {
      (at, held) = (Int(which), keys_of(which, contents))
      revision = @model.machines[at].revision - if is_stale { 1 } else { 0 }
      reply = edit_config(@admin, @paths[at], revision, version, json.encode(held))
      expect_same(reply, () => @model.edit_config(at, revision, version, held))
    }
    :undo(which, is_stale) => {
      at = Int(which)
      revision = @model.machines[at].revision - if is_stale { 1 } else { 0 }
      expect_same(undo(@admin, @paths[at], revision), () => @model.undo(at, revision))
    }
    :upgrade(which, target) => @play(Round { which, target, meanwhile: [] })
    :boot(which, version) => @boot(Int(which), version)
  }
}

fn Twins.boot(edit self, at: Int, version: Int) {
  reply = boot_at(@booting[at], version)
  expect_same(reply, () => {
    expected = @model.boot(at, version)
    expect keys_in(reply) == expected and reply.int_at("version") == version
  })
}

fn Twins.play(edit self, round: Round) {
  (at, target, as_seen) = (Int(round.which), round.target, copy @model)
  seen = preview(@admin, @paths[at], target)
  expect_same(seen, () => { _ = @model.keys_at(at, target) })
  for change in round.meanwhile { @change(change) }
  if seen.status() == 200 {
    reply = save(@admin, @paths[at], target, seen.text_at("preview_id"))
    expect_same(reply, () => @model.save_upgrade(at, target, as_seen))
  }
}

fn Twins.compare(self) {
  expect frozen_versions(@admin) == @model.steps.keys().filter(version => @model.is_frozen(version))
  for at, machine in @model.machines {
    stored = @admin.get(@paths[at])
    expect machine == ModelMachine {
      version: stored.int_at("version"),
      keys: keys_in(stored),
      revision: stored.int_at("revision"),
    }

    // Whatever the model says, a machine can boot again as it last did.
    booted = stored.json_at("booted").to_int()
    expect booted == @model.booted.get(at)
    if booted is some(version) { expect boot_at(@booting[at], version).status() == 200 }
  }
}

fn Twins.compare_and_boot(edit self, version: Int) {
  // A probe is answered as the boot will be, and the comparison shows that it changed nothing.
  for at, machine in @booting {
    is_refused = @model.status(at, version) == "refused"
    expect probe(machine, version).status() == if is_refused { 409 } else { 200 }
  }

  @compare()
  for at in 0..@booting.size { @boot(at, version) }
}

test "the server stores, sends and refuses what the model does" (rounds: Rounds) {
  set_time_limit(5m)
  with_server(() => {
    var twins = Twins()
    for round in rounds {
      twins.play(round)
      twins.compare_and_boot(round.target)
    }

    twins.compare_and_boot(4)
  })
}

test "a deletion goes through just if the machine is as I read it" (
  earlier: Changes,
  which: Which,
  meanwhile: Changes,
) {
  set_time_limit(5m)
  with_server(() => {
    var twins = Twins()
    for change in earlier { twins.change(change) }
    (at, as_seen) = (Int(which), copy twins.model)
    revision = twins.admin.get(twins.paths[at]).int_at("revision")
    for change in meanwhile { twins.change(change) }

    reply = delete_machine(twins.admin, twins.paths[at], revision)
    if twins.model.machines[at] == as_seen.machines[at] {
      expect reply.status() == 204 and twins.admin.get(twins.paths[at]).status() == 404
    } else {
      expect_error(reply, 409, "stale_revision")
      twins.compare_and_boot(4)
    }
  })
}

// Each of its saves raises the machine by that many versions, if there are so many.
data Trial { added_at: AddedVersion, saves: Rises }
type AddedVersion = Int where 1 <= it <= 4
type Rise = Int where 1 <= it <= 2
type Rises = List<Rise> where 1 <= it.size <= 2
type Trials = List<Trial> where 1 <= it.size <= 3

test "as machines are saved and deleted, just the model's steps are frozen" (trials: Trials) {
  set_time_limit(5m)
  with_server(() => {
    var twins = Twins()
    for Trial { added_at, saves } in trials {
      at = twins.paths.size
      twins.paths.push(add_machine(twins.admin, "m{at}", added_at, `{}`))
      twins.model.machines.push(ModelMachine { version: added_at, keys: Map() })
      for rise in saves {
        target = min(twins.model.machines[at].version + rise, 4)
        reply = preview_and_save(twins.admin, twins.paths[at], target)
        expect_same(reply, () => twins.model.save_upgrade(at, target, copy twins.model))
      }
    }

    for at in Which.all.size..twins.paths.size {
      revision = twins.model.machines[at].revision
      expect delete_machine(twins.admin, twins.paths[at], revision).status() == 204
      twins.model.delete(at)
      expect frozen_versions(twins.admin)
        == [2, 3, 4].filter(version => twins.model.is_frozen(version))
      for version in 2..=4 { twins.change(:edit_step(version, false, false)) }
    }
  })
}

data UndoRound { which: Which, contents: Contents, meanwhile: Changes }
type UndoRounds = List<UndoRound> where 1 <= it.size <= 3

// Few random edits name the stored version, so each round begins with one that does.
test "the server undoes and refuses to undo what the model does" (rounds: UndoRounds) {
  set_time_limit(5m)
  with_server(() => {
    var twins = Twins()
    for round in rounds {
      version = twins.model.machines[Int(round.which)].version
      twins.change(:edit_config(round.which, version, round.contents, false))
      for change in round.meanwhile { twins.change(change) }
      for _ in 0..2 {
        twins.change(:undo(round.which, false))
        twins.compare()
      }
    }
  })
}

type Choice = gate | door | gate_first | door_first

table places(choice: Choice) -> List<Int> {
  :gate       => [0]
  :door       => [1]
  :gate_first => [0, 1]
  :door_first => [1, 0]
}

// Compares a rollout's preview with the model and each machine's own. Returns what to send for each
// machine, even one that's refused or isn't listed.
fn Twins.preview_all(self, target: Int) -> List<Pick> {
  var picks = List.filled_by(@paths.size, at => (at + 1, Text()))
  listed = preview_rollout(@admin, target)
  if target > 1 and not @model.steps.has(target) {
    expect_error(listed, 409, "unknown_version")
    return picks
  }

  below = List.filled_by(@paths.size, at => at).filter(at => @model.machines[at].version < target)
  expect column(listed, "id") == below.map(at => "{at + 1}")
  for n, at in below {
    (own, status) = (preview(@admin, @paths[at], target), @model.status(at, target))
    expect listed.text_at("items.{n}.status") == status
    for field in if status == "refused" { ["code", "field"] } else { ["preview_id", "changes"] } {
      expect listed.json_at("items.{n}.{field}") == own.json_at(field)
    }

    if status != "refused" { picks[at] = pick(listed, n) }
  }

  picks
}

data RolloutRound { earlier: Changes, choice: Choice, target: AnyVersion, meanwhile: Changes }
type RolloutRounds = List<RolloutRound> where 1 <= it.size <= 3

test "the server previews, saves and refuses the rollouts that the model does" (
  rounds: RolloutRounds,
) {
  set_time_limit(5m)
  with_server(() => {
    var twins = Twins()
    for round in rounds {
      for change in round.earlier { twins.change(change) }
      (picks, as_seen) = (twins.preview_all(round.target), copy twins.model)
      for change in round.meanwhile { twins.change(change) }

      chosen = places(round.choice)
      reply = roll_out(twins.admin, round.target, chosen.map(at => picks[at]))
      expect_same(reply, () => twins.model.roll_out(chosen, round.target, as_seen))
      twins.compare()
    }
  })
}
