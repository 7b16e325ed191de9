// The machines, and the routes by which admins keep each one's config.
import error
import json { Json }
import sql { Row }
import server/api_keys_sql
import server/db { Db, Page, Tx }
import server/http { Created }
import server/owned
import server/row
import server/verbs { Verbs }
import ./access { Admin }
import ./last_boots
import ./last_edits
import ./locks
import ./nul
import ./queues { Queue }
import ./schema { StoredSteps }
import ./step { Keys, Name, max_keys }
import ./upgrade { Config, Version, first_version }
import ./work { Work }

// The largest config fits, even if JSON escapes every byte of it.
const whole_configs = http.Options { max_body: 16 << 20, cpu: 2s }

pub fn add_routes(edit router: http.Router<Text>) {
  router.read("GET /machines", list_machines)
  router.change("DELETE /machines/:id", delete_machine)
  router.with(whole_configs, group => {
    group.change("POST /machines", add_machine)
    group.query("GET /machines/:id", find)
    group.write("PUT /machines/:id", replace_in_turn)
  })
}

// `revision` goes up each time that the config is saved. `booted` is the version of the last boot
// that the machine asked for and got a config from.
pub data Machine is Row {
  id: Int,
  name: Name,
  revision: Int,
  version: Version,
  booted: Version?,
  keys: json.AsText<Keys>,
}

pub Machine is Json { writes_null = true }

pub fn Machine.config(self) -> Config {
  // The routes and their claims both call this, so it needs a claim of its own.
  claim result.version == @version and identical(result.keys, @keys.value)

  Config { version: @version, keys: @keys.value }
}

// The steps that take its config to the target, and on to the version that it last booted.
pub fn Machine.read_steps(self, edit tx: Tx, target: Version) -> StoredSteps {
  schema.read_steps(edit tx, @version, max(target, @booted else target))
}

pub fn find(admin: Admin, edit tx: Tx, id: Int) -> Machine {
  error.found(tx.find<Machine>(access.machines_for_admin(admin), id))
}

// Like `find`, but nobody else changes or deletes the machine until the transaction ends.
pub fn lock(admin: Admin, edit tx: Tx, id: Int) -> Machine {
  error.found(tx.find_for_update<Machine>(access.machines_for_admin(admin), id))
}

// Two transactions that locked the same machines in different orders would deadlock.
pub fn lock_in_order(admin: Admin, edit tx: Tx, ids: [Int]) {
  _ = tx.all<Int>("""
    select id from {access.machines_for_admin(admin)} where id = any({ids})
    order by id for no key update
    """)
}

// Whether this is what was locked and read for the machine that has this id.
pub spec fn was_found(id: Int, machine: Machine) -> Bool {
  any lock(_, _, asked) returned found { asked == id and identical(found, machine) }
}

// A machine as it was saved, and the work that it took to check its last boot.
pub data Checked { machine: Machine, work: Work }

// Every change to a stored config goes through here. `steps` has to reach the machine's last boot.
pub fn save_config(
  admin: Admin,
  edit tx: Tx,
  steps: StoredSteps,
  machine: Machine,
  config: Config,
) -> Checked {
  proved require config.version >= machine.version
  claim before Db.write { last_boots.still_boots(steps, machine, config) }

  // A config that still boots is only refused by the database.
  claim if fails and last_boots.still_boots(steps, machine, config) { Db.write called }

  work = last_boots.check(steps, machine, config)
  saved = row.required(tx.execute_one<Machine>("""
    update {access.machines_for_admin(admin)}
    set version = {config.version}, keys = {json.AsText(config.keys)}, revision = revision + 1
    where id = {machine.id} returning *
    """))
  Checked { machine: saved, work }
}

pub data Listed is Row { id: Int, name: Name, revision: Int, version: Version, booted: Version? }
pub Listed is Json { writes_null = true }

pub fn Machine.listed(self) -> Listed {
  Listed { id: @id, name: @name, revision: @revision, version: @version, booted: @booted }
}

fn list_machines(admin: Admin, paging: owned.Wanted<1_000>) -> Page<Listed> {
  db.page<Listed>(access.machines_for_admin(admin), "id", paging.page())
}

type SentKeys = Keys where it.size <= max_keys, "can't have over 500 keys"

data NewMachine is Json { name: Name, version: Version, keys: SentKeys }

fn add_machine(admin: Admin, edit tx: Tx, new: NewMachine) -> Created<Machine> {
  nul.refuse_in_keys("keys", new.keys)
  schema.check_version_exists(edit tx, new.version)
  added = tx.execute_one<Machine>("""
    insert into {access.machines_for_admin(admin)} (name, version, keys)
    values ({new.name}, {new.version}, {json.AsText<Keys>(new.keys)})
    on conflict (name) do nothing returning *
    """)
  Created(added else fail error.conflict("Another machine has that name.", code: "name_taken"))
}

pub fn check_revision(last_read: Int, stored: Int) {
  if last_read != stored {
    fail error.conflict("The config has changed since you read it.", code: "stale_revision")
  }
}

// It has no upper limit, so that every version above the stored one gets the same refusal.
type EditedVersion = Int where it >= first_version

data ConfigEdit is Json { revision: Int, version: EditedVersion, keys: SentKeys }

fn replace_in_turn(admin: Admin, id: Int, edited: ConfigEdit) -> Machine {
  Queue.configs.run(() => db.transaction(tx => replace_config(admin, edit tx, id, edited)))
}

fn replace_config(admin: Admin, edit tx: Tx, id: Int, edited: ConfigEdit) -> Machine {
  // What's stored is what was sent, and it only replaces the revision that the admin last read.
  claim before save_config(_, _, _, machine, config) {
    was_found(id, machine)
      and machine.revision == edited.revision
      and config.version == edited.version
      and identical(config.keys, edited.keys)
  }

  // It first asks for what it replaces to be kept.
  claim before save_config(_, _, _, machine, _) {
    any last_edits.remember(_, _, kept) returned _ { identical(kept, machine) }
  }

  claim if succeeds {
    any save_config returned saved { identical(result, saved.machine) }
  }

  claim before schema.read_steps { locks.hold_steps returned _ }

  nul.refuse_in_keys("keys", edited.keys)
  locks.hold_steps(edit tx)
  machine = lock(admin, edit tx, id)
  check_revision(edited.revision, machine.revision)
  if edited.version < machine.version { fail schema.error_for(:downgrade) }
  if edited.version > machine.version {
    fail error.conflict("Only a saved upgrade raises a config's version.", code: "needs_upgrade")
  }

  steps = machine.read_steps(edit tx, machine.version)
  config = Config { version: machine.version, keys: edited.keys }
  last_edits.remember(admin, edit tx, machine)
  save_config(admin, edit tx, steps, machine, config).machine
}

// Unlike `lock`, this doesn't read the keys, which may be megabytes.
fn lock_revision(admin: Admin, edit tx: Tx, id: Int) -> Int {
  error.found(
    tx.one<Int>(
      "select revision from {access.machines_for_admin(admin)} where id = {id} for update"
    )
  )
}

data Deletion is http.Query { revision: Int }

fn delete_machine(admin: Admin, edit tx: Tx, id: Int, deletion: Deletion) {
  // It only deletes the revision that the admin last read.
  claim before Db.write {
    any lock_revision(_, _, asked) returned stored { asked == id and stored == deletion.revision }
  }

  check_revision(deletion.revision, lock_revision(admin, edit tx, id))
  tx.must_change("delete from {access.machines_for_admin(admin)} where id = {id}")
  api_keys_sql.revoke_device_keys(edit tx, "{id}")
}
