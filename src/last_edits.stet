// An admin takes back a machine's latest edit. What that replaced is kept in a table of its own, so
// that a boot or a rollout never reads it. The machine's lock covers its row there too.
import error
import json { Json }
import sql { Row }
import server/db { Tx }
import server/http
import server/verbs { Verbs }
import ./access { Admin }
import ./locks
import ./machines { Machine }
import ./queues { Queue }
import ./schema
import ./step { Keys }
import ./upgrade { Config, Version }

pub fn add_routes(edit router: http.Router<Text>) {
  router.with(schema.long_upgrades, group => group.write("POST /machines/:id/undo", undo_in_turn))
}

// A machine as it was just before its latest edit.
data Replaced is Row { revision: Int, version: Version, keys: json.AsText<Keys> }

// Call this just before an edit is saved. The database copies the keys, which may be megabytes.
pub fn remember(admin: Admin, edit tx: Tx, machine: Machine) {
  tx.execute("""
    insert into {access.last_edits_for_admin(admin)} (machine_id, revision, version, keys)
    values ({machine.id}, {machine.revision}, {machine.version},
      (select keys from {access.machines_for_admin(admin)} where machine.id = {machine.id}))
    on conflict (machine_id) do update
    set revision = excluded.revision, version = excluded.version, keys = excluded.keys
    """)
}

// Returns what was kept for the machine, and forgets it unless the transaction is rolled back.
fn take_replaced(admin: Admin, edit tx: Tx, id: Int) -> Replaced? {
  tx.execute_one<Replaced>("""
    delete from {access.last_edits_for_admin(admin)} where machine_id = {id}
    returning revision, version, keys
    """)
}

fn nothing_to_undo() -> error.Error {
  error.conflict("The machine has no edit to undo.", code: "nothing_to_undo")
}

data Undo is Json { revision: Int }

fn undo_in_turn(admin: Admin, id: Int, sent: Undo) -> Machine {
  Queue.configs.run(() => db.transaction(tx => undo(admin, edit tx, id, sent)))
}

fn undo(admin: Admin, edit tx: Tx, id: Int, sent: Undo) -> Machine {
  // What's stored is what was kept for that machine, from just before the revision that the admin
  // last read. So nothing is taken back but one change, which they've seen.
  claim before machines.save_config(_, _, _, machine, config) {
    machines.was_found(id, machine)
      and machine.revision == sent.revision
      and any take_replaced(_, _, asked) returned some(replaced) {
        asked == id
          and replaced.revision + 1 == machine.revision
          and config.version == replaced.version
          and identical(config.keys, replaced.keys.value)
      }
  }

  claim if succeeds {
    any machines.save_config returned saved { identical(result, saved.machine) }
  }

  // An undo of the machine's latest change, at the stored revision, only fails in `save_config`.
  claim if fails {
    locks.hold_steps failed _
      or machines.lock failed _
      or take_replaced failed _
      or take_replaced returned none
      or schema.read_steps failed _
      or machines.save_config failed _
      or any machines.lock returned machine {
        machine.revision != sent.revision or any take_replaced returned some(replaced) {
          replaced.version != machine.version or replaced.revision + 1 != machine.revision
        }
      }
  }

  claim before take_replaced { machines.lock returned _ }
  claim before schema.read_steps { locks.hold_steps returned _ }

  locks.hold_steps(edit tx)
  machine = machines.lock(admin, edit tx, id)
  machines.check_revision(sent.revision, machine.revision)
  replaced = take_replaced(admin, edit tx, id) else fail nothing_to_undo()
  if replaced.version != machine.version {
    fail error.conflict("An upgrade has been saved since that edit.", code: "downgrade")
  }

  // An older build has edited the machine since, and didn't keep what it replaced.
  if replaced.revision != machine.revision - 1 { fail nothing_to_undo() }

  steps = machine.read_steps(edit tx, machine.version)
  config = Config { version: replaced.version, keys: replaced.keys.value }
  machines.save_config(admin, edit tx, steps, machine, config).machine
}
