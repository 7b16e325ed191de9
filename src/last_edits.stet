// What each machine's latest edit replaced. It's in a table of its own, so that a boot or a rollout
// never reads it. Call these with the machine locked.
import server/db { Tx }
import ./access { Admin }
import ./machines { Machine }

// Call this just before an edit is saved. The database copies the keys, which may be megabytes.
pub fn remember(admin: Admin, edit tx: Tx, machine: Machine) {
  tx.execute("""
    insert into {access.last_edits_for_admin(admin)} (machine_id, revision, version, keys)
    values ({machine.id}, {machine.revision}, {machine.version},
      (select keys from {access.machines_for_admin(admin)} where machine.id = {machine.id}))
    on conflict (machine_id) do update
    set revision = excluded.revision, version = excluded.version, keys = excluded.keys
    """)
}
