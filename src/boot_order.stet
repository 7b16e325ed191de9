// Of a machine's boots that get a config, the one that was asked for last decides its `booted`. So
// a boot takes a number as it arrives, before it waits for anything. The numbers have a table of
// their own, since a rollout can keep the machine's row locked for seconds.
import error
import server/db { Tx }
import ./access { OwnMachine }
import ./upgrade { Version }

// Whether a boot at this version has nothing to record, and no earlier boot to overrule.
pub fn is_settled(own: OwnMachine, version: Version) -> Bool {
  db.one<Int>("""
    select id from {own} where booted = {version} and not exists (
      select 1 from {access.boot_order(own)} where machine_id = machine.id and asked > decided)
    """)
    is not none
}

// Commits at once. Fails with 404 if the machine has been deleted.
pub fn take_number(own: OwnMachine) -> Int {
  error.found(db.execute_one<Int>("""
    insert into {access.boot_order(own)} (machine_id) select id from {own} for key share
    on conflict (machine_id) do update set asked = boot_order.asked + 1 returning asked
    """))
}

// Call this for a boot that has its config. Returns false if a later one has had its own. Otherwise
// no other boot of the machine decides until this transaction ends.
pub fn decide(edit tx: Tx, own: OwnMachine, number: Int) -> Bool {
  tx.execute_and_count("""
    update {access.boot_order(own)} set decided = {number}
    where machine_id = (select id from {own}) and decided < {number}
    """)
    > 0
}
