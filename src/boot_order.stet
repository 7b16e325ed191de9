// Of a machine's boots that get a config, the one that was asked for last decides its `booted`. So
// a boot takes a number as it arrives, before it waits for anything. The numbers have a table of
// their own, since a rollout can keep the machine's row locked for seconds.
import error
import sql { Row }
import server/db { Tx }
import server/row
import ./access { Admin, OwnMachine }
import ./upgrade { Version }

// The machine, unless one of its boots may still be waiting to decide.
pub fn if_settled(own: OwnMachine) -> OwnMachine {
  own.where("""
    not exists (select 1 from {access.boot_order(own)} where machine_id = machine.id and asked > decided)
    """)
}

pub type Arrival =
  | decided         // `booted` is this boot's version already, so there's nothing left to record.
  | undecided(Int)  // If the boot gets a config, it has to call `decide` with this number.

// Gives a boot its number. One at the `booted` version is sure of a config (NOTES.md, rule 9), so
// it decides at once. Fails with 404 if the machine is gone.
pub fn arrive(edit tx: Tx, own: OwnMachine, version: Version) -> Arrival {
  number = error.found(tx.execute_one<Int>("""
    insert into {access.boot_order(own)} (machine_id) select id from {own} for key share
    on conflict (machine_id) do update set asked = boot_order.asked + 1 returning asked
    """))

  // That locked the row, so no earlier boot changes `booted` from here on.
  is_as_before = tx.one<Int>("select id from {own} where booted = {version}") is not none
  if is_as_before and decide(edit tx, own, number) { :decided } else { :undecided(number) }
}

// Call this for a boot that gets a config. Returns false if a later one has decided. Otherwise
// no other boot of the machine decides until this transaction ends.
pub fn decide(edit tx: Tx, own: OwnMachine, number: Int) -> Bool {
  changed = tx.execute_and_count("""
    update {access.boot_order(own)} set decided = {number}
    where machine_id = (select id from {own}) and decided < {number}
    """)
  changed > 0
}

// The fleet's boots that have a number and haven't decided. `decided` goes up with each that does.
pub data Backlog is Row { is_empty: Bool, decided: Int }

pub fn backlog(admin: Admin, edit tx: Tx) -> Backlog {
  row.required(tx.one<Backlog>("""
    select count(*) filter (where asked > decided) = 0 as is_empty, coalesce(sum(decided), 0) as decided
    from {access.boot_order_for_admin(admin)}
    """))
}
