// The tables. The tests check every statement in the program against them.
import server/api_keys_sql
import server/db
import server/db_rules
import server/idempotency_sql
import server/members_sql
import server/session_sql

pub type Migrations {}

// At startup the server runs any of these that it hasn't run before. To change a table, add a step
// at the end, and never edit one that has run.
pub Migrations is db.Schema {
  steps = [
    // Another app has another id, so neither starts on the other's database.
    db.app_id("3aec3bf44c4e57a4"),
    idempotency_sql.create_table,
    members_sql.create_table,
    session_sql.create_table,
    db.step(
      "create_upgrade_step",
      """
        create table upgrade_step (
          version bigint primary key check (version >= 2),
          previous bigint generated always as (nullif(version - 1, 1)) stored references upgrade_step,
          revision bigint not null default 1,
          step json not null)
        """,
    ),
    db.step(
      "create_machine",
      """
        create table machine (
          id bigserial primary key,
          name text not null unique,
          revision bigint not null default 1,
          version bigint not null,
          last_step bigint generated always as (nullif(version, 1)) stored references upgrade_step,
          keys json not null)
        """,
    ),
    db_rules.on_update("never_downgraded", "machine", "new.version >= old.version"),
    db.step(
      "add_step_is_frozen",
      "alter table upgrade_step add column is_frozen boolean not null default false",
    ),
    db_rules.on_update("frozen_step_is_final", "upgrade_step", "not old.is_frozen"),
    api_keys_sql.create_table,

    // A stale edit or preview is noticed by revisions alone, so no write may go uncounted. Older
    // builds keep these rules too.
    db_rules.on_update(
      "config_edit_is_counted",
      "machine",
      """
        new.revision > old.revision
          or (new.revision = old.revision and new.version = old.version and new.keys::text = old.keys::text)
        """,
    ).ignorable(),
    db_rules.on_update(
      "step_edit_is_counted",
      "upgrade_step",
      """
        new.revision > old.revision
          or (new.revision = old.revision and new.step::text = old.step::text)
        """,
    ).ignorable(),
    db_rules.on_delete("step_is_kept", "upgrade_step", "false").ignorable(),

    // An owner's role is 2. Older builds never remove one.
    db_rules.on_delete(
      "last_owner_is_kept",
      "st_member",
      "old.role < 2 or exists (select 1 from st_member other where other.role >= 2)",
      message: "That's the only owner.",
    ).ignorable(),

    // The library uses each ADMIN_NAME once, but takes Émile and émile for two names. A login
    // doesn't, so a removed owner is remembered by the name that a login looks up.
    db.step(
      "create_removed_owner",
      """
        create table removed_owner (login_name text primary key);
        create function note_removed_owner() returns trigger
        language plpgsql set search_path from current as $$
        begin insert into removed_owner values (old.login_name); return null; end $$;
        create trigger note_removed_owner after delete on st_member
        for each row when (old.role >= 2) execute function note_removed_owner()
        """,
    ).ignorable(),
    db_rules.always(
      "removed_owner_stays_out",
      "st_member",
      "role < 2 or not exists (select 1 from removed_owner where login_name = st_member.login_name)",
      message: "That owner was removed.",
    ).ignorable(),

    // An older build neither records a boot nor protects one, so this isn't ignorable.
    db.step("add_machine_booted", "alter table machine add column booted bigint"),

    // With `config_edit_is_counted`, this keeps a boot from changing the config too.
    db_rules.on_update(
      "boot_changes_nothing_else",
      "machine",
      "new.booted is not distinct from old.booted or (new.revision = old.revision and new.name = old.name)",
    ).ignorable(),
    db_rules.on_update(
      "not_upgraded_past_last_boot",
      "machine",
      "new.booted is null or new.booted >= new.version",
    ),

    // A machine's config as it was just before its latest edit. An older build's edit isn't kept,
    // but `revision` shows that there has been one.
    db.step(
      "create_last_edit",
      """
        create table last_edit (
          machine_id bigint primary key references machine on delete cascade,
          revision bigint not null,
          version bigint not null,
          keys json not null)
        """,
    ).ignorable(),

    // A machine has been saved through the steps above `saved_from`, up to its version. From here
    // on, only an older build sets a step's own `is_frozen`, which is for good.
    db.step(
      "add_machine_saved_from",
      """
        alter table machine add column saved_from bigint;
        create function note_saved_from() returns trigger language plpgsql as $$
        begin new.saved_from = coalesce(old.saved_from, old.version); return new; end $$;
        create trigger note_saved_from before update on machine
        for each row when (new.version > old.version) execute function note_saved_from()
        """,
    ),

    // This also stops an older build's edit. As one of db_rules, it would have every save, addition
    // and deletion of a machine take turns to commit.
    db.step(
      "step_in_use_is_not_edited",
      """
        create function refuse_step_in_use() returns trigger
        language plpgsql set search_path from current as $$
        begin
          if exists (select 1 from machine where saved_from < old.version and version >= old.version) then
            raise check_violation using message = 'a machine was saved through this step';
          end if;
          return new;
        end $$;
        create trigger refuse_step_in_use before update on upgrade_step
        for each row when (new.revision <> old.revision) execute function refuse_step_in_use()
        """,
    ),

    // The numbers of the last boot that a machine asked for, and of the one that its `booted` is
    // from.
    db.step(
      "create_boot_order",
      """
        create table boot_order (
          machine_id bigint primary key references machine on delete cascade,
          asked bigint not null default 1,
          decided bigint not null default 0 check (decided <= asked))
        """,
    ).ignorable(),
  ]
}
