// Keeps a fleet's boot configs, and upgrades them through each schema version. Any number of copies
// can share the database. NOTES.md lists the rules that must always hold.

import cores
import settings
import system
import server/account
import server/config
import server/db { Db }
import server/http
import server/members
import server/session
import server/session_sql
import ./access
import ./admins
import ./boot
import ./boot_order
import ./database
import ./last_edits
import ./locks
import ./machine_keys
import ./machines
import ./owners
import ./previews
import ./refusals
import ./rollouts
import ./schema
import ./step_routes

// Only these write the machines, their boots, their last edits and the steps, so that a new route
// can't go round their claims.
claim never uses Db.write except [
  boot.boot_and_record,
  boot_order.arrive,
  boot_order.decide,
  last_edits.remember,
  last_edits.take_replaced,
  machines.add_machine,
  machines.save_config,
  machines.delete_machine,
  step_routes.add_step,
  step_routes.replace_step,
]

// Nothing else writes a step's row, so saves of different machines can't deadlock on one.
claim never uses access.steps_for_admin except [step_routes.add_step, step_routes.replace_step]

// A stored config is only replaced by an admin's edit, its undo or an approved upgrade, and only in
// the transaction that locked and read it.
claim never uses machines.save_config except [
  last_edits.undo,
  machines.replace_config,
  previews.save_one,
]

claim never uses previews.save_one except [previews.save, rollouts.save]

claim before machines.save_config(_, _, _, machine, _) inside db.transaction {
  any machines.lock returned found { identical(found, machine) }
}

// The steps are locked for each such write, and its handler claims to read them after that.
claim before machines.save_config inside db.transaction { locks.hold_steps returned _ }

// A step's writer waits for the others first, so no line of them forms ahead of a boot.
claim never uses locks.lock_steps except [step_routes.add_step, step_routes.replace_step]

claim before locks.lock_steps inside step_routes.add_step, step_routes.replace_step {
  locks.wait_for_other_writers returned _
}

// A config is checked against its machine's last boot by every stored step on the way there.
claim before machines.save_config(_, _, steps, machine, _) inside db.transaction {
  any schema.read_steps(_, from, to) returned stored {
    identical(stored, steps) and from <= machine.version and (machine.booted else to) <= to
  }
}

// A stored version only changes by an upgrade, through every stored step on the way.
claim before machines.save_config(_, _, _, machine, config) inside db.transaction {
  config.version == machine.version
    or schema.stored_steps_give(machine.config(), config.version, config)
}

// Only an edit leaves something to undo, and only an undo uses that up.
claim never uses last_edits.remember except [machines.replace_config]
claim never uses last_edits.take_replaced except [last_edits.undo]

// Only the startup can overrule an owner's rank, after ADMIN_NAME is added and before any request.
claim never uses members.remove_account except [admins.remove_admin, owners.remove_from_env]
claim never uses members.allowed_by_app except [owners.remove_from_env]

claim before owners.remove_from_env {
  members.add_admin_from_env returned _ and http.serve never called
}

// Every route is for admins alone, apart from signing in and two that only read.
claim before http.Router.adds(_, route, _) {
  route.entry is :staff
    or route.text == "POST /login"
    or (not route.writes and route.text == "GET /boot" and route.entry is :credential)
    or (not route.writes and route.text == "GET /healthz")
}

// The one thing that a read saves is the version that a machine has booted.
claim never uses db.beside_the_request except [boot.fetch_config]

fn add_routes(edit router: http.Router<Text>) {
  // A write that's sent twice is caught by its name, version or revision.
  router.ignore_idempotency_keys()

  admins.add_routes(edit router)
  step_routes.add_routes(edit router)
  machines.add_routes(edit router)
  last_edits.add_routes(edit router)
  previews.add_routes(edit router)
  rollouts.add_routes(edit router)
  machine_keys.add_routes(edit router)
  boot.add_routes(edit router)
  router.health("/healthz", () => true)
}

// HOSTS lists the names that the server answers to, and DATABASE_URL names the database.
fn main() {
  system.private_file_modes()
  host = settings.host("HOST") else "127.0.0.1"
  port = settings.port("PORT") else 8080
  http_config = http.Config { max_body: 65_536, staff_role: access.admin_role }

  // Check the settings first, since a migration can't be undone.
  http_config.validate(host)
  session.bearer_only()
  account.reserve_hash_memory()

  // A handler locks what it checks before it writes, as locks.stet says.
  var opened = db.open_from_settings(db.all_read_committed())
  opened.migrate<database.Migrations>()

  with Db = opened, session.Sessions = session_sql.in_db() {
    members.add_admin_from_env("ADMIN_NAME", "ADMIN_PASSWORD", access.accounts, access.owner_role)
    owners.remove_from_env()
    cores.each(config.core_count(port), _ => {
      http.serve(host, port, http_config, access.sign_in, refusals.reply, add_routes)
    })
  }
}
