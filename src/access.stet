// Who is calling, and which rows they may reach. A statement takes each table from a function here.
import error
import sql
import server/api_keys_sql
import server/auth
import server/http
import server/members
import server/members_sql
import server/tables

// ## Callers

pub const admin_role = 1

// An owner is an admin who was named in the settings, and who can also add and remove the others.
pub const owner_role = 2

pub type Admin = http.Staff<Text>

pub fn check_is_owner(admin: Admin) {
  if admin.role < owner_role { fail error.forbidden("Only an owner may do that.") }
}

pub const accounts = members_sql.Accounts { options: members.Options { idle_timeout: 12h } }

// A machine's key is never staff, and only works on routes that have these options.
pub const machines_only = http.Options { caller_kinds: ["device"] }

pub fn sign_in(request: http.SignInRequest) -> auth.SignIn<Text> {
  by_session = members_sql.identify_caller(request, accounts)
  if by_session is not :unknown { return by_session }
  api_keys_sql.by_api_key(request.bearer(), members_sql.account_of)
}

// ## Tables

pub type UpgradeSteps {}

UpgradeSteps is tables.Shared {
  name = "upgrade_step"
  fixed = ["version"]
}

pub fn steps() -> sql.Rows<UpgradeSteps> { UpgradeSteps.rows().read_only() }

pub fn steps_for_admin(_: Admin) -> sql.Writable<UpgradeSteps, sql.Everyone> { UpgradeSteps.rows() }

pub type Machines {}
Machines is tables.Shared { name = "machine" }

pub fn machines_for_admin(_: Admin) -> sql.Writable<Machines, sql.Everyone> { Machines.rows() }

pub type LastEdits {}
LastEdits is tables.Shared { name = "last_edit" }

pub fn last_edits_for_admin(_: Admin) -> sql.Writable<LastEdits, sql.Everyone> { LastEdits.rows() }

pub type OwnMachine = sql.Writable<Machines, sql.Everyone>

// Fails with 401 unless the caller signed in with a machine's key.
pub fn own_machine(caller: http.SignedIn<Text>) -> OwnMachine {
  id = api_keys_sql.device_of(caller).to_int() else panic("a key's device is a machine's id")
  Machines.rows().where("id = {id}")
}

pub type BootOrder {}
BootOrder is tables.Shared { name = "boot_order" }

pub fn boot_order_for_admin(_: Admin) -> sql.Rows<BootOrder> { BootOrder.rows().read_only() }

pub fn boot_order(_: OwnMachine) -> sql.Writable<BootOrder, sql.Everyone> { BootOrder.rows() }
