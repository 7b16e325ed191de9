// Who is calling, and which rows they may reach. A statement takes each table from a function here.
import sql
import server/auth
import server/http
import server/members
import server/members_sql
import server/tables

// ## Callers

pub const admin_role = 1

pub type Admin = http.Staff<Text>

pub const accounts = members_sql.Accounts { options: members.Options { idle_timeout: 12h } }

pub fn sign_in(request: http.SignInRequest) -> auth.SignIn<Text> {
  members_sql.identify_caller(request, accounts)
}

// ## Tables

pub type UpgradeSteps {}

UpgradeSteps is tables.Shared {
  name = "upgrade_step"
  fixed = ["version"]
}

pub fn steps() -> sql.Rows<UpgradeSteps> { UpgradeSteps.rows().read_only() }

pub fn steps_for_admin(_: Admin) -> sql.Writable<UpgradeSteps, sql.Everyone> { UpgradeSteps.rows() }

pub type Machines {}
Machines is tables.Shared { name = "machine" }

pub fn machines_for_admin(_: Admin) -> sql.Writable<Machines, sql.Everyone> { Machines.rows() }
