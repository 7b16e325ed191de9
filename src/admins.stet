// The routes for admins' accounts.
import json { Json }
import server/account { Password }
import server/db { Tx }
import server/http { Anyone, Created, NoLimit, Request, Response }
import server/members
import server/members_sql
import server/verbs { Verbs }
import ./access { Admin, accounts }

pub fn add_routes(edit router: http.Router<Text>) {
  router.write("POST /logout", log_out)
  router.read("GET /admins", list_admins)
  router.change("DELETE /admins/:id", remove_admin)
  router.with(members.slow, group => {
    group.write("POST /login", log_in)
    group.write("POST /password", change_password)
    group.write("POST /admins", add_admin)
  })
}

// The library slows down whoever guesses at passwords.
fn log_in(_: Anyone<NoLimit>, request: Request) -> Response {
  members.log_in_by_name(request, accounts)
}

fn log_out(admin: Admin, request: Request) -> Response {
  members.log_out(request, http.caller_of_staff(admin), accounts)
}

data PasswordChange is Json { password: Password, new_password: Password }

// Ends all of the admin's sessions, and replies with the token of a new one.
fn change_password(admin: Admin, request: Request, sent: PasswordChange) -> Response {
  caller = http.caller_of_staff(admin)
  members.new_password(request, caller, sent.password, sent.new_password, accounts, (_, member) => {
    member.to_response()
  })
}

data Listed is Json { id: Text, name: Text, role: Int }
data AdminList is Json { items: List<Listed> }

fn list_admins(_: Admin) -> AdminList {
  everyone = members_sql.list().items
  AdminList { items: everyone.map(it => Listed { id: it.id, name: it.name, role: it.role }) }
}

data NewAdmin is Json { name: Text, first_password: Text, password: Password }

// `password` is the owner's own, so that a stolen session can't be turned into an account.
fn add_admin(owner: Admin, request: Request, new: NewAdmin) -> Created<Listed> {
  access.check_is_owner(owner)
  members.confirm_caller(request, http.caller_of_staff(owner), new.password, accounts)
  hash = members.hash_password(new.first_password, accounts)
  Created(db.transaction(tx => {
    added = members.add_account(edit tx, new.name, hash, accounts)
    members.set_role(edit tx, added.id, access.admin_role, members.as_staff(owner), accounts)
    Listed { id: added.id, name: added.name, role: access.admin_role }
  }))
}

// The keys that they issued belong to the machines, and go on working.
fn remove_admin(owner: Admin, edit tx: Tx, id: Str) {
  access.check_is_owner(owner)
  members.remove_account(edit tx, id, members.as_staff(owner), accounts)
}
