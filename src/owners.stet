// Whoever runs the server can remove an owner as it starts. No request can, so that a stolen
// account can't remove the others.
import logging
import settings
import server/db
import server/members
import server/members_sql
import ./access { accounts, owner_role }

// Removes the owner that REMOVE_OWNER names, and fails if they're the only one.
pub fn remove_from_env() {
  name = settings.text("REMOVE_OWNER") else return
  if name.is_empty() { return }

  owner = members_sql.by_name(name) else return warn_of_no_owner(name)
  if owner.role < owner_role { return warn_of_no_owner(name) }

  // The database keeps the last owner, since another server may be removing the rest just now.
  db.transaction(tx => {
    members.remove_account(edit tx, owner.id, members.allowed_by_app(), accounts)
  }) catch e {
    if e.status == 404 { return warn_of_no_owner(name) }  // Another server removed them first.
    if e.cause is :rejected {
      fail settings.invalid("REMOVE_OWNER", "names the only owner, so add another by ADMIN_NAME")
    }

    fail e
  }

  logging.info("REMOVE_OWNER removed an owner", [("name", "{owner.name}")])
}

fn warn_of_no_owner(name: Str) {
  logging.warn("REMOVE_OWNER names no owner, so nobody was removed", [("name", "{name}")])
}
