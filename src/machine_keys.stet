// Admins issue and revoke the API keys that machines sign in with.
import error
import json { Json }
import server/account
import server/api_keys_sql
import server/auth
import server/db { Tx }
import server/http { Request, Response }
import server/idempotency_sql
import server/members
import server/verbs { Verbs }
import ./access { Admin, accounts }
import ./machines
import ./nul

pub fn add_routes(edit router: http.Router<Text>) {
  router.read("GET /machines/:id/api-keys", list_keys)
  router.write("DELETE /machines/:id/api-keys/:key_id", revoke_key)
  router.with(members.slow, group => group.write("POST /machines/:id/api-keys", issue_key))
}

data NewKey is Json { label: Text, password: account.Password }

// A key outlasts the session that makes it, so a stolen session mustn't be enough to make one.
fn issue_key(admin: Admin, request: Request, id: Int, new: NewKey) -> Response {
  nul.refuse_in_text("label", new.label)
  caller = http.caller_of_staff(admin)
  members.confirm_caller(request, caller, new.password, accounts)
  rights = api_keys_sql.device_key_rights("{id}")
  options = api_keys_sql.Options { sessions: accounts.sessions() }
  idempotency_sql.write(request, caller, tx => {
    _ = machines.lock(admin, edit tx, id)  // So that a deletion can't miss this key.
    token = auth.new_prefixed_token("key_")
    key = api_keys_sql.add(edit tx, caller, new.label, token, options, rights)
    http.json(201, json.encode(key)).with_token("key", token)
  })
}

data KeyList is Json { items: List<api_keys_sql.Key> }

fn list_keys(admin: Admin, id: Int) -> KeyList {
  _ = db.snapshot(tx => machines.find(admin, edit tx, id))
  KeyList { items: api_keys_sql.list_device_keys("{id}") }
}

// A mistyped id gets 404, so that nobody thinks that a key has stopped working when it hasn't.
fn revoke_key(_: Admin, id: Int, key_id: Str) {
  if not api_keys_sql.list_device_keys("{id}").any(key => key.id == key_id) {
    fail error.not_found()
  }

  db.transaction(tx => api_keys_sql.revoke_device_keys(edit tx, "{id}", key_id))
}
