// A refusal that's about one machine among many. Its field names the machine, so its message has to
// name the key, and an Error's own message can't hold text that came from a request.
import error { Error }
import json
import server/http { Request, Response }

const field_prefix: Str = "machines."

// Returns `e` with the machine as its field, and `why` as its message.
pub fn about_machine(take e: Error, id: Int, why: Str) -> Error {
  error.with_sentence(error.with_field(e, "{field_prefix}{id}"), `{why}`, [("why", why)])
}

// Like `about_machine`, with what `e` would have said by itself.
pub fn naming_machine(take e: Error, id: Int) -> Error {
  if error.field_of(e).starts_with(field_prefix) { return e }
  why = e.public_message()
  about_machine(e, id, why)
}

// The reply to any failure, in the library's usual form.
pub fn reply(request: Request, e: Error) -> Response {
  field = error.field_of(e)
  if not field.starts_with(field_prefix) { return http.json_errors(request, e) }
  (_, [(_, why)]) = e.sentence() else return http.json_errors(request, e)

  var body = json.object().put("error", "{field}: {why}")
  if not e.client_code().is_empty() { body = body.put("code", e.client_code()) }
  http.json(e.status, body.put("field", field).finish())
}
