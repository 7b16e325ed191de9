// The database's library refuses a NUL, but doesn't say where it was. These refuse it first, with
// the request's field. `Value` can't have this rule, since a type that's saved can't be narrowed.
import error
import ./step { Keys, Step }

pub fn refuse_in_text(field: Str, text: Str) {
  if text.has('\0') {
    fail error.with_field(error.bad_request("can't have a NUL"), field)
  }
}

pub fn refuse_in_keys(field: Str, keys: Keys) {
  for name, value in keys { refuse_in_text("{field}.{name}", value) }
}

pub fn refuse_in_step(field: Str, sent: Step) {
  for name, split in sent.splits {
    refuse_in_text("{field}.splits.{name}.separator", split.separator)
  }

  refuse_in_keys("{field}.defaults", sent.defaults)
}
