// The refusals that say which field of a request is at fault.
import error { Error, Sentence }

// Returns a 400.
pub fn bad_field(field: Str, reason: Sentence, code: Sentence = "") -> Error {
  error.with_field(error.bad_request(reason, code), field)
}

// Returns a 409.
pub fn conflict_at(field: Str, reason: Sentence, code: Sentence) -> Error {
  error.with_field(error.conflict(reason, code), field)
}
