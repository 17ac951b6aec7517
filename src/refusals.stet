// The refusals that the routes of several modules give.
import error

pub fn id_taken() -> error.Error { error.conflict("that id is in use", code: "taken") }

// For a field that names a member or a record which doesn't exist.
pub fn unknown(field: Str, take reason: error.Sentence) -> error.Error {
  error.with_field(error.bad_request(reason, code: "unknown"), field)
}

pub fn not_in_catalog(field: Str) -> error.Error { unknown(field, "isn't in the catalog") }
