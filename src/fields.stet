// Checks on a request's fields that their types can't make.
import error

// Fails with a 400 that names the field, as one that doesn't fit its type does.
pub fn check(field: Str, holds: Bool, message: Literal) {
  claim succeeds == holds

  _ = error.check_field(field, if holds { some(()) } else { none }, message)
}
