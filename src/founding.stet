// The code that an operator gives to customers, so that strangers can't found utilities and fill
// the server.
import error
import settings { Secret }
import sha256

pub type Policy = open | by_code(Secret)

pub fn read_policy() -> Policy {
  // `settings` takes an empty variable for one that isn't set, which would leave the server open.
  if Env.get_hidden("FOUNDING_CODE") is none { return :open }

  if settings.secret("FOUNDING_CODE") is some(code) and code.expose().char_count() >= 16 {
    return :by_code(code)
  }

  fail settings.invalid("FOUNDING_CODE", "must have at least 16 characters")
}

pub fn Policy.require_code(self, sent: Text?) {
  claim succeeds == match self {
    :open => true
    :by_code(code) => sent is some(text) and text.bytes == code.expose().bytes
  }

  :by_code(code) = self else return
  if sent is some(text) and sha256.constant_time_eq(text, code.expose()) { return }
  fail error.forbidden("founding a utility takes the operator's code", code: "bad_code")
}
