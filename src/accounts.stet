// Signing up, logging in and out, and changing a password.
import error
import json { Json }
import unicode
import server/account { Password }
import server/http { Anyone, NoLimit, Request, Response, SignedIn }
import server/members
import server/verbs { Verbs }
import ./room
import ./state { database }

pub fn add_routes(edit router: http.Router<Text>) {
  router.write("POST /logout", log_out)

  // These hash a password, so they get a longer time limit.
  router.with(members.slow, group => {
    group.write("POST /join", join)
    group.write("POST /login", log_in)
    group.write("POST /password", change_password)
  })
}

// server/members limits the rate of these two itself.
fn join(_: Anyone<NoLimit>, request: Request) -> Response {
  room.require_below_overfull_now()
  members.sign_up_by_name(request, database)
}

fn log_in(_: Anyone<NoLimit>, request: Request) -> Response {
  members.log_in_by_name(request, database)
}

fn log_out(caller: SignedIn<Text>, request: Request) -> Response {
  members.log_out(request, caller, database)
}

// These are text, since a `Password` can't be compared.
data PasswordChange is Json { old_password: Text, new_password: Text }

fn change_password(caller: SignedIn<Text>, request: Request, sent: PasswordChange) -> Response {
  (from, to) = (Password(sent.old_password), Password(sent.new_password))
  members.new_password(request, caller, from, to, database, (_, member) => {
    // The library makes all of sign-up's checks but this one.
    if loose_spelling(sent.new_password) == loose_spelling(member.name) {
      fail error.bad_request(
        "the password can't be the name that you sign in with",
        code: "bad_password",
      )
    }

    // Passwords are hashed in NFC, so the old one would still log in.
    if unicode.nfc(sent.new_password) == unicode.nfc(sent.old_password) {
      fail error.bad_request(
        "the new password has to differ from the old one",
        code: "bad_password",
      )
    }

    http.json_of(200, member)
  })
}

// How sign-up compares a password with the name. Passing through upper case makes ß match ss.
fn loose_spelling(text: Str) -> Text {
  unicode.lower_simple(unicode.upper(unicode.lower_simple(unicode.nfc(unicode.trim(text)))))
}
