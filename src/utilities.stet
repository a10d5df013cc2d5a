// The routes for utilities and their people.
import error
import json { Json }
import settings
import server/http { Created, Reply, Request, Response, SignedIn }
import server/private_rows { Private }
import server/saved_state
import server/verbs { Verbs }
import ./access
import ./founding
import ./paging { Page, Wanted }
import ./room
import ./state { database, Name, Person, Role, Utility }

pub fn add_routes(edit router: http.Router<Text>) {
  router.write("POST /utilities", found)
  router.read("GET /utilities", list)
  router.read("GET /utilities/:utility/people", list_people)
  router.write("PUT /utilities/:utility/people/:name", set_person)
  router.write("DELETE /utilities/:utility/people/:name", remove_person)
}

// `code` may be any JSON, since a server that has no founding code ignores it.
data NewUtility is Json { name: Name, code: json.RawJson? }

data UtilityView is Json { id: Text, name: Text, role: Role, founded_by: Text }

fn found(caller: SignedIn<Text>, request: Request, new: NewUtility) -> Response {
  claim before saved_state.Database.write(_, _, _, _) { founding.Policy.require_code returned _ }

  code = json.try_decode<Text>(new.code?.text() else "null")
  settings.Given<founding.Policy>.get().require_code(code)
  measurement = room.measure()
  database.write(request, caller, (state, tx) => {
    measurement.require_below_overfull(state)
    id = tx.new_id()
    founder = tx.members.get(tx.user_id) else panic("a caller is a member")
    state.utilities.insert(id, Private(id, Utility { name: new.name, founder: founder.id }))
    state.people.insert((id, founder.id), Private(id, Person { name: founder.name, role: :admin }))
    Created(UtilityView { id, name: new.name, role: :admin, founded_by: founder.name }).respond()
  })
}

// Lists the utilities that the caller is in.
fn list(caller: SignedIn<Text>, request: Request, wanted: Wanted) -> Page<UtilityView> {
  places = access.read(request, caller, state => {
    rows = state.people.all_with_key(it => it.member, caller.id)
    rows.page<(Text, Utility, Role)>(wanted.from, wanted.limit, ((id, _), person) => {
      viewer = access.viewer_for(state, caller, id)
      utility = state.utilities.get(id) else panic("a utility is never removed")
      (id, viewer.open(utility), viewer.open(person).role)
    })
  })

  // This comes after the read, so that it has even a founder who has only just signed up.
  members = database.members()
  items = places.items.map(((id, utility, role)) => {
    founder = members.get(utility.founder) else panic("an account is never removed")
    UtilityView { id, name: utility.name, role, founded_by: founder.name }
  })

  Page { items, next: places.next }
}

data PersonView is Json { name: Text, role: Role }

fn list_people(
  caller: SignedIn<Text>,
  request: Request,
  utility: Str,
  wanted: Wanted,
) -> Page<PersonView> {
  access.read(request, caller, state => {
    viewer = access.viewer_for(state, caller, utility)
    Page(
      state.people.all().under(utility).page<PersonView>(wanted.from, wanted.limit, (_, stored) => {
        Person { name, role } = viewer.open(stored)
        PersonView { name, role }
      })
    )
  })
}

data NewRole is Json { role: Role }

// Adds someone who has an account, or changes their role.
fn set_person(
  caller: SignedIn<Text>,
  request: Request,
  utility: Str,
  name: Str,
  new: NewRole,
) -> Response {
  measurement = room.measure()
  stores_key = request.header("idempotency-key") is not none
  access.write(request, caller, utility, (state, tx) => {
    access.writer_for(state, tx, utility).require_admin()
    member = error.found(tx.members.any_by_name(name))

    // An admin could take an address for proof of who has the account, but anyone can type one.
    if member.unconfirmed and not state.is_in(utility, member.id) {
      fail error.conflict(
        "email addresses aren't checked, so ask them to sign up with a name that has no @",
        code: "unconfirmed_address",
      )
    }

    // A new person takes room, and so does an idempotency key, which is stored with its reply. A
    // change of role takes none, so without a key it can be made however full the server is.
    is_new = not state.is_in(utility, member.id)
    if is_new or stores_key { measurement.require_below_overfull(state) }
    state.people.put((utility, member.id), Private(utility, Person {
      name: member.name,
      role: new.role,
    }))

    http.json_of(200, PersonView { name: member.name, role: new.role })
  })
}

// Nobody is asked before they're added, so anyone may remove themselves.
fn remove_person(caller: SignedIn<Text>, request: Request, utility: Str, name: Str) -> Response {
  access.write(request, caller, utility, (state, tx) => {
    viewer = access.writer_for(state, tx, utility)
    member = error.found(tx.members.any_by_name(name))
    if not state.is_in(utility, member.id) { fail error.not_found() }
    viewer.require_admin_or(member.id)
    state.people.remove((utility, member.id))
    http.empty(204)
  })
}
