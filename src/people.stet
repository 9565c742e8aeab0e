// The routes by which the admin enrolls people, and gives them roles and tokens. They need no
// `allow_when_full`, since a full store still takes small changes from `Staff`.
import codec
import error
import json { Json }
import server/auth
import server/http { Created, Reply, Request, Response, SignedIn, Staff }
import server/verbs { Verbs }
import ./access
import ./paging
import ./state { database, Person, PersonName, Role }

pub fn add_routes(edit router: http.Router<Text>) {
  router.read("GET /me", show_self)
  router.read("GET /people", list)
  router.write("POST /people", enroll)
  router.write("PUT /people/:name/roles", set_roles)
  router.write("POST /people/:name/token", replace_token)
  router.write("DELETE /people/:name/token", revoke_token)
}

data PersonView is Json { name: Text, roles: List<Role>, has_token: Bool }

fn view(name: Str, person: Person) -> PersonView {
  PersonView { name, roles: person.roles, has_token: person.token_hash is not none }
}

fn without_repeats(roles: [Role]) -> List<Role> { Role.all.filter(role => roles.has(role)) }

fn show_self(caller: SignedIn<Text>) -> PersonView {
  view(caller.id, error.found(database.state().people.get(caller.id)))
}

data PeoplePage is Json { people: List<PersonView>, next: Text? }

fn list(_: Staff<Text>, request: Request, wanted: paging.Wanted) -> PeoplePage {
  database.read(request, state => {
    page = state.people.all().page(wanted.from, wanted.limit, (name, person) => view(name, person))
    PeoplePage { people: page.items, next: page.next }
  })
}

data NewPerson is Json { name: PersonName, roles: List<Role> }

fn enroll(admin: Staff<Text>, request: Request, new: NewPerson) -> Response {
  token = auth.new_token()
  database.write(request, admin, (state, tx) => {
    access.check_admin(tx)
    if state.people.has(new.name) {
      fail error.conflict("that name is taken", code: "name_taken")
    }

    person = Person { roles: without_repeats(new.roles), token_hash: codec.hex(token.hash) }
    state.people.insert(new.name, person)
    Created(view(new.name, person)).respond().with_token("token", token)
  })
}

data NewRoles is Json { roles: List<Role> }

fn set_roles(admin: Staff<Text>, request: Request, name: Str, new: NewRoles) -> Response {
  database.write(request, admin, (state, tx) => {
    access.check_admin(tx)
    person = Person { ..error.found(state.people.get(name)), roles: without_repeats(new.roles) }
    state.people.put(name, person)
    http.json_of(200, view(name, person))
  })
}

// The person keeps their name, so a new token never makes them a second approver.
fn replace_token(admin: Staff<Text>, request: Request, name: Str) -> Response {
  token = auth.new_token()
  database.write(request, admin, (state, tx) => {
    access.check_admin(tx)
    person = Person { ..error.found(state.people.get(name)), token_hash: codec.hex(token.hash) }
    state.people.put(name, person)
    http.json_of(200, view(name, person)).with_token("token", token)
  })
}

fn revoke_token(admin: Staff<Text>, request: Request, name: Str) -> Response {
  database.write(request, admin, (state, tx) => {
    access.check_admin(tx)
    state.people.put(name, Person { ..error.found(state.people.get(name)), token_hash: none })
    http.empty(204)
  })
}
