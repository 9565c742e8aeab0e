// The routes by which the admin enrolls people, and gives them roles and tokens. They need no
// `allow_when_full`, since a full store still takes small changes from `Staff`.
import codec
import error
import json { Json }
import server/auth
import server/http { Created, Reply, Request, Response, SignedIn, Staff }
import server/saved_state { Tx }
import server/verbs { Verbs }
import ./access
import ./paging
import ./state { admin_id, database, Person, PersonName, Role, State }

pub fn add_routes(edit router: http.Router<Text>) {
  router.read("GET /me", show_self)
  router.read("GET /people", list)
  router.write("POST /people", enroll)
  router.write("PUT /people/:name/roles", set_roles)
  router.write("POST /people/:name/token", replace_token)
  router.write("DELETE /people/:name/token", revoke_token)
}

data PersonView is Json { name: Text, roles: List<Role>, has_token: Bool }

fn view(name: Str, person: Person) -> PersonView {
  claim result.name == name and result.roles == person.roles
  claim result.has_token == (person.token_hash is not none)

  PersonView { name, roles: person.roles, has_token: person.token_hash is not none }
}

fn without_repeats(roles: [Role]) -> List<Role> {
  claim every role: Role { result.has(role) == roles.has(role) }

  Role.all.filter(role => roles.has(role))
}

fn show_self(caller: SignedIn<Text>) -> PersonView {
  view(caller.id, error.found(database.state().people.get(caller.id)))
}

data PeoplePage is Json { people: List<PersonView>, next: Text? }

fn list(_: Staff<Text>, request: Request, wanted: paging.Wanted) -> PeoplePage {
  database.read(request, state => {
    page = state.people.all().page(wanted.from, wanted.limit, (name, person) => view(name, person))
    PeoplePage { people: page.items, next: page.next }
  })
}

data NewPerson is Json { name: PersonName, roles: List<Role> }

fn enroll(admin: Staff<Text>, request: Request, new: NewPerson) -> Response {
  token = auth.new_token()
  database.write(request, admin, (state, tx) => {
    shown = save_person(edit state, tx, new, codec.hex(token.hash))
    Created(shown).respond().with_token("token", token)
  })
}

fn save_person(edit state: State, tx: Tx, new: NewPerson, token_hash: Text) -> PersonView {
  claim succeeds == (tx.user_id == admin_id and (old state.people).row(new.name) is none)
  claim if succeeds {
    every role: Role { state.was_given(new.name, role) == new.roles.has(role) }
      and state.people.row(new.name)?.token_hash == token_hash
      and state.people.differs_only_at(old state.people, new.name)
  }

  access.check_admin(tx)
  if state.people.has(new.name) {
    fail error.conflict("that name is taken", code: "name_taken")
  }

  person = Person { roles: without_repeats(new.roles), token_hash }
  state.people.insert(new.name, person)
  view(new.name, person)
}

data NewRoles is Json { roles: List<Role> }

fn set_roles(admin: Staff<Text>, request: Request, name: Str, new: NewRoles) -> Response {
  database.write(request, admin, (state, tx) => {
    tx.log_after_commit("set the roles of {name}")
    http.json_of(200, save_roles(edit state, tx, name, new.roles))
  })
}

// The person is left with just these roles, and the token that they had.
fn save_roles(edit state: State, tx: Tx, name: Str, roles: [Role]) -> PersonView {
  claim succeeds == (tx.user_id == admin_id and (old state.people).row(name) is not none)
  claim if succeeds {
    every role: Role { state.was_given(name, role) == roles.has(role) }
      and state.people.row(name)?.token_hash == (old state.people).row(name)?.token_hash
      and state.people.differs_only_at(old state.people, name)
  }

  access.check_admin(tx)
  person = Person { ..error.found(state.people.get(name)), roles: without_repeats(roles) }
  state.people.put(name, person)
  view(name, person)
}

// The person keeps their name, so a new token never makes them a second approver.
fn replace_token(admin: Staff<Text>, request: Request, name: Str) -> Response {
  token = auth.new_token()
  database.write(request, admin, (state, tx) => {
    tx.log_after_commit("replaced the token of {name}")
    shown = save_token(edit state, tx, name, codec.hex(token.hash))
    http.json_of(200, shown).with_token("token", token)
  })
}

fn revoke_token(admin: Staff<Text>, request: Request, name: Str) -> Response {
  database.write(request, admin, (state, tx) => {
    tx.log_after_commit("revoked the token of {name}")
    _ = save_token(edit state, tx, name, none)
    http.empty(204)
  })
}

fn save_token(edit state: State, tx: Tx, name: Str, token_hash: Text?) -> PersonView {
  claim succeeds == (tx.user_id == admin_id and (old state.people).row(name) is not none)
  claim if succeeds {
    (old state.people).row(name) is some(was)
      and state.people.row(name) == Person { roles: was.roles, token_hash }
      and state.people.differs_only_at(old state.people, name)
  }

  access.check_admin(tx)
  person = Person { ..error.found(state.people.get(name)), token_hash }
  state.people.put(name, person)
  view(name, person)
}
