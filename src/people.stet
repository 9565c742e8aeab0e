// The routes by which the admin enrolls people.
import codec
import error
import json { Json }
import server/auth
import server/http { Created, Reply, Request, Response, Staff }
import server/verbs { Verbs }
import ./state { database, Person, PersonName, Role }

pub fn add_routes(edit router: http.Router<Text>) { router.write("POST /people", enroll) }

data PersonView is Json { name: Text, roles: List<Role>, has_token: Bool }

fn view(name: Str, person: Person) -> PersonView {
  PersonView { name, roles: person.roles, has_token: person.token_hash is not none }
}

fn without_repeats(roles: [Role]) -> List<Role> { Role.all.filter(role => roles.has(role)) }

data NewPerson is Json { name: PersonName, roles: List<Role> }

fn enroll(admin: Staff<Text>, request: Request, new: NewPerson) -> Response {
  token = auth.new_token()
  database.write(request, admin, (state, _) => {
    if state.people.has(new.name) {
      fail error.conflict("that name is taken", code: "name_taken")
    }

    person = Person { roles: without_repeats(new.roles), token_hash: codec.hex(token.hash) }
    state.people.insert(new.name, person)
    Created(view(new.name, person)).respond().with_token("token", token)
  })
}
