// The stored data, and the rules that every change to it has to pass.
import error
import server/saved_state { Tx }
import server/store

// A person's name is their identity, so it has one spelling. It has no colon, unlike `admin_id`.
pub type PersonName = Text
  where is_person_name(it), "must be 1 to 64 of a-z, 0-9, '.', '-' and '_', and begin with a letter"

const name_bytes = ascii_set_where(c => c is 'a'..='z' | '0'..='9' | '.' | '-' | '_')

fn is_person_name(name: Str) -> Bool {
  1 <= name.size <= 64 and name[0] is 'a'..='z' and name.bytes.all(byte => name_bytes.has(byte))
}

// Who the holder of ADMIN_TOKEN signs in as. They aren't in `people`, so they have no Role.
pub const admin_id = "desk:admin"

pub type Role = owner | planner | approver

// Someone with several roles is still one Person with one token, which is what lets the desk tell
// that an approver is also the requester.
pub data Person { roles: List<Role>, token_hash: Text? }

pub data PersonIndexes { token_hash: store.Index<Text> }

pub PersonIndexes is store.Indexes<Text, Person> {
  fn add_keys(edit self, _name: Text, person: Person) {
    if person.token_hash is some(hash) { @token_hash.add_unique(hash) }
  }
}

pub type State {
  pub people: store.Table<Text, Person, store.InMemory, PersonIndexes> = store.Table(),  // by name
}

pub State is store.Tables

pub const database = saved_state.Database<State>.new()

pub State is saved_state.Stored {
  // A token can be revoked while a request that used it is waiting for its turn.
  fn check_caller(self, user: saved_state.AppUser, _now: Moment) {
    hash = user.key_hash else return
    if @people.get(user.id)?.token_hash != hash { fail error.new(401, code: "token_revoked") }
  }

  fn rules(before: State, after: State, edit tx: Tx) {
    State { people } = after  // A new table won't compile until it's listed here.

    // A name that was freed could be given to someone else, along with all that it had signed.
    by_admin =
      people.all_changes(before.people, (_, _, new) => tx.user_id == admin_id and new is not none)
    tx.guard_rule("only the admin changes a person, and nobody is removed", by_admin)
  }
}
