// The stored data. The rules that every change to it has to pass are in state/rules.stet.
part state/bookings, state/expiries, state/proofs, state/rules

import error
import time
import server/saved_state { Tx }
import server/store
import ./capacity { CapacityTable }
import ./crane_name { as_seen, CraneName }
import ./permit { Application, Approval, max_moves, Move, Permit, Signature, Status, TableState }
import ./window { Window }

// A person's name is their identity, so it has one spelling. It has no colon, unlike `admin_id`.
pub type PersonName = Text
  where is_person_name(it), "must be 1 to 64 of a-z, 0-9, '.', '-' and '_', and begin with a letter"

const name_bytes = ascii_set_where(c => c is 'a'..='z' | '0'..='9' | '.' | '-' | '_')

fn is_person_name(name: Str) -> Bool {
  1 <= name.size <= 64 and name[0] is 'a'..='z' and name.bytes.all(byte => name_bytes.has(byte))
}

// Who the holder of ADMIN_TOKEN signs in as. They aren't in `people`, so they have no Role.
pub const admin_id = "desk:admin"

pub type Role = owner | planner | approver

// Someone with several roles is still one Person with one token, which is what lets the desk tell
// that an approver is also the requester.
pub data Person { roles: List<Role>, token_hash: Text? }

pub data PersonIndexes { token_hash: store.Index<Text> }

pub PersonIndexes is store.Indexes<Text, Person> {
  fn add_keys(edit self, _name: Text, person: Person) {
    if person.token_hash is some(hash) { @token_hash.add_unique(hash) }
  }
}

// `table_version` goes up each time that the table is replaced.
pub data Crane { owner: Text, name: CraneName, chart: CapacityTable, table_version: Int }

pub data CraneIndexes { owner: store.Index<Text>, name: store.Index<(Text, Text)> }

pub CraneIndexes is store.Indexes<Text, Crane> {
  fn add_keys(edit self, _id: Text, crane: Crane) {
    @owner.add(crane.owner)

    // It isn't a unique index, or a store that already has two such names couldn't be opened.
    @name.add((crane.owner, as_seen(crane.name)))
  }
}

// A crane's id, a version of its table, and the end of a window. A crane's bookings never overlap,
// so this is also the order in which they start.
pub type BookingKey = (Text, Int, Moment)

pub data PermitIndexes {
  crane_id: store.Index<Text>,
  requester_and_day: store.Index<(Text, time.Date)>,
  unsettled: store.Index<(Text, Int)>,  // by crane and table version
  bookings: store.Index<BookingKey>,
  window_ends: store.Index<Moment>,
}

pub PermitIndexes is store.Indexes<Text, Permit> {
  fn add_keys(edit self, _id: Text, stored: Permit) {
    application = stored.application
    @crane_id.add(application.crane_id)
    @requester_and_day.add(quota_key(application))
    if stored.is_settled() { return }

    @unsettled.add((application.crane_id, application.table_version))
    window = stored.window() else return
    @bookings.add((application.crane_id, application.table_version, window.ends_at))
    @window_ends.add(window.ends_at)
  }
}

fn quota_key(application: Application) -> (Text, time.Date) {
  (application.requested.by, time.date(application.requested.at))
}

pub type State {
  pub people: store.Table<Text, Person, store.InMemory, PersonIndexes> = store.Table(),   // by name
  pub cranes: store.Table<Text, Crane, store.InMemory, CraneIndexes> = store.Table(),     // by id
  pub permits: store.Table<Text, Permit, store.InMemory, PermitIndexes> = store.Table(),  // by id

  // When a table was replaced, by its crane's id and its version. It's kept only if a permit's
  // status depends on it, since no quota limits how often an owner changes a table.
  pub replaced_at: store.Table<(Text, Int), Moment> = store.Table(),
}

pub State is store.Tables

pub const database = saved_state.Database<State>.new()

// The routes and the rules both call `has_role` and `may_end`, so neither would catch a slip in
// them. Their claims say the same in these terms, which no code shares.
pub spec fn State.was_given(self, name: Str, role: Role) -> Bool {
  @people.row(name) is some(person) and any given in person.roles { given == role }
}

pub spec fn State.is_owner_of(self, name: Str, crane_id: Str) -> Bool {
  @was_given(name, :owner) and @cranes.row(crane_id) is some(crane) and crane.owner == name
}

pub spec fn State.has_a_say_in(self, name: Str, stored: Permit) -> Bool {
  name == stored.application.requested.by
    or @was_given(name, :approver)
    or @is_owner_of(name, stored.application.crane_id)
}

pub fn State.has_role(self, name: Str, role: Role) -> Bool {
  claim result == @was_given(name, role)

  @people.get(name) is some(person) and person.roles.has(role)
}

// Whether someone may cancel or complete a permit. Stopping a lift is the safe direction, so anyone
// with a say in it may.
pub fn State.may_end(self, name: Str, stored: Permit) -> Bool {
  claim result == @has_a_say_in(name, stored)

  stored.application.requested.by == name
    or @has_role(name, :approver)
    or (@has_role(name, :owner) and @cranes.get(stored.application.crane_id)?.owner == name)
}

pub fn State.count_cranes_named(self, owner: Str, name: Str) -> Int {
  @cranes.count_by(it => it.name, (owner, as_seen(name)))
}

pub fn State.has_unsettled_permits(self, crane_id: Str, table_version: Int) -> Bool {
  @permits.count_by(it => it.unsettled, (crane_id, table_version)) > 0
}

// It's none if the permit has no crane.
spec fn State.stored_table_state(self, stored: Permit) -> TableState? {
  Application { crane_id, table_version, .. } = stored.application
  if (try @cranes.row(crane_id)).table_version == table_version { return :current }
  :replaced(@replaced_at.row((crane_id, table_version)))
}

pub spec fn State.stored_status(self, stored: Permit, now: Moment) -> Status? {
  stored.status(try @stored_table_state(stored), now)
}

// Its status is none if there's no such permit.
pub spec fn State.status_by_id(self, id: Str, now: Moment) -> Status? {
  @stored_status(try @permits.row(id), now)
}

pub fn State.table_state(self, stored: Permit) -> TableState {
  claim result == @stored_table_state(stored)

  Application { crane_id, table_version, .. } = stored.application
  current = @cranes.read(crane_id, crane => crane.table_version)
    else panic("a permit's crane is never removed")
  if current == table_version { return :current }
  :replaced(@replaced_at.get((crane_id, table_version)))
}

pub fn State.status_of(self, stored: Permit, now: Moment) -> Status {
  claim result == @stored_status(stored, now)

  stored.status(@table_state(stored), now)
}
