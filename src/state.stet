// The stored data. The rules that every change to it has to pass are in state/rules.stet.
part state/rules

import error
import time
import server/saved_state { Tx }
import server/store
import ./capacity { CapacityTable }
import ./crane_name { as_seen, CraneName }
import ./permit { Application, Approval, max_moves, Move, Permit, Signature, Status, TableState }
import ./window { Window }

// A person's name is their identity, so it has one spelling. It has no colon, unlike `admin_id`.
pub type PersonName = Text
  where is_person_name(it), "must be 1 to 64 of a-z, 0-9, '.', '-' and '_', and begin with a letter"

const name_bytes = ascii_set_where(c => c is 'a'..='z' | '0'..='9' | '.' | '-' | '_')

fn is_person_name(name: Str) -> Bool {
  1 <= name.size <= 64 and name[0] is 'a'..='z' and name.bytes.all(byte => name_bytes.has(byte))
}

// Who the holder of ADMIN_TOKEN signs in as. They aren't in `people`, so they have no Role.
pub const admin_id = "desk:admin"

pub type Role = owner | planner | approver

// Someone with several roles is still one Person with one token, which is what lets the desk tell
// that an approver is also the requester.
pub data Person { roles: List<Role>, token_hash: Text? }

pub data PersonIndexes { token_hash: store.Index<Text> }

pub PersonIndexes is store.Indexes<Text, Person> {
  fn add_keys(edit self, _name: Text, person: Person) {
    if person.token_hash is some(hash) { @token_hash.add_unique(hash) }
  }
}

// `table_version` goes up each time that the table is replaced.
pub data Crane { owner: Text, name: CraneName, chart: CapacityTable, table_version: Int }

pub data CraneIndexes { owner: store.Index<Text>, name: store.Index<(Text, Text)> }

pub CraneIndexes is store.Indexes<Text, Crane> {
  fn add_keys(edit self, _id: Text, crane: Crane) {
    @owner.add(crane.owner)

    // It isn't a unique index, or a store that already has two such names couldn't be opened.
    @name.add((crane.owner, as_seen(crane.name)))
  }
}

// A crane's id, a version of its table, and the end of a window. A crane's bookings never overlap,
// so this is also the order in which they start.
pub type BookingKey = (Text, Int, Moment)

pub data PermitIndexes {
  crane_id: store.Index<Text>,
  requester_and_day: store.Index<(Text, time.Date)>,
  unsettled: store.Index<(Text, Int)>,  // by crane and table version
  bookings: store.Index<BookingKey>,
  window_ends: store.Index<Moment>,
}

pub PermitIndexes is store.Indexes<Text, Permit> {
  fn add_keys(edit self, _id: Text, stored: Permit) {
    application = stored.application
    @crane_id.add(application.crane_id)
    @requester_and_day.add(quota_key(application))
    if stored.is_settled() { return }

    @unsettled.add((application.crane_id, application.table_version))
    window = stored.window() else return
    @bookings.add((application.crane_id, application.table_version, window.ends_at))
    @window_ends.add(window.ends_at)
  }
}

fn quota_key(application: Application) -> (Text, time.Date) {
  (application.requested.by, time.date(application.requested.at))
}

pub type State {
  pub people: store.Table<Text, Person, store.InMemory, PersonIndexes> = store.Table(),   // by name
  pub cranes: store.Table<Text, Crane, store.InMemory, CraneIndexes> = store.Table(),     // by id
  pub permits: store.Table<Text, Permit, store.InMemory, PermitIndexes> = store.Table(),  // by id

  // When a table was replaced, by its crane's id and its version. It's kept only if a permit's
  // status depends on it, since no quota limits how often an owner changes a table.
  pub replaced_at: store.Table<(Text, Int), Moment> = store.Table(),
}

pub State is store.Tables

// The routes and the rules both call `has_role` and `may_cancel`, so neither would catch a slip in
// them. Their claims say the same in these terms, which no code shares.
pub spec fn State.was_given(self, name: Str, role: Role) -> Bool {
  @people.row(name) is some(person) and any given in person.roles { given == role }
}

pub spec fn State.is_owner_of(self, name: Str, crane_id: Str) -> Bool {
  @was_given(name, :owner) and @cranes.row(crane_id) is some(crane) and crane.owner == name
}

pub spec fn State.has_a_say_in(self, name: Str, stored: Permit) -> Bool {
  name == stored.application.requested.by
    or @was_given(name, :approver)
    or @is_owner_of(name, stored.application.crane_id)
}

pub fn State.has_role(self, name: Str, role: Role) -> Bool {
  claim result == @was_given(name, role)

  @people.get(name) is some(person) and person.roles.has(role)
}

pub fn State.count_cranes_named(self, owner: Str, name: Str) -> Int {
  @cranes.count_by(it => it.name, (owner, as_seen(name)))
}

pub fn State.has_unsettled_permits(self, crane_id: Str, table_version: Int) -> Bool {
  @permits.count_by(it => it.unsettled, (crane_id, table_version)) > 0
}

// It's none if the permit has no crane.
spec fn State.stored_table_state(self, stored: Permit) -> TableState? {
  Application { crane_id, table_version, .. } = stored.application
  if (try @cranes.row(crane_id)).table_version == table_version { return :current }
  :replaced(@replaced_at.row((crane_id, table_version)))
}

pub spec fn State.stored_status(self, stored: Permit, now: Moment) -> Status? {
  stored.status(try @stored_table_state(stored), now)
}

pub fn State.table_state(self, stored: Permit) -> TableState {
  claim result == @stored_table_state(stored)

  Application { crane_id, table_version, .. } = stored.application
  current = @cranes.read(crane_id, crane => crane.table_version)
    else panic("a permit's crane is never removed")
  if current == table_version { return :current }
  :replaced(@replaced_at.get((crane_id, table_version)))
}

pub fn State.status_of(self, stored: Permit, now: Moment) -> Status {
  claim result == @stored_status(stored, now)

  stored.status(@table_state(stored), now)
}

pub type Bookings = store.Iter<Text, Permit, store.InMemory, store.ByIndex<BookingKey>>

// A crane's unsettled permits on this version of its table that end after `time`, earliest first.
// With the current version and the present time, they're its open permits.
pub fn State.bookings_after(self, crane_id: Str, version: Int, time: Moment) -> Bookings {
  @permits.all_by(it => it.bookings).under((crane_id, version)).after((crane_id, version, time))
}

// Whether this permit is open, and on the crane, for some of the window.
pub spec fn State.holds_crane(self, id: Str, crane_id: Str, window: Window, now: Moment) -> Bool {
  @status_by_id(id, now) is some(:pending | :scheduled | :approved)
    and @permits.row(id) is some(stored)
    and stored.application.crane_id == crane_id
    and stored.window() is some(held)
    and held.overlaps(window)
}

// Returns the id of the earliest open permit that overlaps this window on the crane's current
// table, other than the one that's `moving` there.
pub fn State.first_clash(
  self,
  crane_id: Str,
  version: Int,
  window: Window,
  now: Moment,
  moving: Str? = none,
) -> Text? {
  claim if result is some(id) and @cranes.row(crane_id)?.table_version == version {
    moving != id and @holds_crane(id, crane_id, window, now)
  }

  var next = try @next_booking(crane_id, version, max(now, window.starts_at))
  if moving == next.0 { next = try @next_booking(crane_id, version, next.1.ends_at) }

  (id, held) = next
  if now < held.ends_at and held.overlaps(window) { id } else { none }
}

// Returns the id and the window of the first of `bookings_after`.
fn State.next_booking(self, crane_id: Str, version: Int, time: Moment) -> (Text, Window)? {
  claim if result is some((id, held)) {
    @permits.row(id) is some(stored)
      and not stored.is_settled()
      and stored.application.crane_id == crane_id
      and stored.application.table_version == version
      and stored.window() == held
  }

  [(id, first)] = @bookings_after(crane_id, version, time).limit(1).to_list() else return none
  (id, first.window() else panic("a booking has a window"))
}

// Settles the crane's permits that have expired since `start`, which a window that began then would
// overlap if the clock were set back. There are usually none, since each is settled as it expires.
pub fn State.settle_since(edit self, crane_id: Str, version: Int, start: Moment, now: Moment) {
  claim identical(self, State { ..old self, permits: @permits })
  claim every id: Text { @at_most_settles(old self, id, now) }

  @settle_all(
    @bookings_after(crane_id, version, start).through((crane_id, version, now)).keys(),
    now,
  )
}

// Settles the earliest of the permits whose windows have ended, on any crane.
pub fn State.settle_ended(edit self, now: Moment, limit: Int) {
  @settle_all(@permits.all_by(it => it.window_ends).through(now).limit(limit).keys(), now)
}

fn State.settle_all(edit self, ids: [Text], now: Moment) {
  claim identical(self, State { ..old self, permits: @permits })
  claim every id: Text { @at_most_settles(old self, id, now) }

  spec before = self
  for id in ids {
    invariant every other: Text { @at_most_settles(before, other, now) }

    @settle(id, now)
  }
}

// Whether a permit is as it was `before`, except that it may have saved the status that it had.
pub spec fn State.at_most_settles(self, before: State, id: Str, now: Moment) -> Bool {
  was = before.permits.row(id) else return @permits.row(id) is none
  @permits.row(id) is some(saved)
    and saved.application == was.application
    and saved.approvals == was.approvals
    and saved.canceled == was.canceled
    and saved.completed == was.completed
    and saved.moves == was.moves
    and saved.voided_approvals == was.voided_approvals
    and (saved.lapse == was.lapse
      or (saved.lapse is some(lapse) and lapse.status() == before.stored_status(was, now)))
}

// The permits that a read may show.
pub type Scope = permit(id: Text) | crane(id: Text) | all

// Returns the earliest end of an unsettled permit's window, leaving out those up to `after`. A
// crane's scope is only its current table, since the time of a replacement decides the rest.
pub fn State.first_unsettled_end(self, scope: Scope, after: Moment?) -> Moment? {
  first = match scope {
    :permit(id) => @permits.get(id)
    :crane(id) => {
      version = try @cranes.read(id, crane => crane.table_version)
      bookings = @permits.all_by(it => it.bookings).under((id, version))
      bookings.after(after.map(time => (id, version, time))).limit(1).values().first()
    }
    :all => @permits.all_by(it => it.window_ends).after(after).limit(1).values().first()
  }

  stored = try first
  end = try stored.window()?.ends_at
  if stored.is_settled() or (after is some(time) and end <= time) { none } else { end }
}

fn State.settle(edit self, id: Str, now: Moment) {
  var stored = @permits.get(id) else panic("a permit is never removed")
  stored.settle(@table_state(stored), now)
  @permits.put(id, stored)
}

// Stopping a lift is the safe direction, so anyone with a say in it may.
pub fn State.may_cancel(self, name: Str, stored: Permit) -> Bool {
  claim result == @has_a_say_in(name, stored)

  stored.application.requested.by == name
    or @has_role(name, :approver)
    or (@has_role(name, :owner) and @cranes.get(stored.application.crane_id)?.owner == name)
}

pub const database = saved_state.Database<State>.new()

// Every permit has a crane, and one that names the current version was checked against the table
// that the crane has now.
pub spec fn State.is_valid(self) -> Bool {
  every id: Text {
    if @permits.row(id) is some(stored) {
      @cranes.row(stored.application.crane_id) is some(crane)
        and stored.application.table_version <= crane.table_version
        and if stored.application.table_version == crane.table_version {
          stored.application.is_checked_against(crane.chart)
        }
    }
  }
}

// Its status is none if there's no such permit.
pub spec fn State.status_by_id(self, id: Str, now: Moment) -> Status? {
  @stored_status(try @permits.row(id), now)
}

// A permit that has ended shows the same status from then on, whatever else changes. It does even
// if the clock is set back, unless it has expired and isn't settled yet.
spec fn ended_permits_stay_ended(before: State, after: State, now: Moment) -> Bool {
  every id: Text {
    if before.status_by_id(id, now) is some(status) and not status.is_open() {
      every later: Moment {
        if now <= later or status is not :expired or before.permits.row(id)?.lapse is not none {
          after.status_by_id(id, later) == status
        }
      }
    }
  }
}

pub proof fn new_state_is_valid() { claim State {}.is_valid() }

// What someone who reads "approved" relies on, whatever has happened since the request.
pub proof fn approved_is_safe_to_lift(
  state: State,
  id: Text,
  stored: Permit,
  crane: Crane,
  now: Moment,
) {
  require state.is_valid()
  require state.permits.row(id) == stored and state.cranes.row(stored.application.crane_id) == crane
  require state.status_of(stored, now) is :approved

  spec lift = stored.application.lift
  spec load = lift.object_kg + lift.rigging_kg
  spec approvals = stored.approvals

  claim stored.canceled is none
    and stored.completed is none
    and stored.application.table_version == crane.table_version
  claim stored.window() is some(window) and window.starts_at <= now < window.ends_at
  claim every approval in approvals {
    (approval.window else stored.application.window) is some(signed)
      and signed.starts_at <= now < signed.ends_at
  }

  claim approvals.size >= 1
    and approvals.all(approval => approval.by != stored.application.requested.by)
  claim crane.chart.capacity_at(lift.radius_m) is some(limit)
    and load <= limit
    and if load * 100 >= limit * crane.chart.second_approver_percent {
      approvals.size == 2 and approvals[0].by != approvals[1].by
    }
}
