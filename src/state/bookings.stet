// Finds a crane's bookings, and those that a window would clash with.
//
// A crane's bookings are its open permits, each of which holds it for a window. "Schedule" is only
// the name of the route that lists them. Their index goes by the rows alone, so it also has permits
// that have lapsed and aren't settled yet. A lookup leaves those out by its version and its time.
part of state

pub type Bookings = store.Iter<Text, Permit, store.InMemory, store.ByIndex<BookingKey>>

// A crane's unsettled permits on this version of its table, earliest first, leaving out any that
// end by `time`. With the current version and the present time, they're just its bookings.
pub fn State.bookings_after(self, crane_id: Str, version: Int, time: Moment?) -> Bookings {
  start = time.map(it => (crane_id, version, it))
  @permits.all_by(it => it.bookings).under((crane_id, version)).after(start)
}

// Whether this permit is open, and on the crane, for some of the window.
pub spec fn State.holds_crane(self, id: Str, crane_id: Str, window: Window, now: Moment) -> Bool {
  @status_by_id(id, now) is some(:pending | :scheduled | :approved)
    and @permits.row(id) is some(stored)
    and stored.application.crane_id == crane_id
    and stored.window() is some(held)
    and held.overlaps(window)
}

// Returns the id of the earliest open permit that overlaps this window on the crane's current
// table, other than the one that's `moving` there.
pub fn State.first_clash(
  self,
  crane_id: Str,
  version: Int,
  window: Window,
  now: Moment,
  moving: Str? = none,
) -> Text? {
  claim if result is some(id) and @cranes.row(crane_id)?.table_version == version {
    moving != id and @holds_crane(id, crane_id, window, now)
  }

  var next = try @next_booking(crane_id, version, max(now, window.starts_at))
  if moving == next.0 { next = try @next_booking(crane_id, version, next.1.ends_at) }

  (id, held) = next
  if now < held.ends_at and held.overlaps(window) { id } else { none }
}

// Returns the id and the window of the first of `bookings_after`.
fn State.next_booking(self, crane_id: Str, version: Int, time: Moment) -> (Text, Window)? {
  claim if result is some((id, held)) {
    @permits.row(id) is some(stored)
      and not stored.is_settled()
      and stored.application.crane_id == crane_id
      and stored.application.table_version == version
      and stored.window() == held
  }

  [(id, first)] = @bookings_after(crane_id, version, time).limit(1).to_list() else return none
  (id, first.window() else panic("a booking has a window"))
}
