// Finds the permits whose windows have ended, and settles them (see `Permit.is_settled`).
// settling.stet decides when.
part of state

// Settles the crane's permits that have expired since `start`, which a window that began then would
// overlap if the clock were set back. There are usually none, since each is settled as it expires.
pub fn State.settle_since(edit self, crane_id: Str, version: Int, start: Moment, now: Moment) {
  claim identical(self, State { ..old self, permits: @permits })
  claim every id: Text { @at_most_settles(old self, id, now) }

  @settle_all(
    @bookings_after(crane_id, version, start).through((crane_id, version, now)).keys(),
    now,
  )
}

// Settles the earliest of the permits whose windows have ended, on any crane.
pub fn State.settle_ended(edit self, now: Moment, limit: Int) {
  @settle_all(@permits.all_by(it => it.window_ends).through(now).limit(limit).keys(), now)
}

fn State.settle_all(edit self, ids: [Text], now: Moment) {
  claim identical(self, State { ..old self, permits: @permits })
  claim every id: Text { @at_most_settles(old self, id, now) }

  spec before = self
  for id in ids {
    invariant every other: Text { @at_most_settles(before, other, now) }

    @settle(id, now)
  }
}

fn State.settle(edit self, id: Str, now: Moment) {
  var stored = @permits.get(id) else panic("a permit is never removed")
  stored.settle(@table_state(stored), now)
  @permits.put(id, stored)
}

// Whether a permit is as it was `before`, except that it may have saved the status that it had.
pub spec fn State.at_most_settles(self, before: State, id: Str, now: Moment) -> Bool {
  was = before.permits.row(id) else return @permits.row(id) is none
  @permits.row(id) is some(saved)
    and saved.application == was.application
    and saved.approvals == was.approvals
    and saved.canceled == was.canceled
    and saved.completed == was.completed
    and saved.moves == was.moves
    and saved.voided_approvals == was.voided_approvals
    and (saved.lapse == was.lapse
      or (saved.lapse is some(lapse) and lapse.status() == before.stored_status(was, now)))
}

// The permits that a read may show.
pub type Scope = permit(id: Text) | crane(id: Text) | all

// Returns the earliest end of an unsettled permit's window, leaving out those up to `after`. A
// crane's scope is only its current table, since the time of a replacement decides the rest.
pub fn State.first_unsettled_end(self, scope: Scope, after: Moment?) -> Moment? {
  first = match scope {
    :permit(id) => @permits.get(id)
    :crane(id) => {
      version = try @cranes.read(id, crane => crane.table_version)
      @bookings_after(id, version, after).limit(1).values().first()
    }
    :all => @permits.all_by(it => it.window_ends).after(after).limit(1).values().first()
  }

  stored = try first
  end = try stored.window()?.ends_at
  if stored.is_settled() or (after is some(time) and end <= time) { none } else { end }
}
