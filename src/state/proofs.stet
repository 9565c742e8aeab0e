// What follows from the rules, after any sequence of changes.
part of state

// Every permit has a crane, and one that names the current version was checked against the table
// that the crane has now.
pub spec fn State.is_valid(self) -> Bool {
  every id: Text {
    if @permits.row(id) is some(stored) {
      @cranes.row(stored.application.crane_id) is some(crane)
        and stored.application.table_version <= crane.table_version
        and if stored.application.table_version == crane.table_version {
          stored.application.is_checked_against(crane.chart)
        }
    }
  }
}

// A permit that has ended shows the same status from then on, whatever else changes. It does even
// if the clock is set back, unless it has expired and isn't settled yet.
spec fn ended_permits_stay_ended(before: State, after: State, now: Moment) -> Bool {
  every id: Text {
    if before.status_by_id(id, now) is some(status) and not status.is_open() {
      every later: Moment {
        if now <= later or status is not :expired or before.permits.row(id)?.lapse is not none {
          after.status_by_id(id, later) == status
        }
      }
    }
  }
}

pub proof fn new_state_is_valid() { claim State {}.is_valid() }

// What someone who reads "approved" relies on, whatever has happened since the request.
pub proof fn approved_is_safe_to_lift(
  state: State,
  id: Text,
  stored: Permit,
  crane: Crane,
  now: Moment,
) {
  require state.is_valid()
  require state.permits.row(id) == stored and state.cranes.row(stored.application.crane_id) == crane
  require state.status_of(stored, now) is :approved

  spec lift = stored.application.lift
  spec load = lift.object_kg + lift.rigging_kg
  spec approvals = stored.approvals

  claim stored.canceled is none
    and stored.completed is none
    and stored.application.table_version == crane.table_version
  claim stored.window() is some(window) and window.starts_at <= now < window.ends_at
  claim every approval in approvals {
    (approval.window else stored.application.window) is some(signed)
      and signed.starts_at <= now < signed.ends_at
  }

  claim approvals.size >= 1
    and approvals.all(approval => approval.by != stored.application.requested.by)
  claim crane.chart.capacity_at(lift.radius_m) is some(limit)
    and load <= limit
    and if load * 100 >= limit * crane.chart.second_approver_percent {
      approvals.size == 2 and approvals[0].by != approvals[1].by
    }
}
