// What each change to a permit saves. `State.rules` would be kept by a desk that refused
// everything, or saved other numbers than it was sent. The claims on each `save_` function rule
// that out.
import error
import server/saved_state { Tx }
import ../access
import ../capacity { Lift }
import ../permit {
  Application, Approval, approvals_needed, Ending, max_moves, Permit, Refusal, Signature, Status,
}
import ../state { State }
import ../window { NamedWindow, Window }
import ./bodies { bad_window }
import ./views { PermitView, view }

pub fn save_request(
  edit state: State,
  edit tx: Tx,
  crane_id: Str,
  lift: Lift,
  window: Window,
) -> PermitView {
  spec before = old state
  spec is_in_order = (old tx).now < window.ends_at
    and before.was_given((old tx).user_id, :planner)
    and before.cranes.row(crane_id) is not none
  spec is_refused = before.cranes.row(crane_id) is some(checked)
    and checked.chart.assess(lift) is :outside_table | :overweight
  claim if is_in_order and fails {
    not is_refused and any other: Text { before.holds_crane(other, crane_id, window, tx.now) }
  }

  claim if succeeds {
    is_in_order
      and state.permits.row(result.id) is some(saved)
      and saved.application.crane_id == crane_id
      and saved.application.lift == lift
      and saved.application.window == window
      and result.shows(state, saved, tx.now)
      and before.permits.row(result.id) is none
  }

  claim if succeeds {
    every other: Text {
      other == result.id or state.at_most_settles(before, other, tx.now)
    }
  }

  check_not_over(window, tx.now)
  access.check_role(state, tx, :planner)
  crane = error.found(state.cranes.get(crane_id))
  application = Application {
    crane_id,
    lift,
    requested: Signature { by: tx.user_id, at: tx.now },
    table_version: crane.table_version,
    capacity_kg: crane.chart.capacity_at(lift.radius_m),
    second_approver_percent: crane.chart.second_approver_percent,
    verdict: crane.chart.assess(lift),
    window,
  }

  if approvals_needed(application.verdict) is not none {
    take_slot(edit state, application, window, tx.now)
  }

  (id, new) = (tx.new_id(), Permit(application))
  state.permits.insert(id, new)
  view(state, id, new, tx.now)
}

pub fn save_move(edit state: State, tx: Tx, id: Str, window: Window) -> PermitView {
  spec before = old state
  spec is_same = before.permits.row(id)?.window() == window
  spec is_in_order = tx.now < window.ends_at
    and before.was_given(tx.user_id, :planner)
    and before.status_by_id(id, tx.now) is some(:pending | :scheduled | :approved)
    and before.permits.row(id) is some(own)
    and own.application.requested.by == tx.user_id
    and (is_same or own.moves.size < 20)
  claim if is_in_order and fails {
    not is_same and before.permits.row(id) is some(was) and any other: Text {
      other != id and before.holds_crane(other, was.application.crane_id, window, tx.now)
    }
  }

  claim if fails or is_same { identical(state, before) }
  claim if succeeds {
    is_in_order
      and before.permits.row(id) is some(was)
      and state.permits.row(id) is some(saved)
      and (is_same or saved.is_move_of(was, Signature { by: tx.user_id, at: tx.now }, window))
      and result.id == id
      and result.shows(state, saved, tx.now)
  }

  claim if succeeds {
    every other: Text { other == id or state.at_most_settles(before, other, tx.now) }
  }

  check_not_over(window, tx.now)
  var stored = error.found(state.permits.get(id))
  access.check_may_move(state, tx, stored)
  is_new = stored.window() != window
  signature = Signature { by: tx.user_id, at: tx.now }
  stored.move(signature, window, state.table_state(stored)) catch refusal { fail explain(refusal) }

  if is_new {
    take_slot(edit state, stored.application, window, tx.now, moving: id)
    state.permits.put(id, stored)
  }

  view(state, id, stored, tx.now)
}

// This is tested inside the change, so a retry under a key gets its reply however late it comes.
fn check_not_over(window: Window, now: Moment) {
  claim succeeds == (now < window.ends_at)

  if window.ends_at <= now { fail bad_window("ends_at must be later than now") }
}

// Readies the application's crane for a permit in this window, which the caller then saves. It
// fails if an open permit holds any of that time, other than the one that's `moving` there.
fn take_slot(
  edit state: State,
  application: Application,
  window: Window,
  now: Moment,
  moving: Str? = none,
) {
  spec before = old state
  spec is_current =
    before.cranes.row(application.crane_id)?.table_version == application.table_version
  claim if fails and is_current {
    any other: Text {
      moving != other and before.holds_crane(other, application.crane_id, window, now)
    }
  }

  claim if fails { identical(state, before) }
  claim identical(state, State { ..before, permits: state.permits })
  claim every id: Text { state.at_most_settles(before, id, now) }

  Application { crane_id, table_version, .. } = application
  if state.first_clash(crane_id, table_version, window, now, moving) is some(holder) {
    fail crane_booked(holder)
  }

  state.settle_since(crane_id, table_version, window.starts_at, now)
}

// A permit's id is made by the desk, so it's safe in a message and in the log.
fn crane_booked(holder_id: Str) -> error.Error {
  error.conflict(error.any_text("the crane is booked by permit {holder_id}"), code: "crane_booked")
}

pub fn save_approval(edit state: State, tx: Tx, id: Str, named: NamedWindow?) -> PermitView {
  spec before = old state
  claim succeeds
    == (before.was_given(tx.user_id, :approver)
      and before.status_by_id(id, tx.now) == :pending
      and before.permits.row(id) is some(was)
      and was.application.requested.by != tx.user_id
      and was.approvals.all(earlier => earlier.by != tx.user_id)
      and match named {
        some(meant) => was.window() is some(held)
          and held.starts_at == meant.starts_at
          and held.ends_at == meant.ends_at
        none => was.moves.is_empty()
      })

  claim if succeeds {
    before.permits.row(id) is some(was)
      and state.permits.row(id) is some(saved)
      and saved.approvals
        == was.approvals + [Approval { by: tx.user_id, at: tx.now, window: was.window() }]
      and result.id == id
      and result.shows(state, saved, tx.now)
      and state.permits.differs_only_at(before.permits, id)
  }

  access.check_role(state, tx, :approver)
  var stored = error.found(state.permits.get(id))
  signature = Signature { by: tx.user_id, at: tx.now }
  stored.approve(signature, named, state.table_state(stored)) catch refusal {
    fail explain(refusal)
  }

  state.permits.put(id, stored)
  view(state, id, stored, tx.now)
}

pub fn save_ending(edit state: State, tx: Tx, id: Str, ending: Ending) -> PermitView {
  spec before = old state
  spec is_in_order = match ending {
    :cancellation => before.status_by_id(id, tx.now) is some(:pending | :scheduled | :approved)
    :completion => before.status_by_id(id, tx.now) == :approved
  }

  spec ended = match ending {
    :cancellation => Status.canceled
    :completion => Status.completed
  }

  claim succeeds
    == (is_in_order
      and before.permits.row(id) is some(was)
      and before.has_a_say_in(tx.user_id, was))
  claim if succeeds {
    state.status_by_id(id, tx.now) == ended
      and state.permits.row(id) is some(saved)
      and result.id == id
      and result.shows(state, saved, tx.now)
      and state.permits.differs_only_at(before.permits, id)
  }

  var stored = error.found(state.permits.get(id))
  access.check_may_end(state, tx, stored, ending)
  signature = Signature { by: tx.user_id, at: tx.now }
  match ending {
    :cancellation => stored.cancel(signature, state.table_state(stored))
    :completion => stored.complete(signature, state.table_state(stored))
  } catch refusal {
    fail explain(refusal)
  }

  state.permits.put(id, stored)
  view(state, id, stored, tx.now)
}

fn explain(refusal: Refusal) -> error.Error {
  match refusal {
    :own_request => error.forbidden("you can't approve your own request", code: "own_request")
    :already_approved =>
      error.conflict("you have already approved this permit", code: "already_approved")
    :not_pending(status) => error.conflict("this permit is {status}", code: "not_pending")
    :already_ended(status) => error.conflict("this permit is {status}", code: "already_ended")
    :not_approved(status) => error.conflict("this permit is {status}", code: "not_approved")
    :too_many_moves =>
      error.conflict("a permit can be moved {max_moves} times", code: "too_many_moves")
    :window_changed => error.conflict(
      "read the permit again, and send its starts_at and ends_at",
      code: "window_changed",
    )
  }
}
