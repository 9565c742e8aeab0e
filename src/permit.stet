// A permit, from its request on.
import server/store
import ./capacity { CapacityTable, Kilograms, Lift, Percent, Verdict }
import ./window { NamedWindow, Window }

pub data Signature { by: Text, at: Moment }

// What was asked for, and what the crane's table said about it then. It never changes.
pub data Application {
  crane_id: Text,
  lift: Lift,
  requested: Signature,
  table_version: Int,
  capacity_kg: Kilograms?,
  second_approver_percent: Percent,
  verdict: Verdict,

  // `Permit.window` is the one in force. Only a permit from before there were windows has none.
  window: Window? = none,
}

pub fn Application.is_checked_against(self, chart: CapacityTable) -> Bool {
  @verdict == chart.assess(@lift)
    and @capacity_kg == chart.capacity_at(@lift.radius_m)
    and @second_approver_percent == chart.second_approver_percent
}

// `window` is the one that the permit had when it was signed. An approval from before there were
// moves has none, and was for the window that was requested.
pub data Approval { by: Text, at: Moment, window: Window? = none }

pub fn Approval.signed_window(self, application: Application) -> Window? {
  @window else application.window
}

fn Approval.counts_for(self, application: Application, window: Window) -> Bool {
  @signed_window(application) is some(signed) and signed.contains(window)
}

pub data Move { by: Text, at: Moment, from: Window, to: Window }

// The claims about moves say 20 themselves, so that they'd catch a slip here.
pub const max_moves = 20

fn window_after(application: Application, moves: [Move]) -> Window? {
  latest = moves.last() else return application.window
  latest.to
}

// Returns none if the lift is refused.
pub table approvals_needed(verdict: Verdict) -> Int? {
  :outside_table or :overweight => none
  :needs_one_approver           => 1
  :needs_two_approvers          => 2
}

// How a person ends a permit.
pub type Ending = cancellation | completion

// How a permit ends if nobody cancels or completes it.
pub type Lapse = expired | superseded

pub type Permit {
  pub readonly application: Application,
  pub readonly approvals: List<Approval> = [],  // those that count
  pub readonly canceled: Signature? = none,
  pub readonly completed: Signature? = none,
  pub readonly lapse: Lapse? = none,  // See `is_settled`.
  pub readonly moves: List<Move> = [],
  pub readonly voided_approvals: List<Approval> = [],  // See `move`.
}
  // Nobody approves their own request.
  claim every approval in @approvals { approval.by != @application.requested.by }
  // A second approver is a different person.
  claim if @approvals.size == 2 { @approvals[0].by != @approvals[1].by }
  claim @approvals.size <= (approvals_needed(@application.verdict) else 0)
  // An approval only counts for a window inside the one that was signed.
  claim if window_after(@application, @moves) is some(window) {
    every approval in @approvals { approval.counts_for(@application, window) }
  }

pub Permit is store.Row

pub fn Permit.new(take application: Application) -> Permit {
  claim result.application == application
    and result.approvals.is_empty()
    and result.canceled is none
    and result.completed is none
    and result.lapse is none
    and result.moves.is_empty()
    and result.voided_approvals.is_empty()

  Permit { application }
}

pub fn Permit.window(self) -> Window? {
  claim result == if @moves.is_empty() { @application.window } else { @moves[@moves.size - 1].to }

  window_after(@application, @moves)
}

// A permit with no window covers no time at all.
fn Permit.is_over(self, now: Moment) -> Bool {
  claim result == (@window() is none or (@window() is some(window) and window.ends_at <= now))

  window = @window() else return true
  window.ends_at <= now
}

// A permit is *settled* once its own row says how it ended, so that no clock and no table can
// change its status. A refusal, a cancellation or a completion settles it at once. A lapse doesn't,
// since it happens with no change to the row. So an expired or superseded permit has ended, but is
// *unsettled*, as an open one is, until `settle` saves its lapse.
pub fn Permit.is_settled(self) -> Bool {
  approvals_needed(@application.verdict) is none
    or @canceled is not none
    or @completed is not none
    or @lapse is not none
}

pub type Status =
  | refused
  | pending
  | scheduled
  | approved
  | canceled
  | superseded
  | expired
  | completed

pub fn Status.is_open(self) -> Bool {
  claim result == (self is :pending | :scheduled | :approved)

  match self {
    :pending | :scheduled | :approved => true
    :refused | :canceled | :superseded | :expired | :completed => false
  }
}

pub fn Lapse.status(self) -> Status {
  match self {
    :expired => :expired
    :superseded => :superseded
  }
}

// What has become of the table that a permit was checked against. One that was replaced before
// there were windows has no time.
pub type TableState = current | replaced(at: Moment?)

// The status is worked out from the crane's table and the time, so replacing a table ends all of
// its permits in one step, however many there are, and a window ends even while the server is down.
pub fn Permit.status(self, table_state: TableState, now: Moment) -> Status {
  spec needs_one = @application.verdict is :needs_one_approver
  spec needs_two = @application.verdict is :needs_two_approvers
  spec is_signed = (needs_one and @approvals.size == 1) or (needs_two and @approvals.size == 2)
  spec stands = (needs_one or needs_two) and @canceled is none and @completed is none
  spec is_open = stands and @lapse is none and table_state is :current and not @is_over(now)
  spec has_begun = @window() is some(window) and window.starts_at <= now

  // A lift that passed its check is approved when it has its approvals and its window has begun.
  claim (result is :approved) == (is_open and is_signed and has_begun)
  claim (result is :scheduled) == (is_open and is_signed and not has_begun)
  claim (result is :pending) == (is_open and not is_signed)

  // Of a new table and the window's end, the one that came first counts.
  spec was_replaced_first =
    table_state is :replaced(none) or (table_state is :replaced(some(at)) and not @is_over(at))
  spec is_superseded = @lapse == :superseded or (@lapse is none and was_replaced_first)
  claim (result is :superseded) == (stands and is_superseded)
  claim (result is :expired) == (stands and not is_open and not is_superseded)
  claim (result is :refused) == (@application.verdict is :outside_table | :overweight)
  claim (result is :canceled) == ((needs_one or needs_two) and @canceled is not none)
  claim (result is :completed)
    == ((needs_one or needs_two) and @canceled is none and @completed is not none)

  needed = approvals_needed(@application.verdict) else return :refused
  if @canceled is not none { return :canceled }
  if @completed is not none { return :completed }
  if @lapse is some(lapse) { return lapse.status() }

  match table_state {
    :replaced(some(at)) if @is_over(at) => :expired
    :replaced(_) => :superseded
    :current if @is_over(now) => :expired
    :current if @approvals.size < needed => :pending
    :current if @window() is some(window) and window.starts_at <= now => :approved
    :current => :scheduled
  }
}

pub type Refusal =
  | own_request
  | already_approved
  | not_pending(Status)
  | already_ended(Status)
  | not_approved(Status)
  | too_many_moves
  | window_changed

// Whether an approver who names this window, or none, can only mean the one that the permit has.
pub fn Permit.is_meant_by(self, named: NamedWindow?) -> Bool {
  meant = named else return @moves.is_empty()
  @window()?.starts_at == meant.starts_at and @window()?.ends_at == meant.ends_at
}

// This is the only way to add an approval. `named` is none if its approver named no window.
pub fn Permit.approve(
  edit self,
  signature: Signature,
  named: NamedWindow?,
  table_state: TableState,
) {
  // Nobody signs for a window that they didn't mean. If they named none, it has only ever had one.
  claim if succeeds {
    @approvals.last() is some(added) and added.window is some(signed) and match named {
      some(meant) => signed.starts_at == meant.starts_at and signed.ends_at == meant.ends_at
      none => @moves.is_empty() and signed == @application.window
    }
  }

  claim succeeds
    == (old @status(table_state, signature.at) is :pending
      and signature.by != @application.requested.by
      and (old @approvals).all(earlier => earlier.by != signature.by)
      and (old self).is_meant_by(named))
  claim if succeeds {
    @approvals
      == old @approvals + [Approval { by: signature.by, at: signature.at, window: @window() }]
  } else {
    identical(self, old self)
  }

  claim identical(self, Permit { ..old self, approvals: @approvals })

  if signature.by == @application.requested.by { fail Refusal.own_request }
  if @approvals.any(earlier => earlier.by == signature.by) { fail Refusal.already_approved }

  status = @status(table_state, signature.at)
  if status is not :pending { fail Refusal.not_pending(status) }
  if not @is_meant_by(named) { fail Refusal.window_changed }

  @approvals.push(Approval { by: signature.by, at: signature.at, window: @window() })
}

// Returns the approvals that would still count in this window, and those that wouldn't.
pub fn Permit.split_approvals(self, window: Window) -> (List<Approval>, List<Approval>) {
  (
    @approvals.filter(approval => approval.counts_for(@application, window)),
    @approvals.filter(approval => not approval.counts_for(@application, window)),
  )
}

pub spec fn Permit.was_signed_for(self, approval: Approval, window: Window) -> Bool {
  (approval.window else @application.window) is some(signed)
    and signed.starts_at <= window.starts_at
    and window.ends_at <= signed.ends_at
}

// Whether this is `was` after one more move. Each approval either still counts or is on record.
pub spec fn Permit.is_move_of(self, was: Permit, signature: Signature, to: Window) -> Bool {
  was.window() is some(from)
    and @moves == was.moves + [Move { by: signature.by, at: signature.at, from, to }]
    and @window() == to
    and @approvals == was.approvals.filter(approval => was.was_signed_for(approval, to))
    and @voided_approvals
      == was.voided_approvals
        + was.approvals.filter(approval => not was.was_signed_for(approval, to))
    and @application == was.application
    and (@canceled, @completed, @lapse) == (was.canceled, was.completed, was.lapse)
}

// An approver vouches only for the window that they signed, so a move that goes outside it voids
// their approval, for good. It stays on record, and they may sign again.
pub fn Permit.move(edit self, signature: Signature, to: Window, table_state: TableState) {
  spec was = old self
  spec is_same = was.window() == to
  claim succeeds
    == (was.status(table_state, signature.at).is_open() and (is_same or was.moves.size < 20))
  claim if fails or is_same { identical(self, was) } else { @is_move_of(was, signature, to) }

  status = @status(table_state, signature.at)
  if not status.is_open() { fail Refusal.already_ended(status) }

  from = @window() else panic("an open permit has a window")
  if to == from { return }
  if @moves.size >= max_moves { fail Refusal.too_many_moves }

  (kept, voided) = @split_approvals(to)
  @approvals = kept
  @voided_approvals.append(voided)
  @moves.push(Move { by: signature.by, at: signature.at, from, to })
}

pub fn Permit.cancel(edit self, signature: Signature, table_state: TableState) {
  claim succeeds == old @status(table_state, signature.at).is_open()
  claim if succeeds { @canceled == signature } else { identical(self, old self) }
  claim identical(self, Permit { ..old self, canceled: @canceled })

  // No table and no time brings a canceled lift back.
  claim if succeeds {
    every later: TableState {
      every now: Moment { @status(later, now) is :canceled }
    }
  }

  status = @status(table_state, signature.at)
  if not status.is_open() { fail Refusal.already_ended(status) }

  @canceled = signature
}

pub fn Permit.complete(edit self, signature: Signature, table_state: TableState) {
  claim succeeds == (old @status(table_state, signature.at) is :approved)
  claim if succeeds { @completed == signature } else { identical(self, old self) }
  claim identical(self, Permit { ..old self, completed: @completed })

  status = @status(table_state, signature.at)
  if status is not :approved { fail Refusal.not_approved(status) }

  @completed = signature
}

// Saves the permit's lapse, if it has expired or been superseded. Until then, an expired one would
// open again if the clock were set back.
pub fn Permit.settle(edit self, table_state: TableState, now: Moment) {
  spec before = old @status(table_state, now)
  claim identical(self, Permit { ..old self, lapse: @lapse })
  claim if not before.is_open() {
    every later: TableState {
      every any_time: Moment { @status(later, any_time) == before }
    }
  }

  status = @status(table_state, now)
  if status is :expired { @lapse = :expired }
  if status is :superseded { @lapse = :superseded }
}
