// A permit, from its request on.
import server/store
import ./capacity { CapacityTable, Kilograms, Lift, Percent, Verdict }
import ./window { Window }

pub data Signature { by: Text, at: Moment }

// What was asked for, and what the crane's table said about it then. It never changes.
pub data Application {
  crane_id: Text,
  lift: Lift,
  requested: Signature,
  table_version: Int,
  capacity_kg: Kilograms?,
  second_approver_percent: Percent,
  verdict: Verdict,
  window: Window? = none,  // Only a permit that was saved before there were windows has none.
}

pub fn Application.is_checked_against(self, chart: CapacityTable) -> Bool {
  @verdict == chart.assess(@lift)
    and @capacity_kg == chart.capacity_at(@lift.radius_m)
    and @second_approver_percent == chart.second_approver_percent
}

// Returns none if the lift is refused.
pub table approvals_needed(verdict: Verdict) -> Int? {
  :outside_table or :overweight => none
  :needs_one_approver           => 1
  :needs_two_approvers          => 2
}

pub type Permit {
  pub readonly application: Application,
  pub readonly approvals: List<Signature> = [],
  pub readonly canceled: Signature? = none,
}
  // Nobody approves their own request.
  claim every approval in @approvals { approval.by != @application.requested.by }
  // A second approver is a different person.
  claim if @approvals.size == 2 { @approvals[0].by != @approvals[1].by }
  claim @approvals.size <= (approvals_needed(@application.verdict) else 0)

pub Permit is store.Row

pub fn Permit.new(take application: Application) -> Permit {
  claim result.application == application
    and result.approvals.is_empty()
    and result.canceled is none

  Permit { application }
}

pub type Status = refused | pending | approved | canceled | superseded

// `current_version` is that of the crane's table. The status is worked out and never stored, so
// replacing a table ends all of its permits in one step, however many there are.
pub fn Permit.status(self, current_version: Int) -> Status {
  // A lift that passed its check is approved as soon as it has its approvals, and until it's ended.
  spec is_open = @canceled is none and @application.table_version == current_version
  spec needs_one = @application.verdict is :needs_one_approver
  spec needs_two = @application.verdict is :needs_two_approvers
  claim (result is :approved)
    == (is_open and ((needs_one and @approvals.size == 1) or (needs_two and @approvals.size == 2)))
  claim (result is :pending)
    == (is_open and ((needs_one and @approvals.size < 1) or (needs_two and @approvals.size < 2)))

  // A refusal outranks a cancellation, and that outranks a new table.
  claim (result is :refused) == (@application.verdict is :outside_table | :overweight)
  claim (result is :canceled) == ((needs_one or needs_two) and @canceled is not none)
  claim (result is :superseded)
    == ((needs_one or needs_two)
      and @canceled is none
      and @application.table_version != current_version)

  needed = approvals_needed(@application.verdict) else return :refused
  if @canceled is not none { return :canceled }
  if @application.table_version != current_version { return :superseded }
  if @approvals.size == needed { :approved } else { :pending }
}

pub type Refusal = own_request | already_approved | not_pending(Status) | already_ended(Status)

pub fn Permit.approve(edit self, approval: Signature, current_version: Int) {
  claim succeeds
    == (old @status(current_version) is :pending
      and approval.by != @application.requested.by
      and (old @approvals).all(earlier => earlier.by != approval.by))
  claim if succeeds { @approvals == old @approvals + [approval] } else { identical(self, old self) }
  claim @application == old @application and @canceled == old @canceled

  if approval.by == @application.requested.by { fail Refusal.own_request }
  if @approvals.any(earlier => earlier.by == approval.by) { fail Refusal.already_approved }

  status = @status(current_version)
  if status is not :pending { fail Refusal.not_pending(status) }

  @approvals.push(approval)
}

pub fn Permit.cancel(edit self, signature: Signature, current_version: Int) {
  claim succeeds == (old @status(current_version) is :pending | :approved)
  claim if succeeds { @canceled == signature } else { identical(self, old self) }
  claim @application == old @application and @approvals == old @approvals

  // No later table brings a canceled lift back.
  claim if succeeds {
    every version: Int { @status(version) is :canceled }
  }

  status = @status(current_version)
  if status is not :pending | :approved { fail Refusal.already_ended(status) }

  @canceled = signature
}
