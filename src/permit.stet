// A permit, from its request on.
import ./capacity { CapacityTable, Kilograms, Lift, Percent, Verdict }

pub data Signature { by: Text, at: Moment }

// What was asked for, and what the crane's table said about it then. It never changes.
pub data Application {
  crane_id: Text,
  lift: Lift,
  requested: Signature,
  table_version: Int,
  capacity_kg: Kilograms?,
  second_approver_percent: Percent,
  verdict: Verdict,
}

pub fn Application.is_checked_against(self, chart: CapacityTable) -> Bool {
  @verdict == chart.assess(@lift)
    and @capacity_kg == chart.capacity_at(@lift.radius_m)
    and @second_approver_percent == chart.second_approver_percent
}

// Returns none if the lift is refused.
pub table approvals_needed(verdict: Verdict) -> Int? {
  :outside_table or :overweight => none
  :needs_one_approver           => 1
  :needs_two_approvers          => 2
}

pub data Permit { application: Application }

pub type Status = refused | pending

pub fn Permit.status(self) -> Status {
  if approvals_needed(@application.verdict) is none { :refused } else { :pending }
}
