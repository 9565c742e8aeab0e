// Only the admin may list people, but every change to a crane or a permit reads that table for the
// caller's roles. This proves that none gives away anyone else's row. Nothing calls this code.
import error
import server/saved_state { Tx }
import ./capacity { CapacityTable, Lift }
import ./crane_name { CraneName }
import ./cranes { CraneView }
import ./permit { Ending }
import ./permits/changes
import ./permits/views { PermitView }
import ./state { Person, State }
import ./window { NamedWindow, Window }

// Add a case for each new change that isn't the admin's.
pub type Change =
  | register(name: CraneName, chart: CapacityTable)
  | replace_table(crane_id: Text, chart: CapacityTable)
  | request_permit(crane_id: Text, lift: Lift, window: Window)
  | move(id: Text, window: Window)
  | approve(id: Text, named: NamedWindow?)
  | end(id: Text, ending: Ending)

type Outcome = crane(CraneView) | permit(PermitView) | refused(error.Error)

fn outcome_of(edit state: State, edit tx: Tx, change: Change) -> Outcome {
  match change {
    :register(name, chart) => Outcome.crane(cranes.save_crane(edit state, edit tx, name, chart))
    :replace_table(id, chart) => :crane(cranes.save_table(edit state, edit tx, id, chart))
    :request_permit(id, lift, window) =>
      :permit(changes.save_request(edit state, edit tx, id, lift, window))
    :move(id, window) => :permit(changes.save_move(edit state, tx, id, window))
    :approve(id, named) => :permit(changes.save_approval(edit state, tx, id, named))
    :end(id, ending) => :permit(changes.save_ending(edit state, tx, id, ending))
  } catch refusal {
    :refused(refusal)
  }
}

// Enrolling someone else, or changing their roles or token, makes no difference to a reply or to a
// refusal.
pub fn other_people_change_no_reply(
  edit state: State,
  edit tx: Tx,
  change: Change,
  name: Text,
  person: Person,
) -> ProofOnly<Bool> fails nothing {
  claim result

  if name == tx.user_id { return proof_only(true) }

  var other_state = copy state, other_tx = copy tx

  // allow(lost-edit): the second run is only there to be compared.
  other_state.people.put(name, person)
  outcome = outcome_of(edit state, edit tx, change)

  // allow(lost-edit): as above.
  other_outcome = outcome_of(edit other_state, edit other_tx, change)
  proof_only(identical(outcome, other_outcome))
}
