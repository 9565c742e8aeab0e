// A permit as a reply shows it.
import json { Json }
import ../capacity { Kilograms, ObjectWeight, Percent, Radius, Verdict }
import ../permit { approvals_needed, Permit, Signature, Status }
import ../state { State }
import ../window { Window }

pub data SignatureView is Json { by: Text, at: Moment }

fn signature_view(signature: Signature) -> SignatureView {
  SignatureView { by: signature.by, at: signature.at }
}

// A move, with the window that it replaced, or a voided approval, with the one that it was for.
pub data PastWindowView is Json { by: Text, at: Moment, starts_at: Moment?, ends_at: Moment? }

fn past_window_view(by: Str, at: Moment, window: Window?) -> PastWindowView {
  PastWindowView { by, at, starts_at: window?.starts_at, ends_at: window?.ends_at }
}

pub data PermitView is Json {
  id: Text,
  status: Status,
  verdict: Verdict,
  crane_id: Text,
  starts_at: Moment?,
  ends_at: Moment?,
  radius_m: Radius,
  object_kg: ObjectWeight,
  rigging_kg: Kilograms,
  load_kg: Int,
  table_version: Int,
  capacity_kg: Kilograms?,
  second_approver_percent: Percent,
  requested: SignatureView,
  approvals_needed: Int?,
  approvals: List<SignatureView>,
  voided_approvals: List<PastWindowView>?,  // It's left out if there are none.
  moves: List<PastWindowView>,
  canceled: SignatureView?,
  completed: SignatureView?,
}

spec fn SignatureView.shows(self, signature: Signature) -> Bool {
  @by == signature.by and @at == signature.at
}

spec fn shows_if_signed(shown: SignatureView?, signed: Signature?) -> Bool {
  signature = signed else return shown is none
  shown is some(found) and found.shows(signature)
}

spec fn PastWindowView.shows(self, by: Str, at: Moment, window: Window?) -> Bool {
  @by == by and @at == at and @starts_at == window?.starts_at and @ends_at == window?.ends_at
}

spec fn shows_voided(shown: List<PastWindowView>?, stored: Permit) -> Bool {
  voided = stored.voided_approvals
  entries = shown else return voided.is_empty()
  entries.size == voided.size and every i in 0..voided.size {
    entries[i].shows(voided[i].by, voided[i].at, voided[i].window else stored.application.window)
  }
}

// An approver signs for what the permit shows, so every field has to be the stored permit's.
pub spec fn PermitView.shows(self, state: State, stored: Permit, now: Moment) -> Bool {
  application = stored.application
  lift = application.lift
  @status == state.stored_status(stored, now)
    and @verdict == application.verdict
    and @crane_id == application.crane_id
    and @starts_at == stored.window()?.starts_at
    and @ends_at == stored.window()?.ends_at
    and (@radius_m, @object_kg, @rigging_kg) == (lift.radius_m, lift.object_kg, lift.rigging_kg)
    and @load_kg == lift.object_kg + lift.rigging_kg
    and @table_version == application.table_version
    and @capacity_kg == application.capacity_kg
    and @second_approver_percent == application.second_approver_percent
    and @requested.shows(application.requested)
    and (@approvals_needed == 1) == (@verdict is :needs_one_approver)
    and (@approvals_needed == 2) == (@verdict is :needs_two_approvers)
    and (@approvals_needed is none) == (@verdict is :outside_table | :overweight)
    and @approvals.size == stored.approvals.size
    and every i in 0..@approvals.size {
      @approvals[i].by == stored.approvals[i].by and @approvals[i].at == stored.approvals[i].at
    }
    and shows_voided(@voided_approvals, stored)
    and @moves.size == stored.moves.size
    and every i in 0..@moves.size {
      @moves[i].shows(stored.moves[i].by, stored.moves[i].at, stored.moves[i].from)
    }
    and shows_if_signed(@canceled, stored.canceled)
    and shows_if_signed(@completed, stored.completed)
}

pub fn view(state: State, id: Str, stored: Permit, now: Moment) -> PermitView {
  claim result.id == id and result.shows(state, stored, now)

  application = stored.application
  voided = stored.voided_approvals.map(approval => {
    past_window_view(approval.by, approval.at, approval.signed_window(application))
  })

  PermitView {
    id,
    status: state.status_of(stored, now),
    verdict: application.verdict,
    crane_id: application.crane_id,
    starts_at: stored.window()?.starts_at,
    ends_at: stored.window()?.ends_at,
    radius_m: application.lift.radius_m,
    object_kg: application.lift.object_kg,
    rigging_kg: application.lift.rigging_kg,
    load_kg: application.lift.load_kg(),
    table_version: application.table_version,
    capacity_kg: application.capacity_kg,
    second_approver_percent: application.second_approver_percent,
    requested: signature_view(application.requested),
    approvals_needed: approvals_needed(application.verdict),
    approvals: stored.approvals.map(approval => SignatureView { by: approval.by, at: approval.at }),
    voided_approvals: if voided.is_empty() { none } else { voided },
    moves: stored.moves.map(made => past_window_view(made.by, made.at, made.from)),
    canceled: stored.canceled.map(signature_view),
    completed: stored.completed.map(signature_view),
  }
}
