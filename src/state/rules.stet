// The rules that every change has to pass, whichever route makes it. In each, `was` is a row
// before the change, and `saved` is that row after it.
part of state

pub State is saved_state.Stored {
  // A token can be revoked while a request that used it is waiting for its turn.
  fn check_caller(self, user: saved_state.AppUser, _now: Moment) {
    hash = user.key_hash else return
    if @people.get(user.id)?.token_hash != hash { fail error.new(401, code: "token_revoked") }
  }

  fn rules(before: State, after: State, edit tx: Tx) {
    // A new table won't compile until it's listed here.
    State { people: _, cranes: _, permits: _, replaced_at: _ } = after

    by_admin =
      tx.keeps_rule("only the admin changes people", admin_changes_people(before, after, tx))
    proved require by_admin

    by_owner =
      tx.keeps_rule("only its owner changes a crane", owners_change_cranes(before, after, tx))
    proved require by_owner

    named = tx.keeps_rule("no crane is renamed", cranes_keep_their_names(before, after))
    proved require named

    versioned =
      tx.keeps_rule("each new table has a new version", tables_are_versioned(before, after))
    proved require versioned

    timed = tx.keeps_rule("a table's change is timed", replacements_are_timed(before, after, tx))
    proved require timed

    checked = tx.keeps_rule("each request is checked", requests_are_checked(before, after, tx))
    proved require checked

    kept = tx.keeps_rule("no request is edited or removed", requests_are_kept(before, after))
    proved require kept

    moved = tx.keeps_rule("moves are genuine", moves_are_genuine(before, after, tx))
    proved require moved

    approved = tx.keeps_rule("approvals are genuine", approvals_are_genuine(before, after, tx))
    proved require approved

    canceled =
      tx.keeps_rule("cancellations are genuine", cancellations_are_genuine(before, after, tx))
    proved require canceled

    completed = tx.keeps_rule("completions are genuine", completions_are_genuine(before, after, tx))
    proved require completed

    lapsed = tx.keeps_rule("lapses are genuine", lapses_are_genuine(before, after, tx))
    proved require lapsed

    // Only the tests that break a rule on purpose skip the proof.
    if not tx.skips_proof {
      proved require if before.is_valid() { after.is_valid() }
      proved require if before.is_valid() { ended_permits_stay_ended(before, after, tx.now) }
    }

    tx.guard_rule("a new crane's name is its own", new_cranes_are_distinct(before, after))
    tx.guard_rule("no crane is booked twice", new_bookings_are_free(before, after))
    guard_quotas(before, after, edit tx)
  }
}

// Nobody is removed, since their name could then go to someone else, with all that it had signed.
fn admin_changes_people(before: State, after: State, tx: Tx) -> Bool {
  after.people.all_changes(before.people, (_, _, new) => tx.user_id == admin_id and new is not none)
}

// A crane is never removed or given away, either.
fn owners_change_cranes(before: State, after: State, tx: Tx) -> Bool {
  after.cranes.all_changes(before.cranes, (_, old_crane, new_crane) => {
    before.has_role(tx.user_id, :owner)
      and new_crane?.owner == tx.user_id
      and (old_crane is none or old_crane?.owner == tx.user_id)
  })
}

// People tell cranes apart by name, so a new one could pass a crane's permits off as another's.
fn cranes_keep_their_names(before: State, after: State) -> Bool {
  after.cranes.all_changes(before.cranes, (_, old_crane, new_crane) => {
    (some(was), some(saved)) = (old_crane, new_crane) else return true
    saved.name == was.name
  })
}

// Otherwise an owner who entered a crane again, with a lower table, would leave the old one in use.
fn new_cranes_are_distinct(before: State, after: State) -> Bool {
  after.cranes.all_new_values(
    before.cranes,
    crane => (crane.owner, crane.name),
    ((owner, name)) => after.count_cranes_named(owner, name) == 1,
  )
}

fn tables_are_versioned(before: State, after: State) -> Bool {
  after.cranes.all_changes(before.cranes, (_, old_crane, new_crane) => {
    (some(was), some(saved)) = (old_crane, new_crane) else return true
    saved.table_version == was.table_version + (if saved.chart == was.chart { 0 } else { 1 })
  })
}

// That time says whether a permit was superseded or had already expired, so it has to be there, and
// true, and it never changes.
fn replacements_are_timed(before: State, after: State, tx: Tx) -> Bool {
  is_recorded = after.cranes.all_changes(before.cranes, (id, old_crane, new_crane) => {
    (some(was), some(saved)) = (old_crane, new_crane) else return true
    saved.table_version == was.table_version
      or not before.has_unsettled_permits(id, was.table_version)
      or after.replaced_at.get((id, was.table_version)) == tx.now
  })

  is_recorded and after.replaced_at.all_changes(before.replaced_at, (key, old_time, new_time) => {
    (id, version) = key
    old_time is none
      and new_time == tx.now
      and before.cranes.read(id, crane => crane.table_version) == version
      and after.cranes.read(id, crane => crane.table_version) != version
  })
}

// A request is a planner's own, and records what the crane's current table says about it. Its time
// has to be true, since the daily quota goes by that. It has a window that isn't over yet.
fn requests_are_checked(before: State, after: State, tx: Tx) -> Bool {
  after.permits.all_new_values(
    before.permits,
    row => row.application,
    application => {
      application.requested == Signature { by: tx.user_id, at: tx.now }
        and application.window is some(window)
        and tx.now < window.ends_at
        and before.has_role(tx.user_id, :planner)
        and after.cranes.get(application.crane_id) is some(crane)
        and application.table_version == crane.table_version
        and application.is_checked_against(crane.chart)
    },
  )
}

// Bookings are in order, so if a new or moved one overlaps any other, that shows among the first
// two that end after it starts.
fn new_bookings_are_free(before: State, after: State) -> Bool {
  after.permits.all_changes(before.permits, (id, old_permit, new_permit) => {
    saved = new_permit else return true
    if saved.is_settled() or (old_permit is some(was) and was.window() == saved.window()) {
      return true
    }

    Application { crane_id, table_version, .. } = saved.application
    window = saved.window() else return true
    next = after.bookings_after(crane_id, table_version, window.starts_at).limit(2).to_list()
    next.all(((other_id, other)) => {
      other_id == id or (other.window() is some(held) and not held.overlaps(window))
    })
  })
}

fn requests_are_kept(before: State, after: State) -> Bool {
  after.permits.all_changes(before.permits, (_, old_permit, new_permit) => {
    was = old_permit else return true
    new_permit?.application == was.application
  })
}

// Moves are only ever added, to an open permit, by its requester while they're a planner. Each
// records the window that it replaced, and gives another that isn't over yet.
fn moves_are_genuine(before: State, after: State, tx: Tx) -> Bool {
  after.permits.all_changes(before.permits, (_, old_permit, new_permit) => {
    saved = new_permit else return true
    was = old_permit else return saved.moves.is_empty()
    saved.moves == was.moves
      or (was.application.requested.by == tx.user_id
        and before.has_role(tx.user_id, :planner)
        and before.status_of(was, tx.now).is_open()
        and was.moves.size < max_moves
        and was.window() is some(from)
        and saved.window() is some(to)
        and to != from
        and tx.now < to.ends_at
        and saved.moves == was.moves + [Move { by: tx.user_id, at: tx.now, from, to }])
  })
}

// Approvals are only ever added, to a pending permit, by an approver in their own name, and for the
// window that it has. A move voids just those that don't cover its window, and none is dropped.
fn approvals_are_genuine(before: State, after: State, tx: Tx) -> Bool {
  after.permits.all_changes(before.permits, (_, old_permit, new_permit) => {
    saved = new_permit else return true
    was = old_permit else return saved.approvals.is_empty() and saved.voided_approvals.is_empty()
    if saved.moves != was.moves and saved.window() is some(to) {
      (kept, voided) = was.split_approvals(to)
      return saved.approvals == kept and saved.voided_approvals == was.voided_approvals + voided
    }

    approval = Approval { by: tx.user_id, at: tx.now, window: was.window() }
    saved.voided_approvals == was.voided_approvals
      and (saved.approvals == was.approvals
        or (before.has_role(tx.user_id, :approver)
          and before.status_of(was, tx.now) is :pending
          and saved.approvals == was.approvals + [approval]))
  })
}

// A cancellation is final. It ends an open permit, and is by someone who may, in
// their own name.
fn cancellations_are_genuine(before: State, after: State, tx: Tx) -> Bool {
  after.permits.all_changes(before.permits, (_, old_permit, new_permit) => {
    saved = new_permit else return true
    was = old_permit else return saved.canceled is none
    saved.canceled == was.canceled
      or (before.status_of(was, tx.now).is_open()
        and before.may_end(tx.user_id, was)
        and saved.canceled == Signature { by: tx.user_id, at: tx.now })
  })
}

// So is a completion, which only ends an approved permit.
fn completions_are_genuine(before: State, after: State, tx: Tx) -> Bool {
  after.permits.all_changes(before.permits, (_, old_permit, new_permit) => {
    saved = new_permit else return true
    was = old_permit else return saved.completed is none
    saved.completed == was.completed
      or (before.status_of(was, tx.now) is :approved
        and before.may_end(tx.user_id, was)
        and saved.completed == Signature { by: tx.user_id, at: tx.now })
  })
}

// A lapse only saves the status that a permit already has.
fn lapses_are_genuine(before: State, after: State, tx: Tx) -> Bool {
  after.permits.all_changes(before.permits, (_, old_permit, new_permit) => {
    saved = new_permit else return true
    was = old_permit else return saved.lapse is none
    saved.lapse == was.lapse
      or (saved.lapse is some(lapse) and lapse.status() == before.status_of(was, tx.now))
  })
}

// A request may run into these, and then gets 409 with the message.
fn guard_quotas(before: State, after: State, edit tx: Tx) {
  within_crane_quota = after.cranes.all_new_values(
    before.cranes,
    crane => crane.owner,
    owner => after.cranes.count_by(it => it.owner, owner) <= 1_000,
  )
  tx.guard_rule(
    "an owner's quota of cranes",
    within_crane_quota,
    message: "An owner can have at most 1,000 cranes.",
  )

  within_request_quota = after.permits.all_new_values(
    before.permits,
    row => quota_key(row.application),
    key => after.permits.count_by(it => it.requester_and_day, key) <= 1_000,
  )
  tx.guard_rule(
    "a planner's quota of requests",
    within_request_quota,
    message: "A planner can make at most 1,000 requests a day.",
  )
}
