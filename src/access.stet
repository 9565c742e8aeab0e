// Who is calling, and what they may do.
import codec
import error
import server/auth
import server/config
import server/http
import server/saved_state { Tx }
import ./permit { Ending, Permit }
import ./state { admin_id, Crane, database, Role, State }

// The library's rank for the admin. Everyone else has rank 0.
pub const admin_rank = 1

pub fn sign_in(admin_token: config.Tokens, request: http.SignInRequest) -> auth.SignIn<Text> {
  if auth.verify_token(request.bearer(), admin_token) is some(proof) {
    return auth.by_proof(proof, admin_rank)
  }

  auth.by_hash(request.bearer(), hash => {
    name = holder_of(database.state(), codec.hex(hash)) else return :unknown
    :found(name, 0)
  })
}

// Nobody is signed in under another's name, or by a token that has been replaced or revoked.
fn holder_of(state: State, token_hash: Text) -> Text? {
  claim if result is some(name) {
    state.people.row(name) is some(person) and person.token_hash == token_hash
  }

  (name, _) = try state.people.find(it => it.token_hash, token_hash)
  name
}

// A route that takes `Staff` has tested the caller's rank, but the rules go by their id.
pub fn check_admin(tx: Tx) {
  claim succeeds == (tx.user_id == admin_id)

  if tx.user_id != admin_id { fail error.forbidden("only the admin can do this") }
}

// Roles are read inside the change, so one that has just been taken away no longer counts.
pub fn check_role(state: State, tx: Tx, role: Role) {
  claim succeeds == state.was_given(tx.user_id, role)

  if not state.has_role(tx.user_id, role) {
    fail error.forbidden("this needs the {role} role", code: "missing_role")
  }
}

pub fn check_owns(state: State, tx: Tx, crane: Crane) {
  claim succeeds == (state.was_given(tx.user_id, :owner) and crane.owner == tx.user_id)

  check_role(state, tx, :owner)
  if crane.owner != tx.user_id {
    fail error.forbidden("this crane isn't yours", code: "not_owner")
  }
}

pub fn check_may_move(state: State, tx: Tx, stored: Permit) {
  claim succeeds
    == (state.was_given(tx.user_id, :planner) and stored.application.requested.by == tx.user_id)

  check_role(state, tx, :planner)
  if stored.application.requested.by != tx.user_id {
    fail error.forbidden("only its requester can move a permit", code: "not_requester")
  }
}

pub fn check_may_end(state: State, tx: Tx, stored: Permit, ending: Ending) {
  claim succeeds == state.has_a_say_in(tx.user_id, stored)

  if not state.may_end(tx.user_id, stored) { fail error.forbidden(who_may_end(ending)) }
}

table who_may_end(ending: Ending) -> error.Sentence {
  :cancellation => "only its requester, an approver or the crane's owner can cancel a permit"
  :completion   => "only those who can cancel a permit can complete it"
}
