// Who may do what. Handlers don't test a caller's roles themselves.
import error
import server/http { SignedIn }
import server/saved_state { Tx }
import ./state { Role, State }

// Anyone who has a role may read the drafts, the common searches and the previews.
pub fn permit_reading(state: State, caller: SignedIn<Text>) {
  if state.roles_of(caller.id).is_empty() { fail error.forbidden("You have no role.", "no_role") }
}

// Call this inside the change, so that a role that has just been taken away doesn't count.
pub fn permit(state: State, tx: Tx, role: Role) {
  if not state.has_role(tx.user_id, role) {
    fail error.forbidden("You don't have the role for that.", "wrong_role")
  }
}
