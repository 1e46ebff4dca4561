// Who may do what. Handlers don't test a caller's roles themselves.
import error
import server/http { SignedIn }
import server/saved_state { Tx }
import ./state { Role, State }

// Anyone who has a role may read the drafts, the common searches and the previews.
pub fn permit_reading(state: State, caller: SignedIn<Text>) {
  if state.roles_of(caller.id).is_empty() { fail error.forbidden("You have no role.", "no_role") }
}

// Call this inside the change, so that a role that has just been taken away doesn't count.
pub fn permit(state: State, tx: Tx, role: Role) { permit_member(state, tx.user_id, role) }

// For long work that comes before a change. The change still has to call `permit`.
pub fn permit_preparing(state: State, caller: SignedIn<Text>, role: Role) {
  permit_member(state, caller.id, role)
}

fn permit_member(state: State, member: Str, role: Role) {
  if not state.has_role(member, role) {
    fail error.forbidden("You don't have the role for that.", "wrong_role")
  }
}
