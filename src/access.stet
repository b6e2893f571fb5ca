// Who may do what. Everyone who is signed in may read everything, and each change belongs to one
// role.
import error
import server/saved_state { Tx }
import ./people { Role }
import ./state { State }

pub table Action | role: Role {
  create_score   | :editor
  raise          | :proofreader
  extend         | :proofreader
  resolve        | :engraver
  close          | :proofreader
  reopen         | :proofreader
  agree          | :proofreader
  release        | :editor
  edit_bars      | :engraver
}

// Fails with 403 unless the person whom this change is for may do this.
pub fn permit(state: State, tx: Tx, action: Action) {
  if state.role_of(tx.user_id) != action.role {
    fail error.forbidden("that takes the role of {action.role}", code: "wrong_role")
  }
}
