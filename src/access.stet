// Who may do what. Queries and mutations get their rows from these functions, and don't test the
// user themselves.
import calls
import server/backend { User }
import ./roles { Role }

// An admin can do all that a designer can.
pub fn is_designer(user: User) -> Bool { user.role >= Role.designer.rank() }

pub fn check_may_set_standard(user: User) {
  if not is_designer(user) {
    fail calls.forbidden("Only a designer can set the standard.")
  }
}
