// Who may do what. Queries and mutations get their rows from these functions, and don't test the
// user themselves.
import calls
import server/backend { User }
import ./roles { Role }

pub fn check_may_set_standard(user: User) {
  if user.role < Role.staff.rank() {
    fail calls.forbidden("Only a designer can set the standard.")
  }
}
