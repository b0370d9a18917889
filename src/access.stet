// Who may do what. Queries and mutations ask these functions, and don't test the user themselves.
import calls
import server/backend { User }
import ./roles { Role }

pub fn check_owner(user: User) {
  if user.role < Role.admin.rank() { fail calls.forbidden("Only the owner can change that.") }
}
