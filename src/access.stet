// Who may do what. Queries and mutations ask these functions, and don't test the user themselves.
import calls
import server/backend { User }
import ./roles { Role }

pub fn is_staff(user: User) -> Bool { user.role >= Role.foreman.rank() }
pub fn is_owner(user: User) -> Bool { user.role >= Role.owner.rank() }

pub fn check_owner(user: User) {
  if not is_owner(user) { fail calls.forbidden("Only the owner can change that.") }
}
