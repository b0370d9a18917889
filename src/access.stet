// Who may do what. Queries and mutations ask these functions, and don't test the user themselves.
import calls
import server/backend { User }
import ../share/minutes { Span }
import ./book
import ./roles { Role }
import ./state { Booking, State }

pub fn is_staff(user: User) -> Bool { user.role >= Role.foreman.rank() }
pub fn is_owner(user: User) -> Bool { user.role >= Role.owner.rank() }

pub fn check_owner(user: User) {
  if not is_owner(user) { fail calls.forbidden("Only the owner can change that.") }
}

// Everyone who is signed in may read the whole book.
pub fn bookings_during(db: State, _user: User, span: Span) -> List<(Text, Booking)> {
  book.during(db, span)
}
