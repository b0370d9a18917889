// The compressor's figures and the opening hours, which the owner sets.
import calls { Edit }
import server/backend { User }
import ../share/compressor { Compressor }
import ../share/schedule { Hours }
import ./access
import ./state { State }

pub data Setup { compressor: Compressor?, hours: Hours }

export query setup(_user: User, db: State) -> Setup {
  Setup { compressor: db.compressor, hours: db.hours }
}

// allow(mass-assignment): Every figure is the owner's to set.
export mutation set_compressor(
  user: User,
  edit db: State,
  change: Edit<Compressor?>,
) -> Compressor? {
  access.check_owner(user)
  figures = change.over(db.compressor) else fail calls.invalid("Enter the compressor's figures.")
  db.compressor = figures
  figures
}

// allow(mass-assignment): Both times are the owner's to set.
export mutation set_hours(user: User, edit db: State, change: Edit<Hours>) -> Hours {
  access.check_owner(user)
  db.hours = change.over(db.hours)
  db.hours
}
