// The compressor's figures and the opening hours, which the owner sets.
import calls { Edit }
import time { Date }
import server/backend { Tx, User }
import ../share/compressor { Compressor }
import ../share/minutes { day_of }
import ../share/schedule { Hours }
import ./access
import ./in_the_way
import ./state { State }
import ./wall_clock

pub data Setup { compressor: Compressor?, hours: Hours }

export query setup(_user: User, db: State) -> Setup {
  Setup { compressor: db.compressor, hours: db.hours }
}

// Gives the figures as they were at the end of `day`, or as they are now if it isn't over.
pub fn compressor_on(db: State, day: Date) -> Compressor? {
  replaced_since = db.earlier_figures.all().after(day).limit(1).values()
  if replaced_since is [first] { first } else { db.compressor }
}

// allow(mass-assignment): Every figure is the owner's to set.
export mutation set_compressor(
  user: User,
  edit db: State,
  edit tx: Tx,
  change: Edit<Compressor?>,
) -> Compressor? {
  access.check_owner(user)
  figures = change.over(db.compressor) else fail calls.invalid("Enter the compressor's figures.")
  now = wall_clock.minute_at(tx.now)
  if db.compressor is some(replaced) and not db.earlier_figures.has(day_of(now)) {
    db.earlier_figures.insert(day_of(now), replaced)
  }

  db.compressor = figures
  in_the_way.check_all_fit(db, now)
  figures
}

// allow(mass-assignment): Both times are the owner's to set.
export mutation set_hours(user: User, edit db: State, change: Edit<Hours>) -> Hours {
  access.check_owner(user)
  db.hours = change.over(db.hours)
  db.hours
}
