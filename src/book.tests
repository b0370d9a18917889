// Plays random days against the server, and compares each answer with a slow model that walks the
// whole day a minute at a time. The proofs cover the sums. This covers which bookings the server
// finds to put in them, and that no mutation runs into a rule that it should have tested first.
import calls { Edit }
import random
import server/scenarios { TestClient, wait }
import ../share/minutes { last_mark, midnight, monday }
import ../share/plan { Plan }
import ./bookings
import ./fixtures { open_shop, seen }
import ./main { play }
import ./sheets { Sheet }
import ./workshop

// Whether the compressor, the tools and the people can do what's booked from `now` on.
fn can_be_done(stints: [Stint], limits: Compressor, now: Minute) -> Bool {
  var run_start = 0, idle_for: Int = limits.rest
  for minute in midnight(monday)..midnight(monday) + day_length {
    at_work = stints.filter(it => it.span.start <= minute and minute < it.span.end)
    if at_work.is_empty() {
      idle_for += 1
      continue
    }

    if idle_for >= limits.rest { run_start = minute }
    idle_for = 0
    is_possible = at_work.sum(it => it.draw) <= limits.supply
      and minute - run_start < limits.longest_run
      and Set.of(at_work.map(it => it.tool_id)).size == at_work.size
      and Set.of(at_work.map(it => it.preparator_id)).size == at_work.size
    if minute >= now and not is_possible { return false }
  }

  true
}

fn status_for(is_allowed: Bool) -> Int {
  if is_allowed { 200 } else { 400 }
}

// Makes a booking, or sometimes moves one of the person's own.
fn try_booking(person: TestClient, sheet: Sheet, edit dice: random.Rng) {
  tool = sheet.tools[dice.below(sheet.tools.size)]
  start = last_mark(sheet.now) + 5 * dice.below(40)
  span = Span { start, end: start + 5 + 5 * dice.below(12) }
  wanted = Stint { preparator_id: sheet.viewer_id, tool_id: tool.id, span, draw: tool.details.draw }
  movable = sheet.entries.first_where(it => it.actions == [:change, :cancel])
  moved = if dice.below(4) == 0 { movable } else { none }
  reply = match moved {
    some(entry) => person.post_call(
      Server.bookings.change(
        entry.id,
        Edit.of(Plan(entry.stint.tool_id, entry.stint.span), Plan(tool.id, span)),
      )
    )
    none => person.post_call(Server.bookings.reserve(Plan(tool.id, span)))
  }

  others = sheet.entries.filter(it => it.id != moved?.id).map(it => it.stint)
  expect reply.status() == status_for(can_be_done(others + [wanted], sheet.compressor, sheet.now))
}

fn try_figures(owner: TestClient, sheet: Sheet, edit dice: random.Rng) {
  figures = Compressor {
    supply: 60 + 10 * dice.below(7),
    longest_run: 40 + dice.below(80),
    rest: 1 + dice.below(40),
  }

  reply = owner.post_call(Server.workshop.set_compressor(Edit.of(some(sheet.compressor), figures)))
  expect reply.status()
    == status_for(can_be_done(sheet.entries.map(it => it.stint), figures, sheet.now))
}

fn give_up_first(person: TestClient, sheet: Sheet) {
  entry = sheet.entries.first_where(it => not it.actions.is_empty()) else return
  if entry.actions.has(:cancel) {
    person.send(Server.bookings.cancel(seen(entry)))
  } else {
    person.send(Server.bookings.finish(seen(entry)))
  }
}

test "the server allows just what a slow model does" with scenarios {
  set_time_limit(3m)
  play(() => {
    shop = open_shop()
    var dice = random.new(each(0..30))
    for _ in 0..80 {
      person = copy [shop.owner, shop.amina, shop.hassan][dice.below(3)]
      sheet = person.send(Server.sheets.of_day(none)) else never
      expect can_be_done(sheet.entries.map(it => it.stint), sheet.compressor, sheet.now)
      match dice.below(10) {
        0 => wait(1m * dice.below(16))
        1 => give_up_first(person, sheet)
        2 => try_figures(shop.owner, sheet, edit dice)
        else => try_booking(person, sheet, edit dice)
      }
    }
  })
}
