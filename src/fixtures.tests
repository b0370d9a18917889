// The workshop that most scenes begin with. It's just after 09:00 on a Monday, and the compressor
// supplies 100 L/min, runs for up to 2 hours, and then rests for 30 minutes.
import calls { Edit, ExportCall, Seen }
import time { Date }
import server/scenarios { TestClient }
import ../share/compressor { Compressor }
import ../share/job { Choices, Weekday }
import ../share/limits { usual }
import ../share/minutes { clock, monday }
import ../share/plan { Plan }
import ../share/schedule { Hours }
import ./account { signed_in }
import ./bookings
import ./jobs
import ./people { invited }
import ./proposals
import ./sheets { Entry }
import ./tools { ToolDetails }
import ./workshop

// The tools are given by their ids, and draw 20, 30, 50 and 70 L/min.
pub data Shop {
  owner: TestClient,
  amina: TestClient,
  hassan: TestClient,
  needle: Text,
  pen: Text,
  chisel: Text,
  blaster: Text,
}

pub fn open_shop() -> Shop {
  owner = signed_in("owner")
  _ = owner.send(Server.workshop.set_compressor(Edit.of(none, usual)))
  Shop {
    owner,
    amina: invited("amina").0,
    hassan: invited("hassan").0,
    needle: add_tool(owner, "Needle", 20),
    pen: add_tool(owner, "Pen", 30),
    chisel: add_tool(owner, "Chisel", 50),
    blaster: add_tool(owner, "Blaster", 70),
  }
}

// Monday has a run from 10:00 to 11:45, with an overlap and a short pause, and one from 14:00.
pub fn busy_shop() -> Shop {
  shop = open_shop()
  make_booking(shop.hassan, shop.blaster, "14:00", "15:00")
  make_booking(shop.amina, shop.chisel, "10:00", "11:00")
  make_booking(shop.hassan, shop.pen, "10:30", "11:15")
  make_booking(shop.amina, shop.needle, "11:30", "11:45")
  shop
}

pub fn set_hours(shop: Shop, opens: Str, closes: Str) {
  saved = shop.owner.send(Server.workshop.setup()).hours
  wanted = Hours { opens: clock(opens), closes: clock(closes) }
  _ = shop.owner.send(Server.workshop.set_hours(Edit.of(saved, wanted)))
}

pub fn set_figures(shop: Shop, figures: Compressor) {
  saved = shop.owner.send(Server.workshop.setup()).compressor
  _ = shop.owner.send(Server.workshop.set_compressor(Edit.of(saved, figures)))
}

pub fn add_tool(owner: TestClient, name: Str, draw: Int) -> Text {
  owner.send(Server.tools.add(ToolDetails { name, purpose: "", draw }))
}

pub fn planned(tool_id: Str, from: Str, until: Str, day: Date = monday) -> Plan {
  Plan { tool_id, day, from: clock(from), until: clock(until) }
}

pub fn reserving(tool_id: Str, from: Str, until: Str, day: Date = monday) -> ExportCall<Text> {
  Server.bookings.reserve(planned(tool_id, from, until, day))
}

pub fn make_booking(person: TestClient, tool_id: Str, from: Str, until: Str, day: Date = monday) {
  _ = person.send(reserving(tool_id, from, until, day))
}

pub fn entries_for(person: TestClient, day: Date = monday) -> List<Entry> {
  person.send(Server.sheets.of_day(day))?.entries else []
}

// Gives a line such as "amina Pen 10:00–11:00" for each booking.
pub fn booked(shop: Shop, day: Date = monday) -> List<Text> {
  entries_for(shop.owner, day).map(it => "{it.preparator} {it.tool} {it.stint.span.text()}")
}

pub fn seen(entry: Entry) -> Seen<bookings.Slot> {
  Seen.of(bookings.Slot { id: entry.id, tool_id: entry.stint.tool_id, span: entry.stint.span })
}

// Gives the call that switches the booking which a person has under way, as they see it now.
pub fn switching(person: TestClient, tool_id: Str) -> ExportCall<Text> {
  Server.bookings.switch_tool(seen(person.send(Server.sheets.mine()).coming[0]), tool_id)
}

// A job's choices as its form first has them.
pub fn usual_choices(tool_id: Str) -> Choices {
  Choices { tool_id, weekdays: Weekday.all[..6], from: 8 * 60, until: 18 * 60, shortest: 30 }
}

// Gives the call that books a job just as it's proposed now.
pub fn proposed_job(
  person: TestClient,
  tool_id: Str,
  needed: Str,
  first_day: Date,
) -> ExportCall<Text> {
  choices = usual_choices(tool_id)
  sittings = person.send(Server.proposals.propose(clock(needed), first_day, choices))
  Server.jobs.book_new("Walliserops", clock(needed), choices, sittings)
}

pub fn book_job(person: TestClient, tool_id: Str, needed: Str, first_day: Date) -> Text {
  person.send(proposed_job(person, tool_id, needed, first_day))
}
