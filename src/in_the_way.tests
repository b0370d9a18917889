// When an owner's change is refused, the message has to give advice that's worth following.
import random
import ../share/limits { usual }
import ../share/minutes { at }
import ./slow_model { Model, Work }
import ./state { Booking }

// Gives bookings that start from 09:30 to 12:00, each with a person and a tool of its own.
fn drawn_work(seed: Int) -> List<Work> {
  var dice = random.new(seed), drawn = List<Work>()
  for number in 0..1 + dice.below(5) {
    name: Text = "person {number}"
    start = at("09:30") + 5 * dice.below(30)
    end = start + 5 + 5 * dice.below(28)
    drawn.push(Work { id: name, person: name, tool: name, start, end, draw: 1 + dice.below(110) })
  }

  drawn
}

fn saved(booked: [Work]) -> State {
  var db = State { compressor: usual }
  for Work { id, person, tool, start, end, draw, specimen: _, job: _ } in booked {
    stint = Stint { preparator_id: person, tool_id: tool, span: Span { start, end }, draw }
    db.bookings.put(id, Booking { stint, specimen: "" })
    db.names.put(person, person)
  }

  db
}

fn subsets(items: [Work]) -> List<List<Work>> {
  var found: List<List<Work>> = [[]]
  for item in items { found += found.map(subset => subset + [item]) }
  found
}

const now = at("10:00")

fn fits(booked: [Work]) -> Bool {
  model = Model { now, figures: usual, hours: State {}.hours, staff: [], draws: Map(), booked }
  model.set_figures(usual) is not none
}

test "the booking that's named makes a difference, and can be ended as the message says" (
  seed: Int,
) {
  booked = drawn_work(seed)
  check_all_fit(saved(booked), now) catch refusal {
    named = booked.first_where(it => refusal.message.starts_with("{it.person}'s")) else never
    expect now < named.end
    expect refusal.message.contains(if now < named.start { "Cancel it" } else { "finish it early" })

    // The owner could keep some of the others without it, but not with it.
    over = booked.filter(it => it.end <= now)
    others = booked.filter(it => now < it.end and it != named)
    expect subsets(others).any(kept => fits(over + kept) and not fits(over + kept + [named]))
    return
  }

  expect fits(booked)
}
