// These scenes book and follow jobs by calling the server directly, as anyone could.
import calls { Edit }
import tasks
import server/scenarios { TestClient, wait }
import ../share/minutes { clock, length_text, monday, tuesday }
import ./fixtures {
  book_job, booked, entries_for, make_booking, open_shop, planned, proposed_job, usual_choices,
}
import ./main { play }

with scenarios

// Gives the time needed, worked and booked for each of a person's jobs.
fn listed(person: TestClient) -> List<Text> {
  person.send(Server.jobs.mine())
    .map(it => [it.needed, it.worked, it.booked].map(length_text).join(", "))
}

fn sitting(from: Str, until: Str) -> Sitting {
  Sitting { day: tuesday, from: clock(from), until: clock(until) }
}

test "each job's sittings are ordinary bookings, which the next job works beside" {
  play(() => {
    shop = open_shop()
    _ = book_job(shop.amina, shop.pen, "10:00", tuesday)
    _ = book_job(shop.hassan, shop.blaster, "3:00", tuesday)
    _ = book_job(shop.owner, shop.chisel, "1:00", tuesday)
    expect booked(shop, tuesday).sorted() == [
      "Owner Chisel 11:30–12:30", "amina Pen 08:00–10:00", "amina Pen 10:30–12:30",
      "amina Pen 13:00–15:00", "amina Pen 15:30–17:30", "hassan Blaster 08:00–10:00",
      "hassan Blaster 10:30–11:30",
    ]
    expect entries_for(shop.amina, tuesday).all(it => it.specimen == "Walliserops")
    expect listed(shop.amina) == ["10 h, 0 min, 10 h"]
      and listed(shop.hassan) == ["3 h, 0 min, 3 h"]
  })
}

test "nothing is saved if one sitting has gone, and a change beside them doesn't matter" {
  play(() => {
    shop = open_shop()
    (from, until, is_in_the_way) =
      each(("10:00", "10:30", true), ("12:30", "12:35", true), ("08:00", "09:00", false))
    as_shown = proposed_job(shop.amina, shop.pen, "4:00", tuesday)
    make_booking(shop.hassan, shop.needle, from, until, tuesday)
    if is_in_the_way {
      expect shop.amina.send(as_shown) fails e and e.message == book_has_changed
      expect booked(shop, tuesday).size == 1 and listed(shop.amina).is_empty()
    } else {
      _ = shop.amina.send(as_shown)
      expect booked(shop, tuesday).sorted()[..2]
        == ["amina Pen 08:00–10:00", "amina Pen 10:30–12:30"]
    }
  })
}

test "of two people who book the same job together, exactly one gets it" {
  play(() => {
    shop = open_shop()
    people = [shop.amina, shop.hassan]
    as_shown = people.map(it => proposed_job(it, shop.pen, "4:00", tuesday))
    simulate(only: [], () => {
      statuses = tasks.map_index(2, i => people[i].post_call(as_shown[i]).status())
      expect statuses.sorted() == [200, 400]
      winner = if statuses[0] == 200 { "amina" } else { "hassan" }
      expect booked(shop, tuesday) == ["{winner} Pen 08:00–10:00", "{winner} Pen 10:30–12:30"]
      expect people.map(it => listed(it).size) == statuses.map(it => Int(it == 200))
    })
  })
}

test "sittings that were never proposed are held to the rules, and to the time that's needed" {
  play(() => {
    shop = open_shop()
    (sittings, message) = each<(List<Sitting>, Text)>(
      ([], nothing_fits),
      (
        [sitting("08:00", "10:00"), sitting("13:00", "14:05")],
        "That's more time than the job needs.",
      ),
      ([sitting("08:00", "09:00"), sitting("08:00", "09:00")], book_has_changed),
      ([sitting("08:00", "10:00"), sitting("10:25", "11:00")], book_has_changed),
      ([sitting("08:00", "09:00"), sitting("17:30", "18:05")], book_has_changed),
      ([Sitting { ..sitting("08:00", "09:00"), day: monday }], book_has_changed),
    )
    call = Server.jobs.book_new("Drotops", 180, usual_choices(shop.pen), sittings)
    expect shop.amina.send(call) fails e and e.message == message
    expect booked(shop, tuesday).is_empty() and listed(shop.amina).is_empty()
  })
}

test "a sitting stays in its job when its day, its tool and its specimen are changed" {
  play(() => {
    shop = open_shop()
    _ = book_job(shop.amina, shop.pen, "1:00", tuesday)
    held = Plan { ..planned(shop.pen, "08:00", "09:00", tuesday), specimen: "Walliserops" }
    moved = Edit.of(held, planned(shop.chisel, "14:00", "14:45"))
    _ = shop.amina.send(Server.bookings.change(entries_for(shop.amina, tuesday)[0].id, moved))
    expect listed(shop.amina) == ["1 h, 0 min, 45 min"]
  })
}

test "a job is listed until its work is over, and a short one stays" {
  play(() => {
    shop = open_shop()
    _ = book_job(shop.amina, shop.pen, "1:00", monday)
    _ = shop.hassan.send(Server.jobs.book_new("Drotops", 65, usual_choices(shop.pen), [
      sitting("08:00", "09:00"),
    ]))
    wait(64m)
    expect listed(shop.amina) == ["1 h, 59 min, 1 min"]
    wait(1m)
    expect listed(shop.amina).is_empty()
    wait(24h)
    expect listed(shop.hassan) == ["1 h 5 min, 1 h, 0 min"]
  })
}
