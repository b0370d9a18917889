// These scenes book and follow jobs by calling the server directly, as anyone could.
import calls { Edit, ExportCall }
import tasks
import time { Date }
import server/scenarios { kill, start, TestClient, wait }
import ../share/minutes { clock, length_text, monday, tuesday }
import ./fixtures {
  book_job, booked, entries_for, make_booking, open_shop, planned, proposed_job, seen, Shop,
  usual_choices,
}
import ./main { play }
import ./notices
import ./people { invited }
import ./proposals
import ./tools

with scenarios

// Gives the time needed, worked and booked for each of a person's jobs.
fn listed(person: TestClient) -> List<Text> {
  person.send(Server.jobs.mine())
    .map(it => [it.needed, it.worked, it.booked].map(length_text).join(", "))
}

fn sitting(from: Str, until: Str) -> Sitting {
  Sitting { day: tuesday, from: clock(from), until: clock(until) }
}

test "each job's sittings are ordinary bookings, which the next job works beside" {
  play(() => {
    shop = open_shop()
    _ = book_job(shop.amina, shop.pen, "10:00", tuesday)
    _ = book_job(shop.hassan, shop.blaster, "3:00", tuesday)
    _ = book_job(shop.owner, shop.chisel, "1:00", tuesday)
    expect booked(shop, tuesday).sorted() == [
      "Owner Chisel 11:30–12:30", "amina Pen 08:00–10:00", "amina Pen 10:30–12:30",
      "amina Pen 13:00–15:00", "amina Pen 15:30–17:30", "hassan Blaster 08:00–10:00",
      "hassan Blaster 10:30–11:30",
    ]
    expect entries_for(shop.amina, tuesday).all(it => it.specimen == "Walliserops")
    expect listed(shop.amina) == ["10 h, 0 min, 10 h"]
      and listed(shop.hassan) == ["3 h, 0 min, 3 h"]
  })
}

test "nothing is saved if one sitting has gone, and a change beside them doesn't matter" {
  play(() => {
    shop = open_shop()
    (from, until, is_in_the_way) =
      each(("10:00", "10:30", true), ("12:30", "12:35", true), ("08:00", "09:00", false))
    as_shown = proposed_job(shop.amina, shop.pen, "4:00", tuesday)
    make_booking(shop.hassan, shop.needle, from, until, tuesday)
    if is_in_the_way {
      expect shop.amina.send(as_shown) fails e and e.message == book_has_changed
      expect booked(shop, tuesday).size == 1 and listed(shop.amina).is_empty()
    } else {
      _ = shop.amina.send(as_shown)
      expect booked(shop, tuesday).sorted()[..2]
        == ["amina Pen 08:00–10:00", "amina Pen 10:30–12:30"]
    }
  })
}

test "of two people who book the same job together, exactly one gets it" {
  play(() => {
    shop = open_shop()
    people = [shop.amina, shop.hassan]
    as_shown = people.map(it => proposed_job(it, shop.pen, "4:00", tuesday))
    simulate(only: [], () => {
      statuses = tasks.map_index(2, i => people[i].post_call(as_shown[i]).status())
      expect statuses.sorted() == [200, 400]
      winner = if statuses[0] == 200 { "amina" } else { "hassan" }
      expect booked(shop, tuesday) == ["{winner} Pen 08:00–10:00", "{winner} Pen 10:30–12:30"]
      expect people.map(it => listed(it).size) == statuses.map(it => Int(it == 200))
    })
  })
}

test "sittings that were never proposed are held to the rules, and to the time that's needed" {
  play(() => {
    shop = open_shop()
    (sittings, message) = each<(List<Sitting>, Text)>(
      ([], nothing_fits),
      (
        [sitting("08:00", "10:00"), sitting("13:00", "14:05")],
        "That's more time than the job needs.",
      ),
      ([sitting("08:00", "09:00"), sitting("08:00", "09:00")], book_has_changed),
      ([sitting("08:00", "10:00"), sitting("10:25", "11:00")], book_has_changed),
      ([sitting("08:00", "09:00"), sitting("17:30", "18:05")], book_has_changed),
      ([Sitting { ..sitting("08:00", "09:00"), day: monday }], book_has_changed),
    )
    call = Server.jobs.book_new("Drotops", 180, usual_choices(shop.pen), sittings)
    expect shop.amina.send(call) fails e and e.message == message
    expect booked(shop, tuesday).is_empty() and listed(shop.amina).is_empty()
  })
}

test "a sitting stays in its job when its day, its tool and its specimen are changed" {
  play(() => {
    shop = open_shop()
    _ = book_job(shop.amina, shop.pen, "1:00", tuesday)
    held = Plan { ..planned(shop.pen, "08:00", "09:00", tuesday), specimen: "Walliserops" }
    moved = Edit.of(held, planned(shop.chisel, "14:00", "14:45"))
    _ = shop.amina.send(Server.bookings.change(entries_for(shop.amina, tuesday)[0].id, moved))
    expect listed(shop.amina) == ["1 h, 0 min, 45 min"]
  })
}

test "a job is listed until its work is over, and a short one stays" {
  play(() => {
    shop = open_shop()
    _ = book_job(shop.amina, shop.pen, "1:00", monday)
    _ = shop.hassan.send(Server.jobs.book_new("Drotops", 65, usual_choices(shop.pen), [
      sitting("08:00", "09:00"),
    ]))
    wait(64m)
    expect listed(shop.amina) == ["1 h, 59 min, 1 min"]
    wait(1m)
    expect listed(shop.amina).is_empty()
    wait(24h)
    expect listed(shop.hassan) == ["1 h 5 min, 1 h, 0 min"]
  })
}

// Gives the call that books the rest of amina's job just as it's proposed now.
fn proposed_rest(
  shop: Shop,
  id: Str,
  tool_id: Str,
  missing: Str,
  first_day: Date,
) -> ExportCall<()> {
  choices = usual_choices(tool_id)
  sittings = shop.amina.send(Server.proposals.propose(clock(missing), first_day, choices))
  Server.jobs.book_the_rest(id, clock(missing), choices, sittings)
}

fn cancel(person: TestClient, position: Int) {
  person.send(Server.bookings.cancel(seen(entries_for(person, tuesday)[position])))
}

test "of two plans for the rest that are booked together, only one is saved" {
  play(() => {
    shop = open_shop()
    id = book_job(shop.amina, shop.pen, "4:00", tuesday)
    cancel(shop.amina, 1)
    plans = [3, 4].map(day => proposed_rest(shop, id, shop.pen, "2:00", Date { ..monday, day }))
    simulate(only: [], () => {
      expect tasks.map_index(2, i => shop.amina.post_call(plans[i]).status()).sorted() == [200, 400]
      expect listed(shop.amina) == ["4 h, 0 min, 4 h"]
    })
  })
}

test "the rest is refused if more has gone missing, and the job keeps its last choices" {
  play(() => {
    shop = open_shop()
    id = book_job(shop.amina, shop.pen, "4:00", tuesday)
    cancel(shop.amina, 1)
    as_shown = proposed_rest(shop, id, shop.needle, "2:00", monday)
    cancel(shop.owner, 0)
    expect shop.amina.send(as_shown) fails e and e.message == book_has_changed
    expect shop.amina.send(Server.jobs.mine())[0].choices == usual_choices(shop.pen)
    shop.amina.send(proposed_rest(shop, id, shop.needle, "4:00", monday))
    expect shop.amina.send(Server.jobs.mine())[0].choices == usual_choices(shop.needle)
  })
}

test "a job whose tool goes out of service is short, and the rest outlasts a restart" {
  play(() => {
    shop = open_shop()
    id = book_job(shop.amina, shop.pen, "10:00", tuesday)
    shop.owner.send(Server.tools.set_in_service(shop.pen, false))
    expect listed(shop.amina) == ["10 h, 0 min, 0 min"]
    shop.amina.send(proposed_rest(shop, id, shop.needle, "10:00", tuesday))
    kill()
    start([])
    expect listed(shop.amina) == ["10 h, 0 min, 10 h"]
  })
}

test "only its person books for a job, and only they or staff end it" {
  play(() => {
    shop = open_shop()
    id = book_job(shop.amina, shop.pen, "4:00", tuesday)
    cancel(shop.amina, 1)
    the_rest = proposed_rest(shop, id, shop.pen, "2:00", monday)
    for other in [shop.hassan, shop.owner] { expect other.post_call(the_rest).status() == 403 }
    expect shop.hassan.post_call(Server.jobs.sittings_at_stake(id)).status() == 403
    expect shop.hassan.post_call(Server.jobs.end(id, 1)).status() == 403
    (ender, notice_count) = each((shop.amina, 0), (shop.owner, 1), (invited("said", :foreman).0, 1))
    ender.send(Server.jobs.end(id, 1))
    expect shop.amina.send(Server.notices.mine()).size == notice_count
    expect shop.amina.send(the_rest) fails e and e.message == "That job has been ended."
    expect booked(shop, tuesday).is_empty() and listed(shop.amina).is_empty()
  })
}

test "ending a job leaves what has begun, and the person's other bookings" {
  play(() => {
    shop = open_shop()
    id = book_job(shop.amina, shop.pen, "5:00", monday)
    _ = book_job(shop.amina, shop.pen, "0:30", monday)
    make_booking(shop.amina, shop.pen, "17:00", "17:30")
    wait(155m)
    expect shop.owner.send(Server.jobs.sittings_at_stake(id)) == 1
    shop.owner.send(Server.jobs.end(id, 1))
    expect booked(shop).map(it => it.replace("amina Pen ", ""))
      == ["09:05–11:05", "11:35–13:35", "15:05–15:35", "17:00–17:30"]
    expect listed(shop.amina) == ["30 min, 0 min, 30 min"]
  })
}

test "a job with nothing to come is only ended by its own person" {
  play(() => {
    shop = open_shop()
    id = book_job(shop.amina, shop.pen, "1:00", tuesday)
    cancel(shop.amina, 0)
    expect shop.owner.post_call(Server.jobs.end(id, 1)).status() == 403
    shop.amina.send(Server.jobs.end(id, 1))
    expect listed(shop.amina).is_empty()
  })
}

test "if a job is ended as the rest is booked, no more is cancelled than was counted" {
  play(() => {
    shop = open_shop()
    id = book_job(shop.amina, shop.pen, "4:00", tuesday)
    cancel(shop.amina, 1)
    racers = [
      shop.amina.new_call(proposed_rest(shop, id, shop.pen, "2:00", tuesday)),
      shop.owner.new_call(Server.jobs.end(id, 1)),
    ]
    simulate(only: [], () => {
      statuses = tasks.map_index(2, i => racers[i].send().status())
      left = booked(shop, tuesday).size
      expect (statuses == [200, 400] and left == 2) or (statuses == [403, 200] and left == 0)
    })
  })
}
