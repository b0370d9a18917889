// These scenes call the server directly, as anyone could.
import tasks
import time { Date }
import server/scenarios { anonymous, kill, start, wait }
import ../share/compressor { Compressor }
import ../share/limits { usual }
import ../share/minutes { tuesday, whole_day }
import ./account { signed_in }
import ./fixtures {
  add_tool, booked, entries_for, make_booking, open_shop, planned, reserving, seen, set_hours,
}
import ./people { invited }
import ./main { play }
import ./sheets
import ./workshop

with scenarios

test "people work side by side until the air is used up" {
  play(() => {
    shop = open_shop()
    make_booking(shop.amina, shop.blaster, "10:00", "11:00")
    make_booking(shop.hassan, shop.pen, "09:30", "10:30")
    expect shop.owner.send(reserving(shop.needle, "10:25", "11:00")) fails e
      and e.message.contains("At 10:25 the tools would draw 120 L/min")
    make_booking(shop.owner, shop.needle, "10:30", "11:00")
    expect booked(shop)
      == ["hassan Pen 09:30–10:30", "amina Blaster 10:00–11:00", "Owner Needle 10:30–11:00"]
  })
}

test "of two people who book together, one is refused if the air, the run or the tool won't do for both" {
  play(() => {
    shop = open_shop()
    rival = each(0..3)
    rivals = [
      reserving(shop.chisel, "10:30", "11:30"),
      reserving(shop.pen, "11:25", "12:05"),
      reserving(shop.blaster, "10:00", "11:00"),
    ]

    simulate(only: [], () => {
      replies = tasks.map_index(2, i => {
        if i == 0 {
          shop.amina.post_call(reserving(shop.blaster, "10:00", "11:00"))
        } else {
          shop.hassan.post_call(rivals[rival])
        }
      })

      expect replies.map(reply => reply.status()).sorted() == [200, 400]
      expect booked(shop).size == 1
    })
  })
}

test "work that's over still counts toward its run" {
  play(() => {
    shop = open_shop()
    make_booking(shop.amina, shop.pen, "09:00", "09:05")
    make_booking(shop.amina, shop.pen, "09:30", "10:45")
    wait(115m)
    expect shop.hassan.send(reserving(shop.pen, "10:55", "11:05")) fails e
      and e.message.contains("would run 09:00–11:05")
    make_booking(shop.hassan, shop.pen, "11:15", "13:15")
  })
}

test "midnight doesn't end a run" {
  play(() => {
    shop = open_shop()
    set_hours(shop, "00:00", "24:00")
    make_booking(shop.amina, shop.pen, "22:30", "24:00")
    expect shop.hassan.send(reserving(shop.pen, "00:25", "00:35", tuesday)) fails e
      and e.message.contains("would run 22:30–00:35")
    make_booking(shop.hassan, shop.pen, "00:25", "00:30", tuesday)
    expect shop.hassan.send(reserving(shop.pen, "22:25", "22:30")) fails e
      and e.message.contains("would run 22:25–00:30")
  })
}

test "a booking of a whole day is found from either side, even across a rest of a whole day" {
  play(() => {
    shop = open_shop()
    set_hours(shop, "00:00", "24:00")
    rest = each(5, 24 * 60)
    figures = Compressor { ..usual, longest_run: 24 * 60, rest }
    _ = shop.owner.send(Server.workshop.set_compressor(Edit.of(some(usual), figures)))
    thursday = Date { year: 2027, month: 3, day: 4 }
    make_booking(shop.amina, shop.pen, "00:00", "24:00", thursday)
    held = whole_day(thursday)
    for (from, status) in [
      (held.start - rest, 400),
      (held.start - rest - 5, 200),
      (held.end + rest - 5, 400),
      (held.end + rest, 200),
    ] {
      call = Server.bookings.reserve(Plan(shop.pen, Span { start: from, end: from + 5 }))
      expect shop.hassan.post_call(call).status() == status
    }
  })
}

test "a booking needs a real tool, and a time that's open and still to come" {
  play(() => {
    shop = open_shop()
    for (call, reason) in [
      (reserving(shop.pen, "08:55", "10:00"), "That time has passed."),
      (
        reserving(shop.pen, "10:00", "11:00", Date { year: 0, month: 1, day: 1 }),
        "That time has passed.",
      ),
      (
        reserving(shop.pen, "10:00", "24:00", Date { year: 9999, month: 12, day: 31 }),
        "The book only goes",
      ),
      (reserving(shop.pen, "17:30", "18:30"), "The workshop is only open"),
      (reserving(shop.pen, "10:00", "10:00"), "Choose an end that's after the start."),
      (reserving("hammer", "10:00", "11:00"), "There's no such tool."),
    ] {
      expect shop.amina.send(call) fails e and e.message.starts_with(reason)
    }
  })
}

test "nobody books before the compressor's figures are in" {
  play(() => {
    owner = signed_in("owner")
    expect owner.send(reserving(add_tool(owner, "Pen", 30), "10:00", "11:00")) fails e
      and e.message == "The owner hasn't entered the compressor's figures yet."
  })
}

test "a visitor can't read the book or write in it" {
  play(() => {
    shop = open_shop()
    expect anonymous().send(Server.sheets.of_day(none)) fails e and e.kind is :signed_out
    expect anonymous().send(reserving(shop.pen, "10:00", "11:00")) fails e and e.kind is :signed_out
  })
}

test "a booking lasts through a crash, and isn't made twice if it's sent again" {
  play(() => {
    shop = open_shop()
    same_call = shop.amina.with_header("idempotency-key", "first")
    make_booking(same_call, shop.blaster, "10:00", "11:00")
    kill()
    start([])
    make_booking(same_call, shop.blaster, "10:00", "11:00")
    expect booked(shop) == ["amina Blaster 10:00–11:00"]
    expect shop.hassan.send(reserving(shop.chisel, "10:00", "11:00")) fails e
      and e.message.starts_with("There isn't enough air.")
  })
}

test "each person is offered, and allowed, just what they may do to a booking at each stage" {
  play(() => {
    shop = open_shop()
    make_booking(shop.amina, shop.pen, "10:00", "11:00")
    (hours_later, who, action) = (each(0..3), each(0..3), each(access.BookingAction.all))
    person = copy [shop.amina, invited("omar", :foreman).0, shop.hassan][who]
    wait(1h * hours_later)
    allowed: List<access.BookingAction> = match (hours_later, who) {
      (0, 0) => [:change, :cancel]
      (0, 1) => [:cancel]
      (1, 0) => [:change, :finish, :switch_tool]
      (1, 1) => [:finish]
      else => []
    }

    entry = copy entries_for(person)[0]
    longer = Edit.of(planned(shop.pen, "10:00", "11:00"), planned(shop.pen, "10:00", "11:30"))
    reply = match action {
      :change => person.post_call(Server.bookings.change(entry.id, longer))
      :cancel => person.post_call(Server.bookings.cancel(seen(entry)))
      :finish => person.post_call(Server.bookings.finish(seen(entry)))
      :switch_tool => person.post_call(Server.bookings.switch_tool(seen(entry), shop.needle))
    }

    expect entry.actions == allowed
    expect reply.status() == if allowed.has(action) { 200 } else { 403 }
  })
}

test "a foreman who is demoted or disabled can't cancel a booking that they had seen" {
  play(() => {
    (shop, (omar, omar_id)) = (open_shop(), invited("omar", :foreman))
    make_booking(shop.amina, shop.pen, "10:00", "11:00")
    cancelling = Server.bookings.cancel(seen(entries_for(omar)[0]))
    is_disabled = each(false, true)
    shop.owner.send(
      if is_disabled {
        Server.people.set_disabled(omar_id, true)
      } else {
        Server.people.set_role(omar_id, :preparator)
      }
    )
    expect omar.post_call(cancelling).status() == if is_disabled { 401 } else { 403 }
    expect booked(shop) == ["amina Pen 10:00–11:00"]
  })
}

test "a booking that has been moved isn't cancelled from a screen that's out of date" {
  play(() => {
    shop = open_shop()
    make_booking(shop.amina, shop.pen, "10:00", "11:00")
    stale = copy entries_for(shop.owner)[0]
    moving = Edit.of(planned(shop.pen, "10:00", "11:00"), planned(shop.pen, "14:00", "15:00"))
    _ = shop.amina.send(Server.bookings.change(stale.id, moving))
    expect shop.owner.send(Server.bookings.cancel(seen(stale))) fails e
      and e.code == "changed_elsewhere"
    shop.amina.send(Server.bookings.cancel(seen(entries_for(shop.amina)[0])))
    expect shop.owner.send(Server.bookings.cancel(seen(stale))) fails e
      and e.message == "That booking has been cancelled."
  })
}

test "a change that doesn't fit leaves the booking as it was" {
  play(() => {
    shop = open_shop()
    make_booking(shop.hassan, shop.chisel, "09:30", "10:30")
    id = shop.amina.send(reserving(shop.pen, "10:00", "11:00"))
    swapping = Edit.of(planned(shop.pen, "10:00", "11:00"), planned(shop.blaster, "10:00", "11:00"))
    expect shop.amina.send(Server.bookings.change(id, swapping)) fails e
      and e.message.starts_with("There isn't enough air.")
    expect booked(shop)[1] == "amina Pen 10:00–11:00"
  })
}
