// These scenes switch tools by calling the server directly, as anyone could.
import calls { Edit }
import tasks
import server/scenarios { wait }
import ../share/minutes { monday, tuesday }
import ../share/plan { Plan }
import ./bookings
import ./fixtures {
  book_job, booked, entries_for, make_booking, open_shop, planned, reserving, seen, set_hours, Shop,
  switching,
}
import ./jobs
import ./main { play }
import ./tools

with scenarios

// It's 09:30, and amina has the Pen from 09:00 to 11:00.
fn shop_at_work() -> Shop {
  shop = open_shop()
  make_booking(shop.amina, shop.pen, "09:00", "11:00")
  wait(30m)
  shop
}

test "a switch that's refused says why, and leaves the booking whole" {
  play(() => {
    shop = shop_at_work()
    make_booking(shop.hassan, shop.chisel, "10:55", "11:00")
    shop.owner.send(Server.tools.set_in_service(shop.needle, false))
    for (tool_id, reason) in [
      (shop.chisel, "Someone else has that tool 10:55–11:00."),
      (
        shop.blaster,
        "There isn't enough air. At 10:55 the tools would draw 120 L/min, and the supply is 100.",
      ),
      (shop.needle, "Needle is out of service."),
      (shop.pen, "Choose another tool."),
      ("hammer", "There's no such tool."),
    ] {
      expect shop.amina.send(switching(shop.amina, tool_id)) fails e and e.message == reason
      expect booked(shop) == ["amina Pen 09:00–11:00", "hassan Chisel 10:55–11:00"]
    }
  })
}

test "the new tool is only needed from the next mark, and can have the old one's air" {
  play(() => {
    shop = shop_at_work()
    make_booking(shop.hassan, shop.blaster, "09:30", "09:35")
    make_booking(shop.hassan, shop.needle, "09:35", "11:00")
    _ = shop.amina.send(switching(shop.amina, shop.blaster))
    expect booked(shop).filter(it => it.starts_with("amina"))
      == ["amina Pen 09:00–09:35", "amina Blaster 09:35–11:00"]
  })
}

test "time that new hours have left outside can be switched, up to midnight" {
  play(() => {
    shop = open_shop()
    set_hours(shop, "00:00", "24:00")
    make_booking(shop.amina, shop.pen, "23:00", "24:00")
    set_hours(shop, "08:00", "18:00")
    wait(14h + 54m)
    _ = shop.amina.send(switching(shop.amina, shop.needle))
    expect booked(shop) == ["amina Pen 23:00–23:55", "amina Needle 23:55–24:00"]
  })
}

test "of two switches that are sent together, exactly one is saved" {
  play(() => {
    shop = shop_at_work()
    both = [shop.needle, shop.chisel].map(it => switching(shop.amina, it))
    simulate(only: [], () => {
      replies = tasks.map_index(2, i => shop.amina.post_call(both[i]))
      expect replies.count(it => it.status() == 200) == 1
      expect replies.count(it => it.contains("changed_elsewhere")) == 1
      winner = if replies[0].status() == 200 { "Needle" } else { "Chisel" }
      expect booked(shop) == ["amina Pen 09:00–09:35", "amina {winner} 09:35–11:00"]
    })
  })
}

test "if someone books the new tool or its air at the same moment, just one of them gets it" {
  play(() => {
    shop = shop_at_work()
    (rival_id, rival) = each((shop.chisel, "Chisel"), (shop.blaster, "Blaster"))
    racers = [
      shop.amina.new_call(switching(shop.amina, shop.chisel)),
      shop.hassan.new_call(reserving(rival_id, "10:00", "10:30")),
    ]
    simulate(only: [], () => {
      statuses = tasks.map_index(2, i => racers[i].send().status())
      expect statuses.sorted() == [200, 400]
      expect booked(shop)
        == if statuses[0] == 200 {
          ["amina Pen 09:00–09:35", "amina Chisel 09:35–11:00"]
        } else {
          ["amina Pen 09:00–11:00", "hassan {rival} 10:00–10:30"]
        }
    })
  })
}

test "whatever fails, a switch is saved whole or not at all" {
  set_time_limit(3m)
  play(() => {
    shop = shop_at_work()
    call = switching(shop.amina, shop.needle)
    reply = simulate(() => shop.amina.post_call(call))
    left = booked(shop)
    is_switched = left == ["amina Pen 09:00–09:35", "amina Needle 09:35–11:00"]
    expect is_switched or (reply.end is not :status(200) and left == ["amina Pen 09:00–11:00"])
  })
}

// Gives the minutes in all of the sittings of amina's job.
fn job_total(shop: Shop) -> Int {
  job = shop.amina.send(Server.jobs.mine())[0]
  job.worked + job.booked
}

test "a job that's over its time can have a sitting switched, and is over by as much as before" {
  play(() => {
    shop = open_shop()
    _ = book_job(shop.amina, shop.pen, "1:00", monday)
    held = Plan { ..planned(shop.pen, "09:05", "10:05"), specimen: "Walliserops" }
    longer = Edit.of(held, Plan { ..held, until: held.until + 15 })
    _ = shop.amina.send(Server.bookings.change(entries_for(shop.amina)[0].id, longer))
    wait(30m)
    _ = shop.amina.send(switching(shop.amina, shop.needle))
    expect booked(shop) == ["amina Pen 09:05–09:35", "amina Needle 09:35–10:20"]
    expect job_total(shop) == 75
  })
}

test "a switch adds no sitting to a job that has ended, and isn't offered" {
  play(() => {
    shop = open_shop()
    id = book_job(shop.amina, shop.pen, "3:00", monday)
    wait(30m)
    as_shown = switching(shop.amina, shop.needle)
    shop.owner.send(Server.jobs.end(id, 1))
    expect entries_for(shop.amina)[0].actions == [:change, :finish]
    expect shop.amina.send(as_shown) fails e
      and e.message == "This sitting's job has been ended. Finish early, and book the other tool."
    expect booked(shop) == ["amina Pen 09:05–11:05"]
  })
}
