// When the server's clock is set back, work that was over counts as coming again, though its tool
// or the compressor's figures may have changed since.
import calls { Edit }
import test_tabs
import server/scenarios { move_clock, wait }
import ../share/compressor { Compressor }
import ../share/limits { usual }
import ./bookings
import ./fixtures {
  booked, entries_for, make_booking, open_shop, planned, seen, set_figures, Shop, switching,
}
import ./main { play }
import ./tools { set_draw, ToolDetails }

with scenarios

const cannot_finish = "This booking can't be finished. Ask the owner to check the server's clock."

// It's 10:05, and amina has worked with the Pen from 09:00 to 10:00.
fn shop_after_work() -> Shop {
  shop = open_shop()
  make_booking(shop.amina, shop.pen, "09:00", "10:00")
  wait(65m)
  shop
}

test "a booking whose tool's draw has changed since can't be finished, and stays as it was" {
  play(() => {
    shop = shop_after_work()
    set_draw(shop.owner, shop.pen, 40)
    move_clock(-1h)
    finishing = Server.bookings.finish(seen(entries_for(shop.amina)[0]))
    expect shop.amina.send(finishing) fails e and e.message == cannot_finish
    expect booked(shop) == ["amina Pen 09:00–10:00"]
    expect entries_for(shop.amina)[0].stint.draw == 30
  })
}

test "nor can one whose tool has been taken out of service, and the page says why" with test_tabs {
  play(() => {
    shop = shop_after_work()
    shop.owner.send(Server.tools.set_in_service(shop.pen, false))
    move_clock(-1h)
    tab = shop.amina.open_tab("/mine")
    tab.click("Finish Pen 09:00–10:00")
    tab.click("Finish")
    expect tab.is_visible(cannot_finish) and booked(shop) == ["amina Pen 09:00–10:00"]
  })
}

test "under tighter figures, a Finish works just if the time that it keeps fits them" {
  play(() => {
    (figures, step_back, end) = each<(Compressor, Duration, Text?)>(
      (usual, 60m, "09:10"),
      (Compressor { ..usual, supply: 29 }, 60m, none),
      (Compressor { ..usual, supply: 29 }, 10m, "10:00"),
      (Compressor { ..usual, longest_run: 30 }, 40m, "09:30"),
      (Compressor { ..usual, longest_run: 30 }, 35m, none),
    )
    shop = shop_after_work()
    set_figures(shop, figures)
    move_clock(-step_back)
    reply = shop.amina.post_call(Server.bookings.finish(seen(entries_for(shop.amina)[0])))
    expect if end is none { reply.contains(cannot_finish) } else { reply.status() == 200 }
    expect booked(shop) == ["amina Pen 09:00–{end else "10:00"}"]
  })
}

test "a booking that counts an old draw can't be changed once it has begun, but can before" {
  play(() => {
    shop = shop_after_work()
    set_draw(shop.owner, shop.pen, 40)
    move_clock(-1h)
    shorter = Edit.of(planned(shop.pen, "09:00", "10:00"), planned(shop.pen, "09:00", "09:30"))
    changing = Server.bookings.change(entries_for(shop.amina)[0].id, shorter)
    expect shop.amina.send(changing) fails e
      and e.message == "This booking can't be changed. Ask the owner to check the server's clock."
    move_clock(-10m)
    _ = shop.amina.send(changing)
    expect entries_for(shop.amina)[0].stint.draw == 40
  })
}

test "the tools can't be changed until a booking that counts an old draw is over again" {
  play(() => {
    shop = shop_after_work()
    set_draw(shop.owner, shop.pen, 40)
    move_clock(-1h)
    needle = ToolDetails { name: "Needle", purpose: "", draw: 20 }
    call = each(
      shop.owner.new_call(Server.tools.add(ToolDetails { ..needle, name: "Needle 2" })),
      shop.owner.new_call(Server.tools.change(shop.needle, Edit.of(needle, ToolDetails {
        ..needle,
        draw: 25,
      }))),
      shop.owner.new_call(Server.tools.set_in_service(shop.needle, false)),
    )
    expect call.send().contains("The tools can't be changed just now. Check the server's clock.")
    wait(55m)
    expect call.send().status() == 200
  })
}

test "a booking that's at odds with its tool or the supply can't be switched, and stays whole" {
  play(() => {
    shop = shop_after_work()
    match each(0..3) {
      0 => set_draw(shop.owner, shop.pen, 40)
      1 => shop.owner.send(Server.tools.set_in_service(shop.pen, false))
      else => set_figures(shop, Compressor { ..usual, supply: 29 })
    }

    move_clock(-1h)
    expect shop.amina.send(switching(shop.amina, shop.needle)) fails e
      and e.message == "This booking can't be switched. Ask the owner to check the server's clock."
    expect booked(shop) == ["amina Pen 09:00–10:00"]
  })
}
