// When the server's clock is set back, work that was over counts as coming again, though its tool
// or the compressor's figures may have changed since.
import server/scenarios { move_clock, wait }
import ./bookings
import ./fixtures { booked, entries_for, make_booking, open_shop, seen, Shop }
import ./main { play }
import ./tools { set_draw }

with scenarios

const cannot_finish = "This booking can't be finished. Ask the owner to check the server's clock."

// It's 10:05, and amina has worked with the Pen from 09:00 to 10:00.
fn shop_after_work() -> Shop {
  shop = open_shop()
  make_booking(shop.amina, shop.pen, "09:00", "10:00")
  wait(65m)
  shop
}

test "a booking whose tool's draw has changed since can't be finished, and stays as it was" {
  play(() => {
    shop = shop_after_work()
    set_draw(shop.owner, shop.pen, 40)
    move_clock(-1h)
    finishing = Server.bookings.finish(seen(entries_for(shop.amina)[0]))
    expect shop.amina.send(finishing) fails e and e.message == cannot_finish
    expect booked(shop) == ["amina Pen 09:00–10:00"]
    expect entries_for(shop.amina)[0].stint.draw == 30
  })
}
