import test_tabs { css }
import server/scenarios { becomes_true, wait }
import ./bookings
import ./fixtures { booked, busy_shop, entries_for, seen }
import ./main { play }
import ./people

with scenarios

test "someone is told what the owner did to their bookings, until they dismiss it" with test_tabs {
  play(() => {
    shop = busy_shop()
    entries = entries_for(shop.owner)
    wait(70m)
    tab = shop.amina.open_tab("/")
    shop.owner.send(Server.bookings.finish(seen(entries[0])))
    expect becomes_true(
      3s,
      () => tab.is_visible(
        "Owner cut short your booking of Chisel on Monday 1 March, 10:00–11:00."
      ),
    )
    wait(1s)
    tab.click("Got it")

    shop.owner.send(Server.bookings.cancel(seen(entries[2])))
    shop.hassan.send(Server.notices.dismiss(entries[2].id))
    tab.reload()
    expect tab.texts(css(".notice p"))
      == ["Owner cancelled your booking of Needle on Monday 1 March, 11:30–11:45."]
  })
}

test "nobody is told what they did themselves" {
  play(() => {
    shop = busy_shop()
    shop.amina.send(Server.bookings.cancel(seen(entries_for(shop.amina)[0])))
    expect shop.amina.send(Server.notices.mine()).is_empty()
  })
}

test "disabling someone frees the time that they hadn't begun" {
  play(() => {
    shop = busy_shop()
    wait(70m)
    shop.owner.send(
      Server.people.set_disabled(entries_for(shop.owner)[0].stint.preparator_id, true)
    )
    expect booked(shop)
      == ["amina Chisel 10:00–11:00", "hassan Pen 10:30–11:15", "hassan Blaster 14:00–15:00"]
  })
}
