import calls { Edit }
import test_tabs { css }
import server/scenarios { becomes_true, wait }
import ./bookings
import ./fixtures { booked, busy_shop, entries_for, make_booking, open_shop, planned, seen }
import ./main { play }
import ./people
import ./tools

with scenarios

test "someone is told what the owner did to their bookings, until they dismiss it" with test_tabs {
  play(() => {
    shop = busy_shop()
    entries = entries_for(shop.owner)
    wait(70m)
    tab = shop.amina.open_tab("/")
    shop.owner.send(Server.bookings.finish(seen(entries[0])))
    expect becomes_true(
      3s,
      () => tab.is_visible(
        "Owner cut short your booking of Chisel on Monday 1 March, 10:00–11:00."
      ),
    )
    wait(1s)
    tab.click("Got it")

    shop.owner.send(Server.bookings.cancel(seen(entries[2])))
    shop.hassan.send(Server.notices.dismiss(entries[2].id))
    tab.reload()
    expect tab.texts(css(".notice p"))
      == ["Owner cancelled your booking of Needle on Monday 1 March, 11:30–11:45."]
  })
}

test "nobody is told what they did themselves" {
  play(() => {
    shop = busy_shop()
    shop.amina.send(Server.bookings.cancel(seen(entries_for(shop.amina)[0])))
    expect shop.amina.send(Server.notices.mine()).is_empty()
  })
}

test "disabling someone frees the time that they hadn't begun" {
  play(() => {
    shop = busy_shop()
    wait(70m)
    shop.owner.send(
      Server.people.set_disabled(entries_for(shop.owner)[0].stint.preparator_id, true)
    )
    expect booked(shop)
      == ["amina Chisel 10:00–11:00", "hassan Pen 10:30–11:15", "hassan Blaster 14:00–15:00"]
  })
}

test "only the three earliest notices show until the rest are asked for" with test_tabs {
  play(() => {
    shop = open_shop()
    for hour in [16, 10, 14, 12, 11] {
      make_booking(shop.amina, shop.pen, "{hour}:00", "{hour}:15")
    }

    shop.owner.send(Server.tools.set_in_service(shop.pen, false))
    tab = shop.amina.open_tab(each("/", "/mine"))
    messages = [10, 11, 12, 14, 16].map(
      hour => "Owner cancelled your booking of Pen on Monday 1 March, {hour}:00–{hour}:15, "
        + "since the tool is out of service."
    )
    expect tab.texts(css(".notice p")) == messages[..3] and tab.is_visible("You have 5 notices.")
    tab.click("Show 2 more")
    expect tab.texts(css(".notice p")) == messages
    tab.click("Dismiss all")
    expect tab.count(css(".notice, .notice-count")) == 0
  })
}

test "dismissing all leaves a newer notice about the same booking, and anyone else's" {
  play(() => {
    shop = open_shop()
    make_booking(shop.amina, shop.pen, "09:00", "10:00")
    entry = entries_for(shop.owner)[0]
    shop.owner.send(Server.bookings.finish(seen(entry)))
    counted = shop.amina.send(Server.notices.mine())
    longer = Edit.of(planned(shop.pen, "09:00", "09:05"), planned(shop.pen, "09:00", "09:30"))
    _ = shop.amina.send(Server.bookings.change(entry.id, longer))
    shop.owner.send(Server.bookings.finish(seen(entries_for(shop.owner)[0])))
    shop.amina.send(Server.notices.dismiss_all(counted))
    newer = shop.amina.send(Server.notices.mine())
    shop.owner.send(Server.notices.dismiss_all(newer))
    expect shop.amina.send(Server.notices.mine()).map(it => it.span.text()) == ["09:00–09:30"]
  })
}
