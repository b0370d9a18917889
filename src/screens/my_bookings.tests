// These scenes read back a preparator's own bookings.
import test_tabs { css }
import server/scenarios { becomes_true, wait }
import ../../share/minutes { tuesday }
import ../../share/plan { Plan }
import ../bookings
import ../fixtures { busy_shop, make_booking, open_shop, planned }
import ../main { play }

with scenarios, test_tabs

test "someone who hasn't booked is pointed to the book" {
  play(() => {
    tab = busy_shop().owner.open_tab("/mine")
    expect tab.is_visible("Find room in the book") and tab.is_visible("0 min in all")
  })
}

test "a preparator's coming bookings are listed in order, and one can be moved to another day" {
  play(() => {
    shop = busy_shop()
    make_booking(shop.amina, shop.pen, "08:00", "09:00", tuesday)
    wait(70m)
    tab = shop.amina.open_tab("/mine")
    tab.click("Change Needle 11:30–11:45")
    tab.type("Day", "2027-03-03")
    tab.click("Save")
    expect tab.count(css("dialog")) == 0
    expect tab.texts(css(".entry p")) == [
      "Monday 1 March, 10:00–11:00",
      "Tuesday 2 March, 08:00–09:00",
      "Wednesday 3 March, 11:30–11:45",
    ]
  })
}

test "the log adds up the time that's been worked on a specimen" {
  play(() => {
    shop = open_shop()
    for (from, until, specimen) in [
      ("09:00", "09:50", "Walliserops"), ("10:00", "10:20", "Drotops"),
      ("11:00", "11:45", "Walliserops"), ("16:00", "17:00", "Walliserops"),
    ] {
      _ = shop.amina.send(Server.bookings.reserve(Plan {
        ..planned(shop.pen, from, until),
        specimen,
      }))
    }

    make_booking(shop.hassan, shop.needle, "09:00", "10:00")
    wait(4h)
    tab = shop.amina.open_tab("/mine")
    expect tab.texts(css("tbody tr:first-child td"))
      == ["Monday 1 March", "11:00–11:45", "Walliserops", "Pen", "45 min"]
    expect tab.is_visible("1 h 55 min in all")
    tab.type(css("input[type=search]"), "walli")
    expect becomes_true(2s, () => tab.is_visible("1 h 35 min in all"))
  })
}
