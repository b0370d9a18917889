// A screen can show times from several days, and has to say which is which.
import test_tabs { css }
import server/scenarios
import ../../share/minutes { tuesday }
import ../fixtures { make_booking, open_shop, set_hours }
import ../main { play }

with scenarios, test_tabs

test "two nights' bookings can be told apart before one is cancelled" {
  play(() => {
    shop = open_shop()
    set_hours(shop, "00:00", "24:00")
    make_booking(shop.amina, shop.pen, "23:00", "24:00")
    make_booking(shop.hassan, shop.pen, "00:00", "00:30", tuesday)
    make_booking(shop.amina, shop.pen, "23:00", "24:00", tuesday)
    tab = shop.amina.open_tab("/?day={tuesday}")
    expect tab.texts(css(".entry small")) == [
      "23:00–24:00 on Monday 1 March · 30 L/min",
      "00:00–00:30 · 30 L/min",
      "23:00–24:00 · 30 L/min",
    ]
    tab.click("Cancel Pen 23:00–24:00 on Monday 1 March")
    expect tab.has_text(css("dialog"), "amina has Pen 23:00–24:00 on Monday 1 March.")
  })
}
