// A cancelled booking can't be brought back, so the page has to ask first.
import test_tabs { BrowserTab, css }
import server/scenarios
import ../../share/minutes { monday }
import ../fixtures { book_job, booked, busy_shop, make_booking, open_shop, set_hours }
import ../main { play }

with scenarios, test_tabs

test "disabling someone warns that their bookings will go, and can be called off" {
  play(() => {
    shop = busy_shop()
    tab = shop.owner.open_tab("/people")
    for (answer, left) in [("Keep them", 4), ("Disable them", 2)] {
      tab.click("Manage amina@example.com")
      tab.click("Disable")
      expect booked(shop).size == 4
      expect tab.has_text(css("dialog"), "their coming bookings will be cancelled")
      tab.click(answer)
      expect booked(shop).size == left
    }
  })
}

// Gives the name of each of the screen's buttons that the Tab key reaches.
fn buttons_on(tab: BrowserTab) -> Set<Text> {
  var names = Set<Text>()
  focused = css("main button:focus")
  for _ in 0..tab.count(css("a, button, input, select, [tabindex]")) + 3 {
    tab.press("tab")
    if tab.count(focused) == 1 { names.add(tab.name_of(focused)) }
  }

  names
}

test "no button or menu item takes time from a booking without a second press" {
  set_time_limit(3m)
  play(() => {
    shop = open_shop()
    set_hours(shop, "09:00", "09:30")
    make_booking(shop.owner, shop.pen, "09:00", "09:15")
    make_booking(shop.owner, shop.needle, "09:15", "09:25")
    _ = book_job(shop.owner, shop.needle, "0:05", monday)
    make_booking(shop.amina, shop.chisel, "09:15", "09:30")
    (tab, before) = (shop.owner.open_tab(each("/", "/mine", "/workshop", "/people")), booked(shop))
    buttons = buttons_on(tab)
    expect buttons.size >= 3
    for button in buttons {
      tab.click(button)
      items = tab.texts(css("[role=menuitem]"))
      tab.press("escape")
      for item in items {
        tab.click(button)
        tab.click(item)
        tab.press("escape")
      }

      expect (button, booked(shop)) == (button, before)
    }
  })
}
