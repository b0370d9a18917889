// A cancelled booking can't be brought back, so the page has to ask first.
import test_tabs { css }
import server/scenarios
import ../fixtures { booked, busy_shop }
import ../main { play }

with scenarios, test_tabs

test "disabling someone warns that their bookings will go, and can be called off" {
  play(() => {
    shop = busy_shop()
    tab = shop.owner.open_tab("/people")
    for (answer, left) in [("Keep them", 4), ("Disable them", 2)] {
      tab.click("Manage amina@example.com")
      tab.click("Disable")
      expect booked(shop).size == 4
      expect tab.has_text(css("dialog"), "their coming bookings will be cancelled")
      tab.click(answer)
      expect booked(shop).size == left
    }
  })
}
