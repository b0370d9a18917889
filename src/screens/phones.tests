// These scenes measure the forms in narrow windows.
import test_tabs { BrowserTab, css, open_blank_tab }
import server/scenarios { TestClient }
import ../../share/minutes { tuesday }
import ../fixtures { make_booking, open_shop }
import ../main { play }

with scenarios, test_tabs

// A field doesn't tell when its text is cut, so it's measured against "Go to a day", which is as
// wide as the browser makes a whole date. A time has about half of its letters, and an arrow.
data Screen { tab: BrowserTab, date_width: F64 }

fn open_tuesday(person: TestClient, width: Int, is_touched: Bool) -> Screen {
  if is_touched { open_blank_tab(person.name).add_touch_screen() }
  tab = person.open_tab("/?day={tuesday}")
  date_width = tab.bounding_box("Go to a day").width
  tab.resize(width, 800)
  Screen { tab, date_width }
}

fn Screen.shows_day(self, field: Str) -> Bool { @tab.bounding_box(field).width >= @date_width }

fn Screen.shows_time(self, field: Str) -> Bool {
  @tab.bounding_box(field).width >= 0.6 * @date_width
}

test "on a phone, the forms show the chosen day and times whole" {
  set_time_limit(2m)
  play(() => {
    shop = open_shop()
    make_booking(shop.hassan, shop.chisel, "09:00", "11:00", tuesday)
    screen = open_tuesday(shop.amina, each(320, 360, 390), is_touched: each(true, false))
    tab = screen.tab
    tab.click("Book a tool")
    tab.type("Tool", "Pen · 30 L/min")
    tab.type("From", "10:15")
    tab.type("Until", "10:45")
    expect screen.shows_time("From") and screen.shows_time("Until") and screen.shows_day("Day")
    tab.click("Book it")
    tab.click("Change Pen 10:15–10:45")
    expect screen.shows_time("From") and screen.shows_time("Until") and screen.shows_day("Day")
    tab.click("Close")
    tab.click("Book a job")
    expect screen.shows_time("From") and screen.shows_time("Until")
    expect screen.shows_day("First day") and not tab.overflows_horizontally(css("html, dialog"))
  })
}
