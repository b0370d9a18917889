// These scenes measure the forms in narrow windows.
import test_tabs { BrowserTab, css, open_blank_tab }
import server/scenarios { TestClient }
import ../../share/job { Sitting }
import ../../share/minutes { tuesday }
import ../fixtures { add_tool, make_booking, open_shop, usual_choices }
import ../jobs
import ../main { play }

with scenarios, test_tabs

// A field doesn't tell when its text is cut, so it's measured against "Go to a day", which is as
// wide as the browser makes a whole date. A time has about half of its letters, and an arrow.
data Screen { tab: BrowserTab, date_width: F64 }

fn open_tuesday(person: TestClient, width: Int, is_touched: Bool) -> Screen {
  if is_touched { open_blank_tab(person.name).add_touch_screen() }
  tab = person.open_tab("/?day={tuesday}")
  date_width = tab.bounding_box("Go to a day").width
  tab.resize(width, 800)
  Screen { tab, date_width }
}

fn Screen.shows_day(self, field: Str) -> Bool { @tab.bounding_box(field).width >= @date_width }

fn Screen.shows_time(self, field: Str) -> Bool {
  @tab.bounding_box(field).width >= 0.6 * @date_width
}

test "on a phone, the forms show the chosen day and times whole" {
  set_time_limit(2m)
  play(() => {
    shop = open_shop()
    make_booking(shop.hassan, shop.chisel, "09:00", "11:00", tuesday)
    screen = open_tuesday(shop.amina, each(320, 360, 390), is_touched: each(true, false))
    tab = screen.tab
    tab.click("Book a tool")
    tab.type("Tool", "Pen · 30 L/min")
    tab.type("From", "10:15")
    tab.type("Until", "10:45")
    expect screen.shows_time("From") and screen.shows_time("Until") and screen.shows_day("Day")
    tab.click("Book it")
    tab.click("Change Pen 10:15–10:45")
    expect screen.shows_time("From") and screen.shows_time("Until") and screen.shows_day("Day")
    tab.click("Close")
    tab.click("Book a job")
    expect screen.shows_time("From") and screen.shows_time("Until")
    expect screen.shows_day("First day") and not tab.overflows_horizontally(css("html, dialog"))
  })
}

// Tries the open form at widths from 320 pixels up, which include both sides of a phone's 640.
fn Screen.check_form(self, title: Str) {
  for width in [320, 340, 360, 390, 430, 480, 560, 639, 640, 700, 768, 860, 1280] {
    @tab.resize(width, 800)
    for (field, share) in [("dialog [type=date]", 1.0), ("dialog select", 0.6)] {
      if @tab.count(css(field)) == 0 { continue }
      is_whole = @tab.bounding_boxes(css(field)).all(it => it.width >= share * @date_width)
      expect (title, width, field, is_whole) == (title, width, field, true)
    }

    spills = @tab.overflows_horizontally(css("html, dialog, dialog form, dialog .stack"))
    expect (title, width, spills) == (title, width, false)
  }
}

test "every form shows its days and times whole at any width, even beside the longest names" {
  set_time_limit(3m)
  play(() => {
    shop = open_shop()
    tool = "W".repeat(40)
    tool_id = add_tool(shop.owner, tool, 10)
    make_booking(shop.owner, tool_id, "09:00", "11:00")
    sittings = [Sitting { day: tuesday, from: 9 * 60, until: 10 * 60 }]
    specimen = "W".repeat(80)
    _ = shop.owner.send(Server.jobs.book_new(specimen, 200 * 60, usual_choices(tool_id), sittings))
    screen = open_tuesday(shop.owner, 1280, is_touched: each(true, false))
    for (address, button) in [
      ("/", "Book a tool"),
      ("/", "Book a job"),
      ("/", "Change {tool} 09:00–11:00"),
      ("/", "Switch tool from {tool} 09:00–11:00"),
      ("/mine", "Book the rest of {specimen}"),
      ("/workshop", "Change the hours"),
      ("/workshop", "Change its figures"),
    ] {
      screen.tab.visit(address)
      screen.tab.click(button)
      screen.check_form(button)
    }
  })
}
