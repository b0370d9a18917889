// These scenes read the timeline's drawing back. It's ten hours wide, so an hour is 10%.
import test_tabs { browser_only, BrowserTab, css }
import server/scenarios { becomes_true }
import ../../share/minutes { tuesday }
import ../fixtures { booked, busy_shop, make_booking, open_shop, set_hours }
import ../main { play }

with scenarios, test_tabs

fn style_of(tab: BrowserTab, selector: Str) -> Text {
  (tab.attribute(css(selector), "style") else "").replace(" ", "").replace(";", " ").trim()
}

test "runs, rests and bookings are drawn at their times" {
  play(() => {
    tab = busy_shop().amina.open_tab("/")
    hours = tab.texts(css(".hours .placed"))
    expect hours.size == 10 and hours[0] == "08:00" and hours[9] == "17:00"
    expect style_of(tab, ".elapsed") == "left:0% width:10%"
    expect tab.texts(css(".run")) == ["1 h 45 min", "1 h"]
    expect style_of(tab, "[data-tip='Run 10:00–11:45']") == "left:20% width:17.5%"
    expect style_of(tab, "[data-tip='Rest 11:45–12:15']") == "left:37.5% width:5%"
    expect style_of(tab, "[aria-label=Pen] .booked") == "left:25% width:7.5%"
    expect tab.texts(css(".booked b")) == ["You", "hassan", "You", "hassan"]
  })
}

test "the air is stacked up toward the supply, with its total on top" {
  play(() => {
    tab = busy_shop().amina.open_tab("/")
    expect tab.texts(css(".level")) == ["50", "80", "30", "20", "70"]
    both = "[data-tip='10:30–11:00: 80 of 100 L/min']"
    expect style_of(tab, both) == "left:25% width:5%"
    expect style_of(tab, "{both} .color-2") == "height:50%"
    expect style_of(tab, "{both} .color-1") == "height:30%"
  })
}

test "the room alongside is drawn in each tool's lane, and can be booked from there" {
  play(() => {
    shop = busy_shop()
    tab = shop.owner.open_tab("/")
    expect style_of(tab, "[aria-label=Blaster] .opening:has(.is-alongside)")
      == "left:30% width:7.5%"
    tab.click("Book Blaster 11:00–11:45")
    tab.click("Book it")
    expect booked(shop).has("Owner Blaster 11:00–11:45")
    expect tab.texts(css(".run")) == ["1 h 45 min", "1 h"]
  })
}

test "a tool's openings are listed, without a button where the viewer is already at work" {
  play(() => {
    tab = busy_shop().amina.open_tab("/")
    tab.type("Find room for", "Pen · 30 L/min")
    expect tab.texts(css(".openings strong")) == [
      "09:00–09:30", "09:45–10:00", "10:00–10:30", "11:15–11:30", "11:30–11:45", "11:45–12:00",
      "12:15–13:30", "13:30–14:00", "14:00–15:00", "15:00–15:30", "15:30–17:30", "17:30–18:00",
    ]
    expect tab.count(css(".openings button")) == 10 and not tab.is_visible("Book 10:00–10:30")
    tab.click("Book 14:00–15:00")
    expect tab.is_visible("100 of 100 L/min")
  })
}

test "the form begins at the first opening, or tomorrow if the day has none" {
  play(() => {
    amina = busy_shop().amina
    for (address, day, run) in [
      ("/", "2027-03-01", "09:00–09:30"),
      ("/?day=2027-02-01", "2027-03-02", "08:00–09:00"),
    ] {
      tab = amina.open_tab(address)
      tab.click("Book a tool")
      expect tab.value("Day") == day and tab.is_visible("It fits, in a run {run}.")
    }
  })
}

test "the timeline widens for a booking outside the hours, but leaves out the next day's" {
  play(() => {
    shop = open_shop()
    set_hours(shop, "00:00", "24:00")
    make_booking(shop.amina, shop.pen, "04:30", "05:00", tuesday)
    make_booking(shop.amina, shop.pen, "23:00", "23:30", tuesday)
    make_booking(shop.amina, shop.blaster, "00:30", "02:00", tuesday.plus_days(1) else never)
    set_hours(shop, "08:00", "18:00")
    tab = shop.amina.open_tab("/?day={tuesday}")
    expect style_of(tab, "[data-tip='Run 23:00–23:30']") == "left:95% width:2.5%"
    expect tab.texts(css(".run-card h3")) == ["Run 04:30–05:00", "Run 23:00–23:30"]
    expect tab.texts(css(".stats dt + dd")) == ["30 L/min", "30 min", "2"]
  })
}

test "a booking's details show on hover or focus" {
  play(() => {
    (tab, bar) = (busy_shop().amina.open_tab("/"), css("[aria-label=Needle] .booked"))
    expect tab.attribute(bar, "tabindex") == "0"
    if each(true, false) { tab.hover(bar) } else { tab.focus(bar) }
    expect becomes_true(1s, () => tab.texts(css("[role=tooltip]")) == ["amina, 11:30–11:45"])
  })
}

test "a bar shows a whole word or none" {
  browser_only()
  play(() => {
    tab = busy_shop().amina.open_tab("/")
    tab.resize(390, 800)
    for (tool, is_shown) in [("Chisel", true), ("Needle", false)] {
      line = tab.bounding_box(css("[aria-label={tool}] b .whole"))
      word = tab.bounding_box(css("[aria-label={tool}] b .whole > span"))
      expect if is_shown {
        word.width <= line.width and word.y == line.y
      } else {
        not word.overlaps(line)
      }
    }
  })
}
