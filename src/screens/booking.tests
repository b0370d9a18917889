// These scenes book through the page.
import test_tabs { BrowserTab, css }
import server/scenarios { becomes_true, wait }
import ../../share/minutes { tuesday }
import ../fixtures { booked, busy_shop, make_booking, open_shop, set_hours }
import ../main { play }
import ../tools

with scenarios, test_tabs

fn choose(tab: BrowserTab, tool: Str, from: Str, until: Str) {
  tab.click("Book a tool")
  tab.type("Tool", tool)
  tab.type("From", from)
  tab.type("Until", until)
}

pub fn forecast(tab: BrowserTab) -> List<Text> { tab.texts(css(".forecast p, .gauge span")) }

test "a preparator sees what a booking would do, and then makes it" {
  play(() => {
    shop = open_shop()
    make_booking(shop.hassan, shop.chisel, "10:00", "11:00")
    (tab, watching) = (shop.amina.open_tab("/"), shop.hassan.open_tab("/"))
    choose(tab, "Pen · 30 L/min", "10:30", "11:30")
    expect forecast(tab)
      == ["It fits, in a run 10:00–11:30.", "80 of 100 L/min", "1 h 30 min of 2 h"]
    tab.type("Specimen (optional)", "Drotops")
    tab.click("Book it")
    expect tab.count(css("dialog")) == 0
    expect becomes_true(3s, () => watching.is_visible("10:30–11:30 · 30 L/min · Drotops"))
  })
}

test "a plan that doesn't fit is explained, and can be cut to what does" {
  play(() => {
    shop = busy_shop()
    tab = shop.owner.open_tab("/")
    choose(tab, "Blaster · 70 L/min", "11:00", "10:00")
    expect forecast(tab) == ["Choose an end that's after the start."]
    tab.type("Until", "12:30")
    expect forecast(tab)[0].starts_with("The compressor would run 10:00–12:30")
    tab.click("Book it")
    expect booked(shop).size == 4
    tab.click("30 min")
    expect forecast(tab)[0] == "It fits, in a run 10:00–11:45."
    tab.type("From", "11:15")
    expect forecast(tab)[1] == "70 of 100 L/min"
    tab.type("From", "11:00")
    tab.click("As long as fits")
    tab.click("Book it")
    expect booked(shop).has("Owner Blaster 11:00–12:00")
  })
}

test "a plan for another day is judged by that day's bookings" {
  play(() => {
    shop = open_shop()
    make_booking(shop.hassan, shop.pen, "10:00", "11:00", tuesday)
    tab = shop.amina.open_tab("/")
    choose(tab, "Pen · 30 L/min", "10:00", "11:00")
    tab.type("Day", "2027-03-02")
    expect forecast(tab) == ["Someone else has that tool 10:00–11:00."]
  })
}

test "the form and the openings count a run that began the night before" {
  play(() => {
    shop = open_shop()
    set_hours(shop, "00:00", "24:00")
    make_booking(shop.hassan, shop.pen, "22:30", "23:55")
    tab = shop.amina.open_tab("/?day=2027-03-02")
    expect tab.texts(css(".openings strong"))[..2] == ["00:00–00:25", "00:25–02:25"]
    choose(tab, "Pen · 30 L/min", "00:20", "00:35")
    expect forecast(tab)[0].starts_with("The compressor would run 22:30–00:35")
    tab.click("As long as fits")
    expect forecast(tab)[0] == "It fits, in a run 22:30–00:30."
  })
}

test "of two people who both see room, the slower is told that the air has gone" {
  play(() => {
    shop = open_shop()
    (quick, slow) = (shop.amina.open_tab("/"), shop.hassan.open_tab("/"))
    choose(quick, "Blaster · 70 L/min", "10:00", "11:00")
    choose(slow, "Chisel · 50 L/min", "10:30", "11:30")
    slow.set_network(:late_request(2s))
    slow.click("Book it")
    quick.click("Book it")
    expect becomes_true(
      10s,
      () => slow.has_text(css("dialog"), "At 10:30 the tools would draw 120 L/min"),
    )
    wait(5s)
    expect booked(shop) == ["amina Blaster 10:00–11:00"]
  })
}

test "a booking is made once, whatever the network does" {
  play(() => {
    shop = open_shop()
    tab = shop.amina.open_tab("/")
    choose(tab, "Pen · 30 L/min", "10:00", "11:00")
    tab.set_network(each(:lost_request(1), :lost_reply(1), :repeat(5s)))
    tab.click("Book it")
    wait(45s)
    expect booked(shop) == ["amina Pen 10:00–11:00"] and tab.count(css("dialog")) == 0
  })
}

test "a form that's left open says when its time has passed, or its tool has gone" {
  play(() => {
    shop = open_shop()
    tab = shop.amina.open_tab("/")
    choose(tab, "Pen · 30 L/min", "09:00", "10:00")
    wait(330s)
    expect forecast(tab) == ["That time has passed. It's 09:05 at the workshop."]
    shop.owner.send(Server.tools.set_in_service(shop.pen, false))
    expect becomes_true(3s, () => forecast(tab) == ["Pen is out of service."])
  })
}

test "a form that was abandoned leaves nothing in the next one" {
  play(() => {
    shop = busy_shop()
    tab = shop.owner.open_tab("/")
    choose(tab, "Pen · 30 L/min", "16:00", "17:00")
    tab.press("escape")
    tab.click("Book Blaster 11:00–11:45")
    tab.click("Book it")
    expect booked(shop).has("Owner Blaster 11:00–11:45")
  })
}

const begins_now = "This begins now, so it can't be cancelled."

test "the form says when a booking would begin at once, and follows the clock" {
  play(() => {
    tab = open_shop().amina.open_tab("/")
    choose(tab, "Pen · 30 L/min", "09:00", "10:00")
    expect tab.is_visible(begins_now)
    tab.type("Day", "2027-03-02")
    expect not tab.is_visible(begins_now)
    tab.type("Day", "2027-03-01")
    tab.type("From", "09:05")
    expect not tab.is_visible(begins_now)
    wait(330s)
    expect tab.is_visible(begins_now)
  })
}

test "it says so of a booking that's moved to now, and not of one that has begun" {
  play(() => {
    shop = open_shop()
    make_booking(shop.amina, shop.pen, "10:00", "11:00")
    tab = shop.amina.open_tab("/")
    tab.click("Change Pen 10:00–11:00")
    tab.type("From", "09:00")
    expect tab.is_visible(begins_now)
    tab.click("Save")
    tab.click("Change Pen 09:00–11:00")
    expect tab.is_visible("Save") and not tab.is_visible(begins_now)
  })
}
