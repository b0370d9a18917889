// These scenes change, cancel and finish bookings through the page.
import calls { Edit }
import test_tabs { css }
import server/scenarios { wait }
import ../../share/compressor { Compressor }
import ../../share/limits { usual }
import ../bookings
import ../fixtures { booked, busy_shop, entries_for, planned, set_figures, set_hours }
import ../main { play }
import ./booking { forecast }

with scenarios, test_tabs

test "a preparator moves a booking, which doesn't get in its own way" {
  play(() => {
    shop = busy_shop()
    tab = shop.hassan.open_tab("/")
    expect not tab.is_visible("Change Chisel 10:00–11:00")
    tab.click("Change Blaster 14:00–15:00")
    tab.type("From", "14:30")
    tab.click("As long as fits")
    expect forecast(tab) == ["It fits, in a run 14:30–16:30.", "70 of 100 L/min", "2 h of 2 h"]
    tab.click("Save")
    expect booked(shop).last() == "hassan Blaster 14:30–16:30" and tab.count(css("dialog")) == 0
  })
}

test "cancelling a booking can split its run in two" {
  play(() => {
    tab = busy_shop().hassan.open_tab("/")
    tab.click("Cancel Pen 10:30–11:15")
    tab.click("Keep it")
    expect tab.count(css(".run-card")) == 2
    tab.click("Cancel Pen 10:30–11:15")
    tab.click("Cancel it")
    expect tab.texts(css(".run-card h3"))
      == ["Run 10:00–11:00", "Run 11:30–11:45", "Run 14:00–15:00"]
  })
}

test "a booking that's under way can be made longer, or finished early" {
  play(() => {
    shop = busy_shop()
    wait(72m)
    tab = shop.amina.open_tab("/")
    expect tab.is_visible("Under way") and not tab.is_visible("Cancel Chisel 10:00–11:00")
    tab.click("Change Chisel 10:00–11:00")
    expect tab.is_disabled("Tool") and tab.is_disabled("From")
    tab.click("As long as fits")
    tab.click("Save")
    tab.click("Finish Chisel 10:00–11:30")
    tab.click("Finish")
    expect booked(shop)[0] == "amina Chisel 10:00–10:15"
  })
}

test "a change doesn't overwrite one that was made on another device" {
  play(() => {
    shop = busy_shop()
    tab = shop.hassan.open_tab("/")
    tab.click("Change Blaster 14:00–15:00")
    tab.type("Until", "15:30")
    elsewhere =
      Edit.of(planned(shop.blaster, "14:00", "15:00"), planned(shop.blaster, "14:00", "14:30"))
    _ = shop.hassan.send(Server.bookings.change(entries_for(shop.hassan)[3].id, elsewhere))
    wait(3s)
    tab.click("Save")
    expect tab.has_text(css("dialog"), "while you were editing")
    expect booked(shop).last() == "hassan Blaster 14:00–14:30"
  })
}

test "air that was drawn before the supply was lowered isn't in the forecast" {
  play(() => {
    shop = busy_shop()
    wait(2h)
    set_figures(shop, Compressor { ..usual, supply: 70 })
    tab = shop.hassan.open_tab("/")
    tab.click("Change Pen 10:30–11:15")
    expect forecast(tab)[..2] == ["It fits, in a run 10:00–11:45.", "30 of 70 L/min"]
  })
}

test "a start that was being changed as the booking began can be put back" {
  play(() => {
    shop = busy_shop()
    wait(59m)
    tab = shop.amina.open_tab("/")
    tab.click("Change Chisel 10:00–11:00")
    tab.type("From", "10:15")
    wait(2m)
    expect not tab.is_disabled("From")
  })
}

test "someone who has time outside the hours is offered all of it, whatever they chose last" {
  play(() => {
    shop = busy_shop()
    set_hours(shop, "08:00", "12:00")
    tab = shop.hassan.open_tab("/")
    tab.click("Change Blaster 14:00–15:00")
    tab.click("15 min")
    expect tab.texts(css(".lengths button")) == ["15 min", "30 min", "1 h", "As long as fits"]
  })
}

test "any choice in the form can be undone, even outside the hours or once the booking begins" {
  set_time_limit(3m)
  play(() => {
    shop = busy_shop()
    (opens, closes) = each(("08:00", "09:00"), ("12:00", "18:00"))
    set_hours(shop, opens, closes)
    wait(59m)
    tab = shop.amina.open_tab(each("/", "/mine"))
    tab.click("Change Chisel 10:00–11:00")
    choices = [
      ("Tool", "Pen · 30 L/min", "Chisel · 50 L/min"),
      ("Day", "2027-03-02", "2027-03-01"),
      ("From", "10:15", "10:00"),
      ("Until", "10:45", "11:00"),
    ]
    tab.type("Specimen (optional)", "Drotops")
    for (field, tried, _) in choices { tab.type(field, tried) }
    wait(each(1s, 2m))
    for (field, _, saved) in choices { tab.type(field, saved) }
    tab.click("Save")
    expect booked(shop)[0] == "amina Chisel 10:00–11:00"
    expect entries_for(shop.amina)[0].specimen == "Drotops"
  })
}
