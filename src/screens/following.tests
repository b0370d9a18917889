// These scenes follow a job through the page, once it has been booked.
import test_tabs { BrowserTab, css }
import time { Date }
import server/scenarios { becomes_true, wait }
import ../../share/job { book_has_changed }
import ../../share/minutes { monday, tuesday }
import ../bookings
import ../fixtures { book_job, booked, entries_for, open_shop, seen, Shop }
import ../main { play }
import ../people { invited }
import ../tools
import ./planning { sittings }

with scenarios, test_tabs

fn progress(tab: BrowserTab) -> List<Text> {
  tab.texts(css(".job strong, .job small, .job .badge"))
}

fn plan_the_rest(shop: Shop, first_day: Str) -> BrowserTab {
  tab = shop.amina.open_tab("/mine")
  tab.click("Book the rest of Walliserops")
  tab.type("First day", first_day)
  tab
}

test "a job shows how far it has got, and only one plan for the rest is booked" {
  play(() => {
    (shop, said) = (open_shop(), invited("Said", :foreman).0)
    _ = book_job(shop.amina, shop.pen, "10:00", tuesday)
    wait(24h)
    entries = entries_for(shop.amina, tuesday)
    shop.amina.send(Server.bookings.finish(seen(entries[0])))
    said.send(Server.bookings.cancel(seen(entries[2])))
    wait(5m)
    expect progress(shop.amina.open_tab("/mine"))
      == ["Walliserops", "10 h needed · 1 h 5 min worked · 6 h booked", "2 h 55 min short"]

    (tab, second) = (plan_the_rest(shop, "2027-03-03"), plan_the_rest(shop, "2027-03-04"))
    expect sittings(tab) == ["Wednesday 3 March", "10:30–12:30, 13:00–13:55"]
    second.set_network(:late_request(2s))
    second.click("Book it")
    tab.click("Book it")
    expect becomes_true(10s, () => second.is_visible(book_has_changed))
    expect second.is_visible("This job has all the time that it needs.")
    expect second.is_disabled("Book it") and booked(shop, Date { ..monday, day: 4 }).is_empty()
    expect progress(tab) == ["Walliserops", "10 h needed · 1 h 5 min worked · 8 h 55 min booked"]
    expect not tab.is_visible("Book the rest of Walliserops")

    tab.click("Change Pen 13:00–13:55 on Wednesday 3 March")
    tab.type("Until", "14:10")
    tab.click("Save")
    expect progress(tab)[1..]
      == ["10 h needed · 1 h 5 min worked · 9 h 10 min booked", "15 min over"]
  })
}

test "the rest begins today with the job's last choices, and can be given another tool" {
  play(() => {
    shop = open_shop()
    _ = book_job(shop.amina, shop.pen, "10:00", tuesday)
    shop.owner.send(Server.tools.set_in_service(shop.pen, false))
    tab = shop.amina.open_tab("/mine")
    expect progress(tab)[2] == "10 h short"
    tab.click("Book the rest of Walliserops")
    expect tab.value("First day") == "2027-03-01" and tab.is_visible("Pen is out of service.")
    expect not tab.has_text(css("dialog"), "Specimen")
      and not tab.has_text(css("dialog"), "Time needed")
    tab.type("Tool", "Needle · 20 L/min")
    tab.click("Book it")
    expect progress(tab) == ["Walliserops", "10 h needed · 0 min worked · 10 h booked"]
    expect booked(shop)[0] == "amina Needle 09:05–11:05"
  })
}

test "if more goes missing while the rest is being planned, the new times are shown first" {
  play(() => {
    shop = open_shop()
    _ = book_job(shop.amina, shop.pen, "3:00", tuesday)
    entries = entries_for(shop.amina, tuesday)
    shop.owner.send(Server.bookings.cancel(seen(entries[1])))
    tab = plan_the_rest(shop, "2027-03-03")
    shop.owner.send(Server.bookings.cancel(seen(entries[0])))
    wait(each(0s, 5s))
    tab.click("Book it")
    expect tab.is_visible(book_has_changed) and sittings(tab)[1] == "08:00–10:00, 10:30–11:30"
    wait(1s)
    tab.click("Book it")
    expect progress(tab) == ["Walliserops", "3 h needed · 0 min worked · 3 h booked"]
  })
}
