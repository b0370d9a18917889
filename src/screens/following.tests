// These scenes follow a job through the page, once it has been booked.
import test_tabs { BrowserTab, css }
import time { Date }
import server/scenarios { becomes_true, wait }
import ../../share/job { book_has_changed, Sitting }
import ../../share/minutes { monday, tuesday }
import ../bookings
import ../fixtures {
  book_job, booked, entries_for, make_booking, open_shop, seen, Shop, usual_choices,
}
import ../jobs
import ../main { play }
import ../notices
import ../people { invited }
import ../sheets
import ../tools
import ./planning { sittings }

with scenarios, test_tabs

fn progress(tab: BrowserTab) -> List<Text> {
  tab.texts(css(".job strong, .job small, .job .badge"))
}

fn plan_the_rest(shop: Shop, first_day: Str) -> BrowserTab {
  tab = shop.amina.open_tab("/mine")
  tab.click("Book the rest of Walliserops")
  tab.type("First day", first_day)
  tab
}

test "a job shows how far it has got, and only one plan for the rest is booked" {
  play(() => {
    (shop, said) = (open_shop(), invited("Said", :foreman).0)
    _ = book_job(shop.amina, shop.pen, "10:00", tuesday)
    wait(24h)
    entries = entries_for(shop.amina, tuesday)
    shop.amina.send(Server.bookings.finish(seen(entries[0])))
    said.send(Server.bookings.cancel(seen(entries[2])))
    wait(5m)
    expect progress(shop.amina.open_tab("/mine"))
      == ["Walliserops", "10 h needed · 1 h 5 min worked · 6 h booked", "2 h 55 min short"]

    (tab, second) = (plan_the_rest(shop, "2027-03-03"), plan_the_rest(shop, "2027-03-04"))
    expect sittings(tab) == ["Wednesday 3 March", "10:30–12:30, 13:00–13:55"]
    second.set_network(:late_request(2s))
    second.click("Book it")
    tab.click("Book it")
    expect becomes_true(10s, () => second.is_visible(book_has_changed))
    expect second.is_visible("This job has all the time that it needs.")
    expect second.is_disabled("Book it") and booked(shop, Date { ..monday, day: 4 }).is_empty()
    expect progress(tab) == ["Walliserops", "10 h needed · 1 h 5 min worked · 8 h 55 min booked"]
    expect not tab.is_visible("Book the rest of Walliserops")

    tab.click("Change Pen 13:00–13:55 on Wednesday 3 March")
    tab.type("Until", "14:10")
    tab.click("Save")
    expect progress(tab)[1..]
      == ["10 h needed · 1 h 5 min worked · 9 h 10 min booked", "15 min over"]
  })
}

test "the rest begins today with the job's last choices, and can be given another tool" {
  play(() => {
    shop = open_shop()
    _ = book_job(shop.amina, shop.pen, "10:00", tuesday)
    shop.owner.send(Server.tools.set_in_service(shop.pen, false))
    tab = shop.amina.open_tab("/mine")
    expect progress(tab)[2] == "10 h short"
    tab.click("Book the rest of Walliserops")
    expect tab.value("First day") == "2027-03-01" and tab.is_visible("Pen is out of service.")
    expect not tab.has_text(css("dialog"), "Specimen")
      and not tab.has_text(css("dialog"), "Time needed")
    tab.type("Tool", "Needle · 20 L/min")
    tab.click("Book it")
    expect progress(tab) == ["Walliserops", "10 h needed · 0 min worked · 10 h booked"]
    expect booked(shop)[0] == "amina Needle 09:05–11:05"
  })
}

test "if more goes missing while the rest is being planned, the new times are shown first" {
  play(() => {
    shop = open_shop()
    _ = book_job(shop.amina, shop.pen, "3:00", tuesday)
    entries = entries_for(shop.amina, tuesday)
    shop.owner.send(Server.bookings.cancel(seen(entries[1])))
    tab = plan_the_rest(shop, "2027-03-03")
    shop.owner.send(Server.bookings.cancel(seen(entries[0])))
    wait(each(0s, 5s))
    tab.click("Book it")
    expect tab.is_visible(book_has_changed) and sittings(tab)[1] == "08:00–10:00, 10:30–11:30"
    wait(1s)
    tab.click("Book it")
    expect progress(tab) == ["Walliserops", "3 h needed · 0 min worked · 3 h booked"]
  })
}

test "a foreman ends a job from one of its sittings, and its person dismisses the notices" {
  set_time_limit(2m)
  play(() => {
    (shop, said) = (open_shop(), invited("Said", :foreman).0)
    _ = book_job(shop.amina, shop.pen, "200:00", tuesday)
    coming = shop.amina.send(Server.sheets.mine()).coming
    expect coming.size == 100
    expect coming[99].stint.span.text_for(monday) == "15:30–17:30 on Tuesday 30 March"
    wait(26h)
    expect not shop.hassan.open_tab("/").has_text(css("main"), "End the job")
    tab = said.open_tab("/")
    expect tab.count(css("button", text: "End the job")) == 2
    tab.click("End the job that has Pen 13:00–15:00")
    expect tab.has_text(css("dialog"), "This cancels the 98 sittings that haven't begun.")
    tab.click("End it")
    mine = shop.amina.send(Server.sheets.mine())
    expect (mine.done + mine.coming).map(it => it.stint.span.text_for(tuesday))
      == ["08:00–10:00", "10:30–12:30"]

    told = shop.amina.open_tab("/mine")
    expect progress(told).is_empty() and told.is_visible("You have 98 notices.")
    expect told.texts(css(".notice p")) == [
      "Said cancelled your booking of Pen on Tuesday 2 March, 13:00–15:00.",
      "Said cancelled your booking of Pen on Tuesday 2 March, 15:30–17:30.",
      "Said cancelled your booking of Pen on Wednesday 3 March, 08:00–10:00.",
    ]
    told.set_network(:late_request(2s))
    told.click("Dismiss all")
    make_booking(shop.amina, shop.needle, "17:00", "18:00", tuesday)
    said.send(Server.bookings.cancel(seen(entries_for(said, tuesday)[2])))
    wait(5s)
    expect told.texts(css(".notice p"))
      == ["Said cancelled your booking of Needle on Tuesday 2 March, 17:00–18:00."]
  })
}

test "its person ends a job from My bookings, and can call that off" {
  play(() => {
    shop = open_shop()
    _ = book_job(shop.amina, shop.pen, "1:00", tuesday)
    tab = shop.amina.open_tab("/mine")
    for (answer, left) in [("Keep it", 1), ("End it", 0)] {
      tab.click("End the job for Walliserops")
      expect tab.has_text(css("dialog"), "This cancels the 1 sitting that hasn't begun.")
      tab.click(answer)
      expect booked(shop, tuesday).size == left and tab.count(css(".job")) == left
    }

    expect shop.amina.send(Server.notices.mine()).is_empty()
  })
}

test "a form for the rest keeps what it shows when another tab books a part with other choices" {
  play(() => {
    shop = open_shop()
    id = book_job(shop.amina, shop.pen, "3:00", tuesday)
    shop.owner.send(Server.bookings.cancel(seen(entries_for(shop.amina, tuesday)[0])))
    tab = shop.amina.open_tab("/mine")
    tab.click("Book the rest of Walliserops")
    part = Sitting { day: tuesday, from: 16 * 60, until: 17 * 60 }
    shop.amina.send(Server.jobs.book_the_rest(id, 120, usual_choices(shop.needle), [part]))
    wait(5s)
    expect tab.value("Tool") == shop.pen and sittings(tab)[1] == "09:05–11:05"
    tab.click("Book it")
    expect tab.is_visible(book_has_changed) and sittings(tab)[1] == "09:05–10:05"
  })
}
