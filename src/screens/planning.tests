// These scenes plan and book a job through the page.
import test_tabs { BrowserTab, css }
import server/scenarios { TestClient, wait }
import ../../share/minutes { tuesday }
import ../fixtures { booked, busy_shop, make_booking, open_shop, set_hours }
import ../jobs
import ../main { play }
import ../people { invited }
import ../tools

with scenarios, test_tabs

const changed = "The book has changed. Check the new times."

fn plan(person: TestClient, tool: Str, hours: Str, first_day: Str = "2027-03-02") -> BrowserTab {
  tab = person.open_tab("/")
  tab.click("Book a job")
  tab.type("Specimen", "Walliserops")
  tab.type("Tool", tool)
  tab.type("First day", first_day)
  tab.type("Time needed, hours", hours)
  tab
}

pub fn sittings(tab: BrowserTab) -> List<Text> { tab.texts(css(".sittings li > *")) }

test "a job's sittings are shown by day, and nothing is saved until it's booked" {
  play(() => {
    shop = open_shop()
    tab = plan(shop.amina, "Pen · 30 L/min", "10")
    expect sittings(tab) == [
      "Tuesday 2 March",
      "08:00–10:00, 10:30–12:30, 13:00–15:00, 15:30–17:30",
      "Wednesday 3 March",
      "08:00–10:00",
    ]
    expect tab.is_visible("10 h in 5 sittings, ending on Wednesday 3 March at 10:00.")
    tab.click("Close")
    expect booked(shop, tuesday).is_empty() and shop.amina.send(Server.jobs.mine()).is_empty()
    plan(shop.amina, "Pen · 30 L/min", "10").click("Book it")
    expect booked(shop, tuesday).size == 4

    second = plan(shop.hassan, "Blaster · 70 L/min", "3")
    expect sittings(second) == ["Tuesday 2 March", "08:00–10:00, 10:30–11:30"]
    second.click("Book it")
    expect second.count(css("dialog")) == 0
    expect sittings(plan(invited("Said", :foreman).0, "Chisel · 50 L/min", "1"))
      == ["Tuesday 2 March", "11:30–12:30"]
  })
}

test "the form begins at the day that's open, Monday to Saturday, the opening hours and 30 min" {
  play(() => {
    shop = open_shop()
    set_hours(shop, "07:30", "16:00")
    (address, day) = each(("/?day=2027-03-06", "2027-03-06"), ("/?day=2027-02-01", "2027-03-01"))
    tab = shop.amina.open_tab(address)
    tab.click("Book a job")
    fields = ["First day", "From", "Until", "Shortest sitting, hours", "Shortest sitting, minutes"]
    expect fields.map(it => tab.value(it)) == [day, "450", "960", "0", "30"]
    expect ["Mon", "Tue", "Wed", "Thu", "Fri", "Sat", "Sun"].filter(it => not tab.is_checked(it))
      == ["Sun"]
  })
}

test "the sittings follow the choices, and are listed in order" {
  play(() => {
    tab = plan(busy_shop().amina, "Needle · 20 L/min", "5", first_day: "2027-03-01")
    expect sittings(tab)[1] == "11:00–11:30, 12:15–13:30, 14:00–16:00, 16:30–17:45"
    tab.type("Shortest sitting, hours", "1")
    expect sittings(tab)
      == ["Monday 1 March", "13:00–15:00, 15:30–17:30", "Tuesday 2 March", "08:00–09:00"]
    tab.type("Time needed, hours", "2")
    tab.type("Time needed, minutes", "20 min")
    expect sittings(tab)[1] == "09:05–09:25, 13:00–15:00"
    expect tab.is_visible("2 h 20 min in 2 sittings, ending on Monday 1 March at 15:00.")
  })
}

test "a job that only partly fits says so, and that much can be booked" {
  play(() => {
    shop = open_shop()
    tab = plan(shop.amina, "Pen · 30 L/min", "40", first_day: "2027-03-01")
    for day in ["Tue", "Wed", "Thu", "Fri", "Sat"] { tab.click(day) }
    tab.type("Until", "09:00")
    expect tab.is_visible("Only 12 h of 40 h fits in the next 90 days.")
    expect tab.is_visible("12 h in 12 sittings, ending on Monday 24 May at 09:00.")
    expect sittings(tab)[0] == "Monday 8 March"
    tab.click("Book it")
    tab.visit("/mine")
    expect tab.is_visible("40 h needed · 0 min worked · 12 h booked")
      and tab.is_visible("28 h short")
  })
}

test "if nothing fits, nothing is booked" {
  play(() => {
    tab = plan(open_shop().amina, "Pen · 30 L/min", "40")
    tab.type("Shortest sitting, hours", "2")
    tab.type("Shortest sitting, minutes", "5 min")
    expect tab.texts(css(".misfit")) == ["Nothing fits. Try a shorter sitting or more days."]
    expect tab.is_disabled("Book it")
  })
}

test "each choice that can't be used is refused at its field" {
  play(() => {
    shop = open_shop()
    tab = plan(shop.amina, "Pen · 30 L/min", "200")
    too_long = "Enter from 5 minutes to 200 hours, in five-minute steps."
    (field, entry, focused, message) = each<(Text, Text, Text, Text)>(
      ("Specimen", " ", "Specimen", "Name the specimen, in up to 80 characters."),
      ("Time needed, minutes", "5 min", "Time needed, hours", too_long),
      ("Time needed, hours", "0", "Time needed, hours", too_long),
      (
        "Shortest sitting, minutes",
        "0 min",
        "Shortest sitting, hours",
        "Enter 5 minutes or more, in five-minute steps.",
      ),
      ("Until", "08:00", "Until", "Choose an end that's after the start."),
      ("First day", "2027-05-31", "First day", "Choose a day from today to 90 days ahead."),
      ("", "", "Mon", "Choose at least one weekday."),
    )
    if field == "" {
      for day in ["Mon", "Tue", "Wed", "Thu", "Fri", "Sat"] { tab.click(day) }
    } else {
      tab.type(field, entry)
    }

    tab.click("Book it")
    expect tab.texts(css(".field-error")) == [message] and tab.is_focused(focused)
    expect shop.amina.send(Server.jobs.mine()).is_empty()
  })
}

test "if a sitting has gone, nothing is saved until the new times have been shown" {
  play(() => {
    shop = open_shop()
    tab = plan(shop.amina, "Pen · 30 L/min", "4")
    make_booking(shop.hassan, shop.needle, "10:00", "10:30", tuesday)
    wait(each(0s, 10s))
    expect sittings(tab)[1] == "08:00–10:00, 10:30–12:30"
    tab.click("Book it")
    expect tab.is_visible(changed) and sittings(tab)[1] == "08:00–09:30, 10:00–12:00, 12:30–13:00"
    expect booked(shop, tuesday).size == 1 and shop.amina.send(Server.jobs.mine()).is_empty()
    wait(1s)
    tab.click("Book it")
    expect booked(shop, tuesday).size == 4
  })
}

test "a tool that goes out of service meanwhile is a change in the book too" {
  play(() => {
    shop = open_shop()
    tab = plan(shop.amina, "Pen · 30 L/min", "4")
    shop.owner.send(Server.tools.set_in_service(shop.pen, false))
    wait(3s)
    tab.click("Book it")
    expect tab.is_visible(changed) and tab.is_visible("Pen is out of service.")
    tab.type("Tool", "Needle · 20 L/min")
    expect not tab.is_visible(changed) and sittings(tab)[1] == "08:00–10:00, 10:30–12:30"
  })
}

test "a job is booked once, whatever the network does" {
  play(() => {
    shop = open_shop()
    tab = plan(shop.amina, "Pen · 30 L/min", "4")
    tab.set_network(each(:lost_request(1), :lost_reply(1), :repeat(5s)))
    tab.click("Book it")
    wait(45s)
    expect booked(shop, tuesday).size == 2 and tab.count(css("dialog")) == 0
  })
}

test "a refusal at a field goes once the field is put right" {
  play(() => {
    shop = open_shop()
    tab = plan(shop.amina, "Pen · 30 L/min", "200")
    (field, wrong, right) =
      each(("Time needed, minutes", "5 min", "0 min"), ("Until", "08:00", "18:00"))
    tab.type(field, wrong)
    tab.click("Book it")
    tab.type(field, right)
    expect tab.count(css(".field-error")) == 0
    wait(1s)
    tab.click("Book it")
    expect booked(shop, tuesday).size == 4
  })
}
