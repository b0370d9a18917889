// These scenes are refused in a form, and then change a choice.
import calls { Edit }
import test_tabs { BrowserTab, css }
import server/scenarios { wait }
import ../../share/minutes { tuesday }
import ../bookings
import ../fixtures { booked, entries_for, make_booking, open_shop, planned, Shop }
import ../main { play }

with scenarios, test_tabs

test "a refused switch stays until another tool is chosen" {
  play(() => {
    shop = open_shop()
    make_booking(shop.amina, shop.pen, "09:00", "11:00")
    make_booking(shop.hassan, shop.chisel, "10:30", "11:00")
    wait(42m)
    tab = shop.amina.open_tab(each("/", "/mine"))
    tab.click("Switch tool from Pen 09:00–11:00")
    tab.type("Tool", "Blaster · 70 L/min")
    tab.click("Switch")
    wait(90s)
    expect tab.has_text(css("dialog"), "At 10:30 the tools would draw 120 L/min")
    tab.type("Tool", "Needle · 20 L/min")
    expect not tab.screen().contains("120 L/min")
    tab.click("Switch")
    expect booked(shop)
      == ["amina Pen 09:00–09:45", "amina Needle 09:45–11:00", "hassan Chisel 10:30–11:00"]
  })
}

test "once another tool is chosen, a refused booking's form only says that it fits" {
  play(() => {
    shop = open_shop()
    tab = shop.amina.open_tab("/?day={tuesday}")
    tab.click("Book a tool")
    tab.type("Tool", "Blaster · 70 L/min")
    tab.type("From", "14:00")
    tab.type("Until", "15:00")
    make_booking(shop.hassan, shop.chisel, "14:00", "15:00", tuesday)
    tab.click("Book it")
    wait(3s)
    expect tab.has_text(css("dialog"), "There isn't enough air.")
    tab.type("Tool", "Needle · 20 L/min")
    expect tab.is_visible("It fits, in a run 14:00–15:00.")
    expect not tab.screen().contains("enough air")
    tab.click("Book it")
    expect booked(shop, tuesday) == ["hassan Chisel 14:00–15:00", "amina Needle 14:00–15:00"]
  })
}

// Stet shows a refusal in the form, at a field, or at the foot of the window.
fn messages(tab: BrowserTab) -> List<Text> {
  tab.texts(css(".form-error, .field-error, #notices > *, .proposal .warning"))
}

// An entry of "" stands for a click.
fn change(tab: BrowserTab, control: Str, entry: Str) {
  if entry == "" { tab.click(control) } else { tab.type(control, entry) }
}

const plan_changes: [(Str, Str)] = [
  ("Tool", "Needle · 20 L/min"),
  ("Day", "2027-03-03"),
  ("From", "14:35"),
  ("Until", "14:20"),
  ("15 min", ""),
  ("As long as fits", ""),
]

test "any change to a refused booking takes the refusal away, however soon it's made" {
  set_time_limit(2m)
  play(() => {
    shop = open_shop()
    make_booking(shop.amina, shop.blaster, "10:00", "11:00", tuesday)
    tab = shop.amina.open_tab("/?day={tuesday}")
    (opener, accept) = each(("Book a tool", "Book it"), ("Change Blaster 10:00–11:00", "Save"))
    make_booking(shop.hassan, shop.chisel, "14:20", "14:35", tuesday)
    delay = each(0s, 10s)
    for (control, entry) in plan_changes {
      tab.click(opener)
      tab.type("Tool", "Blaster · 70 L/min")
      tab.type("From", "14:00")
      tab.type("Until", "15:00")
      tab.click(accept)
      wait(delay)
      expect tab.has_text(css("dialog"), "At 14:20 the tools would draw 120 L/min")
      change(tab, control, entry)
      expect tab.has_text(css("dialog"), "It fits")
      expect (control, messages(tab)) == (control, [])
      tab.click("Close")
    }
  })
}

const job_changes: [(Str, Str)] = [
  ("Specimen", "Drotops"),
  ("Time needed, hours", "3"),
  ("Time needed, minutes", "5 min"),
  ("Tool", "Pen · 30 L/min"),
  ("First day", "2027-03-03"),
  ("From", "08:30"),
  ("Until", "17:00"),
  ("Sun", ""),
  ("Shortest sitting, hours", "1"),
  ("Shortest sitting, minutes", "20 min"),
]

test "any change to a refused job takes the refusal away, whichever field it's at" {
  set_time_limit(2m)
  play(() => {
    tab = open_shop().amina.open_tab("/")
    (wrong_field, wrong) =
      each(("From", "18:00"), ("First day", "2027-06-30"), ("Time needed, hours", "201"))
    for (control, entry) in job_changes {
      tab.click("Book a job")
      tab.type("Specimen", "Walliserops")
      tab.type("Time needed, hours", "2")
      tab.type(wrong_field, wrong)
      tab.click("Book it")
      expect messages(tab).size == 1
      change(tab, control, entry)
      expect (control, messages(tab)) == (control, [])
      tab.click("Close")
    }
  })
}

test "a refused job doesn't say that its hours were lost, once its minutes have been chosen" {
  play(() => {
    tab = open_shop().amina.open_tab("/")
    tab.click("Book a job")
    tab.type("Time needed, hours", "199")
    tab.type("Time needed, minutes", "55 min")
    tab.type("Specimen", "Walliserops")
    tab.type("Until", "08:00")
    tab.click("Book it")
    expect messages(tab) == ["Choose an end that's after the start."]
  })
}

fn switch_form(shop: Shop) -> BrowserTab {
  make_booking(shop.amina, shop.pen, "09:00", "11:00")
  tab = shop.amina.open_tab("/")
  tab.click("Switch tool from Pen 09:00–11:00")
  tab
}

test "a switch that's refused for a change elsewhere loses that refusal too, and for good" {
  play(() => {
    shop = open_shop()
    tab = switch_form(shop)
    shorter = Edit.of(planned(shop.pen, "09:00", "11:00"), planned(shop.pen, "09:00", "10:30"))
    _ = shop.amina.send(Server.bookings.change(entries_for(shop.amina)[0].id, shorter))
    wait(each(0s, 10s))  // The server refuses it, or else the page does.
    tab.click("Switch")
    wait(each(0s, 10s))
    expect messages(tab).size == 1
    for tool in ["Chisel · 50 L/min", "Needle · 20 L/min"] {
      tab.type("Tool", tool)
      expect messages(tab).is_empty()
    }
  })
}

test "a slow refusal goes too, though she pressed a key while she waited for it" {
  play(() => {
    shop = open_shop()
    make_booking(shop.hassan, shop.chisel, "10:30", "11:00")
    tab = switch_form(shop)
    tab.type("Tool", "Blaster · 70 L/min")
    tab.set_network(:late_request(3s))
    tab.click("Switch")
    tab.press_in("Tool", "up")
    wait(6s)
    expect tab.has_text(css("dialog"), "120 L/min") and tab.value("Tool") == shop.blaster
    tab.type("Tool", "Needle · 20 L/min")
    expect not tab.screen().contains("120 L/min")
  })
}

test "a question about a change elsewhere isn't a refusal, and stays" {
  play(() => {
    shop = open_shop()
    make_booking(shop.amina, shop.pen, "10:00", "11:00")
    tab = shop.amina.open_tab("/")
    tab.click("Change Pen 10:00–11:00")
    tab.type("Until", "11:30")
    moved = Edit.of(planned(shop.pen, "10:00", "11:00"), planned(shop.pen, "10:05", "10:30"))
    _ = shop.amina.send(Server.bookings.change(entries_for(shop.amina)[0].id, moved))
    wait(each(0s, 10s))
    tab.click("Save")
    wait(3s)
    tab.type("Tool", "Needle · 20 L/min")
    expect tab.has_text(css("dialog"), "This changed to “10:30” while you were editing.")
    expect tab.count(css(".side-by-side > *"), showing: "while you were editing.") == 2
    expect not tab.has_text(css("dialog"), "try again")
    expect tab.is_visible("Keep mine") and booked(shop) == ["amina Pen 10:05–10:30"]
  })
}

test "a warning that a switch may have been saved isn't a refusal, and stays" {
  play(() => {
    tab = switch_form(open_shop())
    tab.set_network(:lost_request(1000))
    tab.click("Switch")
    wait(2m)
    warnings = tab.texts(css(".form-error"))
    tab.type("Tool", "Chisel · 50 L/min")
    expect warnings.size == 1 and tab.texts(css(".form-error")) == warnings
  })
}
