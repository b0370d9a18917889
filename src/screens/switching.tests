// These scenes switch tools through the page.
import calls { Edit }
import test_tabs { BrowserTab, css }
import server/scenarios { becomes_true, kill, start, wait }
import ../../share/minutes { tuesday }
import ../../share/plan { Plan }
import ../bookings
import ../fixtures { book_job, booked, entries_for, make_booking, open_shop, planned, seen, Shop }
import ../main { play }
import ../notices
import ../people { invited }
import ../sheets
import ../tools

with scenarios, test_tabs

const needle = "Needle · 20 L/min"
const pen = "Pen · 30 L/min"
const chisel = "Chisel · 50 L/min"
const changed = "That didn't go through, because this has changed since you saw it. Please check it and try again."

const stopped =
  "That wasn't saved, because this has changed since you opened it. Please check it and try again."

// Opens the form for one of amina's bookings, and chooses a tool in it.
fn form_for(shop: Shop, held: Str, tool: Str, address: Str = "/") -> BrowserTab {
  tab = shop.amina.open_tab(address)
  tab.click("Switch tool from {held}")
  tab.type("Tool", tool)
  tab
}

fn switch_buttons(tab: BrowserTab) -> Int { tab.count(css("button", text: "Switch tool")) }

test "a switch leaves two bookings in one run, and frees the old tool" {
  play(() => {
    shop = open_shop()
    plan = Plan { ..planned(shop.chisel, "09:00", "11:00"), specimen: "Walliserops" }
    _ = shop.amina.send(Server.bookings.reserve(plan))
    wait(42m)
    tab = form_for(shop, "Chisel 09:00–11:00", pen)
    expect tab.is_visible("From 09:45 until 11:00.")
    tab.click("Close")
    expect booked(shop) == ["amina Chisel 09:00–11:00"]
    tab.click("Switch tool from Chisel 09:00–11:00")
    tab.type("Tool", needle)
    tab.click("Switch")
    expect tab.count(css("dialog")) == 0
    expect tab.texts(css(".entry p, .entry small")) == [
      "amina with Chisel", "09:00–09:45 · 50 L/min · Walliserops",
      "amina with Needle", "09:45–11:00 · 20 L/min · Walliserops",
    ]
    expect tab.texts(css(".run-card h3")) == ["Run 09:00–11:00"]
    tab.close()
    make_booking(shop.hassan, shop.chisel, "09:45", "10:30")
    wait(78m)
    log = shop.amina.open_tab("/mine")
    expect log.texts(css("tbody td")) == [
      "Monday 1 March", "09:45–11:00", "Walliserops", "Needle", "1 h 15 min",
      "Monday 1 March", "09:00–09:45", "Walliserops", "Chisel", "45 min",
    ]
    expect log.is_visible("2 h in all")
  })
}

test "a switch goes by when it's saved, can be switched back, and outlasts a restart" {
  play(() => {
    shop = open_shop()
    make_booking(shop.amina, shop.chisel, "09:00", "11:00")
    wait(44m)
    tab = form_for(shop, "Chisel 09:00–11:00", pen)
    expect tab.is_visible("From 09:45 until 11:00.")
    wait(1m)
    expect becomes_true(3s, () => tab.is_visible("From 09:50 until 11:00."))
    tab.click("Switch")
    tab.close()
    wait(35m)
    form_for(shop, "Pen 09:50–11:00", chisel, address: "/mine").click("Switch")
    expected: List<Text> = [
      "amina Chisel 09:00–09:50",
      "amina Pen 09:50–10:25",
      "amina Chisel 10:25–11:00",
    ]
    expect booked(shop) == expected
    kill()
    start([])
    expect booked(shop) == expected
    for person in [shop.amina, shop.hassan, shop.owner] {
      expect person.send(Server.notices.mine()).is_empty()
    }
  })
}

test "both parts of a sitting count toward its job, which keeps its other sittings and choices" {
  play(() => {
    shop = open_shop()
    _ = book_job(shop.amina, shop.pen, "10:00", tuesday)
    wait(24h)
    tab = form_for(shop, "Pen 08:00–10:00", needle, address: "/mine")
    tab.click("Switch")
    expect shop.amina.send(Server.sheets.mine()).coming
        .map(it => "{it.tool} {it.stint.span.text_for(tuesday)}")
      == [
        "Pen 08:00–09:05", "Needle 09:05–10:00", "Pen 10:30–12:30", "Pen 13:00–15:00",
        "Pen 15:30–17:30", "Pen 08:00–10:00 on Wednesday 3 March",
      ]
    progress = css(".job small, .job .badge")
    expect tab.texts(progress) == ["10 h needed · 1 h worked · 9 h booked"]
    tab.click("Cancel Needle 09:05–10:00")
    tab.click("Cancel it")
    expect tab.texts(progress) == ["10 h needed · 1 h worked · 8 h 5 min booked", "55 min short"]
    tab.click("Book the rest of Walliserops")
    expect tab.value("Tool") == shop.pen
  })
}

test "a booking can be switched until its last mark, and then a form that was left open is refused" {
  play(() => {
    shop = open_shop()
    make_booking(shop.amina, shop.pen, "09:00", "10:00")
    wait(54m)
    address = each("/", "/mine")
    tab = form_for(shop, "Pen 09:00–10:00", needle, address: address)
    if each(true, false) {
      tab.click("Switch")
      expect booked(shop) == ["amina Pen 09:00–09:55", "amina Needle 09:55–10:00"]
      return
    }

    wait(1m)
    expect switch_buttons(shop.amina.open_tab(address)) == 0
    tab.click("Switch")
    expect tab.is_visible("This booking is about to end.")
    expect becomes_true(3s, () => tab.is_visible("Your time with Pen ends at 10:00."))
    expect booked(shop) == ["amina Pen 09:00–10:00"]
  })
}

test "only its own person is offered a switch, once it has begun, and to the tools in service" {
  play(() => {
    (shop, said) = (open_shop(), invited("Said", :foreman).0)
    make_booking(shop.amina, shop.pen, "09:00", "10:00")
    make_booking(shop.amina, shop.pen, "13:00", "14:00")
    shop.owner.send(Server.tools.set_in_service(shop.blaster, false))
    tab = shop.amina.open_tab(each("/", "/mine"))
    expect switch_buttons(tab) == 1
    tab.click("Switch tool from Pen 09:00–10:00")
    expect tab.texts(css("dialog option")) == [needle, chisel]
    for other in [shop.hassan, said, shop.owner] {
      expect switch_buttons(other.open_tab("/")) == 0
      for entry in entries_for(other) {
        expect other.send(Server.bookings.switch_tool(seen(entry), shop.needle)) fails e
          and e.message == "Only the person who made a booking can switch its tool."
      }
    }

    expect booked(shop) == ["amina Pen 09:00–10:00", "amina Pen 13:00–14:00"]
  })
}

test "of two tabs that switch at the same moment, one is saved and the other is told" {
  play(() => {
    shop = open_shop()
    make_booking(shop.amina, shop.pen, "09:00", "11:00")
    wait(30m)
    tabs = [needle, chisel].map(it => form_for(shop, "Pen 09:00–11:00", it))
    (slower, winner) = each((0, "Chisel"), (1, "Needle"))
    tabs[slower].set_network(:late_request(1s))
    tabs[slower].click("Switch")
    tabs[1 - slower].click("Switch")
    wait(5s)
    expect tabs[slower].texts(css(".form-error")) == [changed]
    expect booked(shop) == ["amina Pen 09:00–09:35", "amina {winner} 09:35–11:00"]
  })
}

test "a switch is refused if the booking was shortened elsewhere, until that has been shown" {
  play(() => {
    shop = open_shop()
    make_booking(shop.amina, shop.pen, "09:00", "11:00")
    wait(30m)
    tab = form_for(shop, "Pen 09:00–11:00", needle, address: each("/", "/mine"))
    shorter = Edit.of(planned(shop.pen, "09:00", "11:00"), planned(shop.pen, "09:00", "10:30"))
    _ = shop.amina.send(Server.bookings.change(entries_for(shop.amina)[0].id, shorter))

    // The server refuses it, or else the page does, once it has heard.
    (delay, refusal) = each<(Duration, Text)>((0s, changed), (10s, stopped))
    wait(delay)
    tab.click("Switch")
    expect tab.texts(css(".form-error")) == [refusal]
    expect booked(shop) == ["amina Pen 09:00–10:30"]
    wait(1s)
    expect tab.is_visible("From 09:35 until 10:30.")
    tab.click("Switch")
    expect booked(shop) == ["amina Pen 09:00–09:35", "amina Needle 09:35–10:30"]
  })
}

test "a refused tool stays chosen, with its reason, until another is" {
  play(() => {
    shop = open_shop()
    make_booking(shop.amina, shop.pen, "09:00", "11:00")
    tab = form_for(shop, "Pen 09:00–11:00", chisel)
    shop.owner.send(Server.tools.set_in_service(shop.chisel, false))
    wait(10s)
    tab.click("Switch")
    expect tab.is_visible("Chisel is out of service.") and tab.value("Tool") == shop.chisel
    expect booked(shop) == ["amina Pen 09:00–11:00"]
    tab.type("Tool", needle)
    wait(1s)
    tab.click("Switch")
    expect booked(shop) == ["amina Pen 09:00–09:05", "amina Needle 09:05–11:00"]
  })
}

test "the form says when no other tool is in service" {
  play(() => {
    shop = open_shop()
    make_booking(shop.amina, shop.pen, "09:00", "11:00")
    for id in [shop.needle, shop.chisel, shop.blaster] {
      shop.owner.send(Server.tools.set_in_service(id, false))
    }

    tab = shop.amina.open_tab("/")
    tab.click("Switch tool from Pen 09:00–11:00")
    expect tab.is_visible("No other tool is in service.") and tab.is_disabled("Switch")
  })
}

test "a switch is saved once, whatever the network does" {
  play(() => {
    shop = open_shop()
    make_booking(shop.amina, shop.pen, "09:00", "11:00")
    tab = form_for(shop, "Pen 09:00–11:00", needle, address: each("/", "/mine"))
    tab.set_network(each(:lost_request(1), :lost_reply(1), :repeat(5s)))
    tab.click("Switch")
    wait(45s)
    expect booked(shop) == ["amina Pen 09:00–09:05", "amina Needle 09:05–11:00"]
    expect tab.count(css("dialog")) == 0
  })
}

test "a booking's buttons all fit on a phone" {
  play(() => {
    shop = open_shop()
    make_booking(shop.amina, shop.pen, "09:00", "11:00")
    tab = shop.amina.open_tab(each("/", "/mine"))
    tab.resize(360, 800)
    (row, buttons) = (tab.bounding_box(css(".entry")), tab.bounding_boxes(css(".entry button")))
    expect buttons.size == 3
    expect buttons.all(it => row.x <= it.x and it.x + it.width <= row.x + row.width + 0.5)
  })
}
