// These scenes are refused in a form, and then change a choice.
import test_tabs { BrowserTab, css }
import server/scenarios { wait }
import ../../share/minutes { tuesday }
import ../fixtures { booked, make_booking, open_shop }
import ../main { play }

with scenarios, test_tabs

test "a refused switch stays until another tool is chosen" {
  play(() => {
    shop = open_shop()
    make_booking(shop.amina, shop.pen, "09:00", "11:00")
    make_booking(shop.hassan, shop.chisel, "10:30", "11:00")
    wait(42m)
    tab = shop.amina.open_tab(each("/", "/mine"))
    tab.click("Switch tool from Pen 09:00–11:00")
    tab.type("Tool", "Blaster · 70 L/min")
    tab.click("Switch")
    wait(90s)
    expect tab.has_text(css("dialog"), "At 10:30 the tools would draw 120 L/min")
    tab.type("Tool", "Needle · 20 L/min")
    expect not tab.screen().contains("120 L/min")
    tab.click("Switch")
    expect booked(shop)
      == ["amina Pen 09:00–09:45", "amina Needle 09:45–11:00", "hassan Chisel 10:30–11:00"]
  })
}

test "once another tool is chosen, a refused booking's form only says that it fits" {
  play(() => {
    shop = open_shop()
    tab = shop.amina.open_tab("/?day={tuesday}")
    tab.click("Book a tool")
    tab.type("Tool", "Blaster · 70 L/min")
    tab.type("From", "14:00")
    tab.type("Until", "15:00")
    make_booking(shop.hassan, shop.chisel, "14:00", "15:00", tuesday)
    tab.click("Book it")
    wait(3s)
    expect tab.has_text(css("dialog"), "There isn't enough air.")
    tab.type("Tool", "Needle · 20 L/min")
    expect tab.is_visible("It fits, in a run 14:00–15:00.")
    expect not tab.screen().contains("enough air")
    tab.click("Book it")
    expect booked(shop, tuesday) == ["hassan Chisel 14:00–15:00", "amina Needle 14:00–15:00"]
  })
}
