// These scenes read the timeline's drawing back. It's ten hours wide, so an hour is 10%.
import test_tabs { BrowserTab, css }
import server/scenarios
import ../fixtures { busy_shop }
import ../main { play }

with scenarios, test_tabs

fn style_of(tab: BrowserTab, selector: Str) -> Text {
  (tab.attribute(css(selector), "style") else "").replace(" ", "").replace(";", " ").trim()
}

test "runs, rests and bookings are drawn at their times" {
  play(() => {
    tab = busy_shop().amina.open_tab("/")
    hours = tab.texts(css(".hours .placed"))
    expect hours.size == 10 and hours[0] == "08:00" and hours[9] == "17:00"
    expect style_of(tab, ".elapsed") == "left:0% width:10%"
    expect tab.texts(css(".run")) == ["1 h 45 min", "1 h"]
    expect style_of(tab, "[data-tip='Run 10:00–11:45']") == "left:20% width:17.5%"
    expect style_of(tab, "[data-tip='Rest 11:45–12:15']") == "left:37.5% width:5%"
    expect style_of(tab, "[aria-label=Pen] .booked") == "left:25% width:7.5%"
    expect tab.texts(css(".booked b")) == ["You", "hassan", "You", "hassan"]
  })
}

test "the air is stacked up toward the supply, with its total on top" {
  play(() => {
    tab = busy_shop().amina.open_tab("/")
    expect tab.texts(css(".level")) == ["50", "80", "30", "20", "70"]
    both = "[data-tip='10:30–11:00: 80 of 100 L/min']"
    expect style_of(tab, both) == "left:25% width:5%"
    expect style_of(tab, "{both} .color-2") == "height:50%"
    expect style_of(tab, "{both} .color-1") == "height:30%"
  })
}
