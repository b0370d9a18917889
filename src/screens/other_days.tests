// A screen can show times from several days, and has to say which is which.
import random
import test_tabs { css }
import time { Date }
import server/scenarios { wait }
import ../../share/compressor { Compressor }
import ../../share/limits { usual }
import ../../share/minutes { at, clock, midnight, monday, Span, tuesday }
import ../../share/plan { Plan }
import ../bookings
import ../fixtures { make_booking, open_shop, set_figures, set_hours }
import ../main { play }

with scenarios, test_tabs

test "two nights' bookings can be told apart before one is cancelled" {
  play(() => {
    shop = open_shop()
    set_hours(shop, "00:00", "24:00")
    make_booking(shop.amina, shop.pen, "23:00", "24:00")
    make_booking(shop.hassan, shop.pen, "00:00", "00:30", tuesday)
    make_booking(shop.amina, shop.pen, "23:00", "24:00", tuesday)
    tab = shop.amina.open_tab("/?day={tuesday}")
    expect tab.texts(css(".entry small")) == [
      "23:00–24:00 on Monday 1 March · 30 L/min",
      "00:00–00:30 · 30 L/min",
      "23:00–24:00 · 30 L/min",
    ]
    tab.click("Cancel Pen 23:00–24:00 on Monday 1 March")
    expect tab.has_text(css("dialog"), "amina has Pen 23:00–24:00 on Monday 1 March.")
  })
}

// Reads the times in a text as a person would. Each is on `day`, unless "on" and another follow it.
fn times_in(text: Str, day: Date) -> List<Int> {
  words =
    text.replace(",", "").replace(".", "").replace(": ", " ").words().list().map(word => Text(word))
  var times = List<Int>()
  for i, word in words {
    if not word.has(':') { continue }
    named = if words[i + 1..] is ["on", weekday, ..] {
      ["Monday", "Tuesday", "Wednesday", "Thursday"].find(weekday)
    } else {
      none
    }

    start = named.map(days => midnight(monday) + days * 1440) else midnight(day)
    for part in word.split_text("–") { times.push(start + clock(part)) }
  }

  times
}

test "each time that's given for a booking, a run or a rest is on the day that it seems to be" {
  set_time_limit(3m)
  play(() => {
    var dice = random.new(each(0..3))
    (shop, rest) = (open_shop(), 30 + dice.below(1200))
    set_hours(shop, "00:00", "24:00")
    set_figures(shop, Compressor { ..usual, rest })
    var true_times = List<Int>()
    for night in [at("24:00"), at("48:00")] {
      (start, end) = (night - 5 - 5 * dice.below(11), night + 5 + 5 * dice.below(11))
      for span in [Span { start, end: night }, Span { start: night, end }] {
        _ = shop.amina.send(Server.bookings.reserve(Plan(shop.pen, span)))
      }

      true_times += [start, night, end, end + rest]
    }

    wait(14h + 57m)
    for (address, day) in [("/", monday), ("/?day={tuesday}", tuesday), ("/mine", monday)] {
      tab = shop.amina.open_tab(address)
      var shown = tab.texts(css(".run-card, .activity + dd"))
      for row in 1..=if address == "/mine" { 4 } else { 0 } {
        shown.push(tab.name_of(css(".entry:nth-child({row}) button:last-of-type")))
      }

      times = shown.flat_map(text => times_in(text, day))
      expect times.size >= 8 and times.filter(minute => not true_times.has(minute)) == []
    }
  })
}
