// These scenes read back what the book shows for a day, and compare it with sums done by hand.
import test_tabs { css }
import server/scenarios { wait }
import ../../share/compressor { Compressor }
import ../../share/limits { usual }
import ../../share/minutes { tuesday }
import ../account { signed_in }
import ../fixtures { busy_shop, make_booking, open_shop, set_figures, set_hours }
import ../main { play }
import ../people { invited }

with scenarios, test_tabs

test "a new book sends its owner to set up the workshop, and tells others to wait" {
  play(() => {
    expect signed_in("owner").open_tab("/").is_visible("Set up the workshop")
    tab = invited("amina").0.open_tab("/")
    expect tab.is_visible("The book isn't open yet") and not tab.is_visible("Set up the workshop")
  })
}

test "bookings are listed under their runs, with each run's length, air and rest" {
  play(() => {
    tab = busy_shop().owner.open_tab("/")
    expect tab.texts(css(".run-card h3")) == ["Run 10:00–11:45", "Run 14:00–15:00"]
    expect tab.texts(css(".run-card header .badge"))
      == ["1 h 45 min of 2 h", "up to 80 L/min", "1 h of 2 h", "up to 70 L/min"]
    expect tab.texts(css(".run-card footer"))
      == ["Then it rests until 12:15", "Then it rests until 15:30"]
    expect tab.texts(css(".run-card:first-of-type .entry p"))
      == ["amina with Chisel", "hassan with Pen", "amina with Needle"]
    expect tab.texts(css(".entry small")) == [
      "10:00–11:00 · 50 L/min",
      "10:30–11:15 · 30 L/min",
      "11:30–11:45 · 20 L/min",
      "14:00–15:00 · 70 L/min",
    ]
  })
}

test "each day has its own figures" {
  play(() => {
    shop = busy_shop()
    make_booking(shop.amina, shop.pen, "08:00", "10:00", tuesday)
    tab = shop.amina.open_tab("/")
    expect tab.is_visible("Monday 1 March") and tab.is_visible("Today · open 08:00–18:00")
    expect tab.texts(css(".stats dt + dd")) == ["Rested", "80 L/min", "1 h 45 min", "2"]
    tab.type("Go to a day", "2027-03-02")
    expect tab.is_visible("Tomorrow · open 08:00–18:00")
    expect tab.texts(css(".stats dd")) == [
      "30 L/min",
      "The supply is 100",
      "2 h",
      "The limit is 2 h",
      "1",
      "30 min of rest after each",
    ]
  })
}

test "an empty day says so, however far off it is" {
  play(() => {
    tab = open_shop().amina.open_tab("/?day={each("2027-03-01", "0001-01-01", "9999-12-31")}")
    expect tab.is_visible("Nobody has booked on this day.") and tab.is_visible("0 L/min")
  })
}

test "a screen that's left open follows the compressor through its day" {
  set_time_limit(3m)
  play(() => {
    tab = busy_shop().amina.open_tab("/")
    for (minutes, activity, detail) in [
      (1, "Rested", "The next run is at 10:00"),
      (95, "Running", "80 L/min now, rest at 11:45"),
      (45, "Short pause", "The run ends at 11:45"),
      (30, "Resting", "Rested at 12:15"),
      (25, "Rested", "The next run is at 14:00"),
      (200, "Rested", "Nothing more is booked today"),
    ] {
      wait(1m * minutes)
      expect tab.texts(css(".stats > :first-child dd")) == [activity, detail]
    }
  })
}

test "the week shows each day's runs, and leads to other days" {
  play(() => {
    shop = busy_shop()
    make_booking(shop.amina, shop.pen, "08:00", "10:00", tuesday)
    tab = shop.amina.open_tab("/?day=2027-03-14")
    tab.click("Previous week")
    expect tab.is_visible("Sunday 7 March") and tab.is_visible("In 6 days · open 08:00–18:00")
    expect tab.count(css("[aria-label='Monday 1 March, 2 runs'] .placed")) == 2
    expect tab.count(css(".week .placed")) == 3
    tab.click("Tuesday 2 March, 1 run")
    expect tab.texts(css(".run-card h3")) == ["Run 08:00–10:00"]
  })
}

test "a run across midnight keeps its far end after the limit is lowered" {
  play(() => {
    shop = open_shop()
    set_hours(shop, "00:00", "24:00")
    make_booking(shop.amina, shop.blaster, "22:30", "23:00")
    make_booking(shop.amina, shop.pen, "23:00", "24:00")
    make_booking(shop.amina, shop.pen, "00:00", "00:30", tuesday)
    wait(24h)
    set_figures(shop, Compressor { ..usual, longest_run: 20 })
    expect shop.amina.open_tab("/").texts(css(".run-card header .badge"))
      == ["2 h of 20 min", "up to 70 L/min"]
  })
}
