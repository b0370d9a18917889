// These scenes read back a preparator's own bookings.
import random
import test_tabs { BrowserTab, css }
import server/scenarios { becomes_true, wait }
import ../../share/minutes { clock_text, length_text, tuesday }
import ../../share/plan { Plan }
import ../bookings
import ../fixtures { book_job, busy_shop, make_booking, open_shop, planned, Shop }
import ../main { play }

with scenarios, test_tabs

test "someone who hasn't booked is pointed to the book" {
  play(() => {
    tab = busy_shop().owner.open_tab("/mine")
    expect tab.is_visible("Find room in the book") and tab.is_visible("0 min in all")
  })
}

test "a preparator's coming bookings are listed in order, and one can be moved to another day" {
  play(() => {
    shop = busy_shop()
    make_booking(shop.amina, shop.pen, "08:00", "09:00", tuesday)
    wait(70m)
    tab = shop.amina.open_tab("/mine")
    tab.click("Change Needle 11:30–11:45")
    tab.type("Day", "2027-03-03")
    tab.click("Save")
    expect tab.count(css("dialog")) == 0
    expect tab.texts(css(".entry p")) == [
      "Monday 1 March, 10:00–11:00",
      "Tuesday 2 March, 08:00–09:00",
      "Wednesday 3 March, 11:30–11:45",
    ]
  })
}

test "the log adds up the time that's been worked on a specimen" {
  play(() => {
    shop = open_shop()
    for (from, until, specimen) in [
      ("09:00", "09:50", "Walliserops"), ("10:00", "10:20", "Drotops"),
      ("11:00", "11:45", "Walliserops"), ("16:00", "17:00", "Walliserops"),
    ] {
      _ = shop.amina.send(Server.bookings.reserve(Plan {
        ..planned(shop.pen, from, until),
        specimen,
      }))
    }

    make_booking(shop.hassan, shop.needle, "09:00", "10:00")
    wait(4h)
    tab = shop.amina.open_tab("/mine")
    expect tab.texts(css("tbody tr:first-child td"))
      == ["Monday 1 March", "11:00–11:45", "Walliserops", "Pen", "45 min"]
    expect tab.is_visible("1 h 55 min in all")
    tab.type(css("input[type=search]"), "walli")
    expect becomes_true(2s, () => tab.is_visible("1 h 35 min in all"))
  })
}

fn work(shop: Shop, tool_id: Str, from: Str, until: Str, specimen: Str) {
  _ = shop.amina.send(Server.bookings.reserve(Plan { ..planned(tool_id, from, until), specimen }))
}

// Gives the times of the rows that are listed, and then their total.
fn found(tab: BrowserTab) -> List<Text> {
  wait(1s)
  tab.texts(css("tbody td:nth-child(2)")) + tab.texts(css(".total"))
}

fn search(tab: BrowserTab, typed: Str) -> List<Text> {
  tab.type(css("input[type=search]"), typed)
  found(tab)
}

fn toggle_tool(tab: BrowserTab, tool: Str) {
  tab.click(css("[aria-label^='Filter by Tool']"))
  tab.click(css("label", showing: tool))
  tab.press("escape")
}

test "a specimen's name finds just its own time, and other searches find what a row shows" {
  play(() => {
    shop = open_shop()
    work(shop, shop.pen, "09:00", "09:50", "Phacops 1")
    work(shop, shop.pen, "10:00", "11:00", "Phacops 2")
    work(shop, shop.pen, "13:00", "15:00", "Phacops 3")
    work(shop, shop.pen, "16:00", "16:20", "Phacops 21")
    wait(9h)
    tab = shop.amina.open_tab("/mine")
    expect search(tab, "Phacops 2") == ["10:00–11:00", "1 h in all"]
    expect search(tab, "Phacops 1") == ["09:00–09:50", "50 min in all"]
    expect search(tab, "Phacops 21") == ["16:00–16:20", "20 min in all"]
    for typed in ["phac", "Monday", "1 March"] {
      expect search(tab, typed)
        == ["16:00–16:20", "13:00–15:00", "10:00–11:00", "09:00–09:50", "4 h 10 min in all"]
    }

    expect search(tab, "13:00") == ["13:00–15:00", "2 h in all"]
    expect search(tab, "Phacops 4") == ["0 min in all"]
  })
}

test "a search ignores case, accents and spaces at its ends, and the tool filter narrows it" {
  play(() => {
    shop = open_shop()
    work(shop, shop.pen, "09:00", "09:30", "Métacanthina A")
    work(shop, shop.pen, "10:00", "10:15", "Métacanthina AB")
    work(shop, shop.needle, "11:00", "11:20", "metacanthina a")
    wait(3h)
    tab = shop.amina.open_tab("/mine")
    expect search(tab, " METACANTHINA A ") == ["11:00–11:20", "09:00–09:30", "50 min in all"]
    toggle_tool(tab, "Pen")
    expect found(tab) == ["09:00–09:30", "30 min in all"]
    toggle_tool(tab, "Pen")
    expect search(tab, "Métacanthina")
      == ["11:00–11:20", "10:00–10:15", "09:00–09:30", "1 h 5 min in all"]
    expect search(tab, "Needle") == ["11:00–11:20", "20 min in all"]
  })
}

test "the total counts the rows on every page, and Reset brings back the rest" {
  play(() => {
    shop = open_shop()
    work(shop, shop.pen, "09:00", "09:20", "Walliserops B")
    _ = book_job(shop.amina, shop.pen, "60:00", tuesday)
    wait(24h * 14)
    tab = shop.amina.open_tab("/mine")
    expect search(tab, "walliserops").last() == "60 h in all" and tab.is_visible("1–25 of 30")
    tab.click("Reset")
    expect found(tab).last() == "60 h 20 min in all" and tab.is_visible("1–25 of 31")
  })
}

test "a specimen is found while its column is hidden" {
  play(() => {
    shop = open_shop()
    work(shop, shop.pen, "09:00", "09:20", "Phacops 2")
    wait(1h)
    tab = shop.amina.open_tab("/mine")
    tab.click("Columns")
    tab.click(css("label", text: "Specimen"))
    tab.press("escape")
    expect search(tab, "Phacops 2") == ["09:00–09:20", "20 min in all"]
    expect not tab.has_text(css("tbody"), "Phacops")
  })
}

// Each list has one specimen's spellings, with the plain one first. The names hold each other's
// words and what the other columns show.
const spellings: List<List<Text>> = [
  ["phacops", "Phacops", " PHACOPS"],
  ["phacops 1", "Phacops 1 ", "Phacops  1"],
  ["phacops 12", "Phácops 12", "\u{a0}phacops 12\u{a0}"],
  ["1 phacops", "1 Phacops", "1 Pha\u{301}cops"],
  ["pen", "Pen", "Pén "],
  ["march", "March", " MARCH "],
  ["10", " 10", "10 "],
  ["a, 5%", "A, 5%", "à, 5%"],
  ["فاكوبس 2", "فَاكوبس 2", " فاكوبس 2"],
  ["", "", " "],
]

// These are no specimen's whole name, and some only show if two columns are run together.
const other_searches: [Str] = [
  "phac", "ops 1", "1", "2", "monday 1", "1 monday", "2027", "10:", "–11", "eedle", "min",
  "march 09", "phacops pen", "12 phacops", "فاكوبس",
]

data Worked { times: Text, specimen: Text, tool: Text, length: Int }

test "in any log, a whole name totals all of its specimen's time and no other's" {
  set_time_limit(2m)
  play(() => {
    shop = open_shop()
    var dice = random.new(each(0..4)), log = List<Worked>()
    for step in 0..16 {
      names = spellings[dice.below(spellings.size)]
      (tool, tool_id) = if dice.below(2) == 0 { ("pen", shop.pen) } else { ("needle", shop.needle) }
      (start, length) = (9 * 60 + step / 2 * 65 + step % 2 * 15, 5 + 5 * dice.below(3))
      (from, until) = (clock_text(start), clock_text(start + length))
      work(shop, tool_id, from, until, names[dice.below(3)])
      log.insert(0, Worked { times: "{from}–{until}", specimen: names[0], tool, length })
    }

    wait(9h)
    tab = shop.amina.open_tab("/mine")
    is_filtered = each(false, true)
    if is_filtered { toggle_tool(tab, "Pen") }
    searches = spellings.map(names => (copy names[dice.below(3)], copy names[0]))
      + other_searches.map(typed => (Text(typed), Text(typed)))
    for (typed, plain) in searches {
      var wanted = log.filter(it => plain != "" and it.specimen == plain)
      if wanted.is_empty() {
        wanted = log.filter(
          it => ["monday 1 march", it.times, it.specimen, it.tool].any(cell => cell.contains(plain))
        )
      }

      wanted.retain(it => it.tool == "pen" or not is_filtered)
      total = "{length_text(wanted.sum(it => it.length))} in all"
      expect (typed, search(tab, typed)) == (typed, wanted.map(it => it.times) + [total])
    }
  })
}
