// These scenes read back what a day says once the compressor's figures have been changed.
import random
import test_tabs { css }
import time { Date }
import server/scenarios { kill, start, wait }
import ../../share/compressor { Compressor }
import ../../share/limits { usual }
import ../../share/minutes { monday, tuesday }
import ../fixtures { make_booking, open_shop, set_figures, Shop }
import ../main { play }

with scenarios, test_tabs

const changed = "The compressor's figures were changed on this day."

// Gives what the day says above its timeline of a change, if anything, and then its supply.
fn said_on(shop: Shop, day: Date) -> List<Text> {
  tab = shop.amina.open_tab("/?day={day}")
  notes = tab.texts(css("p:has(~ div .timeline)", showing: changed))
  supply = tab.texts(css(".stats dd", showing: "The supply is"))
  tab.close()
  notes + supply
}

fn worked_until_evening() -> Shop {
  shop = open_shop()
  make_booking(shop.amina, shop.blaster, "09:00", "11:00")
  make_booking(shop.amina, shop.blaster, "11:30", "13:30")
  wait(570m)
  shop
}

test "a day whose figures were changed says so, and gives the first that it had" {
  play(() => {
    shop = worked_until_evening()
    note = "{changed} At first they were 100 L/min, runs of 2 h and rests of 30 min."
    set_figures(shop, Compressor { ..usual, supply: 60, rest: 45 })
    expect said_on(shop, monday) == [note, "The supply is 60"]
    wait(10m)
    set_figures(shop, Compressor { ..usual, supply: 80, rest: 45 })
    expect said_on(shop, monday) == [note, "The supply is 80"]
    wait(40h)
    kill()
    start([])
    expect said_on(shop, monday) == [note, "The supply is 80"]
    expect said_on(shop, tuesday) == ["The supply is 80"]
  })
}

test "it says nothing if the first figures were put back, or only saved unchanged" {
  play(() => {
    shop = worked_until_evening()
    set_figures(shop, each(usual, Compressor { ..usual, supply: 60, rest: 45 }))
    set_figures(shop, usual)
    expect said_on(shop, monday) == ["The supply is 100"]
  })
}

test "after any changes, each day has its last figures, and its first just when they differ" {
  set_time_limit(2m)
  play(() => {
    shop = open_shop()
    choices: List<(Compressor, Text)> = [
      (usual, "100 L/min, runs of 2 h and rests of 30 min"),
      (Compressor { ..usual, supply: 60 }, "60 L/min, runs of 2 h and rests of 30 min"),
      (
        Compressor { ..usual, longest_run: 90 },
        "100 L/min, runs of 1 h 30 min and rests of 30 min",
      ),
      (Compressor { ..usual, rest: 45 }, "100 L/min, runs of 2 h and rests of 45 min"),
    ]

    // The days run from the Sunday before the figures were entered, to one that's still to come.
    var dice = random.new(each(0..3)), last = 0
    var expected: List<List<Text>> = [["The supply is 100"]]
    wait(14h + 58m)
    for _ in 0..8 {
      first = last
      for _ in 0..dice.below(4) {
        last = dice.below(choices.size)
        set_figures(shop, choices[last].0)
      }

      notes: List<Text> = if last == first {
        []
      } else {
        ["{changed} At first they were {choices[first].1}."]
      }

      expected.push(notes + ["The supply is {choices[last].0.supply}"])

      // So the changes come in turn just before a midnight and just after one.
      wait(if expected.size % 2 == 0 { 3m } else { 48h - 3m })
    }

    expected.push(["The supply is {choices[last].0.supply}"])
    for i, said in expected {
      expect said_on(shop, monday.plus_days(i - 1) else never) == said
    }
  })
}
