// These scenes ask the server for proposals, and compare them with ones worked out by hand.
import server/scenarios { TestClient, wait }
import ../share/job { Weekday }
import ../share/minutes { clock, monday, tuesday }
import ./fixtures { busy_shop, open_shop, set_hours, usual_choices }
import ./main { play }
import ./tools

with scenarios

// Gives a line such as "2 March 08:00–10:00" for each sitting, in the order that they start.
pub fn times_of(sittings: [Sitting]) -> List<Text> {
  sittings
    .sorted_by(it => it.span().start)
    .map(it => "{it.day.day} {time.month_names[it.day.month - 1]} {it.span().text()}")
}

fn times(person: TestClient, needed: Str, first_day: Date, choices: Choices) -> List<Text> {
  times_of(person.send(Server.proposals.propose(clock(needed), first_day, choices)))
}

test "a job is fitted round the day's bookings, in sittings that are worth starting" {
  play(() => {
    shop = busy_shop()
    (shortest, expected) = each<(Int, List<Text>)>(
      (
        30,
        [
          "1 March 11:00–11:30",
          "1 March 12:15–13:30",
          "1 March 14:00–16:00",
          "1 March 16:30–17:45",
        ],
      ),
      (
        15,
        [
          "1 March 09:05–09:30", "1 March 11:00–11:30", "1 March 11:45–12:00",
          "1 March 12:30–13:30",
          "1 March 14:00–16:00", "1 March 16:30–17:20",
        ],
      ),
      (90, ["1 March 13:00–15:00", "1 March 15:30–17:30", "2 March 08:00–09:00"]),
    )
    expect times(shop.amina, "5:00", monday, Choices { ..usual_choices(shop.needle), shortest })
      == expected
  })
}

test "a last, short sitting takes the earliest gap that it fits" {
  play(() => {
    shop = busy_shop()
    expect times(shop.amina, "2:20", monday, Choices { ..usual_choices(shop.needle), shortest: 90 })
      == ["1 March 09:05–09:25", "1 March 13:00–15:00"]
  })
}

test "sittings keep to the weekdays and the daily times" {
  play(() => {
    shop = open_shop()
    mornings = Choices { ..usual_choices(shop.pen), until: clock("10:30") }
    expect times(shop.amina, "4:10", Date { ..monday, day: 6 }, mornings)
      == ["6 March 08:00–10:00", "8 March 08:00–10:00", "9 March 08:00–08:10"]
  })
}

test "a sitting ends at midnight, and its run goes on" {
  play(() => {
    shop = open_shop()
    set_hours(shop, "00:00", "24:00")
    found = times(shop.amina, "22:00", tuesday, Choices {
      ..usual_choices(shop.pen),
      from: 0,
      until: 1440,
    })

    expect found.size == 12 and found[0] == "2 March 00:00–02:00"
    expect found[9..] == ["2 March 22:30–24:00", "3 March 00:00–00:30", "3 March 01:00–03:00"]
  })
}

test "a proposal stops at the 90th day, and at the opening hours" {
  play(() => {
    shop = open_shop()
    early = Choices { ..usual_choices(shop.pen), from: 0, until: clock("09:00") }
    mondays = times(shop.amina, "40:00", monday, Choices { ..early, weekdays: [:monday] })
    expect mondays.size == 12
    expect (mondays[0], mondays[11]) == ("8 March 08:00–09:00", "24 May 08:00–09:00")
    last_day = monday.plus_days(90) else never
    expect times(shop.amina, "40:00", last_day, Choices { ..early, weekdays: Weekday.all })
      == ["30 May 08:00–09:00"]
  })
}

test "nothing fits if the shortest sitting is longer than a run, unless less is needed" {
  play(() => {
    shop = open_shop()
    long = Choices { ..usual_choices(shop.pen), shortest: 125 }
    expect times(shop.amina, "40:00", monday, long).is_empty()
    expect times(shop.amina, "0:05", monday, long) == ["1 March 09:05–09:10"]
  })
}

test "the first mark is after the present minute" {
  play(() => {
    shop = open_shop()
    (waited, expected) = each((4m, "1 March 09:05–09:35"), (5m, "1 March 09:10–09:40"))
    wait(waited)
    expect times(shop.amina, "0:30", monday, usual_choices(shop.pen)) == [expected]
  })
}

test "a day that's out of range, times that are out of order and a tool that's gone are refused" {
  play(() => {
    shop = open_shop()
    choices = usual_choices(shop.pen)
    for days in [-1, 91] {
      expect times(shop.amina, "1:00", monday.plus_days(days) else never, choices) fails e
        and e.field == "first_day"
    }

    expect times(shop.amina, "1:00", monday, Choices { ..choices, until: choices.from }) fails e
      and e.field == "choices.until"
    shop.owner.send(Server.tools.set_in_service(shop.pen, false))
    expect times(shop.amina, "1:00", monday, choices) fails e
      and e.message == "Pen is out of service."
  })
}
