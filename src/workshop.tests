import tasks
import test_tabs { css }
import server/scenarios { wait }
import ../share/limits { usual }
import ../share/minutes { monday, tuesday }
import ./account { signed_in }
import ./fixtures { booked, busy_shop, make_booking, open_shop, reserving, set_figures }
import ./main { play }
import ./people { invited }
import ./sheets

test "the owner enters the compressor's figures, and is told of a mistake"
    with scenarios, test_tabs {
  play(() => {
    tab = signed_in("owner").open_tab("/workshop")
    tab.click("Enter its figures")
    tab.type("Air supply", "160")
    tab.type("Longest run", "90")
    tab.type("Rest", "0")
    tab.click("Save")
    expect tab.is_visible("Enter from 1 to 1,440 minutes.")
    tab.type("Rest", "20")
    tab.click("Save")
    expect tab.texts(css(".stats dt + dd")) == ["160 L/min", "1 h 30 min", "20 min"]
  })
}

test "the workshop has to close after it opens" with scenarios, test_tabs {
  play(() => {
    tab = signed_in("owner").open_tab("/workshop")
    tab.click("Change the hours")
    tab.type("Opens", "20:00")
    tab.click("Save")
    expect tab.has_text(css("dialog"), "The workshop has to close later than it opens.")
    tab.type("Closes", "24:00")
    tab.click("Save")
    expect tab.is_visible("Open 20:00–24:00")
  })
}

test "nobody else is offered those changes, or can make them" with scenarios, test_tabs {
  play(() => {
    (other, _) = invited("amina", each(:preparator, :foreman))
    expect other.open_tab("/workshop").count(css("main header button")) == 0
    expect other.send(Server.workshop.set_compressor(Edit.of(none, usual))) fails e
      and e.message == "Only the owner can change that."
    hours = other.send(Server.workshop.setup()).hours
    expect other.send(Server.workshop.set_hours(Edit.of(hours, Hours {
      ..hours,
      opens: 0,
    }))) fails e and e.kind is :forbidden
  })
}

test "tighter figures are refused while a booking relies on the old ones" with scenarios {
  play(() => {
    shop = busy_shop()
    expect set_figures(shop, Compressor { ..usual, supply: 79 }) fails e
      and e.message
        == "amina's booking on Monday 1 March, 10:00–11:00, would no longer fit. "
          + "There isn't enough air. At 10:30 the tools would draw 80 L/min, and the supply is 79. "
          + "Cancel it or have it moved first."
    expect set_figures(shop, Compressor { ..usual, longest_run: 104 }) fails e
      and e.message.contains("would run 10:00–11:45")
    expect set_figures(shop, Compressor { ..usual, rest: 136 }) fails e
      and e.message.contains("would run 10:00–15:00")
    expect shop.owner.send(Server.workshop.setup()).compressor == usual
    set_figures(shop, Compressor { supply: 80, longest_run: 105, rest: 135 })
  })
}

test "a refusal names the booking that's in the way, and not one that's only beside it"
    with scenarios {
  play(() => {
    shop = open_shop()
    make_booking(shop.amina, shop.blaster, "10:00", "12:00")
    make_booking(shop.hassan, shop.needle, "10:30", "11:00")
    make_booking(shop.owner, shop.pen, "10:00", "10:15")
    tighter = each(Compressor { ..usual, supply: 60 }, Compressor { ..usual, longest_run: 90 })
    expect set_figures(shop, tighter) fails e and e.message.starts_with("amina's booking")
  })
}

test "the owner isn't told to cancel a booking that has begun" with scenarios {
  play(() => {
    shop = open_shop()
    make_booking(shop.amina, shop.blaster, "09:00", "10:00")
    expect set_figures(shop, Compressor { ..usual, supply: 60 }) fails e
      and e.message.ends_with("It has begun, so finish it early, and try again once it's over.")
  })
}

test "work that's over doesn't hold the figures back, and its day keeps the old ones"
    with scenarios {
  play(() => {
    shop = busy_shop()
    set_figures(shop, Compressor { ..usual, supply: 90 })
    wait(24h)
    for supply in [40, 30] {
      set_figures(shop, Compressor { supply, longest_run: 20, rest: 600 })
    }

    supplies = [monday, tuesday].map(
      day => shop.amina.send(Server.sheets.of_day(day))?.compressor.supply else 0
    )
    expect supplies == [90, 30]
  })
}

test "if the owner lowers the supply as someone books, just one of them succeeds" with scenarios {
  play(() => {
    shop = open_shop()
    lowering =
      Server.workshop.set_compressor(Edit.of(some(usual), Compressor { ..usual, supply: 60 }))
    simulate(only: [], () => {
      replies = tasks.map_index(2, i => {
        if i == 0 {
          shop.owner.post_call(lowering)
        } else {
          shop.amina.post_call(reserving(shop.blaster, "10:00", "11:00"))
        }
      })

      expect replies.map(reply => reply.status()).sorted() == [200, 400]
      expect booked(shop).is_empty() == (replies[0].status() == 200)
    })
  })
}
