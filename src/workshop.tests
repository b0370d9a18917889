import test_tabs { css }
import server/scenarios
import ../share/limits { usual }
import ./account { signed_in }
import ./main { play }
import ./people { invited }

test "the owner enters the compressor's figures, and is told of a mistake"
    with scenarios, test_tabs {
  play(() => {
    tab = signed_in("owner").open_tab("/workshop")
    tab.click("Enter its figures")
    tab.type("Air supply", "160")
    tab.type("Longest run", "90")
    tab.type("Rest", "0")
    tab.click("Save")
    expect tab.is_visible("Enter from 1 to 1,440 minutes.")
    tab.type("Rest", "20")
    tab.click("Save")
    expect tab.texts(css(".stats dt + dd")) == ["160 L/min", "1 h 30 min", "20 min"]
  })
}

test "the workshop has to close after it opens" with scenarios, test_tabs {
  play(() => {
    tab = signed_in("owner").open_tab("/workshop")
    tab.click("Change the hours")
    tab.type("Opens", "20:00")
    tab.click("Save")
    expect tab.has_text(css("dialog"), "The workshop has to close later than it opens.")
    tab.type("Closes", "24:00")
    tab.click("Save")
    expect tab.is_visible("Open 20:00–24:00")
  })
}

test "nobody else is offered those changes, or can make them" with scenarios, test_tabs {
  play(() => {
    (other, _) = invited("amina", each(:preparator, :foreman))
    expect other.open_tab("/workshop").count(css("main header button")) == 0
    expect other.send(Server.workshop.set_compressor(Edit.of(none, usual))) fails e
      and e.message == "Only the owner can change that."
    hours = other.send(Server.workshop.setup()).hours
    expect other.send(Server.workshop.set_hours(Edit.of(hours, Hours {
      ..hours,
      opens: 0,
    }))) fails e and e.kind is :forbidden
  })
}
