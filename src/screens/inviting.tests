// What People says about invitations, and what it asks before any are withdrawn.
import calls { Edit }
import test_tabs { BrowserTab, css }
import server/scenarios { anonymous, checkpoint, consistently }
import ../account { mailed_code, signed_in }
import ../invitations { accept, send_invitation, still_invited }
import ../main { play }
import ../people { address_of, invited }
import ../reset

with scenarios, test_tabs

fn choose(tab: BrowserTab, name: Str, item: Str) {
  tab.click("Manage {address_of(name)}")
  tab.click(item)
}

fn question(tab: BrowserTab) -> Text { tab.texts(css("dialog p")).join(" ") }
fn senders_shown(tab: BrowserTab) -> List<Text> { tab.texts(css(".sender")) }

test "disabling someone names the invitations that will go, and enabling them brings none back" {
  play(() => {
    (karim, _) = invited("Karim", :owner)
    link = send_invitation(karim, "Spare", :owner)
    expect accept(send_invitation(karim, "Nadia", :preparator))
    tab = signed_in("owner").open_tab("/people")
    expect senders_shown(tab) == ["Invited by Karim"]
    expect tab.has_text(css("li", showing: "spare@example.com"), "Invited by Karim")

    choose(tab, "Karim", "Disable")
    expect question(tab).ends_with(" Their invitation to Spare will be withdrawn.")
    tab.click("Keep them")
    expect still_invited() == ["Spare"] and karim.send(Server.account.viewer()).is_owner

    choose(tab, "Karim", "Disable")
    tab.click("Disable them")
    expect not tab.screen().contains("Spare") and not accept(link)

    since = checkpoint()
    for name in ["Spare", "Nadia"] { anonymous().send(Server.reset.send_link(address_of(name))) }
    _ = mailed_code("Nadia", since)
    expect consistently(20s, () => since.outgoing_calls("MAIL").size == 1)
    expect signed_in("Nadia").send(Server.account.viewer()).name == "Nadia"

    choose(tab, "Karim", "Enable")
    expect signed_in("Karim").send(Server.account.viewer()).is_owner
    expect still_invited().is_empty() and not accept(link)
  })
}

test "a change of role asks first just when it withdraws an invitation" {
  play(() => {
    ((karim, _), (said, _)) = (invited("Karim", :owner), invited("Said", :foreman))
    _ = send_invitation(karim, "Omar", :owner)
    _ = send_invitation(karim, "Farid", :foreman)
    _ = send_invitation(karim, "Nadia", :preparator)
    tab = signed_in("owner").open_tab("/people")

    choose(tab, "Karim", "Make foreman")
    expect question(tab).starts_with("Their invitations to Omar and Farid will be withdrawn.")
    tab.click("Keep their role")
    expect still_invited().size == 3 and karim.send(Server.account.viewer()).is_owner
    choose(tab, "Karim", "Make foreman")
    tab.click("Change their role")
    expect still_invited() == ["Nadia"]

    choose(tab, "Karim", "Make preparator")
    expect question(tab).starts_with("Their invitation to Nadia will be withdrawn.")
    tab.click("Change their role")
    expect still_invited().is_empty()

    choose(tab, "Said", "Make preparator")
    expect tab.count(css("dialog")) == 0 and not said.send(Server.account.viewer()).is_staff
  })
}

test "the question names an invitation that was sent after the screen was opened" {
  play(() => {
    (said, _) = invited("Said", :foreman)
    tab = signed_in("owner").open_tab("/people")
    tab.click("Manage said@example.com")
    _ = send_invitation(said, "Nadia", :preparator)
    tab.click(each("Disable", "Make preparator"))
    expect question(tab).contains("Their invitation to Nadia will be withdrawn.")
  })
}

test "People shows an invitation's sender as they're now named, until another takes it over" {
  play(() => {
    (said, _) = invited("Said", :foreman)
    _ = send_invitation(said, "Nadia", :preparator)
    _ = said.send(Server.account.rename(Edit.of("Said", "Said B")))
    tab = signed_in("owner").open_tab("/people")
    expect senders_shown(tab) == ["Invited by Said B"]
    choose(tab, "Nadia", "Make foreman")
    expect senders_shown(tab) == ["Invited by Owner"]
  })
}
