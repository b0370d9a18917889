// The book and the notices show only names, so nobody may take another's.
import calls { Edit, ExportCall }
import tasks
import test_tabs { css }
import server/scenarios { TestClient, checkpoint, consistently, start }
import ./account
import ./account { signed_in }
import ./invitations { accept, send_invitation }
import ./main { play }
import ./people { address_of, id_of, invited }

with scenarios

const refusal = "Someone else has that name. Add a surname or an initial."

fn renaming(person: TestClient, name: Str) -> ExportCall<account.UserName> {
  Server.account.rename(Edit.of(person.send(Server.account.viewer()).name, name))
}

fn everyone() -> List<Text> {
  signed_in("owner").send(Server.people.list()).map(it => it.name)
}

test "a preparator can't take another's name, but can respell their own or add an initial" {
  play(() => {
    (_, (hassan, _)) = (invited("amina"), invited("hassan"))
    for name in ["Owner", "amina", "AMINA\u{200f}"] {
      expect hassan.send(renaming(hassan, name)) fails e and e.message == refusal
    }

    for name in ["Hassan", "amina B"] {
      _ = hassan.send(renaming(hassan, name))
      expect everyone() == ["Owner", "amina", name]
    }
  })
}

test "nobody is invited under another's name, even if that person is disabled" {
  play(() => {
    (owner, (_, amina_id)) = (signed_in("owner"), invited("amina"))
    owner.send(Server.people.set_disabled(amina_id, each(false, true)))
    since = checkpoint()
    expect owner.send(Server.people.invite("Amina", "new@example.com", :preparator)) fails e
      and e.message == refusal
    expect everyone() == ["Owner", "amina"]
    expect consistently(20s, () => since.outgoing_calls("MAIL").is_empty())
  })
}

test "an invitation holds its name until it's withdrawn, and can be sent again under that name" {
  play(() => {
    (owner, (hassan, _)) = (signed_in("owner"), invited("hassan"))
    _ = send_invitation(owner, "Nadia", :preparator)
    expect hassan.send(renaming(hassan, "nadia")) fails e and e.message == refusal
    _ = send_invitation(owner, "NADIA", :preparator)
    expect everyone() == ["Owner", "hassan", "NADIA"]

    owner.send(Server.people.withdraw(id_of(owner, "Nadia")))
    expect hassan.send(renaming(hassan, "nadia")) == "nadia"
  })
}

test "sending an invitation again under another's name is refused, and leaves its link working" {
  play(() => {
    owner = signed_in("owner")
    link = send_invitation(owner, "Nadia", :preparator)
    expect owner.send(Server.people.invite("owner", address_of("Nadia"), :preparator)) fails e
      and e.message == refusal
    expect accept(link) and everyone() == ["Owner", "Nadia"]
  })
}

test "of two people who ask for one name together, or are given it, exactly one gets it" {
  play(() => {
    (owner, (amina, _), (hassan, _)) = (signed_in("owner"), invited("amina"), invited("hassan"))
    hassans = hassan.new_call(renaming(hassan, "Youssef"))
    rival = if each(false, true) {
      owner.new_call(Server.people.invite("Youssef", "new@example.com", :preparator))
    } else {
      amina.new_call(renaming(amina, "Youssef"))
    }

    simulate(only: [], () => {
      (one, other) = tasks.all(() => hassans.send(), () => rival.send())
      expect [one.status(), other.status()].sorted() == [200, 400]
      expect everyone().count(name => name == "Youssef") == 1
    })
  })
}

test "a new ADMIN_EMAIL adds a second Owner, who can respell that name or leave it for good" {
  play(() => {
    start(["ADMIN_EMAIL=second@example.com"])
    second = signed_in("second")
    expect everyone() == ["Owner", "Owner"]
    for name in ["OWNER", "Brahim"] { expect second.send(renaming(second, name)) == name }
    expect second.send(renaming(second, "Owner")) fails e and e.message == refusal
  })
}

test "both forms refuse a name at its field" with test_tabs {
  play(() => {
    _ = invited("amina")
    (address, label, button) =
      each(("/account", "Your name", "Save name"), ("/people", "Their name", "Invite"))
    tab = signed_in("owner").open_tab(address)
    tab.type(label, "Amina")
    if address == "/people" { tab.type("Their email", "new@example.com") }
    tab.click(button)
    expect tab.texts(css(".field-error")) == [refusal]
    expect tab.count(css("[aria-invalid=true]")) == 1 and tab.is_focused(label)
  })
}
