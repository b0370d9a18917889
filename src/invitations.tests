// An invitation lasts only as long as its sender could still send it.
import tasks
import server/scenarios { TestClient, anonymous, checkpoint }
import ./account { mailed_code, signed_in }
import ./main { play }
import ./people { address_of, id_of, invited }
import ./reset

with scenarios

// Gives the code in the link that's mailed.
pub fn send_invitation(sender: TestClient, name: Str, role: Role) -> Text {
  since = checkpoint()
  sender.send(Server.people.invite(name, address_of(name), role))
  mailed_code(name, since)
}

// Says whether the link worked.
pub fn accept(code: Str) -> Bool {
  _ = anonymous().send(Server.reset.set_password(code, "a-password")) catch refusal {
    expect refusal.code == "bad-link"
    return false
  }

  true
}

test "an owner who is disabled or demoted can't come back by an invitation of their own" {
  play(() => {
    (karim, karim_id) = invited("Karim", :owner)
    link = send_invitation(karim, "Spare", :owner)
    signed_in("owner").send(
      each(Server.people.set_disabled(karim_id, true), Server.people.set_role(karim_id, :foreman))
    )
    expect not accept(link)
  })
}

// Gives the name of each person whose invitation is open.
pub fn still_invited() -> List<Text> {
  signed_in("owner").send(Server.people.list()).filter(it => it.is_invited).map(it => it.name)
}

test "whoever sends an invitation again, or changes its role, becomes its sender" {
  play(() => {
    (owner, (said, said_id)) = (signed_in("owner"), invited("Said", :foreman))
    links = ["Nadia", "Omar", "Farid"].map(name => send_invitation(said, name, :preparator))
    newest = send_invitation(owner, "Nadia", :preparator)
    owner.send(Server.people.set_role(id_of(owner, "Omar"), :foreman))
    owner.send(Server.people.set_disabled(said_id, true))
    expect still_invited() == ["Nadia", "Omar"]
    expect links.map(link => accept(link)) == [false, true, false]
    expect accept(newest)
  })
}

test "a link that's used as its sender is disabled either joins someone or is refused" {
  play(() => {
    (owner, (karim, karim_id)) = (signed_in("owner"), invited("Karim", :owner))
    link = send_invitation(karim, "Spare", :owner)
    simulate(only: [], () => {
      (has_joined, _) =
        tasks.all(() => accept(link), () => owner.send(Server.people.set_disabled(karim_id, true)))

      spare = copy owner.send(Server.people.list()).first_where(it => it.name == "Spare")
      expect spare.map(it => (it.role, it.is_invited))
        == if has_joined { some((Role.owner, false)) } else { none }
    })
  })
}

test "an invitation that's sent as its sender is disabled or demoted doesn't outlast that" {
  play(() => {
    (owner, (karim, karim_id)) = (signed_in("owner"), invited("Karim", :owner))
    removing =
      each(Server.people.set_disabled(karim_id, true), Server.people.set_role(karim_id, :foreman))
    simulate(only: [], () => {
      _ = tasks.all(
        () => karim.post_call(Server.people.invite("Spare", address_of("Spare"), :owner)),
        () => owner.send(removing),
      )

      expect still_invited().is_empty()
    })
  })
}
