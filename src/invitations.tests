// An invitation lasts only as long as its sender could still send it.
import server/scenarios { TestClient, anonymous, checkpoint }
import ./account { mailed_code, signed_in }
import ./main { play }
import ./people { address_of, invited }
import ./reset
import ./roles { Role }

with scenarios

// Gives the code in the link that's mailed.
pub fn send_invitation(sender: TestClient, name: Str, role: Role) -> Text {
  since = checkpoint()
  sender.send(Server.people.invite(name, address_of(name), role))
  mailed_code(name, since)
}

// Says whether the link worked.
pub fn accept(code: Str) -> Bool {
  _ = anonymous().send(Server.reset.set_password(code, "a-password")) catch refusal {
    expect refusal.code == "bad-link"
    return false
  }

  true
}

test "an owner who is disabled or demoted can't come back by an invitation of their own" {
  play(() => {
    (karim, karim_id) = invited("Karim", :owner)
    link = send_invitation(karim, "Spare", :owner)
    signed_in("owner").send(
      each(Server.people.set_disabled(karim_id, true), Server.people.set_role(karim_id, :foreman))
    )
    expect not accept(link)
  })
}
