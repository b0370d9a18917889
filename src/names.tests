// The book and the notices show only names, so nobody may take another's.
import calls { Edit, ExportCall }
import server/scenarios { TestClient }
import ./account
import ./account { signed_in }
import ./main { play }
import ./people { invited }

with scenarios

const taken = "Someone else has that name. Add a surname or an initial."

fn renaming(person: TestClient, name: Str) -> ExportCall<account.UserName> {
  Server.account.rename(Edit.of(person.send(Server.account.viewer()).name, name))
}

fn everyone() -> List<Text> {
  signed_in("owner").send(Server.people.list()).map(it => it.name)
}

test "a preparator can't take another's name, but can respell their own or add an initial" {
  play(() => {
    (_, (hassan, _)) = (invited("amina"), invited("hassan"))
    for name in ["Owner", "amina", "AMINA\u{200f}"] {
      expect hassan.send(renaming(hassan, name)) fails e and e.message == taken
    }

    for name in ["Hassan", "amina B"] {
      _ = hassan.send(renaming(hassan, name))
      expect everyone() == ["Owner", "amina", name]
    }
  })
}
