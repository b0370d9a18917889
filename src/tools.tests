import server/scenarios
import ./account { joined, signed_in }
import ./main { play }

test "only the owner adds a tool, and not under a name that's taken" with scenarios {
  play(() => {
    (owner, amina) = (signed_in("owner"), joined("amina"))
    pen = ToolDetails { name: "Fine pen", purpose: "Spines", draw: 30 }
    expect amina.send(Server.tools.add(pen)) fails e and e.kind is :forbidden
    _ = owner.send(Server.tools.add(pen))
    expect owner.send(Server.tools.add(ToolDetails { ..pen, name: " fine PEN" })) fails e
      and e.message.starts_with("Another tool has that name.")
    expect amina.send(Server.tools.list()).map(tool => tool.details) == [pen]
  })
}
