import tasks
import test_tabs { css }
import server/scenarios { TestClient, wait }
import ./account { signed_in }
import ./fixtures { add_tool, booked, busy_shop, entries_for, make_booking, open_shop, reserving }
import ./main { play }

with scenarios

pub fn set_draw(person: TestClient, id: Str, draw: Flow) {
  saved = (person.send(Server.tools.list()).first_where(tool => tool.id == id) else never).details
  _ = person.send(Server.tools.change(id, Edit.of(saved, ToolDetails { ..saved, draw })))
}

test "only the owner keeps the tools, and no two have the same name" {
  play(() => {
    shop = busy_shop()
    fine = ToolDetails { name: "Fine pen", purpose: "Spines", draw: 30 }
    expect shop.amina.send(Server.tools.add(fine)) fails e and e.kind is :forbidden
    expect set_draw(shop.amina, shop.pen, 1) fails e and e.kind is :forbidden
    expect shop.amina.send(Server.tools.set_in_service(shop.pen, false)) fails e
      and e.kind is :forbidden

    id = shop.owner.send(Server.tools.add(fine))
    taken = ToolDetails { ..fine, name: " PEN" }
    expect shop.owner.send(Server.tools.add(taken)) fails e
      and e.message.starts_with("Another tool has that name.")
    expect shop.owner.send(Server.tools.change(id, Edit.of(fine, taken))) fails e
      and e.message.starts_with("Another tool has that name.")
    expect shop.amina.send(Server.tools.list()).last()?.details == fine
  })
}

test "an invisible character doesn't make a tool's name a new one" {
  play(() => {
    owner = open_shop().owner
    for name in ["Pen\u{200f}", "\u{200e} Pen", "P\u{200b}en"] {
      expect add_tool(owner, name, 30) fails e
        and e.message.starts_with("Another tool has that name.")
    }
  })
}

test "a new draw reaches the tool's coming bookings, unless they'd be short of air" {
  play(() => {
    shop = busy_shop()
    expect set_draw(shop.owner, shop.pen, 51) fails e
      and e.message.contains("At 10:30 the tools would draw 101 L/min")
    set_draw(shop.owner, shop.pen, 50)
    expect entries_for(shop.owner).map(entry => entry.stint.draw) == [50, 50, 20, 70]
  })
}

test "a tool isn't changed under someone's hand, and its past bookings keep their draw" {
  play(() => {
    shop = busy_shop()
    wait(100m)
    in_use = "hassan is using it until 11:15. Try again after that, or finish their booking early."
    expect set_draw(shop.owner, shop.pen, 10) fails e and e.message == in_use
    expect shop.owner.send(Server.tools.set_in_service(shop.pen, false)) fails e
      and e.message == in_use
    wait(35m)
    set_draw(shop.owner, shop.pen, 90)
    expect entries_for(shop.owner)[1].stint.draw == 30
  })
}

test "if the owner raises a tool's draw as someone books beside it, just one of them succeeds" {
  play(() => {
    shop = open_shop()
    make_booking(shop.hassan, shop.pen, "10:00", "11:00")
    pen = ToolDetails { name: "Pen", purpose: "", draw: 30 }
    raising = Server.tools.change(shop.pen, Edit.of(pen, ToolDetails { ..pen, draw: 31 }))
    simulate(only: [], () => {
      replies = tasks.map_index(2, i => {
        if i == 0 {
          shop.owner.post_call(raising)
        } else {
          shop.amina.post_call(reserving(shop.blaster, "10:00", "11:00"))
        }
      })

      expect replies.map(reply => reply.status()).sorted() == [200, 400]
      air = entries_for(shop.owner).sum(entry => entry.stint.draw)
      expect air == if replies[0].status() == 200 { 31 } else { 100 }
    })
  })
}

test "the owner adds a tool and corrects it" with test_tabs {
  play(() => {
    tab = signed_in("owner").open_tab("/workshop")
    tab.click("Add a tool")
    tab.type("Name", "Micro jack")
    tab.type("Air draw", "250")
    tab.click("Add")
    tab.click("Manage Micro jack")
    tab.click("Change")
    tab.type("Good for (optional)", "Spines")
    tab.type("Air draw", "25")
    tab.click("Save")
    expect tab.texts(css("tbody td"))[..4] == ["Micro jack", "Spines", "25 L/min", "In service"]
  })
}

test "a tool that's out of service loses its bookings, and takes none until it's back"
    with test_tabs {
  play(() => {
    shop = busy_shop()
    tab = shop.owner.open_tab("/workshop")
    tab.click("Manage Blaster")
    tab.click("Take out of service")
    tab.click("Take it out")
    expect booked(shop).size == 3
    expect shop.hassan.send(reserving(shop.blaster, "14:00", "15:00")) fails e
      and e.message == "Blaster is out of service."
    his_book = shop.hassan.open_tab("/")
    expect his_book.has_text(css(".notice"), "14:00–15:00, since the tool is out of service.")
    expect his_book.count(css(".lane.tool")) == 3

    tab.click("Manage Blaster")
    tab.click("Put back in service")
    make_booking(shop.hassan, shop.blaster, "14:00", "15:00")
  })
}

test "a tool that the compressor can't feed is marked" with test_tabs {
  play(() => {
    shop = open_shop()
    set_draw(shop.owner, shop.chisel, 100)
    set_draw(shop.owner, shop.blaster, 101)
    tab = shop.amina.open_tab("/workshop")
    expect tab.texts(css("tbody .status"))[2..] == ["In service", "Needs more than the supply"]
    expect not tab.is_visible("Manage Blaster")
  })
}
