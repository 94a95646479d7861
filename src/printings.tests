import test_tabs { css }
import server/scenarios
import ./account { joined, signed_in }
import ./main { play }

with scenarios

test "the committee adds, describes and removes printings, whose names differ" with test_tabs {
  play(() => {
    tab = signed_in("admin").open_tab("/repertoire")
    for name in ["Second printing", "First printing", "first PRINTING"] {
      tab.click("Add a printing")
      tab.type("Name", name)
      tab.click("Save")
    }

    expect tab.is_visible("Another printing has that name.")
    tab.click("Cancel")
    expect tab.texts(css(".printings strong")) == ["First printing", "Second printing"]

    tab.click("Edit Second printing")
    tab.type("How to recognize it", "Green cover")
    tab.click("Save")
    tab.click("Remove First printing")
    tab.click("Remove")
    expect tab.texts(css(".printings strong")) == ["Second printing"]
    expect tab.is_visible("Green cover")
  })
}

test "a conductor can't change the printings" {
  play(() => {
    (ann, details) = (joined("ann"), PrintingDetails { name: "First", description: "" })
    printing = Printing { id: signed_in("admin").send(Server.printings.add(details)), details }
    expect ann.send(Server.printings.list()) == [copy printing]
    expect ann.send(Server.printings.add(details)) fails e and e.kind is :forbidden
    expect ann.send(Server.printings.remove(Seen.of(printing))) fails e and e.kind is :forbidden
    expect ann.send(Server.printings.update(printing.id, Edit.of(details, details))) fails e
      and e.kind is :forbidden
  })
}
