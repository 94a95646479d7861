import test_tabs { css }
import server/scenarios
import ./account { joined }
import ./helpers { add_choir, open_festival, open_rehearsal, place_in }
import ./main { play }

with scenarios

test "a conductor has just her own choirs, each with its printing" {
  play(() => {
    (festival, ann, bo) = (open_festival(), joined("ann"), joined("bo"))
    _ = add_choir(ann, "Tartu", festival.first)
    _ = add_choir(bo, "Pärnu", festival.first)
    _ = add_choir(ann, "Elva", festival.second)
    expect ann.send(Server.choirs.mine()).map(choir => "{choir.name}: {choir.printing}")
      == ["Elva: Second printing", "Tartu: First printing"]
  })
}

test "a choir needs a name of its own, and a printing that exists" {
  play(() => {
    (festival, ann) = (open_festival(), joined("ann"))
    _ = add_choir(ann, "Pärnu", festival.first)
    expect add_choir(joined("bo"), "PÄRNU ", festival.first) fails e
      and e.message.contains("already here")
    expect add_choir(ann, "Elva", "nothing") fails e and e.message.contains("listed printings")
  })
}

test "only its conductor chooses a choir's printing, and a stranger can't see or remove it" {
  play(() => {
    (festival, ann, bo) = (open_festival(), joined("ann"), joined("bo"))
    id = add_choir(ann, "Elva", festival.first)
    saved = festival.committee.send(Server.choirs.settings(id)).choir
    change = Edit.of(saved.details, ChoirDetails { name: "Elva", printing_id: festival.second })

    for other in [copy bo, copy festival.committee] {
      expect other.send(Server.choirs.update(id, change)) fails e and e.kind is :forbidden
    }

    expect bo.send(Server.choirs.settings(id)) fails e and e.kind is :forbidden
    expect bo.send(Server.choirs.remove(Seen.of(saved))) fails e and e.kind is :forbidden
    expect ann.send(Server.choirs.update(id, change)).printing_id == festival.second
  })
}

test "a printing can't be removed until no choir has it" {
  play(() => {
    (festival, ann) = (open_festival(), joined("ann"))
    id = add_choir(ann, "Elva", festival.first)
    removing = Server.printings.remove(Seen.of(ann.send(Server.printings.list())[0]))
    expect festival.committee.send(removing) fails e and e.message.contains("in use")

    remover = each(copy ann, copy festival.committee)
    remover.send(Server.choirs.remove(Seen.of(ann.send(Server.choirs.settings(id)).choir)))
    expect ann.send(Server.choirs.mine()).is_empty()
    festival.committee.send(removing)
  })
}

// ## Through the page

test "a conductor adds her choir, changes its printing and removes it" with test_tabs {
  play(() => {
    _ = open_festival().record_f_sharp()
    tab = joined("ann").open_tab("/")
    tab.click("Add a choir")
    tab.type("Choir's name", "Elva")
    tab.click("See what to pencil in")
    expect tab.address() == "/choirs/new"
    tab.click("First printing")
    tab.click("See what to pencil in")
    expect tab.texts(css("h1")) == ["Elva"] and tab.is_visible("1 place to mark")

    tab.click("Settings")
    tab.click("Second printing")
    tab.click("Save")
    tab.click("Back to the list")
    expect tab.is_visible("The books have every correction")

    tab.click("Settings")
    tab.click("Remove this choir")
    tab.click("Remove it")
    expect tab.address() == "/" and tab.count(css(".choirs li")) == 0
  })
}

test "the front page counts each choir's own places" with test_tabs {
  play(() => {
    elva = open_rehearsal()
    (festival, tuljak) = (elva.festival, elva.festival.tuljak())
    _ = add_choir(elva.conductor, "Tartu", festival.first)
    _ = festival.record(place_in(tuljak, 1), "A4", first: "G4", second: "")
    for _ in 0..2 { _ = elva.tick_first() }
    festival.revise(elva.sharp(), "G4", first: "F4", second: "")
    _ = festival.record(place_in(tuljak, 2), "A4", first: "G4", second: "")
    _ = festival.record(place_in(tuljak, 3), "A4", first: "A4", second: "G4")

    tab = elva.conductor.open_tab("/")
    expect tab.texts(css(".choirs h2")) == ["Elva", "Tartu"]
    expect tab.texts(css(".summary strong")) == ["2 places to mark", "3 places to mark"]
    expect tab.texts(css(".summary .muted")) == ["1 of 3 done", "0 of 3 done"]
    expect tab.texts(css(".summary p"))
      == ["Bring erasers: the committee has changed its mind at 1 place."]
  })
}
