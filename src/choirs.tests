import server/scenarios
import ./account { joined }
import ./helpers { add_choir, open_festival }
import ./main { play }

with scenarios

test "a conductor has just her own choirs, each with its printing" {
  play(() => {
    (festival, ann, bo) = (open_festival(), joined("ann"), joined("bo"))
    _ = add_choir(ann, "Tartu", festival.first)
    _ = add_choir(bo, "Pärnu", festival.first)
    _ = add_choir(ann, "Elva", festival.second)
    expect ann.send(Server.choirs.mine()).map(choir => "{choir.name}: {choir.printing}")
      == ["Elva: Second printing", "Tartu: First printing"]
  })
}

test "a choir needs a name of its own, and a printing that exists" {
  play(() => {
    (festival, ann) = (open_festival(), joined("ann"))
    _ = add_choir(ann, "Pärnu", festival.first)
    expect add_choir(joined("bo"), "PÄRNU ", festival.first) fails e
      and e.message.contains("already here")
    expect add_choir(ann, "Elva", "nothing") fails e and e.message.contains("listed printings")
  })
}

test "only its conductor chooses a choir's printing, and a stranger can't see or remove it" {
  play(() => {
    (festival, ann, bo) = (open_festival(), joined("ann"), joined("bo"))
    id = add_choir(ann, "Elva", festival.first)
    saved = festival.committee.send(Server.choirs.settings(id)).choir
    change = Edit.of(saved.details, ChoirDetails { name: "Elva", printing_id: festival.second })

    for other in [copy bo, copy festival.committee] {
      expect other.send(Server.choirs.update(id, change)) fails e and e.kind is :forbidden
    }

    expect bo.send(Server.choirs.settings(id)) fails e and e.kind is :forbidden
    expect bo.send(Server.choirs.remove(Seen.of(saved))) fails e and e.kind is :forbidden
    expect ann.send(Server.choirs.update(id, change)).printing_id == festival.second
  })
}

test "a printing can't be removed until no choir has it" {
  play(() => {
    (festival, ann) = (open_festival(), joined("ann"))
    id = add_choir(ann, "Elva", festival.first)
    removing = Server.printings.remove(Seen.of(ann.send(Server.printings.list())[0]))
    expect festival.committee.send(removing) fails e and e.message.contains("in use")

    remover = each(copy ann, copy festival.committee)
    remover.send(Server.choirs.remove(Seen.of(ann.send(Server.choirs.settings(id)).choir)))
    expect ann.send(Server.choirs.mine()).is_empty()
    festival.committee.send(removing)
  })
}
