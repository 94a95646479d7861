import calls { Seen }
import tasks
import server/scenarios { anonymous }
import ./account { joined }
import ./helpers { Rehearsal, ThreeSongs, add_choir, one_change, open_three_songs }
import ./main { play }
import ./songs { SongDetails }
import ./choirs

with scenarios

// For Koit, Põhjamaa and Tuljak.
fn choices(elva: Rehearsal) -> List<Choice> {
  elva.ann.send(Server.programmes.of_choir(elva.id)).entries.map(entry => copy entry.choice)
}

fn sung_from(elva: Rehearsal) -> List<Text> {
  elva.ann.send(Server.programmes.of_choir(elva.id)).entries.map(entry => entry.sung_from else "")
}

test "every song starts by following the main printing, and other choices outlast a change of it" {
  play(() => {
    ThreeSongs { elva, festival, book, leaflet, koit, tuljak, pohjamaa, .. } = open_three_songs()
    festival.take_out(book, [pohjamaa])
    expect choices(elva) == [:follow_main, :follow_main, :follow_main]
    expect sung_from(elva) == [book, "", book]

    elva.choose(koit, :not_sung)
    elva.choose(tuljak, :named(book))
    elva.choose_printing(leaflet)
    expect choices(elva) == [:not_sung, :follow_main, :named(book)]
    expect sung_from(elva) == ["", leaflet, book]
  })
}

test "a printing is only named for a song that it holds, or else nothing is saved" {
  play(() => {
    ThreeSongs { elva, festival, book, koit, pohjamaa, .. } = open_three_songs()
    festival.take_out(book, [pohjamaa])
    var changes = one_change(koit, :follow_main, :not_sung)
    changes[pohjamaa] = Change { seen: :follow_main, chosen: :named(book) }
    expect elva.ann.send(Server.programmes.choose(elva.id, changes)) fails e
      and e.message == "Book doesn't hold Põhjamaa (Vinter)."
    expect elva.choose(koit, :named("made up")) fails e and e.kind is :not_found
    expect elva.choose("made up", :not_sung) fails e and e.kind is :not_found
    expect choices(elva) == [:follow_main, :follow_main, :follow_main]
  })
}

test "a named printing keeps that song, and can't be removed" {
  play(() => {
    ThreeSongs { elva, festival, leaflet, koit, tuljak, .. } = open_three_songs()
    kai = festival.committee
    elva.choose(tuljak, :named(leaflet))
    elva.choose(koit, :not_sung)
    expect festival.take_out(leaflet, [tuljak]) fails e
      and e.message.starts_with("Tuljak (Härma) has to stay in Leaflet, since a choir has named")
    festival.take_out(leaflet, [koit])
    expect kai.send(Server.printings.remove(Seen.of(kai.send(Server.printings.list())[1]))) fails e
      and e.message.contains("in use")

    elva.choose(tuljak, each(:follow_main, :not_sung))
    festival.take_out(leaflet, [tuljak])
    kai.send(Server.printings.remove(Seen.of(kai.send(Server.printings.list())[1])))
  })
}

test "a choice doesn't stop its song or its choir from being removed" {
  play(() => {
    ThreeSongs { elva, festival, book, leaflet, tuljak, .. } = open_three_songs()
    kai = festival.committee
    id = kai.send(Server.songs.add(SongDetails { title: "Aeg", composer: "Saar" }, [leaflet]))
    elva.choose(id, each(:not_sung, :named(book)))
    elva.choose(tuljak, :named(leaflet))
    kai.send(Server.songs.remove(Seen.of(kai.send(Server.songs.list())[0])))
    expect choices(elva) == [:follow_main, :follow_main, :named(leaflet)]

    kai.send(Server.choirs.remove(Seen.of(kai.send(Server.choirs.settings(elva.id)).choir)))
    festival.take_out(leaflet, [tuljak])
  })
}

test "the committee sees a programme but can't change it, and another conductor can do neither" {
  play(() => {
    ThreeSongs { elva, festival, book, koit, tuljak, .. } = open_three_songs()
    (kai, bo, reading) = (festival.committee, joined("bo"), Server.programmes.of_choir(elva.id))
    parnu = Rehearsal { ..elva, id: add_choir(bo, "Pärnu", book), ann: bo }
    elva.choose(koit, :not_sung)
    expect kai.send(reading).entries[0].choice is :not_sung and not kai.send(reading).may_choose
    expect bo.send(reading) fails e and e.kind is :forbidden
    expect anonymous().send(reading) fails e and e.kind is :signed_out
    expect choices(parnu)[0] is :follow_main

    dropping = Server.programmes.choose(elva.id, one_change(tuljak, :follow_main, :not_sung))
    for other in [copy kai, copy bo] {
      expect other.send(dropping) fails e and e.kind is :forbidden
    }
  })
}

test "of changes that are sent at once, each song keeps one, and whoever lost is told" {
  play(() => {
    simulate(only: [], () => {
      ThreeSongs { elva, leaflet, koit, pohjamaa, .. } = open_three_songs()
      bo = elva.second_conductor().ann
      replies = tasks.map_index(3, i => match i {
        0 => elva.ann.post_call(
          Server.programmes.choose(elva.id, one_change(koit, :follow_main, :not_sung))
        )
        1 => bo.post_call(
          Server.programmes.choose(elva.id, one_change(koit, :follow_main, :named(leaflet)))
        )
        else => bo.post_call(
          Server.programmes.choose(elva.id, one_change(pohjamaa, :follow_main, :not_sung))
        )
      })

      are_told = replies.map(reply => reply.contains("Someone else has just chosen"))
      expect are_told[0] != are_told[1] and not are_told[2]
      expect choices(elva)
        == [if are_told[1] { :not_sung } else { :named(leaflet) }, :not_sung, :follow_main]
    })
  })
}

test "two who make the same choice aren't refused" {
  play(() => {
    ThreeSongs { elva, koit, .. } = open_three_songs()
    dropping = Server.programmes.choose(elva.id, one_change(koit, :follow_main, :not_sung))
    for conductor in [elva.second_conductor().ann, copy elva.ann] { conductor.send(dropping) }
    expect choices(elva)[0] is :not_sung
  })
}
