import calls { Seen }
import tasks
import test_tabs { css }
import server/scenarios { anonymous, wait }
import ./account { joined }
import ./helpers {
  Rehearsal, add_choir, add_song, book_and_leaflet, forty_songs, one_change, open_one_song,
  open_three_songs,
}
import ./main { play }
import ./songs { SongDetails }
import ./choirs

with scenarios

// For Koit, Põhjamaa and Tuljak.
fn choices(elva: Rehearsal) -> List<Selection> {
  elva.conductor.send(Server.programmes.of_choir(elva.id)).entries.map(entry => copy entry.choice)
}

fn sung_from(elva: Rehearsal) -> List<Text> {
  elva.conductor.send(Server.programmes.of_choir(elva.id)).entries
    .map(entry => entry.sung_from else "")
}

test "every song starts by following the main printing, and other choices outlast a change of it" {
  play(() => {
    elva = open_three_songs()
    festival = elva.festival
    festival.take_out(festival.first, [festival.pohjamaa()])
    expect choices(elva) == [:follow_main, :follow_main, :follow_main]
    expect sung_from(elva) == [festival.first, "", festival.first]

    elva.choose(festival.koit(), :not_sung)
    elva.choose(festival.tuljak(), :named(festival.first))
    elva.choose_printing(festival.second)
    expect choices(elva) == [:not_sung, :follow_main, :named(festival.first)]
    expect sung_from(elva) == ["", festival.second, festival.first]
  })
}

test "a printing is only named for a song that it holds, or else nothing is saved" {
  play(() => {
    elva = open_three_songs()
    (festival, koit, pohjamaa) = (elva.festival, elva.festival.koit(), elva.festival.pohjamaa())
    festival.take_out(festival.first, [pohjamaa])
    var changes = one_change(koit, :follow_main, :not_sung)
    changes[pohjamaa] = Change { seen: :follow_main, chosen: :named(festival.first) }
    expect elva.conductor.send(Server.programmes.choose(elva.id, changes)) fails e
      and e.message == "Book doesn't hold Põhjamaa (Vinter)."
    expect elva.choose(koit, :named("made up")) fails e and e.kind is :not_found
    expect elva.choose("made up", :not_sung) fails e and e.kind is :not_found
    expect choices(elva) == [:follow_main, :follow_main, :follow_main]
  })
}

test "a named printing keeps that song, and can't be removed" {
  play(() => {
    elva = open_three_songs()
    (festival, koit, tuljak) = (elva.festival, elva.festival.koit(), elva.festival.tuljak())
    kai = festival.committee
    elva.choose(tuljak, :named(festival.second))
    elva.choose(koit, :not_sung)
    expect festival.take_out(festival.second, [tuljak]) fails e
      and e.message.starts_with("Tuljak (Härma) has to stay in Leaflet, since a choir has named")
    festival.take_out(festival.second, [koit])
    expect kai.send(Server.printings.remove(Seen.of(kai.send(Server.printings.list())[1]))) fails e
      and e.message.contains("in use")

    elva.choose(tuljak, each(:follow_main, :not_sung))
    festival.take_out(festival.second, [tuljak])
    kai.send(Server.printings.remove(Seen.of(kai.send(Server.printings.list())[1])))
  })
}

test "a choice doesn't stop its song or its choir from being removed" {
  play(() => {
    elva = open_three_songs()
    (festival, tuljak) = (elva.festival, elva.festival.tuljak())
    kai = festival.committee
    id = kai.send(Server.songs.add(SongDetails { title: "Aeg", composer: "Saar" }, [
      festival.second,
    ]))
    elva.choose(id, each(:not_sung, :named(festival.first)))
    elva.choose(tuljak, :named(festival.second))
    kai.send(Server.songs.remove(Seen.of(kai.send(Server.songs.list())[0])))
    expect choices(elva) == [:follow_main, :follow_main, :named(festival.second)]

    kai.send(Server.choirs.remove(Seen.of(kai.send(Server.choirs.settings(elva.id)).choir)))
    festival.take_out(festival.second, [tuljak])
  })
}

test "the committee sees a programme but can't change it, and another conductor can do neither" {
  play(() => {
    elva = open_three_songs()
    festival = elva.festival
    (kai, bo, reading) = (festival.committee, joined("bo"), Server.programmes.of_choir(elva.id))
    parnu = Rehearsal { ..elva, id: add_choir(bo, "Pärnu", festival.first), conductor: bo }
    elva.choose(festival.koit(), :not_sung)
    expect kai.send(reading).entries[0].choice is :not_sung and not kai.send(reading).may_choose
    expect bo.send(reading) fails e and e.kind is :forbidden
    expect anonymous().send(reading) fails e and e.kind is :signed_out
    expect choices(parnu)[0] is :follow_main

    dropping =
      Server.programmes.choose(elva.id, one_change(festival.tuljak(), :follow_main, :not_sung))
    for other in [copy kai, copy bo] {
      expect other.send(dropping) fails e and e.kind is :forbidden
    }
  })
}

test "of changes that are sent at once, each song keeps one, and whoever lost is told" {
  play(() => {
    simulate(only: [], () => {
      elva = open_three_songs()
      (festival, koit) = (elva.festival, elva.festival.koit())
      bo = elva.second_conductor().conductor
      replies = tasks.map_index(3, i => match i {
        0 => elva.conductor.post_call(
          Server.programmes.choose(elva.id, one_change(koit, :follow_main, :not_sung))
        )
        1 => bo.post_call(
          Server.programmes.choose(elva.id, one_change(koit, :follow_main, :named(festival.second)))
        )
        else => bo.post_call(
          Server.programmes.choose(
            elva.id,
            one_change(festival.pohjamaa(), :follow_main, :not_sung),
          )
        )
      })

      are_told = replies.map(reply => reply.contains("Someone else has just chosen"))
      expect are_told[0] != are_told[1] and not are_told[2]
      expect choices(elva)
        == [if are_told[1] { :not_sung } else { :named(festival.second) }, :not_sung, :follow_main]
    })
  })
}

test "two who make the same choice aren't refused" {
  play(() => {
    elva = open_three_songs()
    dropping =
      Server.programmes.choose(elva.id, one_change(elva.festival.koit(), :follow_main, :not_sung))
    for conductor in [elva.second_conductor().conductor, copy elva.conductor] {
      conductor.send(dropping)
    }

    expect choices(elva)[0] is :not_sung
  })
}

// ## Through the page

const koit_field = "Koit (Lüdig)"
const save = "Save the programme"

test "a conductor sets the whole programme in one save, from the printings that hold each song"
    with test_tabs {
  play(() => {
    elva = open_three_songs()
    festival = elva.festival
    festival.take_out(festival.first, [festival.pohjamaa()])
    tab = elva.open_sheet()
    tab.click("See the programme")
    expect tab.texts(css(".unsung option")) == ["Not in main printing", "Leaflet", "Don't sing it"]
    expect tab.is_visible("2 of 3 songs")

    tab.type("Põhjamaa (Vinter)", "Leaflet")
    expect tab.is_visible("3 of 3 songs")
    tab.type(koit_field, "Don't sing it")
    tab.type("Tuljak (Härma)", "Book")
    expect tab.is_visible("2 of 3 songs") and choices(elva)[0] is :follow_main
    tab.click(save)
    expect choices(elva) == [:not_sung, :named(festival.second), :named(festival.first)]
    expect tab.texts(css(".song h2")) == ["Põhjamaa Vinter Leaflet", "Tuljak Härma Book"]

    tab.click("Programme")
    expect tab.texts(css("option:checked")) == ["Don't sing it", "Leaflet", "Book"]
    tab.type(koit_field, "Main printing")
    tab.click(save)
    expect choices(elva) == [:follow_main, :named(festival.second), :named(festival.first)]
  })
}

test "two conductors who change different songs both keep their changes, with one press each"
    with test_tabs {
  play(() => {
    elva = open_three_songs()
    path = "/choirs/{elva.id}/programme"
    (ann, bo) = (elva.conductor.open_tab(path), elva.second_conductor().conductor.open_tab(path))
    bo.type("Põhjamaa (Vinter)", "Don't sing it")
    ann.type(koit_field, "Don't sing it")
    ann.click(save)
    wait(each(0s, 3s))
    bo.click(save)
    expect choices(elva) == [:not_sung, :not_sung, :follow_main]
  })
}

test "the later of two who change one song is told, whenever she chose, and overwrites nothing"
    with test_tabs {
  play(() => {
    elva = open_three_songs()
    festival = elva.festival
    bo = elva.second_conductor().conductor.open_tab("/choirs/{elva.id}/programme")
    bo.type("Põhjamaa (Vinter)", "Don't sing it")
    bo.type("Tuljak (Härma)", "Don't sing it")
    chooses_first = each(true, false)
    if chooses_first { bo.type(koit_field, "Leaflet") }
    elva.choose(festival.koit(), :not_sung)
    elva.choose(festival.tuljak(), :named(festival.second))
    wait(each(0s, 3s))
    if not chooses_first { bo.type(koit_field, "Leaflet") }
    bo.click(save)
    expect bo.texts(css(".form-error")) == [
      "Someone else has just chosen not to sing Koit (Lüdig). "
        + "Someone else has just chosen Leaflet for Tuljak (Härma). "
        + "Nothing was saved. Look over the programme, and save it again.",
    ]
    expect choices(elva) == [:not_sung, :follow_main, :named(festival.second)]
    expect bo.texts(css("option:checked")) == ["Don't sing it", "Don't sing it", "Leaflet"]

    // Pressing again saves her other change. Koit only changes if she chooses it again.
    insists = each(false, true)
    if insists { bo.type(koit_field, "Leaflet") }
    bo.click(save)
    expect choices(elva) == [
      if insists { :named(festival.second) } else { :not_sung },
      :not_sung,
      :named(festival.second),
    ]
  })
}

test "a colleague's choice for a song that's new to the screen is named, and isn't replaced"
    with test_tabs {
  play(() => {
    elva = open_one_song()
    (festival, bo) = (elva.festival, elva.second_conductor())
    tab = elva.conductor.open_tab("/choirs/{elva.id}/programme")
    kungla = add_song(festival.committee, "Kungla", "Hermann")
    _ = add_song(festival.committee, "Tuljak", "Härma")
    bo.choose(kungla, :named(festival.second))
    wait(3s)
    for song in ["Kungla (Hermann)", "Tuljak (Härma)"] { tab.type(song, "Don't sing it") }
    if each(false, true) { tab.double_click(save) } else { tab.click(save) }
    wait(2s)
    expect choices(elva) == [:follow_main, :named(festival.second), :follow_main]
    expect tab.has_text(
      css(".form-error"),
      "chosen Leaflet for Kungla (Hermann). Nothing was saved",
    )
    expect tab.texts(css("option:checked")) == ["Main printing", "Leaflet", "Don't sing it"]

    tab.click(save)
    expect choices(elva) == [:follow_main, :named(festival.second), :not_sung]
  })
}

test "after a refusal, she counts as having seen just the choice that it named" with test_tabs {
  play(() => {
    elva = open_one_song()
    (festival, bo) = (elva.festival, elva.second_conductor())
    tab = elva.conductor.open_tab("/choirs/{elva.id}/programme")
    for (name, printing_id) in [("Leaflet", copy festival.second), ("Book", copy festival.first)] {
      bo.choose(festival.koit(), :named(printing_id))
      wait(3s)
      tab.type(koit_field, "Don't sing it")
      tab.click(save)
      expect choices(elva) == [:named(printing_id)]
      expect tab.has_text(css(".form-error"), "chosen {name} for Koit")
    }

    tab.type(koit_field, "Don't sing it")
    tab.click(save)
    expect choices(elva) == [:not_sung]
  })
}

test "a conductor is told if the printing that she picked has just lost that song" with test_tabs {
  play(() => {
    elva = open_three_songs()
    festival = elva.festival
    tab = elva.conductor.open_tab("/choirs/{elva.id}/programme")
    tab.type(koit_field, "Leaflet")
    festival.take_out(festival.second, [festival.koit()])
    wait(3s)
    expect tab.texts(css("option:checked"))[0] == "A printing that no longer holds it"
    tab.click(save)
    expect tab.has_text(css(".form-error"), "Leaflet doesn't hold Koit (Lüdig).")
      and choices(elva)[0] is :follow_main
  })
}

test "one refusal tells her of a colleague's choices for forty songs" with test_tabs {
  set_time_limit(2m)
  play(() => {
    elva = forty_songs()
    (bo, tab) = (elva.second_conductor(), elva.conductor.open_tab("/choirs/{elva.id}/programme"))
    songs = elva.conductor.send(Server.programmes.of_choir(elva.id)).entries.map(it => copy it.song)
    for song in songs { bo.choose(song.id, :named(elva.festival.second)) }
    wait(3s)
    for expected in [Selection.named(elva.festival.second), :not_sung] {
      for song in songs {
        tab.type("{song.details.title} ({song.details.composer})", "Don't sing it")
      }

      tab.click(save)
      expect choices(elva) == List.filled(40, expected)
    }
  })
}

test "a reload doesn't bring her unsaved choice back over a colleague's" with test_tabs {
  play(() => {
    elva = open_one_song()
    (festival, bo) = (elva.festival, elva.second_conductor())
    tab = elva.conductor.open_tab("/choirs/{elva.id}/programme")
    tab.type(koit_field, "Don't sing it")
    bo.choose(festival.koit(), :named(festival.second))
    wait(each(0s, 3s))
    tab.reload()
    tab.click(save)
    expect choices(elva) == [:named(festival.second)]
  })
}

test "a refusal that names no choice doesn't count as telling her of one" with test_tabs {
  play(() => {
    elva = open_three_songs()
    (festival, koit) = (elva.festival, elva.festival.koit())
    tab = elva.conductor.open_tab("/choirs/{elva.id}/programme")
    tab.type(koit_field, "Leaflet")
    festival.take_out(festival.second, [koit])
    tab.click(save)
    elva.second_conductor().choose(koit, :named(festival.first))
    wait(3s)
    tab.type(koit_field, "Don't sing it")
    tab.click(save)
    expect choices(elva)[0] == :named(festival.first)
      and tab.has_text(css(".form-error"), "Book for Koit")
  })
}

test "a conductor is asked before she leaves choices unsaved, and not once she has taken them back"
    with test_tabs {
  play(() => {
    elva = open_three_songs()
    tab = elva.conductor.open_tab("/choirs/{elva.id}/programme")
    tab.type(koit_field, "Don't sing it")
    tab.click("Back to the list")  // A test's tab says no.
    expect tab.is_visible("2 of 3 songs")
    tab.type(koit_field, "Main printing")
    tab.click("Back to the list")
    expect tab.address() == "/choirs/{elva.id}"
  })
}

test "a conductor isn't asked about a choice that went with the festival's only song"
    with test_tabs {
  play(() => {
    elva = book_and_leaflet(song_count: 1).open_elva()
    (kai, tab) = (elva.festival.committee, elva.conductor.open_tab("/choirs/{elva.id}/programme"))
    tab.type(koit_field, "Don't sing it")
    kai.send(Server.songs.remove(Seen.of(kai.send(Server.songs.list())[0])))
    wait(3s)
    _ = add_song(kai, "Kungla", "Hermann")
    wait(3s)
    tab.click("Back to the list")
    expect tab.address() == "/choirs/{elva.id}"
  })
}

test "the committee is shown a programme with nothing to press, and a stranger is turned away"
    with test_tabs {
  play(() => {
    elva = open_three_songs()
    festival = elva.festival
    elva.choose(festival.koit(), :not_sung)
    office = festival.committee.open_tab("/choirs/{elva.id}/programme")
    expect office.texts(css("option:checked"))
      == ["Don't sing it", "Main printing", "Main printing"]
    expect office.is_disabled(koit_field) and office.count(css("main button")) == 0
    expect joined("bo").open_tab("/choirs/{elva.id}/programme").count(css(".programme")) == 0
  })
}
