import tasks
import server/scenarios { anonymous, kill, start, wait }
import ../share/selections { Selection }
import ./account { joined }
import ./helpers { Rehearsal, add_choir, each_tick, open_rehearsal, open_two_songs, place_in }
import ./main { play }
import ./sheets
import ./choirs

with scenarios

test "a tick takes a correction off the list, and undoing it brings it back" {
  play(() => {
    elva = open_rehearsal()
    expect elva.steps() == ["write F♯4"]
    id = elva.tick_first() else panic("it's a new mark")
    expect elva.steps().is_empty()
    for _ in 0..2 { elva.conductor.send(Server.ticks.undo(id)) }
    expect elva.steps() == ["write F♯4"]
  })
}

test "a tick from an old screen records the reading that was shown" {
  play(() => {
    elva = open_rehearsal()
    shown = elva.first_line()
    elva.festival.revise(elva.sharp(), "G4", first: "F4", second: "F#4")
    wait(3h)
    _ = elva.conductor.send(Server.ticks.tick(shown))
    expect elva.steps() == ["erase F♯4, write G4"]
  })
}

test "a tick for a correction that has since been withdrawn leaves a mark to erase" {
  play(() => {
    elva = open_rehearsal()
    shown = elva.first_line()
    elva.festival.withdraw(elva.sharp())
    expect elva.steps().is_empty()
    _ = elva.conductor.send(Server.ticks.tick(shown))
    expect elva.steps() == ["erase F♯4"]
    _ = elva.tick_first()
    expect elva.steps().is_empty()
  })
}

test "an old screen's erasing counts too, if the committee has changed its mind back" {
  play(() => {
    elva = open_rehearsal()
    _ = elva.tick_first()
    elva.festival.revise(elva.sharp(), "F4", first: "F4", second: "F#4")
    erasing = elva.first_line()
    elva.festival.revise(elva.sharp(), "F#4", first: "F4", second: "F#4")
    expect elva.steps().is_empty()
    _ = elva.conductor.send(Server.ticks.tick(erasing))
    expect elva.steps() == ["write F♯4"]
  })
}

test "only the latest tick at a place can be undone, which restores the mark before it" {
  play(() => {
    elva = open_rehearsal()
    first = elva.tick_first() else panic("it's a new mark")
    elva.festival.revise(elva.sharp(), "G4", first: "F4", second: "F#4")
    second = elva.tick_first() else panic("it's a new mark")
    expect elva.conductor.send(Server.ticks.undo(first)) fails e
      and e.message.contains("ticked again")
    elva.conductor.send(Server.ticks.undo(second))
    expect elva.steps() == ["erase F♯4, write G4"]
  })
}

test "marks stay with the books that were shown when the choir changes printing" {
  play(() => {
    elva = open_rehearsal()
    elva.festival.revise(elva.sharp(), "F#4", first: "F4", second: "E4")
    shown = elva.first_line()
    elva.choose_printing(elva.festival.second)
    _ = elva.conductor.send(Server.ticks.tick(shown))
    expect elva.steps() == ["write F♯4"]

    first_printing = Seen.of(elva.conductor.send(Server.printings.list())[0])
    expect elva.festival.committee.send(Server.printings.remove(first_printing)) fails e
      and e.message.contains("in use")
    elva.choose_printing(elva.festival.first)
    expect elva.steps().is_empty()
  })
}

test "nobody but its conductor ticks for a choir or undoes its ticks, not even an admin" {
  play(() => {
    (elva, bo) = (open_rehearsal(), joined("bo"))
    bos_choir = add_choir(bo, "Pärnu", elva.festival.first)
    ticking = Server.ticks.tick(elva.first_line())
    id = elva.tick_first() else panic("it's a new mark")

    for other in [copy bo, copy elva.festival.committee] {
      expect other.send(ticking) fails e
        and e.message == "Only this choir's conductors can do that."
      expect other.send(Server.ticks.undo(id)) fails e and e.kind is :forbidden
    }

    expect anonymous().send(ticking) fails e and e.kind is :signed_out
    expect bo.send(Server.sheets.of_choir(elva.id)) fails e and e.kind is :forbidden
    expect bo.send(Server.sheets.of_choir(bos_choir)).lines.size == 1
  })
}

test "a tick for something that was never shown is refused" {
  play(() => {
    elva = open_rehearsal()
    real = elva.first_line().value
    forged = each(
      Instruction { ..real, revision: 2 },
      Instruction { ..real, correction_id: "made up" },
      Instruction { ..real, books: Books { ..real.books, printing_id: "made up" } },
    )
    expect elva.conductor.send(Server.ticks.tick(Seen.of(forged))) fails e and e.kind is :not_found
  })
}

test "a place that nobody has looked up in the choir's printing can't be ticked" {
  play(() => {
    elva = open_rehearsal()
    real = elva.first_line().value
    id = elva.festival.record(place_in(elva.festival.koit(), 1), "G4", first: "", second: "F4")
    ticking = Server.ticks.tick(Seen.of(Instruction { ..real, correction_id: id }))
    expect elva.conductor.send(ticking) fails e and e.kind is :invalid
    expect elva.sheet().tally.unchecked == 1
  })
}

test "three ticks and a change of mind at once leave one mark, which has to be replaced" {
  play(() => {
    simulate(only: [], () => {
      elva = open_rehearsal()
      ticking = Server.ticks.tick(elva.first_line())
      are_new = tasks.map_index(4, i => {
        if i != 1 { return elva.conductor.send(ticking) is not none }
        elva.festival.revise(elva.sharp(), "G4", first: "F4", second: "F#4")
        false
      })

      expect are_new.count(it => it) == 1
      expect elva.steps() == ["erase F♯4, write G4"]
    })
  })
}

test "a tick is saved once, even if the server crashes or its disk fails" {
  play(() => {
    elva = open_rehearsal()
    (ticking, retrying) =
      (Server.ticks.tick(elva.first_line()), elva.conductor.with_header("idempotency-key", "tick"))
    _ = simulate(() => retrying.post_call(ticking))
    id = retrying.send(ticking) else panic("a repeated call gets the first one's answer")
    kill()
    start([])
    expect elva.steps().is_empty()
    elva.conductor.send(Server.ticks.undo(id))
    expect elva.steps() == ["write F♯4"]
  })
}

test "a choir's ticks go with it, and a late one is told why" {
  play(() => {
    elva = open_rehearsal()
    ticking = Server.ticks.tick(elva.first_line())
    _ = elva.conductor.send(ticking)
    seen = Seen.of(elva.conductor.send(Server.choirs.settings(elva.id)).choir)
    elva.festival.committee.send(Server.choirs.remove(seen))
    expect elva.conductor.send(ticking) fails e and e.message == "That choir has been removed."
  })
}

// ## A whole song

const untouched: List<Int> = [4, 8, 12, 16, 1, 2]

test "a song's press ticks its lines in this choir's books, and nothing else" {
  play(() => {
    elva = open_two_songs()
    (festival, koit) = (elva.festival, elva.festival.koit())
    tartu = Rehearsal { ..elva, id: add_choir(elva.conductor, "Tartu", festival.first) }
    saved = elva.tick_song(elva.song_lines(koit))
    expect saved.ids.keys() == [4, 8, 12, 16].map(measure => elva.at(measure))
    expect elva.sheet().ticked.map(it => copy it.id) == each_tick(saved)
    expect elva.measures_left() == [1, 2] and tartu.measures_left() == untouched
    elva.choose(koit, :named(festival.second))
    expect elva.measures_left() == [4, 8, 1, 2]
  })
}

test "a song's press skips what's ticked already, so sending it twice ticks nothing twice" {
  play(() => {
    elva = open_two_songs()
    shown = elva.song_lines(elva.festival.koit())
    _ = elva.second_conductor().tick_first()
    expect elva.tick_song(shown).ids.size == 3
    expect elva.tick_song(shown).ids.is_empty() and elva.measures_left() == [1, 2]
  })
}

test "a song's press from an old screen records the readings and the books that were shown" {
  play(() => {
    elva = open_two_songs()
    (festival, koit) = (elva.festival, elva.festival.koit())
    shown = elva.song_lines(koit)
    festival.revise(elva.at(4), "G4", first: "F4", second: "F4")
    festival.withdraw(elva.at(8))
    festival.revise(elva.at(24), "B4", first: "A4", second: "B4")
    elva.choose(koit, each(Selection.follow_main, :named(festival.second), :not_sung))
    expect elva.tick_song(shown).ids.size == 4
    elva.choose(koit, :follow_main)
    expect elva.steps()[..3] == ["erase F♯4, write G4", "erase G4", "write B4"]
    expect elva.measures_left() == [4, 8, 24, 1, 2]
  })
}

test "a song's press ticks nothing if its last line is another song's, unchecked or made up" {
  play(() => {
    elva = open_two_songs()
    (id, revision, kind): (Text, Int, calls.CallErrorKind) = each(
      (elva.at(1, "Tuljak"), 1, :not_found),
      (elva.at(24), 1, :invalid),
      (elva.at(16), 2, :not_found),
      ("made up", 1, :not_found),
    )

    var forged = elva.song_lines(elva.festival.koit())
    forged.revisions[id] = revision
    expect elva.tick_song(forged) fails e and e.kind == kind
    expect elva.measures_left() == untouched
  })
}

test "a place that's right as printed gets no tick, even if a song's press names it" {
  play(() => {
    elva = open_two_songs()
    var forged = elva.song_lines(elva.festival.koit())
    forged.revisions[elva.at(20)] = 1
    expect elva.tick_song(forged).ids.size == 4
  })
}

test "neither the committee nor another choir's conductor can tick off a song" {
  play(() => {
    elva = open_two_songs()
    festival = elva.festival
    bo = joined("bo")
    _ = add_choir(bo, "Pärnu", festival.first)
    ticking = Server.ticks.tick_song(Seen.of(elva.song_lines(festival.koit())))
    for other in [copy bo, copy festival.committee] {
      expect other.send(ticking) fails e and e.kind is :forbidden
    }

    expect anonymous().send(ticking) fails e and e.kind is :signed_out
    expect elva.measures_left() == untouched
  })
}

test "two presses on a song and one on its line, all at once, tick each place once" {
  play(() => {
    simulate(only: [], () => {
      elva = open_two_songs()
      (bo, song, line) =
        (elva.second_conductor(), elva.song_lines(elva.festival.koit()), elva.first_line())
      counts = tasks.map_index(3, i => match i {
        0 => elva.tick_song(song).ids.size
        1 => bo.tick_song(song).ids.size
        else => if bo.conductor.send(Server.ticks.tick(line)) is none { 0 } else { 1 }
      })

      expect counts.sum() == 4 and min(counts[0], counts[1]) == 0
      expect elva.measures_left() == [1, 2]
    })
  })
}

test "a song's press is saved whole or not at all, even if the server crashes or its disk fails" {
  play(() => {
    elva = open_two_songs()
    ticking = Server.ticks.tick_song(Seen.of(elva.song_lines(elva.festival.koit())))
    retrying = elva.conductor.with_header("idempotency-key", "song")
    _ = simulate(() => retrying.post_call(ticking))
    kill()
    start([])
    left = elva.measures_left()
    expect left == untouched or left == [1, 2]

    saved = retrying.send(ticking)
    expect saved.ids.size == 4 and elva.measures_left() == [1, 2]
    elva.conductor.send(Server.ticks.undo_song(saved))
    expect elva.measures_left() == untouched
  })
}

test "undoing a song's press leaves earlier ticks, and minds none that's undone already" {
  play(() => {
    elva = open_two_songs()
    festival = elva.festival
    for _ in 0..2 { _ = elva.tick_first() }
    festival.revise(elva.at(8), "A4", first: "E4", second: "E4")
    before = elva.sheet()
    saved = elva.tick_song(elva.song_lines(festival.koit()))
    elva.conductor.send(Server.ticks.undo(each_tick(saved)[1]))
    for _ in 0..2 { elva.conductor.send(Server.ticks.undo_song(saved)) }
    expect elva.sheet() == before
    expect elva.steps()[0] == "erase G4, write A4" and elva.measures_left() == [8, 12, 16, 1, 2]
  })
}

test "none of a song's press is undone if one of its places has been ticked again" {
  play(() => {
    elva = open_two_songs()
    festival = elva.festival
    saved = elva.tick_song(elva.song_lines(festival.koit()))
    festival.revise(elva.at(16), "F2", first: "A2", second: "G2")
    later = elva.second_conductor().tick_first() else panic("it's a new mark")
    expect elva.conductor.send(Server.ticks.undo_song(saved)) fails e
      and e.message.contains("nothing was undone")
    expect elva.measures_left() == [1, 2]
    elva.conductor.send(Server.ticks.undo(later))
    elva.conductor.send(Server.ticks.undo_song(saved))
    expect elva.measures_left() == untouched
  })
}

test "nobody else can undo a song's press, even by naming books of her own" {
  play(() => {
    elva = open_two_songs()
    festival = elva.festival
    bo = joined("bo")
    saved = elva.tick_song(elva.song_lines(festival.koit()))
    books = Books { ..saved.books, choir_id: add_choir(bo, "Pärnu", festival.first) }
    for other in [copy bo, copy festival.committee] {
      expect other.send(Server.ticks.undo_song(saved)) fails e and e.kind is :forbidden
    }

    bo.send(Server.ticks.undo_song(SongTicks { ..saved, books }))
    expect elva.measures_left() == [1, 2]
  })
}
