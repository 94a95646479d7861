import tasks
import test_tabs { css }
import server/scenarios { wait }
import ./account { joined }
import ./helpers { open_festival, place_in }
import ./main { play }

with scenarios

test "readings are saved in one spelling" {
  play(() => {
    festival = open_festival()
    (id, saved) = (festival.record_f_sharp(), festival.wording("F♯4", "F4", "F♯4"))
    typed = festival.wording("g1", " f1", "")
    expect festival.committee.send(Server.rulings.revise(id, Edit.of(saved, typed)))
      == festival.wording("G4", "F4", "")
  })
}

test "a reading that's too long once it's spelled out is refused" {
  play(() => {
    festival = open_festival()
    expect festival.record(place_in(festival.koit(), 1), "b1 ".repeat(40), "", "") fails e
      and e.message.contains("too long")
  })
}

test "of three who record the same place at once, one succeeds" {
  play(() => {
    simulate(only: [], () => {
      festival = open_festival()
      (place, wording) = (place_in(festival.koit(), 12), festival.wording("G4", "F4", ""))
      recording = Server.rulings.record(NewCorrection { place, wording })
      replies = tasks.map_index(3, _ => festival.committee.post_call(recording))
      expect replies.count(reply => reply.status() == 200) == 1
      expect replies.count(reply => reply.contains("already has a correction")) == 2
    })
  })
}

test "a correction isn't revised or withdrawn from a screen that's behind" {
  play(() => {
    festival = open_festival()
    (kai, id) = (festival.committee, festival.record_f_sharp())
    saved = festival.wording("F♯4", "F4", "F♯4")
    _ = kai.send(Server.rulings.revise(id, Edit.of(saved, Wording { ..saved, reading: "G4" })))

    late = Server.rulings.revise(id, Edit.of(saved, Wording { ..saved, reading: "A4" }))
    expect kai.send(late) fails e and e.code == "changed_elsewhere"
    seen = Seen.of(Version { correction_id: id, number: 1 })
    expect kai.send(Server.rulings.set_withdrawn(seen, true)) fails e
      and e.code == "changed_elsewhere"
  })
}

test "a withdrawn correction isn't brought back by a late save" {
  play(() => {
    festival = open_festival()
    (kai, id) = (festival.committee, festival.record_f_sharp())
    kai.send(Server.rulings.set_withdrawn(Seen.of(Version { correction_id: id, number: 1 }), true))
    saved = festival.wording("F♯4", "F4", "F♯4")
    expect kai.send(Server.rulings.revise(id, Edit.of(saved, saved))) fails e
      and e.message.contains("has been withdrawn")
  })
}

test "a conductor can't record, revise or withdraw a correction" {
  play(() => {
    (festival, ann) = (open_festival(), joined("ann"))
    (id, wording) = (festival.record_f_sharp(), festival.wording("F♯4", "F4", "F♯4"))
    new = NewCorrection { place: place_in(festival.koit(), 3), wording }
    seen = Seen.of(Version { correction_id: id, number: 1 })
    expect ann.send(Server.rulings.record(new)) fails e and e.kind is :forbidden
    expect ann.send(Server.rulings.set_withdrawn(seen, true)) fails e and e.kind is :forbidden
    expect ann.send(Server.rulings.revise(id, Edit.of(wording, wording))) fails e
      and e.kind is :forbidden
  })
}

test "a song that has a correction can't be removed, and one that's gone can't get one" {
  play(() => {
    festival = open_festival()
    (kai, _) = (festival.committee, festival.record_f_sharp())
    [koit, tuljak] = kai.send(Server.songs.list()) else panic("there are two songs")
    expect kai.send(Server.songs.remove(Seen.of(koit))) fails e
      and e.message.contains("has corrections")

    kai.send(Server.songs.remove(Seen.of(tuljak)))
    expect festival.record(place_in(tuljak.id, 1), "G4", "", "") fails e and e.kind is :not_found
  })
}

// ## Through the page

test "the committee records a correction, revises it, withdraws it and reinstates it"
    with test_tabs {
  play(() => {
    tab = open_festival().committee.open_tab("/corrections")
    tab.click("Record a correction")
    tab.type("Song", "Koit (Mihkel Lüdig)")
    tab.type("Measure", "0")
    tab.type("Voice", "Alto II")
    tab.type("What's wrong", "Pitch")
    tab.type("Right reading", "fis1")
    tab.type("First printing", "F4")
    expect tab.texts(css("form .badge")) == ["Needs pencil", "Not checked"]
    tab.click("Second printing is right")
    expect tab.texts(css("form .badge")) == ["Needs pencil", "Right as printed"]
    tab.click("Record the correction")
    expect tab.is_visible("Enter the measure's number.")
    tab.type("Measure", "12")
    tab.click("Record the correction")
    expect tab.texts(css("h1")) == ["Koit, m. 12, Alto II"]
    expect tab.texts(css(".reading")) == ["F♯4", "F4", "F♯4"]

    tab.click("Revise")
    tab.type("Right reading", "F4")
    tab.click("Save the revision")
    expect tab.texts(css(".printed .badge")) == ["Right as printed", "Needs pencil"]

    tab.click("Withdraw")
    tab.click("Withdraw it")
    expect tab.texts(css(".printed .badge")) == []
    tab.click("Reinstate")
    expect tab.texts(css(".history p"))[..2] == ["Reinstated it.", "Withdrew it."]
  })
}

test "two who revise different parts of a correction both keep their change" with test_tabs {
  play(() => {
    festival = open_festival()
    id = festival.record_f_sharp()
    tab = festival.committee.open_tab("/corrections/{id}")
    tab.click("Revise")
    tab.type("Right reading", "G4")
    festival.revise(id, "F#4", first: "E4", second: "F#4")
    wait(2s)

    // The first press is stopped, to show the other person's change.
    tab.click("Save the revision")
    tab.click("Save the revision")
    expect tab.texts(css(".reading")) == ["G4", "E4", "F♯4"]
  })
}

test "a conductor isn't offered the committee's buttons" with test_tabs {
  play(() => {
    tab = joined("ann").open_tab("/corrections/{open_festival().record_f_sharp()}")
    expect tab.count(css("main button")) == 0
    tab.visit("/corrections/new")
    expect tab.is_visible("Only the repertoire committee records corrections.")
  })
}
