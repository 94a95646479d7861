import test_tabs { css }
import server/scenarios { becomes_true }
import ../share/places { Place }
import ./account { joined, signed_in }
import ./helpers { add_choir, open_festival, open_rehearsal, place_in }
import ./main { play }
import ./reports
import ./sheets

with scenarios, test_tabs

test "a report becomes a correction, which reaches the sender's list" {
  play(() => {
    elva = open_rehearsal()
    id = elva.festival.report(elva.conductor, measure: 30)
    (ann, office) =
      (elva.conductor.open_tab("/reports/{id}"), elva.festival.committee.open_tab("/reports"))
    expect office.texts(css("nav .badge")) == ["1"] and ann.count(css(".answer button")) == 0

    office.click("Koit")
    office.click("Record a correction")
    expect office.value("Measure") == "30" and office.value("Right reading") == "F♯4"
    expect office.value("First printing") == "F4" and office.value("Second printing") == ""
    office.type("Right reading", "G4")
    office.click("Record the correction")
    expect office.count(css("nav .badge")) == 0

    expect becomes_true(5s, () => ann.is_visible("Accepted"))
    expect elva.steps() == ["write F♯4", "write G4"]
  })
}

test "a mistake that's already known is answered with its correction, and isn't recorded twice" {
  play(() => {
    festival = open_festival()
    (sharp, id) = (festival.record_f_sharp(), festival.report(joined("ann"), measure: 12))
    office = festival.committee.open_tab("/reports/{id}")
    office.click("Record a correction")
    office.click("Record the correction")
    expect office.has_text(css("form"), "That place already has a correction.")
    office.click("Cancel")

    office.click("Answer with Alto · Pitch · F♯4")
    office.click("See the correction")
    expect office.address() == "/corrections/{sharp}"
  })
}

test "a report isn't answered with a correction for another place" {
  play(() => {
    elva = open_rehearsal()
    (festival, kai) = (elva.festival, elva.festival.committee)
    (id, reported) = (festival.report(elva.conductor, measure: 30), place_in(festival.koit(), 30))
    place = each(
      Place { ..reported, song_id: festival.tuljak() },
      Place { ..reported, measure: 31 },
      Place { ..reported, voice: :tenor },
      Place { ..reported, voice: :alto_2 },
      Place { ..reported, aspect: :rhythm },
      place_in(festival.koit(), 5, :bass, :dynamics),
    )

    new = NewCorrection { place, wording: festival.wording("F#4", first: "F4", second: "") }
    expect kai.send(Server.answers.accept(id, new)) fails e
      and e.message.contains("Keep the report's")
    other = kai.send(Server.rulings.record(new))  // so the refused one wasn't saved
    expect kai.send(Server.answers.refer(id, other)) fails e and e.message.contains("another place")
    expect elva.conductor.send(Server.reports.one(id)).outcome is :waiting
  })
}

test "a report isn't answered with a correction that asks nothing of the sender's printing" {
  play(() => {
    elva = open_rehearsal()
    (festival, kai) = (elva.festival, elva.festival.committee)
    (id, place) = (festival.report(elva.conductor, measure: 30), place_in(festival.koit(), 30))
    (first, reason) = each(("", "what the sender's printing has"), ("fis1", "printing is right"))
    new = NewCorrection { place, wording: festival.wording("F#4", first, second: "F4") }
    expect kai.send(Server.answers.accept(id, new)) fails e and e.message.contains(reason)
    other = kai.send(Server.rulings.record(new))
    expect kai.send(Server.answers.refer(id, other)) fails e and e.message.contains(reason)
    expect elva.conductor.send(Server.reports.one(id)).outcome is :waiting
  })
}

test "an answer may be for more voices than the report, or say more exactly where" {
  play(() => {
    (festival, ann) = (open_festival(), joined("ann"))
    (kai, choir_id) = (festival.committee, add_choir(ann, "Elva", festival.first))
    ids = [festival.report(ann, measure: 30), festival.report(ann, measure: 30)]
    reported = place_in(festival.koit(), 30)
    place = each(Place { ..reported, voice: :all_voices }, Place { ..reported, detail: "beat 3" })
    new = NewCorrection { place, wording: festival.wording("G4", first: "E4", second: "") }
    kai.send(Server.answers.refer(ids[1], kai.send(Server.answers.accept(ids[0], new))))
    expect ann.send(Server.reports.list()).map(it => it.outcome) == [:accepted, :accepted]
    expect ann.send(Server.sheets.of_choir(choir_id)).lines.map(it => copy it.place) == [place]
  })
}

test "the page says why an answer wouldn't reach the sender's list, and keeps what was typed" {
  play(() => {
    elva = open_rehearsal()
    _ = elva.festival.record(place_in(elva.festival.koit(), 30, :bass), "A2", "G2", second: "")
    office = elva.festival.committee.open_tab("/reports/{elva.festival.report(elva.conductor, 30)}")
    office.click("Answer with Bass · Pitch · A2")
    expect office.has_text(css("body"), "That correction is for another place")

    office.click("Record a correction")
    office.type("Right reading", "G4")
    office.type("First printing", "")
    office.click("Record the correction")
    expect office.has_text(css("form"), "Say what the sender's printing has there.")
    office.type("First printing", "F4")
    office.click("Record the correction")
    expect elva.steps() == ["write F♯4", "write G4", "write A2"]
  })
}

test "declining a report takes a reason" {
  play(() => {
    festival = open_festival()
    id = festival.report(joined("ann"), measure: 12)
    expect festival.committee.send(Server.answers.decline(id, " ")) fails e
      and e.message == "Tell the conductor why."

    office = festival.committee.open_tab("/reports/{id}")
    office.click("Decline")
    office.type("Tell the conductor why", "The composer wanted the clash.")
    office.click("Send the answer")
    expect office.is_visible("Declined") and office.is_visible("The composer wanted the clash.")
  })
}

test "the committee's front page says what needs doing" {
  play(() => {
    office = signed_in("admin").open_tab("/")
    expect office.texts(css(".desk strong"))
      == ["List the songs", "List the printings", "Record a correction"]

    festival = open_festival()
    _ = festival.report(joined("ann"), measure: 1)
    _ = festival.record(place_in(festival.koit(), 2), "G4", first: "", second: "")
    _ = festival.record(place_in(festival.koit(), 3), "G4", first: "F4", second: "")
    office.reload()
    expect office.texts(css(".desk strong"))
      == ["Answer 1 report", "Check 3 places", "Record a correction"]
  })
}
