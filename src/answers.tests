import test_tabs { css }
import server/scenarios { becomes_true }
import ./account { joined, signed_in }
import ./helpers { open_festival, open_rehearsal, place_in }
import ./main { play }

with scenarios, test_tabs

test "a report becomes a correction, which reaches the sender's list" {
  play(() => {
    elva = open_rehearsal()
    id = elva.festival.report(elva.ann, measure: 30)
    (ann, office) =
      (elva.ann.open_tab("/reports/{id}"), elva.festival.committee.open_tab("/reports"))
    expect office.texts(css("nav .badge")) == ["1"] and ann.count(css(".answer button")) == 0

    office.click("Koit")
    office.click("Record a correction")
    expect office.value("Measure") == "30" and office.value("Right reading") == "F♯4"
    expect office.value("First printing") == "F4" and office.value("Second printing") == ""
    office.type("Right reading", "G4")
    office.click("Record the correction")
    expect office.count(css("nav .badge")) == 0

    expect becomes_true(5s, () => ann.is_visible("Accepted"))
    expect elva.steps() == ["write F♯4", "write G4"]
  })
}

test "a mistake that's already known is answered with its correction, and isn't recorded twice" {
  play(() => {
    festival = open_festival()
    (sharp, id) = (festival.record_f_sharp(), festival.report(joined("ann"), measure: 12))
    office = festival.committee.open_tab("/reports/{id}")
    office.click("Record a correction")
    office.click("Record the correction")
    expect office.has_text(css("form"), "That place already has a correction.")
    office.click("Cancel")

    office.click("Answer with Alto · Pitch · F♯4")
    office.click("See the correction")
    expect office.address() == "/corrections/{sharp}"
  })
}

test "declining a report takes a reason" {
  play(() => {
    festival = open_festival()
    id = festival.report(joined("ann"), measure: 12)
    expect festival.committee.send(Server.answers.decline(id, " ")) fails e
      and e.message == "Tell the conductor why."

    office = festival.committee.open_tab("/reports/{id}")
    office.click("Decline")
    office.type("Tell the conductor why", "The composer wanted the clash.")
    office.click("Send the answer")
    expect office.is_visible("Declined") and office.is_visible("The composer wanted the clash.")
  })
}

test "the committee's front page says what needs doing" {
  play(() => {
    office = signed_in("admin").open_tab("/")
    expect office.texts(css(".desk strong"))
      == ["List the songs", "List the printings", "Record a correction"]

    festival = open_festival()
    _ = festival.report(joined("ann"), measure: 1)
    _ = festival.record(place_in(festival.koit, 2), "G4", first: "", second: "")
    _ = festival.record(place_in(festival.koit, 3), "G4", first: "F4", second: "")
    office.reload()
    expect office.texts(css(".desk strong"))
      == ["Answer 1 report", "Check 3 places", "Record a correction"]
  })
}
