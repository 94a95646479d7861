// Follows "A first rehearsal" in README.md, step by step.
import test_tabs { css, open_tab }
import server/scenarios { wait }
import ./account { join_by_form, sign_in_by_form }
import ./helpers { lines_on }
import ./main { play }

with scenarios, test_tabs

test "a newcomer gets from an empty festival to an erasure, as README.md says" {
  play(() => {
    office = open_tab("/")
    sign_in_by_form(office, "admin", "a-password")
    office.click("Repertoire")
    office.click("Add a song")
    office.type("Title", "Koit")
    office.type("Composer", "Lüdig")
    office.click("Save")
    office.click("Add a printing")
    office.type("Name", "Book")
    office.click("Save")

    office.click("Corrections")
    office.click("Record a correction")
    office.type("Song", "Koit (Lüdig)")
    office.type("Measure", "4")
    office.type("Voice", "Alto")
    office.type("What's wrong", "Pitch")
    office.type("Right reading", "F#4")
    office.type("Book", "F4")
    office.click("Record the correction")

    ann = open_tab("/", browser: "private window")
    join_by_form(ann, "ann")
    ann.click("Add a choir")
    ann.type("Choir's name", "Elva")
    ann.click(css("label", text: "Book"))
    ann.click("See what to pencil in")
    expect lines_on(ann) == ["m.4 Alto Printed F4 Pencil in F♯4"]

    ann.click(css("button", text: "Tick off"))
    expect ann.is_visible("The books have every correction")

    office.click("Revise")
    office.type("Right reading", "G4")
    office.click("Save the revision")
    wait(2s)
    expect lines_on(ann) == ["m.4 Alto Erase F♯4 Pencil in G4"]
    expect ann.has_text(css(".summary"), "Bring erasers")
  })
}
