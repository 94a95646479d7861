// A store may hold readings such as "F#", which no form accepts. They stay as they were saved.
import calls { Seen }
import test_tabs { css }
import server/scenarios
import ./helpers { place_in }
import ./older_release { OlderCorrection, open_older_rehearsal }
import ./checking

with scenarios, test_tabs

fn play(scene: fn()) {
  unclear = OlderCorrection { id: "sharp", place: place_in("koit", 12), right: "F#", first: "F2" }
  older_release.play([unclear], scene)
}

test "a saved correction with an unclear note is listed and ticked as it is, until it's revised" {
  play(() => {
    elva = open_older_rehearsal()
    (festival, kai) = (elva.festival, elva.festival.committee)
    list = elva.open_sheet()
    expect list.texts(css(".side .reading")) == ["F2", "F#"]
      and list.count(css(".write .staff")) == 0
    list.click("Tick off Koit, m. 12, Alto, pitch")
    kai.send(Server.checking.found("sharp", festival.second, "f1"))
    expect elva.steps().is_empty()

    festival.withdraw("sharp")
    expect elva.steps() == ["erase F#"]
    festival.reinstate("sharp")
    expect elva.steps().is_empty()

    office = kai.open_tab("/corrections/sharp")
    office.click("Revise")
    office.type("First printing", "F4")
    office.click("Save the revision")
    expect office.has_text(css(".field-error"), "“F#” doesn't settle")
    office.type("Right reading", "F#4")
    office.click("Save the revision")
    expect elva.steps() == ["erase F#, write F♯4"]
  })
}

test "a printing is found to have a saved unclear reading by the button, but not by typing it" {
  play(() => {
    elva = open_older_rehearsal()
    elva.choose_printing(elva.festival.second)
    tab = elva.festival.committee.open_tab("/repertoire/printings/{elva.festival.second}")
    place = "Koit, m. 12, Alto, pitch"
    tab.type("What it says at {place}", "F#")
    tab.click("Save {place}")
    expect tab.has_text(css(".field-error"), "“F#” doesn't settle")

    tab.type("What it says at {place}", "")
    tab.click("It says that at {place}")
    expect tab.is_visible("Every correction has been checked in this printing.")
    expect elva.steps().is_empty()
  })
}
