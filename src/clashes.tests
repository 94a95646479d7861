// Neighbours in force need different details.
import calls { Edit }
import tasks
import test_tabs { css }
import server/scenarios
import ../share/places { Place, Voice }
import ./account { joined }
import ./helpers { Festival, open_festival, place_in }
import ./main { play }
import ./older_release { OlderCorrection, open_older_rehearsal }
import ./people { invited }
import ./rulings { NewCorrection, Wording }
import ./answers
import ./checking
import ./corrections
import ./reports

with scenarios

// A pitch in measure 12, where the first printing says F4.
fn record(festival: Festival, voice: Voice, right: Str, detail: Str = "") -> Text {
  festival.record(Place { ..place_in(festival.koit(), 12, voice), detail }, right, "F4", "")
}

// What a refusal says is in the way.
fn named_in(message: Str) -> Str? {
  (_, rest) = message.cut_text("In force for the same singers: ")
  (try rest).cut_text(". ").0
}

fn count_saved(festival: Festival) -> Int {
  festival.committee.send(Server.corrections.list()).size
}

test "a correction is refused if a neighbour in force has its detail, or neither has one" {
  play(() => {
    festival = open_festival()
    alto = record(festival, :alto, "G4")
    for voice in [Voice.all_voices, :alto_2, :alto] {
      expect record(festival, voice, "A4") fails e and named_in(e.message) == "Alto (“G4”)"
    }

    _ = record(festival, :tenor, "A4")
    _ = festival.record(place_in(festival.koit(), 12, :all_voices, :words), "koit", "kolt", "")
    _ = record(festival, :alto_2, "A4", detail: "beat 3")
    expect record(festival, :all_voices, "A4", detail: "Beat3") fails e
      and named_in(e.message) == "Alto II, beat 3 (“A4”)"
    expect record(festival, :all_voices, "A4") fails e
      and named_in(e.message) == "Alto (“G4”) and Tenor (“A4”)"
    expect count_saved(festival) == 4

    festival.withdraw(alto)
    expect record(festival, :alto, "A4") fails e and e.message.contains("Reinstate that one")
  })
}

test "voices that share no singer may have the same detail" {
  play(() => {
    festival = open_festival()
    for voice in [Voice.alto_1, :alto_2, :bass, :baritone] { _ = record(festival, voice, "G4") }
    expect record(festival, :bass_1, "G4") fails e and named_in(e.message) == "Bass (“G4”)"
  })
}

test "of two who record for the same singers at once, one succeeds" {
  play(() => {
    simulate(only: [], () => {
      (festival, (kai, _)) = (open_festival(), invited("kai", :committee))
      wording = festival.wording("G4", "F4", "")
      members = [(copy festival.committee, Voice.alto), (kai, Voice.all_voices)]
      replies = tasks.map(members, ((member, voice)) => {
        place = place_in(festival.koit(), 13, voice)
        member.post_call(Server.rulings.record(NewCorrection { place, wording }))
      })

      expect replies.count(reply => reply.status() == 200) == 1 and count_saved(festival) == 1
      expect replies.count(reply => reply.contains("In force for the same singers")) == 1
    })
  })
}

test "accepting a report and reinstating are refused likewise, and save nothing" {
  play(() => {
    (festival, ann) = (open_festival(), joined("ann"))
    (kai, upper) = (festival.committee, record(festival, :alto_1, "G4"))
    id = festival.report(ann, measure: 12)
    wording = festival.wording("F#4", "F4", "")
    accepting =
      Server.answers.accept(id, NewCorrection { place: place_in(festival.koit(), 12), wording })
    expect kai.send(accepting) fails e and named_in(e.message) == "Alto I (“G4”)"
    expect ann.send(Server.reports.one(id)).outcome is :waiting and count_saved(festival) == 1

    festival.withdraw(upper)
    _ = kai.send(accepting)
    expect ann.send(Server.reports.one(id)).outcome is :accepted

    withdrawn = kai.send(Server.corrections.one(upper))
    expect festival.reinstate(upper) fails e and named_in(e.message) == "Alto (“F♯4”)"
    expect kai.send(Server.corrections.one(upper)) == withdrawn

    // To tell her to reinstate the withdrawn one would only lead to that refusal.
    expect record(festival, :alto_1, "G4") fails e and named_in(e.message) == "Alto (“F♯4”)"
  })
}

test "the page says what's in the way and what can be done, and keeps what was typed"
    with test_tabs {
  play(() => {
    festival = open_festival()
    everyone = record(festival, :all_voices, "A4")
    festival.withdraw(everyone)
    _ = record(festival, :alto, "G4")
    tab = festival.committee.open_tab("/corrections/{everyone}")
    tab.click("Reinstate")
    expect tab.has_text(css("body"), "Alto (“G4”). Withdraw that before you reinstate this one")

    tab.visit(each("/corrections/new", "/reports/{festival.report(joined("ann"), measure: 12)}"))
    if tab.is_visible("Decline") { tab.click("Record a correction") }
    tab.type("Song", "Koit (Mihkel Lüdig)")
    tab.type("Measure", "12")
    tab.type("Voice", "All voices")
    tab.type("What's wrong", "Pitch")
    tab.type("Right reading", "B4")
    tab.type("First printing", "F4")
    tab.click("Record the correction")
    expect tab.has_text(css("form"), "Alto (“G4”). Revise that, withdraw it if")
    expect tab.value("Right reading") == "B4" and count_saved(festival) == 2

    tab.type("Beat or verse", "beat 3")
    tab.click("Record the correction")
    expect count_saved(festival) == 3
  })
}

test "a pair that an older release saved stays in force, until one is withdrawn" with test_tabs {
  pair = [("sharp", Voice.alto), ("everyone", Voice.all_voices)].map(((id, voice)) => {
    OlderCorrection { id, place: place_in("koit", 12, voice), right: "F♯4", first: "F4" }
  })

  older_release.play(pair, () => {
    elva = open_older_rehearsal()
    (festival, kai) = (elva.festival, elva.festival.committee)
    for _ in 0..2 { _ = elva.tick_first() }
    for id in ["sharp", "everyone"] {
      kai.send(Server.checking.found(id, festival.second, "F#4"))
      saved = kai.send(Server.corrections.one(id)).wording
      _ = kai.send(Server.rulings.revise(id, Edit.of(saved, Wording { ..saved, note: "A note" })))
      festival.reinstate(id)  // It's in force, so this changes nothing.
      expect kai.send(Server.corrections.one(id)).history.size == 3
    }

    expect elva.steps().is_empty()

    festival.withdraw("sharp")
    expect elva.open_sheet().texts(css(".keep li"))
      == ["All voices: the pencilled F♯4 must still be there afterwards."]
    expect festival.reinstate("sharp") fails e and named_in(e.message) == "All voices (“F♯4”)"
    festival.withdraw("everyone")
    festival.reinstate("sharp")
    expect elva.steps() == ["erase F♯4"]
  })
}
