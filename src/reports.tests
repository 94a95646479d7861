import calls { Seen }
import tasks
import test_tabs { css }
import server/scenarios
import ./account { joined }
import ./helpers { column, open_festival, open_rehearsal, place_in }
import ./main { play }
import ./rulings { NewCorrection }
import ./answers
import ./corrections

with scenarios

test "a report is seen by its sender and the committee, and by nobody else" {
  play(() => {
    (festival, ann, bo) = (open_festival(), joined("ann"), joined("bo"))
    id = festival.report(ann, measure: 12)
    _ = festival.report(bo, measure: 5)
    expect ann.send(Server.reports.list()).map(it => it.measure) == [12]
    expect festival.committee.send(Server.reports.list()).map(it => it.measure) == [5, 12]
    expect ann.send(Server.reports.one(id)).mistake.should_be == "F♯4"
    expect bo.send(Server.reports.one(id)) fails e and e.kind is :not_found
    expect bo.send(Server.reports.take_back(id)) fails e and e.kind is :not_found
  })
}

test "only its sender takes a report back, and only until it's answered" {
  play(() => {
    (festival, ann) = (open_festival(), joined("ann"))
    (kai, first, second) = (festival.committee, festival.report(ann, 1), festival.report(ann, 2))
    expect kai.send(Server.reports.take_back(first)) fails e and e.kind is :forbidden
    ann.send(Server.reports.take_back(first))
    expect kai.send(Server.answers.decline(first, "No")) fails e and e.kind is :not_found

    kai.send(Server.answers.decline(second, "It's in the manuscript."))
    expect ann.send(Server.reports.take_back(second)) fails e and e.message.contains("answered")
    expect kai.send(Server.answers.waiting_count()) == 0
  })
}

test "a conductor can't answer a report, even her own" {
  play(() => {
    (festival, ann) = (open_festival(), joined("ann"))
    (id, sharp) = (festival.report(ann, 1), festival.record_f_sharp())
    new = NewCorrection {
      place: place_in(festival.koit(), 1),
      wording: festival.wording("G4", "", ""),
    }

    expect ann.send(Server.answers.accept(id, new)) fails e and e.kind is :forbidden
    expect ann.send(Server.answers.refer(id, sharp)) fails e and e.kind is :forbidden
    expect ann.send(Server.answers.decline(id, "No")) fails e and e.kind is :forbidden
  })
}

test "if a report is accepted and declined at once, one answer stands and nothing else is saved" {
  play(() => {
    simulate(only: [], () => {
      (festival, ann) = (open_festival(), joined("ann"))
      (kai, id) = (festival.committee, festival.report(ann, 12))
      (place, wording) = (place_in(festival.koit(), 12), festival.wording("F#4", "F4", ""))
      replies = tasks.map_index(2, i => match i {
        0 => kai.post_call(Server.answers.accept(id, NewCorrection { place, wording }))
        else => kai.post_call(Server.answers.decline(id, "No"))
      })

      expect replies.count(reply => reply.contains("Admin has already answered")) == 1
      is_accepted = ann.send(Server.reports.one(id)).outcome is :accepted
      expect is_accepted == (replies[0].status() == 200)
      expect is_accepted == (ann.send(Server.corrections.list()).size == 1)
    })
  })
}

test "a report keeps its song and printing, and isn't referred to a correction that's no help" {
  play(() => {
    festival = open_festival()
    (kai, id) = (festival.committee, festival.report(joined("ann"), 12))
    removing_song = Server.songs.remove(Seen.of(kai.send(Server.songs.list())[0]))
    expect kai.send(removing_song) fails e and e.message.contains("has to stay")
    removing = Server.printings.remove(Seen.of(kai.send(Server.printings.list())[0]))
    expect kai.send(removing) fails e and e.message.contains("has to stay")

    sharp = festival.record(place_in(festival.koit(), 12), "F#4", first: "", second: "F4")
    expect kai.send(Server.answers.refer(id, sharp)) fails e
      and e.message.contains("Revise it first")
    festival.withdraw(sharp)
    expect kai.send(Server.answers.refer(id, sharp)) fails e and e.message.contains("withdrawn")
  })
}

// ## Through the page

test "a conductor reports a mistake from her list, and takes it back" with test_tabs {
  play(() => {
    elva = open_rehearsal()
    tab = elva.open_sheet()
    tab.click("Report a mistake")
    tab.type("Song", "Koit (Mihkel Lüdig)")
    tab.type("Measure", "12")
    expect tab.texts(css(".known a")) == ["Alto · Pitch · F♯4"]
    tab.type("Measure", "13")
    expect tab.count(css(".known")) == 0

    tab.type("Voice", "Tenor")
    tab.type("What's wrong", "Pitch")
    tab.type("What it says", "a1")
    tab.type("What it should say, if you know", "A4")
    tab.click("Send to the committee")
    expect tab.is_visible("That's what the printing says already.")
    tab.type("What it should say, if you know", "as1")
    tab.click("Send to the committee")
    expect tab.texts(css("h1")) == ["Koit, m. 13, Tenor"] and tab.is_visible("First printing says")
    expect tab.texts(css(".reading")) == ["A4", "A♭4"]

    tab.click("Take back")
    tab.click("Take it back")
    expect tab.is_visible("There are no reports yet.")
  })
}

test "waiting reports are listed first, and a conductor reads why hers was declined"
    with test_tabs {
  play(() => {
    (festival, ann) = (open_festival(), joined("ann"))
    ids = [1, 2, 3, 4].map(measure => festival.report(ann, measure))
    festival.committee.send(Server.answers.decline(ids[3], "It's so in the manuscript."))
    sharp = festival.record(place_in(festival.koit(), 2), "F#4", first: "F4", second: "")
    festival.committee.send(Server.answers.refer(ids[1], sharp))

    tab = ann.open_tab("/reports")
    expect column(tab, 2) == ["3", "1", "4", "2"]
    expect tab.texts(css("tbody .badge")) == ["Waiting", "Waiting", "Declined", "Accepted"]
    tab.visit("/reports/{ids[3]}")
    expect tab.is_visible("It's so in the manuscript.") and tab.count(css("main button")) == 0
  })
}
