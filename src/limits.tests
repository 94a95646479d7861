// Anyone may join, so no one account may fill the server or the committee's screens.
import calls { Seen }
import test_tabs { css }
import server/scenarios
import ./account { joined }
import ./helpers { add_choir, open_festival, open_rehearsal, place_in }
import ./main { play }
import ./answers
import ./conductors
import ./reports
import ./ticks

with scenarios

test "a conductor can have 50 choirs, but no more" {
  play(() => {
    (festival, ann) = (open_festival(), joined("ann"))
    for number in 1..=50 { _ = add_choir(ann, "Choir {number}", festival.first) }
    expect add_choir(ann, "Elva", festival.first) fails e and e.message.contains("50 choirs")
    _ = add_choir(joined("bo"), "Elva", festival.first)
  })
}

// Otherwise she could hand her choirs to a second account, and start again.
test "requests to join count as choirs, and she gets room again by giving one up" with test_tabs {
  play(() => {
    (festival, bo) = (open_festival(), joined("bo"))
    kai = festival.committee
    ids = List.filled_by(51, number => add_choir(kai, "Choir {number}", festival.first))
    for id in ids[..50] { bo.send(Server.conductors.ask(id)) }
    bo_id = copy kai.send(Server.conductors.team(ids[0])).applicants[0].id
    kai.send(Server.conductors.let_in(ids[0], bo_id))
    expect bo.send(Server.conductors.ask(ids[50])) fails e and e.message.contains("50 choirs")

    tab = bo.open_tab("/choirs/new")
    tab.type("Choir's name", "Elva")
    tab.click("First printing")
    tab.click("See what to pencil in")
    expect tab.has_text(css(".form-error"), "50 choirs")
    bo.send(Server.conductors.stop_asking(ids[1]))
    tab.click("See what to pencil in")
    expect tab.texts(css("h1")) == ["Elva"]
  })
}

test "a conductor can have 500 reports waiting, and sends more once one is answered or taken back" {
  set_time_limit(2m)
  play(() => {
    (festival, ann) = (open_festival(), joined("ann"))
    ids = List.filled_by(500, number => festival.report(ann, measure: number + 1))
    expect festival.report(ann, 501) fails e and e.message.contains("500 reports")
    _ = festival.report(joined("bo"), 501)

    festival.committee.send(Server.answers.decline(ids[0], "No"))
    ann.send(Server.reports.take_back(ids[1]))
    for measure in [501, 502] { _ = festival.report(ann, measure) }
    expect festival.report(ann, 503) fails e and e.message.contains("500 reports")
  })
}

test "a place can be ticked 100 times, and after that only by undoing a tick" {
  set_time_limit(2m)
  play(() => {
    elva = open_rehearsal()
    sharp = elva.first_line()
    elva.festival.revise(elva.sharp(), "G4", first: "F4", second: "")
    ticking = [Server.ticks.tick(elva.first_line()), Server.ticks.tick(sharp)]
    ids = List.filled_by(
      100,
      i => elva.conductor.send(ticking[i % 2]) else panic("it's a new mark"),
    )
    expect elva.tick_first() fails e and e.message.contains("100 times")

    // The song's other place isn't ticked either.
    koit = elva.festival.koit()
    other = elva.festival.record(place_in(koit, 1), "A4", first: "B4", second: "")
    expect elva.tick_song(elva.song_lines(koit)) fails e and e.message.contains("100 times")
    expect elva.measures_left() == [1, 12]
    elva.festival.withdraw(other)

    elva.conductor.send(Server.ticks.undo(ids[99]))
    expect elva.steps().is_empty()
    expect elva.conductor.send(ticking[1]) is not none
  })
}
