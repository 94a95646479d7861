import tasks
import test_tabs { css, role }
import server/scenarios { TestClient, becomes_true }
import ./account { joined }
import ./helpers { Rehearsal, add_choir, open_rehearsal }
import ./main { play }
import ./ticks
import ./choirs

with scenarios

// Has them ask to join, and returns their id.
fn ask_to_join(elva: Rehearsal, newcomer: TestClient) -> Text {
  newcomer.send(Server.conductors.ask(elva.id))
  copy team_of(elva).applicants[0].id
}

fn team_of(elva: Rehearsal) -> Team {
  elva.festival.committee.send(Server.conductors.team(elva.id))
}

test "a second conductor can tick from when she's let in until she's removed" {
  play(() => {
    (elva, bo) = (open_rehearsal(), joined("bo"))
    (ticking, bo_id) = (Server.ticks.tick(elva.first_line()), ask_to_join(elva, bo))
    expect bo.send(ticking) fails e and e.kind is :forbidden
    expect bo.send(Server.conductors.team(elva.id)) fails e and e.kind is :forbidden

    each(copy elva.conductor, copy elva.festival.committee)
      .send(Server.conductors.let_in(elva.id, bo_id))
    id = bo.send(ticking) else panic("it's a new mark")
    expect bo.send(Server.conductors.ask(elva.id)) fails e and e.message.contains("already")

    elva.conductor.send(Server.conductors.remove(elva.id, bo_id))
    expect bo.send(Server.ticks.undo(id)) fails e and e.kind is :forbidden
    expect elva.steps().is_empty()
  })
}

test "nobody lets themselves in, not even an admin" {
  play(() => {
    elva = open_rehearsal()
    for newcomer in [joined("bo"), copy elva.festival.committee] {
      letting_in = Server.conductors.let_in(elva.id, ask_to_join(elva, newcomer))
      expect newcomer.send(letting_in) fails e and e.kind is :forbidden
      newcomer.send(Server.conductors.stop_asking(elva.id))
      expect elva.conductor.send(letting_in) fails e
        and e.message == "They're no longer asking to join."
    }
  })
}

test "a stranger can't turn anyone away or remove a conductor" {
  play(() => {
    (elva, mal) = (open_rehearsal(), joined("mal"))
    (bo_id, ann_id) = (ask_to_join(elva, joined("bo")), copy team_of(elva).conductors[0].id)
    expect mal.send(Server.conductors.turn_away(elva.id, bo_id)) fails e and e.kind is :forbidden
    expect mal.send(Server.conductors.let_in(elva.id, bo_id)) fails e and e.kind is :forbidden
    expect mal.send(Server.conductors.remove(elva.id, ann_id)) fails e and e.kind is :forbidden
  })
}

test "if both conductors leave at once, one of them stays" {
  play(() => {
    simulate(only: [], () => {
      (elva, bo) = (open_rehearsal(), joined("bo"))
      elva.conductor.send(Server.conductors.let_in(elva.id, ask_to_join(elva, bo)))
      (clients, both) = ([copy elva.conductor, bo], team_of(elva).conductors)
      replies =
        tasks.map_index(2, i => clients[i].post_call(Server.conductors.remove(elva.id, both[i].id)))
      expect replies.count(reply => reply.contains("A choir needs a conductor")) == 1
      expect team_of(elva).conductors.size == 1
    })
  })
}

test "a request to join goes with its choir" {
  play(() => {
    (elva, bo) = (open_rehearsal(), joined("bo"))
    _ = ask_to_join(elva, bo)
    seen = calls.Seen.of(elva.conductor.send(Server.choirs.settings(elva.id)).choir)
    elva.conductor.send(Server.choirs.remove(seen))
    expect bo.send(Server.conductors.asked()).is_empty()
    expect bo.send(Server.conductors.ask(elva.id)) fails e and e.kind is :not_found
  })
}

// ## Through the page

test "a conductor finds her choir, is let in, and later leaves" with test_tabs {
  play(() => {
    elva = open_rehearsal()
    _ = add_choir(elva.conductor, "Tartu", elva.festival.first)
    (ann, bo) = (elva.conductor.open_tab("/"), joined("bo").open_tab("/choirs/new"))
    bo.type("Find your choir", "elv")
    bo.click(role(:option, "Elva"))
    bo.click("Ask to join")
    expect bo.texts(css(".asked h2")) == ["Elva"]

    expect becomes_true(5s, () => ann.is_visible("1 conductor asks to join"))
    expect ann.count(css(".asked")) == 0 and ann.count(css(".applicants")) == 1
    ann.click("1 conductor asks to join")
    ann.click("Let in bo@example.com")
    expect ann.texts(css(".team strong")) == ["ann", "bo"]
    expect becomes_true(5s, () => bo.is_visible("1 place to mark"))

    bo.visit("/choirs/{elva.id}/settings")
    bo.click("Leave this choir")
    bo.click("Yes")
    expect bo.address() == "/" and bo.count(css(".choirs li")) == 0
  })
}

test "someone who is turned away stops waiting" with test_tabs {
  play(() => {
    (elva, bo) = (open_rehearsal(), joined("bo"))
    _ = ask_to_join(elva, bo)
    ann = elva.conductor.open_tab("/choirs/{elva.id}/settings")
    ann.click("Turn away bo@example.com")
    expect ann.texts(css(".team strong")) == ["ann"] and ann.count(css(".team button")) == 0
    expect bo.send(Server.conductors.asked()).is_empty()
  })
}
