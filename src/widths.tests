// The words that tell rows apart are whole on every screen, however narrow.
import test_tabs { BrowserTab, css }
import server/scenarios { TestClient }
import ../share/places { Place }
import ./account { joined_as, signed_in }
import ./helpers { Festival, Rehearsal, add_choir, add_song, open_one_song, place_in }
import ./main { play }
import ./printings { PrintingDetails }
import ./reports { Mistake }
import ./conductors

with scenarios, test_tabs

// The nav moves to the top above 768 pixels, where it has least room.
const widths = [360, 390, 768, 769, 1024, 1280]

const addresses: List<Text> = [
  "choir.office@elvakool.example",
  "choir.office@stranger.example",
  "{"m".repeat(40)}@{"w".repeat(21)}.example",
]

test "each address that asks to join is whole, with its own buttons" {
  play(() => {
    elva = open_one_song()
    _ = elva.second_conductor()
    for email in addresses {
      joined_as("Kadri Tamm", email).send(Server.conductors.ask(elva.id))
    }

    tab = elva.conductor.open_tab("/choirs/{elva.id}/settings")
    for width in widths {
      tab.resize(width, 800)
      expect not tab.overflows_horizontally(css("html, .team li, .team li *"))
      for email in addresses {
        row = tab.bounding_box(css(".team li", showing: email))
        for verb in ["Let in", "Turn away"] {
          expect row.overlaps(tab.bounding_box("{verb} {email}"))
        }
      }
    }
  })
}

// ## Every screen that has rows

// `filler` is repeated to make each text as long as it may be.
fn longest(filler: Str, size: Int, ending: Str) -> Text {
  filler.repeat(size).first_bytes(size - ending.size) + ending
}

// A screen, who opens it, and what they press there to bring out its rows.
data Visit { client: TestClient, path: Text, presses: List<Text> = [] }

// Every list has rows, and they differ only at the very end of their texts.
fn wordy_screens(filler: Str) -> List<Visit> {
  name = longest(filler, 99, "")
  committee = signed_in("admin")
  (one, other) = (name + "1", name + "2")
  ann = joined_as(name, longest("m", 50, "1@example.com"))
  bo = joined_as(name, longest("m", 50, "2@example.com"))
  (song_id, _) = (add_song(committee, one, one), add_song(committee, other, other))
  first = committee.send(Server.printings.add(PrintingDetails { name: one, description: one }))
  second = committee.send(Server.printings.add(PrintingDetails { name: other, description: other }))
  festival = Festival { committee, first, second }
  (printed, right, revised) =
    (longest(filler, 120, "1"), longest(filler, 120, "2"), longest(filler, 120, "3"))
  places = ["1", "2", "3"].map(end => Place {
    ..place_in(song_id, 9999, :soprano_2, :dynamics),
    detail: longest(filler, 40, end),
  })

  ids = places.map(place => festival.record(place, right, printed, ""))
  elva = Rehearsal { festival, conductor: ann, id: add_choir(ann, one, first) }
  _ = elva.tick_first()
  for id in ids[..2] { festival.revise(id, revised, printed, "") }
  bo.send(Server.conductors.ask(elva.id))
  _ = add_choir(bo, other, second)
  mistake = Mistake { place: places[0], printing_id: first, says: printed, should_be: right }
  report = ann.send(Server.reports.send(mistake))

  choir = "/choirs/{elva.id}"
  [
    Visit { client: bo, path: "/" },
    Visit { client: ann, path: "/choirs/new", presses: ["Find your choir"] },
    Visit {
      client: ann,
      path: choir,
      presses: ["Ticked off (1)", "Did you mark from an older list?"],
    },
    Visit { client: ann, path: "{choir}/programme" },
    Visit { client: ann, path: "{choir}/settings" },
    Visit { client: committee, path: "{choir}/settings" },
    Visit { client: committee, path: "/corrections", presses: [css("main button", text: "Song")] },
    Visit { client: committee, path: "/corrections/{ids[0]}" },
    Visit { client: committee, path: "/reports" },
    Visit { client: committee, path: "/reports/{report}" },
    Visit { client: committee, path: "/progress" },
    Visit { client: committee, path: "/repertoire", presses: ["Add a song"] },
    Visit { client: committee, path: "/repertoire/printings/{second}" },
    Visit { client: committee, path: "/people" },
  ]
}

const rows = ":is(main li, main td, main label, [role=option], [role^=menuitem])"

// A select shows its options whole once it's open, and the browser sees to that.
const parts = ":not(select, option, input, svg, svg *, .sr-only)"

// Whether nothing in a row is cut short, and no row with these words goes off the window.
fn shows_rows_whole(tab: BrowserTab, words: Str, width: Int) -> Bool {
  not tab.overflows_horizontally(css("html, {rows}, {rows} {parts}"))
    and tab.bounding_boxes(css(rows, showing: words))
      .all(box => box.x >= 0.0 and box.x + box.width <= F64(width))
}

test "no screen cuts off the words in a row, at any width, with or without spaces to break at" {
  set_time_limit(5m)
  filler = each("verse two ", "w")
  play(() => {
    var cut = List<Text>()
    for visit in wordy_screens(filler) {
      tab = visit.client.open_tab(visit.path)
      tab.resize(widths[0], 800)
      for button in visit.presses { tab.click(button) }
      for width in widths {
        tab.resize(width, 800)
        if not shows_rows_whole(tab, filler.repeat(2).trim(), width) {
          cut.push("{visit.path} at {width}")
        }
      }

      tab.close()
    }

    expect cut == []
  })
}
