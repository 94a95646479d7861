// The words that tell rows apart are whole on every screen, however narrow.
import test_tabs { BrowserTab, css }
import server/scenarios { TestClient }
import ./account { joined_as }
import ./helpers { Rehearsal, open_one_song }
import ./main { play }
import ./conductors

with scenarios, test_tabs

const widths = [360, 390, 768, 1024, 1280]

const addresses: List<Text> = [
  "choir.office@elvakool.example",
  "choir.office@stranger.example",
  "{"m".repeat(40)}@{"w".repeat(21)}.example",
]

test "each address that asks to join is whole, with its own buttons" {
  play(() => {
    elva = open_one_song().elva
    for email in addresses {
      joined_as("Kadri Tamm", email).send(Server.conductors.ask(elva.id))
    }

    tab = elva.ann.open_tab("/choirs/{elva.id}/settings")
    for width in widths {
      tab.resize(width, 800)
      expect not tab.overflows_horizontally(css("html, .team li, .team li *"))
      for email in addresses {
        row = tab.bounding_box(css(".team li", showing: email))
        for verb in ["Let in", "Turn away"] {
          expect row.overlaps(tab.bounding_box("{verb} {email}"))
        }
      }
    }
  })
}
