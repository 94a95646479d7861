// Text that's pasted from a PDF or a letter brings characters that nobody can see.
import server/scenarios
import ./account { joined }
import ./helpers { add_choir, open_rehearsal, place_in }
import ./main { play }

with scenarios

test "a choir isn't told to pencil in what looks just like the print" {
  play(() => {
    elva = open_rehearsal()
    (festival, koit) = (elva.festival, elva.festival.koit)
    _ = festival.record(place_in(koit, 1, :alto, :words), "kal\u{ad}lis", "kallis", second: "")
    _ = festival.record(place_in(koit, 2), "F♯\u{fe0e}4", first: "fis1", second: "")
    expect elva.steps() == ["write F♯4"]
  })
}

test "a conductor who types a space twice is still told that her choir is already here" {
  play(() => {
    elva = open_rehearsal()
    _ = add_choir(elva.ann, "Tartu Poistekoor", elva.festival.first)
    expect add_choir(joined("bo"), "Tartu  Poistekoor", elva.festival.first) fails e
      and e.message.contains("already here")
  })
}
