// A pitch is saved only if its spelling settles which note is meant.
import server/scenarios
import ./helpers { open_rehearsal, place_in }
import ./main { play }

with scenarios

test "a pitch that doesn't say which note is meant never reaches a choir's list" {
  (right, printed, named) = each(
    ("B", "Bb", "B"),
    ("F#", "F", "F#"),
    ("f#2", "f2", "f#2"),
    ("a2 h2 c3", "a2 h2 h2", "c3"),
    ("Fis1", "fis1", "Fis1"),
  )

  play(() => {
    elva = open_rehearsal()
    _ = elva.tick_first()
    place = place_in(elva.festival.koit, 1)
    expect elva.festival.record(place, right, first: printed, second: "") fails e
      and e.message.contains("“{named}”")
    expect elva.steps().is_empty()
  })
}
