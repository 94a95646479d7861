// Anyone may join, so no one account may fill the server or the committee's screens.
import server/scenarios
import ./account { joined }
import ./helpers { add_choir, open_festival }
import ./main { play }

with scenarios

test "a conductor can have 50 choirs, but no more" {
  play(() => {
    (festival, ann) = (open_festival(), joined("ann"))
    for number in 1..=50 { _ = add_choir(ann, "Choir {number}", festival.first) }
    expect add_choir(ann, "Elva", festival.first) fails e and e.message.contains("50 choirs")
    _ = add_choir(joined("bo"), "Elva", festival.first)
  })
}
