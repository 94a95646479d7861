const place = Place {
  song_id: "koit",
  measure: 12,
  voice: :alto_2,
  aspect: :pitch,
  detail: "beat 3",
}

expect place.label() == "m. 12, Alto II, beat 3"
expect Place { ..place, detail: "" }.label() == "m. 12, Alto II"

test "a place is the same however its detail is typed, and differs by each of its parts" {
  expect Place { ..place, detail: each(" Beat  3", "beat3") }.identity() == place.identity()

  other = each(
    Place { ..place, song_id: "tuljak" },
    Place { ..place, measure: 13 },
    Place { ..place, voice: :alto_1 },
    Place { ..place, aspect: :rhythm },
    Place { ..place, detail: "beat 4" },
  )
  expect other.identity() != place.identity()
}

test "neighbours have the same song, measure and kind of mistake, and a singer in common" {
  neighbours = Voice.all.map(voice => {
    Voice.all.filter(it => Place { ..place, voice }.is_neighbour_of(Place { ..place, voice: it }))
  })

  expect neighbours[Int(Voice.all_voices)] == Voice.all
  expect neighbours[Int(Voice.alto)] == [:all_voices, :alto, :alto_1, :alto_2]
  expect neighbours[Int(Voice.alto_1)] == [:all_voices, :alto, :alto_1]
  expect neighbours[Int(Voice.baritone)] == [:all_voices, :baritone]
  expect place.is_neighbour_of(Place { ..place, detail: each("", "beat 4") })
}

test "neighbours clash if their details are the same, however they were typed" {
  (detail, is_same) = each(("beat 3", true), (" Beat3", true), ("beat 4", false), ("", false))
  expect place.clashes_with(Place { ..place, voice: :alto, detail }) == is_same
  expect not place.clashes_with(Place { ..place, voice: :alto_1, detail })
}

test "a section gets its own voices' corrections, and those for everyone" {
  expect Voice.all.filter(voice => voice.concerns(:altos)) == [:all_voices, :alto, :alto_1, :alto_2]
}

test "a voice includes itself and its own halves, and only all voices include the others" {
  pairs = Voice.all.filter(voice => voice != :all_voices).flat_map(voice => {
    Voice.all.filter(other => voice.includes(other) and other != voice).map(other => (voice, other))
  })

  expect pairs.size == 8 and pairs.all(((voice, half)) => half.label.starts_with("{voice.label} I"))
  expect Voice.all.all(voice => voice.includes(voice) and Voice.all_voices.includes(voice))
}

// Ways to type one detail, up to its number.
table Spelling | start: Str {
  plain        | "beat "
  capital      | "Beat "
  shouted      | "BEAT "
  unspaced     | "beat"
  padded       | "beat 0"
  untidy       | " be\u{ad}at  "
}

fn order_of(spelling: Spelling, number: u32) -> (Int, Int, Text) {
  Place { ..place, detail: "{spelling.start}{number}" }.score_order()
}

test "details go by their number, however they're typed" (a: u32, b: u32) {
  for one in Spelling.all {
    for other in Spelling.all { expect (order_of(one, a) < order_of(other, b)) == (a < b) }
  }
}

test "no detail comes first, but the measure and the voice count for more" (detail: Detail) {
  (bare, detailed) = (Place { ..place, detail: "" }, Place { ..place, detail })
  expect bare.score_order() <= detailed.score_order()
  expect detailed.score_order() < Place { ..bare, voice: :tenor }.score_order()
  expect detailed.score_order() < Place { ..bare, measure: 13, voice: :soprano }.score_order()
}
