fn ys(clef: Clef, typed: Str) -> List<Int> {
  (notes.parse(typed) else panic("those are notes")).map(note => clef.y_of(note))
}

// The five lines of each clef, from the bottom.
expect ys(:treble, "E4 G4 B4 D5 F5") == [32, 24, 16, 8, 0]
expect ys(:tenor, "E3 G3 B3 D4 F4") == [32, 24, 16, 8, 0]
expect ys(:bass, "G2 B2 D3 F3 A3") == [32, 24, 16, 8, 0]

// A note just outside the staff needs no line of its own.
expect ledger_lines(each(-4, 16, 36)).is_empty()
expect ledger_lines(40) == [40] and ledger_lines(52) == [40, 48] and ledger_lines(-16) == [-8, -16]

test "each voice gets its own clef, and a note for everyone gets the nearer one" {
  (low, high) = (notes.parse("A3") else [], notes.parse("C4") else [])
  expect clef_for(:alto_2, low) is :treble and clef_for(:tenor_1, low) is :tenor
  expect clef_for(:baritone, high) is :bass
  expect clef_for(:all_voices, low) is :bass and clef_for(:all_voices, high) is :treble
}
