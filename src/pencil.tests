const misprint = Verdict { right: "F♯4", printed: "F4" }

test "a misprint is listed until it's pencilled" {
  expect misprint.step(none) == Step { erase: none, write: "F♯4" }
  expect misprint.step("F♯4") is none
}

test "a printing that's right needs nothing" {
  expect Verdict { right: "F♯4", printed: "F♯4" }.step(none) is none
}

test "a new reading replaces the pencilled one" {
  expect Verdict { ..misprint, right: "G4" }.step("F♯4") == Step { erase: "F♯4", write: "G4" }
}

test "a mark is just erased if the print was right after all, or the correction is withdrawn" {
  verdict = Verdict { ..misprint, right: each(some(Text("F4")), none) }
  expect verdict.step("F♯4") == Step { erase: "F♯4", write: none }
  expect verdict.step(none) is none
}

test "a mark that turns out to repeat the print is left alone" {
  expect Verdict { right: each(some(Text("F♯4")), none), printed: "F♯4" }.step("F♯4") is none
}

test "a place that nobody has looked up isn't listed, unless a pencil mark there is wrong" {
  unchecked = Verdict { right: "G4", printed: none }
  expect unchecked.step(none) is none and unchecked.is_unchecked(none)
  expect unchecked.step("F♯4") == Step { erase: "F♯4", write: "G4" }
  expect not unchecked.is_unchecked("G4")
}
