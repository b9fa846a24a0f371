test "standard tuning is E A D G B E, with string 1 the highest" {
  expect [6, 5, 4, 3, 2, 1].map(string => pitch.name(standard.open_pitch(string)))
    == ["E2", "A2", "D3", "G3", "B3", "E4"]
  expect pitch.name(standard.pitch_at(Spot { string: 1, fret: 5 })) == "A4"
  expect standard.spot_on(2, 60) == Spot { string: 2, fret: 1 }
}

test "standard tuning plays from the low E to the last fret of the high E" {
  sound = each(12..128)
  expect standard.can_play(sound) == (40 <= sound <= 86)
}

test "a letter goes to the nearest octave that the guitar has" {
  expect standard.nearest(11, 60) == 59  // B is just below C.
  expect standard.nearest(6, 60) == 66   // A tritone goes up.
  expect standard.nearest(2, 40) == 50   // D2 is below the low E.
  expect standard.nearest(4, 86) == 76   // E6 is past the last fret.
}
