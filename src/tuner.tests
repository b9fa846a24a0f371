fn after(keys: [tui.Key]) -> Tuning {
  var tuner = Tuner { tuning: guitar.standard }
  for key in keys { expect tuner.press(key) is none }
  tuner.tuning
}

test "each listed tuning has the key, the title and the notes that guitarists know it by" {
  listed = "1234567".chars.map(key => after([:up, :char(key)]))
  expect listed.size == Preset.all.size
  expect listed.map(tuning => "{title(tuning)}: {tuning.names()}") == [
    "Standard: E2 A2 D3 G3 B3 E4",
    "Drop D: D2 A2 D3 G3 B3 E4",
    "DADGAD: D2 A2 D3 G3 A3 D4",
    "Open G: D2 G2 D3 G3 B3 D4",
    "Open D: D2 A2 D3 F#3 A3 D4",
    "Half step down: D#2 G#2 C#3 F#3 A#3 D#4",
    "Whole step down: D2 G2 C3 F3 A3 D4",
  ]
}

test "an open tuning is its major chord" {
  (preset, root) = each((Preset.open_g, 43), (Preset.open_d, 38))
  expect Set.of(preset.strings.map(open => (open - root).floor_mod(12))) == Set.of([0, 4, 7])
}

test "a tuning that's stepped down has every string lower by that step" {
  (preset, step) = each((Preset.half_down, 1), (Preset.whole_down, 2))
  expect preset.strings.map(open => open + step) == guitar.standard.strings.map(open => Int(open))
}

test "a key turns the selected string's peg by a semitone, and no other" {
  index = each(0..6)
  (key, semitones) = each(
    (tui.Key.up, 1),
    (tui.Key.char('+'), 1),
    (tui.Key.char('='), 1),
    (tui.Key.down, -1),
    (tui.Key.char('-'), -1),
  )

  var expected = guitar.standard
  expected.strings[index] += semitones
  expect after(List.filled(index, tui.Key.right) + [key]) == expected
  expect after(List.filled(9, tui.Key.right) + List.filled(5 - index, tui.Key.left) + [key])
    == expected
}
