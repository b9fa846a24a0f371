import ./piece { Note, Piece }
import ./reading
import ./samples { locked }

test "the title's counts are those of the tablature" (seed: u64) {
  current = Editor.new(samples.with_rests(seed, samples.with_conflicts(seed, 40)))
  readings = reading.expected(current.score, marks_locks: true).filter(each => each.name != "z")
  conflicts = readings.count(each => each.finger == "!")
  shifts = readings.chunks_by(each => each.hand).size - 1
  stretches = readings.count(each => each.finger is "1<" | "4>")

  counts = of_piece(current).words().filter_map(word => word.to_int())
  expect counts[counts.size - 3..] == [readings.size, shifts, stretches]
  expect of_piece(current).starts_with("{conflicts} CONFLICT") == (conflicts > 0)
}

test "the selected note is described as it's played" {
  (notes, description) = each(
    ([locked(41, 6, 1), locked(64, 1, 0)], "Note 2, E4: string 1 open, hand at 1, locked"),
    ([locked(41, 6, 1), Note { pitch: 43 }], "Note 2, G2: string 6, fret 3, finger 3, hand at 1"),
    (
      [locked(49, 6, 9), locked(54, 6, 14)],
      "Note 2, F#3: string 6, fret 14, finger 4 stretched, hand at 10, locked",
    ),
  )

  expect of_selection(Editor.new(Piece { notes: copy notes[..] })) == description
}

test "the advice on a conflict offers k only if the string can play the note" {
  (note, expected) = each(
    (
      locked(65, 1, 0),
      "Conflict: k moves it to fret 1, ↑↓ tries another string, space unlocks it.",
    ),
    (locked(63, 1, 0), "Conflict: ↑↓ tries another string, space unlocks it."),
    (locked(38, 6, 0), "Conflict: [ or ] changes its octave, x deletes it, t retunes."),
    (locked(64, 1, 0), ""),
  )

  expect advice(Editor.new(Piece { notes: [note] })) == expected
}

test "a rest isn't counted or numbered as a note, and a shift across it counts once" {
  var current = Editor.new(samples.named("z F2 z C6"))
  expect of_piece(current) == "2 notes, 1 shift, 0 stretches"
  expect of_selection(current).starts_with("Note 2, C6")

  current.move_cursor(-1)
  expect of_selection(current) == "Rest" and advice(current) == ""
}

test "a leap is one shift, whatever it weighs" {
  names = each("F2 C6", "F2:q. C6:q", "F2:h C6:q", "F2 z C6", "F2:e3 C6:q")
  expect of_piece(Editor.new(samples.named(names))).contains(" 1 shift,")
}
