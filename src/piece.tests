import ./guitar { standard }
import ./samples { locked }

const drop_d = Tuning { strings: [38, 45, 50, 55, 59, 64] }

test "retuning a string is a conflict only for the notes that are locked on it" {
  notes: List<Note> = [locked(43, 6, 3), Note { pitch: 43 }, locked(48, 5, 3)]
  expect Piece { notes }.conflicts().is_empty()
  expect Piece { notes, tuning: drop_d }.conflicts() == [0]
  expect notes[0].conflict(drop_d) == :wrong_lock(Spot { string: 6, fret: 3 })
}

test "a note that no string reaches is a conflict, locked or not" {
  note = each(Note { pitch: 38 }, locked(38, 6, 0))
  expect note.conflict(drop_d) is none
  expect note.conflict(standard) == :out_of_range
}

test "a note moves to the next string, until there's none that can play it" {
  middle_c = Note { pitch: 60 }
  expect middle_c.moved(2, :down, standard) == locked(60, 3, 5)
  expect middle_c.moved(3, :up, standard) == locked(60, 2, 1)
  expect middle_c.moved(2, :up, standard) is none
  expect middle_c.moved(6, :down, standard) is none
}

test "a move skips a string that can't play the note" {
  high_g = Tuning { strings: [40, 45, 50, 67, 59, 64] }
  expect Note { pitch: 60 }.moved(2, :down, high_g) == locked(60, 4, 10)
}

test "a new pitch has to be playable, and on its string if the note is locked" {
  expect Note { pitch: 59 }.transposed(-1, standard) == Note { pitch: 58 }
  expect Note { pitch: 40 }.transposed(-1, standard) is none
  expect locked(59, 2, 0).transposed(12, standard) == locked(71, 2, 12)
  expect locked(59, 2, 0).transposed(-1, standard) is none
}

test "a note that's far out of range can be brought back in steps" {
  expect Note { pitch: 20 }.transposed(12, standard) == Note { pitch: 32 }
  expect Note { pitch: 20 }.transposed(-12, standard) is none
  expect locked(38, 6, 0).transposed(12, standard) == locked(50, 6, 10)
}
