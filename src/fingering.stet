// Finds the fingering that takes the least effort over a whole piece.
//
// Each note has a few dozen possible grips, and the effort of one depends only on the grip before
// it. So this works back from the last note, finding for every grip the least effort that the rest
// of the piece takes after it. Then it goes forward, and picks the best grip for each note.
import ./guitar { Tuning }
import ./hand { Grip, effort }
import ./piece { Note, Piece }

// A way to play a note, and the least effort that all of the later notes then take.
data Choice { grip: Grip, remaining: Int }

// Returns a grip for each note.
pub fn best(music: Piece) -> List<Grip> {
  var grips = List<Grip>()
  for choices in choices_by_note(music)[..music.notes.size] {
    grips.push(cheapest(grips.last(), choices).grip)
  }

  grips
}

// The result ends with an empty list, which stands for the end of the piece.
fn choices_by_note(music: Piece) -> List<List<Choice>> {
  var by_note = List.filled(music.notes.size + 1, List<Choice>())
  for at in reverse 0..music.notes.size {
    by_note[at] = grips_for(music.notes[at], music.tuning)
      .map(grip => Choice { grip, remaining: least_effort(grip, by_note[at + 1]) })
  }

  by_note
}

// Returns the least effort that the rest of the piece takes, if it goes on with one of `choices`.
fn least_effort(previous: Grip?, choices: [Choice]) -> Int {
  if choices.is_empty() { return 0 }
  choice = cheapest(previous, choices)
  effort(previous, choice.grip) + choice.remaining
}

// A tie goes to the earlier choice.
fn cheapest(previous: Grip?, choices: [Choice]) -> Choice {
  choices.min_by(choice => effort(previous, choice.grip) + choice.remaining)
    else panic("every note has a grip")
}

// Lists the grips from the nut upward, so that a tie goes to the lower position.
fn grips_for(note: Note, tuning: Tuning) -> List<Grip> {
  var grips = List<Grip>()
  is_in_conflict = note.conflict(tuning) is not none
  for position in 1..hand.last_position + 1 {
    if is_in_conflict { grips.push(Grip { position, spot: none }) }
    for string in 1..guitar.string_count + 1 {
      spot = tuning.spot_on(string, note.pitch) else continue
      if (note.lock is none or note.lock == spot) and hand.reaches(position, spot.fret) {
        grips.push(Grip { position, spot })
      }
    }
  }

  grips
}
