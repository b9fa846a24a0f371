// A piece is what the guitarist has decided: the tuning, the pitches and the locks. The fingering
// and the conflicts aren't part of it, since they follow from those.
import json { Json }
import ./guitar { Spot, StringNumber, Tuning }
import ./pitch { Pitch }

pub data Piece { tuning: Tuning = guitar.standard, notes: List<Note> = [] }
pub Piece is Json { is_saved = true }

pub data Note { pitch: Pitch, lock: Spot? = none }

// Why a note can't be played in a tuning.
pub type Conflict =
  | out_of_range      // No string reaches its pitch.
  | wrong_lock(Spot)  // Some string does, but the spot that it's locked to sounds another pitch.

// The guitarist would accept the note at this spot. Rules 1 and 3 in NOTES.md are stated by this.
pub spec fn may_play(note: Note, tuning: Tuning, spot: Spot) -> Bool {
  tuning.pitch_at(spot) == note.pitch and (note.lock is none or note.lock == spot)
}

pub fn Note.conflict(self, tuning: Tuning) -> Conflict? {
  claim (result is none) == any spot: Spot { may_play(self, tuning, spot) }

  if not tuning.can_play(@pitch) { return :out_of_range }
  if @lock is some(spot) and tuning.pitch_at(spot) != @pitch { return :wrong_lock(spot) }
  none
}

// Returns the positions of the notes that can't be played, in order.
pub fn Piece.conflicts(self) -> List<Size> {
  claim every at in result { at < @notes.size }
  claim every at, note in @notes { result.has(at) == (note.conflict(@tuning) is not none) }

  var found = List<Size>()
  for at, note in @notes {
    if note.conflict(@tuning) is not none { found.push(at) }
  }

  found
}

// Returns this note locked on a string, if that string can play it.
pub fn Note.locked_on(self, string: StringNumber, tuning: Tuning) -> Note? {
  claim if result is some(note) {
    note.pitch == @pitch and note.lock?.string == string and note.conflict(tuning) is none
  }

  Note { pitch: @pitch, lock: try tuning.spot_on(string, @pitch) }
}

// The ways to settle a wrong lock without changing the note's pitch.
pub type Settlement = keep_string | unlock

// Returns none if the note has no wrong lock, or if it can't be settled this way.
pub fn Note.settled(self, how: Settlement, tuning: Tuning) -> Note? {
  claim if result is some(note) {
    @conflict(tuning) is not none and note.pitch == @pitch and note.conflict(tuning) is none
  }

  some(:wrong_lock(spot)) = @conflict(tuning) else return none
  match how {
    :keep_string => @locked_on(spot.string, tuning)
    :unlock => Note { pitch: @pitch }
  }
}

// Up is toward string 1, as it is in tablature.
pub table Direction | step: Int {
  up                | -1
  down              | 1
}

// Returns this note locked on the next string past `from` that can play it.
pub fn Note.moved(self, from: StringNumber, direction: Direction, tuning: Tuning) -> Note? {
  claim if result is some(note) { note.pitch == @pitch and note.conflict(tuning) is none }

  var string = from
  loop {
    string = try StringNumber.of(string + direction.step)
    if @locked_on(string, tuning) is some(note) { return note }
  }
}

// Returns this note at another pitch. If it's locked, it slides along its string. This never makes
// a conflict, but a note that's already out of range may pass through other pitches that are.
pub fn Note.transposed(self, semitones: Int, tuning: Tuning) -> Note? {
  claim if result is some(note) {
    note.pitch == @pitch + semitones and note.lock?.string == @lock?.string
  }

  note = Note { pitch: try Pitch.of(@pitch + semitones), lock: @lock }
  if @lock is some(spot) and note.locked_on(spot.string, tuning) is some(slid) { return slid }
  if note.conflict(tuning) is none or not tuning.can_play(@pitch) { note } else { none }
}
