// A piece is what the guitarist has decided: the tuning, the pitches, the locks, the rhythm and
// whether to avoid open strings. The fingering and the conflicts aren't part of it, since they
// follow from those.
import json { Json }
import ./bars { Meter, Start }
import ./guitar { Spot, StringNumber, Tuning }
import ./pitch { Pitch }
import ./rhythm { Length }

pub data Piece {
  tuning: Tuning = guitar.standard,
  meter: Meter? = none,
  avoids_open_strings: Bool = false,
  notes: List<Note> = [],
}

// The switch for open strings is left out while it's off. A file with an unknown field is refused,
// so this lets a version of the editor that has no such switch open any piece that doesn't use it.
pub Piece is Json {
  is_saved = true
  omits_defaults = true
}

// Returns a piece with these notes and this one's settings, which are all of its other fields.
pub fn Piece.with_notes(self, take notes: List<Note>) -> Piece { Piece { ..self, notes } }

// A piece without its bars, which is all that its fingering may depend on.
pub data Melody { tuning: Tuning, avoids_open_strings: Bool, notes: [Note] }

pub fn Piece.melody(self) -> Melody {
  Melody { tuning: @tuning, avoids_open_strings: @avoids_open_strings, notes: @notes }
}

// A note or a rest. A rest has to say that it's one, so that a file whose note has lost its pitch
// is refused.
pub data Note {
  is_rest: Bool = false,
  pitch: Pitch? = none,
  lock: Spot? = none,
  length: Length = rhythm.quarter,
}
  where if is_rest { pitch is none and lock is none } else { pitch is not none },
    "must have a pitch, or be a rest with no pitch or lock"

pub Note is Json {
  is_rest as "rest"
  omits_defaults = true
}

pub fn Note.name(self) -> Text { pitch.name(@pitch else return "z") }

// Some string reaches the note's pitch.
pub spec fn Note.is_in_range(self, tuning: Tuning) -> Bool {
  @pitch is some(sound) and tuning.can_play(sound)
}

pub spec fn Note.fits_on(self, string: StringNumber, tuning: Tuning) -> Bool {
  @pitch is some(sound) and tuning.has_on(string, sound)
}

// Returns how long these last, in ticks.
pub fn duration(notes: [Note]) -> Int { notes.sum(note => note.length.ticks()) }

pub proof fn any_duration_is_a_pickup(notes: [Note]) {
  claim bars.Pickup.of(duration(notes)) is not none

  if notes.size > 0 { any_duration_is_a_pickup(notes[..notes.size - 1]) }
}

// Returns when each note or rest starts, in ticks.
pub fn Piece.starts(self) -> List<Start> {
  claim are_starts(result, @notes)

  var starts = List<Start>(), time = 0
  for note in @notes {
    starts.push(time)
    time += note.length.ticks()
  }

  starts
}

pub spec fn are_starts(starts: [Start], notes: [Note]) -> Bool {
  starts.size == notes.size and every at in 0..notes.size { starts[at] == duration(notes[..at]) }
}

// Why a note can't be played in a tuning.
pub type Conflict =
  | out_of_range      // No string reaches its pitch.
  | wrong_lock(Spot)  // Some string does, but the spot that it's locked to sounds another pitch.

// The guitarist would accept the note at this spot. Rules 1 and 3 in NOTES.md are stated by this.
pub spec fn may_play(note: Note, tuning: Tuning, spot: Spot) -> Bool {
  tuning.pitch_at(spot) == note.pitch and (note.lock is none or note.lock == spot)
}

// Rule 11 in NOTES.md. An open string is avoided only if the note may be played at some fret, so
// avoiding them never overrides a lock, or leaves a note with nowhere to go.
pub spec fn Melody.allows(self, note: Note, spot: Spot) -> Bool {
  may_play(note, @tuning, spot)
    and if @avoids_open_strings and spot.fret == 0 {
      not any other: Spot { other.fret > 0 and may_play(note, @tuning, other) }
    }
}

// Rules 2 and 11 in NOTES.md: the search loses no fret to the switch, and nothing while it's off.
pub proof fn only_open_strings_are_avoided(music: Melody, note: Note, spot: Spot) {
  require spot.fret > 0 or not music.avoids_open_strings
  claim music.allows(note, spot) == may_play(note, music.tuning, spot)
}

pub fn Note.conflict(self, tuning: Tuning) -> Conflict? {
  claim (result is none) == (@is_rest or any spot: Spot { may_play(self, tuning, spot) })
  claim (result == :out_of_range) == not (@is_rest or @is_in_range(tuning))
  claim if result is some(:wrong_lock(spot)) { @lock == spot }

  sound = @pitch else return none
  if not tuning.can_play(sound) { return :out_of_range }
  if @lock is some(spot) and tuning.pitch_at(spot) != sound { return :wrong_lock(spot) }
  none
}

// Returns the positions of the notes that can't be played, in order.
pub fn Piece.conflicts(self) -> List<Size> {
  claim every at in result { at < @notes.size }
  claim result.is_sorted()
  claim every at, note in @notes { result.has(at) == (note.conflict(@tuning) is not none) }

  var found = List<Size>()
  for at, note in @notes {
    if note.conflict(@tuning) is not none { found.push(at) }
  }

  found
}

// The note is locked on this string, at the fret that sounds it.
pub spec fn Note.is_locked_on(self, string: StringNumber, tuning: Tuning) -> Bool {
  @lock is some(spot) and spot.string == string and tuning.pitch_at(spot) == @pitch
}

// Returns this note locked on a string, if that string can play it.
pub fn Note.locked_on(self, string: StringNumber, tuning: Tuning) -> Note? {
  claim (result is not none) == @fits_on(string, tuning)
  claim if result is some(note) {
    note.pitch == @pitch and note.is_locked_on(string, tuning) and note.conflict(tuning) is none
  }

  Note { ..self, lock: try tuning.spot_on(string, try @pitch) }
}

// The ways to settle a wrong lock without changing the note's pitch.
pub type Settlement = keep_string | unlock

pub spec fn Note.can_settle(self, how: Settlement, tuning: Tuning) -> Bool {
  some(lock) = @lock else return false
  tuning.pitch_at(lock) != @pitch and match how {
    :keep_string => @fits_on(lock.string, tuning)
    :unlock => @is_in_range(tuning)
  }
}

pub spec fn is_settled(after: Note, before: Note, how: Settlement, tuning: Tuning) -> Bool {
  after.pitch == before.pitch and match how {
    :keep_string => before.lock is some(lock) and after.is_locked_on(lock.string, tuning)
    :unlock => after.lock is none
  }
}

// Returns none if the note has no wrong lock, or if it can't be settled this way.
pub fn Note.settled(self, how: Settlement, tuning: Tuning) -> Note? {
  claim (result is not none) == @can_settle(how, tuning)
  claim if result is some(note) { is_settled(note, self, how, tuning) }

  some(:wrong_lock(spot)) = @conflict(tuning) else return none
  match how {
    :keep_string => @locked_on(spot.string, tuning)
    :unlock => Note { ..self, lock: none }
  }
}

// Up is toward string 1, as it is in tablature.
pub table Direction | step: Int {
  up                | -1
  down              | 1
}

// This compares the strings' numbers, so that it doesn't depend on `step`.
pub spec fn is_past(string: StringNumber, from: StringNumber, direction: Direction) -> Bool {
  match direction {
    :up => string < from
    :down => string > from
  }
}

pub spec fn Note.can_move(self, from: StringNumber, direction: Direction, tuning: Tuning) -> Bool {
  any string: StringNumber {
    is_past(string, from, direction) and @fits_on(string, tuning)
  }
}

// The note is locked on a string past `from`, and no string that could play it was skipped.
pub spec fn Note.is_on_next_string(
  self,
  from: StringNumber,
  direction: Direction,
  tuning: Tuning,
) -> Bool {
  some(lock) = @lock else return false
  tuning.pitch_at(lock) == @pitch
    and is_past(lock.string, from, direction)
    and every skipped: StringNumber {
      if is_past(skipped, from, direction) and is_past(lock.string, skipped, direction) {
        not @fits_on(skipped, tuning)
      }
    }
}

// Returns this note locked on the next string past `from` that can play it.
pub fn Note.moved(self, from: StringNumber, direction: Direction, tuning: Tuning) -> Note? {
  claim if result is some(note) { note.pitch == @pitch and note.conflict(tuning) is none }
  claim (result is not none) == @can_move(from, direction, tuning)
  claim if result is some(note) { note.is_on_next_string(from, direction, tuning) }

  var string = from
  loop {
    // No string that has been tried can play it.
    invariant every tried: StringNumber {
      if is_past(tried, from, direction) and not is_past(tried, string, direction) {
        not @fits_on(tried, tuning)
      }
    }

    string = try StringNumber.of(string + direction.step)
    if @locked_on(string, tuning) is some(note) { return note }
  }
}

// The new pitch has to be playable, on the same string if the note is locked, unless the old one is
// out of range too.
pub spec fn Note.can_transpose(self, semitones: Int, tuning: Tuning) -> Bool {
  before = @pitch else return false
  sound = before + semitones
  if not 12 <= sound <= 127 { return false }
  not @is_in_range(tuning) or match @lock {
    some(lock) => tuning.has_on(lock.string, sound)
    none => tuning.can_play(sound)
  }
}

// Returns this note at another pitch. If it's locked, it slides along its string. This never makes
// a conflict, but a note that's already out of range may pass through other pitches that are.
pub fn Note.transposed(self, semitones: Int, tuning: Tuning) -> Note? {
  claim if result is some(note) {
    @pitch is some(sound) and note.pitch == sound + semitones and note.lock?.string == @lock?.string
  }

  claim (result is not none) == @can_transpose(semitones, tuning)
  claim if result is some(note) and @is_in_range(tuning) { note.conflict(tuning) is none }

  sound = try @pitch
  note = Note { ..self, pitch: try Pitch.of(try semitones.checked_add(sound)) }
  if @lock is some(spot) and note.locked_on(spot.string, tuning) is some(slid) { return slid }
  if note.conflict(tuning) is none or not tuning.can_play(sound) { note } else { none }
}
