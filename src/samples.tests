// Pieces for the tests. Some are random, since generated lists are too short to fill several
// staves.
import random
import ./bars { Meter, Signature }
import ./guitar { Fret, Spot, StringNumber }
import ./piece { Note, Piece }
import ./pitch { Pitch }
import ./rhythm { Form, Length, Value }

pub fn locked(sound: Pitch, string: StringNumber, fret: Fret) -> Note {
  Note { pitch: sound, lock: Spot { string, fret } }
}

// Reads a melody such as "C4 F#3:e z G3". It starts in quarters, and a length holds until the next.
pub fn named(names: Str) -> Piece {
  sounds = List.filled_by(116, i => Pitch(12 + i))
  var music = Piece {}, length = rhythm.quarter
  for word in names.words() {
    (name, mark) = word.cut(':')
    if mark is some(text) {
      length = Length.read(text) else panic("{text} isn't a length")
    }

    if name == "z" {
      music.notes.push(Note { is_rest: true, length })
      continue
    }

    sound = sounds.first_where(each => pitch.name(each) == name) else panic("{name} isn't a note")
    music.notes.push(Note { pitch: sound, length })
  }

  music
}

// Each string is within a tone of standard, the notes cover the neck, and a third are locked.
pub fn playable(seed: u64, count: Size) -> Piece {
  var rng = random.new(seed), music = Piece {}
  for edit open in music.tuning.strings { open += rng.below(5) - 2 }
  for _ in 0..count {
    spot = Spot { string: rng.below(6) + 1, fret: rng.below(23) }
    lock = if rng.below(3) == 0 { spot } else { none }
    length = Length { value: Value.all[rng.below(5)], form: Form.all[rng.below(3)] }
    music.notes.push(Note { pitch: music.tuning.pitch_at(spot), lock, length })
  }

  music
}

// Retuning a string afterward puts some of the locks, and perhaps some pitches, in conflict.
pub fn with_conflicts(seed: u64, count: Size) -> Piece {
  var music = playable(seed, count)
  music.tuning.strings[Int(seed % 6)] += 1
  music
}

// Turns about a quarter of the notes into rests.
pub fn with_rests(seed: u64, take music: Piece) -> Piece {
  var rng = random.new(seed)
  for edit note in music.notes {
    if rng.below(4) == 0 { note = Note { is_rest: true, length: note.length } }
  }

  music
}

// Gives the piece any signature or none, and perhaps a pickup of a few sixteenths.
pub fn with_bars(seed: u64, music: Piece) -> Piece {
  var rng = random.new(seed)
  signature = Signature.all.get(rng.below(9)) else return music
  Piece { ..music, meter: Meter { signature, pickup: 6 * rng.below(6) } }
}
