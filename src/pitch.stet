// Pitches and their names.

// A MIDI note number, from C0 to G9. Middle C, or C4, is 60, and a guitar's low E is 40.
pub type Pitch = Int where 12 <= it <= 127

// A pitch without its octave, in semitones above C.
pub type PitchClass = Int where 0 <= it < octave

pub const octave = 12

const class_names: [Str; 12] = ["C", "C#", "D", "D#", "E", "F", "F#", "G", "G#", "A", "A#", "B"]

// Returns a name such as "F#3".
pub fn name(pitch: Pitch) -> Text { "{class_names[pitch % octave]}{pitch / octave - 1}" }

// A small letter is a natural, and a capital is its sharp.
pub table class_of_letter(letter: Char) -> PitchClass? {
  'c' or 'B' => 0
  'C'        => 1
  'd'        => 2
  'D'        => 3
  'e'        => 4
  'f' or 'E' => 5
  'F'        => 6
  'g'        => 7
  'G'        => 8
  'a'        => 9
  'A'        => 10
  'b'        => 11
  else       => none
}

expect [name(12), name(40), name(59), name(60), name(61), name(127)]
  == ["C0", "E2", "B3", "C4", "C#4", "G9"]

test "each letter names its own note, and its capital is a semitone higher" {
  for letter in "abcdefg".chars {
    natural = class_of_letter(letter) else panic("it's a note")
    expect name(60 + natural) == "{letter.upper_ascii()}4"
    expect class_of_letter(letter.upper_ascii()) == (natural + 1) % 12
  }

  expect class_of_letter('h') is none
}

test "every pitch has its own letter, sharp and octave" {
  sound = each(12..128)
  letter = "CCDDEFFGGAAB"[sound % 12..][..1]
  sharp = if sound % 12 is 1 | 3 | 6 | 8 | 10 { "#" } else { "" }
  expect name(sound) == "{letter}{sharp}{(sound - 12) / 12}"
}
