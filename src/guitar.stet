// The instrument: its strings, its frets, and which pitch is where.
import ./pitch { Pitch, PitchClass, octave }

pub const string_count = 6
pub const last_fret = 22

// As guitarists number them: 1 is the thinnest, and the top line of the tablature.
pub type StringNumber = Int where 1 <= it <= string_count

// Fret 0 is the open string.
pub type Fret = Int where 0 <= it <= last_fret

// What a string can be tuned to, such that its last fret is still a Pitch.
pub type OpenPitch = Pitch where it <= 127 - last_fret

// A place on the neck.
pub data Spot { string: StringNumber, fret: Fret }

// The pitches of the open strings, from string 6 to string 1, as tunings are usually written.
pub data Tuning { strings: [OpenPitch; string_count] }

pub const standard = Tuning { strings: [40, 45, 50, 55, 59, 64] }

pub fn Tuning.open_pitch(self, string: StringNumber) -> OpenPitch {
  @strings[string_count - string]
}

pub fn Tuning.names(self) -> Text { @strings.map(open => pitch.name(open)).join(" ") }

pub fn Tuning.pitch_at(self, spot: Spot) -> Pitch { @open_pitch(spot.string) + spot.fret }

// The pitch is somewhere between the open string and its last fret.
pub spec fn Tuning.has_on(self, string: StringNumber, sound: Int) -> Bool {
  0 <= sound - @open_pitch(string) <= last_fret
}

// Returns where this string plays the pitch, if it can.
pub fn Tuning.spot_on(self, string: StringNumber, sound: Pitch) -> Spot? {
  claim every spot: Spot {
    (result == spot) == (spot.string == string and @pitch_at(spot) == sound)
  }

  Spot { string, fret: try Fret.of(sound - @open_pitch(string)) }
}

pub fn Tuning.can_play(self, sound: Pitch) -> Bool {
  claim result == any spot: Spot { @pitch_at(spot) == sound }

  for string in 1..string_count + 1 {
    if @spot_on(string, sound) is some(spot) { return true }
  }

  false
}

// Some string sounds the pitch at a fret, and not just when it's open.
pub fn Tuning.can_fret(self, sound: Pitch) -> Bool {
  claim result == any spot: Spot { spot.fret > 0 and @pitch_at(spot) == sound }

  for string in 1..string_count + 1 {
    if @spot_on(string, sound) is some(spot) and spot.fret > 0 { return true }
  }

  false
}

// Returns the playable pitch of this class that's closest to `near`, or the higher one in a tie.
pub fn Tuning.nearest(self, class: PitchClass, near: Pitch) -> Pitch {
  claim result % octave == class and @can_play(result)
  claim every other: Pitch {
    if other % octave == class and @can_play(other) {
      (result - near).abs() < (other - near).abs()
        or ((result - near).abs() == (other - near).abs() and result >= other)
    }
  }

  // A string spans more than an octave, so the first one has this class somewhere.
  var best = @pitch_at(Spot { string: 1, fret: (class - @open_pitch(1)).floor_mod(octave) })
  for sound in 12..128 {
    is_as_near = (sound - near).abs() <= (best - near).abs()
    if sound % octave == class and @can_play(sound) and is_as_near { best = sound }
  }

  best
}
