import ./guitar { Spot, Tuning, standard }
import ./piece { Piece }
import ./pitch { Pitch }
import ./samples { named }
import ./rhythm

fn melody(pitches: [Pitch]) -> Piece {
  Piece { notes: pitches.map(sound => Note { pitch: sound }) }
}

// Returns the best grips, without the rests.
fn played(music: Piece) -> List<Grip> { best(music.melody()).filter_map(grip => grip) }

// Writes each note as string/fret/finger.
fn fingered(music: Piece) -> Text {
  played(music)
    .map(grip => match (grip.spot, grip.finger()) {
      (some(spot), some(finger)) => "{spot.string}/{spot.fret}/{finger}"
      else => "!"
    })
    .join(" ")
}

// Writes each note as string/fret.
fn spots(grips: [Grip]) -> Text {
  grips
    .map(grip => if grip.spot is some(spot) { "{spot.string}/{spot.fret}" } else { "!" })
    .join(" ")
}

// Lists where the hand starts, and each position that it shifts to.
fn positions(grips: [Grip]) -> List<Int> {
  var visited = grips.map(grip => Int(grip.position))
  visited.dedup()
  visited
}

// Lists the gap before each note.
fn gaps_in(music: Piece) -> List<Gap> {
  var gaps = List<Gap>(), gap = Gap { ticks: 0 }
  for note in music.notes {
    if not note.is_rest { gaps.push(replace(edit gap, Gap { ticks: 0 })) }
    gap = Gap { ticks: gap.ticks + note.length.ticks(), has_rest: note.is_rest }
  }

  gaps
}

fn weight(grips: [Grip], music: Piece) -> Int {
  gaps = gaps_in(music)
  List.filled_by(grips.size, at => hand.movement(grips[..at].last(), gaps[at], grips[at])).sum()
}

test "an empty piece has an empty fingering" { expect played(Piece {}).is_empty() }

test "a C major scale is played in open position" {
  expect fingered(melody([48, 50, 52, 53, 55, 57, 59, 60]))
    == "5/3/3 4/0/0 4/2/2 4/3/3 3/0/0 3/2/2 2/0/0 2/1/1"
}

test "a fingering starts up the neck to spare a leap later" {
  expect fingered(melody([60, 62, 64])) == "2/1/1 2/3/3 1/0/0"
  expect fingered(melody([60, 62, 64, 67, 72, 76])) == "5/15/4 4/12/1 4/14/3 3/12/1 2/13/2 1/12/1"
}

test "Für Elise isn't played over the guitar's body just to save a shift" {
  opening = melody([76, 75, 76, 75, 76, 71, 74, 72, 69, 60, 64, 69, 71, 64, 68, 71, 72])
  expect played(opening).all(grip => grip.position <= 12)
}

test "a long melody isn't given a shift for the sake of comfort" {
  ode: List<Pitch> = [64, 64, 65, 67, 67, 65, 64, 62, 60, 60, 62, 64, 64, 62, 62]
  grips = played(melody([76] + List.filled(6, ode).flat_map(verse => verse)))
  expect grips.all(grip => grip.position == grips[0].position and not grip.is_stretch())
}

test "a scale that lies under the hand at fret 15 is played there" {
  way_down = "A#5 G5 F5 D5 C5 A#4 G4 F4 D4 C4 A#3 G3"
  grips = played(named("{way_down} A#3 C4 D4 F4 G4 A#4 C5 D5 F5 G5 A#5"))
  expect positions(grips) == [15] and not grips.any(grip => grip.is_stretch())
  expect spots(grips[..12]) == "1/18 1/15 2/18 2/15 3/17 3/15 4/17 4/15 5/17 5/15 6/18 6/15"
  expect grips.reversed() == grips
}

test "a hand that had to start past fret 12 stays for the notes that it can reach there" {
  grips = played(named("C6" + " C5 D5 E5 D5".repeat(4)))
  expect positions(grips) == [17]
  expect spots(grips) == "1/20" + " 3/17 3/19 2/17 3/19".repeat(4)
}

test "the hand doesn't go down the neck and back while an open string sounds" {
  music = named("C6 {"E4 ".repeat(24)}C6")
  expect positions(played(music)) == [18]
  expect fingered(music) == "1/20/3 {"1/0/0 ".repeat(24)}1/20/3"
}

const elise = "E5 D#5 E5 D#5 E5 B4 D5 C5 A4"

test "a lock that takes the hand past fret 12 leaves it there" {
  var music = named("{elise} {elise}")
  music.notes[0].lock = Spot { string: 2, fret: 17 }
  grips = played(music)
  once = "2/17 2/16 2/17 2/16 2/17 3/16 2/15 3/17 3/14"
  expect positions(grips) == [14] and spots(grips) == "{once} {once}"
}

test "with no lock, the opening of Für Elise is played at fret 10" {
  grips = played(named(elise))
  expect positions(grips) == [10] and spots(grips) == "1/12 1/11 1/12 1/11 1/12 2/12 1/10 2/13 2/10"
}

test "eight stretches weigh less than going past fret 12 a second time" {
  var music = named("A5 {"E5 ".repeat(6)}A5")
  for edit note in music.notes[1..7] { note.lock = Spot { string: 1, fret: 12 } }
  grips = played(music)
  expect positions(grips) == [13]
    and grips.all(grip => grip.is_stretch())
    and weight(grips, music) == 440

  shifting = grips.map(grip => Grip { ..grip, position: if grip.finger() == 1 { 12 } else { 14 } })
  expect positions(shifting) == [14, 12, 14] and weight(shifting, music) == 600
}

test "the hand goes past fret 12 twice if it has to" {
  music = named("C6 F2 C6")
  grips = played(music)
  expect positions(grips) == [17, 2, 17] and weight(grips, music) == 1230
  expect fingered(music) == "1/20/4 6/1/1 1/20/4" and grips[1].is_stretch()
}

test "a scale in quarters shifts after its open string" {
  music = named("F2 G2 A#2 C3 D#3 F3 G3 A#3 C4 D#4 F4 G4 A#4 C5")
  grips = played(music)
  expect positions(grips[..7]) == [1] and positions(grips[7..]) == [5]
  expect spots(grips[6..7]) == "3/0" and weight(grips, music) == 110
}

test "a scale in sixteenths shifts after whichever note is a half" {
  (names, before, after) = each(
    (
      "F2:s G2 A#2:h C3:s D#3 F3 G3 A#3 C4 D#4 F4 G4 A#4 C5",
      "6/1 6/3 5/1",
      "6/8 5/6 5/8 4/5 4/8 3/5 3/8 2/6 2/8 1/6 1/8",
    ),
    (
      "F2:s G2 A#2 C3 D#3 F3 G3 A#3 C4:h D#4:s F4 G4 A#4 C5",
      "6/1 6/3 5/1 5/3 4/1 4/3 3/0 3/3 2/1",
      "3/8 2/6 2/8 1/6 1/8",
    ),
  )

  grips = played(named(names))
  expect grips.chunks_by(grip => grip.position).map(part => spots(part)) == [before, after]
  expect positions(grips) == [1, 5] and weight(grips, named(names)) == 70
}

test "the less time there is for a leap, the more it weighs" {
  (names, total) = each(
    ("F2:q C6", 620),
    ("F2:q. C6:q", 620),
    ("F2:h C6:q", 430),
    ("F2:q z C6", 375),
    ("z F2:e z z z C6 z", 375),
  )
  grips = played(named(names))
  expect spots(grips) == "6/1 1/20" and positions(grips) == [1, 17]
  expect weight(grips, named(names)) == total
}

test "rests alone have no grips" { expect best(named("z z").melody()) == [none, none] }

test "a rest doesn't take the hand down from past fret 12" {
  music = named("C6 z:w z C6")
  expect positions(played(music)) == [18] and weight(played(music), music) == 200
}

test "a fast leap is shortened by stretching at both ends" {
  music = named("F2:e3 C6:q")
  grips = played(music)
  expect positions(grips) == [2, 16] and grips.all(grip => grip.is_stretch())
  expect weight(grips, music) == 980
}

test "a lock refingers the notes on both sides of it" {
  var music = melody([60, 62, 64])
  music.notes[1].lock = Spot { string: 3, fret: 7 }
  expect fingered(music) == "3/5/1 3/7/3 2/5/1"
}

test "a note in conflict gets no fingering, and the others still do" {
  var music = melody([60, 38, 62, 64])
  music.notes[3].lock = Spot { string: 1, fret: 1 }
  expect fingered(music) == "2/1/1 ! 2/3/3 !"
}

fn fretted(music: Piece) -> Piece { Piece { ..music, avoids_open_strings: true } }

test "avoiding open strings takes Für Elise from the tenth fret to the ninth" {
  music =
    named("E5:s D#5 E5 D#5 E5 B4 D5 C5 A4:e z:s C4 E4 A4 B4:e z:s E4 G#4 B4 C5:e z:s E4 E5 D#5")

  open = played(music)
  expect positions(open) == [10] and weight(open, music) == 50
  expect spots([open[10], open[13], open[17]]) == "1/0 1/0 1/0"

  grips = played(fretted(music))
  expect positions(grips) == [9] and weight(grips, music) == 110
  expect spots([grips[10], grips[13], grips[17]]) == "3/9 3/9 3/9"
  expect spots([grips[14], grips[7], grips[16]]) == "2/9 1/8 1/8"
}

test "with no open string to shift on, a scale from F2 shifts before its G3" {
  music = fretted(named("F2 G2 A#2 C3 D#3 F3 G3 A#3 C4 D#4 F4 G4 A#4 C5"))
  grips = played(music)
  expect grips.chunks_by(grip => grip.position).map(part => spots(part))
    == ["6/1 6/3 5/1 5/3 4/1 4/3", "4/5 4/8 3/5 3/8 2/6 2/8 1/6 1/8"]
  expect positions(grips) == [1, 5] and weight(grips, music) == 140
}

test "an open string is avoided however far the hand has to go" {
  music = named("C6 A2 C6")
  expect spots(played(music)) == "1/20 5/0 1/20"
  expect spots(played(fretted(music))) == "1/20 6/5 1/20"
}

test "a pitch that no fret sounds is still played open, and its neighbors aren't" {
  var music = fretted(named("E2 A2 E2"))
  expect spots(played(music)) == "6/0 6/5 6/0"

  music.tuning.strings[0] = 38
  expect spots(played(music)) == "6/2 6/7 6/2"

  // A2 is now a fret past the end of the low string, and then at its last fret.
  music = fretted(named("A2"))
  music.tuning.strings[0] = 22
  expect spots(played(music)) == "5/0"

  music.tuning.strings[0] = 23
  expect spots(played(music)) == "6/22"
}

test "a note that's locked on an open string stays there while the others avoid it" {
  var music = fretted(named("E4 E4 E4"))
  music.notes[1].lock = Spot { string: 1, fret: 0 }
  expect spots(played(music)) == "2/5 1/0 2/5"
}

// The model tries every string, fret and position for every note, with no shortcuts.
fn every_grip(note: Note, tuning: Tuning, avoids_open_strings: Bool) -> List<Grip> {
  var grips = List<Grip>()
  for index, open in tuning.strings {
    for fret in 0..=22 {
      spot = Spot { string: 6 - index, fret }
      if open + fret != note.pitch or (note.lock else spot) != spot { continue }
      for position in 1..=19 {
        if fret == 0 or -1 <= fret - position <= 4 { grips.push(Grip { position, spot }) }
      }
    }
  }

  on_frets = grips.filter(grip => grip.spot?.fret != 0)
  if avoids_open_strings and not on_frets.is_empty() { return on_frets }

  if grips.is_empty() {
    List.filled_by(19, i => Grip { position: i + 1, spot: none })
  } else {
    grips
  }
}

fn least_by_trying_all(previous: Grip?, gaps: [Gap], ways: [List<Grip>]) -> Int {
  first = ways.first() else return 0
  first
      .map(
        grip => effort(previous, gaps[0], grip) + least_by_trying_all(grip, gaps[1..], ways[1..])
      )
      .min()
    else panic("every note has a grip")
}

// These stay near a real guitar's range, so that most notes have several strings to choose from.
type Drawn {
  pitch: DrawnPitch,
  string: guitar.StringNumber?,
  length: rhythm.Length,
  rests_before: [rhythm.Length?; 2],
  retuned_by: Retuning,
}

type DrawnPitch = Int where 38 <= it <= 87
type Retuning = Int where -2 <= it <= 2

test "the search is as good as trying every fingering" (a: Drawn, b: Drawn, c: Drawn) {
  var music = Piece { avoids_open_strings: each(false, true) }
  for index, drawn in [a, b, c] {
    lock = if drawn.string is some(string) { standard.spot_on(string, drawn.pitch) } else { none }
    for rest in drawn.rests_before {
      if rest is some(length) { music.notes.push(Note { is_rest: true, length }) }
    }

    music.notes.push(Note { pitch: drawn.pitch, lock, length: drawn.length })
    music.tuning.strings[2 * index] += drawn.retuned_by
  }

  ways = music.notes
    .filter(note => not note.is_rest)
    .map(note => every_grip(note, music.tuning, music.avoids_open_strings))
  grips = played(music)
  expect grips.size == 3 and [0, 1, 2].all(at => ways[at].has(grips[at]))
  gaps = gaps_in(music)
  total = [0, 1, 2].sum(at => effort(grips[..at].last(), gaps[at], grips[at]))
  expect total == least_by_trying_all(none, gaps, ways)

  // A tie goes to the fingering that starts nearer the nut.
  nearer = ways[0].filter(grip => grip.position < grips[0].position)
  expect nearer.all(
    grip => effort(none, gaps[0], grip) + least_by_trying_all(grip, gaps[1..], ways[1..]) > total
  )
}
