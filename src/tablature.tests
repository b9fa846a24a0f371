import ./bars { Meter }
import ./guitar { Spot }
import ./piece { Note, Piece }
import ./reading
import ./samples

test "a short piece is exported with its lock, its stretch and its shift" {
  notes: List<Note> = [
    Note { pitch: 41 },
    Note { pitch: 45, lock: Spot { string: 6, fret: 5 } },
    Note { pitch: 50 },
    Note { pitch: 75 },
  ]

  expect export(Score.new(Piece { notes })) == """
    Tuning: E2 A2 D3 G3 B3 E4
    Fingers: 1 index to 4 little, 0 open string, < and > a stretch of one fret
    Hand: the fret that the index finger lies over

    note    F2  A2  D3  D#5
       E4 |-------------11--|
       B3 |-----------------|
       G3 |-----------------|
       D3 |---------0-------|
       A2 |-----------------|
       E2 |-1---5-----------|
    length  q   q   q   q
    finger  1<  4   0   4
    hand    2           8

    """
}

test "a piece with a conflict isn't exported" {
  expect export(Score.new(Piece { notes: [Note { pitch: 38 }] })) fails HasConflicts {}
}

// Reads tablature as a guitarist would, by the name on each line and the frets from left to right.
fn pitches_read_from(text: Str) -> List<Int> {
  var heard = List<Int>()
  for staff in text.split_text("\n\n").list()[1..] {
    var by_column = List<(Int, Int)>()
    for line in staff.lines() {
      (name, some(frets)) = line.cut('|') else continue
      open = List.filled_by(116, i => i + 12).first_where(sound => pitch.name(sound) == name.trim())
        else panic("each line is named")
      for column in 1..frets.size {
        if frets[column - 1] == '-' and frets[column..].cut('-').0.to_int() is some(fret) {
          by_column.push((column, open + fret))
        }
      }
    }

    heard.append(by_column.sorted().map(((_, sound)) => sound))
  }

  heard
}

test "playing the export sounds the melody, in any tuning" (tuning: Tuning, spots: List<Spot>) {
  notes = (spots + spots).map(spot => Note { pitch: tuning.pitch_at(spot) })
  text = export(Score.new(Piece { tuning, notes }))
  expect pitches_read_from(text) == notes.filter_map(note => Int(try note.pitch))
  expect text.is_ascii() and text.lines().all(line => line.size <= 80)
}

test "each staff of the export gives every note's name, spot, finger and hand" (seed: u64) {
  current = Score.new(samples.with_rests(seed, samples.playable(seed, each(0, 1, 17, 18, 60))))
  staves = export(current).split_text("\n\n").list()[1..]
  expect staves.flat_map(staff => reading.read_staff(staff.lines()))
    == reading.expected(current, marks_locks: false)
}

test "a staff starts with the hand's position, even if it hasn't moved" {
  text = export(Score.new(Piece { notes: List.filled(40, Note { pitch: 60 }) }))
  expect text.lines().filter(line => line.starts_with("hand"))
    == ["hand    1", "hand    1", "hand    1"]
}

test "the export's heading names the piece's own tuning" {
  tuning = Tuning { strings: [38, 45, 50, 55, 57, 62] }
  expect export(Score.new(Piece { tuning })).starts_with("Tuning: D2 A2 D3 G3 A3 D4\n")
}

fn exported(names: Str, meter: Meter) -> Text {
  export(Score.new(Piece { ..samples.named(names), meter }))
}

fn staves_of(text: Str) -> List<List<Str>> {
  text.split_text("\n\n").list()[1..].map(staff => staff.lines())
}

test "a piece is exported with its pickup, its rest and a note that runs over a bar line" {
  expect exported("B3:e C4:q D4:w z:e E4 F4:q.", Meter { signature: :two_four, pickup: 12 }) == """
    Tuning: E2 A2 D3 G3 B3 E4
    Time: 2/4
    Fingers: 1 index to 4 little, 0 open string, < and > a stretch of one fret
    Hand: the fret that the index finger lies over

    Bar 0
    note    B3    C4  D4    z   E4    F4
       E4 |-----|---------|-----0---|-1---|
       B3 |-0---|-1---3---|---------|-----|
       G3 |-----|---------|---------|-----|
       D3 |-----|---------|---------|-----|
       A2 |-----|---------|---------|-----|
       E2 |-----|---------|---------|-----|
    length  e     q   w~    e   e     q.
    finger  0     1   3         0     1
    hand    1

    """
}

test "the export says that open strings are avoided, under the tuning and any signature" {
  var music = Piece { ..samples.named("E4"), avoids_open_strings: true }
  tuning = "Tuning: E2 A2 D3 G3 B3 E4"
  expect export(Score.new(music)).starts_with("{tuning}\nOpen strings: avoided\nFingers:")
  expect export(Score.new(music)).contains("B3 |-5---|")

  music.meter = Meter { signature: :three_eight }
  expect export(Score.new(music)).starts_with("{tuning}\nTime: 3/8\nOpen strings: avoided\n")
}

test "each staff holds whole bars, and has its first one's number" {
  text = exported("C4:q D4:e E4 F4 G4 ".repeat(20), Meter { signature: :three_four })
  expect text.lines()[1] == "Time: 3/4" and text.lines().all(line => line.size <= 80)

  staves = staves_of(text)
  expect staves.map(lines => "{lines[0]}") == [1, 4, 7, 10, 13, 16, 19].map(bar => "Bar {bar}")
  expect staves.map(lines => reading.read_staff(lines[1..]).size) == [15, 15, 15, 15, 15, 15, 10]
}

test "a bar that's too long for a staff goes on to the next, with no bar line at the break" {
  text = exported("C4:s ".repeat(24), Meter { signature: :twelve_eight })
  expect text.lines().all(line => line.size <= 80)

  [first, second] = staves_of(text) else panic("it takes two staves")
  expect first[0] == "Bar 1" and second[0] == "Bar 1, continued"
  expect reading.read_bar_lines(first[1..]) == List.filled(17, false)
  expect reading.read_staff(second[1..]).size == 7
}

test "any export has all its notes and bar lines, and splits only the bars that it must" (
  seed: u64,
  meter: Meter,
) {
  var music = Piece { ..samples.with_rests(seed, samples.playable(seed, 90)), meter }

  // Only a fast run makes bars that are too long.
  for edit note in music.notes[20..70] { note.length.value = :sixteenth }

  current = Score.new(music)
  text = export(current)
  expect text.is_ascii() and text.lines().all(line => line.size <= 80)
  expect staves_of(text).flat_map(lines => reading.read_staff(lines[1..]))
    == reading.expected(current, marks_locks: false)

  counted = reading.count_bars(music)
  var bar_lines = List<Bool>()
  for lines in staves_of(text) {
    bar = counted[bar_lines.size].bar
    if bar_lines.last() == false {
      expect lines[0] == "Bar {bar}, continued" and counted.count(note => note.bar == bar) > 17
    } else {
      expect lines[0] == "Bar {bar}"
    }

    bar_lines.append(reading.read_bar_lines(lines[1..]))
  }

  expect bar_lines == counted[..89].map(note => note.next_bar > note.bar) + [true]
}
