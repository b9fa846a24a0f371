import ./guitar { Spot }
import ./piece { Note, Piece }
import ./reading
import ./samples

test "a short piece, with a lock, a stretch and a shift" {
  notes: List<Note> = [
    Note { pitch: 41 },
    Note { pitch: 45, lock: Spot { string: 6, fret: 5 } },
    Note { pitch: 50 },
    Note { pitch: 75 },
  ]

  expect export(Score.new(Piece { notes })) == """
    Tuning: E2 A2 D3 G3 B3 E4
    Fingers: 1 index to 4 little, 0 open string, < and > a stretch of one fret
    Hand: the fret that the index finger lies over

    note    F2  A2  D3  D#5
       E4 |-------------11--|
       B3 |-----------------|
       G3 |-----------------|
       D3 |---------0-------|
       A2 |-----------------|
       E2 |-1---5-----------|
    length  q   q   q   q
    finger  1<  4   0   4
    hand    2           8

    """
}

test "a piece with a conflict isn't exported" {
  expect export(Score.new(Piece { notes: [Note { pitch: 38 }] })) fails HasConflicts {}
}

// Reads tablature as a guitarist would, by the name on each line and the frets from left to right.
fn pitches_read_from(text: Str) -> List<Int> {
  var heard = List<Int>()
  for staff in text.split_text("\n\n").list()[1..] {
    var by_column = List<(Int, Int)>()
    for line in staff.lines() {
      (name, some(frets)) = line.cut('|') else continue
      open = List.filled_by(116, i => i + 12).first_where(sound => pitch.name(sound) == name.trim())
        else panic("each line is named")
      for column in 1..frets.size {
        if frets[column - 1] == '-' and frets[column..].cut('-').0.to_int() is some(fret) {
          by_column.push((column, open + fret))
        }
      }
    }

    heard.append(by_column.sorted().map(((_, sound)) => sound))
  }

  heard
}

test "playing the export sounds the melody, in any tuning" (tuning: Tuning, spots: List<Spot>) {
  notes = (spots + spots).map(spot => Note { pitch: tuning.pitch_at(spot) })
  text = export(Score.new(Piece { tuning, notes }))
  expect pitches_read_from(text) == notes.filter_map(note => Int(try note.pitch))
  expect text.is_ascii() and text.lines().all(line => line.size <= 80)
}

test "each staff of the export gives every note's name, spot, finger and hand" (seed: u64) {
  current = Score.new(samples.with_rests(seed, samples.playable(seed, each(0, 1, 17, 18, 60))))
  staves = export(current).split_text("\n\n").list()[1..]
  expect staves.flat_map(staff => reading.read_staff(staff.lines()))
    == reading.expected(current, marks_locks: false)
}

test "a staff starts with the hand's position, even if it hasn't moved" {
  text = export(Score.new(Piece { notes: List.filled(40, Note { pitch: 60 }) }))
  expect text.lines().filter(line => line.starts_with("hand"))
    == ["hand    1", "hand    1", "hand    1"]
}

test "the export's heading names the piece's own tuning" {
  tuning = Tuning { strings: [38, 45, 50, 55, 57, 62] }
  expect export(Score.new(Piece { tuning })).starts_with("Tuning: D2 A2 D3 G3 A3 D4\n")
}
