// Reads tablature from its text, for the tests of the screen and of the export.
import ./hand { Grip }
import ./piece { Piece }
import ./pitch
import ./score { Score }

// All that a staff says of one note. Each mark is a string's number, its name, and what's on it.
pub data Reading {
  name: Text,
  marks: List<(Int, Text, Text)>,
  length: Text,
  finger: Text,
  hand: Text,
}

// Returns each word after a line's label, by its column.
fn words_of(line: Str) -> Map<Int, Text> {
  var words = Map<Int, Text>(), start = 8
  for column in 8..line.size {
    if line[column] is ' ' | '-' | '|' {
      start = column + 1
    } else {
      words[start] = line[start..=column]
    }
  }

  words
}

// Reads one staff without looking at those before it, as someone who has turned a page would.
pub fn read_staff(lines: [Str]) -> List<Reading> {
  expect lines.size == 10
  expect lines[0].starts_with("note")
    and lines[7].starts_with("length")
    and lines[8].starts_with("finger")
    and lines[9].starts_with("hand")

  // A string's line ends with the edge of the staff.
  rows =
    lines.map(line => words_of(if line.starts_with(" ") { line[..line.size - 1] } else { line }))
  expect rows.all(row => row.all((column, _) => rows[0].has(column)))

  var readings = List<Reading>(), hand = ""
  for column, name in rows[0] {
    var marks = List<(Int, Text, Text)>()
    for string in 1..=6 {
      if rows[string].get(column) is some(mark) {
        marks.push((string, lines[string][..5].trim(), mark))
      }
    }

    // A position holds until the next is written, but a rest has only what's written under it.
    written = rows[9].get(column) else ""
    if not written.is_empty() { hand = written }
    readings.push(Reading {
      name,
      marks,
      length: rows[7].get(column) else "",
      finger: rows[8].get(column) else "",
      hand: if name == "z" { written } else { hand },
    })
  }

  readings
}

// Says of each note on a staff whether a bar line follows it, through all of the strings.
pub fn read_bar_lines(lines: [Str]) -> List<Bool> {
  columns = words_of(lines[0]).keys()
  List.filled_by(columns.size, at => {
    counts =
      lines[1..=6].map(line => line[columns[at]..(columns.get(at + 1) else line.size)].count("|"))
    expect counts.all(count => count == counts[0] and count <= 1)
    counts[0] == 1
  })
}

// The bars of a note's first and last ticks, and of the tick after it.
pub data Counted { bar: Int, last_bar: Int, next_bar: Int }

// Counts through the piece a tick at a time. With no signature, it's all one bar.
pub fn count_bars(music: Piece) -> List<Counted> {
  meter = music.meter else return music.notes.map(_ => Counted { bar: 1, last_bar: 1, next_bar: 1 })
  [beats, unit] =
    meter.signature.title.split('/').filter_map(part => part.to_int()) else panic("it's a fraction")
  var counted = List<Counted>(), bar = 1, left = 96 * beats / unit
  if meter.pickup > 0 { (bar, left) = (0, meter.pickup) }
  for note in music.notes {
    var found = Counted { bar, last_bar: bar, next_bar: bar }
    for _ in 0..note.length.ticks() {
      found.last_bar = bar
      left -= 1
      if left == 0 { (bar, left) = (bar + 1, 96 * beats / unit) }
    }

    counted.push(Counted { ..found, next_bar: bar })
  }

  counted
}

// Returns what the tablature of this score should say.
pub fn expected(current: Score, marks_locks: Bool) -> List<Reading> {
  counted = count_bars(current.music)
  List.filled_by(current.grips.size, at => {
    note = current.music.notes[at]
    length = "{note.length}{if counted[at].last_bar > counted[at].bar { "~" } else { "" }}"
    sound = note.pitch else return Reading { name: "z", marks: [], length, finger: "", hand: "" }
    grip = current.grips[at] else panic("a note has a grip")
    var marks = List<(Int, Text, Text)>()
    if (grip.spot else note.lock) is some(spot) {
      fret: Text = if grip.spot is none { "!" } else { "{spot.fret}" }
      lock = if marks_locks and note.lock is not none { "*" } else { "" }
      open = pitch.name(current.music.tuning.strings[6 - spot.string])
      marks.push((spot.string, open, "{fret}{lock}"))
    }

    Reading {
      name: pitch.name(sound),
      marks,
      length,
      finger: finger_of(grip),
      hand: "{grip.position}",
    }
  })
}

fn finger_of(grip: Grip) -> Text {
  spot = grip.spot else return "!"
  if spot.fret == 0 {
    "0"
  } else {
    ["1<", "1", "2", "3", "4", "4>"][spot.fret - grip.position + 1]
  }
}
