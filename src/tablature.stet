// Lays out tablature as text, for the screen and for export alike. A staff has a row of note names,
// a row for each string, and then rows for the length, the finger and the hand's position.
import ./guitar { Tuning, string_count }
import ./hand { Grip }
import ./pitch
import ./score { Score }

pub const name_row = 0  // Each string's row is its number.
pub const length_row = string_count + 1
pub const finger_row = string_count + 2
pub const hand_row = string_count + 3
pub const staff_rows = string_count + 4

pub type Row = Int where 0 <= it < staff_rows

pub const label_width = 8
pub const cell_width = 4

const export_width = 80
const exported_bar_line = "|-"

pub fn is_string(row: Row) -> Bool { 1 <= row <= string_count }

// At least one, however narrow the page is.
pub fn notes_per_staff(width: Int) -> Int { max((width - label_width - 1) / cell_width, 1) }

// Returns what goes at the left of a row.
pub fn label(row: Row, tuning: Tuning) -> Text {
  if is_string(row) {
    return "{pitch.name(tuning.open_pitch(row))} |-".pad_start(label_width)
  }

  title = match row {
    tablature.length_row => "length"
    tablature.finger_row => "finger"
    tablature.hand_row => "hand"
    else => "note"
  }

  title.pad_end(label_width)
}

// Returns what the note or rest at `at` has in a row, on a staff that starts at `first`.
pub fn cell(current: Score, at: Size, row: Row, first: Size, marks_locks: Bool) -> Text {
  note = current.music.notes[at]
  grip = current.grips[at]
  text: Text = match row {
    tablature.name_row => note.name()
    tablature.length_row if current.place(at)?.runs_over == true => "{note.length}~"
    tablature.length_row => "{note.length}"
    tablature.finger_row => grip.map(finger_mark) else ""
    tablature.hand_row => hand_mark(current.grips[first..at], grip)
    else => match (grip?.spot, note.lock) {
      (some(spot), some(_)) if spot.string == row and marks_locks => "{spot.fret}*"
      (some(spot), _) if spot.string == row => "{spot.fret}"
      // A wrong lock's fret is left out, since someone might play it.
      (none, some(lock)) if lock.string == row => "!*"
      else => ""
    }
  }

  text.pad_end(cell_width, if is_string(row) { '-' } else { ' ' })
}

// The hand's position is only written where it changes, and at a staff's first note.
fn hand_mark(earlier_on_staff: [Grip?], grip: Grip?) -> Text {
  position = grip?.position else return ""
  previous = earlier_on_staff.last_where(each => each is not none) else return "{position}"
  if previous?.position == position { "" } else { "{position}" }
}

fn finger_mark(grip: Grip) -> Text {
  claim match grip.spot {
    none => result == "!"
    some(spot) if spot.fret == 0 => result == "0"
    some(spot) => match spot.fret - grip.position {
      -1 => result == "1<"
      0 => result == "1"
      1 => result == "2"
      2 => result == "3"
      3 => result == "4"
      4 => result == "4>"
      else => not hand.reaches(grip.position, spot.fret)
    }
  }

  finger = grip.finger() else return "!"
  if not grip.is_stretch() { "{finger}" } else if finger == 1 { "1<" } else { "4>" }
}

// Tablature with a conflict in it would be missing a note.
pub data HasConflicts {}

// Returns the whole piece as ASCII tablature.
pub fn export(current: Score) -> Text {
  claim fails == current.music.notes.any(note => note.conflict(current.music.tuning) is not none)

  if not current.music.conflicts().is_empty() { fail HasConflicts {} }

  var text = "Tuning: {current.music.tuning.names()}\n"
  if current.music.meter is some(meter) { text.add("Time: {meter.signature.title}\n") }
  if current.music.avoids_open_strings { text.add("Open strings: avoided\n") }
  text.add("Fingers: 1 index to 4 little, 0 open string, < and > a stretch of one fret\n")
  text.add("Hand: the fret that the index finger lies over\n")

  var first = 0
  while first < current.music.notes.size {
    end = staff_end(current, first)
    text.add("\n{staff_heading(current, first)}")
    for row in 0..staff_rows { text.add("{exported_row(current, first, end, row)}\n") }
    first = end
  }

  text
}

// A staff takes as many whole bars as fit, or else as many notes as fit.
fn staff_end(current: Score, first: Size) -> Size {
  require first < current.music.notes.size
  claim first < result <= current.music.notes.size

  var end = first + 1, last_bar_line: Size? = none
  var width = label_width + cell_width + 1  // The staff's right edge takes a column.
  while end < current.music.notes.size {
    if current.has_bar_line_after(end - 1) {
      last_bar_line = end
      width += exported_bar_line.size
    }

    width += cell_width
    if width > export_width { return last_bar_line else end }
    end += 1
  }

  end
}

fn splits_a_bar(current: Score, before: Size) -> Bool {
  0 < before < current.music.notes.size and current.place(before - 1)?.has_line_after == false
}

fn staff_heading(current: Score, first: Size) -> Text {
  place = current.place(first) else return ""
  "Bar {place.bar}{if splits_a_bar(current, before: first) { ", continued" } else { "" }}\n"
}

// The right edge stands for the last bar line, so a staff that stops within a bar is left open.
fn exported_row(current: Score, first: Size, end: Size, row: Row) -> Text {
  var line = label(row, current.music.tuning)
  for at in first..end {
    if at > first and current.has_bar_line_after(at - 1) {
      line.add(if is_string(row) { exported_bar_line } else { " ".repeat(exported_bar_line.size) })
    }

    line.add(cell(current, at, row, first, marks_locks: false))
  }

  if is_string(row) and not splits_a_bar(current, before: end) { line.add("|") }
  line.trim_end()
}
