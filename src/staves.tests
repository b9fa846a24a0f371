import ./guitar { Spot }
import ./piece { Note, Piece }
import ./reading { Reading }
import ./samples

fn drawn(current: Editor, columns: Int, rows: Int) -> Frame {
  var frame = Frame.new((columns, rows))
  draw(edit frame, current)
  frame
}

fn with_cursor(music: Piece, cursor: Int) -> Editor {
  var current = Editor.new(music)
  current.move_cursor(cursor - current.cursor)
  current
}

fn staves_in(frame: Frame) -> List<List<Reading>> {
  frame.text().trim_end().split_text("\n\n").map(staff => reading.read_staff(staff.lines()))
}

// The right edge of a staff on the screen isn't a bar line.
fn bar_lines_in(frame: Frame) -> List<Bool> {
  text = frame.text().trim_end().replace("|\n", "\n")
  text.split_text("\n\n").list().flat_map(staff => reading.read_bar_lines(staff.lines()))
}

// Counts the notes on the screen up to and including the one whose name is highlighted.
fn highlighted_number(frame: Frame) -> Int? {
  var number = 0
  for runs in frame.runs() {
    if runs.is_empty() or not runs[0].text.starts_with("note") { continue }
    for run in runs {
      number += run.text.words().filter(word => word != "note").size
      if run.style.reverse { return number }
    }
  }

  none
}

type Columns = Int where 13 <= it <= 140  // The narrowest has room for one note.
type Rows = Int where 10 <= it <= 50      // The shortest has room for one staff.
type Count = Int where 1 <= it <= 120

test "the staves show the notes around the cursor, with none left out" (
  seed: u64,
  count: Count,
  columns: Columns,
  rows: Rows,
) {
  music = samples.with_bars(seed, samples.with_rests(seed, samples.with_conflicts(seed, count)))
  bar_lines = reading.count_bars(music).map(note => note.next_bar > note.bar)
  var current = Editor.new(music)
  whole = reading.expected(current.score, marks_locks: true)
  for cursor in [1, Int(seed % u64(count)) + 1, count] {
    current.move_cursor(cursor - current.cursor)
    frame = drawn(current, columns, rows)
    first = cursor - (highlighted_number(frame) else panic("the cursor is on the screen"))

    room = (columns - 9) / 4 * ((rows + 1) / 11)
    expect staves_in(frame).flat_map(staff => staff) == whole[first..].first_items(room)
    expect bar_lines_in(frame) == bar_lines[first..].first_items(room)
    expect first == 0 or count > room
  }
}

test "one staff carries on from another, and marks where there's more" {
  current = with_cursor(samples.playable(1, 12), 0)
  whole = reading.expected(current.score, marks_locks: true)
  frame = drawn(current, 29, 32)
  expect staves_in(frame) == [copy whole[..5], copy whole[5..10], copy whole[10..]]

  lines = frame.text().lines()
  expect [1, 12, 23].map(row => "{lines[row][6..7]}{lines[row][28..]}") == ["|>", "<>", "<|"]
}

test "a lock and a conflict have their own colors" {
  notes: List<Note> = [
    Note { pitch: 67 },
    Note { pitch: 69, lock: Spot { string: 1, fret: 5 } },
    Note { pitch: 69, lock: Spot { string: 1, fret: 6 } },
  ]

  runs = drawn(with_cursor(Piece { notes }, 0), 80, 10).runs()[1]
  expect ["3", "5*", "!*"].filter_map(mark => runs.first_where(run => run.text == mark)?.style)
    == [styles.strong, styles.locked, styles.conflict]
}
