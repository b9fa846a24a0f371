import ./piece { Note, Piece }
import ./samples

fn drawn(notes: List<Note>, columns: Int) -> List<Text> {
  var frame = Frame.new((columns, rows))
  draw(edit frame, Editor.new(Piece { notes }))
  frame.text().lines().map(line => "{line.trim_end()}")
}

test "the neck shows the hand, the finger that plays, and the other places for the note" {
  expect drawn([Note { pitch: 62 }], 48).join("\n") == """
    fingers   1  2  3  4
       E4   ╟─·┼─·┼─·┼─·┼──┼──┼──┼──┼──┼──┼──┼──┼──┼
       B3   ╟─·┼─·┼─3┼─·┼──┼──┼──┼──┼──┼──┼──┼──┼──┼
       G3   ╟─·┼─·┼─·┼─·┼──┼──┼─o┼──┼──┼──┼──┼──┼──┼
       D3   ╟─·┼─·┼─·┼─·┼──┼──┼──┼──┼──┼──┼──┼─o┼──┼
       A2   ╟─·┼─·┼─·┼─·┼──┼──┼──┼──┼──┼──┼──┼──┼──┼
       E2   ╟─·┼─·┼─·┼─·┼──┼──┼──┼──┼──┼──┼──┼──┼──┼
              1     3     5     7     9       12
    """
}

test "an open string is behind the nut" {
  expect drawn([Note { pitch: 64 }], 80)[1].starts_with("   E4  0╟")
}

test "a stretched finger is drawn over the fret that it plays" {
  low = Note { pitch: 41 }
  high = Note { pitch: 45, lock: Spot { string: 6, fret: 5 } }
  expect drawn([high, high, low], 80)[0] == "fingers   1     2  3  4"
  expect drawn([low, low, high], 80)[0] == "fingers   1  2  3     4"
}

test "a wrong lock is marked, with no hand" {
  lines = drawn([Note { pitch: 64, lock: Spot { string: 1, fret: 1 } }], 80)
  expect lines[0].is_empty() and lines[1].starts_with("   E4  o╟─!┼")
}

test "a narrow screen still shows the note, wherever it is" {
  fret = each(1..=22)
  line = drawn([Note { pitch: 40 + fret, lock: Spot { string: 6, fret } }], 30)[6]
  expect line[nut_column..].chars.any(mark => mark.is_digit())
}

test "a narrow screen still shows a wrong lock, however far it is from the hand" {
  expect drawn([Note { pitch: 64, lock: Spot { string: 1, fret: 20 } }], 60)[1].contains("!")
}

test "a screen that's narrower than the hand shows the finger that plays" {
  expect drawn([Note { pitch: 41 }], 18)[6].contains("1")
  expect drawn([Note { pitch: 86 }], 18)[1].contains("4┼")
}

// Reads the neck by its wires and by the fret numbers below it. Returns the frets that are in
// sight, and each mark by its string and fret. The fingers above the neck count as string 0.
fn read_neck(frame: Frame) -> (List<Int>, Map<(Int, Int), Char>) {
  lines = frame.text().lines().map(line => line.char_list())
  wires =
    List.filled_by(lines[1].size, column => column).filter(column => lines[1][column] is '╟' | '┼')

  var first_frets = Set<Int>()
  numbers = frame.text().lines()[7].pad_end(frame.columns)
  for at in 1..wires.size {
    if numbers[wires[at - 1] + 1..=wires[at]].trim().to_int() is some(fret) {
      first_frets.add(fret - at + 1)
    }
  }

  [first] = first_frets.keys() else panic("the fret numbers agree")
  var marks = Map<(Int, Int), Char>()
  for string in 0..=6 {
    for column, mark in lines[string] {
      if column < wires[0] - 1 or mark is ' ' | '─' | '╟' | '┼' { continue }
      passed = wires.count(wire => wire < column)
      marks[(string, if passed == 0 { 0 } else { first + passed - 1 })] = mark
    }
  }

  ([0] + List.filled_by(wires.size - 1, at => first + at), marks)
}

// Returns what the neck should show for a note, on a screen that's wide enough for all of it.
fn expected_marks(note: Note, grip: Grip, tuning: Tuning) -> Map<(Int, Int), Char> {
  var marks = Map<(Int, Int), Char>()
  for finger in 1..=4 {
    spot = grip.spot else break
    fret = if grip.finger() == finger { spot.fret } else { grip.position + finger - 1 }
    for string in 0..=6 {
      marks[(string, fret)] = if string == 0 { digit(finger) } else { '·' }
    }
  }

  sound = note.pitch else panic("it's not a rest")
  for index, open in tuning.strings { marks[(6 - index, sound - open)] = 'o' }
  if (grip.spot else note.lock) is some(spot) {
    marks[(spot.string, spot.fret)] = grip.finger().map(digit) else '!'
  }

  marks
}

fn digit(number: Int) -> Char { "01234".char_list()[number] }

// The narrowest has three frets, so that one of them is numbered.
type Columns = Int where 18 <= it <= 160

test "each mark is on the string and the fret that it means, in any tuning" (
  seed: u64,
  columns: Columns,
) {
  var current = Editor.new(samples.with_conflicts(seed, 12))
  while current.selection() is some((note, grip)) {
    var frame = Frame.new((columns, rows))
    draw(edit frame, current)
    (frets, marks) = read_neck(frame)

    var expected = expected_marks(note, grip, current.tuning())
    expected.retain((place, _) => frets.has(place.1))
    expect marks == expected
    expect columns < 75 or frets == List.filled_by(23, fret => fret)
    if (grip.spot else note.lock) is some(spot) { expect frets.has(spot.fret) }

    names = frame.text().lines()[1..=6].map(line => line[..5].trim())
    expect names.reversed().join(" ") == current.tuning().names()
    current.move_cursor(-1)
  }
}

test "at a rest, the neck has no hand on it" {
  expect drawn(samples.named("D4 z").notes, 80) == drawn([], 80)
}
