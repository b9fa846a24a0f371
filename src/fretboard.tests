import ./piece { Note, Piece }

fn drawn(notes: List<Note>, columns: Int) -> List<Text> {
  var frame = Frame.new((columns, rows))
  draw(edit frame, Editor.new(Piece { notes }))
  frame.text().lines().map(line => "{line.trim_end()}")
}

test "it shows the hand, the finger that plays, and the other places for the note" {
  expect drawn([Note { pitch: 62 }], 48).join("\n") == """
    fingers   1  2  3  4
       E4   ╟─·┼─·┼─·┼─·┼──┼──┼──┼──┼──┼──┼──┼──┼──┼
       B3   ╟─·┼─·┼─3┼─·┼──┼──┼──┼──┼──┼──┼──┼──┼──┼
       G3   ╟─·┼─·┼─·┼─·┼──┼──┼─o┼──┼──┼──┼──┼──┼──┼
       D3   ╟─·┼─·┼─·┼─·┼──┼──┼──┼──┼──┼──┼──┼─o┼──┼
       A2   ╟─·┼─·┼─·┼─·┼──┼──┼──┼──┼──┼──┼──┼──┼──┼
       E2   ╟─·┼─·┼─·┼─·┼──┼──┼──┼──┼──┼──┼──┼──┼──┼
              1     3     5     7     9       12
    """
}

test "an open string is behind the nut" {
  expect drawn([Note { pitch: 64 }], 80)[1].starts_with("   E4  0╟")
}

test "a stretched finger is drawn over the fret that it plays" {
  low = Note { pitch: 41 }
  high = Note { pitch: 45, lock: Spot { string: 6, fret: 5 } }
  expect drawn([high, high, low], 80)[0] == "fingers   1     2  3  4"
  expect drawn([low, low, high], 80)[0] == "fingers   1  2  3     4"
}

test "a wrong lock is marked, with no hand" {
  lines = drawn([Note { pitch: 64, lock: Spot { string: 1, fret: 1 } }], 80)
  expect lines[0].is_empty() and lines[1].starts_with("   E4  o╟─!┼")
}

test "a narrow screen still shows the note, wherever it is" {
  fret = each(1..=22)
  line = drawn([Note { pitch: 40 + fret, lock: Spot { string: 6, fret } }], 30)[6]
  expect line[nut_column..].chars.any(mark => mark.is_digit())
}
