fn grip(position: Position, string: guitar.StringNumber, fret: Fret) -> Grip {
  Grip { position, spot: Spot { string, fret } }
}

test "each finger has a fret, and the outer two stretch one further" {
  frets: List<Fret> = [0, 4, 5, 6, 7, 8, 9]
  expect frets.filter_map(fret => grip(5, 1, fret).finger()) == [0, 1, 1, 2, 3, 4, 4]
  expect frets.filter(fret => grip(5, 1, fret).is_stretch()) == [4, 9]

  fret = each(0..=22)
  expect reaches(5, fret) == frets.has(fret)
}

test "the weights of the movements are those in the README" {
  start = grip(2, 3, 2)
  expect movement(none, start) == 0
  expect movement(start, start) == 0
  expect movement(start, grip(2, 2, 4)) == 0            // The next string, under another finger.
  expect movement(none, grip(2, 3, 1)) == 30            // A stretch.
  expect movement(start, grip(5, 3, 6)) == 60 + 3 * 20  // A shift of three frets.
  expect movement(grip(2, 3, 0), grip(5, 3, 6)) == 30 + 3 * 20
  expect movement(start, grip(2, 2, 2)) == 20      // The first finger hops.
  expect movement(start, grip(2, 6, 4)) == 2 * 10  // Two strings are skipped.
  expect movement(grip(1, 3, 0), grip(1, 2, 0)) == 0
}

// The note is under the given finger, or is an open string, or is in conflict.
fn any_kind_of_note(position: Position, finger: Finger) -> Grip {
  each(grip(position, 3, position + finger - 1), grip(position, 3, 0), Grip {
    position,
    spot: none,
  })
}

test "going past fret 12 weighs 200, whatever note the hand arrives on" {
  arrival = any_kind_of_note(13, finger: 2)
  expect movement(none, arrival) == 200
  expect movement(grip(12, 3, 12), arrival) == 200 + 60 + 20
  expect movement(grip(2, 3, 0), arrival) == 200 + 30 + 11 * 20
  expect movement(Grip { position: 12, spot: none }, arrival) == 200 + 60 + 20
}

test "staying there is free, and a shift from there weighs what any shift does" {
  (position, weight) = each((14, 0), (13, 60 + 20), (19, 60 + 5 * 20), (12, 60 + 2 * 20))
  expect movement(grip(14, 3, 14), any_kind_of_note(position, finger: 2)) == weight
}

test "fret 12 itself is free to start at" {
  expect movement(none, any_kind_of_note(12, finger: 4)) == 0
}

test "and so are those for comfort" {
  expect discomfort(grip(4, 3, 0)) == 0 and discomfort(grip(5, 3, 0)) == 3
  expect discomfort(grip(2, 3, 5)) == 1  // The little finger.
  expect discomfort(grip(7, 3, 8)) == 0 and discomfort(grip(8, 3, 8)) == 1
}

test "the hand still has to travel past a note that's in conflict" {
  expect movement(Grip { position: 1, spot: none }, grip(7, 3, 9)) == 60 + 6 * 20
}
