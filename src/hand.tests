fn grip(position: Position, string: guitar.StringNumber, fret: Fret) -> Grip {
  Grip { position, spot: Spot { string, fret } }
}

fn in_quarters(previous: Grip?, next: Grip) -> Int {
  movement(previous, Gap { ticks: Value.quarter.ticks }, next)
}

// The note is under the given finger, or is an open string, or is in conflict.
fn any_kind_of_note(position: Position, finger: Finger) -> Grip {
  each(grip(position, 3, position + finger - 1), grip(position, 3, 0), Grip {
    position,
    spot: none,
  })
}

// Adds up lengths such as "q e.".
fn gap_of(lengths: Str) -> Gap {
  Gap {
    ticks: lengths.words()
      .list()
      .sum(text => rhythm.Length.read(text)?.ticks() else panic("{text}")),
  }
}

test "each finger has a fret, and the outer two stretch one further" {
  frets: List<Fret> = [0, 4, 5, 6, 7, 8, 9]
  expect frets.filter_map(fret => grip(5, 1, fret).finger()) == [0, 1, 1, 2, 3, 4, 4]
  expect frets.filter(fret => grip(5, 1, fret).is_stretch()) == [4, 9]

  fret = each(0..=22)
  expect reaches(5, fret) == frets.has(fret)
}

test "the weights of the movements are those in the README" {
  start = grip(2, 3, 2)
  expect in_quarters(none, start) == 0
  expect in_quarters(start, start) == 0
  expect in_quarters(start, grip(2, 2, 4)) == 0            // The next string, under another finger.
  expect in_quarters(none, grip(2, 3, 1)) == 30            // A stretch.
  expect in_quarters(start, grip(5, 3, 6)) == 60 + 3 * 20  // A shift of three frets.
  expect in_quarters(grip(2, 3, 0), grip(5, 3, 6)) == 30 + 3 * 20
  expect in_quarters(start, grip(2, 2, 2)) == 20      // The first finger hops.
  expect in_quarters(start, grip(2, 6, 4)) == 2 * 10  // Two strings are skipped.
  expect in_quarters(grip(1, 3, 0), grip(1, 2, 0)) == 0
}

test "the weights for comfort are those in the README" {
  expect discomfort(grip(4, 3, 0)) == 0 and discomfort(grip(5, 3, 0)) == 3
  expect discomfort(grip(2, 3, 5)) == 1  // The little finger.
  expect discomfort(grip(7, 3, 8)) == 0 and discomfort(grip(8, 3, 8)) == 1
}

test "going past fret 12 weighs 200, whatever note the hand arrives on" {
  arrival = any_kind_of_note(13, finger: 2)
  expect in_quarters(none, arrival) == 200
  expect in_quarters(grip(12, 3, 12), arrival) == 200 + 60 + 20
  expect in_quarters(grip(2, 3, 0), arrival) == 200 + 30 + 11 * 20
  expect in_quarters(Grip { position: 12, spot: none }, arrival) == 200 + 60 + 20
}

test "staying past fret 12 is free, and a shift from there weighs what any shift does" {
  (position, weight) = each((14, 0), (13, 60 + 20), (19, 60 + 5 * 20), (12, 60 + 2 * 20))
  expect in_quarters(grip(14, 3, 14), any_kind_of_note(position, finger: 2)) == weight
}

test "fret 12 itself is free to start at" {
  expect in_quarters(none, any_kind_of_note(12, finger: 4)) == 0
}

test "the hand still has to travel past a note that's in conflict" {
  expect in_quarters(Grip { position: 1, spot: none }, grip(7, 3, 9)) == 60 + 6 * 20
}

test "a shift's weight goes by the time that there is for it" {
  (lengths, percent) = each(
    ("s3", 200),
    ("s.", 200),
    ("s s3", 200),
    ("e", 150),
    ("s3 e3", 150),
    ("e. s3", 150),
    ("q", 100),
    ("q. s s3", 100),
    ("h", 50),
    ("w. w.", 50),
  )

  expect movement(grip(2, 3, 2), gap_of(lengths), grip(5, 3, 6)) * 100 == (60 + 3 * 20) * percent
  expect movement(grip(2, 3, 0), gap_of(lengths), grip(5, 3, 6)) * 100 == (30 + 3 * 20) * percent
}

test "time scales nothing but a shift, not even the 200 for going past fret 12" {
  (gap, shift) = each((gap_of("s"), 160), (gap_of("h"), 40))
  expect movement(grip(12, 3, 12), gap, grip(13, 3, 14)) == 200 + shift
  expect movement(grip(2, 3, 2), gap, grip(2, 6, 1)) == 30 + 20 + 2 * 10
}

test "across a rest, a shift starts at 30, and a hop or a skipped string weighs nothing" {
  gap = Gap { ..gap_of("e e"), has_rest: true }
  expect movement(grip(2, 3, 2), gap, grip(5, 3, 6)) == 30 + 3 * 20
  expect movement(grip(2, 3, 2), gap, grip(2, 6, 2)) == 0
  expect movement(grip(2, 3, 2), gap, grip(2, 6, 1)) == 30  // A stretch still counts.
  expect movement(grip(14, 3, 14), gap, grip(14, 3, 15)) == 0
}
