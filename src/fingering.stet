// Finds the fingering that takes the least effort over a whole piece.
//
// Each note has a few dozen possible grips, and the effort of one depends only on the grip before
// it and the time between them. So this works back from the last note, finding for every grip the
// least effort that the later notes take. Then it goes forward, and picks the best grip for each.
import ./guitar { Spot }
import ./hand { Gap, Grip, effort }
import ./piece { Melody, Note }
import ./rhythm { max_notes }

// The grip plays the note where it may be played. It's silent only if there's no such spot.
pub spec fn suits(grip: Grip, note: Note, music: Melody) -> Bool {
  match grip.spot {
    some(spot) => music.allows(note, spot) and hand.reaches(grip.position, spot.fret)
    none => note.conflict(music.tuning) is not none
  }
}

// A rest has no grip, and a note has one that suits it.
spec fn goes_with(grip: Grip?, note: Note, music: Melody) -> Bool {
  if grip is some(held) { not note.is_rest and suits(held, note, music) } else { note.is_rest }
}

pub spec fn is_fingering(grips: [Grip?], music: Melody) -> Bool {
  grips.size == music.notes.size
    and every at in 0..grips.size { goes_with(grips[at], music.notes[at], music) }
}

// Returns the gap between the last note of these, and a note that follows them all.
fn gap_after(notes: [Note]) -> Gap {
  // The search and its claims both call this, so a slip here would change them alike. This claim
  // rules that out.
  claim every at, note in notes {
    if not note.is_rest and every later in at + 1..notes.size { notes[later].is_rest } {
      result.ticks == notes[at..].sum(each => each.length.ticks())
        and result.has_rest == (at < notes.size - 1)
    }
  }

  start = notes.find_last_where(note => not note.is_rest) else 0
  Gap { ticks: piece.duration(notes[start..]), has_rest: notes.last()?.is_rest == true }
}

// Where the hand was left.
spec fn last_grip(grips: [Grip?]) -> Grip? {
  if grips.is_empty() {
    none
  } else {
    grips[grips.size - 1] else last_grip(grips[..grips.size - 1])
  }
}

// The grips may be for just the first of the notes.
pub spec fn total_effort(grips: [Grip?], music: Melody) -> Int {
  require grips.size <= music.notes.size

  if grips.is_empty() { return 0 }
  at = grips.size - 1
  earlier = total_effort(grips[..at], music)
  grip = grips[at] else return earlier
  earlier + effort(last_grip(grips[..at]), gap_after(music.notes[..at]), grip)
}

pub spec fn is_best(grips: [Grip?], music: Melody) -> Bool {
  is_fingering(grips, music) and every other: List<Grip?> {
    if is_fingering(other, music) { total_effort(grips, music) <= total_effort(other, music) }
  }
}

// Rule 2 in NOTES.md, by README.md's weights and not by what the search adds up. Comfort only
// breaks a tie, however long the piece is.
pub proof fn nothing_moves_less(music: Melody, chosen: [Grip?], other: List<Grip?>) {
  require is_best(chosen, music), is_fingering(other, music)
  claim total_movement(chosen, music) <= total_movement(other, music)
  claim if total_movement(chosen, music) == total_movement(other, music) {
    total_discomfort(chosen) <= total_discomfort(other)
  }

  effort_has_two_parts(chosen, music)
  effort_has_two_parts(other, music)
}

proof fn effort_has_two_parts(grips: [Grip?], music: Melody) {
  require grips.size <= music.notes.size
  claim total_effort(grips, music)
    == total_movement(grips, music) * hand.per_unit_of_movement + total_discomfort(grips)
  claim 0 <= total_discomfort(grips) <= grips.size * hand.max_discomfort

  if grips.size > 0 { effort_has_two_parts(grips[..grips.size - 1], music) }
}

spec fn total_discomfort(grips: [Grip?]) -> Int {
  grips.sum(grip => if grip is some(held) { hand.listed_discomfort(held) } else { 0 })
}

spec fn total_movement(grips: [Grip?], music: Melody) -> Int {
  require grips.size <= music.notes.size

  if grips.is_empty() { return 0 }
  at = grips.size - 1
  earlier = total_movement(grips[..at], music)
  grip = grips[at] else return earlier
  earlier + hand.listed_movement(last_grip(grips[..at]), gap_after(music.notes[..at]), grip)
}

// A way to play a note, and the least effort that all of the later notes then take.
data Choice { grip: Grip, remaining: i128 }

// The ways to play a note, and the gap before it. A rest has the row of whatever follows it, and
// the end of the piece has no choices.
data Row { gap: Gap = Gap { ticks: 0 }, choices: List<Choice> = [] }

// Returns a grip for each note, and none for each rest.
pub fn best(music: Melody) -> List<Grip?> {
  claim is_best(result, music)

  by_note = choices_by_note(music)
  var grips = List<Grip?>(), previous: Grip? = none
  for at in 0..music.notes.size {
    invariant grips.size == at and previous == last_grip(grips)
    invariant every i in 0..at { goes_with(grips[i], music.notes[i], music) }

    // The grips so far can still be finished with the least total effort.
    invariant total_effort(grips, music) + least(previous, by_note[at]) == least(none, by_note[0])

    if music.notes[at].is_rest {
      grips.push(none)
    } else {
      previous = cheapest(previous, by_note[at]).grip
      grips.push(previous)
    }
  }

  prove every other: List<Grip?> {
    if is_fingering(other, music) { least(none, by_note[0]) <= total_effort(other, music) }
  } by {
    if is_fingering(other, music) { nothing_beats_the_table(music, by_note, other) }
  }

  grips
}

// The result ends with an empty row, which stands for the end of the piece.
fn choices_by_note(music: Melody) -> List<Row> {
  claim is_table(result, music)
  claim every row in result { is_within(row, music.notes.size) }

  count = music.notes.size
  var by_note = List.filled(count + 1, Row {})
  for at in reverse 0..count {
    // The rows from `at` on are finished.
    invariant every i in at..count { is_row(by_note[i], music, i, by_note[i + 1]) }

    invariant every row in by_note { is_within(row, count - at) }

    by_note[at] = row_for(music, at, by_note[at + 1])
  }

  by_note
}

fn row_for(music: Melody, at: Size, next: Row) -> Row {
  require at < music.notes.size
  proved require is_within(next, max_notes)
  claim is_row(result, music, at, next)

  if music.notes[at].is_rest { return next }
  grips = grips_for(music.notes[at], music)
  Row {
    gap: gap_after(music.notes[..at]),
    choices: grips.map(grip => Choice { grip, remaining: least_effort(grip, next) }),
  }
}

// Returns the least effort that the piece takes from this row on.
fn least_effort(previous: Grip?, row: Row) -> i128 {
  proved require is_within(row, max_notes)
  claim result == least(previous, row)

  first = row.choices.first() else return 0
  var lowest = effort(previous, row.gap, first.grip) + first.remaining
  for at, choice in row.choices {
    invariant lowest == least_among(previous, row.gap, row.choices[..max(at, 1)])

    // The search spends its time here, so it doesn't weigh a choice that has already lost.
    if choice.remaining >= lowest { continue }
    lowest = min(lowest, effort(previous, row.gap, choice.grip) + choice.remaining)
  }

  lowest
}

// A tie goes to the earlier choice.
fn cheapest(previous: Grip?, row: Row) -> Choice {
  require not row.choices.is_empty()
  proved require is_within(row, max_notes)
  claim row.choices.has(result)
  claim effort(previous, row.gap, result.grip) + result.remaining == least(previous, row)

  row.choices.min_by(choice => effort(previous, row.gap, choice.grip) + choice.remaining) else never
}

// Lists the grips from the nut upward, so that a tie goes to the lower position.
fn grips_for(note: Note, music: Melody) -> List<Grip> {
  require not note.is_rest
  claim every grip: Grip { result.has(grip) == suits(grip, note, music) }
  claim not result.is_empty()

  var grips = List<Grip>()
  sound = note.pitch else never
  is_in_conflict = note.conflict(music.tuning) is not none
  needs_fret = music.avoids_open_strings and note.lock is none and music.tuning.can_fret(sound)
  for position in 1..hand.last_position + 1 {
    invariant every grip: Grip {
      grips.has(grip) == (suits(grip, note, music) and grip.position < position)
    }

    if is_in_conflict { grips.push(Grip { position, spot: none }) }
    for string in 1..guitar.string_count + 1 {
      invariant every grip: Grip {
        grips.has(grip)
          == (suits(grip, note, music)
            and (grip.position, grip.spot?.string else 0) < (position, string))
      }

      spot = music.tuning.spot_on(string, sound) else continue
      if needs_fret and spot.fret == 0 { continue }
      if (note.lock is none or note.lock == spot) and hand.reaches(position, spot.fret) {
        grips.push(Grip { position, spot })
      }
    }
  }

  proof has_a_grip(note, music)
  grips
}

// The hand can reach every fret, and can wait through a conflict.
proof fn has_a_grip(note: Note, music: Melody) {
  require not note.is_rest
  claim any grip: Grip { suits(grip, note, music) }

  prove every spot: Spot {
    if music.allows(note, spot) {
      suits(Grip { position: spot.fret.clamp(1, hand.last_position), spot }, note, music)
    }
  }

  prove if note.conflict(music.tuning) is not none {
    suits(Grip { position: 1, spot: none }, note, music)
  }
}

// No choice has more effort remaining than this many notes could take, so the sums can't overflow.
spec fn is_within(row: Row, notes: Int) -> Bool {
  every choice in row.choices { 0 <= choice.remaining <= notes * hand.max_effort }
}

// What `least_effort` works out, for the proofs.
spec fn least(previous: Grip?, row: Row) -> Int { least_among(previous, row.gap, row.choices) }

spec fn least_among(previous: Grip?, gap: Gap, choices: [Choice]) -> Int {
  claim every choice in choices {
    result <= effort(previous, gap, choice.grip) + choice.remaining
  }

  claim choices.is_empty() or any choice in choices {
    result == effort(previous, gap, choice.grip) + choice.remaining
  }

  last = choices.last() else return 0
  by_last = effort(previous, gap, last.grip) + last.remaining
  if choices.size == 1 {
    by_last
  } else {
    min(least_among(previous, gap, choices[..choices.size - 1]), by_last)
  }
}

// The choices are exactly the grips that suit the note, and each has the right remaining effort.
spec fn is_row(row: Row, music: Melody, at: Int, next: Row) -> Bool {
  note = music.notes.get(at) else return false
  if note.is_rest { return row == next }
  row.gap == gap_after(music.notes[..at])
    and every choice in row.choices {
      suits(choice.grip, note, music) and choice.remaining == least(choice.grip, next)
    }
    and not row.choices.is_empty()
    and every grip: Grip {
      if suits(grip, note, music) {
        any choice in row.choices { choice.grip == grip }
      }
    }
}

spec fn is_table(by_note: [Row], music: Melody) -> Bool {
  by_note.size == music.notes.size + 1
    and by_note[music.notes.size].choices.is_empty()
    and every at in 0..music.notes.size { is_row(by_note[at], music, at, by_note[at + 1]) }
}

// However the first notes are fingered, the best way to go on from there is no better than the
// table's best from the start.
proof fn nothing_beats_the_table(music: Melody, by_note: [Row], start: [Grip?]) {
  require is_table(by_note, music), start.size <= music.notes.size
  require every at in 0..start.size { goes_with(start[at], music.notes[at], music) }
  claim least(none, by_note[0])
    <= total_effort(start, music) + least(last_grip(start), by_note[start.size])

  if start.size > 0 {
    at = start.size - 1
    nothing_beats_the_table(music, by_note, start[..at])

    // The last grip is one of its note's choices, so the best of those is no worse.
    prove if start[at] is some(grip) {
      least(last_grip(start[..at]), by_note[at])
        <= effort(last_grip(start[..at]), by_note[at].gap, grip) + least(grip, by_note[at + 1])
    }
  }
}
