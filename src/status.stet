// Describes the piece and the selected note in words.
import ./editor { Editor }
import ./hand { Grip }
import ./pitch

pub fn of_piece(current: Editor) -> Text {
  var notes = 0, shifts = 0, stretches = 0, position: hand.Position? = none
  for held in current.score.grips {
    grip = held else continue
    notes += 1
    if position is some(before) and before != grip.position { shifts += 1 }
    if grip.is_stretch() { stretches += 1 }
    position = grip.position
  }

  conflicts = current.score.music.conflicts().size
  var counts: List<Text> = [
    notes.with_noun("note", "notes"),
    shifts.with_noun("shift", "shifts"),
    stretches.with_noun("stretch", "stretches"),
  ]

  if of_bars(current) is some(text) { counts.insert(0, text) }
  if current.avoids_open_strings() { counts.insert(0, "fretted") }

  // This comes first, where a narrow screen won't cut it off.
  if conflicts > 0 {
    counts.insert(0, conflicts.with_noun("CONFLICT", "CONFLICTS"))
  }

  counts.join(", ")
}

// Returns the signature and the selection's bar.
fn of_bars(current: Editor) -> Text? {
  title = (try current.meter()).signature.title
  if current.cursor == 0 { return title }
  place = try current.score.place(current.cursor - 1)
  "{title} bar {place.bar}"
}

pub fn of_selection(current: Editor) -> Text {
  if current.notes().is_empty() {
    return "Type a to g to enter a melody. A capital is a sharp."
  }

  if current.cursor == 0 { return "A note that you enter here goes before the first." }
  (note, grip) = current.selection() else return "Rest"

  number = current.notes()[..current.cursor].count(each => not each.is_rest)
  heading = "Note {number}, {note.name()}"
  match note.conflict(current.tuning()) {
    some(:out_of_range) => "{heading}: no string can play it in this tuning"
    some(:wrong_lock(spot)) => {
      sound = pitch.name(current.tuning().pitch_at(spot))
      "{heading}: locked at string {spot.string}, fret {spot.fret}, which now sounds {sound}"
    }
    none => "{heading}: {of_grip(grip)}{if note.lock is none { "" } else { ", locked" }}"
  }
}

// Says how to settle the selected note's conflict, or else how to find one. It's empty if there
// are none.
pub fn advice(current: Editor) -> Text {
  if current.selection() is some((note, _)) and note.conflict(current.tuning()) is some(conflict) {
    if conflict is :out_of_range {
      return "Conflict: [ or ] changes its octave, x deletes it, t retunes."
    }

    others = "↑↓ tries another string, space unlocks it."
    return match note.settled(:keep_string, current.tuning())?.lock {
      some(spot) => "Conflict: k moves it to fret {spot.fret}, {others}"
      none => "Conflict: {others}"
    }
  }

  if current.score.music.conflicts().is_empty() { "" } else { "Press n for the next conflict." }
}

fn of_grip(grip: Grip) -> Text {
  (some(spot), some(finger)) = (grip.spot, grip.finger()) else panic("it's not in conflict")
  if spot.fret == 0 { return "string {spot.string} open, hand at {grip.position}" }

  stretch = if grip.is_stretch() { " stretched" } else { "" }
  "string {spot.string}, fret {spot.fret}, finger {finger}{stretch}, hand at {grip.position}"
}
