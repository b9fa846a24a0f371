// Describes the piece and the selected note in words.
import ./editor { Editor }
import ./hand { Grip }
import ./pitch

pub fn of_piece(current: Editor) -> Text {
  grips = current.score.grips
  var shifts = 0
  for at in 1..grips.size {
    if grips[at].position != grips[at - 1].position { shifts += 1 }
  }

  stretches = grips.count(grip => grip.is_stretch())
  [
    grips.size.with_noun("note", "notes"),
    shifts.with_noun("shift", "shifts"),
    stretches.with_noun("stretch", "stretches"),
  ].join(", ")
}

pub fn of_selection(current: Editor) -> Text {
  if current.notes().is_empty() {
    return "Type a to g to enter a melody. A capital is a sharp."
  }

  (note, grip) = current.selection() else return "A note that you enter here goes before the first."

  lock = if note.lock is none { "" } else { ", locked" }
  "Note {current.cursor}, {pitch.name(note.pitch)}: {of_grip(grip)}{lock}"
}

fn of_grip(grip: Grip) -> Text {
  (some(spot), some(finger)) = (grip.spot, grip.finger()) else return "can't be played"
  if spot.fret == 0 { return "string {spot.string} open, hand at {grip.position}" }

  stretch = if grip.is_stretch() { " stretched" } else { "" }
  "string {spot.string}, fret {spot.fret}, finger {finger}{stretch}, hand at {grip.position}"
}
