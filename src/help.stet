// The dialog that lists the keys and explains the marks.
import extra/term_ui as ui
import ./styles

const entries: List<(Text, Text)> = [
  ("a-g  A-G", "enter a note after the cursor, or its sharp"),
  ("+ -  ] [", "raise or lower it by a semitone, or by an octave"),
  ("1 2 4 8 6", "make it a whole, half, quarter, eighth or sixteenth"),
  (".  3", "turn its dot, or its triplet, on or off"),
  ("z", "enter a rest after the cursor"),
  ("← →", "move the cursor, as do Home, End, PgUp and PgDn"),
  ("↑ ↓", "move the note to another string, and lock it there"),
  ("space  l", "lock the note where it is, or unlock it"),
  ("x  Backspace", "delete the note or rest"),
  ("m", "step through the time signatures"),
  ("p", "start bar 1 here, with what's before it as a pickup"),
  ("t", "change the tuning"),
  ("o", "avoid open strings in the whole piece, or allow them"),
  ("n", "go to the next conflict"),
  ("k  K", "keep this conflict, or all, on its string at a new fret"),
  ("L", "unlock all the notes that are in conflict"),
  ("u r s w q", "undo, redo, save the piece, export the tablature, quit"),
  ("", ""),
  ("7*  !  ~", "a locked note, a conflict, a length over a bar line"),
  ("1<  4>", "the index finger stretches back, the little one forward"),
  ("hand", "the fret that the index finger lies over"),
  ("o  ·", "on the neck: the same pitch, the frets under the hand"),
]

// Returns true when it's closed.
pub fn show() -> Bool {
  var is_closed = false
  ui.dialog("help", "Help (Esc closes it)", width: :fixed(74), () => {
    for (keys, meaning) in entries {
      ui.row(() => {
        ui.label(keys, style: styles.strong, width: :fixed(14))
        ui.label(meaning)
      })
    }

    if ui.is_pressed(:escape) or ui.is_pressed(:char('?')) or ui.is_pressed(:char('q')) {
      is_closed = true
    }
  })

  is_closed
}
