// Arranges the screen. This runs several times for each key, so only handlers change the state.
import extra/term_ui as ui
import ./app { App }
import ./fretboard
import ./keys
import ./staves
import ./status
import ./styles
import ./tablature

// On a shorter screen, the tablature comes first. Five rows are for the title, status and keys.
const rows_for_fretboard = tablature.staff_rows + fretboard.rows + 1 + 5

pub fn show(edit app: App) {
  ui.with_size((columns, rows) => {
    keys.handle(edit app, tablature.notes_per_staff(columns))
    ui.label(" {status.of_piece(app.editor)}", style: styles.title)
    ui.canvas((edit frame) => staves.draw(edit frame, app.editor))
    if rows >= rows_for_fretboard {
      ui.canvas(
        height: :fixed(fretboard.rows + 1),
        (edit frame) => fretboard.draw(edit frame, app.editor),
      )
    }

    ui.label(status.of_selection(app.editor))
    ui.label(app.notice, style: styles.notice)
    ui.label(
      "a-g note  +- semitone  [] octave  ↑↓ string  space lock  x delete",
      style: styles.faint,
    )
    ui.label("u undo  r redo  q quit", style: styles.faint)
  })
}
