// Arranges the screen. This runs several times for each key, so only handlers change the state.
import extra/term_ui as ui
import extra/tui
import ./app { App }
import ./dialogs
import ./fretboard
import ./keys
import ./staves
import ./status
import ./styles
import ./tablature
import ./tuner

// On a shorter screen, the tablature comes first. The title and the status take three rows, and the
// keys take two.
const rows_for_keys = tablature.staff_rows + 3 + 2
const rows_for_fretboard = rows_for_keys + fretboard.rows + 1

pub fn show(edit app: App) {
  claim never uses App.open  // That would drop the piece, with no question and no undo.

  ui.with_size((columns, rows) => {
    keys.handle(edit app, tablature.notes_per_staff(columns))
    show_title(app, columns)
    ui.canvas((edit frame) => staves.draw(edit frame, app.editor))
    if rows >= rows_for_fretboard {
      // A notice that wraps takes the blank row below the fretboard, and not one of the staff's.
      gap = if tui.display_width(app.notice?.text() else "") > columns { 0 } else { 1 }
      ui.canvas(
        height: :fixed(fretboard.rows + gap),
        (edit frame) => fretboard.draw(edit frame, app.editor),
      )
    }

    show_status(app)
    if rows >= rows_for_keys { show_keys(app) }
  })

  dialogs.show(edit app)
}

// What's kept of the file's name, however crowded the title is.
const shortest_name = 8

// The name is cut to make room. Then the tuning is left out, since each staff shows it, and then
// the counts are cut. The mark for unsaved work always stays.
fn show_title(app: App, columns: Size) {
  name = "{app.piece_file.path.display()}"
  mark = if app.has_unsaved_changes() { " (unsaved)" } else { "" }
  tuning = "  {tuner.title(app.editor.tuning())}"
  counts = "  {status.of_piece(app.editor)}"

  room = columns - 2 - mark.size - counts.size  // There's a column of padding at each end.
  shows_tuning = room - tuning.size >= shortest_name
  room_for_name = if shows_tuning { room - tuning.size } else { max(room, shortest_name) }
  ui.row(padding: (1, 0), style: styles.title, () => {
    ui.label(name, width: :fixed(min(tui.display_width(name), room_for_name)))
    ui.label(mark, width: :fixed(mark.size))
    ui.spacer()
    if shows_tuning { ui.label(tuning) }
    ui.label(counts)
  })
}

fn show_status(app: App) {
  ui.label(status.of_selection(app.editor))
  match app.notice {
    some(notice) => ui.text(notice.text(), style: styles.notice)
    none => ui.label(status.advice(app.editor), style: styles.conflict)
  }
}

fn show_keys(app: App) {
  ui.column(style: styles.faint, () => {
    ui.label(
      if app.editor.score.music.conflicts().is_empty() {
        "a-g A-G note  z rest  +-[] pitch  12486.3 length  mp bars  ↑↓ string  space lock"
      } else {
        "n next conflict  K keep all on their strings  L unlock all in conflict"
      }
    )

    ui.label("←→ move  x del  t tune  o fret  u undo  r redo  s save  w export  ? help  q quit")
  })
}
