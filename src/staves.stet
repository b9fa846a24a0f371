// Draws as much of the tablature as fits around the cursor.
import extra/tui { Frame, Style }
import ./editor { Editor }
import ./styles
import ./tablature { Row, cell_width, is_string, label_width, staff_rows }

// A blank row follows each staff but the last.
const staff_pitch = staff_rows + 1

pub fn draw(edit frame: Frame, current: Editor) {
  staff_size = tablature.notes_per_staff(frame.columns)
  staff_count = max((frame.rows + 1) / staff_pitch, 1)
  first = first_shown(max(current.cursor - 1, 0), current.notes().size, staff_size, staff_count)
  for staff in 0..staff_count {
    for row in 0..staff_rows {
      draw_row(
        edit frame,
        staff * staff_pitch,
        row,
        current,
        first + staff * staff_size,
        staff_size,
      )
    }
  }
}

// Keeps the note at `at` near the middle, to show what a lock does on both sides of it. Several
// staves scroll by a whole staff, and a lone one scrolls sideways.
fn first_shown(at: Int, count: Int, staff_size: Int, staff_count: Int) -> Int {
  require 0 <= at < max(count, 1), staff_size >= 1, staff_count >= 1
  claim 0 <= result <= at < result + staff_size * staff_count

  room = staff_size * staff_count
  step = if staff_count > 1 { staff_size } else { max(staff_size / 4, 1) }
  max(min(at - room / 2, count - room), 0).round_up(step)
}

fn draw_row(edit frame: Frame, top: Int, row: Row, current: Editor, first: Int, staff_size: Int) {
  y = top + row
  count = current.notes().size
  frame.put(0, y, tablature.label(row, current.tuning()), styles.faint)
  if is_string(row) {
    edge = if first + staff_size < count { ">" } else { "|" }
    frame.put(label_width, y, "{"-".repeat(staff_size * cell_width)}{edge}", styles.faint)
    if 0 < first < count { frame.put(label_width - 2, y, "<", styles.faint) }
    if first == 0 and current.cursor == 0 { frame.put(label_width - 1, y, "-", styles.title) }
  }

  for at in first..min(first + staff_size, count) {
    x = label_width + (at - first) * cell_width
    cell = tablature.cell(current.score, at, row, first, marks_locks: true)
    style = style_of(current, at, row)
    if at == current.cursor - 1 {
      frame.put(x, y, cell[..cell_width - 1], Style { ..style, reverse: true })
    } else {
      frame.put(x, y, cell.trim_chars("-"), style)
    }

    // No mark reaches a cell's last column, so a staff holds as many notes with bars as without.
    if is_string(row) and current.score.has_bar_line_after(at) {
      frame.put(x + cell_width - 1, y, "|", styles.faint)
    }
  }
}

fn style_of(current: Editor, at: Size, row: Row) -> Style {
  grip = current.score.grips[at] else return styles.plain
  spot = grip.spot else return styles.conflict
  if row == spot.string {
    if current.notes()[at].lock is none { styles.strong } else { styles.locked }
  } else if row >= tablature.finger_row {
    styles.hand
  } else {
    styles.plain
  }
}
