// Draws the neck, with the hand as it is at the cursor.
import extra/tui { Frame, Style }
import ./editor { Editor }
import ./guitar { Fret, Spot, Tuning, last_fret, string_count }
import ./hand { Grip }
import ./pitch
import ./styles

// The fingers are on the first row, each string's row is its number, and fret numbers come last.
pub const rows = string_count + 2

const nut_column = 8
const inlays = [3, 5, 7, 9, 12, 15, 17, 19, 21]

// The frets that fit on the screen, and how many columns each takes.
data Window { first: Int, last: Int, fret_width: Int }

// On a narrow screen, the window follows the hand, as far as it can without hiding `marked`. That's
// the selected note's fret or its wrong lock's, and may be 0, which is always in sight.
fn Window.new(columns: Int, position: hand.Position, marked: Fret) -> Window {
  claim 1 <= result.first <= result.last <= last_fret
  claim marked == 0 or result.first <= marked <= result.last
  claim if columns >= 75 { result.first == 1 and result.last == last_fret }
  claim if columns >= 12 {
    nut_column + 1 + (result.last - result.first + 1) * result.fret_width <= columns
  }

  room = columns - nut_column - 1
  fret_width = (room / last_fret).clamp(3, 6)
  count = (room / fret_width).clamp(1, last_fret)
  var first = (position + 2 - count / 2).clamp(1, last_fret - count + 1)
  if marked > 0 { first = first.clamp(marked - count + 1, marked) }
  Window { first, last: first + count - 1, fret_width }
}

// Writes in the middle of a fret, or behind the nut for an open string.
fn Window.put(self, edit frame: Frame, fret: Int, row: Int, text: Str, style: Style) {
  if fret == 0 { return frame.put(nut_column - 1, row, text, style) }
  if not @first <= fret <= @last { return }
  start = nut_column + 1 + (fret - @first) * @fret_width
  frame.put(start + (@fret_width - text.char_count()) / 2, row, text, style)
}

pub fn draw(edit frame: Frame, current: Editor) {
  selection = current.selection()
  window = match selection {
    some((note, grip)) =>
      Window.new(frame.columns, grip.position, (grip.spot else note.lock)?.fret else 0)
    none => Window.new(frame.columns, position: 1, marked: 0)
  }

  draw_neck(edit frame, window, current.tuning())
  (note, grip) = selection else return
  sound = note.pitch else panic("a rest has no grip")

  if grip.spot is not none { draw_hand(edit frame, window, grip) }
  for string in 1..=string_count {
    spot = current.tuning().spot_on(string, sound) else continue
    window.put(edit frame, spot.fret, string, "o", styles.strong)
  }

  if (grip.spot, grip.finger()) is (some(spot), some(finger)) {
    style = if note.lock is none { styles.hand } else { styles.locked }
    window.put(edit frame, spot.fret, spot.string, "{finger}", Style { ..style, reverse: true })
  } else if note.lock is some(spot) {
    window.put(edit frame, spot.fret, spot.string, "!", Style { ..styles.conflict, reverse: true })
  }
}

fn draw_neck(edit frame: Frame, window: Window, tuning: Tuning) {
  frets = "{"─".repeat(window.fret_width - 1)}┼".repeat(window.last - window.first + 1)
  nut = if window.first == 1 { "╟" } else { "┼" }
  for string in 1..=string_count {
    name = pitch.name(tuning.open_pitch(string)).pad_start(5).pad_end(nut_column)
    frame.put(0, string, "{name}{nut}{frets}", styles.faint)
  }

  for fret in window.first..=window.last {
    if fret == 1 or inlays.has(fret) {
      window.put(edit frame, fret, rows - 1, "{fret}", styles.plain)
    }
  }
}

// Each finger is over its own fret, unless it's the one that stretches to play the note.
fn draw_hand(edit frame: Frame, window: Window, grip: Grip) {
  frame.put(0, 0, "fingers", styles.faint)
  for finger in 1..=4 {
    is_playing = grip.finger() == finger
    fret = if is_playing and grip.spot is some(spot) {
      spot.fret
    } else {
      grip.position + finger - 1
    }

    window.put(edit frame, fret, 0, "{finger}", Style { ..styles.hand, reverse: is_playing })
    for string in 1..=string_count { window.put(edit frame, fret, string, "·", styles.hand) }
  }
}
