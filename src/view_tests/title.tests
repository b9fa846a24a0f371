// The title, and what it gives up when it's crowded.
import system { FakeDisk }
import ../driver { frame_after, screen_after }
import ../typing { down, elise, locked_low_g }

with Fs, Disk, FileInfo, FileControl = FakeDisk.new()

type NameSize = Int where 1 <= it <= 100
type TitleColumns = Int where 40 <= it <= 160

test "the title says that a piece is unsaved, beside a tuning of my own and a conflict" {
  screen = frame_after("{locked_low_g}t{down}\r", name: "greensleeves").text()
  expect screen.contains("(unsaved)") and screen.contains("1 CONFLICT")
}

test "the title says fretted just before the signature and the counts, while that's so" {
  (typed, ending) = each(
    ("o", "Standard  fretted, 0 notes, 0 shifts, 0 stretches"),
    ("om", "  fretted, 4/4, 0 notes, 0 shifts, 0 stretches"),
    ("{elise}o", "  fretted, 3/8 bar 4, 20 notes, 0 shifts, 2 stretches"),
    ("o{locked_low_g}t2\r", "  1 CONFLICT, fretted, 2 notes, 0 shifts, 0 stretches"),
  )

  screen = screen_after(typed)
  expect screen.lines()[0].trim_end().ends_with(ending) and screen.contains("(unsaved)")
  expect not screen_after("{typed}o").contains("fretted")
}

test "the title shows its warnings on 40 columns or more, whatever else is in it" (
  name_size: NameSize,
  columns: TitleColumns,
) {
  tuning = each("2", "7", down, "6{down}{down}{down}")
  (switch, label) = each(("", ""), ("o", "fretted, "))
  typed = "{switch}{locked_low_g}t{tuning}\r"
  frame = frame_after(typed, (columns, 24), "n".repeat(name_size))
  title = frame.text().lines()[0]
  expect title.contains("(unsaved)") and title.contains("1 CONFLICT") and title.contains("./n")
  expect columns < name_size + 90 + label.size or title.contains(".json (unsaved)")
}

test "a crowded title cuts the counts before it cuts fretted" {
  title = frame_after("{elise}o", (40, 24)).text().lines()[0]
  expect title.contains("(unsaved)  fretted, 3/8") and not title.contains("notes")
}
