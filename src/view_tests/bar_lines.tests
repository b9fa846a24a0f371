// Time signatures, bar lines and pickups.
import system { FakeDisk }
import ../driver { frame_after, row_after, screen_after }
import ../typing { elise, home, left, right }

with Fs, Disk, FileInfo, FileControl = FakeDisk.new()

// Returns the notes' names, with the bar lines that go through all six strings.
fn bars_after(typed: Str, columns: Int = 80) -> Text {
  lines = frame_after(typed, (columns, 24)).text().lines().map(line => line.pad_end(columns))
  var names = ""
  for at in 8..columns - 5 {
    names.add(if lines[2..8].all(line => line[at] == '|') { " | " } else { lines[1][at..=at] })
  }

  names.words().list().join(" ")
}

test "m steps through the signatures and back to none, and each step can be undone" {
  for steps, title in ["4/4", "3/4", "2/4", "3/8", "6/8", "9/8", "12/8"] {
    earlier = "c{"m".repeat(steps)}"
    expect screen_after("{earlier}m").contains(" {title} bar 1, 1 note")
    expect screen_after("{earlier}mu") == screen_after(earlier)
  }

  expect screen_after("c{"m".repeat(8)}") == screen_after("c")
  expect screen_after("m").contains(" 4/4, 0 notes")
}

test "each signature's bar is as long as it says" {
  (steps, eighths) = each((1, 8), (2, 6), (3, 4), (4, 3), (5, 6), (6, 9), (7, 12))
  expect bars_after("{"m".repeat(steps)}z8{"z".repeat(eighths)}") == "{"z ".repeat(eighths)}| z"
}

test "a note that runs over bar lines stays whole, and one line follows it" {
  typed = "mmmcd1e4f"
  expect row_after(typed, "length") == "q w~ q q" and bars_after(typed) == "C4 D4 | E4 | F4"
  for back, bar in [4, 3, 1, 1] {
    expect screen_after("{typed}{left.repeat(back)}").contains("2/4 bar {bar},")
  }

  expect row_after("mmmz2.", "length") == "h.~"
  expect row_after("cd1e4f", "length") == "q w q q" and bars_after("cd1e4f") == "C4 D4 E4 F4"
}

test "triplets and dots fill a bar exactly" {
  typed = "mmmc83ccd.e6f4"
  expect row_after(typed, "length") == "e3 e3 e3 e. s q"
  expect bars_after(typed) == "C4 C4 C4 D4 E4 | F4" and screen_after(typed).contains("bar 2,")
}

test "p starts bar 1 at the selection, after a pickup" {
  expect bars_after(elise, columns: 110)
    == "E5 D#5 | E5 D#5 E5 B4 D5 C5 | A4 z C4 E4 A4 | B4 z E4 G#4 B4 | C5 z E4 E5 D#5 |"

  (moves, bar) = each((1, 0), (2, 0), (3, 1), (8, 1), (9, 2), (14, 3), (19, 4), (23, 4))
  screen = frame_after("{elise}{home}{right.repeat(moves)}", (110, 24)).text()
  expect screen.contains("3/8 bar {bar}, 20 notes, 0 shifts") and screen.contains("hand at 10")
  expect not screen.contains("~")
}

test "p is refused with no selection, with no signature, or after a bar or more" {
  (typed, reason) = each(
    ("mc{home}", "There's no note"),
    ("cd", "There are no bars"),
    ("mmmcde", "shorter than a bar"),
    ("{elise}{home}{right.repeat(9)}", "shorter than a bar"),
  )

  expect screen_after("{typed}p").contains(reason)
  expect screen_after("{typed}pu") == screen_after("{typed}u")
}

test "m clears the pickup, and one u brings it back with its signature" {
  expect screen_after("{elise}m").contains("6/8 bar 3,")
  expect bars_after("{elise}m{home}").starts_with("E5 D#5 E5 D#5 E5 B4 D5 C5 A4 z C4 | E4")
  expect screen_after("{elise}mu") == screen_after(elise)
}

test "a pickup keeps its length through later edits, until p on the first note clears it" {
  expect bars_after("mczp") == "C4 | z" and bars_after("mczpu") == "C4 z"
  expect bars_after("mczp{home}e") == "E4 | C4 z"
  expect row_after("mczp{left}8", "length") == "e q~"
  expect screen_after("mczp{left}p") == screen_after("mcz{left}")
}
