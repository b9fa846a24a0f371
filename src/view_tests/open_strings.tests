// The switch that avoids open strings.
import system { FakeDisk }
import ../driver { screen_after }
import ../reading
import ../typing { left, up }

with Fs, Disk, FileInfo, FileControl = FakeDisk.new()

// Returns each note on the staff as string/fret, after the hand's position wherever that changes.
fn fingering_after(typed: Str) -> Text {
  reading.read_staff(screen_after(typed).lines()[1..11])
    .chunks_by(note => note.hand)
    .map(notes => {
      spots = notes.flat_map(note => note.marks).map(((string, _, fret)) => "{string}/{fret}")
      "at {notes[0].hand}: {spots.join(" ")}"
    })
    .join(", ")
}

test "o refingers the piece on frets and leaves the cursor, and each press is a step to undo" {
  ode = "eefggfed{left}"
  expect fingering_after(ode) == "at 1: 1/0 1/0 1/1 1/3 1/3 1/1 1/0 2/3"
  expect fingering_after("{ode}o") == "at 3: 2/5 2/5 2/6 1/3 1/3 2/6 2/5 2/3"
  expect screen_after("{ode}o").contains("Note 7, E4: string 2, fret 5")
  for off in ["ou", "oo", "oouu"] { expect screen_after("{ode}{off}") == screen_after(ode) }
  for on in ["our", "oou"] { expect screen_after("{ode}{on}") == screen_after("{ode}o") }
}

test "o works in an empty piece, and holds for the notes that are entered and edited after it" {
  expect fingering_after("oc[defgabc") == "at 2: 5/3 5/5 4/2 4/3 4/5 3/2 3/4 3/5"
  expect fingering_after("oc[defgabco") == "at 1: 5/3 4/0 4/2 4/3 3/0 3/2 2/0 2/1"

  typed = each("+", "[", "8", "z", "x", "m", "mp", "  ", " t6\rK", " t6\rL")
  expect screen_after("oeD{typed}") == screen_after("eD{typed}o")
}

test "open strings are still avoided in a new tuning" {
  expect fingering_after("od[eFgabCd") == "at 2: 5/5 4/2 4/4 4/5 3/2 3/4 2/2 2/3"
  expect fingering_after("od[eFgabCdt3\r") == "at 4: 5/5 5/7 4/4 4/5 4/7 3/4 3/6 2/5"
}

test "a note can be locked on an open string while they're avoided, until it's unlocked" {
  typed = each("e o", "oe{up}", "f o-", "t6\re ot1\rk")
  expect fingering_after(typed) == "at 1: 1/0*" and not screen_after(typed).contains("CONFLICT")
  expect fingering_after("{typed} ") == "at 3: 2/5"
}

test "the low E can be entered while open strings are avoided, and isn't a conflict" {
  expect fingering_after("oa[e") == "at 3: 6/5 6/0"
  expect not screen_after("oa[e").contains("CONFLICT")
}
