// Entering, moving, locking and deleting notes, and undoing that.
import system { FakeDisk }
import extra/term_ui as ui
import ../driver { Driver, frame_after, screen_after }
import ../typing { backspace, down, end, home, left, page_down, page_up, right, up }

with Fs, Disk, FileInfo, FileControl = FakeDisk.new()

test "letters fill in the tablature, with a string, a fret and a finger for each note" {
  screen = screen_after("cdeFg")
  expect screen.contains("note    C4  D4  E4  F#4 G4")
  expect screen.contains("   E4 |---------0---2---3---")
  expect screen.contains("   B3 |-1---3---------------")
  expect screen.contains("finger  1   3   0   2   3")
  expect screen.contains("5 notes, 0 shifts, 0 stretches")
  expect screen.contains("Note 5, G4: string 1, fret 3, finger 3, hand at 1")
}

test "an arrow moves a note to another string and locks it, and Space unlocks it" {
  screen = screen_after("cde{left}{down}")
  expect screen.contains("G3 |-5---7*------") and screen.contains("hand at 5, locked")
  expect screen_after("cde{left}{down}{up}").contains("B3 |-1---3*------")
  expect screen_after("cde{left}{down} ") == screen_after("cde{left}")
}

test "+ and - change a pitch by a semitone, and ] and [ by an octave" {
  expect screen_after("c+d-e]f[").contains("note    C#4 C#4 E5  F4")
}

test "Backspace selects the note before, and x the note after" {
  expect screen_after("cde{left}{backspace}").contains("Note 1, C4")
  expect screen_after("cde{left}x").contains("Note 2, E4")
}

test "u undoes, and r redoes" {
  expect screen_after("cde{down}uu") == screen_after("cd")
  expect screen_after("cde{down}uurr") == screen_after("cde{down}")
}

test "undoing a setting selects the note where it was changed, and redoing all is saved again" {
  var driver = Driver.new("ode.json")
  driver.send("cde{left}{left}o{right}m{right}t2\rs{home}")
  for (settings, selection) in [
    ("  fretted, 4/4 bar 1, 3 notes", "Note 3,"),
    ("  fretted, 3 notes", "Note 2,"),
    ("  3 notes", "Note 1,"),
  ] {
    screen = driver.screen_after("u")
    expect screen.contains(settings) and screen.contains(selection)
    expect screen.contains("E2 |-") and screen.contains("(unsaved)")
  }

  redone = driver.screen_after("rrr")
  expect redone.contains("Drop D  fretted, 4/4 bar 1, 3 notes") and redone.contains("Note 3,")
  expect not redone.contains("(unsaved)")
  expect not driver.screen_after("q").contains("Save your") and driver.session.has_quit()
}

test "the tablature follows the cursor through a long melody" {
  melody = "a" + "cd".repeat(40) + "F"
  expect screen_after("{melody}{home}{right}").contains("note    A3  C4")
  expect screen_after("{melody}{home}{page_down}{page_down}{page_up}").contains("Note 17,")

  frame = frame_after("{melody}{home}{end}")
  expect ui.highlighted_text(frame).contains("F#4") and not frame.text().contains("A3")
}

test "PgDn and PgUp move by as many notes as a staff holds, and stop at the end" {
  var driver = Driver.new("ode.json", (40, 24))
  driver.send("{"cd".repeat(10)}{home}")
  for (key, number) in [(page_down, 7), (page_down, 14), (page_down, 20), (page_up, 13)] {
    expect driver.screen_after(key).contains("Note {number},")
  }
}
