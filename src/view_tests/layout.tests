// What fits on a screen of each size, and the help.
import system { FakeDisk }
import ../driver { Driver, frame_after, screen_after }
import ../typing { down, escape, left, locked_low_g }

with Fs, Disk, FileInfo, FileControl = FakeDisk.new()

test "an empty screen says how to start" { expect screen_after("").contains("Type a to g") }

test "the fretboard follows the cursor, and is left out of a short screen" {
  expect screen_after("cde").contains("E4  0╟")
  expect screen_after("cde{left}").contains("B3   ╟─·┼─·┼─3┼")

  short = frame_after("cde", (80, 15)).text()
  expect short.contains("hand    1") and not short.contains("╟")
  expect not frame_after("cde", (80, 23)).text().contains("╟")

  shortest = frame_after("cde", (80, 24)).text()
  expect shortest.contains("hand    1") and shortest.contains("E2   ╟")
}

test "a terminal that's split in half still shows the fingers" {
  expect frame_after("cde", (80, 12)).text().contains("finger  1   3   0")
}

test "a whole staff and the status are shown on any screen that has the 13 rows for them" {
  rows = each(13..=60)
  screen = frame_after("cde", (each(40, 80), rows)).text()
  expect screen.contains("note    C4") and screen.contains("hand    1")
  expect screen.contains("Note 3, E4") and screen.contains("u undo") == (rows >= 15)
}

test "a screen of any size can be drawn" (columns: u8, rows: u8) {
  _ = frame_after("cde{down}]t7\r{each("", "t", "?", "q")}", (Int(columns), Int(rows)))
}

test "the help fits the screen, and keys don't reach the melody behind it" {
  screen = screen_after("?")
  expect screen.contains("enter a note") and screen.contains("under the hand")
  expect ["1 2 4 8 6", "triplet", "enter a rest", "signatures", "pickup"].all(
    text => screen.contains(text)
  )
  expect not screen.contains("…") and not screen_after("").contains("…")
  expect screen_after("c?de{escape}") == screen_after("c")
}

test "the help and the lines of keys name o, and all still fit a screen of 80 by 24" {
  expect screen_after("?").contains("o             avoid open strings")

  screen = screen_after(each("c", "co", "o{locked_low_g}t2\r"))
  expect ["o fret", "q quit", "hand    ", "2   ╟", "19    21"].all(text => screen.contains(text))
  expect screen.lines()[1..].all(line => not line.contains("…"))
}

test "? and q each close the help, and do nothing else" {
  var driver = Driver.new("ode.json")
  before = driver.screen_after("c")
  expect driver.screen_after("?").contains("Help (Esc closes it)")
  expect driver.screen_after(each("?", "q")) == before and not driver.session.has_quit()
}
