// Changing the tuning, and settling the conflicts that come of it.
import system { FakeDisk }
import extra/term_ui as ui
import ../driver { frame_after, screen_after }
import ../typing { down, escape, left, locked_low_g, right, up }

with Fs, Disk, FileInfo, FileControl = FakeDisk.new()

test "a tuning is chosen from a list or string by string, and Esc leaves it alone" {
  expect screen_after("ct2\r").contains("Drop D") and screen_after("ct2\r").contains("D2 |-")
  expect screen_after("ct{right}{up}{left}{down}\r").contains("D#2 A#2 D3 G3 B3 E4")
  expect screen_after("ct2{escape}") == screen_after("c")
  expect screen_after("ct2\ru") == screen_after("c")
}

test "the tuning dialog starts from the piece's tuning, and highlights the string that it tunes" {
  expect screen_after("ct2\rt\r") == screen_after("ct2\r")
  expect screen_after("t5\rt").contains("> 5  Open D           D2 A2 D3 F#3 A3 D4")
  expect ui.highlighted_text(frame_after("t{right}{right}{right}{up}")).contains("G#3")
}

test "a string's tuning stops at the lowest and the highest pitch" {
  expect screen_after("t{"-".repeat(99)}{right}{"+".repeat(99)}\r").contains("C0 A7 D3")
}

test "a tuning that breaks a lock gives a warning, and then shows the conflict" {
  expect screen_after("{locked_low_g}t2").contains("You'll have 1 conflict to settle.")

  screen = screen_after("{locked_low_g}t2\r")
  expect screen.contains("1 CONFLICT") and screen.contains("D2 |-!*--")
  expect screen.contains("Note 1, G2: locked at string 6, fret 3, which now sounds F2")
  expect screen.contains("k moves it to fret 5")
}

test "a conflict stays in sight until it's settled" {
  expect screen_after("{locked_low_g}t2\r{right}").contains("Press n for the next conflict.")
  expect screen_after("{locked_low_g}t2\r{right}n") == screen_after("{locked_low_g}t2\r")
}

test "k, K, Space, L and u each settle a conflict" {
  (typed, line) = each(("k", "5*--"), ("K", "5*--"), (" ", "5---"), ("L", "5---"), ("u", "3*--"))
  screen = screen_after("{locked_low_g}t2\r{typed}")
  expect screen.contains("2 |-{line}") and not screen.contains("CONFLICT")
}

test "k settles only the selected conflict, and K and L settle them all" {
  two_conflicts = "g[ F t2\r"
  expect screen_after(two_conflicts).contains("D2 |-!*--!*--")
  expect screen_after("{two_conflicts}k").contains("D2 |-5*--!*--")
  expect screen_after("{two_conflicts}K").contains("D2 |-5*--4*--")
  expect screen_after("{two_conflicts}L").contains("D2 |-5---4---")
}

test "a note below the new tuning's range is kept, for the user to move up an octave" {
  screen = screen_after("t2\rd[[t1\r")
  expect screen.contains("Note 1, D2: no string can play it") and screen.contains("finger  !")
  expect screen_after("t2\rd[[t1\r]") == screen_after("d[")
}
