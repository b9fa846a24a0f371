// Notes' lengths, and rests.
import system { FakeDisk }
import ../driver { row_after, screen_after }
import ../typing { backspace, down, home, left, right, up }

with Fs, Disk, FileInfo, FileControl = FakeDisk.new()

const with_a_rest = "c8d.e3fzg4"

test "a digit gives a note a plain length" {
  expect row_after("c1d2e4f8g6", "length") == "w h q e s"
  expect row_after("c.8d38", "length") == "e e"
  expect screen_after("8").contains("There's no note at the cursor.")
}

test "a dot or a triplet goes on and off, and each replaces the other" {
  (typed, length) =
    each((".", "q."), ("..", "q"), ("3", "q3"), ("33", "q"), (".3", "q3"), ("3.", "q."))
  expect row_after("c{typed}", "length") == length
}

test "a new note takes the selected one's length without its dot, or else is a quarter" {
  expect row_after("c8d.e3f", "length") == "e e. e3 e3"
  expect row_after("c2d8{left}e{home}f", "length") == "q h h e"
}

test "a length isn't changed by the keys for pitches, locks and tunings" {
  typed = each("+", "]", down, " ", "  ", " +", "t6\r", " t6\rk", " t6\rK", " t6\rL")
  expect row_after("c8.{typed}", "length") == "e."
}

test "z enters a rest, which has a length but isn't counted" {
  expect row_after(with_a_rest, "note") == "C4 D4 E4 F4 z G4"
  expect row_after(with_a_rest, "length") == "e e. e3 e3 e3 q"
  expect screen_after(with_a_rest).contains("5 notes")
  expect row_after("{with_a_rest}u", "length") == "e e. e3 e3 e3 e3"
  expect row_after("z2.z", "length") == "h. h"
}

test "a rest can't be given a pitch, a string or a lock" {
  key = each("+", "-", "]", "[", up, down, " ", "k")
  expect screen_after("{with_a_rest}{left}{key}").contains("A rest has no pitch, string or lock.")
  expect screen_after("{with_a_rest}{left}{key}{right}") == screen_after(with_a_rest)
  expect screen_after("{with_a_rest}{left}{key}u") == screen_after("{with_a_rest}u")
}

test "a rest is deleted like a note, and is never a conflict" {
  expect screen_after("czd{left}x") == screen_after("cd")
  expect screen_after("cz{backspace}") == screen_after("c")
  expect screen_after("zt6\rn").contains("There are no conflicts.")
}

test "a new note's octave is chosen as if the rests weren't there" {
  expect row_after("c]zzd", "note") == "C5 z z D5"
  expect row_after("zzc]{home}{right}d", "note") == "z D5 z C5"
  expect row_after("zd", "note") == "z D4"
}
