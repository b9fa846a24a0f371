// Keys that act as others do, and input that mustn't act at all.
import system { FakeDisk }
import ../driver { frame_after, screen_after }
import ../typing {
  backspace, ctrl_h, ctrl_up, delete, down, end, escape, home, left, pasted, right, up,
}

with Fs, Disk, FileInfo, FileControl = FakeDisk.new()

// These leave out q and the keys that write files.
const editing_keys = "cdeFgabzmpo+-[] xurt123468.nkKL?\r{escape}"

// Each key refingers the whole melody, so thousands of them are slow. test/long_piece.py has size.
type Choices = List<u8> where it.size <= 200

test "a key that has a twin does the same as it" {
  (key, twin) = each(("l", " "), ("=", "+"), ("#", "+"), (delete, "x"))
  expect screen_after("cde{left}{key}") == screen_after("cde{left}{twin}")
  expect screen_after("cde{left}{key}") != screen_after("cde{left}")
}

test "Ctrl-H deletes as Backspace does, and doesn't answer a question" {
  deleted = screen_after("eefg{left}{ctrl_h}")
  expect deleted.contains("note    E4  E4  G4\n") and deleted.contains("Note 2, E4")
  expect screen_after("eefg{left}{ctrl_h}u").contains("note    E4  E4  F4  G4\n")
  expect screen_after("eefg{left}{ctrl_h}uq{ctrl_h}").contains("Save your changes first?")
  expect screen_after("eefg{left}{ctrl_h}uq{ctrl_h}{escape}").contains("4 notes")
}

test "either byte for Backspace does the same, whatever is on the screen" {
  before = each("", "c", "cz", "cd{home}", "cd ", "cds", "cr", "ct", "c?", "cq", "g[ t2\r")
  after = each("", "u", "\r", escape)
  expected = screen_after("{before}{backspace}{after}")
  Fs.files.clear()
  expect screen_after("{before}{ctrl_h}{after}") == expected
}

test "a key with Ctrl doesn't act as its letter" {
  expect screen_after("c\x04\x05\x18\x15") == screen_after("c")
  expect screen_after("ct\x04{ctrl_up}\r") == screen_after("c")
}

test "a paste doesn't run commands" {
  expect screen_after("c{pasted("xdeq")}") == screen_after("c")
}

test "no keys make the view panic" (choices: Choices) {
  var typed = ""
  arrows = [up, down, left, right, home, end, backspace]
  for choice in choices {
    at = Int(choice) % (editing_keys.size + arrows.size)
    typed.add(if at < arrows.size { arrows[at] } else { editing_keys[at - arrows.size..][..1] })
  }

  _ = frame_after(typed)
}
