import system { FakeDisk }
import ./app { App }

with Fs, Disk, FileInfo, FileControl = FakeDisk.new()

fn notice_for(piece: Path, names: [Str]) -> Text {
  Fs.files.clear()
  for name in names { Fs.files[name] = "not even a piece".bytes }
  App.open(piece).notice?.text() else ""
}

test "work can be kept again and again for a piece of any name, and is all found" {
  name = each(
    each("a", "é", "🎸").repeat(250).first_bytes(each(238..=250)),
    ".",
    "..",
    "a b*",
    "ode.unsaved-1",
  )

  file_name = "{name}.json"
  state = App.open("./{file_name}")
  for _ in 0..11 { _ = write(state.piece_file.path, Piece {}) }
  expect Fs.files.size == 11
  notice = App.open("./{file_name}").notice else panic("there's no notice")
  expect notice.text().starts_with("Unsaved work was kept in 11 files, ")
}

test "a piece that opens says which files have work that was kept under its name" {
  names: List<Str> = [
    "ode.unsaved-2.json", "ode.unsaved-10.json", "ode.unsaved-x.json", "code.unsaved-1.json",
  ]
  expect notice_for("ode.json", names) == "Unsaved work was kept in 2 files, ode.unsaved-*.json."
  expect notice_for("ode.json", names[1..]) == "Unsaved work was kept in ode.unsaved-10.json."
  expect notice_for("air.json", names) == ""
}

test "kept work is found in the current folder, wherever the piece is, under any number" {
  name = "ode.unsaved-{each("1", "9".repeat(30))}.json"
  expect notice_for("songs/ode.json", [name]) == "Unsaved work was kept in {name}."
}

test "a name that the editor wouldn't write doesn't count as kept work" {
  name = each(
    "ode.unsaved-{each("", "0", "01", "-1", "+1", "1x", "1.5", "1-2", " 1", "*", "١")}.json",
    "ode.unsaved-1",
    "ode.unsaved-1.json.json",
    "ode.unsaved-1.unsaved-1.json",
    "Ode.unsaved-1.json",
    ".ode.unsaved-1.json.0.saving~",
    "old/ode.unsaved-1.json",
    "-1.json",
    "-{"1".repeat(249)}.json",
  )

  expect notice_for("ode.json", [name]) == ""
}

test "a piece opens even if the folder can't be listed" {
  Fs.list.answer_next(:failed(:denied))
  expect notice_for("ode.json", ["ode.unsaved-1.json"]) == ""
}
