import system { FakeDisk }
import ./guitar { Spot }
import ./piece { Note }
import ./rhythm { Form, Length, Value }

with Fs, Disk, FileInfo, FileControl = FakeDisk.new()

test "a piece is one line of JSON" {
  notes: List<Note> = [Note { pitch: 60 }, Note { pitch: 62, lock: Spot { string: 3, fret: 7 } }]
  expect encode(Piece { notes })
    == `{"tuning":{"strings":[40,45,50,55,59,64]},`
      + `"notes":[{"pitch":60,"length":"q"},`
      + `{"pitch":62,"lock":{"string":3,"fret":7},"length":"q"}]}`
      + "\n"
}

test "a length is saved as it's shown" {
  note = Note { pitch: 60, length: Length { value: :eighth, form: :dotted } }
  expect encode(Piece { notes: [note] }).contains(`[{"pitch":60,"length":"e."}]`)
}

test "a rest is saved as one" {
  expect encode(Piece { notes: [Note { is_rest: true }] }).contains(`[{"rest":true,"length":"q"}]`)
}

test "the switch for open strings is saved if it's on, and is off in a file without it" {
  expect encode(Piece { avoids_open_strings: true })
    == `{"tuning":{"strings":[40,45,50,55,59,64]},"avoids_open_strings":true}` + "\n"
  expect decode(each(`{"notes":[]}`, `{"avoids_open_strings":false}`)) == Piece {}
}

test "a piece reads back, conflicts and all" (music: Piece) {
  expect decode(encode(music)) == music
}

test "contents that aren't a valid piece are refused" {
  contents = each(
    "",
    "shopping list",
    `{"name":"another program's file"}`,
    `{"notes":[{"pitch":128}]}`,
    `{"notes":[{"pitch":60,"lock":{"string":7,"fret":0}}]}`,
    `{"notes":[{"pitch":60,"lock":{"string":1,"fret":23}}]}`,
    `{"notes":[{"pitch":60,"length":""}]}`,
    `{"notes":[{"pitch":60,"length":"t"}]}`,
    `{"notes":[{"pitch":60,"length":"qq"}]}`,
    `{"notes":[{"pitch":60,"length":"q.3"}]}`,
    `{"notes":[{"pitch":60,"length":4}]}`,
    `{"notes":[{"length":"q"}]}`,
    `{"notes":[{"rest":true,"pitch":60}]}`,
    `{"notes":[{"rest":true,"lock":{"string":1,"fret":0}}]}`,
    `{"meter":{"signature":"5/4"}}`,
    `{"meter":{}}`,
    `{"meter":{"pickup":12}}`,
    `{"avoids_open_strings":null}`,
    `{"avoids_open_strings":1}`,
    `{"avoids_open_strings":"true"}`,
    `{"avoids_open_strings":true,"avoids_open_strings":false}`,
    `{"tuning":{"strings":[40,45,50,55,59]}}`,
    `{"tuning":{"strings":[40,45,50,55,59,106]}}`,
  )

  expect decode(contents) fails json.Error { .. }
}

test "a pickup opens only if it's under a bar, and some lengths add up to it" {
  var sums = Set.of([0])
  for time in 0..36 {
    for value in Value.all {
      for form in Form.all {
        if sums.has(time) { sums.add(time + Length { value, form }.ticks()) }
      }
    }
  }

  pickup = each(-13..=40)
  contents = `{"meter":{"signature":"3/8","pickup":` + "{pickup}}}"
  if pickup < 36 and sums.has(pickup) {
    expect decode(contents).meter?.pickup == pickup
  } else {
    expect decode(contents) fails json.Error { .. }
  }
}

test "a file is replaced only if this run knows what's in it, or is told to" {
  var mine = TrackedFile.new("song"), theirs = TrackedFile.new("song")
  expect mine.read() is none
  mine.write("one", may_overwrite: false)
  mine.write("two", may_overwrite: false)
  expect theirs.write("three", may_overwrite: false) fails WouldOverwrite {}
  expect theirs.read() == "two".bytes

  theirs.write("three", may_overwrite: false)
  expect mine.write("four", may_overwrite: false) fails WouldOverwrite {}
  mine.write("four", may_overwrite: true)
  expect Fs.files["song"] == "four"
}

test "a change by someone else is noticed even if it keeps the file's size" {
  var file = TrackedFile.new("song")
  file.write("pitch 60", may_overwrite: false)
  io.save("song", "pitch 62")
  expect file.write("pitch 64", may_overwrite: false) fails WouldOverwrite {}
  expect Fs.files["song"] == "pitch 62"
}

test "a power cut during a save leaves the old piece or the new one" {
  var file = TrackedFile.new("song")
  file.write("old", may_overwrite: false)
  Disk.power_loss_after = each(0..12)
  var is_saved = true
  file.write("new", may_overwrite: false) catch io.Error(_) { is_saved = false }
  Disk.restart(each(0..10))
  expect Fs.files["song"] == "new" or (not is_saved and Fs.files["song"] == "old")
}
