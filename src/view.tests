import system { FakeDisk }
import ./driver { frame_after, row_after, screen_after }
import ./reading
import ./typing {
  backspace, ctrl_a, ctrl_h, ctrl_up, delete, down, elise, end, escape, home, left, locked_low_g,
  page_down, page_up, pasted, right, shift_left, up,
}

with Fs, Disk, FileInfo, FileControl = FakeDisk.new()

test "the first key clears the notice of kept work, whichever it is, and does its usual job" {
  key = each("g", "?", "u", "\t", left, escape, ctrl_h, ctrl_a, shift_left)
  usual = screen_after(key)
  Fs.files["song.unsaved-1.json"] = []
  expect screen_after("").contains("\nUnsaved work was kept in song.unsaved-1.json.\n")
  expect screen_after(key) == usual
}

test "an empty screen says how to start" { expect screen_after("").contains("Type a to g") }

test "letters fill in the tablature, with a string, a fret and a finger for each note" {
  screen = screen_after("cdeFg")
  expect screen.contains("note    C4  D4  E4  F#4 G4")
  expect screen.contains("   E4 |---------0---2---3---")
  expect screen.contains("   B3 |-1---3---------------")
  expect screen.contains("finger  1   3   0   2   3")
  expect screen.contains("5 notes, 0 shifts, 0 stretches")
  expect screen.contains("Note 5, G4: string 1, fret 3, finger 3, hand at 1")
}

test "an arrow moves a note to another string and locks it, and Space unlocks it" {
  screen = screen_after("cde{left}{down}")
  expect screen.contains("G3 |-5---7*------") and screen.contains("hand at 5, locked")
  expect screen_after("cde{left}{down}{up}").contains("B3 |-1---3*------")
  expect screen_after("cde{left}{down} ") == screen_after("cde{left}")
}

test "the keys that change a pitch" {
  expect screen_after("c+d-e]f[").contains("note    C#4 C#4 E5  F4")
}

test "a digit gives a note a plain length" {
  expect row_after("c1d2e4f8g6", "length") == "w h q e s"
  expect row_after("c.8d38", "length") == "e e"
  expect screen_after("8").contains("There's no note at the cursor.")
}

test "a dot or a triplet goes on and off, and each replaces the other" {
  (typed, length) =
    each((".", "q."), ("..", "q"), ("3", "q3"), ("33", "q"), (".3", "q3"), ("3.", "q."))
  expect row_after("c{typed}", "length") == length
}

test "a new note takes the selected one's length without its dot, or else is a quarter" {
  expect row_after("c8d.e3f", "length") == "e e. e3 e3"
  expect row_after("c2d8{left}e{home}f", "length") == "q h h e"
}

test "a length isn't changed by the keys for pitches, locks and tunings" {
  typed = each("+", "]", down, " ", "  ", " +", "t6\r", " t6\rk", " t6\rK", " t6\rL")
  expect row_after("c8.{typed}", "length") == "e."
}

const with_a_rest = "c8d.e3fzg4"

test "z enters a rest, which has a length but isn't counted" {
  expect row_after(with_a_rest, "note") == "C4 D4 E4 F4 z G4"
  expect row_after(with_a_rest, "length") == "e e. e3 e3 e3 q"
  expect screen_after(with_a_rest).contains("5 notes")
  expect row_after("{with_a_rest}u", "length") == "e e. e3 e3 e3 e3"
  expect row_after("z2.z", "length") == "h. h"
}

test "a rest can't be given a pitch, a string or a lock" {
  key = each("+", "-", "]", "[", up, down, " ", "k")
  expect screen_after("{with_a_rest}{left}{key}").contains("A rest has no pitch, string or lock.")
  expect screen_after("{with_a_rest}{left}{key}{right}") == screen_after(with_a_rest)
  expect screen_after("{with_a_rest}{left}{key}u") == screen_after("{with_a_rest}u")
}

test "a rest is deleted like a note, and is never a conflict" {
  expect screen_after("czd{left}x") == screen_after("cd")
  expect screen_after("cz{backspace}") == screen_after("c")
  expect screen_after("zt6\rn").contains("There are no conflicts.")
}

test "a new note's octave is chosen as if the rests weren't there" {
  expect row_after("c]zzd", "note") == "C5 z z D5"
  expect row_after("zzc]{home}{right}d", "note") == "z D5 z C5"
  expect row_after("zd", "note") == "z D4"
}

test "m steps through the signatures and back to none, and each step can be undone" {
  for steps, title in ["4/4", "3/4", "2/4", "3/8", "6/8", "9/8", "12/8"] {
    earlier = "c{"m".repeat(steps)}"
    expect screen_after("{earlier}m").contains(" {title} bar 1, 1 note")
    expect screen_after("{earlier}mu") == screen_after(earlier)
  }

  expect screen_after("c{"m".repeat(8)}") == screen_after("c")
  expect screen_after("m").contains(" 4/4, 0 notes")
}

// Returns the notes' names, with the bar lines that go through all six strings.
fn bars_after(typed: Str, columns: Int = 80) -> Text {
  lines = frame_after(typed, (columns, 24)).text().lines().map(line => line.pad_end(columns))
  var names = ""
  for at in 8..columns - 5 {
    names.add(if lines[2..8].all(line => line[at] == '|') { " | " } else { lines[1][at..=at] })
  }

  names.words().list().join(" ")
}

test "each signature's bar is as long as it says" {
  (steps, eighths) = each((1, 8), (2, 6), (3, 4), (4, 3), (5, 6), (6, 9), (7, 12))
  expect bars_after("{"m".repeat(steps)}z8{"z".repeat(eighths)}") == "{"z ".repeat(eighths)}| z"
}

test "a note that runs over bar lines stays whole, and one line follows it" {
  typed = "mmmcd1e4f"
  expect row_after(typed, "length") == "q w~ q q" and bars_after(typed) == "C4 D4 | E4 | F4"
  for back, bar in [4, 3, 1, 1] {
    expect screen_after("{typed}{left.repeat(back)}").contains("2/4 bar {bar},")
  }

  expect row_after("mmmz2.", "length") == "h.~"
  expect row_after("cd1e4f", "length") == "q w q q" and bars_after("cd1e4f") == "C4 D4 E4 F4"
}

test "triplets and dots fill a bar exactly" {
  typed = "mmmc83ccd.e6f4"
  expect row_after(typed, "length") == "e3 e3 e3 e. s q"
  expect bars_after(typed) == "C4 C4 C4 D4 E4 | F4" and screen_after(typed).contains("bar 2,")
}

test "p starts bar 1 at the selection, after a pickup" {
  expect bars_after(elise, columns: 110)
    == "E5 D#5 | E5 D#5 E5 B4 D5 C5 | A4 z C4 E4 A4 | B4 z E4 G#4 B4 | C5 z E4 E5 D#5 |"

  (moves, bar) = each((1, 0), (2, 0), (3, 1), (8, 1), (9, 2), (14, 3), (19, 4), (23, 4))
  screen = frame_after("{elise}{home}{right.repeat(moves)}", (110, 24)).text()
  expect screen.contains("3/8 bar {bar}, 20 notes, 0 shifts") and screen.contains("hand at 10")
  expect not screen.contains("~")
}

test "p is refused with no selection, with no signature, or after a bar or more" {
  (typed, reason) = each(
    ("mc{home}", "There's no note"),
    ("cd", "There are no bars"),
    ("mmmcde", "shorter than a bar"),
    ("{elise}{home}{right.repeat(9)}", "shorter than a bar"),
  )

  expect screen_after("{typed}p").contains(reason)
  expect screen_after("{typed}pu") == screen_after("{typed}u")
}

test "m clears the pickup, and one u brings it back with its signature" {
  expect screen_after("{elise}m").contains("6/8 bar 3,")
  expect bars_after("{elise}m{home}").starts_with("E5 D#5 E5 D#5 E5 B4 D5 C5 A4 z C4 | E4")
  expect screen_after("{elise}mu") == screen_after(elise)
}

test "a pickup keeps its length through later edits, until p on the first note clears it" {
  expect bars_after("mczp") == "C4 | z" and bars_after("mczpu") == "C4 z"
  expect bars_after("mczp{home}e") == "E4 | C4 z"
  expect row_after("mczp{left}8", "length") == "e q~"
  expect screen_after("mczp{left}p") == screen_after("mcz{left}")
}

test "Ctrl-H deletes as Backspace does, and doesn't answer a question" {
  deleted = screen_after("eefg{left}{ctrl_h}")
  expect deleted.contains("note    E4  E4  G4\n") and deleted.contains("Note 2, E4")
  expect screen_after("eefg{left}{ctrl_h}u").contains("note    E4  E4  F4  G4\n")
  expect screen_after("eefg{left}{ctrl_h}uq{ctrl_h}").contains("Save your changes first?")
  expect screen_after("eefg{left}{ctrl_h}uq{ctrl_h}{escape}").contains("4 notes")
}

test "either byte for Backspace does the same, whatever is on the screen" {
  before = each("", "c", "cz", "cd{home}", "cd ", "cds", "cr", "ct", "c?", "cq", "g[ t2\r")
  after = each("", "u", "\r", escape)
  expected = screen_after("{before}{backspace}{after}")
  Fs.files.clear()
  expect screen_after("{before}{ctrl_h}{after}") == expected
}

test "Backspace selects the note before, and x the note after" {
  expect screen_after("cde{left}{backspace}").contains("Note 1, C4")
  expect screen_after("cde{left}x").contains("Note 2, E4")
}

test "a key that has a twin does the same as it" {
  (key, twin) = each(("l", " "), ("=", "+"), ("#", "+"), (delete, "x"))
  expect screen_after("cde{left}{key}") == screen_after("cde{left}{twin}")
  expect screen_after("cde{left}{key}") != screen_after("cde{left}")
}

test "a key with Ctrl doesn't act as its letter" {
  expect screen_after("c\x04\x05\x18\x15") == screen_after("c")
  expect screen_after("ct\x04{ctrl_up}\r") == screen_after("c")
}

test "u undoes, and r redoes" {
  expect screen_after("cde{down}uu") == screen_after("cd")
  expect screen_after("cde{down}uurr") == screen_after("cde{down}")
}

test "a refusal is explained until the next key" {
  expect screen_after("e{up}").contains("No string in that direction")
  expect screen_after("e{up}{right}") == screen_after("e")
}

test "the tablature follows the cursor through a long melody" {
  melody = "a" + "cd".repeat(40) + "F"
  expect screen_after("{melody}{home}{right}").contains("note    A3  C4")
  expect screen_after("{melody}{home}{page_down}{page_down}{page_up}").contains("Note 17,")

  frame = frame_after("{melody}{home}{end}")
  expect ui.highlighted_text(frame).contains("F#4") and not frame.text().contains("A3")
}

test "the fretboard follows the cursor, and is left out of a short screen" {
  expect screen_after("cde").contains("E4  0╟")
  expect screen_after("cde{left}").contains("B3   ╟─·┼─·┼─3┼")

  short = frame_after("cde", (80, 15)).text()
  expect short.contains("hand    1") and not short.contains("╟")
  expect not frame_after("cde", (80, 23)).text().contains("╟")

  shortest = frame_after("cde", (80, 24)).text()
  expect shortest.contains("hand    1") and shortest.contains("E2   ╟")
}

test "a notice of two lines hides nothing on a screen of 80 by 24" {
  screen = frame_after("cs", name: "n".repeat(70)).text()
  expect ["hand    1", "E2   ╟", "19    21", "Saved", "n.json.", "q quit"].all(
    text => screen.contains(text)
  )
}

test "a terminal that's split in half still shows the fingers" {
  expect frame_after("cde", (80, 12)).text().contains("finger  1   3   0")
}

test "a whole staff and the status are shown on any screen that has the 13 rows for them" {
  rows = each(13..=60)
  screen = frame_after("cde", (each(40, 80), rows)).text()
  expect screen.contains("note    C4") and screen.contains("hand    1")
  expect screen.contains("Note 3, E4") and screen.contains("u undo") == (rows >= 15)
}

test "a tuning is chosen from a list or string by string, and Esc leaves it alone" {
  expect screen_after("ct2\r").contains("Drop D") and screen_after("ct2\r").contains("D2 |-")
  expect screen_after("ct{right}{up}{left}{down}\r").contains("D#2 A#2 D3 G3 B3 E4")
  expect screen_after("ct2{escape}") == screen_after("c")
  expect screen_after("ct2\ru") == screen_after("c")
}

test "the tuning dialog starts from the piece's tuning, and highlights the string that it tunes" {
  expect screen_after("ct2\rt\r") == screen_after("ct2\r")
  expect screen_after("t5\rt").contains("> 5  Open D           D2 A2 D3 F#3 A3 D4")
  expect ui.highlighted_text(frame_after("t{right}{right}{right}{up}")).contains("G#3")
}

test "a string's tuning stops at the lowest and the highest pitch" {
  expect screen_after("t{"-".repeat(99)}{right}{"+".repeat(99)}\r").contains("C0 A7 D3")
}

test "a tuning that breaks a lock gives a warning, and then shows the conflict" {
  expect screen_after("{locked_low_g}t2").contains("You'll have 1 conflict to settle.")

  screen = screen_after("{locked_low_g}t2\r")
  expect screen.contains("1 CONFLICT") and screen.contains("D2 |-!*--")
  expect screen.contains("Note 1, G2: locked at string 6, fret 3, which now sounds F2")
  expect screen.contains("k moves it to fret 5")
}

test "the title says that a piece is unsaved, beside a tuning of my own and a conflict" {
  screen = frame_after("{locked_low_g}t{down}\r", name: "greensleeves").text()
  expect screen.contains("(unsaved)") and screen.contains("1 CONFLICT")
}

type NameSize = Int where 1 <= it <= 100
type TitleColumns = Int where 40 <= it <= 160

test "the title shows its warnings on 40 columns or more, whatever else is in it" (
  name_size: NameSize,
  columns: TitleColumns,
) {
  tuning = each("2", "7", down, "6{down}{down}{down}")
  (switch, label) = each(("", ""), ("o", "fretted, "))
  typed = "{switch}{locked_low_g}t{tuning}\r"
  frame = frame_after(typed, (columns, 24), "n".repeat(name_size))
  title = frame.text().lines()[0]
  expect title.contains("(unsaved)") and title.contains("1 CONFLICT") and title.contains("./n")
  expect columns < name_size + 90 + label.size or title.contains(".json (unsaved)")
}

test "a conflict stays in sight until it's settled" {
  expect screen_after("{locked_low_g}t2\r{right}").contains("Press n for the next conflict.")
  expect screen_after("{locked_low_g}t2\r{right}n") == screen_after("{locked_low_g}t2\r")
}

test "each way of settling a conflict" {
  (typed, line) = each(("k", "5*--"), ("K", "5*--"), (" ", "5---"), ("L", "5---"), ("u", "3*--"))
  screen = screen_after("{locked_low_g}t2\r{typed}")
  expect screen.contains("2 |-{line}") and not screen.contains("CONFLICT")
}

test "k settles only the selected conflict, and K and L settle them all" {
  two_conflicts = "g[ F t2\r"
  expect screen_after(two_conflicts).contains("D2 |-!*--!*--")
  expect screen_after("{two_conflicts}k").contains("D2 |-5*--!*--")
  expect screen_after("{two_conflicts}K").contains("D2 |-5*--4*--")
  expect screen_after("{two_conflicts}L").contains("D2 |-5---4---")
}

test "a note below the new tuning's range is kept, for the user to move up an octave" {
  screen = screen_after("t2\rd[[t1\r")
  expect screen.contains("Note 1, D2: no string can play it") and screen.contains("finger  !")
  expect screen_after("t2\rd[[t1\r]") == screen_after("d[")
}

// Returns each note on the staff as string/fret, after the hand's position wherever that changes.
fn fingering_after(typed: Str) -> Text {
  reading.read_staff(screen_after(typed).lines()[1..11])
    .chunks_by(note => note.hand)
    .map(notes => {
      spots = notes.flat_map(note => note.marks).map(((string, _, fret)) => "{string}/{fret}")
      "at {notes[0].hand}: {spots.join(" ")}"
    })
    .join(", ")
}

test "o refingers the piece on frets and leaves the cursor, and each press is a step to undo" {
  ode = "eefggfed{left}"
  expect fingering_after(ode) == "at 1: 1/0 1/0 1/1 1/3 1/3 1/1 1/0 2/3"
  expect fingering_after("{ode}o") == "at 3: 2/5 2/5 2/6 1/3 1/3 2/6 2/5 2/3"
  expect screen_after("{ode}o").contains("Note 7, E4: string 2, fret 5")
  for off in ["ou", "oo", "oouu"] { expect screen_after("{ode}{off}") == screen_after(ode) }
  for on in ["our", "oou"] { expect screen_after("{ode}{on}") == screen_after("{ode}o") }
}

test "o works in an empty piece, and holds for the notes that are entered and edited after it" {
  expect fingering_after("oc[defgabc") == "at 2: 5/3 5/5 4/2 4/3 4/5 3/2 3/4 3/5"
  expect fingering_after("oc[defgabco") == "at 1: 5/3 4/0 4/2 4/3 3/0 3/2 2/0 2/1"

  typed = each("+", "[", "8", "z", "x", "m", "mp", "  ", " t6\rK", " t6\rL")
  expect screen_after("oeD{typed}") == screen_after("eD{typed}o")
}

test "open strings are still avoided in a new tuning" {
  expect fingering_after("od[eFgabCd") == "at 2: 5/5 4/2 4/4 4/5 3/2 3/4 2/2 2/3"
  expect fingering_after("od[eFgabCdt3\r") == "at 4: 5/5 5/7 4/4 4/5 4/7 3/4 3/6 2/5"
}

test "a note can be locked on an open string while they're avoided, until it's unlocked" {
  typed = each("e o", "oe{up}", "f o-", "t6\re ot1\rk")
  expect fingering_after(typed) == "at 1: 1/0*" and not screen_after(typed).contains("CONFLICT")
  expect fingering_after("{typed} ") == "at 3: 2/5"
}

test "the low E can be entered while open strings are avoided, and isn't a conflict" {
  expect fingering_after("oa[e") == "at 3: 6/5 6/0"
  expect not screen_after("oa[e").contains("CONFLICT")
}

test "the title says fretted just before the signature and the counts, while that's so" {
  (typed, ending) = each(
    ("o", "Standard  fretted, 0 notes, 0 shifts, 0 stretches"),
    ("om", "  fretted, 4/4, 0 notes, 0 shifts, 0 stretches"),
    ("{elise}o", "  fretted, 3/8 bar 4, 20 notes, 0 shifts, 2 stretches"),
    ("o{locked_low_g}t2\r", "  1 CONFLICT, fretted, 2 notes, 0 shifts, 0 stretches"),
  )

  screen = screen_after(typed)
  expect screen.lines()[0].trim_end().ends_with(ending) and screen.contains("(unsaved)")
  expect not screen_after("{typed}o").contains("fretted")
}

test "a crowded title cuts the counts before it cuts fretted" {
  title = frame_after("{elise}o", (40, 24)).text().lines()[0]
  expect title.contains("(unsaved)  fretted, 3/8") and not title.contains("notes")
}

test "the help fits the screen, and keys don't reach the melody behind it" {
  screen = screen_after("?")
  expect screen.contains("enter a note") and screen.contains("under the hand")
  expect ["1 2 4 8 6", "triplet", "enter a rest", "signatures", "pickup"].all(
    text => screen.contains(text)
  )
  expect not screen.contains("…") and not screen_after("").contains("…")
  expect screen_after("c?de{escape}") == screen_after("c")
}

test "the help and the lines of keys name o, and all still fit a screen of 80 by 24" {
  expect screen_after("?").contains("o             avoid open strings")

  screen = screen_after(each("c", "co", "o{locked_low_g}t2\r"))
  expect ["o fret", "q quit", "hand    ", "2   ╟", "19    21"].all(text => screen.contains(text))
  expect screen.lines()[1..].all(line => not line.contains("…"))
}

test "a paste doesn't run commands" {
  expect screen_after("c{pasted("xdeq")}") == screen_after("c")
}

// These leave out q and the keys that write files.
const editing_keys = "cdeFgabzmpo+-[] xurt123468.nkKL?\r{escape}"

// Each key refingers the whole melody, so thousands of them are slow. test/long_piece.py has size.
type Choices = List<u8> where it.size <= 200

test "no keys make the view panic" (choices: Choices) {
  var typed = ""
  arrows = [up, down, left, right, home, end, backspace]
  for choice in choices {
    at = Int(choice) % (editing_keys.size + arrows.size)
    typed.add(if at < arrows.size { arrows[at] } else { editing_keys[at - arrows.size..][..1] })
  }

  _ = frame_after(typed)
}

test "a screen of any size can be drawn" (columns: u8, rows: u8) {
  _ = frame_after("cde{down}]t7\r{each("", "t", "?", "q")}", (Int(columns), Int(rows)))
}
