// These tests run the real main on a simulated machine, with a terminal of 80 by 24.
import sim
import extra/tui
import server/scenarios {
  HostProcess, becomes_true, read_file, run_command, start_command, write_file,
}
import ./files
import ./piece { Note, Piece }
import ./typing {
  ctrl_c, ctrl_l, delete, down, elise_without_pickup, end, escape, f1, left, pasted,
}

// A simulation resumes each of a save's many waits late, which mustn't add up to a test's deadline.
const scheduling_delay = 10ms

fn on_machine(scene: fn()) { scenarios.run(main, autostart: false, scene) }

fn start(arguments: Str) -> HostProcess { start_command(arguments, has_terminal: true) }

fn screen(program: HostProcess) -> Text {
  var pane = tui.Pane.new(80, 24, 0)
  _ = pane.push(program.terminal_output().bytes)
  pane.frame(0).text()
}

// Types the keys, and waits for the screen to show the text.
fn press(program: HostProcess, typed: Str, expected: Str) {
  program.type_text(typed)
  expect becomes_true(5s, () => screen(program).contains(expected))
}

fn quit(program: HostProcess, typed: Str) {
  program.type_text(typed)
  expect program.wait_for_exit(5s) == 0
}

// Writes quarters in standard tuning. This doesn't use `files.encode`, so that it can leave out the
// fields that an older file does.
fn piece_json(pitches: [Int], has_tuning: Bool = false, has_lengths: Bool = false) -> Text {
  tuning = if has_tuning { `"tuning":{"strings":[40,45,50,55,59,64]},` } else { "" }
  length = if has_lengths { `,"length":"q"` } else { "" }
  notes = pitches.map(sound => "\{\"pitch\":{sound}{length}}")
  "\{{tuning}\"notes\":[{notes.join(",")}]}\n"
}

fn pitches_in(path: Str) -> List<Int> {
  files.decode(read_file(path) else panic("there's no {path}")).notes
    .map(note => Int(note.pitch else panic("it's a rest")))
}

test "a saved piece opens again with its tuning, its locks and its conflicts" with scenarios {
  on_machine(() => {
    first = start("song.json")
    press(first, "g[ cd{down}t2\r", "song.json (unsaved)")
    press(first, "s", "Saved song.json.")
    quit(first, "q")

    second = start("song.json")
    press(second, "", "D2 |-!*--")
    expect screen(second).contains("Drop D") and screen(second).contains("1 CONFLICT")
    expect screen(second).contains("string 5, fret 5") and screen(second).contains("locked")
    expect not screen(second).contains("unsaved")
  })
}

test "a saved scale that lies under the hand at fret 15 opens with no shifts" with scenarios {
  way_down: List<Int> = [82, 79, 77, 74, 72, 70, 67, 65, 62, 60, 58]
  on_machine(() => {
    write_file("scale.json", piece_json(way_down + [55] + way_down.reversed()))
    program = start("scale.json")
    press(program, "", "23 notes, 0 shifts, 0 stretches")
    expect screen(program).contains("hand at 15")
  })
}

test "a piece from before rhythm opens as quarters, with no bars and nothing to save"
    with scenarios {
  scale: List<Int> = [41, 43, 46, 48, 51, 53, 55, 58, 60, 63, 65, 67, 70, 72]
  on_machine(() => {
    write_file("scale.json", piece_json(scale, has_tuning: true))
    program = start("scale.json")
    press(program, "", "14 notes, 1 shift")
    expect screen(program).contains("length  q{"   q".repeat(13)}\n")
    expect screen(program).count("|") == 2 * 6  // These are the staff's edges.
    expect not screen(program).contains("unsaved")
    quit(program, "q")
  })
}

test "a pickup is unsaved work, and opens again with its signature, lengths and rests"
    with scenarios {
  on_machine(() => {
    first = start("elise.json")
    press(first, "{elise_without_pickup}s", "Saved")
    press(first, "{left.repeat(20)}p", "(unsaved)")
    press(first, "s{end}", "3/8 bar 4, 20 notes")

    second = start("elise.json")
    press(second, "", "3/8 bar 4, 20 notes")
    expect screen(second) == screen(first)
  })
}

test "an older piece allows open strings, and avoiding them is saved even if no note moves"
    with scenarios {
  frets: List<Text> = ["A2 |---------1---3---", "E2 |-1---3-----------"]
  on_machine(() => {
    write_file("riff.json", piece_json([41, 43, 46, 48], has_tuning: true, has_lengths: true))
    first = start("riff.json")
    press(first, "", "Standard  4 notes")
    expect frets.all(line => screen(first).contains(line)) and not screen(first).contains("unsaved")
    press(first, "o", "(unsaved)")
    expect frets.all(line => screen(first).contains(line))
    press(first, "q", "Save your changes first?")
    quit(first, "y")

    second = start("riff.json")
    press(second, "", "Standard  fretted, 4 notes")
    expect not screen(second).contains("unsaved")
    quit(second, "wq")
    expect (read_file("riff.tab.txt") else "").lines().get(1) == "Open strings: avoided"
  })
}

test "quitting with changes asks whether to save them" with scenarios {
  on_machine(() => {
    quit(start(""), "cuq")
    quit(start(""), "cqn")
    expect read_file("melody.json") is none

    quit(start(""), "cq{escape}dqy")
    expect pitches_in("melody.json") == [60, 62]
  })
}

// Each of these keys changes a saved C4 D4 in just one way.
fn one_kind_of_change() -> Text {
  each("t2\r", " ", down, "+", "x", "e", "u", "8", ".", "3", "z", "m", "o")
}

test "every kind of change is unsaved work, even to the tuning or a lock alone" with scenarios {
  change = one_kind_of_change()
  on_machine(() => {
    quit(start("expected.json"), "cd{change}sq")

    asked = start("asked.json")
    press(asked, "cds{change}q", "Save your changes first?")
    expect screen(asked).contains("(unsaved)")
    quit(asked, "y")
    expect read_file("asked.json") == read_file("expected.json")

    stopped = start("stopped.json")
    stopped.type_text("cds{change}{ctrl_c}")
    expect stopped.wait_for_exit(5s) == 130
    expect read_file("stopped.unsaved-1.json") == read_file("expected.json")
    expect read_file("stopped.json") != read_file("expected.json")
  })
}

test "only y, n and Esc answer a question, and Ctrl-C there still keeps the work" with scenarios {
  on_machine(() => {
    program = start("song.json")
    press(program, "cqq\r xd", "Save your changes first?")
    program.type_text(ctrl_c)
    expect program.wait_for_exit(5s) == 130
    expect read_file("song.json") is none and pitches_in("song.unsaved-1.json") == [60]
  })
}

// An arrow, Delete, F1 and a paste all begin with the same byte as Esc.
const begin_like_escape = "{down}{delete}{f1}{pasted("yn")}"

test "so it is with each question about replacing a file" with scenarios {
  typed = each("s", "qy", "w")
  on_machine(() => {
    program = start("song.json")
    press(program, "c", "1 note")
    write_file("song.json", "theirs")
    write_file("song.tab.txt", "theirs")
    program.type_text("{typed}abcdefgYN\r\t{ctrl_l}{begin_like_escape}")
    expect program.wait_for_exit(5s) is none and screen(program).contains("Replace it?")

    program.type_text(ctrl_c)
    expect program.wait_for_exit(5s) == 130 and pitches_in("song.unsaved-1.json") == [60]
    expect read_file("song.json") == "theirs" and read_file("song.tab.txt") == "theirs"
  })
}

test "a note that's typed straight after s doesn't answer the question that s brings up"
    with scenarios {
  on_machine(() => {
    program = start("song.json")
    press(program, "es", "Saved")
    write_file("song.json", "theirs")
    program.type_text("se")
    expect program.wait_for_exit(5s) is none  // By now it has dealt with both keys.
    expect read_file("song.json") == "theirs"
    expect screen(program).contains("Replace it?") and screen(program).contains("1 note,")
  })
}

test "saving on the way out asks before it replaces another's file, and stays if not"
    with scenarios {
  refusal = each("n", escape)
  on_machine(() => {
    program = start("song.json")
    press(program, "c", "1 note")
    write_file("song.json", "theirs")
    press(program, "qy", "Replace it?")
    press(program, "{refusal}d", "2 notes")
    expect read_file("song.json") == "theirs" and screen(program).contains("(unsaved)")
  })
}

test "saving on the way out quits once it has replaced another's file" with scenarios {
  on_machine(() => {
    program = start("song.json")
    press(program, "c", "1 note")
    write_file("song.json", "theirs")
    press(program, "qy", "Replace it?")
    quit(program, "y")
    expect pitches_in("song.json") == [60]
  })
}

test "a piece that was opened is saved again without a question" with scenarios {
  on_machine(() => {
    quit(start("song.json"), "csq")
    quit(start("song.json"), "dsesq")
    expect pitches_in("song.json") == [60, 62, 64]
  })
}

test "a piece that can't be read isn't taken for a new one" with scenarios {
  on_machine(() => {
    write_file("songs/ode.json", "\{}")
    outcome = run_command("songs")
    expect outcome.exit_code == 1 and outcome.stderr.contains("can't open")
  })
}

// A simulation's errors hit the terminal as well as the disk. A failed read is a hangup.
fn has_hung_up() -> Bool { Stdin.read.calls.any(call => call.result is :failed(_)) }

// The notes are in song.json or a new file, or were printed because the disk failed too.
fn has_kept(pitches: [Int], program: HostProcess) -> Bool {
  text = files.encode(Piece { notes: pitches.map(sound => Note { pitch: sound }) })
  read_file("song.json") == text
    or read_file("song.unsaved-1.json") == text
    or program.terminal_output().contains(text.trim_end())
}

// Ctrl-L shows the screen even if the last frame's write failed.
fn redrawn(program: HostProcess) -> Text {
  program.type_text(ctrl_l)
  expect program.wait_for_exit(1s) is none
  screen(program)
}

test "a failing disk never loses the old piece, or lets the editor quit without the new one"
    with scenarios {
  on_machine(() => {
    write_file("song.json", piece_json([60]))
    program = start("song.json")
    press(program, "d", "2 notes")
    sim.set_max_delay(scheduling_delay)
    simulate(only: [:error], () => {
      program.type_text("qy")
      _ = program.wait_for_exit(60s)
    })

    if has_hung_up() {
      expect program.exit_code() == 130 and has_kept([60, 62], program)
    } else if program.exit_code() is none {
      expect redrawn(program).contains("Not saved") and screen(program).contains("(unsaved)")
      expect pitches_in("song.json") is [60] | [60, 62]
    } else {
      expect program.exit_code() == 0 and pitches_in("song.json") == [60, 62]
    }
  })
}

// A save can fail after the new file has taken the old one's place, as when the folder's sync
// fails.
test "undoing after a failed save doesn't pass for saved if the file has changed" with scenarios {
  on_machine(() => {
    write_file("song.json", piece_json([60]))
    program = start("song.json")
    press(program, "d", "2 notes")
    sim.set_max_delay(scheduling_delay)
    simulate(only: [:error], () => {
      program.type_text("s")
      _ = program.wait_for_exit(5s)
    })

    if has_hung_up() {
      expect program.exit_code() == 130 and has_kept([60, 62], program)
      return
    }

    shown = redrawn(program)
    expect shown.contains("Saved") or shown.contains("Not saved")
    press(program, "u", "1 note")
    expect screen(program).contains("(unsaved)") or pitches_in("song.json") == [60]
  })
}

test "a piece whose file was replaced is unsaved once I've declined to write over that"
    with scenarios {
  (before, after) = each(("", "n"), ("", escape), ("e", "nu"))
  on_machine(() => {
    program = start("song.json")
    press(program, "cds", "Saved")
    write_file("song.json", "theirs")
    press(program, "{before}s", "Replace it?")
    press(program, "{after}q", "Save your changes first?")
    program.type_text(ctrl_c)
    expect program.wait_for_exit(5s) == 130
    expect pitches_in("song.unsaved-1.json") == [60, 62] and read_file("song.json") == "theirs"
  })
}

test "a piece whose file is gone is unsaved if it can't be saved again" with scenarios {
  on_machine(() => {
    program = start("song.json")
    press(program, "cds", "Saved")
    scenarios.main_host().edit_disk(disk => {
      disk.files.retain((name, _) => not name.ends_with("song.json"))
      disk.free_bytes = 0
    })

    press(program, "s", "Not saved")
    press(program, "q", "Save your changes first?")
  })
}

test "a failed save of a blank piece leaves nothing to ask about" with scenarios {
  on_machine(() => {
    program = start("no-such-folder/song.json")
    press(program, "s", "Not saved")
    quit(program, "q")
  })
}

test "an export that fails says so" with scenarios {
  on_machine(() => {
    scenarios.main_host().edit_disk(disk => disk.free_bytes = 0)
    press(start("song.json"), "cw", "Not exported")
    expect read_file("song.tab.txt") is none
  })
}

test "a save that fails says why, and doesn't quit" with scenarios {
  on_machine(() => {
    program = start("no-such-folder/song.json")
    press(program, "cqy", "Not saved")
    expect program.exit_code() is none and screen(program).contains("(unsaved)")
  })
}

test "when two copies save one piece at once, the later one has to ask" with scenarios {
  on_machine(() => {
    (first, second) = (start("song.json"), start("song.json"))
    press(first, "c", "1 note")
    press(second, "d", "1 note")
    first.type_text("s")
    second.type_text("s")
    expect becomes_true(5s, () => [first, second].any(each => screen(each).contains("Replace it?")))

    is_first_later = screen(first).contains("Replace it?")
    (later, earlier_pitch, later_pitch) = if is_first_later {
      (first, 62, 60)
    } else {
      (second, 60, 62)
    }

    press(later, "ns", "Replace it?")
    expect pitches_in("song.json") == [earlier_pitch]
    press(later, "y", "Saved")
    expect pitches_in("song.json") == [later_pitch]
  })
}

test "an export asks before it replaces a file that it didn't write" with scenarios {
  on_machine(() => {
    write_file("ode.tab.txt", "my own notes")
    program = start("songs/ode.json")
    press(program, "cdw", "Replace it?")
    press(program, "ne", "3 notes")
    expect read_file("ode.tab.txt") == "my own notes"

    press(program, "wy", "Exported ./ode.tab.txt.")
    press(program, "f", "4 notes")
    press(program, "w", "Exported")
    expect (read_file("ode.tab.txt") else "").contains("E4 |---------0---1---|")
    expect screen(program).contains("(unsaved)")
  })
}

test "nothing is exported while there's a conflict" with scenarios {
  on_machine(() => {
    press(start(""), "g[ t2\rw", "Settle the conflicts")
    expect read_file("melody.tab.txt") is none
  })
}

test "a file that isn't a piece is left alone" with scenarios {
  on_machine(() => {
    write_file("list.txt", "eggs")
    outcome = run_command("list.txt")
    expect outcome.exit_code == 1 and outcome.stderr.contains("can't open")
    expect read_file("list.txt") == "eggs"
  })
}

test "Ctrl-C isn't a success, and keeps unsaved changes in a new file each time" with scenarios {
  on_machine(() => {
    for typed in ["cs", "d", "e"] {
      program = start("song.json")
      program.type_text("{typed}{ctrl_c}")
      expect program.wait_for_exit(5s) == 130
    }

    expect pitches_in("song.json") == [60]
    expect pitches_in("song.unsaved-1.json") == [60, 62]
    expect pitches_in("song.unsaved-2.json") == [60, 64]
  })
}

test "so does a hangup" with scenarios {
  on_machine(() => {
    program = start("song.json")
    press(program, "c", "1 note")
    program.signal(:hup)
    expect program.wait_for_exit(5s) == 128 + 1
    expect pitches_in("song.unsaved-1.json") == [60]
  })
}

test "so does the end of the keyboard's input" with scenarios {
  on_machine(() => {
    program = start("song.json")
    press(program, "c", "1 note")
    program.close_input()
    expect program.wait_for_exit(5s) is not none
    expect pitches_in("song.unsaved-1.json") == [60]
  })
}

const eight_notes: List<Int> = [64, 64, 65, 67, 67, 65, 64, 62]

// This includes hidden files.
fn names_on_disk() -> List<Text> {
  scenarios.main_host().edit_disk(disk => disk.files.keys().sorted())
}

test "interrupting twice on a slow disk keeps the work, and says where" with scenarios {
  (is_key, pause) = each((true, 150ms), (false, 250ms))
  on_machine(() => {
    program = start("ode.json")
    press(program, "eefggfed", "8 notes")
    scenarios.set_disk_fault(:slow(300ms))
    for _ in 0..2 {
      if is_key { program.type_text(ctrl_c) } else { program.signal(:int) }
      scenarios.wait(pause)
    }

    expect program.wait_for_exit(5s) == 130 and pitches_in("ode.unsaved-1.json") == eight_notes
    expect names_on_disk() == ["ode.unsaved-1.json"]
    expect screen(program).contains("your unsaved changes are in ./ode.unsaved-1.json")
  })
}

type Interruption = ctrl_c | sigint | sigterm | sighup | end_of_input

table Time | span: Duration {
  instant  | 0s
  blink    | 150ms
  moment   | 300ms
  long     | 20s
}

type Interruptions = List<(Interruption, Time)> where 1 <= it.size <= 8

// `sync_time` is how slow the disk is. Each interruption is followed by a pause.
fn expect_work_survives(interruptions: [(Interruption, Time)], sync_time: Time) {
  on_machine(() => {
    write_file("ode.json", piece_json([60]))
    write_file("ode.unsaved-1.json", "earlier work")
    program = start("ode.json")
    press(program, "de", "3 notes")
    scenarios.set_disk_fault(:slow(sync_time.span))
    for (interruption, pause) in interruptions {
      match interruption {
        :ctrl_c => program.type_text(ctrl_c)
        :sigint => program.signal(:int)
        :sigterm => program.signal(:term)
        :sighup => program.signal(:hup)
        :end_of_input => program.close_input()
      }

      scenarios.wait(pause.span)
    }

    expect program.wait_for_exit(2m) is some(129 | 130 | 143)
    expect names_on_disk() == ["ode.json", "ode.unsaved-1.json", "ode.unsaved-2.json"]
    expect pitches_in("ode.unsaved-2.json") == [60, 62, 64] and pitches_in("ode.json") == [60]
    expect read_file("ode.unsaved-1.json") == "earlier work"
    expect screen(program).contains("your unsaved changes are in ./ode.unsaved-2.json")
  })
}

test "any two interruptions keep the work in one new file, however slow the disk" with scenarios {
  pause = each(Time.instant, Time.moment)
  expect_work_survives(
    [(each(Interruption.all), pause), (each(Interruption.all), pause)],
    each(Time.moment, Time.long),
  )
}

test "and so does any run of them" (interruptions: Interruptions, sync_time: Time) with scenarios {
  expect_work_survives(interruptions, sync_time)
}

test "work is kept even if the piece's name leaves no room to add to it" with scenarios {
  on_machine(() => {
    program = start("{"a".repeat(250)}.json")
    program.type_text("c{ctrl_c}")
    expect program.wait_for_exit(5s) == 130
    expect names_on_disk() == ["{"a".repeat(240)}.unsaved-1.json"]
  })
}

test "a piece says that work was kept when it's next opened, and leaves that work alone"
    with scenarios {
  on_machine(() => {
    closed = start("ode.json")
    press(closed, "eefsggfed", "8 notes")
    closed.signal(:hup)
    expect closed.wait_for_exit(5s) == 128 + 1
    before = (read_file("ode.json"), read_file("ode.unsaved-1.json"))

    again = start("ode.json")
    press(again, "", "Unsaved work was kept in ode.unsaved-1.json.")
    expect screen(again).contains("3 notes") and not screen(again).contains("(unsaved)")
    press(again, "g", "4 notes")
    expect not screen(again).contains("was kept")
    quit(again, "qn")
    expect names_on_disk() == ["ode.json", "ode.unsaved-1.json"]
    expect (read_file("ode.json"), read_file("ode.unsaved-1.json")) == before

    kept = start("ode.unsaved-1.json")
    press(kept, "", "note    E4  E4  F4  G4  G4  F4  E4  D4\n")
    expect not screen(kept).contains("was kept")
  })
}

test "changes that can't be saved anywhere are printed" with scenarios {
  on_machine(() => {
    scenarios.main_host().edit_disk(disk => disk.free_bytes = 0)
    program = start("song.json")
    press(program, "cs", "Not saved")
    press(program, ctrl_c, `"notes":[{"pitch":60,"length":"q"}]`)
  })
}

test "the terminal is put back after SIGTERM" with scenarios {
  on_machine(() => {
    program = start("")
    press(program, "", "Type a to g")
    program.signal(:term)
    expect program.wait_for_exit(5s) == 128 + 15
    expect not screen(program).contains("Type a to g")
  })
}

test "it says so if there's no terminal" with scenarios {
  on_machine(() => {
    outcome = run_command("")
    expect outcome.exit_code == 1 and outcome.stderr.contains("can't use the terminal")
  })
}
