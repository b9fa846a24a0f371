// These tests run the real main on a simulated machine, with a terminal of 80 by 24.
import extra/tui
import server/scenarios {
  HostProcess, becomes_true, read_file, run_command, start_command, write_file,
}
import ./files

const down = "\x1b[B"

fn on_machine(scene: fn()) { scenarios.run(main, autostart: false, scene) }

fn start(arguments: Str) -> HostProcess { start_command(arguments, has_terminal: true) }

fn screen(program: HostProcess) -> Text {
  var pane = tui.Pane.new(80, 24, 0)
  _ = pane.push(program.terminal_output().bytes)
  pane.frame(0).text()
}

// Types the keys, and waits for the screen to show the text.
fn press(program: HostProcess, typed: Str, expected: Str) {
  program.type_text(typed)
  expect becomes_true(5s, () => screen(program).contains(expected))
}

fn quit(program: HostProcess, typed: Str) {
  program.type_text(typed)
  expect program.wait_for_exit(5s) == 0
}

fn pitches_in(path: Str) -> List<Int> {
  files.decode(read_file(path) else panic("there's no {path}")).notes.map(note => Int(note.pitch))
}

test "a saved piece opens again with its tuning, its locks and its conflicts" with scenarios {
  on_machine(() => {
    first = start("song.json")
    press(first, "g[ cd{down}t2\r", "song.json (unsaved)")
    press(first, "s", "Saved song.json.")
    quit(first, "q")

    second = start("song.json")
    press(second, "", "D2 |-!*--")
    expect screen(second).contains("Drop D") and screen(second).contains("1 CONFLICT")
    expect screen(second).contains("string 5, fret 5") and screen(second).contains("locked")
    expect not screen(second).contains("unsaved")
  })
}

test "quitting with changes asks whether to save them" with scenarios {
  on_machine(() => {
    quit(start(""), "cuq")
    quit(start(""), "cqn")
    expect read_file("melody.json") is none

    quit(start(""), "cq\x1bdqy")
    expect pitches_in("melody.json") == [60, 62]
  })
}

test "a save that fails says why, and doesn't quit" with scenarios {
  on_machine(() => {
    program = start("no-such-folder/song.json")
    press(program, "cqy", "Not saved")
    expect program.exit_code() is none and screen(program).contains("(unsaved)")
  })
}

test "when two copies save one piece at once, the later one has to ask" with scenarios {
  on_machine(() => {
    (first, second) = (start("song.json"), start("song.json"))
    press(first, "c", "1 note")
    press(second, "d", "1 note")
    first.type_text("s")
    second.type_text("s")
    expect becomes_true(5s, () => [first, second].any(each => screen(each).contains("Replace it?")))

    is_first_later = screen(first).contains("Replace it?")
    (later, earlier_pitch, later_pitch) = if is_first_later {
      (first, 62, 60)
    } else {
      (second, 60, 62)
    }

    press(later, "ns", "Replace it?")
    expect pitches_in("song.json") == [earlier_pitch]
    press(later, "y", "Saved")
    expect pitches_in("song.json") == [later_pitch]
  })
}

test "an export asks before it replaces a file that it didn't write" with scenarios {
  on_machine(() => {
    write_file("ode.tab.txt", "my own notes")
    program = start("songs/ode.json")
    press(program, "cdw", "Replace it?")
    press(program, "ne", "3 notes")
    expect read_file("ode.tab.txt") == "my own notes"

    press(program, "wy", "Exported ./ode.tab.txt.")
    press(program, "f", "4 notes")
    press(program, "w", "Exported")
    expect (read_file("ode.tab.txt") else "").contains("E4 |---------0---1---|")
    expect screen(program).contains("(unsaved)")
  })
}

test "nothing is exported while there's a conflict" with scenarios {
  on_machine(() => {
    press(start(""), "g[ t2\rw", "Settle the conflicts")
    expect read_file("melody.tab.txt") is none
  })
}

test "a file that isn't a piece is left alone" with scenarios {
  on_machine(() => {
    write_file("list.txt", "eggs")
    outcome = run_command("list.txt")
    expect outcome.exit_code == 1 and outcome.stderr.contains("can't open")
    expect read_file("list.txt") == "eggs"
  })
}

test "Ctrl-C isn't a success, and keeps unsaved changes in a new file each time" with scenarios {
  on_machine(() => {
    for typed in ["cs", "d", "e"] {
      program = start("song.json")
      program.type_text("{typed}\x03")
      expect program.wait_for_exit(5s) == 130
    }

    expect pitches_in("song.json") == [60]
    expect pitches_in("song.unsaved-1.json") == [60, 62]
    expect pitches_in("song.unsaved-2.json") == [60, 64]
  })
}

test "so does a hangup" with scenarios {
  on_machine(() => {
    program = start("song.json")
    press(program, "c", "1 note")
    program.signal(:hup)
    expect program.wait_for_exit(5s) == 128 + 1
    expect pitches_in("song.unsaved-1.json") == [60]
  })
}

test "changes that can't be saved anywhere are printed" with scenarios {
  on_machine(() => {
    scenarios.main_host().edit_disk(disk => disk.free_bytes = 0)
    program = start("song.json")
    press(program, "cs", "Not saved")
    press(program, "\x03", `"notes":[{"pitch":60}]`)
  })
}

test "the terminal is put back after SIGTERM" with scenarios {
  on_machine(() => {
    program = start("")
    press(program, "", "Type a to g")
    program.signal(:term)
    expect program.wait_for_exit(5s) == 128 + 15
    expect not screen(program).contains("Type a to g")
  })
}

test "it says so if there's no terminal" with scenarios {
  on_machine(() => {
    outcome = run_command("")
    expect outcome.exit_code == 1 and outcome.stderr.contains("can't use the terminal")
  })
}
