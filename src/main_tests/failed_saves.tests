// Saving to a disk that's full or failing, or to a folder that isn't there.
import sim
import server/scenarios { HostProcess, read_file, write_file }
import ../files
import ../piece { Note, Piece }
import ../typing { ctrl_l }
import ./machine { on_machine, piece_json, pitches_in, press, quit, screen, start }

// A simulation resumes each of a save's many waits late, which mustn't add up to a test's deadline.
const scheduling_delay = 10ms

// A simulation's errors hit the terminal as well as the disk. A failed read is a hangup.
fn has_hung_up() -> Bool { Stdin.read.calls.any(call => call.result is :failed(_)) }

// The notes are in song.json or a new file, or were printed because the disk failed too.
fn has_kept(pitches: [Int], program: HostProcess) -> Bool {
  text = files.encode(Piece { notes: pitches.map(sound => Note { pitch: sound }) })
  read_file("song.json") == text
    or read_file("song.unsaved-1.json") == text
    or program.terminal_output().contains(text.trim_end())
}

// Ctrl-L shows the screen even if the last frame's write failed.
fn redrawn(program: HostProcess) -> Text {
  program.type_text(ctrl_l)
  expect program.wait_for_exit(1s) is none
  screen(program)
}

test "a save that fails says why, and doesn't quit" with scenarios {
  on_machine(() => {
    program = start("no-such-folder/song.json")
    press(program, "cqy", "Not saved")
    expect program.exit_code() is none and screen(program).contains("(unsaved)")
  })
}

test "a failed save of a blank piece leaves nothing to ask about" with scenarios {
  on_machine(() => {
    program = start("no-such-folder/song.json")
    press(program, "s", "Not saved")
    quit(program, "q")
  })
}

test "a piece whose file is gone is unsaved if it can't be saved again" with scenarios {
  on_machine(() => {
    program = start("song.json")
    press(program, "cds", "Saved")
    scenarios.main_host().edit_disk(disk => {
      disk.files.retain((name, _) => not name.ends_with("song.json"))
      disk.free_bytes = 0
    })

    press(program, "s", "Not saved")
    press(program, "q", "Save your changes first?")
  })
}

test "a failing disk never loses the old piece, or lets the editor quit without the new one"
    with scenarios {
  on_machine(() => {
    write_file("song.json", piece_json([60]))
    program = start("song.json")
    press(program, "d", "2 notes")
    sim.set_max_delay(scheduling_delay)
    simulate(only: [:error], () => {
      program.type_text("qy")
      _ = program.wait_for_exit(60s)
    })

    if has_hung_up() {
      expect program.exit_code() == 130 and has_kept([60, 62], program)
    } else if program.exit_code() is none {
      expect redrawn(program).contains("Not saved") and screen(program).contains("(unsaved)")
      expect pitches_in("song.json") is [60] | [60, 62]
    } else {
      expect program.exit_code() == 0 and pitches_in("song.json") == [60, 62]
    }
  })
}

// A save can fail after the new file has taken the old one's place, as when the folder's sync
// fails.
test "undoing after a failed save doesn't pass for saved if the file has changed" with scenarios {
  on_machine(() => {
    write_file("song.json", piece_json([60]))
    program = start("song.json")
    press(program, "d", "2 notes")
    sim.set_max_delay(scheduling_delay)
    simulate(only: [:error], () => {
      program.type_text("s")
      _ = program.wait_for_exit(5s)
    })

    if has_hung_up() {
      expect program.exit_code() == 130 and has_kept([60, 62], program)
      return
    }

    shown = redrawn(program)
    expect shown.contains("Saved") or shown.contains("Not saved")
    press(program, "u", "1 note")
    expect screen(program).contains("(unsaved)") or pitches_in("song.json") == [60]
  })
}
