// Keeping unsaved work when Ctrl-C, a signal or the end of the input stops the editor.
import server/scenarios { read_file, write_file }
import ../typing { ctrl_c }
import ./machine { names_on_disk, on_machine, piece_json, pitches_in, press, quit, screen, start }

const eight_notes: List<Int> = [64, 64, 65, 67, 67, 65, 64, 62]

type Interruption = ctrl_c | sigint | sigterm | sighup | end_of_input

table Time | span: Duration {
  instant  | 0s
  blink    | 150ms
  moment   | 300ms
  long     | 20s
}

type Interruptions = List<(Interruption, Time)> where 1 <= it.size <= 8

// `sync_time` is how slow the disk is. Each interruption is followed by a pause.
fn expect_work_survives(interruptions: [(Interruption, Time)], sync_time: Time) {
  on_machine(() => {
    write_file("ode.json", piece_json([60]))
    write_file("ode.unsaved-1.json", "earlier work")
    program = start("ode.json")
    press(program, "de", "3 notes")
    scenarios.set_disk_fault(:slow(sync_time.span))
    for (interruption, pause) in interruptions {
      match interruption {
        :ctrl_c => program.type_text(ctrl_c)
        :sigint => program.signal(:int)
        :sigterm => program.signal(:term)
        :sighup => program.signal(:hup)
        :end_of_input => program.close_input()
      }

      scenarios.wait(pause.span)
    }

    expect program.wait_for_exit(2m) is some(129 | 130 | 143)
    expect names_on_disk() == ["ode.json", "ode.unsaved-1.json", "ode.unsaved-2.json"]
    expect pitches_in("ode.unsaved-2.json") == [60, 62, 64] and pitches_in("ode.json") == [60]
    expect read_file("ode.unsaved-1.json") == "earlier work"
    expect screen(program).contains("your unsaved changes are in ./ode.unsaved-2.json")
  })
}

test "Ctrl-C isn't a success, and keeps unsaved changes in a new file each time" with scenarios {
  on_machine(() => {
    for typed in ["cs", "d", "e"] {
      program = start("song.json")
      program.type_text("{typed}{ctrl_c}")
      expect program.wait_for_exit(5s) == 130
    }

    expect pitches_in("song.json") == [60]
    expect pitches_in("song.unsaved-1.json") == [60, 62]
    expect pitches_in("song.unsaved-2.json") == [60, 64]
  })
}

test "a hangup keeps unsaved changes in a new file" with scenarios {
  on_machine(() => {
    program = start("song.json")
    press(program, "c", "1 note")
    program.signal(:hup)
    expect program.wait_for_exit(5s) == 128 + 1
    expect pitches_in("song.unsaved-1.json") == [60]
  })
}

test "the end of the keyboard's input keeps unsaved changes in a new file" with scenarios {
  on_machine(() => {
    program = start("song.json")
    press(program, "c", "1 note")
    program.close_input()
    expect program.wait_for_exit(5s) is not none
    expect pitches_in("song.unsaved-1.json") == [60]
  })
}

test "interrupting twice on a slow disk keeps the work, and says where" with scenarios {
  (is_key, pause) = each((true, 150ms), (false, 250ms))
  on_machine(() => {
    program = start("ode.json")
    press(program, "eefggfed", "8 notes")
    scenarios.set_disk_fault(:slow(300ms))
    for _ in 0..2 {
      if is_key { program.type_text(ctrl_c) } else { program.signal(:int) }
      scenarios.wait(pause)
    }

    expect program.wait_for_exit(5s) == 130 and pitches_in("ode.unsaved-1.json") == eight_notes
    expect names_on_disk() == ["ode.unsaved-1.json"]
    expect screen(program).contains("your unsaved changes are in ./ode.unsaved-1.json")
  })
}

test "any two interruptions keep the work in one new file, however slow the disk" with scenarios {
  pause = each(Time.instant, Time.moment)
  expect_work_survives(
    [(each(Interruption.all), pause), (each(Interruption.all), pause)],
    each(Time.moment, Time.long),
  )
}

test "any run of interruptions keeps the work in one new file" (
  interruptions: Interruptions,
  sync_time: Time,
) with scenarios {
  expect_work_survives(interruptions, sync_time)
}

test "work is kept even if the piece's name leaves no room to add to it" with scenarios {
  on_machine(() => {
    program = start("{"a".repeat(250)}.json")
    program.type_text("c{ctrl_c}")
    expect program.wait_for_exit(5s) == 130
    expect names_on_disk() == ["{"a".repeat(240)}.unsaved-1.json"]
  })
}

test "changes that can't be saved anywhere are printed" with scenarios {
  on_machine(() => {
    scenarios.main_host().edit_disk(disk => disk.free_bytes = 0)
    program = start("song.json")
    press(program, "cs", "Not saved")
    press(program, ctrl_c, `"notes":[{"pitch":60,"length":"q"}]`)
  })
}

test "a piece says that work was kept when it's next opened, and leaves that work alone"
    with scenarios {
  on_machine(() => {
    closed = start("ode.json")
    press(closed, "eefsggfed", "8 notes")
    closed.signal(:hup)
    expect closed.wait_for_exit(5s) == 128 + 1
    before = (read_file("ode.json"), read_file("ode.unsaved-1.json"))

    again = start("ode.json")
    press(again, "", "Unsaved work was kept in ode.unsaved-1.json.")
    expect screen(again).contains("3 notes") and not screen(again).contains("(unsaved)")
    press(again, "g", "4 notes")
    expect not screen(again).contains("was kept")
    quit(again, "qn")
    expect names_on_disk() == ["ode.json", "ode.unsaved-1.json"]
    expect (read_file("ode.json"), read_file("ode.unsaved-1.json")) == before

    kept = start("ode.unsaved-1.json")
    press(kept, "", "note    E4  E4  F4  G4  G4  F4  E4  D4\n")
    expect not screen(kept).contains("was kept")
  })
}
