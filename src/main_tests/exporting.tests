// Exporting tablature to a file.
import server/scenarios { read_file, write_file }
import ./machine { on_machine, press, screen, start }

test "an export asks before it replaces a file that it didn't write" with scenarios {
  on_machine(() => {
    write_file("ode.tab.txt", "my own notes")
    program = start("songs/ode.json")
    press(program, "cdw", "Replace it?")
    press(program, "ne", "3 notes")
    expect read_file("ode.tab.txt") == "my own notes"

    press(program, "wy", "Exported ./ode.tab.txt.")
    press(program, "f", "4 notes")
    press(program, "w", "Exported")
    expect (read_file("ode.tab.txt") else "").contains("E4 |---------0---1---|")
    expect screen(program).contains("(unsaved)")
  })
}

test "nothing is exported while there's a conflict" with scenarios {
  on_machine(() => {
    press(start(""), "g[ t2\rw", "Settle the conflicts")
    expect read_file("melody.tab.txt") is none
  })
}

test "an export that fails says so" with scenarios {
  on_machine(() => {
    scenarios.main_host().edit_disk(disk => disk.free_bytes = 0)
    press(start("song.json"), "cw", "Not exported")
    expect read_file("song.tab.txt") is none
  })
}

test "the keys in the README's example of rhythm export the bars that it shows" with scenarios {
  on_machine(() => {
    press(start("tune.json"), "mmmb8c4pd1z8ef4.w", "Exported")
    exported = read_file("tune.tab.txt") else panic("there's no export")
    expect exported.contains("Time: 2/4\n")
    expect exported.contains("Bar 0\nnote    B3    C4  D4    z   E4    F4\n")
    expect exported.contains("length  e     q   w~    e   e     q.\n")
  })
}
