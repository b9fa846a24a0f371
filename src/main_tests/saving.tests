// Saving a piece, even if something else has written to its file.
import server/scenarios { becomes_true, read_file, write_file }
import ../typing { ctrl_c, escape }
import ./machine { on_machine, pitches_in, press, quit, screen, start }

test "a piece that was opened is saved again without a question" with scenarios {
  on_machine(() => {
    quit(start("song.json"), "csq")
    quit(start("song.json"), "dsesq")
    expect pitches_in("song.json") == [60, 62, 64]
  })
}

test "a note that's typed straight after s doesn't answer the question that s brings up"
    with scenarios {
  on_machine(() => {
    program = start("song.json")
    press(program, "es", "Saved")
    write_file("song.json", "theirs")
    program.type_text("se")
    expect program.wait_for_exit(5s) is none  // By now it has dealt with both keys.
    expect read_file("song.json") == "theirs"
    expect screen(program).contains("Replace it?") and screen(program).contains("1 note,")
  })
}

test "a piece whose file was replaced is unsaved once I've declined to write over that"
    with scenarios {
  (before, after) = each(("", "n"), ("", escape), ("e", "nu"))
  on_machine(() => {
    program = start("song.json")
    press(program, "cds", "Saved")
    write_file("song.json", "theirs")
    press(program, "{before}s", "Replace it?")
    press(program, "{after}q", "Save your changes first?")
    program.type_text(ctrl_c)
    expect program.wait_for_exit(5s) == 130
    expect pitches_in("song.unsaved-1.json") == [60, 62] and read_file("song.json") == "theirs"
  })
}

test "when two copies save one piece at once, the later one has to ask" with scenarios {
  on_machine(() => {
    (first, second) = (start("song.json"), start("song.json"))
    press(first, "c", "1 note")
    press(second, "d", "1 note")
    first.type_text("s")
    second.type_text("s")
    expect becomes_true(5s, () => [first, second].any(each => screen(each).contains("Replace it?")))

    is_first_later = screen(first).contains("Replace it?")
    (later, earlier_pitch, later_pitch) = if is_first_later {
      (first, 62, 60)
    } else {
      (second, 60, 62)
    }

    press(later, "ns", "Replace it?")
    expect pitches_in("song.json") == [earlier_pitch]
    press(later, "y", "Saved")
    expect pitches_in("song.json") == [later_pitch]
  })
}

test "a save writes the tuning, the meter and the switch for open strings before the notes"
    with scenarios {
  on_machine(() => {
    press(start("ode.json"), "c8 z4mpot2\rs", "Saved")
    expect read_file("ode.json")
      == `{"tuning":{"strings":[38,45,50,55,59,64]},"meter":{"signature":"4/4","pickup":12},`
        + `"avoids_open_strings":true,`
        + `"notes":[{"pitch":60,"lock":{"string":2,"fret":1},"length":"e"},`
        + `{"rest":true,"length":"q"}]}`
        + "\n"
  })
}
