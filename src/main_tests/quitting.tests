// Quitting, and the questions that come before it.
import server/scenarios { read_file, write_file }
import ../typing { ctrl_c, ctrl_l, delete, down, escape, f1, pasted }
import ./machine { on_machine, pitches_in, press, quit, screen, start }

// An arrow, Delete, F1 and a paste all begin with the same byte as Esc.
const begin_like_escape = "{down}{delete}{f1}{pasted("yn")}"

// Each of these keys changes a saved C4 D4 in just one way.
fn one_kind_of_change() -> Text {
  each("t2\r", " ", down, "+", "x", "e", "u", "8", ".", "3", "z", "m", "o")
}

test "quitting with changes asks whether to save them" with scenarios {
  on_machine(() => {
    quit(start(""), "cuq")
    quit(start(""), "cqn")
    expect read_file("melody.json") is none

    quit(start(""), "cq{escape}dqy")
    expect pitches_in("melody.json") == [60, 62]
  })
}

test "every kind of change is unsaved work, even to the tuning or a lock alone" with scenarios {
  change = one_kind_of_change()
  on_machine(() => {
    quit(start("expected.json"), "cd{change}sq")

    asked = start("asked.json")
    press(asked, "cds{change}q", "Save your changes first?")
    expect screen(asked).contains("(unsaved)")
    quit(asked, "y")
    expect read_file("asked.json") == read_file("expected.json")

    stopped = start("stopped.json")
    stopped.type_text("cds{change}{ctrl_c}")
    expect stopped.wait_for_exit(5s) == 130
    expect read_file("stopped.unsaved-1.json") == read_file("expected.json")
    expect read_file("stopped.json") != read_file("expected.json")
  })
}

test "saving on the way out asks before it replaces another's file, and stays if not"
    with scenarios {
  refusal = each("n", escape)
  on_machine(() => {
    program = start("song.json")
    press(program, "c", "1 note")
    write_file("song.json", "theirs")
    press(program, "qy", "Replace it?")
    press(program, "{refusal}d", "2 notes")
    expect read_file("song.json") == "theirs" and screen(program).contains("(unsaved)")
  })
}

test "saving on the way out quits once it has replaced another's file" with scenarios {
  on_machine(() => {
    program = start("song.json")
    press(program, "c", "1 note")
    write_file("song.json", "theirs")
    press(program, "qy", "Replace it?")
    quit(program, "y")
    expect pitches_in("song.json") == [60]
  })
}

test "only y, n and Esc answer the question about saving, and Ctrl-C keeps the work"
    with scenarios {
  on_machine(() => {
    program = start("song.json")
    press(program, "cqq\r xd", "Save your changes first?")
    program.type_text(ctrl_c)
    expect program.wait_for_exit(5s) == 130
    expect read_file("song.json") is none and pitches_in("song.unsaved-1.json") == [60]
  })
}

test "only y, n and Esc answer a question about replacing a file, and Ctrl-C keeps the work"
    with scenarios {
  typed = each("s", "qy", "w")
  on_machine(() => {
    program = start("song.json")
    press(program, "c", "1 note")
    write_file("song.json", "theirs")
    write_file("song.tab.txt", "theirs")
    program.type_text("{typed}abcdefgYN\r\t{ctrl_l}{begin_like_escape}")
    expect program.wait_for_exit(5s) is none and screen(program).contains("Replace it?")

    program.type_text(ctrl_c)
    expect program.wait_for_exit(5s) == 130 and pitches_in("song.unsaved-1.json") == [60]
    expect read_file("song.json") == "theirs" and read_file("song.tab.txt") == "theirs"
  })
}
