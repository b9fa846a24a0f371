// Taking the terminal, and putting it back.
import server/scenarios { HostProcess, run_command }
import ../typing { ctrl_c }
import ./machine { on_machine, press, screen, start }

table Mode         | number: Int {
  alternate_screen | 1049
  cursor           | 25
  wrapping         | 7
  marked_pastes    | 2004
}

// Goes by the last that the terminal was told of this mode. It's none if it was told nothing.
fn is_on(mode: Mode, program: HostProcess) -> Bool? {
  output = program.terminal_output()
  settings = output.split_text("\x1b[?{mode.number}").list()[1..]
  settings.last_where(rest => rest.get(0) is some('h' | 'l'))?.starts_with("h")
}

test "the editor fails with a message if there's no terminal" with scenarios {
  on_machine(() => {
    outcome = run_command("")
    expect outcome.exit_code == 1 and outcome.stderr.contains("can't use the terminal")
  })
}

test "the terminal is put back after SIGTERM" with scenarios {
  on_machine(() => {
    program = start("")
    press(program, "", "Type a to g")
    program.signal(:term)
    expect program.wait_for_exit(5s) == 128 + 15
    expect not screen(program).contains("Type a to g")
  })
}

test "the screen, the cursor, wrapping and pastes are put back however the editor ends"
    with scenarios {
  (typed, exit_code) = each(("qn", 0), (ctrl_c, 130), ("", 128 + 15))
  on_machine(() => {
    program = start("ode.json")
    press(program, "c", "1 note")
    expect is_on(:alternate_screen, program) == true and is_on(:cursor, program) == false

    if typed.is_empty() { program.signal(:term) } else { program.type_text(typed) }
    expect program.wait_for_exit(5s) == exit_code
    expect is_on(:alternate_screen, program) == false and is_on(:cursor, program) == true
    expect is_on(:wrapping, program) == true and is_on(:marked_pastes, program) == false
  })
}
