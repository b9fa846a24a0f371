// Taking the terminal, and putting it back.
import server/scenarios { run_command }
import ./machine { on_machine, press, screen, start }

test "the editor fails with a message if there's no terminal" with scenarios {
  on_machine(() => {
    outcome = run_command("")
    expect outcome.exit_code == 1 and outcome.stderr.contains("can't use the terminal")
  })
}

test "the terminal is put back after SIGTERM" with scenarios {
  on_machine(() => {
    program = start("")
    press(program, "", "Type a to g")
    program.signal(:term)
    expect program.wait_for_exit(5s) == 128 + 15
    expect not screen(program).contains("Type a to g")
  })
}
