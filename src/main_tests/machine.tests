// Runs the real main on a simulated machine, with a terminal of 80 by 24, for the tests in this
// folder.
import extra/tui
import server/scenarios { HostProcess, becomes_true, read_file, start_command }
import ../files
import ../main

pub fn on_machine(scene: fn()) { scenarios.run(main.main, autostart: false, scene) }

pub fn start(arguments: Str) -> HostProcess { start_command(arguments, has_terminal: true) }

pub fn screen(program: HostProcess) -> Text {
  var pane = tui.Pane.new(80, 24, 0)
  _ = pane.push(program.terminal_output().bytes)
  pane.frame(0).text()
}

// Types the keys, and waits for the screen to show the text.
pub fn press(program: HostProcess, typed: Str, expected: Str) {
  program.type_text(typed)
  expect becomes_true(5s, () => screen(program).contains(expected))
}

pub fn quit(program: HostProcess, typed: Str) {
  program.type_text(typed)
  expect program.wait_for_exit(5s) == 0
}

// Writes quarters in standard tuning. This doesn't use `files.encode`, so that it can leave out the
// fields that an older file does.
pub fn piece_json(pitches: [Int], has_tuning: Bool = false, has_lengths: Bool = false) -> Text {
  tuning = if has_tuning { `"tuning":{"strings":[40,45,50,55,59,64]},` } else { "" }
  length = if has_lengths { `,"length":"q"` } else { "" }
  notes = pitches.map(sound => "\{\"pitch\":{sound}{length}}")
  "\{{tuning}\"notes\":[{notes.join(",")}]}\n"
}

pub fn pitches_in(path: Str) -> List<Int> {
  files.decode(read_file(path) else panic("there's no {path}")).notes
    .map(note => Int(note.pitch else panic("it's a rest")))
}

// This includes hidden files.
pub fn names_on_disk() -> List<Text> {
  scenarios.main_host().edit_disk(disk => disk.files.keys().sorted())
}
