// fingering [PIECE]
//
// Runs the editor on the terminal until the user quits.
import cli
import io
import screen_io { ScreenIo }
import extra/term_ui as ui
import ./app { App }
import ./dialogs
import ./editor { Editor }
import ./files { TrackedFile }
import ./kept_work
import ./keys
import ./score { Score }
import ./tty { Tty }
import ./view

// These keep a later change from getting around the claims on keys, dialogs and files.
claim never uses Score.apply except [keys.press, dialogs.show]
claim never uses Editor.new except [App.open]
claim never uses ui.quit except [keys.press, dialogs.show]
claim never uses App.save except [keys.press, dialogs.show]
claim never uses App.export except [keys.press, dialogs.show]
claim never uses TrackedFile.write except [App.save, App.export]
claim never uses kept_work.keep except [keep_if_unsaved]
claim never uses kept_work.write except [kept_work.keep]
claim never uses files except [files.read, TrackedFile.write, io.save_new]

// Any other way to print blocks the whole program if the terminal hangs, and nothing can then keep
// the work. There's none to keep while the command line is read.
claim never uses Stdout.write except [Stdout.write_unbuffered, cli.read, cli.report]

// Works out where on a guitar's neck to play a melody.
data Options {
  piece: cli.File?,  // the piece to open or create (default: melody.json)
}

Options is cli.Cli { piece as "PIECE" }

// Without the mouse, the terminal can still select tablature to copy. No key uses Alt, so a quick
// key after Esc shouldn't be read as one. A signal is only noticed between reads, so keys are read
// one at a time, or it would have to wait for a backlog of them.
const screen_options = ui.Options { uses_mouse: false, uses_alt: false, leaves_type_ahead: true }

fn run_view(edit app: App, screen: Tty) -> ui.Ending {
  with ScreenIo = screen {
    ui.run(edit app, screen_options, (edit draft, edit provider) => with ui.View = edit provider {
      view.show(edit draft)
    })
  }
}

// Rule 12 in NOTES.md.
fn keep_if_unsaved(app: App) {
  claim app.is_saved() or kept_work.keep(app.piece_file.path, app.editor.score.music) called
  claim before kept_work.keep(_, _) { not app.is_saved() }

  if app.has_unsaved_changes() { kept_work.keep(app.piece_file.path, app.editor.score.music) }
}

// Ctrl-C, a signal or the end of the input ends the view as interrupted. The work is kept while the
// screen is still open, since closing it has to wait for the terminal.
fn run_on_screen(edit app: App, screen: Tty) -> u8 {
  claim after run_view(_, _) returned :interrupted { keep_if_unsaved called }
  claim before keep_if_unsaved(_) { run_view returned :interrupted and Tty.close never called }
  claim after run_view(_, _) returned _ { Tty.close called }

  screen.open() catch e {
    return io.report(1, "fingering: can't use the terminal: {e}")
  }

  match run_view(edit app, screen) {
    :quit => {
      screen.close(was_interrupted: false)
      0
    }
    :interrupted => {
      keep_if_unsaved(app)
      screen.close(was_interrupted: true)
      130  // as a shell reports Ctrl-C
    }
  }
}

fn main() -> u8 {
  options = cli.read<Options>("fingering") catch e { return cli.report(e) }
  path: Path = if options.piece is some(file) { file.path() } else { "melody.json" }
  var app = App.open(path) catch e { return io.report(1, "fingering: can't open the piece: {e}") }
  tty.run(screen => run_on_screen(edit app, screen))
}
