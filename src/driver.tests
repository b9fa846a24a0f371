// Runs the view with no terminal. A test that uses this provides a FakeDisk.
import extra/term_ui as ui
import extra/tui { Frame }
import ./app { App }
import ./view

pub data Driver { state: App, session: ui.Session }

pub fn Driver.new(piece: Path, size: (Int, Int) = (80, 24)) -> Driver {
  Driver { state: App.open(piece), session: ui.Session.new(size) }
}

pub fn Driver.send(edit self, typed: Str) { @session.send_keys(typed, uses_alt: false) }

// Handles any events that are waiting, and returns the screen.
pub fn Driver.render(edit self) -> Frame {
  @session.render((edit provider) => with ui.View = edit provider { view.show(edit @state) })
}

pub fn Driver.screen_after(edit self, typed: Str) -> Text {
  @send(typed)
  @render().text()
}

pub fn frame_after(typed: Str, size: (Int, Int) = (80, 24), name: Str = "song") -> Frame {
  var driver = Driver.new("./{name}.json", size)
  driver.send(typed)
  driver.render()
}

pub fn screen_after(typed: Str) -> Text { frame_after(typed).text() }

// Returns what's in the row that has this label, with single spaces.
pub fn row_after(typed: Str, label: Str) -> Text {
  screen = screen_after(typed)
  line = screen.lines().first_where(line => line.starts_with(label)) else panic("no {label} row")
  line.words().list()[1..].join(" ")
}
