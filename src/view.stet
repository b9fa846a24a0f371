// What the screen shows, and what each key does.
import extra/term_ui as ui
import ./app { App }
import ./pitch

pub fn show(edit app: App) {
  ui.on_event(event => {
    :key(:char(letter), :plain) = event else return false
    app.enter(pitch.class_of_letter(letter) else return false)
    true
  })

  ui.text("Melody: {app.melody.map(sound => pitch.name(sound)).join(" ")}")
  if ui.is_pressed(:char('q'), help: "quit") { ui.quit() }
  ui.key_help()
}
