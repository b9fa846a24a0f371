// The dialogs, and the saving and quitting that lead to their questions. The editor quits in three
// ways, which are all here: by `q` with nothing unsaved, by no to saving, and by a save on the way
// out once it has been written.
import extra/term_ui as ui
import ./app { AfterSave, App }
import ./files { TrackedFile }
import ./help
import ./styles
import ./tuner

type Answer = yes | no | go_back

pub fn quit_or_ask(edit app: App) {
  if app.has_unsaved_changes() { app.dialog = :save_before_quitting } else { ui.quit() }
}

pub fn save_or_ask(edit app: App, then: AfterSave, may_overwrite: Bool = false) {
  match app.save(may_overwrite) {
    :written => if then is :quit { ui.quit() }
    :would_overwrite => app.dialog = :replace_piece(then)
    :failed => {}  // The user stays to see why.
  }
}

// Shows whichever dialog is open. It takes every key until it's closed.
pub fn show(edit app: App) {
  // No dialog changes a pitch, a lock, the rhythm or the switch for open strings, and a tuning is
  // only changed when it's accepted.
  claim app.editor.notes() == old app.editor.notes()
    and app.editor.meter() == old app.editor.meter()
    and app.editor.avoids_open_strings() == old app.editor.avoids_open_strings()
  claim tuner.show returned some(:accepted) or app.editor == old app.editor

  // Only a save makes the piece count as saved.
  claim App.save called or app.saved == old app.saved

  // Changes are dropped, or a file is replaced, only on the user's answer to that question.
  claim before ui.quit() {
    match old app.dialog {
      some(:save_before_quitting) => TrackedFile.write returned _ or ask returned some(:no)
      some(:replace_piece(then)) => then is :quit and TrackedFile.write returned _
      else => false
    }
  }

  claim before App.save(_, may_overwrite) {
    ask returned some(:yes) and if may_overwrite { old app.dialog is some(:replace_piece(_)) }
  }

  claim before App.export(_, _) {
    ask returned some(:yes) and old app.dialog is some(:replace_export)
  }

  // Until it's answered, a question stays open, and nothing comes of it.
  claim if old app.dialog is some(:save_before_quitting | :replace_piece(_) | :replace_export) {
    ask returned some(_) or (identical(app, old app) and ui.quit never called)
  }

  match edit app.dialog {
    none => {}
    some(:help) => if help.show() { app.dialog = none }
    some(:tuning(draft)) => {
      outcome = tuner.show(edit draft, app.editor.score.music) else return
      if outcome is :accepted { app.editor.retune(draft.tuning) }
      app.dialog = none
    }
    some(:save_before_quitting) => match ask(edit app, "Quit", "Save your changes first?") {
      some(:yes) => save_or_ask(edit app, then: :quit)
      some(:no) => ui.quit()
      some(:go_back) | none => {}
    }
    some(:replace_piece(wanted)) => {
      then = wanted  // `ask` closes the dialog that holds this.
      question = "Something else has changed {app.piece_file.path.display()}.\nReplace it?"
      if ask(edit app, "Save", question) == :yes {
        save_or_ask(edit app, then, may_overwrite: true)
      }
    }
    some(:replace_export) => {
      question = "There's already a {app.export_file.path.display()}.\nReplace it?"
      if ask(edit app, "Export", question) == :yes { app.export(may_overwrite: true) }
    }
  }
}

// Closes the dialog once there's an answer.
fn ask(edit app: App, title: Str, question: Str) -> Answer? {
  // Rule 8 in NOTES.md. The user may still be typing notes, so each answer has just one key.
  claim match result {
    some(:yes) => ui.is_pressed(:char('y'), :plain) returned true
    some(:no) => ui.is_pressed(:char('n'), :plain) returned true
    some(:go_back) => ui.is_pressed(:escape, :plain) returned true
    none => identical(app, old app)
  }

  var answer: Answer? = none
  ui.dialog(title, title, gap: 1, () => {
    ui.text(question)
    ui.label("y yes  n no  Esc go back", style: styles.faint)
    if ui.is_pressed(:char('y')) { answer = :yes }
    if ui.is_pressed(:char('n')) { answer = :no }
    if ui.is_pressed(:escape) { answer = :go_back }
  })

  if answer is not none { app.dialog = none }
  answer
}
