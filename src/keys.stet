// What each key does while the tablature has the keyboard.
import extra/term_ui as ui
import extra/tui
import ./app { App }
import ./dialogs
import ./editor { has_same_locks, has_same_pitches, has_same_rhythm }
import ./pitch { octave }
import ./tuner { Tuner }

// `staff_size` is the number of notes on one staff.
pub fn handle(edit app: App, staff_size: Int) {
  ui.on_event(event => {
    :key(pressed, mods) = event else return false
    command = as_command(pressed, mods)
    if app.notice?.is_cleared_by_key(is_command: command is not none) == true { app.notice = none }

    key = command else return false
    press(edit app, key, staff_size) catch refusal { app.notice = :outcome(refusal.message) }
    true
  })
}

table as_command(key: tui.Key, mods: tui.Mods) -> tui.Key? {
  _          | :plain => key
  :char('h') | :ctrl  => :backspace  // Some terminals send it so.
  _          | _      => none
}

fn press(edit app: App, key: tui.Key, staff_size: Int) {
  // No key loses work or overwrites someone else's by itself. That takes an answer in a dialog.
  claim before ui.quit() { (old app).is_saved() }
  claim App.save called or app.saved == old app.saved
  claim before App.save(_, may_overwrite) { not may_overwrite }
  claim before App.export(_, may_overwrite) { not may_overwrite }

  // Rules 1, 3, 4 and 10 in NOTES.md: only the keys that are meant for it change a pitch, a lock,
  // the rhythm, the tuning or the switch for open strings.
  claim changes_melody(key) or has_same_pitches(app.editor.notes(), old app.editor.notes())
  claim changes_melody(key)
    or changes_locks(key)
    or has_same_locks(app.editor.notes(), old app.editor.notes())
  claim changes_melody(key) or changes_rhythm(key) or has_same_rhythm(app.editor, old app.editor)
  claim key is :char('u' | 'r') or app.editor.tuning() == old app.editor.tuning()
  claim key is :char('o' | 'u' | 'r')
    or app.editor.avoids_open_strings() == old app.editor.avoids_open_strings()

  edit editor = app.editor
  match key {
    :left => editor.move_cursor(-1)
    :right => editor.move_cursor(1)
    :page_up => editor.move_cursor(-staff_size)
    :page_down => editor.move_cursor(staff_size)
    :home => editor.move_cursor(-editor.cursor)
    :end => editor.move_cursor(editor.notes().size)
    :up => editor.move_to_string(:up)
    :down => editor.move_to_string(:down)
    :char(' ' | 'l') => editor.toggle_lock()
    :char('+' | '=' | '#') => editor.transpose(1)
    :char('-') => editor.transpose(-1)
    :char(']') => editor.transpose(octave)
    :char('[') => editor.transpose(-octave)
    :char('1') => editor.adjust_length(:make_plain(:whole))
    :char('2') => editor.adjust_length(:make_plain(:half))
    :char('4') => editor.adjust_length(:make_plain(:quarter))
    :char('8') => editor.adjust_length(:make_plain(:eighth))
    :char('6') => editor.adjust_length(:make_plain(:sixteenth))
    :char('.') => editor.adjust_length(:toggle(:dotted))
    :char('3') => editor.adjust_length(:toggle(:triplet))
    :char('z') => editor.enter_rest()
    :char('m') => editor.step_signature()
    :char('p') => editor.start_first_bar()
    :backspace => editor.remove()
    :delete | :char('x') => {
      editor.remove()
      editor.move_cursor(1)
    }
    :char('t') => app.dialog = :tuning(Tuner { tuning: editor.tuning() })
    :char('o') => editor.toggle_open_strings()
    :char('n') => editor.select_next_conflict()
    :char('k') => editor.keep_string()
    :char('K') => editor.settle_all(:keep_string)
    :char('L') => editor.settle_all(:unlock)
    :char('u') => editor.undo()
    :char('r') => editor.redo()
    :char('?') => app.dialog = :help
    :char('s') => dialogs.save_or_ask(edit app, then: :stay)
    :char('w') => app.export()
    :char('q') => dialogs.quit_or_ask(edit app)
    :char(letter) => if pitch.class_of_letter(letter) is some(class) { editor.enter(class) }
    else => {}
  }
}

spec fn changes_melody(key: tui.Key) -> Bool {
  key is :backspace
    | :delete
    | :char('a'..='g' | 'A'..='G' | 'z' | '+' | '=' | '#' | '-' | ']' | '[' | 'x' | 'u' | 'r')
}

spec fn changes_locks(key: tui.Key) -> Bool {
  key is :up | :down | :char(' ' | 'l' | 'k' | 'K' | 'L')
}

spec fn changes_rhythm(key: tui.Key) -> Bool {
  key is :char('1' | '2' | '4' | '8' | '6' | '.' | '3' | 'm' | 'p')
}
