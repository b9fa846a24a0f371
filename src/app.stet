// The state of the interface.
import ./editor { Editor }
import ./piece { Piece }
import ./tuner { Tuner }

pub type Dialog = tuning(Tuner)

pub data App {
  editor: Editor,
  dialog: Dialog? = none,
  // What came of the last key. The next one clears it.
  notice: Text = "",
}

pub fn App.new(take music: Piece) -> App { App { editor: Editor.new(music) } }
