// The state of the interface.
import ./editor { Editor }
import ./piece { Piece }

pub data App {
  editor: Editor,
  // What came of the last key. The next one clears it.
  notice: Text = "",
}

pub fn App.new(take music: Piece) -> App { App { editor: Editor.new(music) } }
