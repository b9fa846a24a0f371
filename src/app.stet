// The state of the interface, and the actions that use files.
import io
import ./editor { Editor }
import ./files { TrackedFile, WouldOverwrite }
import ./piece { Piece }
import ./tuner { Tuner }

pub type Dialog = tuning(Tuner) | save_before_quitting | replace_piece

pub data App {
  editor: Editor,
  piece_file: TrackedFile,
  // The piece as it was opened or last saved.
  saved: Frozen<Piece>,
  dialog: Dialog? = none,
  // What came of the last key. The next one clears it.
  notice: Text = "",
}

// If there's no such file, the piece is empty, and nothing is written until it's saved.
pub fn App.open(take path: Path) -> App {
  var piece_file = TrackedFile.new(path)
  music = if piece_file.read() is some(contents) { files.decode(contents) } else { Piece {} }
  App { editor: Editor.new(music), piece_file, saved: Frozen.of(music) }
}

pub fn App.has_unsaved_changes(self) -> Bool { @editor.score.music != @saved.value }

pub fn App.save(edit self, may_overwrite: Bool = false) {
  @piece_file.write(files.encode(@editor.score.music), may_overwrite) catch e {
    match e {
      WouldOverwrite(_) => @dialog = :replace_piece
      io.Error(reason) => @notice = "Not saved: {reason}"
    }

    return
  }

  @saved = Frozen.of(@editor.score.music)
  @notice = "Saved {@piece_file.path.display()}."
}
