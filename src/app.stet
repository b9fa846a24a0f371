// The state of the interface, and the actions that use files.
import io
import json
import ./editor { Editor }
import ./files { TrackedFile, WouldOverwrite }
import ./kept_work
import ./piece { Piece }
import ./tablature
import ./tuner { Tuner }

pub type Dialog =
  | help
  | tuning(Tuner)
  | save_before_quitting
  | replace_piece(then: AfterSave)
  | replace_export

// What the user wants once the piece is saved.
pub type AfterSave = stay | quit

pub type SaveOutcome = written | would_overwrite | failed

// A line for the user, which stays until a key clears it.
pub type Notice =
  | kept_work(Text)  // Where an earlier run kept work.
  | outcome(Text)    // What came of the last command.

pub fn Notice.text(self) -> Str {
  match self {
    :kept_work(text) | :outcome(text) => text
  }
}

// A key isn't a command if it has Ctrl or Shift and so does nothing.
pub fn Notice.is_cleared_by_key(self, is_command: Bool) -> Bool {
  match self {
    :kept_work(_) => true
    :outcome(_) => is_command
  }
}

pub type App {
  pub editor: Editor,
  pub readonly piece_file: TrackedFile,
  pub readonly export_file: TrackedFile,
  // The piece as it was opened or last saved, or none once a save has failed or stopped to ask.
  pub readonly saved: Frozen<Piece>?,
  pub dialog: Dialog? = none,
  pub notice: Notice? = none,
}

// If there's no such file, the piece is empty, and nothing is written until it's saved.
pub fn App.open(take path: Path) -> App {
  claim if succeeds { result.is_saved() }
  claim never uses files except [files.read]

  var piece_file = TrackedFile.new(path)
  music = if piece_file.read() is some(contents) { files.decode(contents) } else { Piece {} }
  export_file = TrackedFile.new("./{files.stem(piece_file.path)}.tab.txt")
  notice = kept_work.describe(piece_file.path).map(text => Notice.kept_work(text))
  App { editor: Editor.new(music), piece_file, export_file, saved: Frozen.of(music), notice }
}

pub fn App.has_unsaved_changes(self) -> Bool {
  claim result == not @is_saved()

  not (@saved is some(saved) and saved.value == @editor.score.music)
}

// The tuning, the pitches, the locks, the rhythm and the switch for open strings are all as they
// were opened or last saved.
pub spec fn App.is_saved(self) -> Bool {
  @saved is some(saved)
    and @editor.tuning() == saved.tuning
    and @editor.notes() == saved.notes
    and @editor.meter() == saved.meter
    and @editor.avoids_open_strings() == saved.avoids_open_strings
}

pub fn App.save(edit self, may_overwrite: Bool) -> SaveOutcome {
  claim @editor == old @editor
  claim (result is :written) == TrackedFile.write returned _
  claim before TrackedFile.write(file, contents, forced) {
    identical(file, old @piece_file)
      and json.means_as_saved(contents, old @editor.score.music)
      and forced == may_overwrite
  }

  // The piece counts as saved only once it has been written.
  claim if TrackedFile.write returned _ {
    @is_saved()
  } else {
    @saved == old @saved or @saved is none
  }

  // Whatever stopped it, nothing then vouches for the file, so no undo can pass for saved either.
  // Only a blank piece with no changes has nothing to lose.
  claim TrackedFile.write returned _
    or @saved is none
    or (old @is_saved() and @editor.score.music == Piece {})

  @piece_file.write(files.encode(@editor.score.music), may_overwrite) catch e {
    // The file may be gone, or hold something else, or have been replaced before the write failed.
    if @has_unsaved_changes() or @editor.score.music != Piece {} { @saved = none }
    io.Error(reason) = e else return :would_overwrite
    @notice = :outcome("Not saved: {reason}")
    return :failed
  }

  @saved = Frozen.of(@editor.score.music)
  @notice = :outcome("Saved {@piece_file.path.display()}.")
  :written
}

pub fn App.export(edit self, may_overwrite: Bool = false) {
  claim @editor == old @editor and @saved == old @saved
  claim before TrackedFile.write(file, contents, forced) {
    identical(file, old @export_file)
      and forced == may_overwrite
      and any tablature.export(exported) returned text {
        exported == old @editor.score and contents == text.bytes
      }
  }

  text = tablature.export(@editor.score) catch tablature.HasConflicts {} {
    @notice = :outcome("Settle the conflicts before you export. Press n to find them.")
    return
  }

  @export_file.write(text, may_overwrite) catch e {
    match e {
      WouldOverwrite(_) => @dialog = :replace_export
      io.Error(reason) => @notice = :outcome("Not exported: {reason}")
    }

    return
  }

  @notice = :outcome("Exported {@export_file.path.display()}.")
}
