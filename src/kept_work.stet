// Kept work is a piece that was still unsaved when the editor was interrupted, and so couldn't ask.
// The user may not have wanted those changes, so they go to a new file in the current folder, such
// as ode.unsaved-1.json, and the piece's own file is left alone. This module names, writes and
// finds those files.
import io
import json
import tasks
import ./files
import ./output
import ./piece { Piece }

// Most file systems refuse a longer name.
const max_name_bytes = 255

// Keeps the work and says where, or else prints it for the user to copy.
pub fn keep(piece_path: Path, music: Piece) {
  claim write(piece_path, music) returned _ or any files.encode(encoded) returned text {
    encoded == music and output.print(text.trim_end()) called
  }

  // A signal has often canceled this task by now, and a slow disk still has to finish.
  path = tasks.uncanceled(forever, () => write(piece_path, music)) catch e {
    output.log("fingering: can't save your changes, so here they are: {e}")
    return output.print(files.encode(music).trim_end())
  }

  output.log("fingering: your unsaved changes are in {path}")
}

// Writes the work under the first number that's free, and returns where.
fn write(piece_path: Path, music: Piece) -> Path {
  claim before io.save_new(_, contents) { json.means_as_saved(contents, music) }
  claim if succeeds { io.save_new returned _ }

  contents = files.encode(music)
  var number = 1
  loop {
    path = path_for(piece_path, number)
    io.save_new(path, contents) catch io.Error { reason: :exists, .. } {
      number += 1
      continue
    }

    return path
  }
}

// Tells the user where work has been kept under this piece's name, if any has.
pub fn describe(piece_path: Path) -> Text? {
  names = io.list_names(".") catch io.Error(_) { return none }
  match names.filter(name => is_name_for(piece_path, name))[..] {
    [] => none
    [name] => "Unsaved work was kept in {name}."
    several => "Unsaved work was kept in {several.size} files, {pattern_for(piece_path)}."
  }
}

fn path_for(piece_path: Path, number: Int) -> Path {
  "./{fitted_stem(piece_path, digits: "{number}".size)}.unsaved-{number}.json"
}

// Stands for all of the names, as a shell would write them.
fn pattern_for(piece_path: Path) -> Text { "{fitted_stem(piece_path, digits: 1)}.unsaved-*.json" }

// Says whether `path_for` gives this name. The number isn't parsed, since it may not fit an Int.
fn is_name_for(piece_path: Path, name: Str) -> Bool {
  (_, some(number)) = name.trim_suffix(".json").cut_last('-') else return false
  number.get(0) is some('1'..='9')
    and number.bytes.all(byte => byte.is_digit())
    and name == "{fitted_stem(piece_path, digits: number.size)}.unsaved-{number}.json"
}

// Returns as much of the piece's name as leaves room for a number of this many digits.
fn fitted_stem(piece_path: Path, digits: Size) -> Text {
  files.stem(piece_path).first_bytes(max_name_bytes - ".unsaved-.json".size - digits)
}
