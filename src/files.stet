// The format of a saved piece, and a way to write a file without destroying someone else's work.
import io
import json
import ./piece { Piece }

pub fn encode(music: Piece) -> Text {
  claim json.means_as_saved(result, music)

  json.encode(music) + "\n"
}

// This refuses a field that it doesn't know, since the next save would drop it.
pub fn decode(contents: [u8]) -> Piece {
  claim every music: Piece {
    if succeeds and json.means_as_saved(contents, music) { result == music }
  }

  json.decode_saved<Piece>(contents)
}

// Rule 6 in NOTES.md: every piece that's saved opens again, and is the same piece.
pub proof fn reads_back(music: Piece) { claim decode(encode(music)) == music }

// Returns a file's name without its folder or its extension.
pub fn stem(path: Path) -> Text {
  name = (path.name() else return "melody").bytes.utf8_lossy()
  (before, _) = name.cut_last('.')
  if before.is_empty() { name } else { before }
}

expect stem("songs/ode.json") == "ode" and stem("ode") == "ode" and stem("op.9.json") == "op.9"
expect stem(".ode") == ".ode"

// A file, and what it held when this run last read or wrote it.
pub type TrackedFile { pub readonly path: Path, known: Frozen<List<u8>>? = none }

// The file holds something that this run hasn't seen.
pub data WouldOverwrite {}

pub fn TrackedFile.new(take path: Path) -> TrackedFile { TrackedFile { path } }

// Returns none if there's no such file.
pub fn TrackedFile.read(edit self) -> List<u8>? {
  claim if succeeds and result is some(found) {
    io.read returned found and @has_seen(found)
  } else {
    @known == old @known
  }

  contents = io.read(@path) catch io.Error { reason: :missing, .. } { return none }
  @known = Frozen.of(copy contents)
  contents
}

// The screen is frozen during a write, so it can't wait long for another run's.
const longest_wait = 2s

// After a crash, the file has the old contents or the new, and never a part.
pub fn TrackedFile.write(edit self, contents: [u8], may_overwrite: Bool) {
  claim if succeeds { io.update returned _ and @has_seen(contents) } else { @known == old @known }

  io.update(@path, wait: longest_wait, on_disk => {
    claim if succeeds { result == contents }
    claim fails
      == (not may_overwrite
        and on_disk is some(found)
        and found != contents
        and not @has_seen(found))

    if on_disk is some(found) and not may_overwrite and found != contents and not @knows(found) {
      fail WouldOverwrite {}
    }

    copy contents
  })

  @known = Frozen.of(copy contents)
}

fn TrackedFile.knows(self, contents: [u8]) -> Bool {
  @known is some(known) and known.value == contents
}

// The claims use this and not `knows`, so that a slip there can't change them too.
spec fn TrackedFile.has_seen(self, contents: [u8]) -> Bool { @known?.value == contents }
