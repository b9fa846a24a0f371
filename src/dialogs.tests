// Follows any run of saves, quits and answers, while something else writes to the piece's file.
import io
import system { FakeDisk }
import ./view

with Fs, Disk, FileInfo, FileControl = FakeDisk.new()

table Key | typed: Str {
  note    | "c"
  save    | "s"
  quit    | "q"
  yes     | "y"
  no      | "n"
  go_back | "\x1b"
}

type Step = press(Key) | write_theirs
type Question = save_first | replace
type FileState = mine(notes: Int) | theirs | missing

// What the user expects. The piece starts with one note, and no file.
data Model {
  notes: Int = 1,
  is_saved: Bool = false,
  file: FileState = :missing,
  question: Question? = none,
  is_leaving: Bool = false,
  has_left: Bool = false,
}

fn Model.press(edit self, key: Key) {
  match (@question, key) {
    (none, :note) => (@notes, @is_saved) = (@notes + 1, false)
    (none, :save) => {
      @is_leaving = false
      @save()
    }
    (none, :quit) if @is_saved => @has_left = true
    (none, :quit) => (@question, @is_leaving) = (:save_first, true)
    (some(:save_first), :yes) => @save()
    (some(:save_first), :no) => @has_left = true
    (some(:replace), :yes) => @write()
    (some(_), :no | :go_back) => @question = none
    else => {}
  }
}

fn Model.save(edit self) {
  if @file is :theirs { (@question, @is_saved) = (:replace, false) } else { @write() }
}

fn Model.write(edit self) {
  (@file, @is_saved, @question, @has_left) = (:mine(@notes), true, none, @is_leaving)
}

fn file_on_disk() -> FileState {
  contents = Fs.files.get("song.json") else return :missing
  if contents == "theirs" { :theirs } else { :mine(files.decode(contents).notes.size) }
}

fn follow(steps: [Step]) {
  var state = App.open("song.json"), session = ui.Session.new((80, 24)), model = Model {}
  session.send_keys("c")
  for step in steps {
    match step {
      :press(key) => {
        session.send_keys(key.typed, uses_alt: false)
        model.press(key)
      }
      :write_theirs => {
        io.save("song.json", "theirs")
        model.file = :theirs
      }
    }

    frame =
      session.render((edit provider) => with ui.View = edit provider { view.show(edit state) })
    expect file_on_disk() == model.file and session.has_quit() == model.has_left
    if model.has_left { return }

    screen = frame.text()
    expect screen.contains("(unsaved)") == not model.is_saved
    expect screen.contains("Save your changes first?") == (model.question == :save_first)
    expect screen.contains("Replace it?") == (model.question == :replace)
  }
}

fn any_step() -> Step {
  each(Key.all.map(key => Step.press(key)) + [Step.write_theirs])
}

test "in every run of four steps, it asks, writes and quits just when the user expects" {
  follow([any_step(), any_step(), any_step(), any_step()])
}

// Each key refingers the whole melody, so thousands of them are slow.
type Steps = List<Step> where it.size <= 100

test "and so it does in longer runs" (steps: Steps) { follow(steps) }
