// Follows any run of saves, quits and answers, while something else writes to the piece's file.
// Then tries every key on each question.
import io
import system { FakeDisk }
import extra/tui
import ./driver { Driver }
import ./typing

with Fs, Disk, FileInfo, FileControl = FakeDisk.new()

table Key | typed: Str {
  note    | "c"
  save    | "s"
  quit    | "q"
  yes     | "y"
  no      | "n"
  go_back | typing.escape
}

type Step = press(Key) | write_theirs
type Question = save_first | replace
type FileState = mine(notes: Int) | theirs | missing

// What the user expects. The piece starts with one note, and no file.
data Model {
  notes: Int = 1,
  is_saved: Bool = false,
  file: FileState = :missing,
  question: Question? = none,
  is_leaving: Bool = false,
  has_left: Bool = false,
}

fn Model.press(edit self, key: Key) {
  match (@question, key) {
    (none, :note) => (@notes, @is_saved) = (@notes + 1, false)
    (none, :save) => {
      @is_leaving = false
      @save()
    }
    (none, :quit) if @is_saved => @has_left = true
    (none, :quit) => (@question, @is_leaving) = (:save_first, true)
    (some(:save_first), :yes) => @save()
    (some(:save_first), :no) => @has_left = true
    (some(:replace), :yes) => @write()
    (some(_), :no | :go_back) => @question = none
    else => {}
  }
}

fn Model.save(edit self) {
  if @file is :theirs { (@question, @is_saved) = (:replace, false) } else { @write() }
}

fn Model.write(edit self) {
  (@file, @is_saved, @question, @has_left) = (:mine(@notes), true, none, @is_leaving)
}

fn file_on_disk() -> FileState {
  contents = Fs.files.get("song.json") else return :missing
  if contents == "theirs" { :theirs } else { :mine(files.decode(contents).notes.size) }
}

fn follow(steps: [Step]) {
  var driver = Driver.new("song.json"), model = Model {}
  driver.send("c")
  for step in steps {
    match step {
      :press(key) => {
        driver.send(key.typed)
        model.press(key)
      }
      :write_theirs => {
        io.save("song.json", "theirs")
        model.file = :theirs
      }
    }

    frame = driver.render()
    expect file_on_disk() == model.file and driver.session.has_quit() == model.has_left
    if model.has_left { return }

    screen = frame.text()
    expect screen.contains("(unsaved)") == not model.is_saved
    expect screen.contains("Save your changes first?") == (model.question == :save_first)
    expect screen.contains("Replace it?") == (model.question == :replace)
  }
}

fn any_step() -> Step {
  each(Key.all.map(key => Step.press(key)) + [Step.write_theirs])
}

test "in every run of four steps, the editor asks, writes and quits just when the user expects" {
  follow([any_step(), any_step(), any_step(), any_step()])
}

// Each key refingers the whole melody, so thousands of them are slow.
type Steps = List<Step> where it.size <= 100

test "in long runs of steps, the editor asks, writes and quits just when the user expects" (
  steps: Steps,
) {
  follow(steps)
}

table Occasion   | typed: Str | question: Str {
  quitting       | "q"        | "Save your changes first?"
  saving         | "s"        | "Something else has changed song.json."
  saving_to_quit | "qy"       | "Something else has changed song.json."
  exporting      | "w"        | "There's already a ./song.tab.txt."
}

// All that the user could notice.
data Seen { screen: Text, piece_file: Text, export_file: Text, has_quit: Bool }

// The piece is unsaved and both of its files are someone else's, so every answer would show.
fn asked_on(occasion: Occasion) -> Driver {
  var asked = Driver.new("song.json")
  io.save("song.json", "theirs")
  io.save("song.tab.txt", "theirs")
  asked.send("cd{occasion.typed}")
  expect asked.look().screen.contains(occasion.question)
  asked
}

fn Driver.look(edit self) -> Seen {
  frame = @render()
  Seen {
    screen: frame.text(),
    piece_file: io.read_text("song.json"),
    export_file: io.read_text("song.tab.txt"),
    has_quit: @session.has_quit(),
  }
}

// This skips the three answers, and Ctrl-C, which main.tests tries on each question.
fn expect_ignored(occasion: Occasion, keys: [tui.Key]) {
  var asked = asked_on(occasion)
  before = asked.look()
  for key in keys {
    for mods in tui.Mods.all {
      if (key, mods) is (:char('y' | 'n') | :escape, :plain) | (:char('c'), :ctrl) { continue }
      asked.session.send_event(:key(key, mods))
      expect (key, mods, asked.look()) == (key, mods, before)
    }
  }
}

const named_keys: List<tui.Key> = [
  :enter,
  :tab,
  :backspace,
  :escape,
  :up,
  :down,
  :left,
  :right,
  :home,
  :end,
  :page_up,
  :page_down,
  :insert,
  :delete,
]

test "a key that a question doesn't offer leaves it open and changes nothing" {
  ascii = List.filled_by(95, i => tui.Key.char(Char(u8(32 + i))))
  function_keys = List.filled_by(12, i => tui.Key.function(i + 1))
  expect_ignored(each(Occasion.all), each(ascii, named_keys, function_keys))
}

test "a character of any other keyboard leaves a question open and changes nothing" (
  occasion: Occasion,
  typed: Char,
) {
  expect_ignored(occasion, [:char(typed)])
}

test "y replaces just the file that it was asked about, and n and Esc replace neither" {
  occasion = each(Occasion.saving, Occasion.saving_to_quit, Occasion.exporting)
  key = each(Key.yes, Key.no, Key.go_back)
  var asked = asked_on(occasion)
  asked.send(key.typed)
  seen = asked.look()
  expect asked.state.dialog is none and seen.screen.contains("2 notes")
  expect (seen.piece_file != "theirs") == (key is :yes and occasion is not :exporting)
  expect (seen.export_file != "theirs") == (key is :yes and occasion is :exporting)
  expect seen.has_quit == (key is :yes and occasion is :saving_to_quit)
}
