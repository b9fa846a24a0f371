fn entered(letters: Str) -> Editor {
  var editor = Editor.new(Piece {})
  for letter in letters.chars {
    editor.enter(pitch.class_of_letter(letter) else panic("a note"))
  }

  editor
}

fn Editor.names(self) -> Text { @notes().map(note => pitch.name(note.pitch)).join(" ") }
fn Editor.frets(self) -> List<Int> { @score.grips.filter_map(grip => grip.spot?.fret) }

test "each note goes in the octave nearest to the one before it" {
  expect entered("cbagFgc").names() == "C4 B3 A3 G3 F#3 G3 C4"
}

test "notes are entered and removed at the cursor, even before the first" {
  var editor = entered("ce")
  editor.move_cursor(-1)
  editor.enter(2)
  editor.move_cursor(-99)
  expect editor.remove() fails :no_note
  editor.enter(11)
  expect editor.names() == "B3 C4 D4 E4" and editor.cursor == 1

  editor.move_cursor(1)
  editor.remove()
  expect editor.names() == "B3 D4 E4" and editor.cursor == 1
}

test "moving a note locks it and refingers the rest, and unlocking lets it go back" {
  var editor = entered("cde")
  editor.move_cursor(-1)
  editor.move_to_string(:down)
  expect editor.notes()[1].lock == Spot { string: 3, fret: 7 } and editor.frets() == [5, 7, 5]

  editor.toggle_lock()
  expect editor.notes()[1].lock is none and editor.frets() == [1, 3, 0]
}

test "a locked note stays put when later notes would pull it up the neck" {
  var editor = entered("c")
  editor.toggle_lock()
  for class in [4, 7, 0, 4] { editor.enter(class) }
  expect editor.score.grips[0].spot == Spot { string: 2, fret: 1 }
}

test "an impossible edit is refused with its reason" {
  var editor = entered("b")
  expect editor.move_to_string(:up) fails :no_other_string
  expect editor.transpose(-24) fails :past_the_neck
  editor.toggle_lock()
  expect editor.transpose(-1) fails :past_the_string

  editor = Editor.new(Piece { notes: [Note { pitch: 38 }] })
  expect editor.toggle_lock() fails :note_is_silent
  expect editor.move_to_string(:up) fails :note_is_silent
}

test "undo takes the cursor to what it changed" {
  var editor = entered("cde")
  editor.remove()
  editor.move_cursor(-99)
  editor.undo()
  expect editor.names() == "C4 D4 E4" and editor.cursor == 3
}

type Semitones = Int where -12 <= it <= 12

type Step =
  | enter(PitchClass)
  | remove
  | go(Semitones)
  | transpose(Semitones)
  | move(Direction)
  | toggle_lock
  | undo
  | redo

fn Editor.perform(edit self, step: Step) {
  match step {
    :enter(class) => @enter(class)
    :remove => @remove()
    :go(by) => @move_cursor(by)
    :transpose(by) => @transpose(by)
    :move(direction) => @move_to_string(direction)
    :toggle_lock => @toggle_lock()
    :undo => @undo()
    :redo => @redo()
  }
}

test "undo and redo agree with a list of whole versions" (steps: List<Step>) {
  var editor = entered("cde")
  editor = Editor.new(editor.score.music)
  var versions: List<Score> = [editor.score], current = 0
  for step in steps {
    before = copy editor
    editor.perform(step) catch _ {
      expect editor == before
      expect not (step is :undo and current > 0)
      expect not (step is :redo and current < versions.size - 1)
      continue
    }

    match step {
      :undo => current -= 1
      :redo => current += 1
      else => if editor.score != before.score {
        current += 1
        versions.truncate(current)
        versions.push(editor.score)
      }
    }

    expect editor.score == versions[current]
  }
}

test "an edit that changes nothing leaves nothing to undo" {
  var editor = Editor.new(Piece { notes: [Note { pitch: 60 }] })
  editor.transpose(0)
  expect editor.undo() fails :nothing_to_undo
}
