fn entered(letters: Str) -> Editor {
  var editor = Editor.new(Piece {})
  for letter in letters.chars {
    editor.enter(pitch.class_of_letter(letter) else panic("a note"))
  }

  editor
}

fn Editor.names(self) -> Text { @notes().map(note => note.name()).join(" ") }
fn Editor.frets(self) -> List<Int> { @score.grips.filter_map(grip => grip?.spot?.fret) }

test "each note goes in the octave nearest to the one before it" {
  expect entered("cbagFgc").names() == "C4 B3 A3 G3 F#3 G3 C4"
}

test "a note that's inserted goes near its neighbor, and not near the last note" {
  var editor = entered("cegce")
  editor.move_cursor(-4)
  editor.enter(2)
  editor.move_cursor(-99)
  editor.enter(11)
  expect editor.names() == "B3 C4 D4 E4 G4 C5 E5"
}

test "notes are entered and removed at the cursor, even before the first" {
  var editor = entered("ce")
  editor.move_cursor(-1)
  editor.enter(2)
  editor.move_cursor(-99)
  expect editor.remove() fails :no_note
  editor.enter(11)
  expect editor.names() == "B3 C4 D4 E4" and editor.cursor == 1

  editor.move_cursor(1)
  editor.remove()
  expect editor.names() == "B3 D4 E4" and editor.cursor == 1
}

test "moving a note locks it and refingers the rest, and unlocking lets it go back" {
  var editor = entered("cde")
  editor.move_cursor(-1)
  editor.move_to_string(:down)
  expect editor.notes()[1].lock == Spot { string: 3, fret: 7 } and editor.frets() == [5, 7, 5]

  editor.toggle_lock()
  expect editor.notes()[1].lock is none and editor.frets() == [1, 3, 0]
}

test "a locked note stays put when later notes would pull it up the neck" {
  var editor = entered("c")
  editor.toggle_lock()
  for class in [4, 7, 0, 4] { editor.enter(class) }
  expect editor.score.grips[0]?.spot == Spot { string: 2, fret: 1 }
}

test "an impossible edit is refused with its reason" {
  var editor = entered("b")
  expect editor.move_to_string(:up) fails :no_other_string
  expect editor.transpose(-24) fails :past_the_neck
  editor.toggle_lock()
  expect editor.transpose(-1) fails :past_the_string

  editor = Editor.new(Piece { notes: [Note { pitch: 38 }] })
  expect editor.toggle_lock() fails :note_is_silent
  expect editor.move_to_string(:up) fails :note_is_silent
  expect editor.keep_string() fails :note_is_silent
}

test "undo takes the cursor to what it changed" {
  var editor = entered("cde")
  editor.remove()
  editor.move_cursor(-99)
  editor.undo()
  expect editor.names() == "C4 D4 E4" and editor.cursor == 3
}

fn tuned(string: guitar.StringNumber, by: Semitones) -> Tuning {
  var tuning = guitar.standard
  tuning.strings[6 - string] += by
  tuning
}

// B3, C4 and D4 locked on string 2, and then an E4 that's locked on string 1.
fn with_locks() -> Editor {
  spots: List<Spot> =
    [(2, 0), (2, 1), (2, 3), (1, 0)].map(((string, fret)) => Spot { string, fret })
  notes = spots.map(spot => Note { pitch: guitar.standard.pitch_at(spot), lock: spot })
  Editor.new(Piece { notes })
}

test "a new tuning refingers the unlocked notes" {
  var editor = entered("cde")
  editor.retune(tuned(2, -1))
  expect editor.names() == "C4 D4 E4" and editor.frets() == [2, 4, 0]
}

test "a new tuning selects its first conflict, and tuning back clears them all" {
  var editor = with_locks()
  editor.retune(tuned(2, 1))
  expect editor.score.music.conflicts() == [0, 1, 2] and editor.cursor == 1
  for cursor in [2, 3, 1] {
    editor.select_next_conflict()
    expect editor.cursor == cursor
  }

  editor.retune(guitar.standard)
  expect editor.score == with_locks().score
  expect editor.select_next_conflict() fails :no_conflicts
}

test "a conflict is settled by keeping the string, moving or unlocking" {
  var editor = with_locks()
  editor.retune(tuned(2, 1))
  expect editor.keep_string() fails :past_the_string
  editor.move_to_string(:down)
  editor.select_next_conflict()
  editor.keep_string()
  expect editor.keep_string() fails :not_in_conflict
  editor.select_next_conflict()
  editor.toggle_lock()
  expect editor.frets() == [4, 0, 2, 0] and editor.notes()[2].lock is none
}

test "settling all at once leaves those that it can't settle, and is undone in one step" {
  var editor = with_locks()
  editor.retune(tuned(2, 1))
  editor.settle_all(:keep_string)
  expect editor.score.music.conflicts() == [0] and editor.cursor == 1
  expect editor.settle_all(:keep_string) fails :none_settled

  editor.undo()
  expect editor.notes() == with_locks().notes() and editor.cursor == 3
  editor.settle_all(:unlock)
  expect editor.notes().map(note => note.lock is none) == [true, true, true, false]
}

type Semitones = Int where -12 <= it <= 12

type Step =
  | enter(PitchClass)
  | enter_rest
  | step_signature
  | start_first_bar
  | remove
  | go(Semitones)
  | transpose(Semitones)
  | move(Direction)
  | toggle_lock
  | adjust_length(Adjustment)
  | retune(guitar.StringNumber, Semitones)
  | toggle_open_strings
  | next_conflict
  | keep_string
  | settle_all(Settlement)
  | undo
  | redo

fn Editor.perform(edit self, step: Step) {
  match step {
    :enter(class) => @enter(class)
    :enter_rest => @enter_rest()
    :step_signature => @step_signature()
    :start_first_bar => @start_first_bar()
    :remove => @remove()
    :go(by) => @move_cursor(by)
    :transpose(by) => @transpose(by)
    :move(direction) => @move_to_string(direction)
    :toggle_lock => @toggle_lock()
    :adjust_length(adjustment) => @adjust_length(adjustment)
    :retune(string, by) => @retune(tuned(string, by))
    :toggle_open_strings => @toggle_open_strings()
    :next_conflict => @select_next_conflict()
    :keep_string => @keep_string()
    :settle_all(how) => @settle_all(how)
    :undo => @undo()
    :redo => @redo()
  }
}

test "undo and redo agree with a list of whole versions" (steps: List<Step>) {
  var editor = with_locks()
  var versions: List<Score> = [editor.score], current = 0
  for step in steps {
    before = copy editor
    editor.perform(step) catch _ {
      expect editor.score == before.score and editor.cursor == before.cursor
      expect editor.history.undos == before.history.undos
      expect editor.history.redos == before.history.redos
      expect not (step is :undo and current > 0)
      expect not (step is :redo and current < versions.size - 1)
      continue
    }

    match step {
      :undo => current -= 1
      :redo => current += 1
      else => if editor.score != before.score {
        current += 1
        versions.truncate(current)
        versions.push(editor.score)
      }
    }

    expect editor.score == versions[current]
  }
}

test "an edit that changes nothing leaves nothing to undo" {
  var editor = Editor.new(Piece { notes: [Note { pitch: 60 }] })
  editor.transpose(0)
  expect editor.undo() fails :nothing_to_undo
}
