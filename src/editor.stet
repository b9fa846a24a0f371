// What the guitarist can do to a piece. This module knows nothing about keys, screens or files.
must not panic

import ./bars { Meter }
import ./guitar { Spot, StringNumber, Tuning }
import ./hand { Grip }
import ./history { History }
import ./piece { Direction, Note, Piece, Settlement, is_settled }
import ./pitch { PitchClass }
import ./rhythm { Adjustment, Length }
import ./score { Change, Score, is_result, is_switched }

part editor_terms

// The first note of a piece goes in the octave that's nearest to this.
const middle_c = 60

pub type Editor {
  pub readonly score: Score,
  // The place of the selected note or rest, from 1. At 0 it's before the first, so that one can be
  // entered there.
  pub readonly cursor: Size = 0,
  history: History = History.new(),
}
  claim @cursor <= @score.music.notes.size
  claim @history.belongs_to(@score.music)

// Why an edit wasn't made. A refused edit changes nothing.
pub table Refusal | message: Str {
  no_note         | "There's no note at the cursor."
  at_rest         | "A rest has no pitch, string or lock."
  no_other_string | "No string in that direction can play this note."
  past_the_neck   | "No string can play that pitch."
  past_the_string | "The string that it's locked on can't play that pitch."
  note_is_silent  | "No string can play this note in this tuning."
  no_conflicts    | "There are no conflicts."
  not_in_conflict | "This note isn't in conflict."
  none_settled    | "That settles none of the conflicts."
  no_signature    | "There are no bars yet. Press m for a time signature."
  pickup_too_long | "A pickup has to be shorter than a bar."
  nothing_to_undo | "There's nothing to undo."
  nothing_to_redo | "There's nothing to redo."
}

pub fn Editor.new(take music: Piece) -> Editor {
  claim result.score.music == music
  claim result.history.past.is_empty() and result.history.future.is_empty()

  Editor { cursor: music.notes.size, score: Score.new(music) }
}

pub fn Editor.notes(self) -> [Note] { @score.music.notes }
pub fn Editor.tuning(self) -> Tuning { @score.music.tuning }
pub fn Editor.meter(self) -> Meter? { @score.music.meter }
pub fn Editor.avoids_open_strings(self) -> Bool { @score.music.avoids_open_strings }

// It's none at a rest too.
pub fn Editor.selection(self) -> (Note, Grip)? {
  if @cursor == 0 { return none }
  (@notes()[@cursor - 1], try @score.grips[@cursor - 1])
}

fn Editor.note_to_edit(self) -> (Note, Grip) {
  @selection() else fail if @cursor == 0 { Refusal.no_note } else { Refusal.at_rest }
}

// The cursor stops at either end.
pub fn Editor.move_cursor(edit self, by: Int) {
  claim @cursor == min(max(old @cursor + by, 0), @notes().size)
  claim only_moves_cursor(self, old self)

  @cursor += by.clamp(-@cursor, @notes().size - @cursor)
}

// Adds a note after the cursor, in the octave that's nearest to the note there, rests aside.
pub fn Editor.enter(edit self, class: PitchClass) {
  claim is_one_step(self, old self)
  claim @cursor == old @cursor + 1 and has_same_setup(self, old self)
  claim @notes()[..@cursor - 1] + @notes()[@cursor..] == old @notes()
  claim @selected().pitch is some(entered) and entered % pitch.octave == class
  claim @selected().lock is none and @selected().is_in_range(@tuning())
  claim @selected().length == old @next_length()

  neighbor = @notes()[..@cursor].last_where(each => not each.is_rest)
    else @notes().first_where(each => not each.is_rest)
  sound = @tuning().nearest(class, neighbor?.pitch else middle_c)
  @insert(Note { pitch: sound, length: @next_length() })
}

pub fn Editor.enter_rest(edit self) {
  claim is_one_step(self, old self)
  claim @cursor == old @cursor + 1 and has_same_setup(self, old self)
  claim @notes()[..@cursor - 1] + @notes()[@cursor..] == old @notes()
  claim @selected().is_rest and @selected().length == old @next_length()

  @insert(Note { is_rest: true, length: @next_length() })
}

// The length of whatever is entered next.
fn Editor.next_length(self) -> Length {
  note = @notes().get(@cursor - 1) else return rhythm.quarter
  note.length.without_dot()
}

pub fn Editor.remove(edit self) {
  claim is_one_step(self, old self)
  claim fails == (old @cursor == 0)
  claim if fails { self == old self }
  claim has_same_setup(self, old self)
  claim if succeeds {
    @notes() == (old @notes())[..old @cursor - 1] + (old @notes())[old @cursor..]
  }

  if @cursor == 0 { fail Refusal.no_note }
  @replace_notes(at: @cursor - 1, count: 1, [])
}

pub fn Editor.adjust_length(edit self, adjustment: Adjustment) {
  claim is_one_step(self, old self)
  claim fails == (old @cursor == 0)
  claim if fails { self == old self }
  claim leaves_the_others(self, old self) and has_same_pitches(@notes(), old @notes())
  claim has_same_locks(@notes(), old @notes())
  claim if succeeds {
    @selected().length == (old @selected()).length.adjusted(adjustment)
  }

  note = @notes().get(@cursor - 1) else fail Refusal.no_note
  @replace_selection(Note { ..note, length: note.length.adjusted(adjustment) })
}

pub fn Editor.transpose(edit self, semitones: Int) {
  claim is_one_step(self, old self)
  claim succeeds == old (@cursor > 0 and @selected().can_transpose(semitones, @tuning()))
  claim if fails { self == old self }
  claim leaves_the_others(self, old self) and has_same_rhythm(self, old self)
  claim if succeeds {
    old @selected().pitch is some(sound)
      and @selected().pitch == sound + semitones
      and @selected().lock?.string == old @selected().lock?.string
  }

  // A note that could be played still can be.
  claim if old @shown_spot() is not none { @shown_spot() is not none }

  (note, _) = @note_to_edit()
  changed = note.transposed(semitones, @tuning())
    else fail if note.lock is none { Refusal.past_the_neck } else { Refusal.past_the_string }
  @replace_selection(changed)
}

// This locks the note too, since otherwise it would go straight back to the easiest string.
pub fn Editor.move_to_string(edit self, direction: Direction) {
  claim is_one_step(self, old self)
  claim succeeds
    == old (@shown_string() is some(string) and @selected().can_move(string, direction, @tuning()))
  claim if fails { self == old self }
  claim leaves_the_others(self, old self) and has_same_pitches(@notes(), old @notes())
  claim has_same_rhythm(self, old self)
  claim if succeeds {
    old @shown_string() is some(string)
      and @selected().is_on_next_string(string, direction, @tuning())
      and @shown_spot() == @selected().lock
  }

  (note, grip) = @note_to_edit()
  from = grip.spot else note.lock else fail Refusal.note_is_silent
  moved = note.moved(from.string, direction, @tuning()) else fail Refusal.no_other_string
  @replace_selection(moved)
}

// Locks the note at the spot that's shown, or unlocks it.
pub fn Editor.toggle_lock(edit self) {
  claim is_one_step(self, old self)
  claim succeeds == (old @shown_string() is not none)
  claim if fails { self == old self }
  claim leaves_the_others(self, old self) and has_same_pitches(@notes(), old @notes())
  claim has_same_rhythm(self, old self)
  claim if succeeds {
    (@selected().lock is none) == (old @selected().lock is not none)
  }

  // Locking a note never moves it.
  claim if succeeds and (old self).selection() is some((note, grip)) and note.lock is none {
    grip.spot is not none
      and @score.grips[@cursor - 1]?.spot == grip.spot
      and @selected().lock == grip.spot
  }

  (note, grip) = @note_to_edit()
  if note.lock is none and grip.spot is none { fail Refusal.note_is_silent }
  @replace_selection(Note { ..note, lock: if note.lock is none { grip.spot } else { none } })
}

// Selects the first note that the new tuning puts in conflict, if there is one.
pub fn Editor.retune(edit self, tuning: Tuning) {
  claim is_one_step(self, old self)
  claim @tuning() == tuning and @notes() == old @notes() and @meter() == old @meter()
  claim @avoids_open_strings() == old @avoids_open_strings()
  claim if @has_conflicts() { @is_at_conflict() }

  @change_settings(Piece { ..@settings(), tuning })
  if @score.music.conflicts().first() is some(at) { @cursor = at + 1 }
}

pub fn Editor.toggle_open_strings(edit self) {
  claim is_one_step(self, old self) and @cursor == old @cursor
  claim is_switched(@score.music, old @score.music)

  @change_settings(Piece { ..@settings(), avoids_open_strings: not @avoids_open_strings() })
}

pub fn Editor.step_signature(edit self) {
  claim is_one_step(self, old self) and only_changes_bars(self, old self)
  claim @meter()?.signature == bars.next_signature(old @meter()?.signature)
  claim @meter()?.pickup is none | some(0)

  meter = bars.next_signature(@meter()?.signature).map(signature => Meter { signature })
  @change_settings(Piece { ..@settings(), meter })
}

// The time before the selection becomes the pickup.
pub fn Editor.start_first_bar(edit self) {
  claim is_one_step(self, old self) and only_changes_bars(self, old self)
  claim succeeds
    == old (@cursor > 0 and @meter() is some(had) and @time_before() < had.signature.bar_ticks())
  claim if fails { self == old self }
  claim @meter()?.signature == old @meter()?.signature
  claim if succeeds {
    @meter()?.pickup == @time_before() and @score.place(@cursor - 1)?.bar == 1
  }

  if @cursor == 0 { fail Refusal.no_note }
  meter = @meter() else fail Refusal.no_signature
  pickup = @score.starts[@cursor - 1]
  if pickup >= meter.signature.bar_ticks() { fail Refusal.pickup_too_long }

  // So this never makes a pickup that a file would be refused for.
  proof piece.any_duration_is_a_pickup(@notes()[..@cursor - 1])
  @change_settings(Piece { ..@settings(), meter: Meter { ..meter, pickup } })
}

// After the last conflict, this goes back to the first.
pub fn Editor.select_next_conflict(edit self) {
  claim succeeds == @has_conflicts()
  claim if succeeds { @is_at_conflict() } else { self == old self }
  claim only_moves_cursor(self, old self)

  conflicts = @score.music.conflicts()
  next =
    conflicts.first_where(at => at >= @cursor) else conflicts.first() else fail Refusal.no_conflicts
  @cursor = next + 1
}

// Settles the selected note's conflict by locking it at the fret of its string that now sounds it.
pub fn Editor.keep_string(edit self) {
  claim is_one_step(self, old self)
  claim succeeds == old (@cursor > 0 and @selected().can_settle(:keep_string, @tuning()))
  claim if fails { self == old self }
  claim leaves_the_others(self, old self) and has_same_pitches(@notes(), old @notes())
  claim has_same_rhythm(self, old self)
  claim if succeeds {
    is_settled(@selected(), old @selected(), :keep_string, @tuning())
  }

  (note, _) = @note_to_edit()
  if note.conflict(@tuning()) is none { fail Refusal.not_in_conflict }
  if note.lock is none { fail Refusal.note_is_silent }
  @replace_selection(note.settled(:keep_string, @tuning()) else fail Refusal.past_the_string)
}

// Settles every conflict that can be settled this way, as one step to undo. It then selects the
// first that's left.
pub fn Editor.settle_all(edit self, how: Settlement) {
  claim is_one_step(self, old self)
  claim succeeds == any note in old @notes() { note.can_settle(how, @tuning()) }
  claim if fails { self == old self }
  claim has_same_setup(self, old self) and has_same_pitches(@notes(), old @notes())
  claim has_same_rhythm(self, old self)
  claim every at, note in old @notes() {
    if note.can_settle(how, @tuning()) {
      is_settled(@notes()[at], note, how, @tuning())
    } else {
      @notes()[at] == note
    }
  }

  claim if succeeds and @has_conflicts() { @is_at_conflict() }

  conflicts = @score.music.conflicts()
  (some(first), some(last)) = (conflicts.min(), conflicts.max()) else fail Refusal.no_conflicts
  notes = @notes()[first..last + 1].map(note => note.settled(how, @tuning()) else note)
  if notes == @notes()[first..last + 1] { fail Refusal.none_settled }

  cursor = @cursor
  @replace_notes(at: first, count: notes.size, notes)
  @cursor = if @score.music.conflicts().first() is some(at) { at + 1 } else { cursor }
}

pub fn Editor.undo(edit self) {
  claim fails == (old @history.past).is_empty()
  claim if fails { self == old self }
  claim if succeeds {
    @history.past + [@score.music] == old @history.past
      and @history.future == old @history.future + [old @score.music]
  }

  made = @history.undo(edit @score) else fail Refusal.nothing_to_undo
  @cursor = cursor_after(made.value)
}

pub fn Editor.redo(edit self) {
  claim fails == (old @history.future).is_empty()
  claim if fails { self == old self }
  claim if succeeds {
    @history.future + [@score.music] == old @history.future
      and @history.past == old @history.past + [old @score.music]
  }

  made = @history.redo(edit @score) else fail Refusal.nothing_to_redo
  @cursor = cursor_after(made.value)
}

// The piece without its notes.
fn Editor.settings(self) -> Piece { @score.music.with_notes([]) }

fn Editor.change_settings(edit self, take settings: Piece) {
  require settings.notes.is_empty()

  @commit(Change { at: @cursor, count: 0, excerpt: settings })
}

fn Editor.replace_notes(edit self, at: Size, count: Size, take notes: List<Note>) {
  require at + count <= @notes().size

  @commit(Change { at, count, excerpt: @score.music.with_notes(notes) })
}

fn Editor.insert(edit self, note: Note) { @replace_notes(at: @cursor, count: 0, [note]) }

fn Editor.replace_selection(edit self, note: Note) {
  require @cursor > 0

  @replace_notes(at: @cursor - 1, count: 1, [note])
}

fn Editor.commit(edit self, change: Change) {
  require change.at + change.count <= @notes().size
  claim is_result(@score.music, old @score.music, change)
    and @cursor == change.at + change.excerpt.notes.size
  claim is_one_step(self, old self)
  claim if @score.music.melody() == (old @score.music).melody() { @score.grips == old @score.grips }

  @history.commit(edit @score, change)
  @cursor = cursor_after(change)
}

// The cursor follows each change, so that an undo is seen even if it's far away.
fn cursor_after(change: Change) -> Int { change.at + change.excerpt.notes.size }
