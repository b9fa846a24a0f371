// The terms that the claims on the editor and its keys are written in. None of this is ever run.
part of editor

// An edit that changed the piece is one step to undo, and one that didn't leaves the history alone.
spec fn is_one_step(after: Editor, before: Editor) -> Bool {
  if after.score.music == before.score.music {
    after.history.past == before.history.past and after.history.future == before.history.future
  } else {
    after.history.past == before.history.past + [before.score.music]
      and after.history.future.is_empty()
  }
}

spec fn Editor.selected(self) -> Note {
  require @cursor > 0

  @notes()[@cursor - 1]
}

spec fn Editor.time_before(self) -> Int {
  require @cursor > 0

  piece.duration(@notes()[..@cursor - 1])
}

// Where the selected note is played. It's none for a conflict, or if no note is selected.
spec fn Editor.shown_spot(self) -> Spot? {
  if @cursor == 0 { none } else { @score.grips[@cursor - 1]?.spot }
}

// The string that the selected note is drawn on. For a conflict, that's its lock's.
spec fn Editor.shown_string(self) -> StringNumber? {
  if @cursor == 0 { none } else { (@shown_spot() else @selected().lock)?.string }
}

spec fn Editor.has_conflicts(self) -> Bool {
  any note in @notes() { note.conflict(@tuning()) is not none }
}

spec fn Editor.is_at_conflict(self) -> Bool {
  @cursor > 0 and @selected().conflict(@tuning()) is not none
}

spec fn only_moves_cursor(after: Editor, before: Editor) -> Bool {
  after.score == before.score
    and after.history.past == before.history.past
    and after.history.future == before.history.future
}

spec fn has_same_setup(after: Editor, before: Editor) -> Bool {
  after.tuning() == before.tuning()
    and after.meter() == before.meter()
    and after.avoids_open_strings() == before.avoids_open_strings()
}

spec fn only_changes_bars(after: Editor, before: Editor) -> Bool {
  after.tuning() == before.tuning()
    and after.avoids_open_strings() == before.avoids_open_strings()
    and after.cursor == before.cursor
    and after.notes() == before.notes()
    and after.score.grips == before.score.grips
}

// Only the selected note may differ, and it stays selected.
spec fn leaves_the_others(after: Editor, before: Editor) -> Bool {
  has_same_setup(after, before)
    and after.cursor == before.cursor
    and after.notes().size == before.notes().size
    and every at, note in before.notes() { at == before.cursor - 1 or after.notes()[at] == note }
}

pub spec fn has_same_pitches(after: [Note], before: [Note]) -> Bool {
  after.size == before.size and every at, note in before { after[at].pitch == note.pitch }
}

pub spec fn has_same_locks(after: [Note], before: [Note]) -> Bool {
  after.size == before.size and every at, note in before { after[at].lock == note.lock }
}

pub spec fn has_same_rhythm(after: Editor, before: Editor) -> Bool {
  after.meter() == before.meter()
    and after.notes().size == before.notes().size
    and every at, note in before.notes() { after.notes()[at].length == note.length }
}
