// A piece together with its fingering, and the one way in which they change.
import ./bars { Meter, Place, Start }
import ./fingering
import ./guitar { Spot }
import ./hand { Grip }
import ./piece { Piece }

// A rest's grip is none.
pub type Score {
  pub readonly music: Piece,
  pub readonly grips: List<Grip?>,
  pub readonly starts: List<Start>,
}
  // The fingering is never out of date.
  claim fingering.is_best(@grips, @music.melody())
  claim piece.are_starts(@starts, @music.notes)

  // Even in a tie, the fingering depends on the piece alone, and not on the edits that led to it.
  claim @grips == fingering.best(@music.melody())

// Replaces `count` notes, starting at `at`, with those of the excerpt, and gives the piece the
// excerpt's settings. Undo keeps these and not whole pieces, so that it costs little however long
// the melody is.
pub data Change { at: Size, count: Size, excerpt: Piece }

pub fn Score.new(take music: Piece) -> Score {
  claim result.music == music

  Score { grips: fingering.best(music.melody()), starts: music.starts(), music }
}

// Returns none if the piece has no bars.
pub fn Score.place(self, at: Size) -> Place? {
  require at < @music.notes.size

  meter = try @music.meter
  meter.place(@starts[at], @music.notes[at].length)
}

pub fn Score.has_bar_line_after(self, at: Size) -> Bool {
  require at < @music.notes.size

  @place(at)?.has_line_after == true
}

// Returns the change that undoes this one.
pub fn Score.apply(edit self, change: Change) -> Change {
  require change.at + change.count <= @music.notes.size
  claim is_result(@music, old @music, change)
  claim is_result(old @music, @music, result)

  // Rule 10 in NOTES.md: bars never change the fingering.
  claim if @music.melody() == (old @music).melody() { @grips == old @grips }

  end = change.at + change.count
  reversal = Change {
    at: change.at,
    count: change.excerpt.notes.size,
    excerpt: @music.with_notes(copy @music.notes[change.at..end]),
  }

  if change.excerpt.melody() == reversal.excerpt.melody() {
    @music = change.excerpt.with_notes(replace(edit @music.notes, []))  // The fingering stands.
  } else {
    notes = @music.notes[..change.at] + change.excerpt.notes + @music.notes[end..]
    self = Score.new(change.excerpt.with_notes(notes))
  }

  reversal
}

// The harm that mustn't happen, in terms of the guitar and not of the search's own rules: a wrong
// pitch is shown, a locked note is shown somewhere else, or a note that could be played isn't.
pub proof fn shows_what_was_asked_for(score: Score, at: Size, anywhere: Spot) {
  require at < score.music.notes.size
  claim match (score.grips[at]?.spot, score.music.notes[at], score.music.tuning.strings) {
    (some(shown), note, strings) => strings[6 - shown.string] + shown.fret == note.pitch
      and (note.lock is none or note.lock == shown)
    (none, note, strings) => strings[6 - anywhere.string] + anywhere.fret != note.pitch
      or (note.lock is not none and note.lock != anywhere)
  }
}

// Rule 11 in NOTES.md, in those terms too: no open string rings where a fret would have done,
// unless the guitarist locked it there.
pub proof fn rings_only_if_it_must(score: Score, at: Size, anywhere: Spot) {
  require at < score.music.notes.size, score.music.avoids_open_strings, anywhere.fret > 0
  claim if score.grips[at]?.spot is some(shown) and shown.fret == 0 {
    score.music.notes[at].lock == shown
      or score.music.tuning.strings[6 - anywhere.string] + anywhere.fret
        != score.music.notes[at].pitch
  }
}

// Rule 11 in NOTES.md: two presses of the switch give back the very same fingering.
pub proof fn switching_back_restores_the_fingering(first: Score, second: Score, third: Score) {
  require is_switched(second.music, first.music), is_switched(third.music, second.music)
  claim third.grips == first.grips
}

// The pieces differ in the switch for open strings, and in nothing else.
pub spec fn is_switched(after: Piece, before: Piece) -> Bool {
  after == Piece { ..before, avoids_open_strings: not before.avoids_open_strings }
}

// Rule 10 in NOTES.md, for a piece that's opened or refingered.
pub proof fn bars_change_no_fingering(music: Piece, meter: Meter?) {
  claim Score.new(Piece { ..music, meter }).grips == Score.new(music).grips
}

pub spec fn is_result(after: Piece, before: Piece, change: Change) -> Bool {
  end = change.at + change.count
  end <= before.notes.size
    and after.tuning == change.excerpt.tuning
    and after.meter == change.excerpt.meter
    and after.avoids_open_strings == change.excerpt.avoids_open_strings
    and after.notes == before.notes[..change.at] + change.excerpt.notes + before.notes[end..]
}
