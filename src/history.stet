// Undo and redo. Every change to a score is made here, so that it can be taken back.
must not panic

import ./piece { Piece }
import ./score { Change, Score, is_result }

pub type History {
  // These are Frozen because the whole Editor is copied for each key.
  pub readonly undos: List<Frozen<Change>> = [],
  pub readonly redos: List<Frozen<Change>> = [],
  // The whole pieces that undo and redo lead to, with the nearest last. They're never stored.
  pub readonly past: ProofOnly<List<Piece>> = proof_only([]),
  pub readonly future: ProofOnly<List<Piece>> = proof_only([]),
}

pub fn History.new() -> History { History {} }

// From this piece, the changes that are kept give exactly the past and the future.
pub spec fn History.belongs_to(self, music: Piece) -> Bool {
  leads_through(@undos, @past, music) and leads_through(@redos, @future, music)
}

// Making the changes from last to first, starting at `music`, gives each of the versions in turn.
spec fn leads_through(changes: [Frozen<Change>], versions: [Piece], music: Piece) -> Bool {
  changes.size == versions.size and every at in 0..changes.size {
    is_result(versions[at], versions.get(at + 1) else music, changes[at].value)
  }
}

// Makes the change as one step to undo.
pub fn History.commit(edit self, edit current: Score, change: Change) {
  require change.at + change.count <= current.music.notes.size
  proved require @belongs_to(current.music)
  claim @belongs_to(current.music)

  spec before = current.music
  reversal = current.apply(change)
  if reversal == change { return }  // Nothing changed, so there's nothing to undo.
  @undos.push(Frozen.of(reversal))
  @redos.clear()
  @past = proof_only(@past + [before])
  @future = proof_only([])
}

// Returns the change that it made, or none if there's nothing to undo.
pub fn History.undo(edit self, edit current: Score) -> Frozen<Change>? {
  proved require @belongs_to(current.music)
  claim @belongs_to(current.music)

  change = try @undos.pop()
  @future = proof_only(@future + [current.music])
  @past = proof_only(@past[..@past.size - 1])
  @redos.push(Frozen.of(current.apply(change.value)))
  change
}

// Returns the change that it made, or none if there's nothing to redo.
pub fn History.redo(edit self, edit current: Score) -> Frozen<Change>? {
  proved require @belongs_to(current.music)
  claim @belongs_to(current.music)

  change = try @redos.pop()
  @past = proof_only(@past + [current.music])
  @future = proof_only(@future[..@future.size - 1])
  @undos.push(Frozen.of(current.apply(change.value)))
  change
}
