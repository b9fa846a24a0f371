# Guitar fingering editor

Enter a melody, lock the positions you like, and get tablature that fingers the rest with the least
hand movement.

    stet build
    tmp/main ode.json

That opens ode.json, or starts a new piece by that name. Type `eefggfed`, press ← to select the last
E, and press ↓ to move it to the B string and lock it. The notes around it are refingered:

```
 ode.json (unsaved)                    Standard  8 notes, 0 shifts, 0 stretches
note    E4  E4  F4  G4  G4  F4  E4  D4
   E4 |-0---0-------3---3---------------------------------------------------|
   B3 |---------6-----------6---5*--3---------------------------------------|
   G3 |---------------------------------------------------------------------|
   D3 |---------------------------------------------------------------------|
   A2 |---------------------------------------------------------------------|
   E2 |---------------------------------------------------------------------|
finger  0   0   4   1   1   4   3   1
hand    3

fingers         1  2  3  4
   E4  o╟──┼──┼─·┼─·┼─·┼─·┼──┼──┼──┼──┼──┼──┼──┼──┼──┼──┼──┼──┼──┼──┼──┼──┼
   B3   ╟──┼──┼─·┼─·┼─3┼─·┼──┼──┼──┼──┼──┼──┼──┼──┼──┼──┼──┼──┼──┼──┼──┼──┼
   G3   ╟──┼──┼─·┼─·┼─·┼─·┼──┼──┼─o┼──┼──┼──┼──┼──┼──┼──┼──┼──┼──┼──┼──┼──┼
   D3   ╟──┼──┼─·┼─·┼─·┼─·┼──┼──┼──┼──┼──┼──┼──┼─o┼──┼──┼──┼──┼──┼──┼──┼──┼
   A2   ╟──┼──┼─·┼─·┼─·┼─·┼──┼──┼──┼──┼──┼──┼──┼──┼──┼──┼──┼──┼─o┼──┼──┼──┼
   E2   ╟──┼──┼─·┼─·┼─·┼─·┼──┼──┼──┼──┼──┼──┼──┼──┼──┼──┼──┼──┼──┼──┼──┼──┼
          1     3     5     7     9       12       15    17    19    21

Note 7, E4: string 2, fret 5, finger 3, hand at 3, locked
```

`*` is a lock, and `hand` is the fret that the index finger lies over. A finger that's written `1<`
or `4>` stretches by a fret. On the neck, `·` is under the hand, and `o` has the same pitch.

## Keys
| Key | What it does |
|-|-|
| `a` to `g` | Enters a note after the cursor, in the nearest octave. A capital enters its sharp. |
| `+` `-` `]` `[` | Raises or lowers the note by a semitone, or by an octave. |
| ← → Home End PgUp PgDn | Moves the cursor. Go left of the first note to enter one before it. |
| ↑ ↓ | Moves the note to the next string that can play it, and locks it there. |
| Space or `l` | Locks the note where it is, or unlocks it. |
| `x`, Delete, Backspace | Deletes the note. |
| `t` | Changes the tuning, from a list or string by string. |
| `u` `r` | Undoes and redoes. |
| `s` | Saves the piece. |
| `w` | Exports plain text tablature to the current folder, here as ode.tab.txt. |
| `?` `q` | Shows the help, and quits. |

## Conflicts
A new tuning never moves a lock or changes a pitch. If a locked fret no longer sounds its note, or no
string reaches a note, the note is marked `!` until you settle it, and `n` goes to the next one.
Press `k` to keep it on its string at the new fret, ↑ or ↓ for another string, or Space to unlock it.
`K` keeps all that it can, and `L` unlocks them. You can also change the note, or tune back.

## How movement is weighed
| Movement | Weight |
|-|-|
| Shifting the hand | 60, or 30 while an open string rings, and 20 more for each fret |
| Stretching a finger by a fret | 30 |
| One finger playing two different spots in a row | 20 |
| Each note with the hand past fret 12, over the body | 20 |
| Each string that's skipped between two notes | 10 |

For comfort, an open string counts 3 with the hand past fret 4. A note counts 1 for the little
finger, and 1 with the hand past fret 7.

## What's proved
These hold for every melody, tuning and set of locks. They're about operations that finish: that the
program doesn't crash is only tested.
- The string and fret that are chosen for a note sound its pitch, and are its lock if it has one. A
  note goes without them, and is listed as a conflict, exactly when there's no such spot.
- No other fingering of the whole melody that keeps your locks has a lower total weight. That's so
  after every edit, undo and change of tuning.
- Changing the tuning changes no pitch and no lock. Locking a note doesn't move it. Moving, locking
  and settling change no pitch. An edit to one note leaves the others' pitches and locks alone, and
  settling all conflicts leaves alone the notes that have none.
- The step that's made for undoing an edit gives back exactly the piece from before it.
- A saved piece that opens again is the piece that was saved.
- An export is refused exactly when there's a conflict.

## What's only tested
- That the weights and the hand's reach are as described here, and which finger is named for a fret.
- The keys, the screen and the exported text, which a test reads back into pitches.
- That an edit is refused only when it should be, and that undo and redo take their steps in order.
- That every saved piece opens, that a power cut during a save leaves the old piece or the new one,
  that you're asked before someone else's file is replaced, and that unsaved work outlasts Ctrl-C.
- Speed. An edit takes about 7 ms for each thousand notes, and a script runs a piece of 20,000.
