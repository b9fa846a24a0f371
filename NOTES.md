# Notes

## Rules that must always hold
Comments in the code cite these by number.

1. Every fingering sounds the pitch that I entered, and only I can change that pitch.
2. No other way to finger the whole melody, within my locks, my rhythm and rule 11, takes less hand
   movement.
3. A locked note stays on the string and the fret where I put it.
4. If a tuning makes a note or its lock impossible, I'm shown the conflict, and nothing is moved,
   unlocked or dropped until I settle it.
5. Undo gives me back exactly what I had.
6. What I save comes back as I saved it, and no work is lost or overwritten without my being asked.
7. Keeping my hand in one position never counts as movement in itself, wherever it is and however
   long it stays.
8. A question about my work is answered only by the keys that it offers: `y`, `n` and Esc. Any other
   key leaves it open and changes nothing, though Ctrl-C still interrupts.
9. More time never makes a shift weigh more, and never makes it free.
10. Changing a length changes no pitch or lock, changing a pitch, a lock or the tuning changes no
    rhythm, and bars never change the fingering.
11. While I avoid open strings, a note is played open only if it's locked there or no fret sounds
    it. At other times they're as free to use as frets. The switch changes no pitch, lock or rhythm
    and makes no conflict, and turning it on and then off gives me back the fingering that I had.
12. If the current folder can be written to, then Ctrl-C, SIGINT, SIGTERM, SIGHUP and a closed
    terminal, in any order and however often, never lose an edit that I've seen on the screen,
    whatever state the terminal is in. Keeping that work never changes the piece's own file or work
    that was kept before, and leaves no file if there's nothing unsaved or I answer no to saving.

## Other rules
These are the ones that neither SPEC.md nor README.md gives.

### Notes and rhythm
- The guitar has six strings and 22 frets. A string can be tuned to anything from C0 to A7.
- Notes are named with sharps, never flats, and at the pitch that sounds, so the low E is E2.
- A melody has no chords or tied notes. A rest has no pitch or lock, and isn't counted or numbered
  as a note.
- A new note's octave is chosen as if the rests weren't there, and the first note's is the nearest
  to middle C. Of two octaves that are as near, it takes the higher.
- A new note or rest takes the selected one's length, with its triplet but without its dot. With
  nothing selected, it's a quarter.
- Bar lines go by time alone. A pickup keeps its length through later edits, until the signature
  changes. `p` on the first note or rest leaves no pickup.
- Undo has no limit, and covers the tuning too. It isn't saved with the piece.

### Locks and conflicts
- Retuning a string is a conflict for each note that's locked on it, even one that another fret of
  that string could play. The rest of the piece is fingered as if the hand waited through those
  notes, and it can be saved with them in it.
- ↑, ↓, `k`, `K` and a change of pitch can each put a lock on an open string, even while open
  strings are avoided.

### Files
- With no file named, the piece is melody.json. A file that isn't a piece is refused and left alone,
  and so is one with a pickup that no lengths add up to.
- A new piece has standard tuning, no signature and no notes, and allows open strings. A file that
  leaves out any of those gets the same, and a note with no length is a quarter. So `{}` opens as an
  empty piece, and a save replaces it. The switch for open strings is written only while it's on.
- A piece that's named by a link in the current folder is refused if the link leads out of that
  folder. Its own path opens it.
- A piece that's unsaved because a save failed, or because I didn't let it replace the file, stays
  so until a save works, even if I undo my changes.
- A staff of an export holds at most 17 notes and rests. If it splits a bar, it has no closing line,
  and the next staff says "Bar 3, continued".

### Kept work
- A signal doesn't wait for keys that the program hasn't come to yet, but it does wait for the work
  to be kept, however slow the disk is.
- A terminal that has stopped taking output holds up the keys, even Ctrl-C, and the editor waits for
  it before it ends. After a signal, it keeps the work at once, and then waits at most 5 seconds.
- If the name for kept work would be over 255 bytes, the piece's part of it is cut to fit.
- The notice of kept work goes by the names in the current folder alone, with a number from 1 up as
  the editor writes it, so not 0 or 01. If the folder can't be listed, nothing is said. Any key
  clears the notice, even one with Ctrl or Shift that does nothing else.

### The keyboard and the screen
- Keys that are typed after the one that quits are left for the shell.
- A terminal sends Alt with a letter as Esc and then that letter, so it counts as those two keys.
- Pasted text is ignored if the terminal marks it as a paste, so that it can't run commands.
- A crowded title cuts the file's name, then leaves out the tuning, and then cuts the counts, the
  bar and "fretted". From 40 columns up it always shows "(unsaved)" and that there are conflicts,
  which come before "fretted".
- Under 75 columns, the fretboard shows just the frets around the hand, but always the selected
  note's, or its lock's if it's in conflict.
- The fretboard is left out of a screen of under 24 rows, and the list of keys out of one of under
  15. A whole staff needs 13.
