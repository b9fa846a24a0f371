# Notes

## Open questions about the spec
None.

## Rules that must always hold
1. Every fingering sounds the pitch that I entered, and only I can change that pitch.
2. No other way to finger the whole melody, with my locks and rhythm, takes less hand movement.
   While I avoid open strings, that's among the fingerings that the switch allows.
3. A locked note stays on the string and the fret where I put it.
4. If a tuning makes a note or its lock impossible, I'm shown the conflict, and nothing is moved,
   unlocked or dropped until I settle it.
5. Undo gives me back exactly what I had.
6. What I save comes back as I saved it, and no work is lost or overwritten without my being asked.
7. Keeping my hand in one position never counts as movement in itself, wherever it is and however
   long it stays.
8. A question about my work is answered only by the keys that it offers: `y`, `n` and Esc. Any other
   key leaves it open and changes nothing, though Ctrl-C still interrupts.
9. More time never makes a shift weigh more, and never makes it free.
10. Changing a length changes no pitch or lock, changing a pitch, a lock or the tuning changes no
    rhythm, and bars never change the fingering.
11. While I avoid open strings, a note is played open only if I locked it there, or no fret sounds
    it. The switch changes no pitch, lock or rhythm, and makes no conflict.
12. With that switch off, open strings are as free to use as frets. Turning it on and then off gives
    me back the fingering that I had.
13. If the current folder can be written to, then Ctrl-C, SIGINT, SIGTERM, SIGHUP and a closed
    terminal, in any order and however often, never lose an edit that I've seen on the screen,
    whatever state the terminal is in.
14. Keeping my work never changes the piece's own file or work that was kept before, and leaves no
    file when there's nothing unsaved or I answer no to saving.

## Other rules
- The guitar has six strings and 22 frets. A string can be tuned to anything from C0 to A7.
- Notes are named with sharps, never flats, and at the pitch that sounds, so the low E is E2.
- A melody has lengths, rests and bars, but no chords or tied notes.
- A new note or rest takes the selected one's length, with its triplet but without its dot. With
  nothing selected, it's a quarter. A new note's octave is chosen as if the rests weren't there.
- A rest has no pitch, string, lock or hand position. It's never a conflict, and isn't counted or
  numbered as a note.
- A shift's weight depends on the time from one note's start to the next's, rests included.
- Bar lines go by time alone. A pickup keeps its length through later edits, until the signature
  changes. `p` on the first note or rest leaves no pickup.
- An export stays within 80 columns, and splits a bar only if it's too long for a staff, which
  holds 17 notes and rests. That staff has no closing line, and the next says "Bar 3, continued".
- A file from before rhythm opens as plain quarters with no signature. One with an impossible
  length, signature or pickup is refused, and that includes a pickup that no lengths add up to.
- A new piece, and a file that doesn't mention the switch for open strings, have it off. A file
  whose switch is neither on nor off is refused. Each press of `o` is one step to undo.
- While that switch is on, ↑ and ↓ still move a note to an open string and lock it there, and a
  locked note can still slide or be kept at fret 0. Unlocking it puts it on a fret if it has one.
  A note that's locked there, or that no fret sounds, is played open and is no conflict.
- The switch is written to the file only while it's on. A program from before it refuses that file.
- The first note goes in the octave nearest to middle C. A letter never enters a note that the
  tuning can't play, and of two octaves that are as near, it takes the higher.
- A lock holds both the string and the fret. So retuning a string is a conflict for each note that's
  locked on it, even one that another fret of that string could play.
- Changing a locked note's pitch slides it along its string, still locked. A change of pitch is
  refused if it would put a playable note in conflict.
- Of two fingerings that are equal in movement and comfort, the one that starts nearer the nut is
  chosen.
- A piece can be saved with conflicts in it. The rest of it is still fingered, as if the hand waited
  through those notes.
- Undo has no limit, and covers the tuning too. It isn't saved with the piece.
- With no file named, the piece is melody.json. A file that isn't a piece is refused and left alone.
- A file that leaves out the tuning or the notes is a piece, in standard tuning or with no notes. So
  `{}` opens as an empty piece, and a save replaces it.
- A piece that's named by a link in the current folder is refused if the link leads out of that
  folder. Its own path opens it.
- A save or an export asks before it replaces contents that this run didn't read or write.
- If a save fails, or I don't let it replace the file, the piece counts as unsaved until a save
  works, even if it has no changes or I undo them. Only a blank piece with no changes doesn't.
- Quitting with unsaved changes asks whether to save them. After Ctrl-C or a signal they're written
  to a new file in the current folder, such as ode.unsaved-1.json, or printed if that fails. A
  signal doesn't wait for keys that the program hasn't come to yet, but does wait for that write,
  however slow the disk is.
- If the name for kept work would be over 255 bytes, the piece's part of it is cut to fit.
- When a piece opens, it says if the current folder has kept work under its name. That goes by the
  names alone, with a number from 1 up as the editor writes it, so not 0 or 01. If the folder can't
  be listed, nothing is said.
- Any key clears that notice, even one with Ctrl or Shift that does nothing else.
- A terminal that has stopped taking output holds up the keys, even Ctrl-C, and the editor waits for
  it before it ends. After a signal, it keeps the work at once, and then waits at most 5 seconds.
- Quitting doesn't look at the file again. If something else replaces or removes it after my last
  save, and I quit without pressing `s`, I'm not asked.
- Keys that are typed after the one that quits are left for the shell.
- A terminal sends Alt with a letter as Esc and then that letter, so it counts as those two keys.
- Pasted text is ignored if the terminal marks it as a paste, so that it can't run commands.
- A crowded title cuts the file's name, then leaves out the tuning, and then cuts the counts, the
  bar and "fretted". From 40 columns up it always shows "(unsaved)" and that there are conflicts,
  which come before "fretted".
- On a screen of under 24 rows, the fretboard is left out. Under 75 columns it shows just the frets
  around the hand, but always the selected note's, or its lock's if it's in conflict.
- Under 15 rows the list of keys is left out too. A whole staff needs a screen of 13.
