# Notes

## Open questions about the spec
- **Does a lock hold the string, or the string and the fret?** It holds both, since "a locked note
  stays where I put it". So retuning a string is a conflict for each note that's locked on it, even
  one that another fret of that string could play. One key settles all of those at their new frets.
- **Does a melody have rhythm?** The spec only speaks of pitches, so there are no durations, rests,
  bar lines or chords, and a shift costs the same between any two notes.

## Rules that must always hold
1. Every fingering sounds the pitch that I entered, and only I can change that pitch.
2. No other way to finger the whole melody, with my locks, takes less hand movement.
3. A locked note stays on the string and the fret where I put it.
4. If a tuning makes a note or its lock impossible, I'm shown the conflict, and nothing is moved,
   unlocked or dropped until I settle it.
5. Undo gives me back exactly what I had.
6. What I save comes back as I saved it, and no work is lost or overwritten without my being asked.
