# Guitar fingering editor

This is a terminal program for guitarists who want to work out where on the neck to play a melody.
You enter the notes and lock the positions that you like, and it fingers the rest with the least
hand movement. You can save the piece, and export it as plain text tablature.

## A first piece
Build the editor, and start it in a terminal of at least 80 by 24:

    stet build
    tmp/main ode.json

That opens ode.json, or starts a new piece if there's no such file. Type `eefggfed`, press ← to
select the last E, and press ↓ to move it to the B string and lock it. The notes around it are
refingered, and the screen looks like this:

```
 ode.json (unsaved)                    Standard  8 notes, 0 shifts, 0 stretches
note    E4  E4  F4  G4  G4  F4  E4  D4
   E4 |-0---0-------3---3---------------------------------------------------|
   B3 |---------6-----------6---5*--3---------------------------------------|
   G3 |---------------------------------------------------------------------|
   D3 |---------------------------------------------------------------------|
   A2 |---------------------------------------------------------------------|
   E2 |---------------------------------------------------------------------|
length  q   q   q   q   q   q   q   q
finger  0   0   4   1   1   4   3   1
hand    3
fingers         1  2  3  4
   E4  o╟──┼──┼─·┼─·┼─·┼─·┼──┼──┼──┼──┼──┼──┼──┼──┼──┼──┼──┼──┼──┼──┼──┼──┼
   B3   ╟──┼──┼─·┼─·┼─3┼─·┼──┼──┼──┼──┼──┼──┼──┼──┼──┼──┼──┼──┼──┼──┼──┼──┼
   G3   ╟──┼──┼─·┼─·┼─·┼─·┼──┼──┼─o┼──┼──┼──┼──┼──┼──┼──┼──┼──┼──┼──┼──┼──┼
   D3   ╟──┼──┼─·┼─·┼─·┼─·┼──┼──┼──┼──┼──┼──┼──┼─o┼──┼──┼──┼──┼──┼──┼──┼──┼
   A2   ╟──┼──┼─·┼─·┼─·┼─·┼──┼──┼──┼──┼──┼──┼──┼──┼──┼──┼──┼──┼─o┼──┼──┼──┼
   E2   ╟──┼──┼─·┼─·┼─·┼─·┼──┼──┼──┼──┼──┼──┼──┼──┼──┼──┼──┼──┼──┼──┼──┼──┼
          1     3     5     7     9       12       15    17    19    21

Note 7, E4: string 2, fret 5, finger 3, hand at 3, locked

a-g A-G note  z rest  +-[] pitch  12486.3 length  mp bars  ↑↓ string  space lock
←→ move  x del  t tune  o fret  u undo  r redo  s save  w export  ? help  q quit
```

A `*` marks a lock, and `hand` is the fret that the index finger lies over. A finger that's written
`1<` or `4>` stretches by a fret. On the neck, `·` is under the hand, and `o` has the same pitch.

Press `s` to save the piece, and the editor says `Saved ode.json.` Press `w` to export it, and it
says `Exported ./ode.tab.txt.` Then press `q` to quit. The file ode.tab.txt now holds this:

```
Tuning: E2 A2 D3 G3 B3 E4
Fingers: 1 index to 4 little, 0 open string, < and > a stretch of one fret
Hand: the fret that the index finger lies over

note    E4  E4  F4  G4  G4  F4  E4  D4
   E4 |-0---0-------3---3---------------|
   B3 |---------6-----------6---5---3---|
   G3 |---------------------------------|
   D3 |---------------------------------|
   A2 |---------------------------------|
   E2 |---------------------------------|
length  q   q   q   q   q   q   q   q
finger  0   0   4   1   1   4   3   1
hand    3
```

## Keys
| Key | What it does |
|-|-|
| `a` to `g` | Enters a note after the cursor, in the nearest octave. A capital enters its sharp. |
| `+` `-` `]` `[` | Raises or lowers the note by a semitone, or by an octave. |
| `1` `2` `4` `8` `6` | Makes the note or rest a plain whole, half, quarter, eighth or sixteenth. |
| `.` `3` | Turns its dot, or its triplet, on or off. Each replaces the other. |
| `z` | Enters a rest after the cursor. |
| `m` | Steps through no time signature, 4/4, 3/4, 2/4, 3/8, 6/8, 9/8 and 12/8, and clears any pickup. |
| `p` | Starts bar 1 at the selection. What's before it is the pickup, and has to be under a bar. |
| ← → Home End PgUp PgDn | Moves the cursor. Go left of the first note to enter one before it. |
| ↑ ↓ | Moves the note to the next string that can play it, and locks it there. |
| Space or `l` | Locks the note where it is, or unlocks it. |
| `x`, Delete, Backspace | Deletes the note or rest. Ctrl-H is the same as Backspace. |
| `t` | Changes the tuning, from a list or string by string. |
| `o` | Avoids open strings in the whole piece, or allows them again. |
| `u` `r` | Undoes and redoes. |
| `s` | Saves the piece. |
| `w` | Exports plain text tablature to the current folder, here as ode.tab.txt. |
| `?` `q` | Shows the help, and quits. |

## Rhythm
The `length` row has `w`, `h`, `q`, `e` or `s`, and then `.` for a dot or `3` for a triplet. A rest
is named `z`. A note or rest that runs over any bar lines is marked `~`, and one line follows it.
The title shows the signature and the selection's bar.

To try it, start a new piece and type `mmm` for 2/4. Type `b8` for an eighth, `c4` for a quarter,
and `p` to start bar 1 on that C. Then type `d1z8ef4.` for the rest of the tune, and `w` to export
it. An export numbers each staff by its first bar, so below its heading the file has this:

```
Bar 0
note    B3    C4  D4    z   E4    F4
   E4 |-----|---------|-----0---|-1---|
   B3 |-0---|-1---3---|---------|-----|
   G3 |-----|---------|---------|-----|
   D3 |-----|---------|---------|-----|
   A2 |-----|---------|---------|-----|
   E2 |-----|---------|---------|-----|
length  e     q   w~    e   e     q.
finger  0     1   3         0     1
hand    1
```

## Open strings
Press `o`, and notes are played on frets instead of open strings, however much more movement that
takes. The title then says `fretted`, and an export has the line `Open strings: avoided`. The switch
is saved with the piece. A note is still played open if you lock it there, or if no fret sounds it,
as with E2 in standard tuning.

## Conflicts
A new tuning never moves a lock or changes a pitch. If a locked fret no longer sounds its note, or
no string reaches a note, the note is marked `!` until you settle it, and `n` goes to the next one.
Press `k` to keep it on its string at the new fret, ↑ or ↓ for another string, or Space to unlock
it. `K` keeps all that it can, and `L` unlocks them. You can also change the note, or tune back.

## Saving and quitting
A save or an export asks before it replaces contents that this run didn't read or write. If you
quit with unsaved changes, the editor asks whether to save them, and it stays open if that fails.

## Kept work
If Ctrl-C, `kill` or closing the terminal stops the editor, unsaved work goes to a new file in the
current folder, such as ode.unsaved-1.json, or is printed if that fails. That's so even if the
terminal has hung, or you interrupt it again. The editor names the file if the terminal still works,
and each time that you open the piece, it says `Unsaved work was kept in ode.unsaved-1.json.` Open
that file as you would any piece, and remove it when you're done with it.

There are two limits:
- Kept work goes only to the current folder, so it's lost if that can't be written to and the
  terminal is gone. Pieces of the same name share those files.
- A paste whose end never arrives takes every key, even Ctrl-C. Closing the terminal or `kill` then
  keeps the work.

## How movement is weighed
| Movement | Weight |
|-|-|
| Shifting the hand | 60, or 30 while an open string rings or across a rest, and 20 more for each fret |
| Taking the hand past fret 12, over the body | 200, on top of any shift |
| Stretching a finger by a fret | 30 |
| One finger playing two different spots in a row | 20 |
| Each string that's skipped between two notes | 10 |

A shift's weight, and nothing else, is scaled by the time from one note's start to the next's, rests
included:

| Time | Weight |
|-|-|
| Under an eighth | double |
| An eighth to under a quarter | times 1.5 |
| A quarter to under a half | as above |
| A half or more | half |

Across a rest, neither a finger playing two spots nor a skipped string weighs anything.

The 200 counts if the hand starts at 13 or higher, and for each shift from 12 or lower to 13 or
higher, even onto an open string or a conflict. Staying there is free, and a shift from there, up or
down, weighs what any shift does.

Comfort only decides between fingerings whose movement weighs the same. For that, an open string
counts 3 with the hand past fret 4, and a note counts 1 for the little finger and 1 with the hand
past fret 7. If that ties too, the fingering that starts nearer the nut is chosen.

## What's proved
These hold for every melody, rhythm, tuning and set of locks, with open strings avoided or not. The
proofs trust Stet's libraries to read and write files, and to say which key was pressed. They don't
show that the program always finishes what it starts, and the next section says where else they
stop.

**The fingering**
- Each note's string and fret sound its pitch, and a locked note is played where it's locked. A note
  is a conflict, with no string or fret, exactly when that can't be done. A rest has no string, fret
  or hand position, and is never a conflict.
- While you avoid open strings, a note is played open only if no fret sounds it or it's locked
  there, even by a lock that slid to fret 0. That switch rules out no fret, and nothing at all while
  it's off.
- No other fingering of the whole melody takes less movement, or as much with more comfort. That's
  among those that keep your locks, obey the switch and have the hand at frets 1 to 19. It's so
  after every edit, undo and change of tuning.
- Turning the switch on and then off gives back the very same fingering.
- The weights are those above, and no shift is free, even past an open string or a conflict. Each
  chosen fret is in the hand's reach, and gets the finger and the stretch mark that go with it.
- While the hand stays in one position, a note weighs nothing unless a finger stretches, hops or
  skips a string, and those weigh the same anywhere on the neck.
- More time, from a longer note or from a rest, never makes a shift weigh more, and never makes it
  free. The signature and the pickup never change the fingering.
- Each note or rest starts when those before it end. Given its start and its length, its bar, its
  `~` and the bar line after it are worked out correctly.
- The ranges of notes and frets that are chosen for drawing include the selected note.

**Editing**
- Moving a note locks it on the next string that can play it. Locking a note locks it at the spot
  that it had. Settling a conflict locks the note on its own string, or unlocks it, as you asked.
  None of these changes a pitch.
- Raising or lowering a note changes it by just that much, keeps a lock on its string, and never
  puts a playable note in conflict. A new note is the one asked for, in an octave that's playable.
- Changing a length changes no pitch or lock, and changing a pitch, a lock or the tuning changes no
  length, rest, signature or pickup. Entering or deleting leaves the signature and the pickup alone.
- A new signature has no pickup. Starting bar 1 makes the time before the selection the pickup.
  Neither changes a note or a rest.
- An edit to one note or rest leaves the tuning, the signature, the pickup and the others alone.
  Settling all conflicts settles each that it can, and changes no other note.
- Changing the tuning changes no pitch and no lock, and selects a conflict if there is one.
- Turning the switch for open strings on or off changes nothing else in the piece, and leaves the
  cursor where it is. Only `o`, undo and redo change that switch.
- An edit is refused only if there's no note for it, or the guitar can't play what it asks for, or
  there's nothing that it could settle, or a pickup would have no signature or fill a bar. A
  refused edit changes nothing.
- Each edit that changes the piece is one step to undo. Undo and redo give back exactly those
  versions, in order.
- Fingering, editing, undo and redo never panic, short of running out of memory.
- Only the keys for notes, rests, locks, undo and redo change a pitch or a lock, and no dialog does.

**Your work**
- The text that's saved for a piece always reads back as that same piece.
- A piece counts as saved only if its tuning, pitches, locks, rhythm and switch for open strings are
  all as they were opened or last written. After a save that doesn't write, it's unsaved, unless
  it's blank and has no changes.
- `q` quits only if the piece counts as saved, or when you answer no to saving. It doesn't check
  that the file is still there and unchanged.
- A save or an export never replaces contents that this run hasn't read or written, unless you
  answer yes. Any other file that the program writes is a new one.
- In the questions about saving before you quit, replacing the piece and replacing the export, only
  `y` means yes, only `n` means no, and only Esc goes back. Until one of them is pressed, the
  question stays open, and doesn't save, export, quit or change anything.
- Once an interruption has ended the editing, unsaved work goes to a new file, or is queued for
  printing if that fails. No such file is made if the piece counts as saved, or if you quit.
- Opening a piece changes no file.
- Nothing is exported while there's a conflict.

## What's only tested
Tests check the following, and no proof does.

**Keys and editing**
- Each key makes the right edit, with the right length or signature, and a new note gets the right
  octave and length.
- Each length and each signature's bar lasts as long as it should, and each listed tuning has the
  right notes.
- Of two equal fingerings, the one that starts nearer the nut is chosen.
- `y`, `n` and Esc do answer a question, and no key reaches the melody while one is open.
- An edit takes about 7 ms for each thousand notes. That was timed by hand, and the scripts only
  check that a piece of 20,000 can be edited.

**The screen and the export**
- The staves, the fretboard and the export show each note with its own fingering and bar marks.
  Tests read their text back into notes, lengths, frets, fingers, hand positions and bar lines, for
  random pieces, tunings and sizes of screen.
- The dialogs, the title and the status lines say what they should.
- An export stays within 80 columns, splits only the bars that it must, and says when open strings
  are avoided.
- Drawing doesn't panic.

**Files**
- The editor does save or quit when you ask it to, and `w` exports any piece that has no conflict.
- The editor opens with the piece that its file holds. A file that leaves out the rhythm opens as
  plain quarters, and one that leaves out the switch for open strings allows them.
- Opening, saving and exporting reach the disk, and don't panic. A power cut or a failing disk
  leaves the old piece or the new one.
- An earlier run's export counts as unread. If two copies save at once, the later one has to ask.

**Interruptions**
- Ctrl-C, a signal and the end of the input count as interruptions, and a signal is obeyed in time
  even with many keys waiting.
- It's your latest work that's kept, and the program lives long enough to keep it. That's so on a
  hung terminal, on a slow disk and through any run of interruptions.
- Work that can't be written to a file reaches the terminal.
- The shell gets its terminal back as it was, after Ctrl-Z too.
- When a piece opens, the right files count as kept work, and the notice names them.

## What's checked as it runs
A file is checked as it's opened, and refused if it has an unknown field, or a pitch, a string or a
fret that's out of range, a rest with a pitch or a lock, a switch that's neither on nor off, or an
impossible length, signature or pickup. A pickup is saved in 24ths of a quarter.

## Running the checks
These two commands prove the claims and run the tests:

    stet prove --thorough
    stet test --thorough --scripts

A module's own tests are beside it in src/. The tests that press keys and read the screen are in
src/view_tests/, and those that run the whole program on a simulated machine are in src/main_tests/.
The scripts in test/ run the built program on a real terminal. NOTES.md has the rules that must
always hold.
