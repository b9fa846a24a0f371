# Reviews

## 2027-01-07, of cae6e8d
One bug was found. No wrong pitch, fingering, lock or export was.

### Bug: a signal loses unsaved work if the terminal has stopped taking output
**Input.** Enter some notes and don't save. Let the terminal stop reading, as when its window hangs,
and press a few more keys: ten were enough at 80 by 24. Then `kill` the editor. This does all that:

```python
import os, pty, subprocess, termios, time
keys, tty = pty.openpty()
termios.tcsetwinsize(tty, (24, 80))
editor = subprocess.Popen(["tmp/main", "ode.json"], stdin=tty, stdout=tty, stderr=tty)
time.sleep(1); os.write(keys, b"eefggfed" * 5)  # Nothing reads what it draws.
time.sleep(1); editor.terminate(); editor.wait()
```

**The right answer.** The notes that it has taken are in ode.unsaved-1.json. NOTES.md says that
after a signal, unsaved changes are written to a new file, and its rule 6 says that no work is lost
without asking. The folder is writable, and a hung terminal is just when a user would kill it.

**What it did.** It ended by the signal after 12 s, with no file, no printed piece and no message.
SIGHUP does the same. If the terminal's output is suspended (`tcflow` with `TCOOFF`), no more keys
are needed, and SIGTERM, SIGHUP and SIGINT each lose the work, in 10 s. It's kept if output resumes
3 s after the signal, but not 7 s after. Closing the stalled terminal, with no `kill`, keeps it.

### For the owner to decide
Each of these was seen. NOTES.md or README.md allows it, but it could hurt.
1. **Unsaved work has only one place to go.** If the current folder can't be written to and the
   terminal is closed, the work is printed to nobody, even if the piece's own folder is writable.
   This was seen by removing the current folder, with the piece elsewhere.
2. **Quitting doesn't look at the file.** Save, remove the file or cut it short, and press `q`. It
   quits without asking, and the only good copy is gone. You've accepted this before.
3. **A lock can end up on an open string while they're avoided.** Type `of`, Space and `-`: the F4
   that was locked at fret 1 is now an open E4. Tuning string 1 up to F4 and pressing `K` opens it
   too. You never chose an open string, and the export still says `Open strings: avoided`, as it
   does over a low E2. The ticket says that notes stay on frets through edits and tunings.
4. **`n` is both "next conflict" and "don't save".** A stray `q` and then `n` drops all unsaved
   work, and leaves no file.
5. **Some input runs as commands.** Unmarked pasted text does: `see you, Fred` saves and edits.
   Alt-e at a question closes it and enters an E. If the bytes of ← arrive 120 ms apart, as on a bad
   connection, it lowers the note by an octave and enters a D#. Those edits can be undone.
6. **A pickup doesn't follow its notes.** Delete one of its notes, and every bar line moves, with no
   warning.

### What was tried
All of it was on the built program, through a pseudo-terminal or tmux.
- 1,000 random sessions of up to 130 steps, with every kind of edit, undo, redo, listed and odd
  tunings and the switch for open strings, against a separate model. Every saved piece matched. So
  did each fret, finger, hand position and bar line of the 932 exports, ties included. The other 68
  had conflicts, and were rightly refused.
- About 50 odd or broken files, including a repeated field and a switch that's neither on nor off.
- Links, missing folders, odd names, a file that's replaced, cut or removed while open, and two
  copies that save at once.
- Ctrl-C, signals and a closed terminal, also during a dialog or with many keys waiting.
- 80 screen sizes from 0 by 0 up, and resizing during a question. Nothing panicked. A notice of
  three lines, from a very long path, hides the `hand` row at 80 by 24.
- 100,000 notes, 100,000 rests, 50,000 conflicts, and 20,000 notes with all six strings tuned alike.
  Each opened, took a few edits, saved and exported in under 10 s.
