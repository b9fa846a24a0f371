# Reviews

## 2027-01-07, of cae6e8d
One bug was found. No wrong pitch, fingering, lock or export was.

### Bug: a signal loses unsaved work if the terminal has stopped taking output
**Input.** Enter some notes and don't save. Let the terminal stop reading, as when its window hangs,
and press a few more keys: ten were enough at 80 by 24. Then `kill` the editor. This does all that:

```python
import os, pty, subprocess, termios, time
keys, tty = pty.openpty()
termios.tcsetwinsize(tty, (24, 80))
editor = subprocess.Popen(["tmp/main", "ode.json"], stdin=tty, stdout=tty, stderr=tty)
time.sleep(1); os.write(keys, b"eefggfed" * 5)  # Nothing reads what it draws.
time.sleep(1); editor.terminate(); editor.wait()
```

**The right answer.** The notes that it has taken are in ode.unsaved-1.json. NOTES.md says that
after a signal, unsaved changes are written to a new file, and its rule 6 says that no work is lost
without asking. The folder is writable, and a hung terminal is just when a user would kill it.

**What it did.** It ended by the signal after 12 s, with no file, no printed piece and no message.
SIGHUP does the same. If the terminal's output is suspended (`tcflow` with `TCOOFF`), no more keys
are needed, and SIGTERM, SIGHUP and SIGINT each lose the work, in 10 s. It's kept if output resumes
3 s after the signal, but not 7 s after. Closing the stalled terminal, with no `kill`, keeps it.

### For the owner to decide
Each of these was seen. NOTES.md or README.md allows it, but it could hurt.
1. **Unsaved work has only one place to go.** If the current folder can't be written to and the
   terminal is closed, the work is printed to nobody, even if the piece's own folder is writable.
   This was seen by removing the current folder, with the piece elsewhere.
2. **Quitting doesn't look at the file.** Save, remove the file or cut it short, and press `q`. It
   quits without asking, and the only good copy is gone. You've accepted this before.
3. **A lock can end up on an open string while they're avoided.** Type `of`, Space and `-`: the F4
   that was locked at fret 1 is now an open E4. Tuning string 1 up to F4 and pressing `K` opens it
   too. You never chose an open string, and the export still says `Open strings: avoided`, as it
   does over a low E2. The ticket says that notes stay on frets through edits and tunings.
4. **`n` is both "next conflict" and "don't save".** A stray `q` and then `n` drops all unsaved
   work, and leaves no file.
5. **Some input runs as commands.** Unmarked pasted text does: `see you, Fred` saves and edits.
   Alt-e at a question closes it and enters an E. If the bytes of ← arrive 120 ms apart, as on a bad
   connection, it lowers the note by an octave and enters a D#. Those edits can be undone.
6. **A pickup doesn't follow its notes.** Delete one of its notes, and every bar line moves, with no
   warning.

### What was tried
All of it was on the built program, through a pseudo-terminal or tmux.
- 1,000 random sessions of up to 130 steps, with every kind of edit, undo, redo, listed and odd
  tunings and the switch for open strings, against a separate model. Every saved piece matched. So
  did each fret, finger, hand position and bar line of the 932 exports, ties included. The other 68
  had conflicts, and were rightly refused.
- About 50 odd or broken files, including a repeated field and a switch that's neither on nor off.
- Links, missing folders, odd names, a file that's replaced, cut or removed while open, and two
  copies that save at once.
- Ctrl-C, signals and a closed terminal, also during a dialog or with many keys waiting.
- 80 screen sizes from 0 by 0 up, and resizing during a question. Nothing panicked. A notice of
  three lines, from a very long path, hides the `hand` row at 80 by 24.
- 100,000 notes, 100,000 rests, 50,000 conflicts, and 20,000 notes with all six strings tuned alike.
  Each opened, took a few edits, saved and exported in under 10 s.

## 2027-01-07, a second review, of c4298e9
One more bug was found. The code hasn't changed since the review above, so its bug still stands.

### Bug: a second Ctrl-C can end the editor while it's keeping the unsaved work
**Input.** Enter some notes, don't save, and press Ctrl-C twice or hold it down. A later press has
to come just after the screen closes. That moment lasted about 2 ms here, and is longer on a slow
disk. This hit it in 10 runs of 10:

```python
import os, pty, termios, time
pid, keys = pty.fork()
if pid == 0: os.execv("tmp/main", ["main", "ode.json"])
termios.tcsetwinsize(keys, (24, 80))
time.sleep(1); os.write(keys, b"eefggfed"); time.sleep(1); os.read(keys, 65536)
for _ in range(50): os.write(keys, b"\x03"); time.sleep(0.0005)
os.waitpid(pid, 0)
```

**The right answer.** The eight notes are in ode.unsaved-1.json, and it says so. NOTES.md says that
after Ctrl-C, unsaved changes are written to a new file, or printed if that fails. Its rule 6 says
that no work is lost without asking.

**What it did.** It ended by SIGINT, with no ode.unsaved-1.json, no printed piece and no message.
The notes were left only in a hidden file, `.ode.unsaved-1.json.….saving~`, which nothing mentions.
The next run that had work to keep for that piece removed that file, and the notes were then gone.

At a person's speed it's rare on a fast disk. These runs were under bash:

| Input | Runs that lost the work |
|-|-|
| Ctrl-C held, at 30 a second, with the editor idle | 0 of 20 |
| The same, while it's still busy with keys in a piece of 2,000 notes | 2 of 40 |
| Two presses 150 ms apart, while `dd` writes to the disk | 0 of 15 |
| Two presses 150 ms apart, with each `fsync` slowed by 300 ms through strace | 3 of 3 |
| One press, with `fsync` slowed in the same way | 0 of 3 |

Closing the terminal 1 to 3 ms after a single Ctrl-C can lose the work too. In one such run there
wasn't even a hidden file.

### For the owner to decide
Each of these was seen. None breaks a rule, but each could hurt.
1. **Kept work is easy to miss.** Close the terminal with unsaved notes, and the line that names
   ode.unsaved-1.json is printed to nobody. Opening ode.json again doesn't mention that file.
2. **A paste that never ends takes every key.** If a paste's end mark doesn't arrive, Esc, `s`, `q`,
   Ctrl-C and Ctrl-Z still do nothing 30 s later. `kill`, or closing the terminal, keeps the work.
3. **Backspace does nothing on a terminal that sends it as Ctrl-H**, even if that's the terminal's
   erase character. `x` and Delete are still there.
4. **A yes covers later changes too.** If the file changes again while "Replace it?" is open, `y`
   replaces that newer version without asking again.
5. **A save parts a piece from its hard links.** The other name keeps the old piece, with no
   warning.

### What was tried
All of it was on the built program, through a pseudo-terminal or tmux.
- The screen itself, where the first review compared files. 800 screens from 100 random sessions,
  with resizes from 80 by 24 to 200 by 60, matched a separate model: names, frets, locks, conflicts,
  lengths, fingers, bar lines, the title's counts, the status line and the finger on the neck.
- The fretted fingerings of the ticket's six cases. Each is as the ticket gives it.
- Job control under bash and dash: Ctrl-Z, and then `fg`, `bg`, `kill`, `exit` or a closed terminal.
  Also SIGQUIT, an ignored SIGHUP, SIGHUP with SIGTERM, and eight copies that hang up at once. Each
  kept the work. SIGUSR1 ends it without doing so.
- Real permission errors, which the first review left out, by running it without root's power to
  override them: a read-only piece, export and folder, and an unreadable piece. Also a limit on file
  size, pipes and links in the way of a save, an export or kept work, and names of 255 bytes. Each
  failure was reported, and no file was damaged.
- About 60 key sequences of other terminals, terminal replies, broken UTF-8 and pastes, some slow or
  during a dialog. The help and the tuning dialog on short screens. Piped input and output.
- Long sessions: typing 2,000 notes took 19 s, and 30,000 edits took 56 s and 12 MB. Undoing 10,000
  edits gave the right number of notes.
