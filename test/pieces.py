"""The pieces that the scripts beside this write and read."""
import json

EIGHT_NOTES = [64, 64, 65, 67, 67, 65, 64, 62]

# All that's in the folder once EIGHT_NOTES have been kept for ode.json, and the line that says so.
KEPT = {"ode.unsaved-1.json": EIGHT_NOTES}
KEPT_MESSAGE = "fingering: your unsaved changes are in ./ode.unsaved-1.json"

LONG_PIECE_SIZE = 20_000


def write_long(name, note_at):
    """Writes a piece whose notes `note_at` makes from their places, and returns those notes."""
    notes = [note_at(at) for at in range(LONG_PIECE_SIZE)]
    with open(name, "w") as file:
        json.dump({"notes": notes}, file)
    return notes


def read(name):
    with open(name) as file:
        return json.load(file)


def pitches_of(notes):
    return [note["pitch"] for note in notes]


def read_export(name):
    """Returns the lines of exported tablature."""
    with open(name) as file:
        return file.read().splitlines()


def marks_in(lines, label):
    """Returns all that an export has in the rows with this label."""
    return [mark for line in lines if line.startswith(label) for mark in line.split()[1:]]
