// Opening a piece, whether it was saved just now or by an older version.
import server/scenarios { read_file, run_command, write_file }
import ../typing { down, elise_without_pickup, end, left }
import ./machine { on_machine, piece_json, press, quit, screen, start }

test "a saved piece opens again with its tuning, its locks and its conflicts" with scenarios {
  on_machine(() => {
    first = start("song.json")
    press(first, "g[ cd{down}t2\r", "song.json (unsaved)")
    press(first, "s", "Saved song.json.")
    quit(first, "q")

    second = start("song.json")
    press(second, "", "D2 |-!*--")
    expect screen(second).contains("Drop D") and screen(second).contains("1 CONFLICT")
    expect screen(second).contains("string 5, fret 5") and screen(second).contains("locked")
    expect not screen(second).contains("unsaved")
  })
}

test "a pickup is unsaved work, and opens again with its signature, lengths and rests"
    with scenarios {
  on_machine(() => {
    first = start("elise.json")
    press(first, "{elise_without_pickup}s", "Saved")
    press(first, "{left.repeat(20)}p", "(unsaved)")
    press(first, "s{end}", "3/8 bar 4, 20 notes")

    second = start("elise.json")
    press(second, "", "3/8 bar 4, 20 notes")
    expect screen(second) == screen(first)
  })
}

test "a saved scale that lies under the hand at fret 15 opens with no shifts" with scenarios {
  way_down: List<Int> = [82, 79, 77, 74, 72, 70, 67, 65, 62, 60, 58]
  on_machine(() => {
    write_file("scale.json", piece_json(way_down + [55] + way_down.reversed()))
    program = start("scale.json")
    press(program, "", "23 notes, 0 shifts, 0 stretches")
    expect screen(program).contains("hand at 15")
  })
}

test "a piece from before rhythm opens as quarters, with no bars and nothing to save"
    with scenarios {
  scale: List<Int> = [41, 43, 46, 48, 51, 53, 55, 58, 60, 63, 65, 67, 70, 72]
  on_machine(() => {
    write_file("scale.json", piece_json(scale, has_tuning: true))
    program = start("scale.json")
    press(program, "", "14 notes, 1 shift")
    expect screen(program).contains("length  q{"   q".repeat(13)}\n")
    expect screen(program).count("|") == 2 * 6  // These are the staff's edges.
    expect not screen(program).contains("unsaved")
    quit(program, "q")
  })
}

test "an older piece allows open strings, and avoiding them is saved even if no note moves"
    with scenarios {
  frets: List<Text> = ["A2 |---------1---3---", "E2 |-1---3-----------"]
  on_machine(() => {
    write_file("riff.json", piece_json([41, 43, 46, 48], has_tuning: true, has_lengths: true))
    first = start("riff.json")
    press(first, "", "Standard  4 notes")
    expect frets.all(line => screen(first).contains(line)) and not screen(first).contains("unsaved")
    press(first, "o", "(unsaved)")
    expect frets.all(line => screen(first).contains(line))
    press(first, "q", "Save your changes first?")
    quit(first, "y")

    second = start("riff.json")
    press(second, "", "Standard  fretted, 4 notes")
    expect not screen(second).contains("unsaved")
    quit(second, "wq")
    expect (read_file("riff.tab.txt") else "").lines().get(1) == "Open strings: avoided"
  })
}

test "a piece that can't be read isn't taken for a new one" with scenarios {
  on_machine(() => {
    write_file("songs/ode.json", "\{}")
    outcome = run_command("songs")
    expect outcome.exit_code == 1 and outcome.stderr.contains("can't open")
  })
}

test "a file that isn't a piece is left alone" with scenarios {
  on_machine(() => {
    write_file("list.txt", "eggs")
    outcome = run_command("list.txt")
    expect outcome.exit_code == 1 and outcome.stderr.contains("can't open")
    expect read_file("list.txt") == "eggs"
  })
}
