// The dialog that changes the tuning. The piece isn't touched until the user accepts it.
import extra/term_ui as ui
import extra/tui
import ./guitar { OpenPitch, StringNumber, Tuning, string_count }
import ./piece { Piece }
import ./pitch
import ./styles

// `string` is the one that the arrows tune.
pub data Tuner { tuning: Tuning, string: StringNumber = string_count }

pub type Outcome = accepted | canceled

table Preset | key: Char | title: Str        | strings: [OpenPitch; string_count] {
  standard   | '1'       | "Standard"        | [40, 45, 50, 55, 59, 64]
  drop_d     | '2'       | "Drop D"          | [38, 45, 50, 55, 59, 64]
  dadgad     | '3'       | "DADGAD"          | [38, 45, 50, 55, 57, 62]
  open_g     | '4'       | "Open G"          | [38, 43, 50, 55, 59, 62]
  open_d     | '5'       | "Open D"          | [38, 45, 50, 54, 57, 62]
  half_down  | '6'       | "Half step down"  | [39, 44, 49, 54, 58, 63]
  whole_down | '7'       | "Whole step down" | [38, 43, 48, 53, 57, 62]
}

// Returns a name such as "Drop D", or else the strings' pitches.
pub fn title(tuning: Tuning) -> Text {
  preset = Preset.all.first_where(each => each.strings == tuning.strings) else return tuning.names()
  preset.title
}

pub fn show(edit tuner: Tuner, music: Piece) -> Outcome? {
  var outcome: Outcome? = none
  ui.dialog("tuning", "Tuning", width: :fixed(56), () => {
    ui.on_event(event => {
      :key(key, :plain) = event else return false
      outcome = tuner.press(key)
      true
    })

    ui.row(
      gap: 1,
      () => for string in reverse 1..=string_count {
        name = pitch.name(tuner.tuning.open_pitch(string))
        ui.label(" {name.pad_end(3)} ", style: tui.Style {
          bold: true,
          reverse: string == tuner.string,
        })
      },
    )

    conflicts = Piece { ..music, tuning: tuner.tuning }.conflicts().size
    if conflicts == 0 {
      ui.label("Every note and lock fits this tuning.")
    } else {
      ui.label(
        "You'll have {conflicts.with_noun("conflict", "conflicts")} to settle.",
        style: styles.conflict,
      )
    }

    ui.separator()
    for preset in Preset.all {
      tuning = Tuning { strings: preset.strings }
      mark = if tuning == tuner.tuning { ">" } else { " " }
      ui.label("{mark} {preset.key}  {preset.title.pad_end(17)}{tuning.names()}")
    }

    ui.separator()
    ui.label("←→ string  ↑↓ semitone  Enter apply  Esc cancel", style: styles.faint)
  })

  outcome
}

fn Tuner.press(edit self, key: tui.Key) -> Outcome? {
  match key {
    :enter => return :accepted
    :escape => return :canceled
    :left => @string = min(@string + 1, string_count)
    :right => @string = max(@string - 1, 1)
    :up | :char('+' | '=') => @turn_peg(1)
    :down | :char('-') => @turn_peg(-1)
    :char(typed) => if Preset.all.first_where(each => each.key == typed) is some(preset) {
      @tuning = Tuning { strings: preset.strings }
    }
    else => {}
  }

  none
}

// The peg stops at the lowest and the highest pitch.
fn Tuner.turn_peg(edit self, semitones: Int) {
  edit open = @tuning.strings[string_count - @string]
  open = OpenPitch.of(open + semitones) else return
}
