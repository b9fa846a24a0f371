// What the tests type: the bytes that a terminal sends for each key, and the keys for a few pieces.

pub const up = "\x1b[A"
pub const down = "\x1b[B"
pub const right = "\x1b[C"
pub const left = "\x1b[D"
pub const shift_left = "\x1b[1;2D"
pub const ctrl_up = "\x1b[1;5A"
pub const home = "\x1b[H"
pub const end = "\x1b[F"
pub const page_up = "\x1b[5~"
pub const page_down = "\x1b[6~"
pub const escape = "\x1b"
pub const backspace = "\x7f"
pub const delete = "\x1b[3~"
pub const f1 = "\x1bOP"
pub const ctrl_a = "\x01"
pub const ctrl_c = "\x03"
pub const ctrl_h = "\x08"
pub const ctrl_l = "\x0c"

// Returns the text as a terminal sends it if it marks pastes.
pub fn pasted(text: Str) -> Text { "\x1b[200~{text}\x1b[201~" }

// Für Elise in 3/8. Its first two notes are the pickup, once p is pressed on the third.
const elise_to_third_note = "mmmme]6De"
const rest_of_elise = "Debdca8z6c[eab8z6e[Gbc8z6e[e]D"
pub const elise = "{elise_to_third_note}p{rest_of_elise}"
pub const elise_without_pickup = "{elise_to_third_note}{rest_of_elise}"

// G2 is locked at the third fret of the low string, and followed by an A2.
pub const locked_low_g = "g[ a"
