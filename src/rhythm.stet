// How long notes last. Time is counted in ticks, of which every length has a whole number.

pub table Value | letter: Str | ticks: Int {
  whole         | "w"         | 96
  half          | "h"         | 48
  quarter       | "q"         | 24
  eighth        | "e"         | 12
  sixteenth     | "s"         | 6
}

// `sixths` is how much of its value a note lasts.
pub table Form | mark: Str | sixths: Int {
  plain        | ""        | 6
  dotted       | "."       | 9
  triplet      | "3"       | 4
}

pub data Length { value: Value, form: Form = :plain }

pub const quarter = Length { value: :quarter }

// A length is written as in "q", "h." or "e3", in tablature and in a saved piece alike.
pub Length is Shown, FromText {
  fn text(self) -> Text { "{@value.letter}{@form.mark}" }

  fn read(text: Str) -> Length? {
    value = try Value.all.first_where(value => text.starts_with(value.letter))
    form = try Form.all.first_where(form => text.trim_prefix(value.letter) == form.mark)
    Length { value, form }
  }
}

pub const max_notes = 1 << 48  // No List is longer, so no melody is.

pub const max_ticks = 144  // A dotted whole.
pub type Ticks = Int where 0 < it <= max_ticks

pub fn Length.ticks(self) -> Ticks {
  claim match @form {
    :plain => result == @value.ticks
    :dotted => 2 * result == 3 * @value.ticks
    :triplet => 3 * result == 2 * @value.ticks
  }

  @value.ticks * @form.sixths / 6
}

// What the guitarist can do to a length.
pub type Adjustment = make_plain(Value) | toggle(Form)

pub fn Length.adjusted(self, adjustment: Adjustment) -> Length {
  match adjustment {
    :make_plain(value) => Length { value }
    :toggle(form) => Length { value: @value, form: if @form == form { :plain } else { form } }
  }
}

pub fn Length.without_dot(self) -> Length {
  if @form is :dotted { Length { value: @value } } else { self }
}
