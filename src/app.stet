// The melody that's being entered.
import ./guitar
import ./pitch { Pitch, PitchClass }

const middle_c = 60

pub type App { pub readonly melody: List<Pitch> = [] }

pub fn App.new() -> App { App {} }

pub fn App.enter(edit self, class: PitchClass) {
  @melody.push(guitar.standard.nearest(class, @melody.last() else middle_c))
}
