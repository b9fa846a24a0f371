// The fretting hand: what it can reach, and how much each movement counts.
import ./guitar { Fret, Spot }
import ./rhythm { Value }

// The fret that the first finger lies over. The other three lie over the next three frets.
pub type Position = Int where 1 <= it <= last_position

pub const last_position = guitar.last_fret - 3

// 1 is the index finger and 4 is the little finger. An open string is written as 0.
pub type Finger = Int where 0 <= it <= 4

// The hand while one note sounds. It has a position even on an open string, or a leap could be
// hidden behind one. A note that's in conflict has no spot, and the hand just waits.
pub data Grip { position: Position, spot: Spot? }

// What comes between two notes. `ticks` is the time from the start of one to the start of the next.
pub data Gap { ticks: Int, has_rest: Bool = false }

// The first finger can stretch one fret back, and the fourth one fret forward.
pub fn reaches(position: Position, fret: Fret) -> Bool {
  claim result == (fret == 0 or fret - position is -1 | 0 | 1 | 2 | 3 | 4)

  fret == 0 or position - 1 <= fret <= position + 4
}

pub fn Grip.finger(self) -> Finger? {
  claim (result is none) == (@spot is none)
  claim if @spot is some(spot) and reaches(@position, spot.fret) {
    result is some(finger) and match finger {
      0 => spot.fret == 0
      1 => spot.fret > 0 and spot.fret - @position is -1 | 0
      2 => spot.fret - @position == 1
      3 => spot.fret - @position == 2
      4 => spot.fret - @position is 3 | 4
    }
  }

  spot = try @spot
  if spot.fret == 0 { 0 } else { (spot.fret - @position + 1).clamp(1, 4) }
}

pub fn Grip.is_stretch(self) -> Bool {
  claim result == (@spot is some(spot) and spot.fret > 0 and spot.fret - @position is not 0..=3)

  @spot is some(spot) and spot.fret > 0 and not @position <= spot.fret <= @position + 3
}

fn Grip.is_open(self) -> Bool { @spot?.fret == 0 }

fn Grip.is_over_body(self) -> Bool { @position > last_position_on_neck }

// The weights of the movements. README.md lists them for the user.
const to_shift = 60
const to_shift_free_hand = 30  // The hand is free in a rest, or while an open string rings.
const per_fret_shifted = 20
const to_stretch = 30
const to_hop = 20  // One finger plays two notes in a row, in different spots.
const per_string_skipped = 10
const to_go_over_body = 200  // Staying there is free.
const last_position_on_neck = 12

// How many halves of its usual weight a shift has.
fn Gap.shift_scale(self) -> Int {
  if @ticks < Value.eighth.ticks { return 4 }
  if @ticks < Value.quarter.ticks { return 3 }
  if @ticks < Value.half.ticks { 2 } else { 1 }
}

// These are for comfort, and only break ties.
const for_open_string_up_the_neck = 3
const for_little_finger = 1
const for_high_position = 1
const last_open_position = 4
const last_low_position = 7

pub const max_discomfort = for_open_string_up_the_neck + for_little_finger + for_high_position

// No note takes more than every movement at once: a shift along the whole neck at double weight,
// with all the strings skipped that can be.
const max_shift = 2 * (to_shift + (last_position - 1) * per_fret_shifted)
const max_skip = (guitar.string_count - 2) * per_string_skipped
const max_movement = max_shift + to_go_over_body + to_stretch + to_hop + max_skip

// The smallest movement outweighs all the discomfort that the longest piece could add up to.
pub const per_unit_of_movement = rhythm.max_notes * max_discomfort + 1

pub const max_effort = max_movement * per_unit_of_movement + max_discomfort
pub type Effort = Int where 0 <= it <= max_effort

// Returns what it takes to play a note with this grip, after the one before it.
pub fn effort(previous: Grip?, gap: Gap, grip: Grip) -> Effort {
  movement(previous, gap, grip) * per_unit_of_movement + discomfort(grip)
}

// The hand starts wherever the first note needs it, which is free unless that's over the body.
pub fn movement(previous: Grip?, gap: Gap, grip: Grip) -> Int {
  to_arrive = to_hold(grip) + to_leave_neck(previous, grip)
  before = previous else return to_arrive
  to_arrive + to_move_hand(before, gap, grip) + to_move_fingers(before, gap, grip)
}

pub fn discomfort(grip: Grip) -> Int {
  var total = 0
  if grip.is_open() and grip.position > last_open_position { total += for_open_string_up_the_neck }
  if grip.finger() == 4 { total += for_little_finger }
  if grip.position > last_low_position { total += for_high_position }
  total
}

fn to_hold(grip: Grip) -> Int {
  if grip.is_stretch() { to_stretch } else { 0 }
}

fn to_leave_neck(previous: Grip?, grip: Grip) -> Int {
  was_over_body = previous is some(before) and before.is_over_body()
  if grip.is_over_body() and not was_over_body { to_go_over_body } else { 0 }
}

fn to_move_hand(before: Grip, gap: Gap, after: Grip) -> Int {
  frets = (after.position - before.position).abs()
  if frets == 0 { return 0 }
  start = if gap.has_rest or before.is_open() { to_shift_free_hand } else { to_shift }
  (start + frets * per_fret_shifted) * gap.shift_scale() / 2
}

fn to_move_fingers(before: Grip, gap: Gap, after: Grip) -> Int {
  if gap.has_rest { return 0 }
  (some(from), some(to)) = (before.spot, after.spot) else return 0
  skipped = max((to.string - from.string).abs() - 1, 0)
  hops = from != to and to.fret > 0 and before.finger() == after.finger()
  skipped * per_string_skipped + if hops { to_hop } else { 0 }
}

pub proof fn weights_are_as_listed(before: Grip, gap: Gap, after: Grip) {
  claim movement(none, gap, after) == listed_movement(none, gap, after)
  claim movement(before, gap, after) == listed_movement(before, gap, after)
  claim discomfort(after) == listed_discomfort(after)
}

// These are README.md's weights. They don't use the constants above, on purpose.
pub spec fn listed_movement(previous: Grip?, gap: Gap, grip: Grip) -> Int {
  times(30, grip.is_stretch())
    + times(200, grip.position >= 13 and previous?.position is none | some(1..=12))
    + if previous is some(before) { listed_between(before, gap, grip) } else { 0 }
}

pub spec fn listed_discomfort(grip: Grip) -> Int {
  times(3, grip.spot?.fret == 0 and grip.position > 4)
    + times(1, grip.finger() == 4)
    + times(1, grip.position > 7)
}

spec fn listed_between(before: Grip, gap: Gap, after: Grip) -> Int {
  frets = (after.position - before.position).abs()
  usual =
    times(if before.spot?.fret == 0 or gap.has_rest { 30 } else { 60 }, frets > 0) + 20 * frets

  // A quarter is 24 ticks.
  shift = times(usual * 2, gap.ticks < 12)
    + times(usual * 3 / 2, 12 <= gap.ticks < 24)
    + times(usual, 24 <= gap.ticks < 48)
    + times(usual / 2, gap.ticks >= 48)
  if gap.has_rest { return shift }
  (some(from), some(to)) = (before.spot, after.spot) else return shift
  strings_apart = (to.string - from.string).abs()
  shift
    + times(20, from != to and before.finger() != 0 and before.finger() == after.finger())
    + times(10 * (strings_apart - 1), strings_apart > 1)
}

spec fn times(weight: Int, applies: Bool) -> Int {
  if applies { weight } else { 0 }
}

// The harm that mustn't happen, whatever the weights are: the search is offered a leap for free,
// even by way of an open string or a conflict.
pub proof fn no_leap_is_free(before: Grip, gap: Gap, after: Grip) {
  claim if before.position != after.position {
    effort(before, gap, after) > effort(after, gap, after)
  }
}

// Nor may a shift weigh less for being longer, if it starts from the same finger.
pub proof fn a_longer_shift_weighs_more(near: Grip, far: Grip, gap: Gap, after: Grip) {
  require (near.position - after.position).abs() < (far.position - after.position).abs()
  require near.finger() == far.finger()
  claim to_move_hand(near, gap, after) < to_move_hand(far, gap, after)
}

// With all the other weights counted, a longer leap can win in just two ways, and by just so much.
pub proof fn only_the_body_or_a_hop_favors_a_longer_leap(
  near: Grip,
  far: Grip,
  gap: Gap,
  after: Grip,
) {
  require (near.position - after.position).abs() < (far.position - after.position).abs()
  require near.spot?.string == far.spot?.string and near.finger() == far.finger()

  // One is the 200 for going past fret 12, if only the shorter leap does that.
  spec surcharge = times(200, near.position <= 12 and far.position >= 13 and after.position >= 13)

  // The other is a hop that only the shorter leap has. Given a half, its 20 outweighs a fret's 10.
  spec hop = times(
    10,
    gap.ticks >= 48
      and not gap.has_rest
      and far.spot == after.spot
      and near.spot != after.spot
      and near.finger() == after.finger(),
  )
  claim effort(near, gap, after)
    <= effort(far, gap, after) + (surcharge + hop) * per_unit_of_movement
}

// Rule 9 in NOTES.md. The time may come from a longer note, a longer rest or a new rest.
pub proof fn more_time_never_weighs_more(before: Grip, shorter: Gap, longer: Gap, after: Grip) {
  require shorter.ticks <= longer.ticks, longer.has_rest or not shorter.has_rest
  claim movement(before, longer, after) <= movement(before, shorter, after)
  claim if before.position != after.position {
    movement(before, longer, after) > movement(after, longer, after)
  }
}

// Nor may staying put count as movement, or a long enough stay would pay for a needless shift. With
// the hand still, a note weighs nothing unless a finger stretches, hops or skips a string.
pub proof fn staying_put_is_free(before: Grip, gap: Gap, after: Grip) {
  require before.position == after.position and not after.is_stretch()
  require if (before.spot, after.spot) is (some(from), some(to)) {
    (to.string - from.string).abs() <= 1
      and (from == to or to.fret == 0 or before.finger() != after.finger())
  }

  claim movement(before, gap, after) == 0
}

// And what the fingers do weighs the same wherever on the neck the hand stays.
pub proof fn staying_weighs_the_same_anywhere(here: (Grip, Grip), there: (Grip, Grip), gap: Gap) {
  require here.0.position == here.1.position and there.0.position == there.1.position
  require is_same_shape(here.0, there.0) and is_same_shape(here.1, there.1)
  claim movement(here.0, gap, here.1) == movement(there.0, gap, there.1)
}

// Both are silent, or they play the same string, either open or as far from the first finger.
spec fn is_same_shape(a: Grip, b: Grip) -> Bool {
  (some(of_a), some(of_b)) = (a.spot, b.spot) else return a.spot == b.spot
  if of_a.fret == 0 or of_b.fret == 0 { return of_a == of_b }
  of_a.string == of_b.string and of_a.fret - a.position == of_b.fret - b.position
}
