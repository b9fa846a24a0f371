// Time signatures, and where the bar lines fall. They go by time alone.
import json { Json }
import ./rhythm { Length, Value }

// They're in the order that a key steps through them.
pub table Signature | title: Str | eighths: Int {
  four_four         | "4/4"      | 8
  three_four        | "3/4"      | 6
  two_four          | "2/4"      | 4
  three_eight       | "3/8"      | 3
  six_eight         | "6/8"      | 6
  nine_eight        | "9/8"      | 9
  twelve_eight      | "12/8"     | 12
}

pub Signature is Json {
  fn written_as(self) -> Text { @title }
}

pub fn Signature.bar_ticks(self) -> Int { @eighths * Value.eighth.ticks }

// None comes before the first signature, and after the last.
pub fn next_signature(current: Signature?) -> Signature? {
  Signature.all.get(if current is some(signature) { Int(signature) + 1 } else { 0 })
}

// A time in ticks that some lengths add up to. The shortest are 4, 6, 8 and 9.
pub type Pickup = Int where it >= 12 or it is 0 | 4 | 6 | 8 | 9 | 10

// The pickup is the time before bar 1, and is bar 0.
pub data Meter { signature: Signature, pickup: Pickup = 0 }
  where pickup < signature.bar_ticks(), "must have a pickup that's shorter than a bar"

// When a note or a rest starts, in ticks.
pub type Start = Int where 0 <= it <= rhythm.max_ticks * rhythm.max_notes

// Where a note or a rest falls. It's in the bar where it starts. If it reaches or runs over any bar
// lines, one follows it.
pub data Place { bar: Int, runs_over: Bool, has_line_after: Bool }

pub fn Meter.place(self, start: Start, length: Length) -> Place {
  // Bar n ends n bars after the pickup does.
  claim @end_of(result.bar - 1) <= start < @end_of(result.bar)
  claim result.runs_over == (start + length.ticks() > @end_of(result.bar))
  claim result.has_line_after == (start + length.ticks() >= @end_of(result.bar))

  end = start + length.ticks()
  bar = @bar_at(start)
  Place { bar, runs_over: @bar_at(end - 1) > bar, has_line_after: @bar_at(end) > bar }
}

fn Meter.bar_at(self, time: Size) -> Int { (time - @pickup).floor_div(@signature.bar_ticks()) + 1 }

spec fn Meter.end_of(self, bar: Int) -> Int { @pickup + bar * @signature.bar_ticks() }
