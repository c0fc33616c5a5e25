// Times and lengths of time. They're seconds outside the program, and whole milliseconds inside it,
// so that a report at the very edge of the tolerance is judged exactly.

// About 30,000 years either side of zero. A float still tells milliseconds apart that far out.
pub const max_time = 1_000_000_000_000_000
pub const max_span = 24 * 60 * 60 * 1000

// A moment on the stations' common clock, whose zero may be anywhere.
pub type Time = Int where -max_time <= it <= max_time

// A length of time, of up to a day.
pub type Span = Int where 0 <= it <= max_span

pub type Seconds = Decimal(3)

fn rounded(seconds: F64) -> Int? { (seconds * 1000.0).round().to_int() }

pub fn time_from_seconds(seconds: F64) -> Time? { Time.of(try rounded(seconds)) }

pub fn span_from_seconds(seconds: F64) -> Span? {
  if seconds < 0.0 { none } else { Span.of(try rounded(seconds)) }
}

pub fn to_seconds(milliseconds: Int) -> Seconds { Seconds.units(milliseconds) }

test time_from_seconds {
  12.3456        => 12_346
  -0.25          => -250
  1799334561.007 => 1_799_334_561_007
  1.0e13         => none
  F64.infinity() => none
}

test span_from_seconds {
  0.0     => 0
  86400.0 => 86_400_000
  86400.1 => none
  -0.0001 => none
}
