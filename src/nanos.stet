// Times, which are written in milliseconds and kept as whole nanoseconds, so that sums are exact.

// A time that was worked out. It may be negative, and a sum of them may not fit in an Int.
pub type Nanos = i128

// An operator's time over all of its loops.
pub type Total = i128 where it >= 0

// A time that was measured.
pub type Elapsed = Int where it >= 0

type Milliseconds = Decimal(6)

const per_millisecond = 1_000_000
pub const per_microsecond = 1_000

// Reads a number of milliseconds. Returns none if it would have to be rounded.
pub fn read(text: Str) -> Elapsed? {
  milliseconds = try Milliseconds.read(text)
  Elapsed.of(milliseconds.units)
}

expect read("12.5") == 12_500_000 and read("0") == 0 and read("0.000001") == 1
expect read(each("", "-1", "1ms", "1,5", "nan", "0.0000001", "1e30")) is none

// How many decimal places of a millisecond to show.
pub type Precision = microseconds | nanoseconds

pub spec fn is_exact(time: Int, precision: Precision) -> Bool {
  precision == :nanoseconds or time % 1_000 == 0
}

// A time in milliseconds, with three decimal places or six.
pub spec fn written(time: Int, precision: Precision) -> [u8] {
  size = max(time, -time)
  sign: [u8] = if time < 0 { "-" } else { "" }
  fraction = match precision {
    :microseconds => zero_padded(size % 1_000_000 / 1_000, 3)
    :nanoseconds => zero_padded(size % 1_000_000, 6)
  }

  sign + decimal_with_commas(size / 1_000_000) + "." + fraction
}

// Returns the shorter precision if that shows all of the times exactly.
pub fn precision_for(times: [Nanos]) -> Precision {
  claim every time in times { is_exact(time, result) }
  claim result == :microseconds or any time in times { time % 1_000 != 0 }

  if times.all(time => time % per_microsecond == 0) { :microseconds } else { :nanoseconds }
}

expect precision_for([0, -2_000]) == :microseconds and precision_for([0, -2_001]) == :nanoseconds

pub fn show(time: Nanos, precision: Precision) -> Text {
  claim result == written(time, precision)

  sign = if time < 0 { "-" } else { "" }
  whole = (time.abs() / per_millisecond).text().with_commas()
  rest = Int(time.abs() % per_millisecond)
  fraction = match precision {
    :microseconds => (rest / per_microsecond).zero_pad(3)
    :nanoseconds => rest.zero_pad(6)
  }

  "{sign}{whole}.{fraction}"
}

expect show(1_234_050_000, :microseconds) == "1,234.050"
expect show(-50, :nanoseconds) == "-0.000050"

test "a time that's shown reads back the same" (time: Elapsed) {
  expect read(show(time, precision_for([time])).replace(",", "")) == time
}
