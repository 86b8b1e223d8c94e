// Distances, speeds and hours. The arithmetic is exact, so rounding never lets a late ship pass.

// Nautical miles. The upper bounds here are far beyond any real voyage or ship.
pub type Miles = Int where 0 <= it <= 99_999
pub type Knots = Decimal(1)
pub type Speed = Knots where 1 <= it <= 99.9
pub type Hours = Duration where it >= 0s

// A mile takes ten hours at a tenth of a knot.
const micros_per_mile_at_a_tenth = 36_000_000_000
const minutes_per_mile_at_a_tenth = 600

// Returns the shortest time in which a ship covers the distance without exceeding the speed.
pub fn sailing_time(miles: Miles, speed: Speed) -> Duration {
  claim covers(result.micros(), speed, miles) and not covers(result.micros() - 1, speed, miles)

  (miles * micros_per_mile_at_a_tenth).ceil_div(speed.units) * 1us
}

// Returns the time that a late ship is given for a passage: whole minutes, and one at least.
pub fn passage_time(miles: Size, speed: Speed) -> Duration {
  claim result.micros() == min(passage_micros(miles, speed), 1 << 60)  // A Duration ends there.

  max((miles * minutes_per_mile_at_a_tenth).ceil_div(speed.units), 1) * 1m
}

// The fewest whole minutes, and one at least, in which a ship covers the distance.
pub spec fn passage_micros(miles: Size, speed: Speed) -> Int {
  opaque

  claim result > 0 and result % 60_000_000 == 0 and covers(result, speed, miles)
  claim result == 60_000_000 or not covers(result - 60_000_000, speed, miles)

  max((miles * 10 * 60).ceil_div(speed.units), 1) * 60_000_000
}

pub fn can_sail(miles: Size, speed: Speed, time: Duration) -> Bool {
  claim result == covers(time.micros(), speed, miles)

  i128(speed.units) * time.micros() >= i128(miles) * micros_per_mile_at_a_tenth
}

// Knots times hours is at least the distance. A speed's units are tenths of a knot.
pub spec fn covers(micros: Int, speed: Speed, miles: Int) -> Bool {
  speed.units * micros >= miles * 10 * 3600 * 1_000_000
}

// Returns the average speed that covers the distance in this time, rounded up.
pub fn needed_speed(miles: Size, time: Duration) -> Knots {
  require time > 0s

  tenths = miles.mul_div(micros_per_mile_at_a_tenth, time.micros(), :up)
  Knots.units(tenths else panic("no plan is long enough to hold such a distance"))
}

// Shows hours and minutes, as in 312:30. Decimal hours couldn't show 20 minutes exactly.
pub fn hours_text(time: Duration) -> Text {
  require time >= 0s

  minutes = time / 1m
  "{minutes / 60}:{(minutes % 60).zero_pad(2)}"
}

expect sailing_time(480, 16) == 30h
expect sailing_time(37, 18.5) == 2h
expect sailing_time(0, 20) == 0s
expect passage_time(480, 16) == 30h
expect passage_time(370, 22) == 16h + 50m
expect passage_time(0, 20) == 1m
expect can_sail(480, 16, 30h) and not can_sail(480, 16, 30h - 1m)
expect needed_speed(480, 30h) == 16
expect needed_speed(481, 30h) == 16.1
expect hours_text(312h + 5m) == "312:05"
