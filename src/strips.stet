// Works out each strip's time. The arithmetic is exact, since a float could round a time that's
// very near the middle of two tenths the wrong way.
import big

pub const max_tenths = 864_000  // a day
pub const max_strips = 100
const max_denominator = 1000
const max_stops = 20  // A second strip would take over a day, even from the shortest base time.
const max_numerator = max_strips * max_stops * max_denominator

// A time in tenths of a second, which is what the timers count.
pub type Tenths = Int where 1 <= it <= max_tenths
pub type StripCount = Int where 1 <= it <= max_strips
pub type StripNumber = Int where 0 <= it < max_strips

// A fraction of a stop.
pub data Increment { numerator: Int, denominator: Int } where is_increment(numerator, denominator)

fn is_increment(numerator: Int, denominator: Int) -> Bool {
  1 <= denominator <= max_denominator and 1 <= numerator <= max_stops * denominator
}

pub fn Increment.of_fraction(numerator: Int, denominator: Int) -> Increment? {
  if is_increment(numerator, denominator) { Increment { numerator, denominator } } else { none }
}

// What the printer sets.
pub data Plan { base: Tenths, increment: Increment, strips: StripCount }

// Whether base × 2^(strip × increment) >= tenths - 1/2, so that the strip's time rounds to `tenths`
// or more. To keep to integers, both sides are doubled and raised to the increment's denominator.
spec fn rounds_to_at_least(plan: Plan, strip: Int, tenths: Int) -> Bool {
  Increment { numerator, denominator } = plan.increment
  (2 * tenths - 1).power(denominator)
    <= (2 * plan.base).power(denominator) * Int(2).power(strip * numerator)
}

spec fn rounds_to(plan: Plan, strip: Int, tenths: Int) -> Bool {
  rounds_to_at_least(plan, strip, tenths) and not rounds_to_at_least(plan, strip, tenths + 1)
}

// If a strip gets at least some time, then it and every later strip get at least any shorter time.
proof fn times_grow(plan: Plan, strip: Int, tenths: Int, later_strip: Int, fewer_tenths: Int) {
  require 0 <= strip <= later_strip, 1 <= fewer_tenths <= tenths
  require rounds_to_at_least(plan, strip, tenths)
  claim rounds_to_at_least(plan, later_strip, fewer_tenths)

  Increment { numerator, denominator } = plan.increment
  power_grows_with_base(2 * fewer_tenths - 1, 2 * tenths - 1, denominator)
  power_grows_with_exponent(2, strip * numerator, later_strip * numerator)
}

// Returns none if the strip would take over a day.
fn Plan.time_of(self, strip: StripNumber) -> Tenths? {
  claim if result is some(time) { rounds_to(self, strip, time) }
  claim (result is none) == rounds_to_at_least(self, strip, max_tenths + 1)

  Increment { numerator, denominator } = @increment
  proof power_grows_with_base(1, 2 * @base, denominator)
  scale(@base, Shift { numerator: strip * numerator, denominator }, max_tenths)
}

// A change of exposure, in stops. A negative one makes a time shorter.
pub data Shift { numerator: Int, denominator: Int }
  where 1 <= denominator <= max_denominator and -max_numerator <= numerator <= max_numerator

pub fn Increment.up(self) -> Shift { Shift { numerator: @numerator, denominator: @denominator } }

pub fn Increment.down(self) -> Shift { Shift { numerator: -@numerator, denominator: @denominator } }

// Whether time × 2^(numerator / denominator) >= tenths - 1/2. It keeps to integers as
// `rounds_to_at_least` does, and moves a negative power of two to the other side.
pub spec fn scales_to_at_least(time: Int, numerator: Int, denominator: Int, tenths: Int) -> Bool {
  tenths <= 0
    or (2 * tenths - 1).power(denominator) * Int(2).power(max(-numerator, 0))
      <= (2 * time).power(denominator) * Int(2).power(max(numerator, 0))
}

// Whether time × 2^(numerator / denominator) rounds to `tenths`, with halves going up.
pub spec fn scales_to(time: Int, numerator: Int, denominator: Int, tenths: Int) -> Bool {
  scales_to_at_least(time, numerator, denominator, tenths)
    and not scales_to_at_least(time, numerator, denominator, tenths + 1)
}

// A scaled time that reaches some number of tenths reaches every smaller number too.
proof fn reaches_fewer(time: Int, shift: Shift, tenths: Int, fewer_tenths: Int) {
  claim if fewer_tenths <= tenths
      and scales_to_at_least(time, shift.numerator, shift.denominator, tenths) {
    scales_to_at_least(time, shift.numerator, shift.denominator, fewer_tenths)
  }

  if 1 <= fewer_tenths <= tenths {
    power_grows_with_base(2 * fewer_tenths - 1, 2 * tenths - 1, shift.denominator)
  }
}

// Returns time × 2^shift to the nearest tenth, which may be 0, or none if that's over `limit`.
pub fn scale(time: Tenths, shift: Shift, limit: Size) -> Size? {
  require limit <= 2 * max_tenths
  claim if result is some(scaled) {
    scaled <= limit and scales_to(time, shift.numerator, shift.denominator, scaled)
  }

  claim (result is none) == scales_to_at_least(time, shift.numerator, shift.denominator, limit + 1)

  // No other time is the rounded one.
  claim every tenths in 0..=limit {
    if scales_to(time, shift.numerator, shift.denominator, tenths) { result == tenths }
  } by {
    reaches_fewer(time, shift, result else (limit + 1), tenths + 1)
  }

  Shift { numerator, denominator } = shift
  doublings = max(numerator, 0)
  halvings = max(-numerator, 0)

  // Only whole numbers are compared with this, so dropping its fraction changes no answer.
  exact = power(2 * time, denominator).mul(power(2, doublings)).shr(halvings)
  proof powers_agree(2, halvings)
  if power(2 * limit + 1, denominator).compare(exact) <= 0 { return none }

  var reached = 0, too_long = limit + 1
  while too_long - reached > 1 {
    // The search closes in on the rounded time from both sides.
    invariant scales_to_at_least(time, numerator, denominator, reached)
    invariant not scales_to_at_least(time, numerator, denominator, too_long)

    middle = (reached + too_long) / 2
    if power(2 * middle - 1, denominator).compare(exact) <= 0 {
      reached = middle
    } else {
      too_long = middle
    }
  }

  reached
}

fn power(base: Size, exponent: Size) -> big.Nat {
  claim result.value() == base.power(exponent)

  proof powers_agree(base, exponent)
  big.Nat.from_u64(u64(base)).pow(exponent)
}

// big's claims and std's lemmas each have their own definition of a power.
proof fn powers_agree(base: Int, exponent: Int) {
  claim big.power(base, exponent) == base.power(exponent)

  if exponent > 0 { powers_agree(base, exponent - 1) }
}

// Returns every strip's time, or none if one would take over a day.
pub fn Plan.times(self) -> List<Tenths>? {
  claim if result is some(times) {
    times.size == @strips and every strip in 0..times.size { rounds_to(self, strip, times[strip]) }
  }

  claim (result is none) == rounds_to_at_least(self, @strips - 1, max_tenths + 1)

  // No strip is shorter than the one before it.
  claim if result is some(times) {
    every strip in 1..times.size { times[strip - 1] <= times[strip] }
  }

  var times = List<Tenths>()
  for strip in 0..@strips {
    time = @time_of(strip) else {
      proof times_grow(self, strip, max_tenths + 1, @strips - 1, max_tenths + 1)
      return none
    }

    times.push(time)
  }

  times
}
