// The arithmetic of f-stops, which test strips and prints share. Each stop doubles a time. It's
// exact, since a float could round a time that's very near the middle of two tenths the wrong way.
import big

pub const max_tenths = 864_000  // a day
const max_denominator = 1000
const max_stops = 20  // A second strip would take over a day, even from the shortest base time.
const max_numerator = 100 * max_stops * max_denominator  // enough for a test's last strip

// A time in tenths of a second, which is what the timers count.
pub type Tenths = Int where 1 <= it <= max_tenths

// A number of stops that the printer sets, for a test's increment, or for a print's correction,
// dodge or burn. It's more than 0, and at most `max_stops`.
pub data Stops { numerator: Int, denominator: Int } where is_in_range(numerator, denominator)

fn is_in_range(numerator: Int, denominator: Int) -> Bool {
  1 <= denominator <= max_denominator and 1 <= numerator <= max_stops * denominator
}

pub fn Stops.of_fraction(numerator: Int, denominator: Int) -> Stops? {
  if is_in_range(numerator, denominator) { Stops { numerator, denominator } } else { none }
}

// A change of exposure, in stops. A negative one makes a time shorter.
pub data Shift { numerator: Int, denominator: Int }
  where 1 <= denominator <= max_denominator and -max_numerator <= numerator <= max_numerator

pub fn Stops.up(self) -> Shift { Shift { numerator: @numerator, denominator: @denominator } }

pub fn Stops.down(self) -> Shift { Shift { numerator: -@numerator, denominator: @denominator } }

// Whether time × 2^(numerator / denominator) >= tenths - 1/2, so that it rounds to `tenths` or
// more. To keep to integers, both sides are doubled and raised to the denominator, and a negative
// power of two is moved to the other side.
pub spec fn scales_to_at_least(time: Int, numerator: Int, denominator: Int, tenths: Int) -> Bool {
  tenths <= 0
    or (2 * tenths - 1).power(denominator) * Int(2).power(max(-numerator, 0))
      <= (2 * time).power(denominator) * Int(2).power(max(numerator, 0))
}

// Whether time × 2^(numerator / denominator) rounds to `tenths`, with halves going up.
pub spec fn scales_to(time: Int, numerator: Int, denominator: Int, tenths: Int) -> Bool {
  scales_to_at_least(time, numerator, denominator, tenths)
    and not scales_to_at_least(time, numerator, denominator, tenths + 1)
}

// If a shift reaches some number of tenths, then it and every larger shift reach any fewer.
pub proof fn scaling_grows(time: Tenths, shift: Shift, tenths: Int, larger: Shift, fewer: Int) {
  require shift.denominator == larger.denominator and shift.numerator <= larger.numerator
  claim if fewer <= tenths
      and scales_to_at_least(time, shift.numerator, shift.denominator, tenths) {
    scales_to_at_least(time, larger.numerator, larger.denominator, fewer)
  }

  if 1 <= fewer <= tenths {
    power_grows_with_base(2 * fewer - 1, 2 * tenths - 1, shift.denominator)
    power_grows_with_exponent(2, max(shift.numerator, 0), max(larger.numerator, 0))
    power_grows_with_exponent(2, max(-larger.numerator, 0), max(-shift.numerator, 0))
  }
}

// Returns time × 2^shift to the nearest tenth, which may be 0, or none if that's over `limit`.
pub fn scale(time: Tenths, shift: Shift, limit: Size) -> Size? {
  require limit <= 2 * max_tenths
  claim if result is some(scaled) {
    scaled <= limit and scales_to(time, shift.numerator, shift.denominator, scaled)
  }

  claim (result is none) == scales_to_at_least(time, shift.numerator, shift.denominator, limit + 1)

  // No other time is the rounded one.
  claim every tenths in 0..=limit {
    if scales_to(time, shift.numerator, shift.denominator, tenths) { result == tenths }
  } by {
    scaling_grows(time, shift, result else (limit + 1), shift, tenths + 1)
  }

  Shift { numerator, denominator } = shift
  doublings = max(numerator, 0)
  halvings = max(-numerator, 0)

  // Only whole numbers are compared with this, so dropping its fraction changes no answer.
  exact = power(2 * time, denominator).mul(power(2, doublings)).shr(halvings)
  proof powers_agree(2, halvings)
  if power(2 * limit + 1, denominator).compare(exact) <= 0 { return none }

  var reached = 0, too_long = limit + 1
  while too_long - reached > 1 {
    // The search closes in on the rounded time from both sides.
    invariant scales_to_at_least(time, numerator, denominator, reached)
    invariant not scales_to_at_least(time, numerator, denominator, too_long)

    middle = (reached + too_long) / 2
    if power(2 * middle - 1, denominator).compare(exact) <= 0 {
      reached = middle
    } else {
      too_long = middle
    }
  }

  reached
}

fn power(base: Size, exponent: Size) -> big.Nat {
  claim result.value() == base.power(exponent)

  proof powers_agree(base, exponent)
  big.Nat.from_u64(u64(base)).pow(exponent)
}

// big's claims and std's lemmas each have their own definition of a power.
proof fn powers_agree(base: Int, exponent: Int) {
  claim big.power(base, exponent) == base.power(exponent)

  if exponent > 0 { powers_agree(base, exponent - 1) }
}
