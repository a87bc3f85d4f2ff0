// Works out the time of each strip of a test.
import ./f_stops {
  Shift, Stops, Tenths, max_tenths, scale, scales_to, scales_to_at_least, scaling_grows,
}

const max_strips = 100

pub type StripCount = Int where 1 <= it <= max_strips
pub type StripNumber = Int where 0 <= it < max_strips

// What the printer sets.
pub data Plan { base: Tenths, increment: Stops, strips: StripCount }

// Returns how many stops longer than the base time that strip is.
fn Plan.shift_of(self, strip: StripNumber) -> Shift {
  Shift { numerator: strip * @increment.numerator, denominator: @increment.denominator }
}

// Returns none if the strip would take over a day.
fn Plan.time_of(self, strip: StripNumber) -> Tenths? {
  spec numerator = strip * @increment.numerator
  spec denominator = @increment.denominator
  claim if result is some(time) { scales_to(@base, numerator, denominator, time) }
  claim (result is none) == scales_to_at_least(@base, numerator, denominator, max_tenths + 1)

  proof power_grows_with_base(1, 2 * @base, denominator)
  scale(@base, @shift_of(strip), max_tenths)
}

// Returns every strip's time, or none if one would take over a day.
pub fn Plan.times(self) -> List<Tenths>? {
  spec numerator = @increment.numerator
  spec denominator = @increment.denominator
  claim if result is some(times) {
    times.size == @strips and every strip in 0..times.size {
      scales_to(@base, strip * numerator, denominator, times[strip])
    }
  }

  claim (result is none)
    == scales_to_at_least(@base, (@strips - 1) * numerator, denominator, max_tenths + 1)

  // No strip is shorter than the one before it.
  claim if result is some(times) {
    every strip in 1..times.size { times[strip - 1] <= times[strip] }
  }

  var times = List<Tenths>()
  for strip in 0..@strips {
    time = @time_of(strip) else {
      spec too_long = max_tenths + 1
      proof scaling_grows(@base, @shift_of(strip), too_long, @shift_of(@strips - 1), too_long)
      return none
    }

    times.push(time)
  }

  prove every strip in 1..times.size { times[strip - 1] <= times[strip] } by {
    scaling_grows(@base, @shift_of(strip - 1), times[strip - 1], @shift_of(strip), times[strip] + 1)
  }

  times
}
