// Works out a print's steps from the time of the strip that the printer chose.
import ./f_stops { Stops, Tenths, max_tenths, scale, scales_to }
import ./strips { StripNumber }

const max_adjustments = 12

pub type Correction = as_tested | plus(Stops) | minus(Stops)
pub type Adjustment = dodge(Stops) | burn(Stops)
pub type Adjustments = List<Adjustment> where it.size <= max_adjustments

// What the printer sets.
pub data Recipe { strip: StripNumber, correction: Correction, adjustments: Adjustments }

pub type StepKind = plain | dodge | burn

// Returns the print's time, T, or none if it would be under a tenth of a second or over a day.
fn Correction.total(self, strip_time: Tenths) -> Tenths? {
  claim every total in 1..=864_000 {
    (result == total) == match self {
      :as_tested => total == strip_time
      :plus(stops) => scales_to(strip_time, stops.numerator, stops.denominator, total)
      :minus(stops) => scales_to(strip_time, -stops.numerator, stops.denominator, total)
    }
  }

  match self {
    :as_tested => strip_time
    :plus(stops) => Tenths.of(try scale(strip_time, stops.up(), max_tenths))
    :minus(stops) => Tenths.of(try scale(strip_time, stops.down(), max_tenths))
  }
}

// Returns how long it lasts, or none if that would be under a tenth of a second or over a day.
fn Adjustment.time(self, total: Tenths) -> Tenths? {
  claim every time in 1..=864_000 {
    (result == time) == match self {
      :dodge(stops) => scales_to(total, -stops.numerator, stops.denominator, total - time)
      :burn(stops) => scales_to(total, stops.numerator, stops.denominator, total + time)
    }
  }

  match self {
    :dodge(stops) => Tenths.of(total - try scale(total, stops.down(), total))
    // The limit of a day is on the burn by itself, and not on all the light that its part gets.
    :burn(stops) => Tenths.of((try scale(total, stops.up(), total + max_tenths)) - total)
  }
}

// Returns what each step is: the plain one, and then the adjustments in the order given.
pub fn Recipe.kinds(self) -> List<StepKind> {
  claim result.size == @adjustments.size + 1 and result[0] is :plain
  claim every at, adjustment in @adjustments {
    result[at + 1] == if adjustment is :dodge(_) { :dodge } else { :burn }
  }

  var kinds: List<StepKind> = [:plain]
  for adjustment in @adjustments {
    kinds.push(match adjustment {
      :dodge(_) => :dodge
      :burn(_) => :burn
    })
  }

  kinds
}

// How much of the print's time these adjustments take from the plain step.
spec fn time_dodged(adjustments: [Adjustment], total: Tenths) -> Int {
  adjustments.sum(adjustment => {
    if adjustment is :dodge(_) and adjustment.time(total) is some(time) { time } else { 0 }
  })
}

// Returns each step's time, in the order of `kinds`, or none if T or any step would be under a
// tenth of a second or over a day.
pub fn Recipe.times(self, strip_time: Tenths) -> List<Tenths>? {
  claim if result is some(times) {
    @correction.total(strip_time) is some(total)
      and times.size == @adjustments.size + 1
      and times[0] + time_dodged(@adjustments, total) == total
      and every at, adjustment in @adjustments { adjustment.time(total) == times[at + 1] }
  }

  claim (result is not none)
    == (@correction.total(strip_time) is some(total)
      and time_dodged(@adjustments, total) < total
      and every adjustment in @adjustments { adjustment.time(total) is not none })

  total = try @correction.total(strip_time)
  var plain: Int = total, adjusted = List<Tenths>()
  for adjustment in @adjustments {
    time = try adjustment.time(total)
    if adjustment is :dodge(_) { plain -= time }
    adjusted.push(time)
  }

  adjusted.insert(0, try Tenths.of(plain))
  adjusted
}

// The light that the first `steps` steps give to paper that's neither shaded nor burned.
pub spec fn untouched_light(kinds: [StepKind], times: [Tenths], steps: Int) -> Int {
  range_list(0, steps)
    .sum(step => if kinds.get(step) is some(:plain | :dodge) { times.get(step) else 0 } else { 0 })
}

// The steps that the timer shows as `plain` or `dodge` add up to exactly T.
pub proof fn untouched_paper_gets_the_whole_time(recipe: Recipe, strip_time: Tenths) {
  require recipe.times(strip_time) is not none
  claim recipe.times(strip_time) is some(times)
    and recipe.correction.total(strip_time) is some(total)
    and untouched_light(recipe.kinds(), times, times.size) == total

  if recipe.times(strip_time) is some(times)
      and recipe.correction.total(strip_time) is some(total) {
    prove every done in 0..=recipe.adjustments.size {
      untouched_light(recipe.kinds(), times, done + 1)
        == times[0] + time_dodged(recipe.adjustments[..done], total)
    }
  }
}
