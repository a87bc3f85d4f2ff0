// Works out a print's steps from the time of the strip that the printer chose.
import ./strips { Increment, StripNumber, Tenths, max_tenths, scale, scales_to }

const max_adjustments = 12

pub type Correction = as_tested | plus(Increment) | minus(Increment)
pub type Adjustment = dodge(Increment) | burn(Increment)
pub type Adjustments = List<Adjustment> where it.size <= max_adjustments

// What the printer sets.
pub data Recipe { strip: StripNumber, correction: Correction, adjustments: Adjustments }

pub type StepKind = plain | dodge | burn

// Returns the print's time, T, or none if it would be under a tenth of a second or over a day.
fn Correction.total(self, strip_time: Tenths) -> Tenths? {
  claim every total in 1..=864_000 {
    (result == total) == match self {
      :as_tested => total == strip_time
      :plus(stops) => scales_to(strip_time, stops.numerator, stops.denominator, total)
      :minus(stops) => scales_to(strip_time, -stops.numerator, stops.denominator, total)
    }
  }

  match self {
    :as_tested => strip_time
    :plus(stops) => Tenths.of(try scale(strip_time, stops.up(), max_tenths))
    :minus(stops) => Tenths.of(try scale(strip_time, stops.down(), max_tenths))
  }
}

// Returns how long it lasts, or none if that would be under a tenth of a second or over a day.
fn Adjustment.time(self, total: Tenths) -> Tenths? {
  claim every time in 1..=864_000 {
    (result == time) == match self {
      :dodge(stops) => scales_to(total, -stops.numerator, stops.denominator, total - time)
      :burn(stops) => scales_to(total, stops.numerator, stops.denominator, total + time)
    }
  }

  match self {
    :dodge(stops) => Tenths.of(total - try scale(total, stops.down(), total))
    // The limit of a day is on the burn by itself, and not on all the light that its part gets.
    :burn(stops) => Tenths.of((try scale(total, stops.up(), total + max_tenths)) - total)
  }
}

// Returns what each step is: the plain one, and then the adjustments in the order given.
pub fn Recipe.kinds(self) -> List<StepKind> {
  claim result.size == @adjustments.size + 1 and result[0] is :plain
  claim every at, adjustment in @adjustments {
    result[at + 1] == if adjustment is :dodge(_) { :dodge } else { :burn }
  }

  var kinds: List<StepKind> = [:plain]
  for adjustment in @adjustments {
    kinds.push(match adjustment {
      :dodge(_) => :dodge
      :burn(_) => :burn
    })
  }

  kinds
}

// Returns each step's time, in the order of `kinds`, or none if T or any step would be under a
// tenth of a second or over a day.
pub fn Recipe.times(self, strip_time: Tenths) -> List<Tenths>? {
  total = try @correction.total(strip_time)
  var plain: Int = total, adjusted = List<Tenths>()
  for adjustment in @adjustments {
    time = try adjustment.time(total)
    if adjustment is :dodge(_) { plain -= time }
    adjusted.push(time)
  }

  adjusted.insert(0, try Tenths.of(plain))
  adjusted
}
