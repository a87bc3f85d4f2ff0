import ./f_stops { stops }

fn times(time: Tenths, correction: Correction, adjustments: Adjustments = []) -> List<Tenths>? {
  Recipe { strip: 0, correction, adjustments }.times(time)
}

test "a straight print has one step, of the strip's time or its corrected time" {
  expect times(101, :as_tested) == [101]
  expect times(127, :plus(stops(1, 6))) == [143]
  expect times(101, :minus(stops(1))) == [51]
}

test "dodges come out of the plain step, and burns don't" {
  adjustments: Adjustments = [:burn(stops(1, 2)), :dodge(stops(1, 3))]
  recipe = Recipe { strip: 2, correction: :plus(stops(1, 6)), adjustments }
  expect recipe.times(127) == [113, 59, 30]
  expect recipe.kinds() == [:plain, :burn, :dodge]
  expect times(200, :as_tested, [:dodge(stops(1, 2)), :dodge(stops(1))]) == [41, 59, 100]
}

test "what's rounded is the light that a shaded part gets, and not the dodge" {
  expect times(101, :as_tested, [:dodge(stops(1))]) == [51, 50]
}

test "a print's time is from a tenth of a second to a day, once it's rounded" {
  expect times(1, :minus(stops(1))) == [1]
  expect times(1, :minus(stops(1001, 1000))) is none
  expect times(432_000, :plus(stops(1))) == [864_000]

  // Each of these steps would be within a day.
  expect times(432_001, :plus(stops(1)), [:dodge(stops(1))]) is none
}

test "no step may take no time" {
  expect times(80, :as_tested, [:burn(stops(1, 1000))]) is none
  expect times(80, :as_tested, [:dodge(stops(1, 1000))]) is none
  expect times(80, :as_tested, [:dodge(stops(20))]) is none
  expect times(80, :as_tested, List.filled(each(2, 3), Adjustment.dodge(stops(1)))) is none
  expect times(81, :as_tested, [:dodge(stops(1)), :dodge(stops(1))]) == [1, 40, 40]
}

test "a burn may take a day, however long the print's own time is" {
  expect times(864_000, :as_tested, [:burn(stops(1))]) == [864_000, 864_000]
  expect times(288_000, :as_tested, [:burn(stops(2))]) == [288_000, 864_000]
  expect times(288_001, :as_tested, [:burn(stops(2))]) is none
}

type Twelfths = Int where -24 <= it <= 24
type Changes = List<Twelfths> where it.size <= 12

// A whole number of stops is exact in a float, so its halves are too.
fn rounded(time: Int, twelfths: Int) -> Int {
  (F64(time) * F64(2).pow(F64(twelfths) / 12.0) + 0.5).floor().to_int() else panic("it's too long")
}

test "the steps agree with floating point" (time: Tenths, shift: Twelfths, changes: Changes) {
  nonzero = changes.filter(change => change != 0)
  total = rounded(time, shift)
  adjusted = nonzero.map(change => (rounded(total, change) - total).abs())
  plain = total - nonzero.sum(change => max(total - rounded(total, change), 0))
  expected = [plain] + adjusted

  correction: Correction = match shift.sign() {
    0 => :as_tested
    1 => :plus(stops(shift, 12))
    else => :minus(stops(-shift, 12))
  }

  found = times(time, correction, nonzero.map(change => {
    if change < 0 { Adjustment.dodge(stops(-change, 12)) } else { :burn(stops(change, 12)) }
  }))

  expect (found is not none) == (expected + [total]).all(tenths => 1 <= tenths <= 864_000)
  if found is some(steps) { expect steps.map(step => Int(step)) == expected }
}
