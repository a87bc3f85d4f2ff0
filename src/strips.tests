fn times(base: Tenths, numerator: Int, denominator: Int, strips: StripCount) -> List<Tenths>? {
  Plan { base, increment: Stops { numerator, denominator }, strips }.times()
}

test "the times match a printer's f-stop table" {
  expect times(80, 1, 3, 7) == [80, 101, 127, 160, 202, 254, 320]
  expect times(100, 1, 4, 5) == [100, 119, 141, 168, 200]
  expect times(50, 1, 1, 4) == [50, 100, 200, 400]
  expect times(20, 3, 2, 3) == [20, 57, 160]
}

test "strips that round to the same tenth get the same time" {
  expect times(1, 1, 6, 9) == [1, 1, 1, 1, 2, 2, 2, 2, 3]
}

test "a strip may take a day, and no more" {
  expect times(432_000, 1, 1, 2) == [432_000, 864_000]
  expect times(432_001, 1, 1, 2) is none
  expect times(1, 20, 1, 1) == [1]
  expect times(1, 20, 1, 100) is none
}

type Twelfths = Int where 1 <= it <= 24
type ShortTime = Int where 1 <= it <= 1200

test "the times agree with floating point" (base: ShortTime, step: Twelfths, strips: StripCount) {
  exact = List.filled_by(strips, n => F64(base) * F64(2).pow(F64(n * step) / 12.0))
  found = times(base, step, 12, strips)
  expect (found is none) == exact.any(time => time >= 864_000.5)
  for strip, time in found else [] { expect (F64(time) - exact[strip]).abs() < 0.500001 }
}
