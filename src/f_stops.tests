// Other modules' tests use this too.
pub fn stops(numerator: Int, denominator: Int = 1) -> Stops { Stops { numerator, denominator } }

fn scaled(time: Tenths, numerator: Int, denominator: Int, limit: Size = max_tenths) -> Size? {
  scale(time, Shift { numerator, denominator }, limit)
}

test "a time that's shortened to the middle of two tenths goes up" {
  expect scaled(101, -1, 1) == 51
  expect scaled(101, -1000, 1000) == 51
  expect scaled(10, -6, 3) == 3
  expect scaled(1, -1, 1) == 1
  expect scaled(524_288, -20_000, 1000) == 1
}

test "a time can be shortened to nothing" {
  expect scaled(1, -1001, 1000) == 0
  expect scaled(524_287, -20, 1) == 0
}

test "a time can be lengthened up to the limit that's given" {
  expect scaled(max_tenths, 1, 1, limit: 2 * max_tenths) == 2 * max_tenths
  expect scaled(max_tenths, 1, 1, limit: 2 * max_tenths - 1) is none
}

type Twelfths = Int where 1 <= it <= 24

test "a shortened time agrees with floating point" (time: Tenths, step: Twelfths) {
  found = scaled(time, -step, 12) else panic("a shorter time is within the limit")
  expect (F64(found) - F64(time) / F64(2).pow(F64(step) / 12.0)).abs() < 0.500001
}
