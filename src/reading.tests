const level = Ruler { from: vec2(0.0, 0.0), toward: vec2(1.0, 0.0) }

fn through(corners: [(F64, F64)]) -> Trail { Trail.along(corners.map(((x, y)) => vec2(x, y))) }

// A straight trail that the level ruler meets at this length and angle.
fn slope(length: F64, degrees: F64) -> Trail {
  step = vec2(degrees.to_radians().cos(), degrees.to_radians().sin()) * 30.0
  Trail.along([level.mark(length) - step, level.mark(length) + step])
}

test "a reading is the nearest millimeter to the first meeting, and a miss beyond 100" {
  expect [28.6, 29.4, 99.9, 100.1, -40.0].map(length => of(level, slope(length, 60.0)))
    == [29, 29, 100, none, none]

  expect of(level, through([(50.0, 9.0), (50.0, -9.0), (20.0, -9.0), (20.0, 9.0)])) == 20
}

test "a length isn't easy if it's under the guide, or could be rounded either way" {
  expect is_easy(level, slope(each(8.1, 29.3, 29.7, 99.0, 101.0), 90.0))
  expect not is_easy(level, slope(each(7.9, 29.45, 29.55), 90.0))
}

test "a length isn't easy if a turn of 2 degrees moves it by more than 3 mm" {
  side = each(1.0, -1.0)
  expect is_easy(level, slope(30.0, 22.0 * side)) and not is_easy(level, slope(30.0, 20.0 * side))
}

test "a reading isn't easy if a turn of 2 degrees takes it past 100 mm, or back" {
  expect not is_easy(level, slope(each(99.0, 101.0), 60.0))
}

test "a reading isn't easy if a turned ruler catches a bend that a straight one passes" {
  (gap, is_clear) = each((1.2, false), (2.0, true))
  bend: List<(F64, F64)> = [(30.0, 12.0), (50.0, gap), (70.0, 12.0)]
  expect is_easy(level, through(bend)) == is_clear
  expect is_easy(level, through(bend + [(70.0, -12.0)])) == is_clear
}

test "a reading isn't easy if its ruler runs over the paint on the way" {
  (gap, is_clear) = each((0.6, false), (1.1, true))
  bend: List<(F64, F64)> = [(0.0, 5.0), (8.0, gap), (12.0, gap), (30.0, 12.0)]
  expect is_easy(level, through(bend)) == is_clear
  expect is_easy(level, through(bend + [(30.0, -12.0)])) == is_clear
}
