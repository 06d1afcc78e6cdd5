test "a curve is straight between its points, and level outside them" {
  curve = Curve.through([(1.0, 10.0), (3.0, 20.0), (4.0, 0.0)])
  times = [0.0, 1.0, 2.0, 3.0, 3.25, 4.0, 99.0]
  expect times.map(time => curve.at(time)) == [10.0, 10.0, 15.0, 20.0, 15.0, 0.0, 0.0]
}

test "two points at the same time make a jump" {
  curve = Curve.through([(0.0, 1.0), (2.0, 1.0), (2.0, 5.0)])
  expect curve.at(1.999) == 1.0 and curve.at(2.0) == 5.0
}

test "a level line stays exactly level" (thousandths: u16) {
  expect Curve.through([(0.0, 0.1), (70.0, 0.1)]).at(F64(thousandths) / 1000.0) == 0.1
}

expect Curve.constant(3.0).at(7.0) == 3.0
expect Curve.through([(0.0, -1e308), (2.0, 1e308)]).at(1.0) == 0.0
expect Curve.through([]) fails :no_points
expect Curve.through([(-1.0, 0.0)]) fails :bad_time(0)
expect Curve.through([(0.0, 0.0), (F64.nan(), 0.0)]) fails :bad_time(1)
expect Curve.through([(2.0, 0.0), (1.0, 0.0)]) fails :out_of_order(1)
expect Curve.through([(0.0, F64.infinity())]) fails :not_finite(0)
