test "the example at the top of horizon.stet" {
  var horizon = Horizon { reach: 3 }
  for (virtual_time, point) in [(10, 0), (20, 0), (30, 0), (40, 10), (50, 10), (60, 10), (70, 40)] {
    horizon = horizon.after_admission(virtual_time, in_flight: 3, depth: 8)
    expect horizon.point == point
  }
}
