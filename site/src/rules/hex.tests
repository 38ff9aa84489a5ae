import ./point { center_of }

const origin = Spot { q: 0, r: 0 }

expect [0, 1, 2].map(radius => offsets_within(radius).size) == [1, 7, 19]

test "the six neighbors are a meter away, clockwise from east" {
  for facing in Facing.all {
    expected = center_of(origin).moved((60.0 * F64(Int(facing))).to_radians(), 1.0)
    expect center_of(origin.next(facing)).distance_to(expected) < 0.000001
  }
}

test "a band holds the offsets whose rounded length is in it" {
  for offset in offsets_within(9) {
    meters = center_of(origin).distance_to(center_of(offset)).round()
    expect offset.is_in_band(3, 6) == (3.0 <= meters <= 6.0)
  }
}

test "a spot keeps its column" (column: i8, row: i8) {
  expect spot_at(column, row).column() == column
}

test "a point within half a meter of a patch belongs to it" (column: i8, row: i8, angle: u8) {
  spot = spot_at(column, row)
  expect center_of(spot).moved(F64(angle), 0.49).nearest_spot() == spot
}
