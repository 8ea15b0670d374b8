fn is_near(a: F64, b: F64) -> Bool { (a - b).abs() < 0.000001 }

test "up to six rings have their full width" {
  count = each(1..=6)
  for place, radius in [86.0, 83.4, 80.8, 78.2, 75.6, 73.0][..count] {
    expect is_near(lane(place, count).radius, radius) and lane(place, count).width == 2.6
  }
}

// Each dilemma has a choice of its own, and there are only 66 pairs to choose between.
test "more rings fill just the band that six take, side by side" {
  count = each(6..=66)
  var edge = 87.3
  for place in 0..count {
    ring = lane(place, count)
    expect ring.width > 0.0 and is_near(ring.radius + ring.width / 2.0, edge)
    edge -= ring.width
  }

  expect is_near(edge, 71.7)
}
