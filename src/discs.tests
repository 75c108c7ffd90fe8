type Small = Int where 0 <= it <= 12

test "the sweep finds what comparing every pair does" (sizes: List<(Small, Small, Small)>) {
  // On so small a grid, discs often share a center or just touch.
  discs = sizes.map(((x, y, radius)) => {
    Disc {
      center: Point { x: Meters.units(2 * x), y: Meters.units(2 * y) },
      radius: Meters.units(radius),
    }
  })

  var expected = List<Pair>()
  for first, (x, y, radius) in sizes {
    for second in first + 1..sizes.size {
      (other_x, other_y, other_radius) = sizes[second]
      if 4 * (x - other_x).pow(2) + 4 * (y - other_y).pow(2) <= (radius + other_radius).pow(2) {
        expected.push(Pair { first, second })
      }
    }
  }

  expect meeting_pairs(discs) == expected
}

test "a distance is rounded up, and fits between the farthest corners" {
  origin = Point { x: 0, y: 0 }
  expect distance(origin, Point { x: 3, y: -4 }) == 5
  expect distance(origin, Point { x: 3, y: -4.01 }) == 5.01
  expect distance(origin, Point { x: 100, y: 0.01 }) == 100.01
  far: Meters = 10_000_000
  expect distance(Point { x: far, y: far }, Point { x: -far, y: -far }) == 28_284_271.25
}
