import random

type Small = Int where 0 <= it <= 12

// Returns the pairs that the grid says meet, both ways around and with each disc itself.
fn meetings(discs: [Disc], range: Meters) -> List<(Int, Int)> {
  var found = List<(Int, Int)>()
  if discs.is_empty() { return found }
  grid = Grid(discs, range)
  for at, disc in discs {
    var near = List<Meeting>()
    grid.find_meetings(disc, 0, edit near)
    for it in near {
      other = discs[it.number]
      expect (it.radius, it.apart) == (other.radius, distance(disc.center, other.center))
      found.push((at, it.number))
    }
  }

  found.sorted()
}

fn plain_meetings(discs: [Disc]) -> List<(Int, Int)> {
  var found = List<(Int, Int)>()
  for i, a in discs {
    for j, b in discs {
      squared = (a.center.x - b.center.x).units.pow(2) + (a.center.y - b.center.y).units.pow(2)
      if squared <= (a.radius + b.radius).units.pow(2) { found.push((i, j)) }
    }
  }

  found
}

fn disc_at(x: Int, y: Int, radius: Int) -> Disc {
  Disc { center: Point { x: Meters.units(x), y: Meters.units(y) }, radius: Meters.units(radius) }
}

test "the grid finds what comparing every pair does" (sizes: List<(Small, Small, Small)>) {
  // On so small a grid, discs often share a center or just touch.
  discs = sizes.map(((x, y, radius)) => disc_at(2 * x, 2 * y, radius))
  expect meetings(discs, 0.24) == plain_meetings(discs)
}

test "the grid finds every pair among discs that are spread out, or in far-off clusters" (
  seed: u32,
) {
  var rng = random.new(seed)
  (across, down, largest) = (1 + rng.below(200), 1 + rng.below(200), 1 + rng.below(12))
  (corners, far) = (1 + rng.below(2), 1_000_000_000)
  discs = List.filled_by(rng.below(80), _ => {
    x = rng.below(corners) * (2 * far - 200) - far + rng.below(across)
    y = rng.below(corners) * (2 * far - 200) - far + rng.below(down)
    disc_at(x, y, 1 + rng.below(largest))
  })

  expect meetings(discs, Meters.units(2 * largest)) == plain_meetings(discs)
}

test "neighbors in any direction meet once, even where rows share buckets" {
  var discs: List<Disc> = [
    disc_at(25, 25, 5),
    disc_at(25 + 6 * each(-1..2), 25 + 6 * each(-1..2), 5),
  ]
  for at in 0..each(2, 40, 100) { discs.push(disc_at(1000 * at, 1000 * at, 1)) }
  expect meetings(discs, 0.1) == plain_meetings(discs)
}

test "a distance is rounded up, and fits between the farthest corners" {
  origin = Point { x: 0, y: 0 }
  expect distance(origin, Point { x: 3, y: -4 }) == 5
  expect distance(origin, Point { x: 3, y: -4.01 }) == 5.01
  expect distance(origin, Point { x: 100, y: 0.01 }) == 100.01
  far: Meters = 10_000_000
  expect distance(Point { x: far, y: far }, Point { x: -far, y: -far }) == 28_284_271.25
}
