// The plain way to fit the swing circles into a picture.
import /src/harbor { Meters, Point }
import ./planner { Swing }

// `scale` is the picture's units to a meter, and `width` and `height` are in those units.
pub type Frame {
  west: F64,
  north: F64,
  pub readonly scale: F64,
  pub readonly width: F64,
  pub readonly height: F64,
}

// Returns the largest frame around these circles that's within the given size.
pub fn Frame.around(swings: [Swing], max_width: F64, max_height: F64) -> Frame {
  require swings.size > 0

  var west = F64.infinity(), east = -F64.infinity(), south = F64.infinity(), north = -F64.infinity()
  for swing in swings {
    Point { x, y } = swing.mooring.anchor
    (west, east) = (min(west, F64(x - swing.widest())), max(east, F64(x + swing.widest())))
    (south, north) = (min(south, F64(y - swing.widest())), max(north, F64(y + swing.widest())))
  }

  scale = min(max_width / (east - west), max_height / (north - south))
  Frame { west, north, scale, width: (east - west) * scale, height: (north - south) * scale }
}

// Returns how far a point is from the picture's left and top edges.
pub fn Frame.place(self, point: Point) -> (F64, F64) {
  ((F64(point.x) - @west) * @scale, (@north - F64(point.y)) * @scale)
}

pub fn Frame.span(self, length: Meters) -> F64 { F64(length) * @scale }
