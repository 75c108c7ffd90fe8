// Fits a harbor's swing circles into a picture, with north at the top.
import ./harbor { Meters, Point, to_float }
import ./plan { Plan, Stage }

// `scale` is the picture's units to a meter, and `width` and `height` are in those units.
pub type Frame {
  west: F64,
  north: F64,
  pub readonly scale: F64,
  pub readonly width: F64,
  pub readonly height: F64,
}

// Returns the largest frame around the circles of these stages that's within the given size.
pub fn Frame.around(plan: Plan, stages: [Stage], max_width: F64, max_height: F64) -> Frame {
  require plan.before.size > 0, stages.size > 0

  far = Meters.units(Int.max_value())
  var left = far, right = -far, bottom = far, top = -far
  for stage in stages {
    for at in 0..plan.before.size {
      Point { x, y } = plan.harbor.mooring(at).anchor
      radius = plan.swing(at, stage).widest()
      (left, right) = (min(left, x - radius), max(right, x + radius))
      (bottom, top) = (min(bottom, y - radius), max(top, y + radius))
    }
  }

  (west, east, south, north) = (F64(left), F64(right), F64(bottom), F64(top))
  scale = min(max_width / (east - west), max_height / (north - south))
  Frame { west, north, scale, width: (east - west) * scale, height: (north - south) * scale }
}

// Returns how far a point is from the picture's left and top edges.
pub inline fn Frame.place(self, point: Point) -> (F64, F64) {
  ((to_float(point.x) - @west) * @scale, (@north - to_float(point.y)) * @scale)
}

pub fn Frame.span(self, length: Meters) -> F64 { to_float(length) * @scale }
