// The winds and tides that a harbor is tested in.
import ./harbor { Level }

pub type Knots = F64 where it == 0.0 or 0.1 <= it <= 200.0

// `tide` is the height of the water above chart datum.
pub data Condition { wind: Knots, tide: Level }

// Both lists are in rising order, and have no repeats.
pub type Winds { pub readonly speeds: List<Knots> } where speeds.size > 0
  claim every j in 0..@speeds.size {
    every i in 0..j { @speeds[i] <= @speeds[j] }
  }

pub type Tides { pub readonly heights: List<Level> } where heights.size > 0

pub fn read_list<T: Plain + Equal>(text: Str, read_item: fn(Str) -> T?) -> List<T>? {
  var items = List<T>()
  for word in text.split(',') { items.push_unique(try read_item(word.trim())) }
  items
}

pub Winds is Shown {
  fn text(self) -> Text { @speeds.map(speed => "{speed}").join(",") }
}

pub Winds is FromText {
  misfit = "must be speeds in knots, each 0 or from 0.1 to 200, as in 10,25,40"

  fn read(text: Str) -> Winds? {
    speeds = try read_list(text, word => Knots.of(try word.to_float()))
    Winds { speeds: speeds.sorted_by(speed => speed) }
  }
}

pub Tides is Shown {
  fn text(self) -> Text { @heights.map(height => "{height}").join(",") }
}

pub Tides is FromText {
  misfit = "must be heights in meters from -1000 to 1000, as in -0.2,1.5,3.25"

  fn read(text: Str) -> Tides? {
    heights = try read_list(text, word => Level.of(try harbor.Meters.read(word)))
    Tides { heights: heights.sorted() }
  }
}

pub fn Tides.low(self) -> Level {
  claim @heights.has(result)
  claim every height in @heights { result <= height }

  @heights.min() else panic("there's always a tide")
}

pub fn Tides.high(self) -> Level {
  claim @heights.has(result)
  claim every height in @heights { height <= result }

  @heights.max() else panic("there's always a tide")
}

pub data Weather { winds: Winds, tides: Tides }

pub Weather is Shown {
  fn text(self) -> Text { "winds {@winds} kn, tides {@tides} m" }
}

pub fn Weather.count(self) -> Size { @winds.speeds.size * @tides.heights.size }

// The conditions are numbered from the lowest tide to the highest.
pub fn Weather.condition(self, at: Size) -> Condition {
  require at < @count()
  claim any wind in @winds.speeds { identical(wind, result.wind) }
  claim @tides.heights.has(result.tide)

  winds = @winds.speeds
  Condition { wind: winds[at % winds.size], tide: @tides.heights[at / winds.size] }
}

pub fn Winds.strongest(self) -> Knots {
  claim any speed in @speeds { identical(speed, result) }
  claim every speed in @speeds { speed <= result }

  @speeds[@speeds.size - 1]
}

// Every boat swings farthest in the strongest wind at low tide.
pub fn Weather.widest(self) -> Condition {
  Condition { wind: @winds.strongest(), tide: @tides.low() }
}

// Every boat swings least in the lightest wind at high tide.
pub fn Weather.narrowest(self) -> Condition {
  Condition { wind: @winds.speeds[0], tide: @tides.high() }
}

// Every anchor is nearest to lifting in the strongest wind at high tide.
pub fn Weather.most_lifting(self) -> Condition {
  Condition { wind: @winds.strongest(), tide: @tides.high() }
}
