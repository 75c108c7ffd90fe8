// What the harbormaster enters: moorings, their lines and their boats.
import ./names { Label, Names }

// Lengths are whole centimeters, so that comparing them is exact.
pub type Meters = Decimal(2)

// The same as `F64(length)`, which is slower because it also handles numbers too large to be exact.
pub inline fn to_float(length: Meters) -> F64 { F64(length.units) / 100.0 }

// The ranges are far beyond any real harbor, and keep the arithmetic from overflowing. A Coordinate
// has room for UTM's.
pub type Coordinate = Meters
  where -10_000_000 <= it <= 10_000_000, "must be from -10000000 to 10000000"

pub type Level = Meters where -1000 <= it <= 1000, "must be from -1000 to 1000"
pub type Length = Meters where 0 <= it <= 1000, "must be from 0 to 1000"
pub type BoatSize = Meters where 0 < it <= 500, "must be above 0, and at most 500"

// Kilograms per meter, weighed in water.
pub type Weight = F64 where 0.0 <= it <= 1000.0, "must be from 0 to 1000"

pub type Name = Text where is_name(it), "can't be blank or hold control characters"

pub fn is_name(text: Str) -> Bool {
  not text.is_blank() and not text.char_list().any(c => c.is_unsafe_to_print() or c < ' ')
}

// Chain runs from the anchor, and rope from the chain to the surface. Either may have no length.
pub data Line { chain: Length, chain_weight: Weight, rope: Length, rope_weight: Weight }

pub fn Line.length(self) -> Meters { @chain + @rope }

// Rope comes off first, since it's the chain's weight that keeps the pull on the anchor flat.
pub fn Line.shortened(self, cut: Meters) -> Line {
  require 0 <= cut <= @length()

  claim result.length() == @length() - cut
  claim result.chain <= @chain and result.rope <= @rope
  claim result.chain == @chain or result.rope == 0
  claim identical((result.chain_weight, result.rope_weight), (@chain_weight, @rope_weight))

  from_rope = min(cut, @rope)
  Line { ..self, rope: @rope - from_rope, chain: @chain - (cut - from_rope) }
}

// `height` is the average height of the hull and cabin above the water.
pub data Boat { length: BoatSize, beam: BoatSize, height: BoatSize, draft: Length }

// `x` is to the east, and `y` to the north.
pub data Point { x: Coordinate, y: Coordinate }

// `depth` is below chart datum, so it's negative where the seabed dries.
pub data Mooring { anchor: Point, depth: Level, line: Line, boat: Boat }

// The radius if the line lay flat and straight, which no condition can exceed.
pub inline fn Mooring.longest_swing(self) -> Meters { @line.length() + @boat.length }

// A cut or a refit has to leave 5 m of line, and twice the water at high tide.
pub inline fn Mooring.least_line(self, high_tide: Level) -> Meters {
  max((@depth + high_tide) * 2, 5)
}

// A mooring as it's kept, in 48 bytes. Lengths are in centimeters.
pub data Packed {
  chain_weight: Weight,
  rope_weight: Weight,
  x: PackedCoordinate,
  y: PackedCoordinate,
  depth: PackedLevel,
  chain: PackedLength,
  rope: PackedLength,
  draft: PackedLength,
  length: PackedSize,
  beam: PackedSize,
  height: PackedSize,
}

pub type PackedCoordinate = i32 where -1_000_000_000 <= it <= 1_000_000_000
pub type PackedLevel = i32 where -100_000 <= it <= 100_000
pub type PackedLength = i32 where 0 <= it <= 100_000
pub type PackedSize = u16 where 0 < it <= 50_000

pub fn Mooring.packed(self) -> Packed {
  claim identical(result.unpacked(), self)

  Packed {
    chain_weight: @line.chain_weight,
    rope_weight: @line.rope_weight,
    x: i32(@anchor.x.units),
    y: i32(@anchor.y.units),
    depth: i32(@depth.units),
    chain: i32(@line.chain.units),
    rope: i32(@line.rope.units),
    draft: i32(@boat.draft.units),
    length: u16(@boat.length.units),
    beam: u16(@boat.beam.units),
    height: u16(@boat.height.units),
  }
}

inline fn Packed.unpacked(self) -> Mooring {
  Mooring {
    anchor: Point { x: Meters.units(@x), y: Meters.units(@y) },
    depth: Meters.units(@depth),
    line: Line {
      chain: Meters.units(@chain),
      chain_weight: @chain_weight,
      rope: Meters.units(@rope),
      rope_weight: @rope_weight,
    },
    boat: Boat {
      length: Meters.units(@length),
      beam: Meters.units(@beam),
      height: Meters.units(@height),
      draft: Meters.units(@draft),
    },
  }
}

// Moorings are kept in blocks, so that each can be filled by its own core and none is ever moved.
pub const block_size = 256

// Any line's length, or any boat's.
pub type Longest = Meters where 0 <= it <= 2000

pub type Block {
  moorings: List<Packed> = [],
  pub names: Names = Names(),
  longest_line: Longest = 0,
  longest_boat: Longest = 0,
}
  claim every it in @moorings {
    Int(it.chain) + it.rope <= @longest_line.units and it.length <= @longest_boat.units
  }

pub fn Block.new() -> Block {
  var block = Block {}
  block.moorings.reserve_exact(block_size)
  block
}

// The mooring's names have to be pushed too.
pub inline fn Block.push(edit self, packed: Packed) {
  @longest_line = max(@longest_line, packed.unpacked().line.length())
  @longest_boat = max(@longest_boat, packed.unpacked().boat.length)
  @moorings.push(packed)
}

// Moorings are numbered in the order of the input. Every block but the last is full.
pub type Harbor {
  blocks: List<Block> = [],
  pub readonly size: Size = 0,
  longest_line: Longest = 0,
  pub readonly longest_boat: Longest = 0,
}
  claim every it in @blocks {
    it.longest_line <= @longest_line and it.longest_boat <= @longest_boat
  }
  claim @blocks.size == (@size + block_size - 1) / block_size
  claim every at, it in @blocks { it.moorings.size == min(block_size, @size - at * block_size) }

pub fn Harbor.new() -> Harbor { Harbor {} }

// None of the boats could swing farther than this on any of the moorings.
pub fn Harbor.longest_swing(self) -> Meters {
  claim every a in 0..@size {
    every b in 0..@size {
      @mooring(a).line.length() + @mooring(b).boat.length <= result
    }
  }

  @longest_line + @longest_boat
}

pub fn Harbor.add_block(edit self, take block: Block) {
  require @size % block_size == 0, 0 < block.moorings.size <= block_size

  @longest_line = max(@longest_line, block.longest_line)
  @longest_boat = max(@longest_boat, block.longest_boat)
  @size += block.moorings.size
  @blocks.push(block)
}

pub fn Harbor.push(edit self, mooring: Mooring, name: Name, boat_name: Name) {
  claim @size == old @size + 1 and identical(@mooring(old @size), mooring)
  claim every at in 0..old @size { identical(@mooring(at), (old self).mooring(at)) }

  var block = if @size % block_size == 0 { Block() } else { @blocks.remove(@size / block_size) }
  @size -= block.moorings.size
  block.push(mooring.packed())
  block.names.push(name, boat_name)
  @add_block(block)
}

pub inline fn Harbor.mooring(self, at: Size) -> Mooring {
  @blocks[at / block_size].moorings[at % block_size].unpacked()
}

pub inline fn Harbor.name(self, at: Size) -> Label {
  @blocks[at / block_size].names.mooring(at % block_size)
}

pub inline fn Harbor.boat_name(self, at: Size) -> Label {
  @blocks[at / block_size].names.boat(at % block_size)
}
