// Finds a mooring that has the name of an earlier one.
import /src/harbor { Harbor, block_size }

pub data RepeatedName { name: Text, line: Int }

pub RepeatedName is Shown {
  fn text(self) -> LogLine { "line {@line}: there's already a mooring called {@name}" }
}

inline fn hash(name: [u8]) -> u64 {
  var mixed: u64 = 0
  for word in name.chunks(8) {
    mixed = (mixed ^ word.load_le64_padded()) *% 0x9e37_79b9_7f4a_7c15
    mixed ^= mixed >> 32
  }

  mixed *% 0x9e37_79b9_7f4a_7c15
}

fn first_repeat(found: Harbor) -> Size? {
  var hashes = List.filled(found.size, u32(0))
  hashes.parallel_chunks(4 * block_size, (start, edit part) => {
    for at, edit it in part { it = u32(hash(found.name(start + at).bytes()) >> 32) }
  })

  // Each slot is empty, or has one more than a mooring's number.
  var slots = List.filled(1 << (2 * found.size + 1).bit_width(), u32(0))
  for at, it in hashes {
    var slot = Int(it) & (slots.size - 1)
    while slots[slot] != 0 {
      other = slots[slot] - 1
      if hashes[other] == it and found.name(other).bytes() == found.name(at).bytes() { return at }
      slot = (slot + 1) & (slots.size - 1)
    }

    slots[slot] = u32(at + 1)
  }

  none
}

// `lines` has the lines of the last few rows. Each row before those is on the line after the last.
pub fn refuse_repeats(found: Harbor, lines: [Int]) {
  at = first_repeat(found) else return
  line = lines.get(at - (found.size - lines.size)) else (at + 2)
  fail RepeatedName { name: "{found.name(at)}", line }
}
