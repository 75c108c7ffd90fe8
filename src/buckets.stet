// Sorts the numbers from 0 up into a ring of buckets, so that any three buckets in a row can be
// read as one run of a list.

// Each bucket's numbers are from its own start to the next one's. `places` is where each one went.
type Sorted { starts: List<u32>, numbers: List<u32>, places: ProofOnly<List<Int>> }

spec fn count_below(keys: [u32], bucket: Int) -> Int { keys.count(key => key < bucket) }
spec fn count_in(keys: [u32], bucket: Int) -> Int { keys.count(key => key == bucket) }

proof fn counts_add_up(keys: [u32], bucket: Int) {
  claim count_below(keys, bucket + 1) == count_below(keys, bucket) + count_in(keys, bucket)
}

proof fn counts_rise(keys: [u32], low: Int, high: Int) {
  require low <= high
  claim count_below(keys, low) <= count_below(keys, high)
}

// Returns where each bucket ends.
fn ends_of(keys: [u32], size: Size) -> List<u32> {
  claim result.size == size + 1
  claim every bucket in 0..size + 1 { result[bucket] == count_below(keys, bucket + 1) }

  var ends = List.filled(size + 1, u32(0))
  for at, key in keys {
    invariant every bucket in 0..size + 1 { ends[bucket] == count_in(keys[..at], bucket) }

    ends[key] += 1
  }

  for bucket in 0..size {
    invariant every done in 0..bucket + 1 { ends[done] == count_below(keys, done + 1) }
    invariant every rest in bucket + 1..size + 1 { ends[rest] == count_in(keys, rest) }

    ends[bucket + 1] += ends[bucket]
  }

  ends
}

fn sort(keys: [u32], size: Size) -> Sorted {
  proved require every key in keys { key < size }
  claim result.starts.size == size + 1
  claim result.numbers.size == keys.size and result.places.size == keys.size
  claim every bucket in 0..size + 1 { result.starts[bucket] == count_below(keys, bucket) }
  claim every at, place in result.places {
    count_below(keys, keys[at]) <= place < count_below(keys, keys[at] + 1)
      and result.numbers[place] == at
  }

  claim every place, at in result.numbers { at < keys.size and result.places[at] == place }

  var starts = ends_of(keys, size), numbers = List.filled(keys.size, u32(0))
  spec var places = keys.map(_ => 0)
  prove every high in 0..size + 2 {
    every low in 0..high { count_below(keys, low) <= count_below(keys, high) }
  } by {
    counts_rise(keys, low, high)
  }

  prove every bucket in 0..size + 1 {
    starts[bucket] == count_below(keys, bucket) + count_in(keys, bucket)
  } by {
    counts_add_up(keys, bucket)
  }

  for at in reverse 0..keys.size {
    invariant places.size == keys.size and starts.size == size + 1 and numbers.size == keys.size
    invariant every bucket in 0..size + 1 {
      starts[bucket] == count_below(keys, bucket) + count_in(keys[..at], bucket)
        and starts[bucket] <= count_below(keys, bucket + 1)
    }

    invariant every done in at..keys.size {
      starts[keys[done]] <= places[done] < count_below(keys, keys[done] + 1)
        and numbers[places[done]] == done
    }

    invariant every bucket in 0..size {
      every place in Int(starts[bucket])..count_below(keys, bucket + 1) {
        at <= numbers[place] < keys.size and places[numbers[place]] == place
      }
    }

    starts[keys[at]] -= 1
    numbers[starts[keys[at]]] = u32(at)
    spec places[at] = starts[keys[at]]
  }

  prove every bucket in 0..size + 1 {
    every place in 0..count_below(keys, bucket) {
      numbers[place] < keys.size and places[numbers[place]] == place
    }
  }

  prove count_below(keys, size) == keys.size
  prove every place in 0..keys.size {
    numbers[place] < keys.size and places[numbers[place]] == place
  }

  Sorted { starts, numbers, places: proof_only(places) }
}

// The numbers that are read at once.
pub const width = 16

// `numbers` has each bucket's numbers in turn, then the first two buckets' again, and then enough
// padding for a read to begin at the end of a run.
pub type Buckets {
  pub readonly size: Size,
  pub readonly numbers: List<u32>,
  pub readonly keys: ProofOnly<List<u32>>,
  starts: List<u32>,
  places: ProofOnly<List<Int>>,
}
  claim @size >= 3 and @starts.size == @size + 3 and @places.size == @keys.size
  claim every high in 0..@starts.size {
    every low in 0..high { @starts[low] <= @starts[high] }
  }
  claim @starts[0] == 0
    and @starts[@size] == @keys.size
    and @starts[@size + 2] + width == @numbers.size
  claim @starts[@size + 1] == @keys.size + @starts[1]
    and @starts[@size + 2] == @keys.size + @starts[2]
  claim every at, key in @keys {
    key < @size and @starts[key] <= @places[at] < @starts[key + 1] and @numbers[@places[at]] == at
  }
  claim every place in 0..@keys.size {
    @numbers[place] < @keys.size and @places[@numbers[place]] == place
  }
  claim every place in @keys.size..@numbers.size - width {
    @numbers[place] == @numbers[place - @keys.size]
  }
  claim every number in @numbers { number < @keys.size }

// `keys` has each number's bucket.
pub fn Buckets.new(keys: [u32], size: Size) -> Buckets {
  require keys.size > 0, size >= 3
  proved require every key in keys { key < size }
  claim result.size == size and result.keys == keys

  var Sorted { starts, numbers, places } = sort(keys, size)

  (count, first, repeated) = (u32(keys.size), starts[1], starts[2])
  starts.extend([count + first, count + repeated])
  numbers.extend(copy numbers[..repeated])
  numbers.extend([u32(0); width])
  Buckets { size, numbers, keys: proof_only(keys), starts, places }
}

// Whether a bucket is one of the three from `first` on.
pub spec fn is_in_run(bucket: Int, first: Int, size: Int) -> Bool {
  first <= bucket < first + 3 or bucket + size < first + 3
}

// Where a number comes in the run that begins at `first`, if it's in it.
pub spec fn Buckets.place(self, number: Int, first: Int) -> Int {
  require 0 <= number < @keys.size

  @places[number] + if @keys[number] < first { @keys.size } else { 0 }
}

// Returns the range of `numbers` that has those of three buckets in a row, each once.
pub inline fn Buckets.run(self, first: Size) -> (Size, Size) {
  proved require first < @size
  claim result.0 <= result.1 <= @numbers.size - width
  claim every number, key in @keys {
    if is_in_run(key, first, @size) {
      result.0 <= @place(number, first) < result.1 and @numbers[@place(number, first)] == number
    }
  }

  claim every place in result.0..result.1 {
    @numbers[place] < @keys.size
      and is_in_run(@keys[@numbers[place]], first, @size)
      and @place(@numbers[place], first) == place
  }

  (@starts[first], @starts[first + 3])
}
