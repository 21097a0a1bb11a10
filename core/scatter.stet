// Lets threads write at places that the data picks, with no locks or atomics.
//
// First each batch of the input sorts its own pairs by the range that their keys fall in. Then each
// range goes to one thread, which collects its pairs from every batch. A range is small enough that
// the thread's writes stay in its cache.
import ./batches

pub data Pair { key: u32, value: u32 }

// The pairs of range r are `pairs[bounds[r]..bounds[r + 1]]`.
type Batch { pairs: List<Pair>, bounds: List<Int> }

// Range r has the keys from `r * range_size` up to the next range's.
pub type Scatter {
  pub readonly range_size: Size,
  pub readonly range_count: Size,
  sorted: List<Batch>,
}

// Sorts `pair_at(0)` to `pair_at(pair_count - 1)` into ranges. Each key must be below `key_count`.
pub fn Scatter.new(key_count: Size, pair_count: Size, pair_at: pure fn(Int) -> Pair) -> Scatter {
  range_size = batches.size_for(key_count)
  range_count = key_count.ceil_div(range_size)
  shift = u64(range_size).trailing_zeros()

  sorted = batches.map(pair_count, (start, end) => {
    var sizes = List.filled(range_count, 0)
    for i in start..end { sizes[Int(pair_at(i).key) >> shift] += 1 }

    bounds = batches.bounds_of(sizes)
    var next = copy bounds, pairs = List.filled(end - start, Pair { key: 0, value: 0 })
    for i in start..end {
      pair = pair_at(i)
      edit at = next[Int(pair.key) >> shift]
      pairs[at] = pair
      at += 1
    }

    Batch { pairs, bounds }
  })

  Scatter { range_size, range_count, sorted }
}

pub fn Scatter.count_in(self, range: Int) -> Int {
  @sorted.sum(batch => batch.bounds[range + 1] - batch.bounds[range])
}

// Calls `visit(key, value)` for each of a range's pairs, in the order that they were given. The key
// counts from the start of the range.
pub inline fn Scatter.each_in(self, range: Int, visit: fn(Int, u32)) {
  first_key = range * @range_size
  for batch in @sorted {
    for pair in batch.pairs[batch.bounds[range]..batch.bounds[range + 1]] {
      visit(Int(pair.key) - first_key, pair.value)
    }
  }
}

// Where each number in `0..key_count` is in `keys`, which has no repeats. One that isn't there
// gets 0.
pub fn positions_of(key_count: Size, keys: [u32]) -> List<u32> {
  pairs = Scatter(key_count, keys.size, i => Pair { key: keys[i], value: u32(i) })
  var positions = List.filled(key_count, u32(0))
  positions.parallel_chunks(pairs.range_size, (first_key, edit own) => {
    pairs.each_in(first_key / pairs.range_size, (key, position) => { own[key] = position })
  })

  positions
}
