// Cuts a job into batches for threads to share.
//
// The cuts depend only on the job's size, and never on the number of threads. So each step does the
// same work, and gets the same answer, on any machine.
import parallel

// Enough batches for many cores to even out their loads.
pub const most_batches = 512

// A smaller batch would cost more to hand out than to run.
const least_size = 256

// The size of each batch but the last, for a job of `count` items. It's a power of two.
pub fn size_for(count: Size) -> Size {
  claim result == 1 << bits_for(count) and result >= least_size and result % 64 == 0
  claim count <= most_batches * result and count.ceil_div(result) <= most_batches

  1 << bits_for(count)
}

pub fn bits_for(count: Size) -> Int {
  claim 8 <= result <= 48 and count <= most_batches * (1 << result)

  u64(max(count.ceil_div(most_batches), least_size) - 1).bit_width()
}

// Calls `run(start, end)` for each batch of `0..count`, in parallel, and lists the results in
// order.
pub inline fn map<T>(count: Size, run: pure fn(Size, Size) -> T) -> List<T> {
  size = size_for(count)
  parallel.filled_by(count.ceil_div(size), k => run(k * size, min(k * size + size, count)))
}

// More items than a list can have, and yet few enough that one for each batch can be added up.
pub const most_size = 1 << 50

// Where each of these sizes would start if they were laid end to end, and then where they'd end.
pub fn bounds_of(sizes: [Int]) -> List<Int> {
  proved require sizes.size <= most_batches and every size in sizes { 0 <= size <= most_size }
  claim result.size == sizes.size + 1 and result[0] == 0
  claim every k, size in sizes { result[k + 1] == result[k] + size }
  claim every bound in result { 0 <= bound <= result[sizes.size] }

  var bounds: List<Int> = [0]
  for k, size in sizes {
    invariant bounds.size == k + 1 and bounds[0] == 0 and bounds[k] <= k * most_size

    bounds.push(bounds[k] + size)
  }

  bounds
}
