// Works out where each group's row starts in the one list that all of the batches have written to.
import parallel
import ./batches
import ./digraph { Node }
import ./node_set { NodeSet, is_rising }
import ./row_writer { Written }
import ./starts { Start, Starts }

pub spec fn batch_names(names: NodeSet, size: Int, k: Int) -> [Node] {
  names.members_in(k * size, min(k * size + size, names.node_count))
}

pub spec fn are_moved(
  written: [Written],
  count: Int,
  items: [Node],
  bounds: [Int],
  kept: [Node],
  closed: [Int],
) -> Bool {
  count <= min(written.size, bounds.size) and count < closed.size and every k in 0..count {
    total = written[k].total
    0 <= closed[k]
      and closed[k] + total <= closed[count] <= kept.size
      and 0 <= bounds[k]
      and bounds[k] + total <= items.size
      and kept[closed[k]..closed[k] + total] == items[bounds[k]..bounds[k] + total]
  }
}

// Rows of the first few of these sizes, from `start` on, end within a limit.
pub spec fn can_start(count: Int, sizes: [u32], start: Int, limit: Int) -> Bool {
  0 <= count <= sizes.size
    and 0 <= start <= limit
    and every k in 0..count + 1 { 0 <= start + sizes[..k].sum() <= limit }
}

spec fn are_starts<S: Start + Plain>(
  firsts: [S],
  first: Int,
  names: [Node],
  sizes: [u32],
  start: Int,
) -> Bool {
  names.size <= sizes.size and every k, name in names {
    0 <= name - first < firsts.size - 1
      and firsts[name - first].to_int() == start + sizes[..k].sum()
      and firsts[name - first + 1].to_int() == start + sizes[..k + 1].sum()
  }
}

// Moves the batches' rows together, and returns them with where each batch's now start.
pub fn without_gaps(items: [Node], bounds: [Int], written: [Written]) -> (List<Node>, List<Int>) {
  proved require written.size <= batches.most_batches and written.size < bounds.size
  proved require every k, batch in written {
    0 <= bounds[k] and bounds[k] + batch.total <= items.size
  }

  claim are_moved(written, written.size, items, bounds, result.0, result.1)
    and result.1.size == written.size + 1

  closed = batches.bounds_of(written.map(batch => batch.total))
  var kept = List.filled(closed[written.size], u32(0))
  parallel.parts(edit kept, closed, (k, edit own) => {
    own.copy_from(items[bounds[k]..bounds[k] + own.size])
  })

  (kept, closed)
}

// Batch k has `size` nodes, and its rows start at `bounds[k]`.
pub fn row_starts<S: Start + Plain>(
  names: NodeSet,
  size: Size,
  bounds: [Int],
  written: [Written],
) -> Starts {
  proved require 0 < size <= 1 << 48 and size % 64 == 0 and names.is_sound()
  proved require written.size == names.node_count.ceil_div(size) and bounds.size == written.size + 1
  proved require every k, batch in written {
    can_start(batch_names(names, size, k).size, batch.sizes, bounds[k], S.highest())
  }

  claim result.count() == names.node_count + written.size
  claim every k, batch in written {
    every j, name in batch_names(names, size, k) {
      j < batch.sizes.size
        and result.value(name + k) == bounds[k] + batch.sizes[..j].sum()
        and result.value(name + k + 1) == bounds[k] + batch.sizes[..j + 1].sum()
    }
  }

  node_count = names.node_count
  var firsts = List.filled(node_count + written.size, S.from_int(0))
  parallel.each_index(written.size, k => {
    invariant every done in 0..k {
      are_starts(
        firsts.chunk_up_to(done, size + 1),
        done * size,
        batch_names(names, size, done),
        written[done].sizes,
        bounds[done],
      )
    }

    own_names = names.list_in(k * size, min(k * size + size, node_count))
    proof node_set.members_are_known(names, own_names, k * size, min(k * size + size, node_count))
    write_starts(
      own_names,
      k * size,
      written[k].sizes,
      bounds[k],
      edit firsts.chunk_up_to(k, size + 1),
    )
  })

  S.pack(firsts)
}

// `firsts` has a slot for each node from `first` on, and one more.
fn write_starts<S: Start + Plain>(
  names: [Node],
  first: Size,
  sizes: [u32],
  start: Int,
  edit firsts: [S],
) {
  proved require is_rising(names) and can_start(names.size, sizes, start, S.highest())
  proved require every name in names { first <= name < first + firsts.size - 1 }
  claim are_starts(firsts, first, names, sizes, start)

  var at = start
  for k, name in names {
    invariant k <= sizes.size
      and at == start + sizes[..k].sum()
      and are_starts(firsts, first, names[..k], sizes, start)

    firsts[name - first] = S.from_int(at)
    at += sizes[k]
    firsts[name - first + 1] = S.from_int(at)
  }
}
