// Deals links out to ranges of their keys, so that each range can then be sorted by one thread, in
// its own cache, with no locks or atomics.
//
// Each part of the input is dealt by one thread, in one pass, onto pages that it takes as it needs
// them. A block of links whose keys are close together isn't copied at all.
import parallel
import ./batches
import ./digraph { Link, max_nodes }
import ./rows { Rows }
import ./starts { Start }

part proofs/spool

// Few enough ranges that the ends of all their pages stay in the nearest cache.
const most_ranges = 256
const least_range_bits = 8

const most_parts = 64
const block_size = 1024

// An entry is stored as a whole u64, whose spare bytes the next entry covers.
const word_size = 8

// Which end of a link is its key. The other end is its value.
pub type Side = from | to

pub inline fn key_of(link: Link, side: Side) -> u32 {
  if side is :from { link.from } else { link.to }
}

pub inline fn value_of(link: Link, side: Side) -> u32 {
  if side is :from { link.to } else { link.from }
}

inline fn opposite(side: Side) -> Side {
  if side is :from { :to } else { :from }
}

pub spec fn keys_below(links: [Link], side: Side, limit: Int) -> Bool {
  every link in links { key_of(link, side) < limit }
}

// The values of the links that have this key, in order.
pub spec fn values_at(links: [Link], side: Side, key: Int) -> [u32] {
  links.filter(link => key_of(link, side) == key).map(link => value_of(link, side))
}

pub spec fn values_below(links: [Link], side: Side, limit: Int) -> Bool {
  every link in links { value_of(link, side) < limit }
}

spec fn are_in_range(links: [Link], side: Side, key_count: Int, value_count: Int) -> Bool {
  keys_below(links, side, key_count) and values_below(links, side, value_count)
}

// There's a row for each key, which has just that key's values.
pub spec fn are_rows_of(rows: Rows, links: [Link], side: Side, row_count: Int) -> Bool {
  rows.starts.count() == row_count + 1
    and rows.items.size == links.size
    and rows.starts.value(0) == 0
    and rows.starts.value(row_count) == links.size
    and every key in 0..row_count {
      rows.has_row(key) and rows.listed(key) == values_at(links, side, key)
    }
}

// Checking each chunk of the links is the same as checking them all.
pub proof fn keys_below_in_chunks(links: [Link], size: Size, side: Side, limit: Int) {
  require size > 0, links.size <= 1 << 48
  claim keys_below(links, side, limit) == every k in 0..links.size.ceil_div(size) {
    keys_below(links.chunk_up_to(k, size), side, limit)
  }

  if links.find_where(link => key_of(link, side) >= limit) is some(i) {
    prove 0 <= i / size < links.size.ceil_div(size)
    prove links.chunk_up_to(i / size, size)[i % size] == links[i]
  }
}

type RangeBits = Int where least_range_bits <= it <= 24
type EntrySize = Int where 1 <= it < word_size
type PageSize = Int where it is 64 | 128 | 256 | 512 | 1024 | 2048

// An entry has a value, above the low `range_bits` bits of its key. A part has `part_size`
// links, and `part_room` bytes for their pages.
data Layout {
  range_bits: RangeBits,
  range_count: Size,
  entry_size: EntrySize,
  page_size: PageSize,
  part_size: Size where it > 0,
  part_room: Size,
} where range_bits <= 8 * entry_size

// Some of a range's links. They're either entries in the spool's bytes, or a stretch of the given
// links, which may have some of a neighboring range's too.
// `start` and `end` count from the start of their part.
data Piece { is_given: Bool, start: Int, end: Int }

// `parts[k][range]` has the pieces that part k's links in that range were dealt into, in order.
pub type Spool { layout: Layout, bytes: List<u8>, parts: List<List<List<Piece>>> }

// A spool can be filled more than once, which saves the system clearing new memory for it.
pub fn Spool.new() -> Spool { Spool { layout: Layout.of(0, 0, 0), bytes: [], parts: [] } }

pub data OutOfRange {}

// Replaces what the spool has with these links, and fails if a key isn't below `key_count`, or a
// value isn't below `value_count`.
pub fn Spool.fill(edit self, links: [Link], side: Side, key_count: Size, value_count: Size)
    fails OutOfRange {
  proved require key_count <= max_nodes and value_count <= max_nodes
  claim succeeds == are_in_range(links, side, key_count, value_count)
  claim if succeeds { @is_ready(links, side, key_count) }

  layout = Layout.of(links.size, key_count, value_count)
  (part_size, room) = (layout.part_size, layout.part_room)
  part_count = links.size.ceil_div(part_size)

  // The system only provides the memory that's written to.
  if @bytes.size < part_count * room { @bytes = List.filled(part_count * room, 0) }

  edit bytes = @bytes[..]
  var parts = List.filled(part_count, List<List<Piece>>())
  var is_dealt = List.filled(part_count, false)
  parallel.each_index(part_count, k => {
    invariant every j in 0..k {
      is_dealt[j] == are_in_range(links.chunk_up_to(j, part_size), side, key_count, value_count)
    }

    invariant every j in 0..k {
      given = links.chunk_up_to(j, part_size)
      if is_dealt[j] { layout.is_dealt(parts[j], given, side, bytes.chunk(j, room)) }
    }

    is_dealt[k] = deal(
      links.chunk_up_to(k, part_size),
      side,
      key_count,
      value_count,
      layout,
      edit bytes.chunk(k, room),
      edit parts[k],
    )
  })

  proof keys_below_in_chunks(links, part_size, side, key_count)
  proof keys_below_in_chunks(links, part_size, opposite(side), value_count)
  if is_dealt.has(false) { fail OutOfRange {} }
  (@layout, @parts) = (layout, parts)
}

fn Layout.of(link_count: Size, key_count: Size, value_count: Size) -> Layout {
  proved require link_count <= 1 << 48 and key_count <= max_nodes and value_count <= max_nodes
  claim result.range_count == key_count.ceil_div(1 << result.range_bits)
  claim result.range_count <= most_ranges and value_count <= result.value_limit()
  claim result.has_room_for(min(result.part_size, link_count))
  claim link_count.ceil_div(result.part_size) <= most_parts and result.part_room <= 1 << 54

  range_bits = max(bits_below(key_count.ceil_div(most_ranges)), least_range_bits)
  range_count = key_count.ceil_div(1 << range_bits)
  entry_size = (range_bits + bits_below(value_count)).ceil_div(8)
  part_size = max(link_count.ceil_div(most_parts), max(range_count, 1) * 256).round_up(block_size)
  longest = min(part_size, link_count)

  // A range's last page in each part is half empty, so it's kept to a small share of them.
  page_size = 1 << u64(longest / max(range_count, 1) / 2).bit_width().clamp(6, 11)
  page_count = longest / ((page_size - word_size) / entry_size) + 2 * range_count
  proof pages_are_enough(page_size, entry_size, longest)
  Layout {
    range_bits,
    range_count,
    entry_size,
    page_size,
    part_size,
    part_room: page_count * page_size,
  }
}

// How many bits the numbers below a limit need.
fn bits_below(limit: Size) -> Int {
  claim 0 <= result <= 56 and limit <= 1 << result and (result == 0 or 1 << result < 2 * limit)

  u64(max(limit - 1, 0)).bit_width()
}

// A range's open piece is `firsts[range]..cursors[range]`, on a page that ends at `limits[range]`.
// Pages from `free` on are unused.
type Dealer {
  layout: Layout,
  firsts: List<Int>,
  cursors: List<Int>,
  limits: ProofOnly<List<Int>>,
  free: Int,
  pieces: List<List<Piece>>,
}

// Returns false if a key or a value is out of range.
simd fn deal(
  links: [Link],
  side: Side,
  key_count: Size,
  value_count: Size,
  layout: Layout,
  edit bytes: [u8],
  edit pieces: List<List<Piece>>,
) -> Bool {
  proved require layout.range_count == key_count.ceil_div(1 << layout.range_bits)
  proved require layout.range_count <= most_ranges and value_count <= layout.value_limit()
  proved require layout.has_room_for(links.size) and bytes.size == layout.part_room
  claim result == are_in_range(links, side, key_count, value_count)
  claim if result { layout.is_dealt(pieces, links, side, bytes) }

  // The first pages start at different depths, so that their ends don't compete for a cache set.
  cursors = List.filled_by(layout.range_count, range => {
    range * layout.page_size + range * 320 % (layout.page_size - word_size)
  })

  var dealer = Dealer {
    layout,
    firsts: cursors,
    cursors,
    limits: proof_only(
      range_list(0, layout.range_count).map(range => (range + 1) * layout.page_size)
    ),
    free: layout.range_count * layout.page_size,
    pieces: List.filled(layout.range_count, []),
  }

  proof first_pages_have_room(layout, dealer.cursors)
  for number in 0..links.size.ceil_div(block_size) {
    invariant are_in_range(links.first_items(number * block_size), side, key_count, value_count)
    invariant dealer.is_inside(links.size)
      and dealer.is_thrifty(min(number * block_size, links.size))
    invariant dealer.layout == layout and dealer.is_sound() and dealer.has_room()
    invariant dealer.has_dealt(links, side, min(number * block_size, links.size), bytes)

    start = number * block_size
    end = min(start + block_size, links.size)
    (low, high) = key_bounds(links[start..end], side)
    highest_value = key_bounds(links[start..end], opposite(side)).1
    if high >= key_count or highest_value >= value_count { return false }

    (first, last) = (Int(low) >> layout.range_bits, Int(high) >> layout.range_bits)
    prove last < layout.range_count
    if last - first > 1 {
      if side is :from {
        dealer.add_all(links, :from, start, end, edit bytes)
      } else {
        dealer.add_all(links, :to, start, end, edit bytes)
      }
    } else {
      spec before = dealer
      for range in first..last + 1 {
        invariant dealer.layout == layout and dealer.is_sound() and dealer.has_room()
        invariant dealer.is_inside(links.size) and dealer.spent() == before.spent()
        invariant every other in 0..layout.range_count {
          dealer.entries(other, links, side, bytes)
            == before.entries(other, links, side, bytes)
              + if first <= other < range {
                layout.entries_for(links[start..end], side, other)
              } else {
                []
              }
        }

        spec open = dealer
        dealer.close(range)
        proof closing_keeps_entries(open, dealer, range, links, side, bytes)
        spec closed = dealer
        dealer.pieces[range].push(Piece { is_given: true, start, end })
        proof giving_adds_entries(closed, dealer, range, start, end, links, side, bytes)
      }

      prove every other in 0..layout.range_count {
        layout.entries_for(links[..end], side, other)
          == layout.entries_for(links[..start], side, other)
            + if first <= other <= last {
              layout.entries_for(links[start..end], side, other)
            } else {
              []
            }
      } by {
        block_entries(layout, links, side, start, end, low, high, other)
      }
    }
  }

  proof pages_fit(dealer, links.size, links.size)
  for range in 0..layout.range_count {
    invariant dealer.layout == layout and dealer.is_sound()
    invariant dealer.is_inside(links.size) and dealer.free <= bytes.size
    invariant dealer.has_dealt(links, side, links.size, bytes)
    invariant every done in 0..range { dealer.firsts[done] == dealer.cursors[done] }

    spec before = dealer
    dealer.close(range)
    proof closing_keeps_entries(before, dealer, range, links, side, bytes)
  }

  pieces = dealer.pieces
  true
}

// The lowest and highest of the keys.
pub inline fn key_bounds(links: [Link], side: Side) -> (u32, u32) {
  claim every link in links { result.0 <= key_of(link, side) <= result.1 }
  claim links.is_empty() or links.any(link => key_of(link, side) == result.1)

  var low = u32.max_value(), high: u32 = 0
  for i, link in links {
    invariant if i == 0 {
      high == 0
    } else {
      links[..i].any(earlier => key_of(earlier, side) == high)
    }

    low = min(low, key_of(link, side))
    high = max(high, key_of(link, side))
  }

  (low, high)
}

inline fn Dealer.add_all(
  edit self,
  links: [Link],
  side: Side,
  start: Size,
  end: Size,
  edit bytes: [u8],
) {
  require end <= links.size
  proved require start <= end and @is_sound() and @has_room()
  proved require @layout.can_deal(links, side, start, end, bytes.size)
  proved require @is_inside(links.size)
    and @is_thrifty(start)
    and @has_dealt(links, side, start, bytes)
  claim @layout == old @layout and @is_sound() and @has_room()
  claim @has_dealt(links, side, end, bytes)
  claim @is_inside(links.size) and @is_thrifty(end)

  var done = start
  while @fill_page(links, side, done, end, edit bytes) is some(last) {
    invariant done <= end and @layout == old @layout and @is_sound() and @has_room()
    invariant @has_dealt(links, side, done, bytes)
    invariant start <= done and @is_inside(links.size) and @is_thrifty(done)
    decreases end - done

    range = Int(key_of(links[last], side)) >> @layout.range_bits
    spec open = self
    @close(range)
    proof closing_keeps_entries(open, self, range, links, side, bytes)
    spec closed = self
    proof pages_fit(self, last + 1, links.size)
    (@firsts[range], @cursors[range]) = (@free, @free)
    bytes.prefetch(@free)
    @free += @layout.page_size
    @limits = proof_only(@limits.with_item_at(range, @free))
    proof new_page_keeps_entries(closed, self, range, links, side, bytes)
    proof new_page_spends_nothing(closed, self, range)
    done = last + 1
  }
}

// Adds the links in `start..end`, and stops at one that fills its page.
inline fn Dealer.fill_page(
  edit self,
  links: [Link],
  side: Side,
  start: Size,
  end: Size,
  edit bytes: [u8],
) -> Int? {
  require end <= links.size
  proved require start <= end and @is_sound() and @has_room()
  proved require @layout.can_deal(links, side, start, end, bytes.size)
  proved require @is_inside(links.size)
    and @is_thrifty(start)
    and @has_dealt(links, side, start, bytes)
  claim @layout == old @layout and @is_sound() and @is_inside(links.size)
  claim if result is some(last) {
    start <= last < end
      and @is_thrifty(last + 1)
      and @is_full(@layout.range_of(links[last], side))
      and @has_dealt(links, side, last + 1, bytes)
      and @has_room_except(Int(key_of(links[last], side)) >> @layout.range_bits)
  } else {
    @has_dealt(links, side, end, bytes) and @has_room() and @is_thrifty(end)
  }

  layout = copy @layout
  edit cursors = @cursors[..]
  key_mask = (u32(1) << layout.range_bits) - 1
  page_mask = layout.page_size - 1
  last_entry = layout.page_size - word_size - layout.entry_size
  for i in start..end {
    invariant @is_sound() and @has_room() and @has_dealt(links, side, i, bytes)

    proof pages_fit(self, i, links.size)
    spec before = self
    spec old_bytes = bytes
    links.prefetch(i + block_size)
    key = key_of(links[i], side)
    entry = (u64(value_of(links[i], side)) << layout.range_bits) | u64(key & key_mask)
    edit cursor = cursors[key >> layout.range_bits]
    at = cursor
    bytes.store_le64(at, entry)
    bytes.prefetch(at + 64)
    cursor = at + layout.entry_size
    proof writing_adds_entry(before, self, links, side, i, old_bytes, bytes)
    proof writing_spends_entry(before, self, layout.range_of(links[i], side), i, links.size)
    if at & page_mask > last_entry { return i }
  }

  none
}

fn Dealer.close(edit self, range: Int) {
  proved require @has_ranges() and 0 <= range < @layout.range_count
  claim @is_closing_of(old self, range)

  (start, end) = (@firsts[range], @cursors[range])
  if start < end { @pieces[range].push(Piece { is_given: false, start, end }) }

  @firsts[range] = end
}

// Range r has the keys from `r * range_size()` up to the next range's.
pub fn Spool.range_size(self) -> Size { 1 << @layout.range_bits }

pub fn Spool.range_count(self) -> Size { @layout.range_count }

// The spool has all of these links and no others, and a range for each of their keys.
pub spec fn Spool.is_ready(self, links: [Link], side: Side, key_count: Int) -> Bool {
  0 <= key_count
    and keys_below(links, side, key_count)
    and @range_count() == key_count.ceil_div(@range_size())
    and @range_count() <= batches.most_batches
    and @holds(links, side)
}

// There are slots for the keys of a range's links, and none for the next range's.
pub spec fn Spool.has_slots(self, links: [Link], side: Side, range: Int, count: Int) -> Bool {
  0 <= range < @range_count()
    and count <= @range_size()
    and (count == @range_size() or keys_below(links, side, range * @range_size() + count))
}

pub spec fn Spool.holds(self, links: [Link], side: Side) -> Bool {
  @layout.range_count <= most_ranges
    and @parts.size == links.size.ceil_div(@layout.part_size)
    and @parts.size * @layout.part_room <= @bytes.size
    and every k, part in @parts {
      given = links.chunk_up_to(k, @layout.part_size)
      @layout.is_dealt(part, given, side, @bytes.chunk(k, @layout.part_room))
    }
}

// Counts the links of each key in a range. `links` and `side` are what the spool was filled from.
pub simd fn Spool.count_range<S: Start + Plain>(
  self,
  range: Int,
  links: [Link],
  side: Side,
  edit counts: [S],
) {
  proved require @holds(links, side) and @has_slots(links, side, range, counts.size)
  proved require links.size <= S.highest()
  claim every k, count in counts {
    count.to_int() == values_at(links, side, range * @range_size() + k).size
  }

  var no_items = List<u32>()
  counts.fill(S.from_int(0))
  spec start = Tally.of(counts, no_items)
  spec entries = @layout.entries_for(links, side, range)
  proof slots_are_keys(@layout, links, side, range)
  proof room_is_enough(start, entries, S.highest(), @range_size())
  @sweep(range, links, side, :counting, edit counts, edit no_items)
  proof slots_count(start, entries)
}

// Stretches of these sizes, from these starts, lie one after another in a list of `room` items.
pub spec fn have_room(firsts: [Int], sizes: [Int], room: Int) -> Bool {
  firsts.size == sizes.size and every k, first in firsts {
    0 <= first <= first + sizes[k] <= room and every j in 0..k { firsts[j] + sizes[j] <= first }
  }
}

// Writes the values of each key in a range to `items`, in order, from that key's place in `next`
// on.
pub simd fn Spool.place_range<S: Start + Plain>(
  self,
  range: Int,
  links: [Link],
  side: Side,
  edit next: [S],
  edit items: [u32],
) {
  spec firsts = Tally.of(old next, old items).slots
  spec sizes =
    range_list(0, firsts.size).map(k => values_at(links, side, range * @range_size() + k).size)

  proved require @holds(links, side) and @has_slots(links, side, range, next.size)
  proved require have_room(firsts, sizes, items.size) and items.size <= S.highest()
  claim every k, first in firsts {
    items[first..first + sizes[k]] == values_at(links, side, range * @range_size() + k)
  }

  spec start = Tally.of(next, items)
  spec entries = @layout.entries_for(links, side, range)
  proof slots_are_keys(@layout, links, side, range)
  proof room_is_enough(start, entries, items.size, @range_size())
  @sweep(range, links, side, :placing, edit next, edit items)
  proof slots_place(start, sizes, entries)
}

type Pass = counting | placing

// How far a pass can move a slot.
spec fn limit_of<S: Start + Plain>(pass: Pass, items: [u32]) -> Int {
  if pass is :placing { min(items.size, S.highest()) } else { S.highest() }
}

// Moves a key's slot on by one. The placing pass first writes the value where the slot says.
inline fn advance<S: Start + Plain>(pass: Pass, value: u32, edit slot: S, edit items: [u32]) {
  at = slot.to_int()
  if pass is :placing {
    items.prefetch(at)
    items[at] = value
  }

  slot = S.from_int(at + 1)
}

// Advances the slots for each of a range's links, in the order that they were given.
inline fn Spool.sweep<S: Start + Plain>(
  self,
  range: Int,
  links: [Link],
  side: Side,
  pass: Pass,
  edit slots: [S],
  edit items: [u32],
) {
  spec start = Tally.of(old slots, old items)
  spec limit = limit_of<S>(pass, old items)

  proved require @holds(links, side) and 0 <= range < @range_count() and slots.size <= @range_size()
  proved require pass is :placing or items.is_empty()
  proved require start.can_take(@layout.entries_for(links, side, range), limit, @range_size())
  claim Tally.of(slots, items) == start.after(@layout.entries_for(links, side, range))

  for k, part in @parts {
    spec done = @layout.entries_for(links.first_items(k * @layout.part_size), side, range)

    invariant Tally.of(slots, items) == start.after(done)

    given = links.chunk_up_to(k, @layout.part_size)
    bytes = @bytes.chunk(k, @layout.part_room)
    prove links.first_items((k + 1) * @layout.part_size)
      == links.first_items(k * @layout.part_size) + given
    prove @layout.is_dealt(part, given, side, bytes)
    proof links_can_be_taken(start, @layout, links, side, range, limit, (k + 1) * @layout.part_size)
    proof taking_splits(start, done, @layout.entries_for(given, side, range), limit, @range_size())
    sweep_pieces(part[range], range, given, side, bytes, @layout, pass, edit slots, edit items)
    proof tallies_join(start, done, @layout.entries_for(given, side, range))
  }
}

inline fn sweep_pieces<S: Start + Plain>(
  pieces: [Piece],
  range: Int,
  links: [Link],
  side: Side,
  bytes: [u8],
  layout: Layout,
  pass: Pass,
  edit slots: [S],
  edit items: [u32],
) {
  spec start = Tally.of(old slots, old items)
  spec limit = limit_of<S>(pass, old items)
  spec slot_count = 1 << layout.range_bits

  proved require 0 <= range < most_ranges and slots.size <= slot_count
  proved require pass is :placing or items.is_empty()
  proved require every piece in pieces {
    layout.has_whole_entries(piece) and layout.is_inside(piece, links.size, bytes.size)
  }

  proved require start.can_take(
    layout.in_pieces(pieces, range, links, side, bytes),
    limit,
    slot_count,
  )
  claim Tally.of(slots, items) == start.after(layout.in_pieces(pieces, range, links, side, bytes))

  first_key = u32(range << layout.range_bits)
  for k, piece in pieces {
    spec done = layout.in_pieces(pieces[..k], range, links, side, bytes)

    invariant Tally.of(slots, items) == start.after(done)

    spec own = layout.in_piece(piece, range, links, side, bytes)
    proof tallies_join(start, done, own)
    proof pieces_can_be_taken(start, layout, pieces, range, links, side, bytes, limit, k + 1)
    proof taking_splits(start, done, own, limit, slot_count)
    if piece.is_given {
      given = links[piece.start..piece.end]
      proof other_ranges_are_ignored(Tally.of(slots, items), layout, given, side, range, limit)
      if side is :from {
        sweep_given(given, :from, first_key, pass, edit slots, edit items)
      } else {
        sweep_given(given, :to, first_key, pass, edit slots, edit items)
      }
    } else {
      next = if pieces.get(k + 1) is some(later) and not later.is_given { later } else { piece }
      entries = bytes[piece.start..piece.end - layout.entry_size + word_size]
      sweep_entries(entries, bytes[next.start..], layout, pass, edit slots, edit items)
    }
  }
}

inline fn sweep_given<S: Start + Plain>(
  links: [Link],
  side: Side,
  first_key: u32,
  pass: Pass,
  edit slots: [S],
  edit items: [u32],
) {
  spec start = Tally.of(old slots, old items)
  spec limit = limit_of<S>(pass, old items)

  proved require pass is :placing or items.is_empty()
  proved require start.can_take(entries_from(links, side, first_key), limit, 0)
  claim Tally.of(slots, items) == start.after(entries_from(links, side, first_key))

  for i, link in links {
    invariant Tally.of(slots, items) == start.after(entries_from(links[..i], side, first_key))

    spec entry = Entry { slot: key_of(link, side) - first_key, value: value_of(link, side) }
    prove entries_from(links[..i + 1], side, first_key)
      == entries_from(links[..i], side, first_key) + [entry]
    proof given_can_be_taken(start, links, side, first_key, limit, i + 1)
    links.prefetch(i + 256)
    if edit slots.get(Int(key_of(link, side)) - first_key) is some(slot) {
      advance(pass, value_of(link, side), edit slot, edit items)
    }
  }
}

// It prefetches the `next` piece as it goes, since that's on another page.
inline fn sweep_entries<S: Start + Plain>(
  entries: [u8],
  next: [u8],
  layout: Layout,
  pass: Pass,
  edit slots: [S],
  edit items: [u32],
) {
  spec start = Tally.of(old slots, old items)
  spec limit = limit_of<S>(pass, old items)
  spec size = entries.size + layout.entry_size - word_size

  proved require pass is :placing or items.is_empty()
  proved require size >= 0 and size % layout.entry_size == 0
  proved require start.can_take(layout.decode(entries[..size]), limit, 1 << layout.range_bits)
  claim Tally.of(slots, items) == start.after(layout.decode(entries[..size]))

  key_mask = (u64(1) << layout.range_bits) - 1
  value_mask = u32.wrap((u64(1) << (layout.entry_size * 8 - layout.range_bits)) - 1)
  var at: Size = 0
  while at <= entries.size - word_size {
    invariant at % layout.entry_size == 0 and (at == 0 or at <= size)
    invariant Tally.of(slots, items) == start.after(layout.decode(entries[..at]))

    next.prefetch(at)
    entry = entries.load_le64(at)
    value = u32.wrap(entry >> layout.range_bits) & value_mask
    spec read = Entry { slot: Int(entry & key_mask), value }
    proof next_entry(layout, entries, at)
    proof bytes_can_be_taken(start, layout, entries, at + layout.entry_size, size, limit)
    prove Tally.of(slots, items).allows(read, limit, 1 << layout.range_bits)
    advance(pass, value, edit slots[Int(entry & key_mask)], edit items)
    at += layout.entry_size
  }
}
