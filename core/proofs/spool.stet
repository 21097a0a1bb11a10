// Why a spool gives back the links that it was filled from.
part of spool

// What's kept of a link: its key's place in its range, and its value.
spec data Entry { slot: Int, value: u32 }

spec fn Layout.value_limit(self) -> Int { 1 << (8 * @entry_size - @range_bits) }

spec fn Layout.fits(self, links: [Link], side: Side) -> Bool {
  values_below(links, side, @value_limit())
}

spec fn Layout.range_of(self, link: Link, side: Side) -> Int {
  Int(key_of(link, side)) >> @range_bits
}

spec fn Layout.entry_for(self, link: Link, side: Side) -> Entry {
  slot = key_of(link, side) - (@range_of(link, side) << @range_bits)
  Entry { slot, value: value_of(link, side) }
}

spec fn Layout.entries_for(self, links: [Link], side: Side, range: Int) -> [Entry] {
  links.filter(link => @range_of(link, side) == range).map(link => @entry_for(link, side))
}

// Reads the entry that's in the low bytes of a word.
spec fn Layout.entry_in(self, word: u64) -> Entry {
  opaque
  value_mask = u32.wrap(u64(@value_limit() - 1))
  Entry {
    slot: Int(word & u64((1 << @range_bits) - 1)),
    value: u32.wrap(word >> @range_bits) & value_mask,
  }
}

// The word that starts with these bytes, and then has zeros.
spec fn word_of(bytes: [u8]) -> u64 {
  opaque
  u64(bytes.get(0) else 0)
    | (u64(bytes.get(1) else 0) <<% 8)
    | (u64(bytes.get(2) else 0) <<% 16)
    | (u64(bytes.get(3) else 0) <<% 24)
    | (u64(bytes.get(4) else 0) <<% 32)
    | (u64(bytes.get(5) else 0) <<% 40)
    | (u64(bytes.get(6) else 0) <<% 48)
}

spec fn Layout.decode(self, bytes: [u8]) -> [Entry] {
  decreases bytes.size

  last = bytes.size - @entry_size
  if last < 0 { return [] }
  @decode(bytes[..last]) + [@entry_in(word_of(bytes[last..]))]
}

spec fn stretch<T: Exact>(items: [T], start: Int, end: Int) -> [T] {
  if 0 <= start <= end <= items.size { items[start..end] } else { [] }
}

spec fn Layout.in_piece(
  self,
  piece: Piece,
  range: Int,
  links: [Link],
  side: Side,
  bytes: [u8],
) -> [Entry] {
  if piece.is_given {
    @entries_for(stretch(links, piece.start, piece.end), side, range)
  } else {
    @decode(stretch(bytes, piece.start, piece.end))
  }
}

spec fn Layout.in_pieces(
  self,
  pieces: [Piece],
  range: Int,
  links: [Link],
  side: Side,
  bytes: [u8],
) -> [Entry] {
  decreases pieces.size

  last = pieces.last() else return []
  @in_pieces(pieces[..pieces.size - 1], range, links, side, bytes)
    + @in_piece(last, range, links, side, bytes)
}

spec fn Layout.has_whole_entries(self, piece: Piece) -> Bool {
  piece.is_given or (0 <= piece.start <= piece.end and (piece.end - piece.start) % @entry_size == 0)
}

// Each range's pieces have just that range's links, in order.
spec fn Layout.is_dealt(
  self,
  pieces: [List<Piece>],
  links: [Link],
  side: Side,
  bytes: [u8],
) -> Bool {
  opaque
  pieces.size == @range_count and every range, own in pieces {
    @in_pieces(own, range, links, side, bytes) == @entries_for(links, side, range)
      and every piece in own {
        @has_whole_entries(piece) and @is_inside(piece, links.size, bytes.size)
      }
  }
}

// A piece's last entry can be read as a whole word.
spec fn Layout.is_inside(self, piece: Piece, link_count: Int, room: Int) -> Bool {
  if piece.is_given {
    0 <= piece.start <= piece.end <= link_count
  } else {
    0 <= piece.start < piece.end and piece.end - @entry_size + word_size <= room
  }
}

// Dealing

spec fn Dealer.has_ranges(self) -> Bool {
  count = @layout.range_count
  @firsts.size == count
    and @cursors.size == count
    and @limits.size == count
    and @pieces.size == count
}

// No later write can touch a stored piece, whether it's open or closed.
spec fn Dealer.is_sound(self) -> Bool {
  (count, page_size) = (@layout.range_count, @layout.page_size)
  @has_ranges()
    and @free % page_size == 0
    and (every range in 0..count {
      0 <= @limits[range] - page_size <= @firsts[range] <= @cursors[range] < @limits[range] <= @free
        and @limits[range] % page_size == 0
        and (@cursors[range] - @firsts[range]) % @layout.entry_size == 0
    })
    and (every a in 0..count {
      every b in 0..count {
        a == b or @limits[a] <= @limits[b] - page_size or @limits[b] <= @limits[a] - page_size
      }
    })
    and every range in 0..count {
      every piece in @pieces[range] {
        @layout.has_whole_entries(piece) and @is_out_of_the_way(piece)
      }
    }
}

spec fn Dealer.is_out_of_the_way(self, piece: Piece) -> Bool {
  piece.is_given
    or (piece.end <= @free and every range in 0..min(@cursors.size, @limits.size) {
      piece.end <= @cursors[range] or @limits[range] <= piece.start
    })
}

spec fn Dealer.has_room_except(self, full: Int) -> Bool {
  every range in 0..min(@cursors.size, @limits.size) {
    range == full or @cursors[range] + word_size <= @limits[range]
  }
}

spec fn Dealer.has_room(self) -> Bool { @has_room_except(-1) }

// All that a range has so far.
spec fn Dealer.entries(self, range: Int, links: [Link], side: Side, bytes: [u8]) -> [Entry] {
  if not (@has_ranges() and 0 <= range < @layout.range_count) { return [] }
  @layout.in_pieces(@pieces[range], range, links, side, bytes)
    + @layout.decode(stretch(bytes, @firsts[range], @cursors[range]))
}

spec fn Dealer.has_dealt(self, links: [Link], side: Side, done: Int, bytes: [u8]) -> Bool {
  if @layout.fits(links, side) {
    every range in 0..@layout.range_count {
      @entries(range, links, side, bytes)
        == @layout.entries_for(stretch(links, 0, done), side, range)
    }
  }
}

spec fn Dealer.is_closing_of(self, open: Dealer, range: Int) -> Bool {
  0 <= range < min(open.firsts.size, open.cursors.size) and {
    piece = Piece { is_given: false, start: open.firsts[range], end: open.cursors[range] }
    (@layout, @cursors, @limits, @free) == (open.layout, open.cursors, open.limits, open.free)
      and @firsts == open.firsts.with_item_at(range, piece.end)
      and if piece.start < piece.end {
        @adds_piece(open, range, piece)
      } else {
        @pieces == open.pieces
      }
  }
}

spec fn Dealer.adds_piece(self, before: Dealer, range: Int, piece: Piece) -> Bool {
  @pieces.size == before.pieces.size and every other, own in before.pieces {
    @pieces[other] == if other == range { own + [piece] } else { own }
  }
}

proof fn closing_keeps_entries(
  open: Dealer,
  closed: Dealer,
  range: Int,
  links: [Link],
  side: Side,
  bytes: [u8],
) {
  require open.is_sound() and closed.is_closing_of(open, range)
  claim closed.is_sound()
  claim every other in 0..open.layout.range_count {
    closed.entries(other, links, side, bytes) == open.entries(other, links, side, bytes)
  }
}

proof fn giving_adds_entries(
  before: Dealer,
  after: Dealer,
  range: Int,
  start: Size,
  end: Size,
  links: [Link],
  side: Side,
  bytes: [u8],
) {
  require before.is_sound()
    and 0 <= range < before.layout.range_count
    and start <= end <= links.size
  require before.firsts[range] == before.cursors[range]
  require (after.layout, after.firsts, after.cursors, after.limits, after.free)
    == (before.layout, before.firsts, before.cursors, before.limits, before.free)
  require after.adds_piece(before, range, Piece { is_given: true, start, end })
  claim after.is_sound()
  claim every other in 0..before.layout.range_count {
    after.entries(other, links, side, bytes)
      == before.entries(other, links, side, bytes)
        + if other == range {
          before.layout.entries_for(links[start..end], side, range)
        } else {
          []
        }
  }
}

proof fn block_entries(
  layout: Layout,
  links: [Link],
  side: Side,
  start: Int,
  end: Int,
  low: u32,
  high: u32,
  range: Int,
) {
  require 0 <= start <= end <= links.size
  require every link in links[start..end] { low <= key_of(link, side) <= high }
  claim layout.entries_for(links[..end], side, range)
    == layout.entries_for(links[..start], side, range)
      + if Int(low) >> layout.range_bits <= range <= Int(high) >> layout.range_bits {
        layout.entries_for(links[start..end], side, range)
      } else {
        []
      }

  prove every link in links[start..end] {
    Int(low) >> layout.range_bits <= layout.range_of(link, side) <= Int(high) >> layout.range_bits
  }
}

proof fn new_page_keeps_entries(
  before: Dealer,
  after: Dealer,
  range: Int,
  links: [Link],
  side: Side,
  bytes: [u8],
) {
  require before.is_sound() and 0 <= range < before.layout.range_count
  require before.firsts[range] == before.cursors[range]
  require after.layout == before.layout and after.pieces == before.pieces
  require after.free == before.free + before.layout.page_size
  require after.firsts == before.firsts.with_item_at(range, before.free)
  require after.cursors == before.cursors.with_item_at(range, before.free)
  require after.limits == before.limits.with_item_at(range, after.free)
  claim after.is_sound()
  claim every other in 0..before.layout.range_count {
    after.entries(other, links, side, bytes) == before.entries(other, links, side, bytes)
  }
}

spec fn Layout.word_for(self, link: Link, side: Side) -> u64 {
  (u64(value_of(link, side)) <<% @range_bits)
    | u64(key_of(link, side) & u32((1 << @range_bits) - 1))
}

proof fn word_reads_back(layout: Layout, link: Link, side: Side) {
  require value_of(link, side) < layout.value_limit()
  claim layout.entry_in(layout.word_for(link, side)) == layout.entry_for(link, side)
}

// A word's spare bytes don't matter.
proof fn entry_is_low_bytes(layout: Layout, bytes: [u8], at: Int) {
  require 0 <= at and at + word_size <= bytes.size <= 1 << 48
  claim layout.entry_in(bytes.load_le64(at))
    == layout.entry_in(word_of(bytes[at..at + layout.entry_size]))

  word = bytes.load_le64(at)
  low = word & u64((1 << (8 * layout.entry_size)) - 1)
  prove word_of(bytes[at..at + layout.entry_size]) == low
}

proof fn pieces_are_untouched(
  layout: Layout,
  pieces: [Piece],
  range: Int,
  links: [Link],
  side: Side,
  before: [u8],
  after: [u8],
) {
  require every piece in pieces {
    piece.is_given
      or stretch(after, piece.start, piece.end) == stretch(before, piece.start, piece.end)
  }

  claim layout.in_pieces(pieces, range, links, side, after)
    == layout.in_pieces(pieces, range, links, side, before)
}

proof fn place_in_page(layout: Layout, at: Int, limit: Int) {
  require limit % layout.page_size == 0
    and 0 <= limit - layout.page_size <= at < limit <= Int.max_value()
  claim at & (layout.page_size - 1) == at - (limit - layout.page_size)
  claim at % layout.page_size == at - (limit - layout.page_size)
}

proof fn writing_adds_entry(
  before: Dealer,
  after: Dealer,
  links: [Link],
  side: Side,
  i: Int,
  old_bytes: [u8],
  bytes: [u8],
) {
  spec layout = before.layout
  spec range = layout.range_of(links[i], side)
  spec at = before.cursors[range]

  require 0 <= i < links.size
    and before.is_sound()
    and before.has_room()
    and range < layout.range_count
  require before.has_dealt(links, side, i, old_bytes)
  require (after.layout, after.firsts, after.limits, after.free, after.pieces)
    == (before.layout, before.firsts, before.limits, before.free, before.pieces)
  require after.cursors == before.cursors.with_item_at(range, at + layout.entry_size)
  require at + word_size <= bytes.size and bytes.size == old_bytes.size and bytes.size <= 1 << 48
  require bytes.load_le64(at) == layout.word_for(links[i], side)
  require every p in 0..bytes.size { at <= p < at + word_size or bytes[p] == old_bytes[p] }

  claim after.is_sound() and after.has_dealt(links, side, i + 1, bytes)
  claim after.has_room_except(range)
  claim if at & (layout.page_size - 1) <= layout.page_size - word_size - layout.entry_size {
    after.has_room()
  }

  place_in_page(layout, at, before.limits[range])
  prove after.is_sound()
  if layout.fits(links, side) {
    word_reads_back(layout, links[i], side)
    entry_is_low_bytes(layout, bytes, at)
    prove links[..i + 1] == links[..i] + [links[i]]
    prove every other in 0..layout.range_count {
      after.entries(other, links, side, bytes) == layout.entries_for(links[..i + 1], side, other)
    } by {
      pieces_are_untouched(layout, before.pieces[other], other, links, side, old_bytes, bytes)
      (first, cursor) = (before.firsts[other], before.cursors[other])
      prove stretch(bytes, first, cursor) == stretch(old_bytes, first, cursor)
      if other == range {
        open = bytes[first..at + layout.entry_size]
        prove open[..at - first] == bytes[first..at]
          and open[at - first..] == bytes[at..at + layout.entry_size]
        prove layout.decode(open)
          == layout.decode(bytes[first..at]) + [layout.entry_for(links[i], side)]
      }
    }
  }
}

// Why a part never runs out of pages

// The bytes that a page has been charged for by the time that it's full.
spec fn Layout.page_worth(self) -> Int { @page_size - word_size }

// Each range may waste two pages: the start of its first, and the end of its last.
spec fn Layout.allowance(self, link_count: Int) -> Int {
  2 * @range_count * @page_worth() + link_count * @entry_size
}

spec fn Layout.has_room_for(self, link_count: Int) -> Bool {
  @part_room % @page_size == 0
    and @allowance(link_count) < (@part_room / @page_size + 1) * @page_worth()
}

spec fn Layout.can_deal(self, links: [Link], side: Side, start: Int, end: Int, room: Int) -> Bool {
  @has_room_for(links.size) and room == @part_room and every i, link in links {
    if start <= i < end { @range_of(link, side) < @range_count }
  }
}

spec fn Layout.depths(self, cursors: [Int]) -> Int { cursors.sum(cursor => cursor % @page_size) }

spec fn Dealer.spent(self) -> Int {
  @free / @layout.page_size * @layout.page_worth() + @layout.depths(@cursors)
}

spec fn Dealer.is_thrifty(self, done: Int) -> Bool { @spent() <= @layout.allowance(done) }

spec fn Dealer.is_full(self, range: Int) -> Bool {
  @cursors.get(range) is some(cursor) and cursor % @layout.page_size > @layout.page_worth()
}

spec fn Dealer.is_inside(self, link_count: Int) -> Bool {
  @has_ranges() and every range in 0..@layout.range_count {
    (@firsts[range] == @cursors[range]
        or @cursors[range] - @layout.entry_size + word_size <= @limits[range])
      and every piece in @pieces[range] { @layout.is_inside(piece, link_count, @free) }
  }
}

proof fn pages_are_enough(page_size: PageSize, entry_size: EntrySize, link_count: Size) {
  claim link_count * entry_size
    < (link_count / ((page_size - word_size) / entry_size) + 1) * (page_size - word_size)
}

proof fn first_pages_have_room(layout: Layout, cursors: [Int]) {
  require every cursor in cursors { cursor % layout.page_size <= layout.page_worth() }
  decreases cursors.size
  claim layout.depths(cursors) <= cursors.size * layout.page_worth()

  if cursors.size > 0 { first_pages_have_room(layout, cursors[..cursors.size - 1]) }
}

proof fn pages_fit(dealer: Dealer, done: Int, link_count: Int) {
  spec layout = dealer.layout

  require dealer.is_sound() and dealer.is_thrifty(done)
  require done <= link_count and layout.has_room_for(link_count)

  claim dealer.free <= layout.part_room
}

proof fn writing_spends_entry(
  before: Dealer,
  after: Dealer,
  range: Int,
  done: Int,
  link_count: Int,
) {
  spec layout = before.layout
  spec at = before.cursors[range]

  require before.is_sound() and before.has_room() and 0 <= range < layout.range_count
  require before.is_thrifty(done) and before.is_inside(link_count) and before.free <= 1 << 56
  require (after.layout, after.firsts, after.limits, after.free, after.pieces)
    == (before.layout, before.firsts, before.limits, before.free, before.pieces)
  require after.cursors == before.cursors.with_item_at(range, at + layout.entry_size)

  claim after.is_thrifty(done + 1) and after.is_inside(link_count)
  claim after.is_full(range)
    == (at & (layout.page_size - 1) > layout.page_worth() - layout.entry_size)

  place_in_page(layout, at, before.limits[range])
  place_in_page(layout, at + layout.entry_size, before.limits[range])
}

proof fn new_page_spends_nothing(before: Dealer, after: Dealer, range: Int) {
  spec layout = before.layout

  require before.is_full(range) and before.free % layout.page_size == 0 and before.free >= 0
  require after.layout == layout and after.free == before.free + layout.page_size
  require after.cursors == before.cursors.with_item_at(range, before.free)

  claim after.spent() <= before.spent()
}

// Sweeping

// Where each of a range's keys has got to, and the values that have been placed.
spec data Tally { slots: List<Int>, items: List<u32> }

spec fn Tally.of<S: Start + Plain>(slots: [S], items: [u32]) -> Tally {
  Tally { slots: slots.map(slot => slot.to_int()), items }
}

spec fn Tally.advanced(self, entry: Entry) -> Tally {
  at = @slots.get(entry.slot) else return self
  Tally {
    slots: @slots.with_item_at(entry.slot, at + 1),
    items: if 0 <= at < @items.size { @items.with_item_at(at, entry.value) } else { @items },
  }
}

spec fn Tally.after(self, entries: [Entry]) -> Tally {
  decreases entries.size
  claim result.slots.size == @slots.size and result.items.size == @items.size

  last = entries.last() else return self
  @after(entries[..entries.size - 1]).advanced(last)
}

spec fn entries_from(links: [Link], side: Side, first_key: Int) -> [Entry] {
  links.map(link => Entry { slot: key_of(link, side) - first_key, value: value_of(link, side) })
}

spec fn values_in(entries: [Entry], slot: Int) -> [u32] {
  entries.filter(entry => entry.slot == slot).map(entry => entry.value)
}

proof fn next_entry(layout: Layout, bytes: [u8], at: Int) {
  require 0 <= at and at + word_size <= bytes.size <= 1 << 48
  claim layout.decode(bytes[..at + layout.entry_size])
    == layout.decode(bytes[..at]) + [layout.entry_in(bytes.load_le64(at))]

  entry_is_low_bytes(layout, bytes, at)
}

proof fn tallies_join(start: Tally, first: [Entry], second: [Entry]) {
  decreases second.size
  claim start.after(first + second) == start.after(first).after(second)

  if second.size > 0 { tallies_join(start, first, second[..second.size - 1]) }
}

proof fn other_ranges_are_ignored(
  start: Tally,
  layout: Layout,
  links: [Link],
  side: Side,
  range: Int,
  limit: Int,
) {
  require start.slots.size <= 1 << layout.range_bits
  decreases links.size
  claim if start.can_take(layout.entries_for(links, side, range), limit, 1 << layout.range_bits) {
    start.can_take(entries_from(links, side, range << layout.range_bits), limit, 0)
  }

  claim start.after(entries_from(links, side, range << layout.range_bits))
    == start.after(layout.entries_for(links, side, range))

  if links.last() is some(last) {
    rest = links[..links.size - 1]
    other_ranges_are_ignored(start, layout, rest, side, range, limit)
    entry = Entry {
      slot: key_of(last, side) - (range << layout.range_bits),
      value: value_of(last, side),
    }

    prove entries_from(links, side, range << layout.range_bits)
      == entries_from(rest, side, range << layout.range_bits) + [entry]
    prove (layout.range_of(last, side) == range) == (0 <= entry.slot < 1 << layout.range_bits)
    prove layout.entries_for(links, side, range)
      == layout.entries_for(rest, side, range)
        + if layout.range_of(last, side) == range { [entry] } else { [] }
  }
}

proof fn slots_are_keys(layout: Layout, links: [Link], side: Side, range: Int) {
  claim every slot in 0..1 << layout.range_bits {
    values_in(layout.entries_for(links, side, range), slot)
      == values_at(links, side, range * (1 << layout.range_bits) + slot)
  } by {
    slot_is_key(layout, links, side, range, slot)
  }
}

proof fn slot_is_key(layout: Layout, links: [Link], side: Side, range: Int, slot: Int) {
  require 0 <= slot < 1 << layout.range_bits
  decreases links.size
  claim values_in(layout.entries_for(links, side, range), slot)
    == values_at(links, side, range * (1 << layout.range_bits) + slot)

  if links.last() is some(last) {
    slot_is_key(layout, links[..links.size - 1], side, range, slot)
    prove links == links[..links.size - 1] + [last]
    prove (key_of(last, side) == range * (1 << layout.range_bits) + slot)
      == (layout.range_of(last, side) == range and layout.entry_for(last, side).slot == slot)
  }
}

proof fn slots_count(start: Tally, entries: [Entry]) {
  decreases entries.size
  claim every slot, first in start.slots {
    start.after(entries).slots[slot] == first + values_in(entries, slot).size
  }

  if entries.last() is some(last) { slots_count(start, entries[..entries.size - 1]) }
}

proof fn slots_place(start: Tally, sizes: [Int], entries: [Entry]) {
  require have_room(start.slots, sizes, start.items.size)
  require every slot, size in sizes { values_in(entries, slot).size <= size }
  decreases entries.size
  claim every slot, first in start.slots {
    start.after(entries).items[first..first + values_in(entries, slot).size]
      == values_in(entries, slot)
  }

  if entries.last() is some(last) {
    rest = entries[..entries.size - 1]
    prove entries == rest + [last]
    prove every slot in 0..sizes.size {
      values_in(entries, slot)
        == values_in(rest, slot) + if last.slot == slot { [last.value] } else { [] }
    }

    slots_place(start, sizes, rest)
    slots_count(start, rest)
  }
}

// Why a sweep stays inside its lists

// The entry's slot is still below the limit. It can only be missing if it's not in `0..slot_count`.
spec fn Tally.allows(self, entry: Entry, limit: Int, slot_count: Int) -> Bool {
  if @slots.get(entry.slot) is some(at) {
    0 <= at < limit
  } else {
    not 0 <= entry.slot < slot_count
  }
}

spec fn Tally.can_take(self, entries: [Entry], limit: Int, slot_count: Int) -> Bool {
  decreases entries.size

  last = entries.last() else return true
  rest = entries[..entries.size - 1]
  @can_take(rest, limit, slot_count) and @after(rest).allows(last, limit, slot_count)
}

proof fn room_is_enough(start: Tally, entries: [Entry], limit: Int, slot_count: Int) {
  require every entry in entries { 0 <= entry.slot < start.slots.size }
  require every slot, first in start.slots {
    0 <= first and first + values_in(entries, slot).size <= limit
  }

  decreases entries.size
  claim start.can_take(entries, limit, slot_count)

  if entries.last() is some(last) {
    rest = entries[..entries.size - 1]

    room_is_enough(start, rest, limit, slot_count)
    slots_count(start, rest)
  }
}

proof fn taking_splits(start: Tally, first: [Entry], second: [Entry], limit: Int, slot_count: Int) {
  require start.can_take(first + second, limit, slot_count)
  decreases second.size
  claim start.can_take(first, limit, slot_count)
    and start.after(first).can_take(second, limit, slot_count)

  if second.size > 0 {
    rest = second[..second.size - 1]
    taking_splits(start, first, rest, limit, slot_count)
  }
}

proof fn links_can_be_taken(
  start: Tally,
  layout: Layout,
  links: [Link],
  side: Side,
  range: Int,
  limit: Int,
  count: Int,
) {
  spec slot_count = 1 << layout.range_bits
  spec first = links[..min(count, links.size)]

  require count >= 0 and start.can_take(layout.entries_for(links, side, range), limit, slot_count)

  claim start.can_take(layout.entries_for(first, side, range), limit, slot_count)

  rest = links[first.size..]
  (ours, others) = (layout.entries_for(first, side, range), layout.entries_for(rest, side, range))
  taking_splits(start, ours, others, limit, slot_count)
}

proof fn pieces_can_be_taken(
  start: Tally,
  layout: Layout,
  pieces: [Piece],
  range: Int,
  links: [Link],
  side: Side,
  bytes: [u8],
  limit: Int,
  count: Int,
) {
  spec slot_count = 1 << layout.range_bits

  require 0 <= count <= pieces.size
  require start.can_take(layout.in_pieces(pieces, range, links, side, bytes), limit, slot_count)
  decreases pieces.size

  claim start.can_take(
    layout.in_pieces(pieces[..count], range, links, side, bytes),
    limit,
    slot_count,
  )

  if count < pieces.size {
    rest = pieces[..pieces.size - 1]
    last = layout.in_piece(pieces[pieces.size - 1], range, links, side, bytes)
    taking_splits(start, layout.in_pieces(rest, range, links, side, bytes), last, limit, slot_count)
    pieces_can_be_taken(start, layout, rest, range, links, side, bytes, limit, count)
  }
}

proof fn given_can_be_taken(
  start: Tally,
  links: [Link],
  side: Side,
  first_key: Int,
  limit: Int,
  count: Int,
) {
  require 0 <= count <= links.size
    and start.can_take(entries_from(links, side, first_key), limit, 0)
  claim start.can_take(entries_from(links[..count], side, first_key), limit, 0)
}

proof fn bytes_can_be_taken(
  start: Tally,
  layout: Layout,
  bytes: [u8],
  end: Int,
  size: Int,
  limit: Int,
) {
  spec slot_count = 1 << layout.range_bits

  require 0 <= end <= size <= bytes.size
    and end % layout.entry_size == 0
    and size % layout.entry_size == 0
  require start.can_take(layout.decode(bytes[..size]), limit, slot_count)
  decreases size

  claim start.can_take(layout.decode(bytes[..end]), limit, slot_count)

  if end < size {
    last = size - layout.entry_size
    bytes_can_be_taken(start, layout, bytes, end, last, limit)
  }
}
