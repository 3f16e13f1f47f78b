// Sorts links by the blocks of their ends, so that the thread that builds a block finds its own.
part proofs/grid

import ./counting { Runs, are_starts, counting_sort, run_of }
import ./links { Link, Links, have_no_loops, max_packed_weight, total_between, unpack, weight_from }

// A block is 2^BlockBits nodes in a row.
pub type BlockBits = Int where 0 <= it <= 31

pub inline fn block_of(node: Int, bits: BlockBits) -> Int { node >> bits }
pub inline fn place_of(node: Int, bits: BlockBits) -> Int { node & ((1 << bits) - 1) }

// A *word* is a link in four bytes: its weight less one, above the higher end's place and the lower
// end's.
inline fn word_of(low: u32, high: u32, weight: Int, bits: BlockBits) -> u32 {
  proved require 0 < weight <= heaviest_word(bits)
  claim low_place(result, bits) == place_of(low, bits)
  claim high_place(result, bits) == place_of(high, bits)
  claim word_weight(result, bits) == weight

  u32.wrap(((((weight - 1) << bits) | place_of(high, bits)) << bits) | place_of(low, bits))
}

inline fn low_place(word: u32, bits: BlockBits) -> Int { place_of(word, bits) }
inline fn high_place(word: u32, bits: BlockBits) -> Int { place_of(word >> bits, bits) }
inline fn word_weight(word: u32, bits: BlockBits) -> Int { Int((word >> bits) >> bits) + 1 }

pub inline fn heaviest_word(bits: BlockBits) -> Int {
  if bits > 16 { 0 } else { min(1 << (32 - 2 * bits), max_packed_weight) }
}

pub data Layout { bits: BlockBits, block_count: Size }

// The cell for two blocks, where low <= high. They're in order of `low`, and then of `high`.
inline fn Layout.cell_of(self, low: Int, high: Int) -> Int {
  claim result == @cell_number(low, high)

  ((low * (2 * @block_count - low - 1)) >> 1) + high
}

// Links, sorted into a cell for each pair of blocks. A link is only kept once, and its cell gives
// the high bits of both its ends.
pub type Grid {
  pub readonly layout: Layout,
  packed: List<u32>,
  starts: List<Int>,  // Of each cell in `packed`.
  wide: List<Link>,   // Those that don't fit, in both directions, in order of the block of `a`.
  wide_starts: List<Int>,
}
  claim every cell in 0..@starts.size - 1 {
    @starts[cell] <= @starts[cell + 1] and @layout.are_light(run_of(@packed, @starts, cell))
  }
  claim @layout.are_by_block(@wide, @wide_starts)

// The weight between two nodes, as the block of `a` reads it back.
pub spec fn Grid.between(self, a: u32, b: u32) -> Int {
  @packed_from_to(a, b) + @packed_from_to(b, a) + @wide_from_to(a, b)
}

// No link is lost or miscounted.
pub spec fn Grid.holds(self, pieces: [Links], node_of: [u32]) -> Bool {
  have_no_loops(pieces, node_of) and every a: u32 {
    every b: u32 { @between(a, b) == total_between(pieces, node_of, a, b) }
  }
}

// The blocks before `end` read back what they did from the earlier grid.
pub spec fn Grid.keeps(self, earlier: Grid, end: Int) -> Bool {
  @layout == earlier.layout and every a: u32 {
    every b: u32 {
      if block_of(a, @layout.bits) < end { @between(a, b) == earlier.between(a, b) }
    }
  }
}

// Replaces each end n of the links with node_of[n].
pub simd fn Grid.of(take pieces: List<Links>, node_of: [u32], layout: Layout) -> Grid {
  proved require layout.has_all(node_of)
  claim result.layout == layout and result.holds(pieces, node_of)

  var counts = List.filled(layout.cell_of(layout.block_count, layout.block_count), 0)
  var filed = List<List<u64>>(), wide = List<Link>()
  for at, piece in take pieces {
    spec done = (old pieces)[..at]

    invariant layout.are_valid(joined(filed), wide) and are_counts(counts, joined(filed))
    invariant have_no_loops(done, node_of)
    invariant every a: u32 {
      every b: u32 {
        layout.held(joined(filed), wide, a, b) == done.sum(each => each.between(node_of, a, b))
      }
    }

    entries = layout.file(piece, node_of, edit wide)
    for i, entry in entries {
      invariant are_counts(counts, joined(filed) + entries[..i])

      counts[Int(entry >> 32)] += 1
    }

    filed.push(entries)
  }

  (packed, starts) = layout.sort_entries(filed, counts)
  (both_ways, wide_starts) = layout.sort_wide(wide)
  Grid { layout, packed, starts, wide: both_ways, wide_starts }
}

// Rewrites each packed link in place as an *entry*, which has its cell above its four bytes. The
// links that don't fit go in `wide`.
inline fn Layout.file(self, take piece: Links, node_of: [u32], edit wide: List<Link>) -> List<u64> {
  require @block_count <= 1 << 16
  proved require @has_all(node_of), wide.all(link => link.weight > 0)
  claim @are_valid(result, wide) and every node: u32 { piece.between(node_of, node, node) == 0 }
  claim @holds(result, wide, old wide, piece.list(), node_of)

  spec links = piece.list()
  (packed, unpacked) = piece.into_parts()
  spec source = packed
  wide.append(unpacked.map(link => rename(link, node_of)))
  spec first_wide = wide
  prove @holds([], wide, old wide, unpacked, node_of)

  heaviest = heaviest_word(@bits)
  var words = packed, kept = 0
  for i in 0..words.size {
    invariant 0 <= kept <= i and words.size == source.size and words[i..] == source[i..]
    invariant @holds(words[..kept], wide, first_wide, links[..i], node_of)
    invariant every link in links[..i] { link.renamed(node_of).a != link.renamed(node_of).b }

    later = unpack(words[min(i + 32, words.size - 1)])
    node_of.prefetch(later.a)
    node_of.prefetch(later.b)

    link = rename(unpack(words[i]), node_of)
    prove link == links[i].renamed(node_of)
    if link.weight > heaviest {
      wide.push(link)
      continue
    }

    spec done = words[..kept]
    words[kept] = @entry_of(link)
    kept += 1
    prove words[..kept] == done + [words[kept - 1]]
  }

  prove links == links[..words.size] + unpacked
  words.truncate(kept)
  words
}

inline fn rename(link: Link, node_of: [u32]) -> Link {
  claim result == link.renamed(node_of) and result.a != result.b
  claim node_of.has(result.a) and node_of.has(result.b)

  (a, b) = (node_of[link.a], node_of[link.b])
  if a == b { panic("a link joins two different nodes") }
  Link { a, b, weight: link.weight }
}

inline fn Layout.entry_of(self, link: Link) -> u64 {
  proved require 0 < link.weight <= heaviest_word(@bits), @block_count <= 1 << 16
  proved require @has(link.a), @has(link.b)
  claim @is_light(u32.wrap(result))
  claim every a: u32 {
    every b: u32 {
      @entry_from_to(result, a, b) + @entry_from_to(result, b, a) == link.between(a, b)
    }
  }

  (low, high) = (min(link.a, link.b), max(link.a, link.b))
  cell = @cell_of(block_of(low, @bits), block_of(high, @bits))
  word = word_of(low, high, link.weight, @bits)
  entry = (u64(cell) << 32) | u64(word)
  prove entry >> 32 == cell and u32.wrap(entry) == word
  prove every a: u32 {
    every b: u32 {
      @entry_from_to(entry, a, b) == if a == low and b == high { link.weight } else { 0 }
    }
  } by {
    an_entry_has_one_pair(self, low, high, a, b)
  }

  entry
}

// Returns the entries' words, and where each cell starts.
inline fn Layout.sort_entries(
  self,
  take filed: List<List<u64>>,
  counts: [Int],
) -> (List<u32>, List<Int>) {
  proved require are_counts(counts, joined(filed)), @are_valid(joined(filed), [])
  claim are_starts(result.1, result.0.size)
  claim every cell in 0..result.1.size - 1 { @are_light(run_of(result.0, result.1, cell)) }
  claim every a: u32 {
    every b: u32 {
      @packed_from_to(result.0, result.1, a, b) == @filed_from_to(joined(filed), a, b)
    }
  }

  var runs = Runs.new(counts, u32(0))
  for at, entries in take filed {
    spec done = joined((old filed)[..at])

    invariant runs.counts == counts and @are_in_cells(runs.placed, done)

    for i, entry in entries {
      invariant runs.counts == counts and @are_in_cells(runs.placed, done + entries[..i])

      proof placing_an_entry(self, runs.placed, done + entries[..i], entry)
      prove done + entries[..i + 1] == done + entries[..i] + [entry]
      runs.place(Int(entry >> 32), u32.wrap(entry))
    }
  }

  runs.finish()
}

// Returns the links in both directions, and where each block starts.
fn Layout.sort_wide(self, take links: List<Link>) -> (List<Link>, List<Int>) {
  proved require links.all(link => link.weight > 0)
  claim @are_by_block(result.0, result.1)
  claim every a: u32 {
    every b: u32 {
      @wide_from_to(result.0, result.1, a, b) == links.sum(link => link.between(a, b))
    }
  }

  links.append(links.map(link => Link { a: link.b, b: link.a, weight: link.weight }))
  prove every a: u32 {
    every b: u32 {
      links
          .filter(link => block_of(link.a, @bits) == block_of(a, @bits))
          .sum(link => link.from_to(a, b))
        == (old links).sum(link => link.between(a, b))
    }
  } by {
    filter_sum(
      links,
      link => block_of(link.a, @bits) == block_of(a, @bits),
      link => link.from_to(a, b),
    )
    prove links.sum(link => link.from_to(a, b)) == (old links).sum(link => link.between(a, b))
  }

  counting_sort(links, @block_count, link => block_of(link.a, @bits))
}

// A cell, as one of its two blocks reads it.
pub type Cell {
  pub readonly words: [u32],
  pub readonly bits: BlockBits,
  own_shift: BlockBits,
  other_shift: BlockBits,
  other_first: u32,
}
  claim every word in @words { word_weight(word, @bits) <= heaviest_word(@bits) }

// An *end* is a link whose `a` is a place in the block that reads it.
pub inline fn Cell.end(self, word: u32) -> Link {
  Link {
    a: u32(place_of(word >> @own_shift, @bits)),
    b: @other_first | u32(place_of(word >> @other_shift, @bits)),
    weight: word_weight(word, @bits),
  }
}

pub spec fn Cell.ends(self) -> List<Link> { @words.map(word => @end(word)) }
pub spec fn ends_in(cells: [Cell]) -> List<Link> { cells.flat_map(cell => cell.ends()) }

// The cells that have a block's packed links. The one inside the block comes twice, once for each
// end.
pub fn Grid.cells(self, block: Size) -> List<Cell> {
  require block < @layout.block_count
  claim every cell in result { cell.bits == @layout.bits }
  claim every a: u32 {
    every b: u32 {
      if block_of(a, @layout.bits) == block {
        weight_from(ends_in(result), place_of(a, @layout.bits), b)
          == @packed_from_to(a, b) + @packed_from_to(b, a)
      }
    }
  }

  spec bits = @layout.bits
  var cells = List<Cell>()
  cells.reserve_exact(@layout.block_count + 1)
  for n in 0..@layout.block_count + 1 {
    invariant every a: u32 {
      every b: u32 {
        if block_of(a, bits) == block {
          weight_from(ends_in(cells), place_of(a, bits), b)
            == (if block_of(b, bits) < n { @packed_from_to(b, a) } else { 0 })
              + (if block_of(b, bits) < n - 1 { @packed_from_to(a, b) } else { 0 })
        }
      }
    }

    cells.push(if n <= block { @cell(block, n, true) } else { @cell(block, n - 1, false) })
  }

  cells
}

inline fn Grid.cell(self, own: Size, other: Size, is_high: Bool) -> Cell {
  spec bits = @layout.bits
  proved require if is_high {
    other <= own < @layout.block_count
  } else {
    own <= other < @layout.block_count
  }

  claim result.bits == bits
  claim every a: u32 {
    every b: u32 {
      spec kept = if is_high { @packed_from_to(b, a) } else { @packed_from_to(a, b) }
      if block_of(a, bits) == own {
        weight_from(result.ends(), place_of(a, bits), b)
          == if block_of(b, bits) == other { kept } else { 0 }
      }
    }
  }

  number = @layout.cell_of(min(own, other), max(own, other))
  cell = Cell {
    words: @packed[@starts[number]..@starts[number + 1]],
    bits: @layout.bits,
    own_shift: if is_high { @layout.bits } else { 0 },
    other_shift: if is_high { 0 } else { @layout.bits },
    other_first: u32(other << @layout.bits),
  }

  prove cell.words == run_of(@packed, @starts, number)
  proof reading_a_cell(@layout, cell, other, is_high)
  cell
}

// The other ends that a block has.
pub fn Grid.wide_ends(self, block: Size) -> List<Link> {
  claim every end in result { end.weight > 0 }
  claim every a: u32 {
    every b: u32 {
      if block_of(a, @layout.bits) == block {
        weight_from(result, place_of(a, @layout.bits), b) == @wide_from_to(a, b)
      }
    }
  }

  links = @wide[@wide_starts[block]..@wide_starts[block + 1]]
  prove links == run_of(@wide, @wide_starts, block)
  bits = @layout.bits
  ends = links.map(link => Link { ..link, a: u32(place_of(link.a, bits)) })
  prove every a: u32 {
    every b: u32 {
      if block_of(a, bits) == block {
        weight_from(ends, place_of(a, bits), b) == weight_from(links, a, b)
      }
    }
  } by {
    prove every link in links {
      (place_of(link.a, bits) == place_of(a, bits)) == (link.a == a)
    }
  }

  ends
}

// Frees the packed links that only this block and later ones need.
pub fn Grid.drop_from(edit self, block: Size) {
  require block <= @layout.block_count
  claim @keeps(old self, block)

  first = @layout.cell_of(block, block)
  prove every cell in 0..first + 1 {
    if first < @starts.size { @starts[cell] <= @starts[first] }
  }

  @packed.truncate(@starts[first])
  @packed.shrink_to_fit()

  proof earlier_cells_come_first(@layout, block)
}
