// Sorts links by the blocks of their ends, so that the thread that builds a block finds its own.
part proofs/grid

import ./counting { Runs, are_starts, counting_sort, run_of }
import ./links { Link, Links, max_packed_weight, unpack }

// A block is 2^BlockBits nodes in a row.
pub type BlockBits = Int where 0 <= it <= 31

pub inline fn block_of(node: u32, bits: BlockBits) -> Int { Int(node) >> bits }
pub inline fn place_of(node: u32, bits: BlockBits) -> Int { Int(node) & ((1 << bits) - 1) }

// A link in four bytes: its weight less one, above the higher end's place and the lower end's.
inline fn word_of(low: u32, high: u32, weight: Int, bits: BlockBits) -> u32 {
  proved require 0 < weight <= heaviest_word(bits)
  claim low_place(result, bits) == place_of(low, bits)
  claim high_place(result, bits) == place_of(high, bits)
  claim word_weight(result, bits) == weight

  u32.wrap(((((weight - 1) << bits) | place_of(high, bits)) << bits) | place_of(low, bits))
}

inline fn low_place(word: u32, bits: BlockBits) -> Int { place_of(word, bits) }
inline fn high_place(word: u32, bits: BlockBits) -> Int { place_of(word >> bits, bits) }
inline fn word_weight(word: u32, bits: BlockBits) -> Int { Int((word >> bits) >> bits) + 1 }

inline fn heaviest_word(bits: BlockBits) -> Int {
  if bits > 16 { 0 } else { min(1 << (32 - 2 * bits), max_packed_weight) }
}

pub data Layout { bits: BlockBits, block_count: Size }

// The cell for two blocks, where low <= high. They're in order of `low`, and then of `high`.
inline fn Layout.cell_of(self, low: Int, high: Int) -> Int {
  claim result == @cell_number(low, high)

  ((low * (2 * @block_count - low - 1)) >> 1) + high
}

// Links, sorted into a cell for each pair of blocks. A link is only kept once, and its cell gives
// the high bits of both its ends.
pub type Grid {
  pub readonly layout: Layout,
  packed: List<u32>,
  starts: List<Int>,  // Of each cell in `packed`.
  wide: List<Link>,   // Those that don't fit, in both directions, in order of the block of `a`.
  wide_starts: List<Int>,
}
  claim every cell in 0..@starts.size - 1 {
    @starts[cell] <= @starts[cell + 1] and @layout.are_light(run_of(@packed, @starts, cell))
  }
  claim @layout.are_by_block(@wide, @wide_starts)

// The weight between two nodes, as the block of `a` reads it back.
pub spec fn Grid.between(self, a: u32, b: u32) -> Int {
  @packed_from_to(a, b) + @packed_from_to(b, a) + @wide_from_to(a, b)
}

// Replaces each end n of the links with node_of[n].
pub simd fn Grid.of(take pieces: List<Links>, node_of: [u32], layout: Layout) -> Grid {
  proved require layout.has_all(node_of)
  claim result.layout == layout and have_no_loops(pieces, node_of)

  // No link is lost or miscounted, whatever the size of a block.
  claim every a: u32 {
    every b: u32 {
      result.between(a, b) == pieces.sum(piece => piece.between(node_of, a, b))
    }
  }

  var counts = List.filled(layout.cell_of(layout.block_count, layout.block_count), 0)
  var filed = List<List<u64>>(), wide = List<Link>()
  for at, piece in take pieces {
    spec done = (old pieces)[..at]

    invariant layout.are_valid(joined(filed), wide) and are_counts(counts, joined(filed))
    invariant have_no_loops(done, node_of)
    invariant every a: u32 {
      every b: u32 {
        layout.held(joined(filed), wide, a, b) == done.sum(each => each.between(node_of, a, b))
      }
    }

    entries = layout.file(piece, node_of, edit wide)
    for i, entry in entries {
      invariant are_counts(counts, joined(filed) + entries[..i])

      counts[Int(entry >> 32)] += 1
    }

    filed.push(entries)
  }

  (packed, starts) = layout.sort_entries(filed, counts)
  (both_ways, wide_starts) = layout.sort_wide(wide)
  Grid { layout, packed, starts, wide: both_ways, wide_starts }
}

// Rewrites each packed link in place as an *entry*, which has its cell above its four bytes. The
// links that don't fit go in `wide`.
inline fn Layout.file(self, take piece: Links, node_of: [u32], edit wide: List<Link>) -> List<u64> {
  require @block_count <= 1 << 16
  proved require @has_all(node_of), wide.all(link => link.weight > 0)
  claim @are_valid(result, wide) and every node: u32 { piece.between(node_of, node, node) == 0 }
  claim @holds(result, wide, old wide, piece.list(), node_of)

  spec links = piece.list()
  (packed, unpacked) = piece.into_parts()
  spec source = packed
  wide.append(unpacked.map(link => rename(link, node_of)))
  spec first_wide = wide
  prove @holds([], wide, old wide, unpacked, node_of)

  heaviest = heaviest_word(@bits)
  var words = packed, kept = 0
  for i in 0..words.size {
    invariant 0 <= kept <= i and words.size == source.size and words[i..] == source[i..]
    invariant @are_valid(words[..kept], wide)
    invariant @holds(words[..kept], wide, first_wide, links[..i], node_of)
    invariant every link in links[..i] { link.renamed(node_of).a != link.renamed(node_of).b }

    later = unpack(words[min(i + 32, words.size - 1)])
    node_of.prefetch(later.a)
    node_of.prefetch(later.b)

    link = rename(unpack(words[i]), node_of)
    prove link == links[i].renamed(node_of)
    if link.weight > heaviest {
      wide.push(link)
      continue
    }

    spec done = words[..kept]
    words[kept] = @entry_of(link)
    kept += 1
    prove words[..kept] == done + [words[kept - 1]]
  }

  prove links == links[..words.size] + unpacked
  words.truncate(kept)
  words
}

inline fn rename(link: Link, node_of: [u32]) -> Link {
  claim result == link.renamed(node_of) and result.a != result.b
  claim node_of.has(result.a) and node_of.has(result.b)

  (a, b) = (node_of[link.a], node_of[link.b])
  if a == b { panic("a link joins two different nodes") }
  Link { a, b, weight: link.weight }
}

inline fn Layout.entry_of(self, link: Link) -> u64 {
  proved require 0 < link.weight <= heaviest_word(@bits), @block_count <= 1 << 16
  proved require @has(link.a), @has(link.b)
  claim @is_light(u32.wrap(result))
  claim every a: u32 {
    every b: u32 {
      @entry_from_to(result, a, b) + @entry_from_to(result, b, a) == link.between(a, b)
    }
  }

  (low, high) = (min(link.a, link.b), max(link.a, link.b))
  cell = @cell_of(block_of(low, @bits), block_of(high, @bits))
  word = word_of(low, high, link.weight, @bits)
  entry = (u64(cell) << 32) | u64(word)
  prove entry >> 32 == cell and u32.wrap(entry) == word
  prove every a: u32 {
    every b: u32 {
      @entry_from_to(entry, a, b) == if a == low and b == high { link.weight } else { 0 }
    }
  } by {
    an_entry_has_one_pair(self, low, high, a, b)
  }

  entry
}

// Returns the entries' words, and where each cell starts.
inline fn Layout.sort_entries(
  self,
  take filed: List<List<u64>>,
  counts: [Int],
) -> (List<u32>, List<Int>) {
  proved require are_counts(counts, joined(filed)), @are_valid(joined(filed), [])
  claim are_starts(result.1, result.0.size)
  claim every cell in 0..result.1.size - 1 { @are_light(run_of(result.0, result.1, cell)) }
  claim every a: u32 {
    every b: u32 {
      @packed_from_to(result.0, result.1, a, b) == @filed_from_to(joined(filed), a, b)
    }
  }

  var runs = Runs.new(counts, u32(0))
  for at, entries in take filed {
    spec done = joined((old filed)[..at])

    invariant runs.counts == counts and @are_in_cells(runs.placed, done)

    for i, entry in entries {
      invariant runs.counts == counts and @are_in_cells(runs.placed, done + entries[..i])

      proof placing_an_entry(self, runs.placed, done + entries[..i], entry)
      prove done + entries[..i + 1] == done + entries[..i] + [entry]
      runs.place(Int(entry >> 32), u32.wrap(entry))
    }
  }

  runs.finish()
}

// Returns the links in both directions, and where each block starts.
fn Layout.sort_wide(self, take links: List<Link>) -> (List<Link>, List<Int>) {
  proved require links.all(link => link.weight > 0)
  claim @are_by_block(result.0, result.1)
  claim every a: u32 {
    every b: u32 {
      @wide_from_to(result.0, result.1, a, b) == links.sum(link => link.between(a, b))
    }
  }

  links.append(links.map(link => Link { a: link.b, b: link.a, weight: link.weight }))
  prove every a: u32 {
    every b: u32 {
      links
          .filter(link => block_of(link.a, @bits) == block_of(a, @bits))
          .sum(link => link.from_to(a, b))
        == (old links).sum(link => link.between(a, b))
    }
  } by {
    filter_sum(
      links,
      link => block_of(link.a, @bits) == block_of(a, @bits),
      link => link.from_to(a, b),
    )
    prove links.sum(link => link.from_to(a, b)) == (old links).sum(link => link.between(a, b))
  }

  counting_sort(links, @block_count, link => block_of(link.a, @bits))
}

// Visits each link end in a block, with its place in the block, the other end and the weight.
pub inline fn Grid.each_packed(self, block: Int, visit: fn(Int, u32, Int)) {
  bits = @layout.bits
  mask = (1 << bits) - 1
  for other in 0..=block {
    @starts.prefetch(@layout.cell_of(min(other + 8, block), block))
    soon = @starts[@layout.cell_of(min(other + 4, block), block)]
    for line in 0..5 { @packed.prefetch(soon + 16 * line) }

    cell = @layout.cell_of(other, block)
    first = other << bits
    for word in @packed[@starts[cell]..@starts[cell + 1]] {
      above = Int(word) >> bits
      visit(above & mask, u32(first | (Int(word) & mask)), (above >> bits) + 1)
    }
  }

  for other in block..@layout.block_count {
    cell = @layout.cell_of(block, other)
    first = other << bits
    for word in @packed[@starts[cell]..@starts[cell + 1]] {
      above = Int(word) >> bits
      visit(Int(word) & mask, u32(first | (above & mask)), (above >> bits) + 1)
    }
  }
}

// Frees the packed links that only this block and later ones need.
pub fn Grid.drop_from(edit self, block: Int) {
  @packed.truncate(@starts[@layout.cell_of(block, block)])
  @packed.shrink_to_fit()
}

// The other links whose `a` is in a block.
pub fn Grid.wide_links(self, block: Int) -> [Link] {
  @wide[@wide_starts[block]..@wide_starts[block + 1]]
}
