// Links on their way from the file to the network. They're most of what loading keeps in memory,
// so nearly all are packed: in eight bytes as they're read, and in four once they're in a Grid.
import ./counting { counting_sort }

const end_bits = 28
const weight_bits = 8

pub data Link { a: u32, b: u32, weight: Int }

pub type Links { packed: List<u64> = [], wide: List<Link> = [] }

pub fn Links.with_room_for(count: Size) -> Links {
  var links = Links {}
  links.packed.reserve_exact(count)
  links
}

pub fn Links.shrink_to_fit(edit self) { @packed.shrink_to_fit() }

pub fn Links.count(self) -> Int { @packed.size + @wide.size }

// A link has to join different nodes, with a weight above 0.
pub inline fn Links.add(edit self, a: u32, b: u32, weight: Int) {
  if (a | b) < 1 << end_bits and weight < 1 << weight_bits {
    @packed.push(pack(a, b, weight))
  } else {
    @wide.push(Link { a, b, weight })
  }
}

inline fn pack(a: u32, b: u32, weight: Int) -> u64 {
  (u64(a) << (end_bits + weight_bits)) | (u64(b) << weight_bits) | u64(weight)
}

inline fn unpack(word: u64) -> Link {
  Link {
    a: u32(word >> (end_bits + weight_bits)),
    b: u32((word >> weight_bits) & ((1 << end_bits) - 1)),
    weight: Int(word & ((1 << weight_bits) - 1)),
  }
}

// A block is 2^BlockBits nodes in a row.
pub type BlockBits = Int where 0 <= it <= 31

// Links, sorted into a cell for each pair of blocks. A link is only kept once, and its cell gives
// the high bits of both its ends.
pub type Grid {
  block_bits: BlockBits,
  block_count: Size,
  packed: List<u32>,  // The weight less one, above the higher end's low bits and the lower end's.
  starts: List<Int>,  // Of each cell in `packed`.
  wide: List<Link>,   // Those that don't fit, in both directions, in order of the block of `a`.
  wide_starts: List<Int>,
}

// The cell for two blocks, where low <= high. They're in order of `low`, and then of `high`.
inline fn cell_of(low: Int, high: Int, block_count: Size) -> Int {
  ((low * (2 * block_count - low - 1)) >> 1) + high
}

// Replaces each end n of the links with node_of[n].
pub simd fn Grid.of(take pieces: List<Links>, node_of: [u32], block_bits: BlockBits) -> Grid {
  block_count = node_of.size.ceil_div(1 << block_bits)
  heaviest = if block_bits > 16 { 0 } else { 1 << (32 - 2 * block_bits) }
  var starts = List.filled(cell_of(block_count, block_count, block_count) + 1, 0)
  var wide = List<Link>()

  // Each packed link is rewritten in place, with its cell above its four bytes.
  for edit piece in pieces {
    for link in replace(edit piece.wide, []) {
      wide.push(Link { a: node_of[link.a], b: node_of[link.b], weight: link.weight })
    }

    edit words = piece.packed[..]
    var kept = 0
    for i in 0..words.size {
      later = unpack(words[min(i + 32, words.size - 1)])
      node_of.prefetch(later.a)
      node_of.prefetch(later.b)

      link = unpack(words[i])
      (a, b) = (node_of[link.a], node_of[link.b])
      if link.weight > heaviest {
        wide.push(Link { a, b, weight: link.weight })
        continue
      }

      (low, high) = (Int(min(a, b)), Int(max(a, b)))
      cell = cell_of(low >> block_bits, high >> block_bits, block_count)
      mask = (1 << block_bits) - 1
      word = ((((link.weight - 1) << block_bits) | (high & mask)) << block_bits) | (low & mask)
      words[kept] = (u64(cell) << 32) | u64(word)
      kept += 1
    }

    piece.packed.truncate(kept)
    for word in piece.packed { starts[Int(word >> 32)] += 1 }
  }

  // Each start is the end of its cell at first, and moves back as the cell is filled.
  for cell in 1..starts.size { starts[cell] += starts[cell - 1] }
  var packed = List<u32>.filled(starts[starts.size - 1], 0)
  for piece in take pieces {
    for word in piece.packed {
      edit start = starts[Int(word >> 32)]
      start -= 1
      packed[start] = u32.wrap(word)
    }
  }

  wide.append(wide.map(link => Link { a: link.b, b: link.a, weight: link.weight }))
  (sorted, wide_starts) = counting_sort(wide, block_count, link => Int(link.a) >> block_bits)
  Grid { block_bits, block_count, packed, starts, wide: sorted, wide_starts }
}

// Visits each link end in a block, with its place in the block, the other end and the weight.
pub inline fn Grid.each_packed(self, block: Int, visit: fn(Int, u32, Int)) {
  bits = @block_bits
  mask = (1 << bits) - 1
  for other in 0..=block {
    @starts.prefetch(cell_of(min(other + 8, block), block, @block_count))
    soon = @starts[cell_of(min(other + 4, block), block, @block_count)]
    for line in 0..5 { @packed.prefetch(soon + 16 * line) }

    cell = cell_of(other, block, @block_count)
    first = other << bits
    for word in @packed[@starts[cell]..@starts[cell + 1]] {
      above = Int(word) >> bits
      visit(above & mask, u32(first | (Int(word) & mask)), (above >> bits) + 1)
    }
  }

  for other in block..@block_count {
    cell = cell_of(block, other, @block_count)
    first = other << bits
    for word in @packed[@starts[cell]..@starts[cell + 1]] {
      above = Int(word) >> bits
      visit(Int(word) & mask, u32(first | (above & mask)), (above >> bits) + 1)
    }
  }
}

// Frees the packed links that only this block and later ones need.
pub fn Grid.drop_from(edit self, block: Int) {
  @packed.truncate(@starts[cell_of(block, block, @block_count)])
  @packed.shrink_to_fit()
}

// The other links whose `a` is in a block.
pub fn Grid.wide_links(self, block: Int) -> [Link] {
  @wide[@wide_starts[block]..@wide_starts[block + 1]]
}
