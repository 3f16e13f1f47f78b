// What a grid holds at each stage of being built, and why no two pairs of nodes are mixed up.
//
// Each `from_to` function gives the weight that's kept with `low` as its lower end, and `high` as
// its higher one.
part of grid

pub spec fn Layout.has(self, node: u32) -> Bool { block_of(node, @bits) < @block_count }

pub spec fn Layout.has_all(self, nodes: [u32]) -> Bool {
  every node in nodes { @has(node) }
}

spec fn Layout.is_light(self, word: u32) -> Bool {
  word_weight(word, @bits) <= heaviest_word(@bits)
}

spec fn Layout.are_light(self, words: [u32]) -> Bool {
  every word in words { @is_light(word) }
}

spec fn Layout.are_valid(self, entries: [u64], wide: [Link]) -> Bool {
  (every entry in entries { @is_light(u32.wrap(entry)) }) and every link in wide { link.weight > 0 }
}

spec fn Layout.are_by_block(self, wide: [Link], starts: [Int]) -> Bool {
  every block in 0..starts.size - 1 {
    every link in run_of(wide, starts, block) {
      link.weight > 0 and block_of(link.a, @bits) == block
    }
  }
}

spec fn Layout.cell_number(self, low: Int, high: Int) -> Int {
  opaque
  ((low * (2 * @block_count - low - 1)) >> 1) + high
}

// It's -1 if no cell could have such a link.
spec fn Layout.cell_between(self, low: u32, high: u32) -> Int {
  opaque
  (first, second) = (block_of(low, @bits), block_of(high, @bits))
  if first <= second < @block_count { @cell_number(first, second) } else { -1 }
}

// For a word of their cell.
spec fn Layout.word_from_to(self, word: u32, low: u32, high: u32) -> Int {
  opaque
  is_theirs = low_place(word, @bits) == place_of(low, @bits)
    and high_place(word, @bits) == place_of(high, @bits)
  if is_theirs { word_weight(word, @bits) } else { 0 }
}

spec fn Layout.cell_from_to(self, words: [u32], low: u32, high: u32) -> Int {
  words.sum(word => @word_from_to(word, low, high))
}

spec fn Layout.packed_from_to(self, packed: [u32], starts: [Int], low: u32, high: u32) -> Int {
  @cell_from_to(run_of(packed, starts, @cell_between(low, high)), low, high)
}

spec fn Layout.wide_from_to(self, wide: [Link], starts: [Int], a: u32, b: u32) -> Int {
  run_of(wide, starts, block_of(a, @bits)).sum(link => link.from_to(a, b))
}

pub spec fn Grid.packed_from_to(self, low: u32, high: u32) -> Int {
  @layout.packed_from_to(@packed, @starts, low, high)
}

pub spec fn Grid.wide_from_to(self, a: u32, b: u32) -> Int {
  @layout.wide_from_to(@wide, @wide_starts, a, b)
}

spec fn Layout.entry_from_to(self, entry: u64, low: u32, high: u32) -> Int {
  if entry >> 32 == @cell_between(low, high) {
    @word_from_to(u32.wrap(entry), low, high)
  } else {
    0
  }
}

spec fn Layout.filed_from_to(self, entries: [u64], low: u32, high: u32) -> Int {
  entries.sum(entry => @entry_from_to(entry, low, high))
}

spec fn Layout.held(self, entries: [u64], wide: [Link], a: u32, b: u32) -> Int {
  @filed_from_to(entries, a, b)
    + @filed_from_to(entries, b, a)
    + wide.sum(link => link.between(a, b))
}

// The entries and the wide links hold those that were `earlier`, and the `added` ones renamed.
spec fn Layout.holds(
  self,
  entries: [u64],
  wide: [Link],
  earlier: [Link],
  added: [Link],
  node_of: [u32],
) -> Bool {
  every a: u32 {
    every b: u32 {
      @held(entries, wide, a, b)
        == earlier.sum(link => link.between(a, b))
          + added.sum(link => link.renamed(node_of).between(a, b))
    }
  }
}

spec fn joined(filed: [List<u64>]) -> List<u64> { filed.flat_map(entries => entries) }

spec fn count_in(entries: [u64], cell: Int) -> Int { entries.count(entry => entry >> 32 == cell) }

spec fn are_counts(counts: [Int], entries: [u64]) -> Bool {
  every cell, count in counts { count == count_in(entries, cell) }
}

spec fn Layout.placed_from_to(self, cells: [List<u32>], low: u32, high: u32) -> Int {
  cell = @cell_between(low, high)
  if 0 <= cell < cells.size { @cell_from_to(cells[cell], low, high) } else { 0 }
}

spec fn Layout.are_in_cells(self, cells: [List<u32>], entries: [u64]) -> Bool {
  (every cell, words in cells { @are_light(words) and words.size == count_in(entries, cell) })
    and every a: u32 {
      every b: u32 {
        @placed_from_to(cells, a, b) == @filed_from_to(entries, a, b)
      }
    }
}

proof fn cells_are_in_order(layout: Layout, low: Int, high: Int, later_low: Int, later_high: Int) {
  claim if 0 <= low <= high < layout.block_count
      and low < later_low <= later_high <= layout.block_count {
    0 <= layout.cell_number(low, high) < layout.cell_number(later_low, later_high)
  }
}

proof fn an_entry_has_one_pair(layout: Layout, low: u32, high: u32, a: u32, b: u32) {
  spec bits = layout.bits
  spec cell = layout.cell_between(low, high)

  require low <= high, layout.has(high)

  claim cell == layout.cell_number(block_of(low, bits), block_of(high, bits))
  claim if layout.cell_between(a, b) == cell
      and place_of(a, bits) == place_of(low, bits)
      and place_of(b, bits) == place_of(high, bits) {
    a == low and b == high
  }

  (first, second) = (block_of(low, bits), block_of(high, bits))
  cells_are_in_order(layout, block_of(a, bits), block_of(b, bits), first, second)
}

proof fn placing_an_entry(layout: Layout, cells: [List<u32>], entries: [u64], entry: u64) {
  spec cell = Int(entry >> 32)

  require layout.are_in_cells(cells, entries), layout.is_light(u32.wrap(entry))

  claim if cell < cells.size {
    layout.are_in_cells(
      cells.with_item_at(cell, [u32.wrap(entry)] + cells[cell]),
      entries + [entry],
    )
  }
}

proof fn reading_a_cell(layout: Layout, cell: Cell, other: Size, is_high: Bool) {
  spec bits = layout.bits

  require cell.bits == bits, cell.other_first == other << bits
  require (cell.own_shift, cell.other_shift) == if is_high { (bits, 0) } else { (0, bits) }

  claim every a: u32 {
    every b: u32 {
      spec kept = if is_high {
        layout.cell_from_to(cell.words, b, a)
      } else {
        layout.cell_from_to(cell.words, a, b)
      }

      weight_from(cell.ends(), place_of(a, bits), b)
        == if block_of(b, bits) == other { kept } else { 0 }
    }
  } by {
    prove every word: u32 {
      ((cell.other_first | u32(place_of(word, bits))) == b)
        == (block_of(b, bits) == other and place_of(word, bits) == place_of(b, bits))
    }

    prove every word in cell.words {
      spec kept = if is_high {
        layout.word_from_to(word, b, a)
      } else {
        layout.word_from_to(word, a, b)
      }

      cell.end(word).from_to(place_of(a, bits), b)
        == if block_of(b, bits) == other { kept } else { 0 }
    }
  }
}

proof fn earlier_cells_come_first(layout: Layout, block: Size) {
  require block <= layout.block_count
  claim every a: u32 {
    every b: u32 {
      if min(block_of(a, layout.bits), block_of(b, layout.bits)) < block {
        layout.cell_between(a, b) < layout.cell_number(block, block)
      }
    }
  }
}
