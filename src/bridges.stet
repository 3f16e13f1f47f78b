// Finds the titles that link their family to another.
//
// A title bridges to the other family that it shares most with, or in a tie, the lowest number.
import parallel
import ./families { Level }
import ./grouping { Grouping }
import ./network { Network }
import ./tally { Tally }

const max_pages = 64
const min_page_bits = 8

// `weight` is the sum of the title's links to `other_family`.
pub data Bridge { title: u32, other_family: u32, weight: Int }

// Every title's bridge at every level.
pub type Bridges { pages: List<Page>, page_bits: Int, level_count: Size }

// Title i has the bridges starts[i]..starts[i + 1], from the narrowest level on. They stop at the
// first level where it has none, since what stays in a family stays in every broader one.
type Page { starts: List<Int> = [0], other_families: List<u32> = [], weights: List<Int> = [] }

// The levels go from broadest to narrowest.
pub fn Bridges.find(network: Network, levels: [Level]) -> Bridges {
  parents = List.filled_by(levels.size - 1, depth => families.parents(levels, depth + 1))
  page_bits = max((network.node_count() / max_pages).bit_width(), min_page_bits)
  pages = parallel.filled_by(network.node_count().ceil_div(1 << page_bits), page => {
    end = min((page + 1) << page_bits, network.node_count())
    find_page(network, levels, parents, page << page_bits, end)
  })

  Bridges { pages, page_bits, level_count: levels.size }
}

// A title's edges are only read once. Its weights to the narrowest families are then added up to
// give those to their parents, and so on.
simd fn find_page(
  network: Network,
  levels: [Level],
  parents: [List<u32>],
  first: Int,
  end: Int,
) -> Page {
  narrowest = levels[levels.size - 1].families
  var page = Page {}, tally = Tally.new(narrowest.count), keys = List<u32>(), weights = List<Int>()
  for title in first..end {
    tally.add_groups_in_order(network.edges(title), narrowest.group_of)
    keys.grow_to(tally.count, 0)
    weights.grow_to(tally.count, 0)
    var family = narrowest.group_of[title]
    for depth in reverse 0..levels.size {
      _ = tally.remove(family)
      var count = 0, most = 0
      tally.drain((key, weight) => {
        (keys[count], weights[count]) = (key, weight)
        count += Int(weight > 0)
        most = max(most, weight)
      })

      if count == 0 { break }
      page.other_families.push(lowest_with(most, keys[..count], weights[..count]))
      page.weights.push(most)
      if depth == 0 { break }

      parent_of = parents[depth - 1][..]
      tally.add_weights(keys[..count], weights[..count], parent_of)
      family = parent_of[family]
    }

    page.starts.push(page.weights.size)
  }

  page
}

inline fn lowest_with(weight: Int, keys: [u32], weights: [Int]) -> u32 {
  require keys.size == weights.size

  var lowest = u32.max_value()
  for i, key in keys {
    lowest = min(lowest, if weights[i] == weight { key } else { u32.max_value() })
  }

  lowest
}

// The bridges of one level's families first..end, each with its family. They're in order of family,
// then heaviest first, and then in the order of the family's members.
pub fn Bridges.of_families(
  self,
  depth: Int,
  grouping: Grouping,
  first: Int,
  end: Int,
) -> List<(Int, Bridge)> {
  var found = List<(Int, Bridge)>()
  found.reserve(grouping.starts[end] - grouping.starts[first])
  for family in first..end {
    before = found.size
    for place in grouping.starts[family]..grouping.starts[family + 1] {
      @prefetch_ahead(grouping.nodes, place)
      if @at(depth, grouping.nodes[place]) is some(bridge) { found.push((family, bridge)) }
    }

    found[before..].sort_by_int(pair => -pair.1.weight)
  }

  found
}

inline fn Bridges.at(self, depth: Int, title: u32) -> Bridge? {
  page = @pages[title >> @page_bits]
  i = @place_in_page(title)
  at = page.starts[i] + @level_count - 1 - depth
  if at >= page.starts[i + 1] { return none }
  Bridge { title, other_family: page.other_families[at], weight: page.weights[at] }
}

inline fn Bridges.prefetch_ahead(self, titles: [u32], at: Int) {
  if titles.get(at + 24) is some(title) {
    @pages[title >> @page_bits].starts.prefetch(@place_in_page(title))
  }

  if titles.get(at + 12) is some(title) {
    page = @pages[title >> @page_bits]
    page.other_families.prefetch(page.starts[@place_in_page(title)])
    page.weights.prefetch(page.starts[@place_in_page(title)])
  }
}

inline fn Bridges.place_in_page(self, title: u32) -> Int { title & ((1 << @page_bits) - 1) }
