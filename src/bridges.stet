// Finds the titles that link their family to another.
//
// A title bridges to the other family that it shares most with, or in a tie, the lowest number.
import parallel
import ./families { Level }
import ./network { Network }
import ./tally { Tally }

const max_pages = 64
const min_page_bits = 8

// `weight` is the sum of the title's links to `other_family`.
pub data Bridge { title: u32, other_family: u32, weight: Int }

// Every title's bridge at every level. Each page has a row for each of its titles, with a Bridge
// for each level, whose weight is 0 if there's none.
pub type Bridges { pages: List<List<Bridge>>, page_bits: Int, level_count: Size }

// The levels go from broadest to narrowest.
pub fn Bridges.find(network: Network, levels: [Level]) -> Bridges {
  parents = List.filled_by(levels.size - 1, depth => families.parents(levels, depth + 1))
  page_bits = max((network.node_count() / max_pages).bit_width(), min_page_bits)
  pages = parallel.filled_by(network.node_count().ceil_div(1 << page_bits), page => {
    end = min((page + 1) << page_bits, network.node_count())
    find_page(network, levels, parents, page << page_bits, end)
  })

  Bridges { pages, page_bits, level_count: levels.size }
}

// A title's edges are only read once. Its weights to the narrowest families are then added up to
// give those to their parents, and so on.
simd fn find_page(
  network: Network,
  levels: [Level],
  parents: [List<u32>],
  first: Int,
  end: Int,
) -> List<Bridge> {
  narrowest = levels[levels.size - 1].families
  var page =
    List.filled((end - first) * levels.size, Bridge { title: 0, other_family: 0, weight: 0 })
  var tally = Tally.new(narrowest.count), keys = List<u32>(), weights = List<Int>()
  for title in first..end {
    tally.add_groups(network.edges(title), narrowest.group_of)
    keys.grow_to(tally.count, 0)
    weights.grow_to(tally.count, 0)
    var family = narrowest.group_of[title]
    for depth in reverse 0..levels.size {
      // What stays in a family stays in every broader one too.
      _ = tally.remove(family)
      var count = 0, most = 0
      tally.drain((key, weight) => {
        (keys[count], weights[count]) = (key, weight)
        count += Int(weight > 0)
        most = max(most, weight)
      })

      var other_family = u32.max_value()
      for i in 0..count {
        other_family = min(other_family, if weights[i] == most { keys[i] } else { u32.max_value() })
      }

      page[(title - first) * levels.size + depth] = Bridge {
        title: u32(title),
        other_family,
        weight: most,
      }

      if depth == 0 { break }
      parent_of = parents[depth - 1][..]
      tally.add_weights(keys[..count], weights[..count], parent_of)
      family = parent_of[family]
    }
  }

  page
}

// The bridges of these titles at one level, heaviest first, and otherwise in the titles' order.
pub fn Bridges.of_titles(self, depth: Int, titles: [u32]) -> List<Bridge> {
  var found = List<Bridge>()
  found.reserve(titles.size)
  for title in titles {
    bridge = @pages[title >> @page_bits][(title & ((1 << @page_bits) - 1)) * @level_count + depth]
    if bridge.weight > 0 { found.push(bridge) }
  }

  found.sort_by_int(bridge => -bridge.weight)
  found
}
