// What the report shows of one family: its main titles and its main bridges.
//
// No bridge weighs more than its title's strength. So once enough heavy ones have been found, most
// titles only need a look at whether any of their links leaves the family.
import ./bridges { Bridge }
import ./grouping { Grouping }
import ./network { Network }
import ./scales { Scales }

// Both lists are heaviest first, and otherwise in the order of the family's members.
pub data Highlights { titles: List<u32>, bridges: List<Bridge>, bridge_count: Int }

// Each list has up to `most` items.
pub simd fn Highlights.of(
  network: Network,
  families: Grouping,
  family: u32,
  most: Int,
) -> Highlights {
  var titles = Heaviest<u32> { most }, bridges = Heaviest<Bridge> { most }, bridge_count = 0
  var scales = Scales.new(families.count), rivals = List<(u32, Int)>()
  members = families.members(family)
  group_of = families.group_of[..]
  for i, title in members {
    network.prefetch_ahead(members, i)
    strength = network.strengths[title]
    titles.offer(strength, title)

    edges = network.edges(title)
    if edges.find(target => group_of[target] != family) is none { continue }
    bridge_count += 1
    if strength <= bridges.bar { continue }

    weight = scales.weigh(edges, strength, group_of, family).rival
    rivals.clear()
    scales.add_rivals(weight, edit rivals)
    (other_family, _) = rivals.min() else panic("the heaviest other family is a rival")
    bridges.offer(weight, Bridge { title, other_family, weight })
  }

  Highlights { titles: titles.finish(), bridges: bridges.finish(), bridge_count }
}

// Keeps the `most` heaviest items that it's offered. In a tie, it keeps the earlier.
type Heaviest<T> {
  most: Int,
  kept: List<(Int, T)> = [],
  bar: Int = -1,  // A later item has to be heavier than this.
}

inline fn Heaviest.offer<T: Plain>(edit self, weight: Int, item: T) {
  if weight <= @bar { return }
  @kept.push((weight, item))
  if @kept.size / 2 >= @most {
    @trim()
    @bar = @kept[@most - 1].0
  }
}

fn Heaviest.trim<T: Plain>(edit self) {
  @kept.sort_by_int(pair => -pair.0)
  @kept.truncate(@most)
}

fn Heaviest.finish<T: Plain>(edit self) -> List<T> {
  @trim()
  @kept.map(pair => pair.1)
}
