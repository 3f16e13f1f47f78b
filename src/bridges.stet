// Finds the titles that link their family to another.
import parallel
import ./grouping { Grouping }
import ./network { Network }
import ./tally { Tally }

const titles_per_part = 256

// `weight` is the sum of the title's links to `other_family`.
pub data Bridge { title: u32, family: u32, other_family: u32, weight: Int }

// Returns a bridge for each title that has a link out of its family. They're in order of family,
// then heaviest first, and then as in `alphabetical`.
pub fn find(network: Network, families: Grouping, alphabetical: [u32]) -> List<Bridge> {
  var by_title = List<Bridge?>.filled(network.node_count(), none)
  by_title.parallel_chunks(titles_per_part, (first, edit part) => {
    var tally = Tally.new()
    for i in 0..part.size {
      part[i] = bridge_from(network, families, u32(first + i), edit tally)
    }
  })

  var found = alphabetical.filter_map(title => by_title[title])
  parallel.sort_by(edit found, bridge => (bridge.family, -bridge.weight))
  found
}

// Chooses the other family that the title shares most with, or in a tie, the lowest number.
fn bridge_from(network: Network, families: Grouping, title: u32, edit tally: Tally) -> Bridge? {
  family = families.group_of[title]
  edges = network.edges(title)
  tally.reset(edges.count())
  edges.each((target, weight) => {
    other_family = families.group_of[target]
    if other_family != family { tally.add(other_family, weight) }
  })

  best = try tally.sums.min_by(sum => (-sum.weight, sum.target))
  Bridge { title, family, other_family: best.target, weight: best.weight }
}
