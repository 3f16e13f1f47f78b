// Finds the titles that link their family to another.
import parallel
import ./grouping { Grouping }
import ./network { Network }
import ./scales { Scales }

const parts = 64

// `weight` is the sum of the title's links to `other_family`.
pub data Bridge { title: u32, family: u32, other_family: u32, weight: Int }

// Returns a bridge for each title that has a link out of its family. They're in order of family,
// then heaviest first, and then as in `alphabetical`.
pub fn find(network: Network, families: Grouping, alphabetical: [u32]) -> List<Bridge> {
  var by_title = List<Bridge?>.filled(network.node_count(), none)
  by_title.parallel_chunks(by_title.size / parts + 1, (first, edit part) => {
    var scales = Scales.new(families.count)
    for i in 0..part.size {
      part[i] = bridge_from(network, families, u32(first + i), edit scales)
    }
  })

  var found = alphabetical.filter_map(title => by_title[title])
  parallel.sort_by(edit found, bridge => (bridge.family, -bridge.weight))
  found
}

// Chooses the other family that the title shares most with, or in a tie, the lowest number.
fn bridge_from(network: Network, families: Grouping, title: u32, edit scales: Scales) -> Bridge? {
  family = families.group_of[title]
  most =
    scales.weigh(network.edges(title), network.strengths[title], families.group_of, family).rival
  if most == 0 { return none }
  var other_family = u32.max_value()
  scales.each_rival(most, (other, _) => { other_family = min(other_family, other) })
  Bridge { title, family, other_family, weight: most }
}
