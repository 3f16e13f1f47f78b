import ./bridges { Bridges }
import ./families { Level }
import ./matrix_model { SmallLink, SmallNode, links_of, network_of, small_size }

test "the highlights are the start of the full lists" (
  drawn: List<SmallLink>,
  numbers: [SmallNode; 12],
) {
  network = network_of(small_size, links_of(drawn))
  grouping = Grouping.of_labels(numbers.map(number => number % 5 % 3))
  all = Bridges.find(network, [Level { families: grouping, score: 0 }])
  for most in [1, 2, 3, Int.max_value()] {
    for family in 0..grouping.count {
      members = grouping.members(family)
      found = all.of_families(0, grouping, family, family + 1).map(pair => pair.1)
      expect Highlights.of(network, grouping, u32(family), most) == Highlights {
        titles: members.sorted_by(title => -network.strengths[title]).first_items(most).list(),
        bridges: found.first_items(most).list(),
        bridge_count: found.size,
      }
    }
  }
}
