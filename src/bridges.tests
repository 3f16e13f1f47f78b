import ./matrix_model { SmallLink, SmallNode, links_of, matrix_of, network_of, small_size }

fn plain_bridges(matrix: [List<Int>], families: Grouping) -> List<(Int, Bridge)> {
  found = families.nodes.filter_map(title => {
    var weights = List.filled(families.count, 0)
    for other, weight in matrix[title] { weights[families.group_of[other]] += weight }
    weights[families.group_of[title]] = 0
    best = try weights.find_where(weight => weight > 0 and weight == weights.max())
    bridge = Bridge { title, other_family: u32(best), weight: weights[best] }
    some((Int(families.group_of[title]), bridge))
  })

  found.sorted_by(((family, bridge)) => (family, -bridge.weight))
}

test "at each level, a title bridges to the other family that it shares most with" (
  drawn: List<SmallLink>,
  numbers: [SmallNode; 12],
) {
  links = links_of(drawn)
  levels = [2, 4, 8].list().map(count => {
    Level { families: Grouping.of_labels(numbers.map(number => number % u32(count))), score: 0 }
  })

  found = Bridges.find(network_of(small_size, links), levels)
  for depth, level in levels {
    expect found.of_families(depth, level.families, 0, level.families.count)
      == plain_bridges(matrix_of(small_size, links), level.families)
  }
}
