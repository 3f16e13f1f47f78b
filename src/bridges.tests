import ./plain { SmallLink, SmallNode, links_of, matrix_of, network_of, small_size }

test "each title bridges to the other family that it shares most with" (
  drawn: List<SmallLink>,
  numbers: [SmallNode; 12],
) {
  links = links_of(drawn)
  matrix = matrix_of(small_size, links)
  families = Grouping.of_labels(numbers.map(number => number % 4))
  alphabetical = List.filled_by(small_size, title => u32(title)).reversed()

  expected = alphabetical.filter_map(title => {
    family = families.group_of[title]
    var weights = List.filled(families.count, 0)
    for other, weight in matrix[title] { weights[families.group_of[other]] += weight }
    weights[family] = 0
    best = try weights.find_where(weight => weight > 0 and weight == weights.max())
    some(Bridge { title, family, other_family: u32(best), weight: weights[best] })
  })

  expect find(network_of(small_size, links), families, alphabetical)
    == expected.sorted_by(bridge => -bridge.weight).sorted_by(bridge => bridge.family)
}
