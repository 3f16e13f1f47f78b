import ./plain { SmallLink, SmallNode, links_of, matrix_of, network_of, small_size }

fn expect_same(network: Network, matrix: [List<Int>]) {
  expect network.strengths == matrix.map(row => row.sum())
  expect network.total_strength == matrix.flatten().sum()
  expect network.edge_count() == matrix.flatten().count(weight => weight > 0)
  for node, row in matrix {
    var found = List.filled(row.size, 0)
    for edge in network.edges(node) { found[edge.target] = edge.weight }
    expect found == row
  }
}

test "a network holds what a matrix does" (drawn: List<SmallLink>) {
  links = links_of(drawn)
  expect_same(network_of(small_size, links), matrix_of(small_size, links))
}

test "the last block may be full or short, or there may be none" {
  size = each(0, 3, 512, 513)
  links = List.filled_by(size, i => Link { a: u32(i), b: u32((i + 1) % size), weight: i + 1 })
  expect_same(network_of(size, links), matrix_of(size, links))
}

test "collapsing adds up the matrix's rows and columns by group" (
  drawn: List<SmallLink>,
  labels: [SmallNode; 12],
) {
  links = links_of(drawn)
  groups = Grouping.of_labels(labels)
  between =
    links.map(link => Link { ..link, a: groups.group_of[link.a], b: groups.group_of[link.b] })
  expect_same(network_of(small_size, links).collapse(groups), matrix_of(groups.count, between))
}
