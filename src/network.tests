import ./links { Link }
import ./matrix_model { SmallLink, SmallNode, links_of, matrix_of, network_of, small_size }

fn expect_same(network: Network, matrix: [List<Int>]) {
  expect network.strengths == matrix.map(row => row.sum())
  expect network.total_strength == matrix.flatten().sum()
  var between = matrix.list(), inside = 0
  for node, edit row in between { inside += replace(edit row[node], 0) }
  expect network.strength_inside == inside
  expect network.edge_count() == between.flatten().count(weight => weight > 0)
  for node, row in between {
    var found = List.filled(row.size, 0)
    network.edges(node).each((target, weight) => { found[target] = weight })
    expect found == row
  }
}

test "a network holds what a matrix does" (drawn: List<SmallLink>) {
  links = links_of(drawn)
  expect_same(network_of(small_size, links), matrix_of(small_size, links))
}

test "the last block may be full or short, or there may be none" {
  size = each(0, 3, 512, 513)
  links = List.filled_by(size, i => Link { a: u32(i), b: u32((i + 1) % size), weight: i + 1 })
  expect_same(network_of(size, links), matrix_of(size, links))
}

test "collapsing adds up the matrix's rows and columns by group" (
  drawn: List<SmallLink>,
  labels: [SmallNode; 12],
) {
  links = links_of(drawn)
  groups = Grouping.of_labels(labels)
  between =
    links.map(link => Link { ..link, a: groups.group_of[link.a], b: groups.group_of[link.b] })
  expect_same(network_of(small_size, links).collapse(groups), matrix_of(groups.count, between))
}

test "a weight is kept whether it packs or not, and so is a sum that outgrows its bits" (
  drawn: List<(SmallLink, u8)>,
) {
  heavy = drawn.map(((link, shift)) => (link, link.weight << Int(shift % 40)))
  links = heavy
    .filter(((link, _)) => link.a != link.b)
    .map(((link, weight)) => Link { a: link.a, b: link.b, weight })
  expect_same(network_of(small_size, links), matrix_of(small_size, links))
}

fn expect_dropped_below(least: Int, size: Size, links: [Link]) {
  kept =
    matrix_of(size, links).map(row => row.map(weight => if weight < least { 0 } else { weight }))
  expect_same(network_of(size, links).without_links_below(least), kept)
}

test "a pair is dropped just if its links add up to too little, whether or not it packs" (
  drawn: List<SmallLink>,
  least: u8,
) {
  // With 12 nodes, a weight packs if it's below 4 << 26.
  shift = each(0, 26, 40)
  links = links_of(drawn).map(link => Link { ..link, weight: link.weight << shift })
  expect_dropped_below(Int(least % 16 + 1) << shift, small_size, links)
}

test "weak links are dropped from every block, and may be all of the links" {
  size = each(0, 3, 512, 513)
  links = List.filled_by(size, i => Link { a: u32(i), b: u32((i + 1) % size), weight: i % 3 + 1 })
  expect_dropped_below(each(2, Int.max_value()), size, links)
}

test "with many nodes, the weights on both sides of each limit are kept" {
  size = 1 << 16
  weights = List.filled_by(60, i => (1 << (i / 3 + 1)) + i % 3 - 1)
  links =
    List.filled_by(60, i => Link { a: u32(size - 1 - i), b: u32(i * 999), weight: weights[i] })
  network = network_of(size, links)
  for link in links {
    var found = List<(u32, Int)>()
    network.edges(link.a).each((target, weight) => found.push((target, weight)))
    network.edges(link.b).each((target, weight) => found.push((target, weight)))
    expect found == [(link.b, link.weight), (link.a, link.weight)]
  }
}

// From 2^19 nodes, a grid has room for fewer weights than a list of links does. From 2^23 it has
// room for none.
test "every link is kept, on both sides of each size at which the packing changes" {
  set_time_limit(120s)
  size = (1 << each(19..=23)) - each(1, 0)
  weights = List.filled_by(48, i => (1 << (i / 3 + 1)) + i % 3 - 1)
  var links = List<Link>()
  for i, weight in weights {
    // Across the grid, inside the last block, and a pair that's listed both ways.
    (far, last, middle) = (u32(size / 50 * i), u32(size - 1 - i), u32(size / 2 - 1 - i))
    for (a, b) in [(last, far), (last - 99, last), (middle, last), (last, middle)] {
      links.push(Link { a, b, weight })
    }
  }

  var graph = Map<u32, Map<u32, Int>>()
  for link in links {
    graph.get_or_insert(link.a, Map()).get_or_insert(link.b, 0) += link.weight
    graph.get_or_insert(link.b, Map()).get_or_insert(link.a, 0) += link.weight
  }

  network = network_of(size, links)
  expect network.total_strength == 2 * links.sum(link => link.weight)
  expect network.edge_count() == graph.values().sum(edges => edges.size)
  for node, edges in graph {
    var found = Map<u32, Int>()
    network.edges(node).each((target, weight) => { found[target] = weight })
    expect found == edges and network.strengths[node] == edges.values().sum()
  }
}
