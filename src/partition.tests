import ./grouping { Grouping }
import ./links { Link }
import ./network { max_total_weight }
import ./matrix_model { SmallLink, SmallNode, links_of, matrix_of, network_of, small_size }

data DrawnBatch { first: SmallNode, destinations: List<SmallNode> }

// Proposes that each node `first + i` moves to the group `destinations[i]`, in two shares.
fn Partition.try_moves(edit self, network: Network, first: Size, destinations: [u32]) -> Bool {
  nodes = List.filled_by(destinations.size, i => u32(first + i))
  batch = Batch.of(nodes)
  var proposals = List.filled(2, Proposal.new())
  for i, to in destinations {
    node = nodes[i]
    if to == @group_of[node] { continue }
    var added = 0
    network.edges(node).each((target, weight) => {
      added += weight * (Int(@group_of[target] == to) - Int(@group_of[target] == @group_of[node]))
    })

    proposals[i % 2].add(
      Move { node, from: @group_of[node], to, added },
      network,
      proof_only(@group_of),
      batch,
    )
  }

  @commit(network, batch, proposals)
}

fn expect_exact(network: Network, matrix: [List<Int>], batches: [DrawnBatch]) {
  size = matrix.size
  var partition = Partition.new(network), labels = List.filled_by(size, node => u32(node))
  for batch in batches {
    first = batch.first % size
    destinations = batch.destinations.first_items(size - first).map(group => u32(group % size))
    proposed = labels[..first].list() + destinations + labels[first + destinations.size..].list()
    is_better = matrix_model.score(matrix, proposed) > matrix_model.score(matrix, labels)
    expect partition.try_moves(network, first, destinations) == is_better
    if is_better { labels = proposed }
    expect partition.group_of == labels
    expect partition.group_strengths.all(strength => strength <= partition.strongest)
    expect partition.score == matrix_model.score(matrix, labels)
  }
}

test "any batch is kept just if the textbook's modularity rises, even with the largest weights" (
  drawn: List<SmallLink>,
  batches: List<DrawnBatch>,
  is_heavy: Bool,
) {
  light = links_of(drawn)
  scale = if is_heavy { max_total_weight / max(light.sum(link => link.weight), 1) } else { 1 }
  links = light.map(link => Link { ..link, weight: link.weight * scale })
  expect_exact(network_of(small_size, links), matrix_of(small_size, links), batches)
}

test "a batch of collapsed nodes is kept just if the textbook's modularity rises" (
  drawn: List<SmallLink>,
  batches: List<DrawnBatch>,
) {
  links = links_of(drawn)
  pairs = Grouping.of_labels(List.filled_by(small_size, node => u32(node / 2)))
  between = links.map(link => Link { ..link, a: link.a / 2, b: link.b / 2 })
  expect_exact(
    network_of(small_size, links).collapse(pairs),
    matrix_of(pairs.count, between),
    batches,
  )
}

test "two neighbors that trade places gain nothing, though each move alone would" {
  network = network_of(2, [Link { a: 0, b: 1, weight: each(1, max_total_weight) }])
  var partition = Partition.new(network)
  expect not partition.try_moves(network, 0, [1, 0])
  expect partition.try_moves(network, 0, [1, 1]) and partition.group_of == [1, 1]
}

test "a gain that's too small for a float still counts" {
  heavy = 1 << 60
  network =
    network_of(3, [Link { a: 0, b: 1, weight: heavy }, Link { a: 0, b: 2, weight: heavy + 1 }])
  var partition = Partition.new(network)
  expect partition.try_moves(network, 0, [1])
  expect partition.try_moves(network, 0, [2])
  expect not partition.try_moves(network, 0, [1])
}

test "a long batch that's refused leaves every strength as it was" {
  size = 40
  links = List.filled_by(size / 2, i => Link { a: u32(2 * i), b: u32(2 * i + 1), weight: i + 1 })
  network = network_of(size, links)
  var partition = Partition.new(network)

  // The nodes crowd into two groups, with every link between them.
  expect not partition.try_moves(network, 0, List.filled_by(size, node => u32(node % 2)))
  expect partition.group_strengths == network.strengths
}
