import random
import ./links { Link }
import ./matrix_model { SmallLink, SmallNode, links_of, matrix_of, network_of, small_size }

test "nodes stay together just if a path inside their group joins them" (
  drawn: List<SmallLink>,
  numbers: [SmallNode; 12],
) {
  links = links_of(drawn)
  labels = numbers.map(number => number % 3)
  matrix = matrix_of(small_size, links)
  pieces = split_into_pieces(network_of(small_size, links), Grouping.of_labels(labels)).group_of
  for node in 0..small_size {
    expect pieces.map(piece => piece == pieces[node])
      == matrix_model.reached_within(matrix, labels, node)
  }

  expect matrix_model.score(matrix, pieces) >= matrix_model.score(matrix, labels)
}

test "a long path is joined up, in whatever order its nodes come" (seed: u32) {
  size = 300
  var order = List.filled_by(size, node => u32(node)), rng = random.new(seed)
  rng.shuffle(edit order)
  path = List.filled_by(size - 1, i => Link {
    a: order[i],
    b: order[i + 1],
    weight: 1 << (40 * (i % 2)),
  })

  // Every hundredth node is in another group, which cuts the rest in three.
  var labels = List<u32>.filled(size, 0)
  for i in 0..size by 100 { labels[order[i]] = 1 }
  pieces = split_into_pieces(network_of(size, path), Grouping.of_labels(labels))
  expect pieces.count == 6
  expect size.all_below(
    i => pieces.members(pieces.group_of[order[i]]).size == if i % 100 == 0 { 1 } else { 99 }
  )
}
