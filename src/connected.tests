import ./plain { SmallLink, SmallNode, links_of, matrix_of, network_of, small_size }

test "nodes stay together just if a path inside their group joins them" (
  drawn: List<SmallLink>,
  numbers: [SmallNode; 12],
) {
  links = links_of(drawn)
  labels = numbers.map(number => number % 3)
  matrix = matrix_of(small_size, links)
  pieces = split_into_pieces(network_of(small_size, links), Grouping.of_labels(labels)).group_of
  for node in 0..small_size {
    expect pieces.map(piece => piece == pieces[node]) == plain.reached_within(matrix, labels, node)
  }

  expect plain.score(matrix, pieces) >= plain.score(matrix, labels)
}
