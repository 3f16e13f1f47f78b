import ./links { Link }
import ./network { max_total_weight }
import ./plain { SmallLink, links_of, matrix_of, network_of, small_size }

type BatchSize = Int where 1 <= it <= 12

test "the moves are the plain version's, at any batch size" (
  drawn: List<SmallLink>,
  batch_size: BatchSize,
) {
  links = links_of(drawn)
  expect run_sweeps(network_of(small_size, links), batch_size)
    == plain.find_groups(matrix_of(small_size, links), batch_size)
}

test "a refused batch is split, so two nodes that would trade places end up together" {
  network = network_of(2, [Link { a: 0, b: 1, weight: each(1, max_total_weight) }])
  expect run_sweeps(network, 2) == [1, 1]
}

test "nodes without links stay apart" {
  expect find_groups(network_of(3, [])) == [0, 1, 2]
  expect find_groups(network_of(0, [])).is_empty()
}
