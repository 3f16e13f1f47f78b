import ./links { Link }
import ./network { max_total_weight }
import ./plain { SmallLink, links_of, matrix_of, network_of, small_size }

type BatchSize = Int where 1 <= it <= 12

// The search may close the gaps between group numbers, but it has to keep their order.
fn ranks(labels: [u32]) -> List<Int> {
  labels.map(label => Set.of(labels).count(other => other < label))
}

test "the moves are the plain version's, at any batch size" (
  drawn: List<SmallLink>,
  batch_size: BatchSize,
) {
  links = links_of(drawn)
  expect ranks(run_sweeps(network_of(small_size, links), batch_size, 1))
    == ranks(plain.find_groups(matrix_of(small_size, links), batch_size))
}

test "a refused batch is split, so two nodes that would trade places end up together" {
  network = network_of(2, [Link { a: 0, b: 1, weight: each(1, max_total_weight) }])
  expect ranks(run_sweeps(network, 2, 1)) == [0, 0]
}

test "nodes without links stay apart" {
  expect find_groups(network_of(3, []), 1) == [0, 1, 2]
  expect find_groups(network_of(0, []), 1).is_empty()
}
