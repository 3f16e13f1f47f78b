import random
import ./links { Link }
import ./network { max_total_weight }
import ./program_model
import ./matrix_model { SmallLink, links_of, matrix_of, network_of, small_size }

type BatchSize = Int where 1 <= it <= 12

// The search may close the gaps between group numbers, but it has to keep their order.
fn ranks(labels: [u32]) -> List<Int> {
  used = Set.of(labels)
  labels.map(label => used.count(other => other < label))
}

fn groups_with(network: Network, batch_size: Size, tuning: Tuning) -> List<u32> {
  linked = linked_nodes(network)
  run_sweeps(network, batches_of(linked, batch_size), tuning)
}

test "the moves are the matrix model's, at any batch size" (
  drawn: List<SmallLink>,
  batch_size: BatchSize,
) {
  links = links_of(drawn)
  expect ranks(groups_with(network_of(small_size, links), batch_size, Tuning { threads: 1 }))
    == ranks(matrix_model.find_groups(matrix_of(small_size, links), batch_size))
}

test "a refused batch is split, so two nodes that would trade places end up together" {
  network = network_of(2, [Link { a: 0, b: 1, weight: each(1, max_total_weight) }])
  expect ranks(groups_with(network, 2, Tuning { threads: 1 })) == [0, 0]
}

test "nodes without links stay apart" {
  expect find_groups(network_of(3, []), 1) == [0, 1, 2]
  expect find_groups(network_of(0, []), 1).is_empty()
}

// Trades of eight, with a few hubs and a few heavy links.
fn made_up_links(seed: Int, size: Size) -> List<Link> {
  var rng = random.new(seed)
  heaviest = [1, 4, 20, 45][rng.below(4)]
  links = List.filled_by(size * (1 + rng.below(6)), _ => {
    a = rng.below(size)
    b = [rng.below(3), rng.below(size), a / 8 * 8 + rng.below(8)][min(rng.below(5), 2)] % size
    Link {
      a: u32(a),
      b: u32(b),
      weight: if rng.below(6) > 0 { 1 } else { 1 << rng.below(heaviest) },
    }
  })

  links.filter(link => link.a != link.b)
}

test "leads, hubs and the number of shares never change the moves" (
  seed: u32,
  batch_size: BatchSize,
) {
  set_time_limit(120s)
  size = 150
  links = made_up_links(seed, size)
  var graph = List.filled(size, Map<Int, Int>())
  for link in links {
    graph[link.a].get_or_insert(link.b, 0) += link.weight
    graph[link.b].get_or_insert(link.a, 0) += link.weight
  }

  expected = ranks(program_model.find_groups(graph, 5 * batch_size).map(group => u32(group)))
  for tuning in [
    Tuning { threads: 1, most_moved_percent: 0 },
    Tuning { threads: 2, work_per_share: 1, most_moved_percent: 100 },
    Tuning { threads: 7, work_per_share: 1, most_moved_percent: 100, min_hub_edges: 1 },
    Tuning { threads: 3, work_per_share: 50, most_moved_percent: 30, min_hub_edges: 12 },
  ] {
    expect ranks(groups_with(network_of(size, links), 5 * batch_size, tuning)) == expected
  }
}

// A slip in the leads seldom changes where a search ends, so this looks between batches.
test "before each batch, leads and hubs give every node the move that weighing it would" (
  seed: u32,
) {
  size = 40
  network = network_of(size, made_up_links(seed, size))
  partition = Partition.new(network)
  leads = Leads.new(network, partition, each(1, 8, size))
  var search = Search { network, tuning: Tuning { threads: 1 }, partition, due: :all, leads }
  nodes = List.filled_by(size, node => u32(node))
  for batch in 0..15 {
    known = search.leads else panic("only a new sweep drops the leads")
    expect known.slack.of(network.total_strength) >= search.partition.strongest

    asked = nodes.filter(node => not known.is_sure_to_stay(node))
    expect propose(network, search.partition, search.leads, :all, Batch.of(nodes), asked).moves
      == propose(network, search.partition, none, :all, Batch.of(nodes), nodes).moves

    first = 8 * batch % size
    search.run_batch(Batch.of(nodes[first..first + 8]))
  }
}
