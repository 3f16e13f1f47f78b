import ./links { Link }
import ./network { Network }
import ./matrix_model { SmallLink, SmallNode, links_of, network_of, small_size }

fn expect_a_maps_sums(network: Network, group_of: [u32], group_count: Size, nodes: [Int]) {
  var scales = Scales.new(group_count)
  for node in nodes {
    var model = Map<u32, Int>()
    network.edges(node)
      .each((target, weight) => { model.get_or_insert(group_of[target], 0) += weight })
    own = model.swap_remove(group_of[node]) else 0
    rival = model.values().max() else 0
    expect scales.weigh(network.edges(node), network.strengths[node], group_of, group_of[node])
      == Weights { own, rival }

    for least in [1, max(rival, 1), rival + 1] {
      var rivals = List<(u32, Int)>(), found = Map<u32, Int>()
      scales.add_rivals(least, edit rivals)
      for (group, weight) in rivals { found[group] = max(found.get(group) else 0, weight) }

      expect found.map((group, weight) => (group, weight)).sorted()
        == model.map((group, weight) => (group, weight)).filter(pair => pair.1 >= least).sorted()
    }
  }
}

test "scales that are used again and again agree with a Map, at any weight" (
  drawn: List<SmallLink>,
  labels: [SmallNode; 12],
) {
  shift = each(0, 27, 45)
  links = links_of(drawn).map(link => Link { ..link, weight: link.weight << shift })
  spacing = u32(each(1, min_slots))
  group_of = labels.map(label => label * spacing)
  nodes = List.filled_by(small_size, node => node)
  expect_a_maps_sums(
    network_of(small_size, links),
    group_of,
    each(small_size * min_slots, 1 << 30, (1 << 32) - 1),
    nodes,
  )
}

test "groups that collide are kept apart, as the table grows" {
  shift = each(0, 40)
  star = List.filled_by(999, i => Link { a: 0, b: u32(i + 1), weight: (i + 1) << shift })
  group_of = List.filled_by(1000, node => u32(node * node % 4096 * 64 + 63))
  expect_a_maps_sums(network_of(1000, star), group_of, 1 << 18, [1, 0, 2, 0])
}
