import ./matrix_model { SmallLink, SmallNode, links_of, network_of, small_size }

test "a tally that's used again and again agrees with a Map" (
  drawn: List<SmallLink>,
  keys: [SmallNode; 12],
  uses: List<List<SmallNode>>,
) {
  network = network_of(small_size, links_of(drawn))
  is_in_order = each(false, true)
  var tally = Tally.new(small_size)
  for nodes in uses {
    var model = Map<u32, Int>(), found = List<(u32, Int)>()
    for node in nodes + nodes {
      edges = network.edges(node)
      if is_in_order {
        tally.add_groups_in_order(edges, keys)
      } else {
        tally.add_groups(edges, keys)
      }

      edges.each((target, weight) => { model.get_or_insert(keys[target], 0) += weight })
    }

    expect tally.count == model.size
    expect tally.remove(0) == replace(edit model.get_or_insert(0, 0), 0)
    tally.drain((key, sum) => found.push((key, sum)))
    expect found.filter(pair => pair.1 > 0)
      == model.map((key, sum) => (key, sum)).filter(pair => pair.1 > 0)
  }
}
