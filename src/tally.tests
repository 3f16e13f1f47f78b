test "a tally that's used again and again agrees with a Map" (uses: List<List<(u32, u16)>>) {
  var tally = Tally.new()
  for additions in uses {
    var model = Map<u32, Int>()
    tally.reset(additions.size)
    for (target, weight) in additions + additions {
      tally.add(target, weight)
      model.get_or_insert(target, 0) += weight
    }

    expect tally.sums == model.map((target, weight) => Edge { target, weight })
    for target in 0..8 {
      expect tally.weight_to(u32(target)) == (model.get(u32(target)) else 0)
    }
  }
}

test "targets that collide are kept apart" {
  var tally = Tally.new()
  tally.reset(4096)
  for i in 0..4096 { tally.add(u32(i * i), i) }
  for i in 0..4096 { expect tally.weight_to(u32(i * i)) == i }
}
