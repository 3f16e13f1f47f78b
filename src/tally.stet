// Adds up weights by key, for uses that have many different keys. It has a place for every key, so
// adding takes no search and no branch.
import ./network { Edges, weight_into, weight_to }

pub type Tally {
  pub readonly sums: List<Int>,
  keys: List<u32>,  // It begins with those that have a sum, and has one place to spare.
  fetched: List<u32> = [],
  pub readonly count: Size = 0,
}
  claim are_listed(@sums, @keys, @count)

spec fn are_listed(sums: [Int], keys: [u32], count: Int) -> Bool {
  0 <= count <= keys.size and every key, sum in sums {
    sum == 0 or any i in 0..count { keys[i] == key }
  }
}

pub spec fn Tally.sum_of(self, key: Int) -> Int { @sums.get(key) else 0 }

// The keys are 0..key_count.
pub fn Tally.new(key_count: Size) -> Tally {
  claim result.count == 0

  Tally { sums: List.filled(key_count, 0), keys: List.filled(key_count + 1, 0) }
}

// Adds each edge's weight to the group of its target, for nodes that come in any order.
//
// The groups are all fetched first. In a single loop, each fetch would wait to learn where the last
// sum was stored, which takes twice as long.
pub inline fn Tally.add_groups(edit self, edges: Edges, group_of: [u32]) {
  claim every key: Int {
    @sum_of(key) == (old self).sum_of(key) + weight_into(edges.list(), group_of, key)
  }

  spec list = edges.list()
  @fetched.grow_to(edges.count(), 0)
  edit fetched = @fetched[..edges.count()]
  edges.each_numbered((i, target, _) => {
    invariant every done in 0..i { group_of.get(list[done].target) == fetched[done] }

    fetched[i] = group_of[target]
  })

  edit sums = @sums[..]
  edit keys = @keys[..]
  var count = @count
  edges.each_numbered((i, _, weight) => {
    invariant every key: Int {
      (sums.get(key) else 0) == (old self).sum_of(key) + weight_into(list[..i], group_of, key)
    }

    add_to(edit sums, edit keys, edit count, fetched[i], weight)
  })

  @count = count
}

// Makes the same sums, for a caller that takes the nodes in order. It prefetches the groups of the
// next nodes' edges instead. Either of these two takes about a third longer in the other's place.
pub inline fn Tally.add_groups_in_order(edit self, edges: Edges, group_of: [u32]) {
  edit sums = @sums[..]
  edit keys = @keys[..]
  var count = @count
  edges.each_group(
    group_of,
    (_, key, weight) => add_to(edit sums, edit keys, edit count, key, weight),
  )
  @count = count
}

// The same, where each target is its own key.
pub inline fn Tally.add_targets(edit self, edges: Edges) {
  claim every key: Int {
    @sum_of(key) == (old self).sum_of(key) + weight_to(edges.list(), key)
  }

  edit sums = @sums[..]
  edit keys = @keys[..]
  var count = @count
  edges.each_numbered((i, target, weight) => {
    invariant every key: Int {
      (sums.get(key) else 0) == (old self).sum_of(key) + weight_to(edges.list()[..i], key)
    }

    add_to(edit sums, edit keys, edit count, target, weight)
  })

  @count = count
}

// Adds each weights[i], which has to be above 0, to the key key_of[items[i]].
pub inline fn Tally.add_weights(edit self, items: [u32], weights: [Int], key_of: [u32]) {
  require items.size == weights.size

  edit sums = @sums[..]
  edit keys = @keys[..]
  var count = @count
  for i, item in items {
    add_to(edit sums, edit keys, edit count, key_of[item], weights[i])
  }

  @count = count
}

inline fn add_to(edit sums: [Int], edit keys: [u32], edit count: Size, key: u32, weight: Int) {
  proved require are_listed(sums, keys, count)
  claim are_listed(sums, keys, count)

  before = sums[key]
  sums[key] = before + weight
  keys[count] = key
  count += Int(before == 0)
}

// Returns a key's sum, and leaves it at 0. Nothing more may be added until the tally is emptied.
pub inline fn Tally.remove(edit self, key: u32) -> Int { replace(edit @sums[key], 0) }

// Takes out the last key and its sum.
pub inline fn Tally.pop(edit self) -> (u32, Int) {
  claim result.1 == (old self).sum_of(result.0)
  claim every key: Int {
    @sum_of(key) == if key == result.0 { 0 } else { (old self).sum_of(key) }
  }

  @count -= 1
  key = @keys[@count]
  (key, replace(edit @sums[key], 0))
}

// Empties the tally, and visits each key and its sum, in the order that they were first added.
pub inline fn Tally.drain(edit self, visit: fn(u32, Int)) {
  edit sums = @sums[..]
  for at, key in @keys[..@count] {
    invariant every other, sum in sums {
      sum == 0 or any i in at..@count { @keys[i] == other }
    }

    visit(key, replace(edit sums[key], 0))
  }

  @count = 0
}
