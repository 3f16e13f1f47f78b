// Adds up weights by key, for uses that have many different keys. It has a place for every key, so
// adding takes no search and no branch.
import ./network { Edges }

pub type Tally {
  sums: List<Int>,
  keys: List<u32>,  // It begins with those that have a sum, and has one place to spare.
  fetched: List<u32> = [],
  pub readonly count: Size = 0,
}

// The keys are 0..key_count.
pub fn Tally.new(key_count: Size) -> Tally {
  Tally { sums: List.filled(key_count, 0), keys: List.filled(key_count + 1, 0) }
}

// Adds each edge's weight to the key of its target.
//
// The keys are all fetched first. In a single loop, each fetch would wait to learn where the last
// sum was stored, which takes twice as long.
pub inline fn Tally.add_edges(edit self, edges: Edges, key_of: fn(u32) -> u32) {
  @fetched.grow_to(edges.count(), 0)
  edit fetched = @fetched[..edges.count()]
  edges.each_numbered((i, target, _) => { fetched[i] = key_of(target) })

  edit sums = @sums[..]
  edit keys = @keys[..]
  var count = @count
  edges.each_numbered(
    (i, _, weight) => add_to(edit sums, edit keys, edit count, fetched[i], weight)
  )
  @count = count
}

// The same, for one node's groups, if the next node's will follow.
pub inline fn Tally.add_groups(edit self, edges: Edges, group_of: [u32]) {
  edit sums = @sums[..]
  edit keys = @keys[..]
  var count = @count
  edges.each_group(
    group_of,
    (_, key, weight) => add_to(edit sums, edit keys, edit count, key, weight),
  )
  @count = count
}

// Adds each weights[i], which has to be above 0, to the key key_of[items[i]].
pub inline fn Tally.add_weights(edit self, items: [u32], weights: [Int], key_of: [u32]) {
  require items.size == weights.size

  edit sums = @sums[..]
  edit keys = @keys[..]
  var count = @count
  for i, item in items {
    add_to(edit sums, edit keys, edit count, key_of[item], weights[i])
  }

  @count = count
}

inline fn add_to(edit sums: [Int], edit keys: [u32], edit count: Size, key: u32, weight: Int) {
  before = sums[key]
  sums[key] = before + weight
  keys[count] = key
  count += Int(before == 0)
}

// Returns a key's sum, and leaves it at 0. Nothing more may be added until the tally is emptied.
pub inline fn Tally.remove(edit self, key: u32) -> Int { replace(edit @sums[key], 0) }

// Empties the tally, and visits each key and its sum, in the order that they were first added.
pub inline fn Tally.drain(edit self, visit: fn(u32, Int)) {
  edit sums = @sums[..]
  for key in @keys[..@count] { visit(key, replace(edit sums[key], 0)) }
  @count = 0
}
