// Weighs one node's edges by the group that they lead to. This is the clustering's hottest loop.
//
// It's a hash table that's small enough to stay in the fastest cache, and to be made anew for each
// share of a batch. A slot is one word, with a sum above a *key*, which is a group plus `base`.
// Raising the base for each node makes all the older keys stale, so nothing has to be cleared.
import ./network { Edges }

const min_slots = 2048
const max_roomy_slots = 1 << 14
const max_quick_strength = (1 << 31) - 1

// The node's own group starts at this sum, so that it's never taken for a rival.
const handicap = -(1 << 31)

pub type Scales {
  group_count: u32,
  base: u32 = 1,
  slots: List<Int> = [],
  words: List<Int> = [],  // What each edge's slot held once that edge was added.
  count: Size = 0,
  heavy: List<(u32, Int)> = [],  // The sums instead, if they may not fit in a word.
}

// The node's weight to its own group, and the most that it has to any other.
pub data Weights { own: Int, rival: Int }

pub fn Scales.new(group_count: Size) -> Scales { Scales { group_count: u32(group_count) } }

// `strength` is at least the sum of the edges' weights.
pub inline fn Scales.weigh(
  edit self,
  edges: Edges,
  strength: Int,
  group_of: [u32],
  own: u32,
) -> Weights {
  @heavy.clear()
  count = edges.count()
  slot_count = if count < min_slots / 8 { min_slots } else { slots_for(count, @group_count) }
  if count > @words.size or slot_count > @slots.size { @make_room(count, slot_count) }
  if Int(@base) + 2 * Int(@group_count) < u32.max_value() {
    @base += @group_count
  } else {
    @slots.fill(0)
    @base = 1
  }

  if strength > max_quick_strength { return @weigh_heavy(edges, group_of, own, slot_count) }

  @count = count
  base = @base
  edit slots = @slots[..slot_count]
  edit words = @words[..count]
  own_at = Int(own) & (slots.size - 1)
  slots[own_at] = (handicap << 32) | Int(base + own)

  // Nothing here overflows: the keys were checked above, and the sums are at most `strength`.
  var most = 0
  edges.each_group(group_of, (i, group, weight) => {
    key = base +% group
    var at = Int(group) & (slots.size - 1)
    var word = if u32.wrap(slots[at]) < base { Int(key) } else { slots[at] }
    while u32.wrap(word) != key {
      at = (at + 1) & (slots.size - 1)
      word = if u32.wrap(slots[at]) < base { Int(key) } else { slots[at] }
    }

    word += weight << 32
    (slots[at], words[i]) = (word, word)
    most = max(most, word)
  })

  Weights { own: (slots[own_at] >> 32) - handicap, rival: most >> 32 }
}

// It's a power of two, and either leaves half of the slots empty or gives each group its own.
fn slots_for(edge_count: Int, group_count: u32) -> Int {
  wanted = max(min(8 * edge_count, max_roomy_slots - 1), 2 * edge_count)
  1 << min(wanted, Int(group_count)).bit_width()
}

fn Scales.make_room(edit self, count: Size, slot_count: Size) {
  if slot_count > @slots.size { @slots = List.filled(slot_count, 0) }
  if count > @words.size { @words = List.filled(max(count, 512), 0) }
}

// Here a slot has a position in `heavy` in place of a sum.
fn Scales.weigh_heavy(
  edit self,
  edges: Edges,
  group_of: [u32],
  own: u32,
  slot_count: Size,
) -> Weights {
  var own_weight = 0
  edges.each_group(group_of, (_, group, weight) => {
    if group == own {
      own_weight += weight
      return
    }

    key = @base + group
    var at = Int(group) & (slot_count - 1)
    while u32.wrap(@slots[at]) >= @base and u32.wrap(@slots[at]) != key {
      at = (at + 1) & (slot_count - 1)
    }

    if u32.wrap(@slots[at]) == key {
      @heavy[@slots[at] >> 32].1 += weight
    } else {
      @slots[at] = (@heavy.size << 32) | Int(key)
      @heavy.push((group, weight))
    }
  })

  @count = 0
  Weights { own: own_weight, rival: @heavy.map(((_, weight)) => weight).max() else 0 }
}

// Visits each other group that the last node has a weight of at least `least` to, in any order. A
// group may also be visited with a part of its weight, if that's at least `least` too.
pub inline fn Scales.each_rival(self, least: Int, visit: fn(u32, Int)) {
  require least > 0

  floor = if least > max_quick_strength { Int.max_value() } else { least << 32 }
  base = @base
  for word in @words[..@count] {
    if word >= floor { visit(u32.wrap(word) - base, word >> 32) }
  }

  for (group, weight) in @heavy {
    if weight >= least { visit(group, weight) }
  }
}
