// Weighs one node's edges by the group that they lead to. This is the clustering's hottest loop.
//
// It's a hash table that's small enough to stay in the fastest cache, and to be made anew for each
// share of a batch. A slot is one word, with a sum above its group, or 0 if it's empty.
import hint
import ./network { Edges }

const min_slots = 2048
const slots_per_edge = 8
const max_quick_strength = (1 << 31) - 1

pub type Scales {
  most_slots: Size,  // With this many, every group has one to itself.
  slots: List<u64> = [],
  places: List<u32> = [],
  words: List<u64> = [],
  count: Size = 0,
  heavy: List<(u32, Int)> = [],  // The sums instead, if they may not fit in a word.
}

// The node's weight to its own group, and the most that it has to any other.
pub data Weights { own: Int, rival: Int }

pub fn Scales.new(group_count: Size) -> Scales {
  Scales { most_slots: 1 << group_count.bit_width() }
}

// `strength` is at least the sum of the edges' weights.
pub inline fn Scales.weigh(
  edit self,
  edges: Edges,
  strength: Int,
  group_of: [u32],
  own: u32,
) -> Weights {
  @heavy.clear()
  if strength > max_quick_strength { return @weigh_heavy(edges, group_of, own) }

  count = edges.count()
  slot_count = min(1 << ((slots_per_edge * count) | (min_slots - 1)).bit_width(), @most_slots)
  if count > @places.size or slot_count > @slots.size { @make_room(count, slot_count) }
  @count = count
  edit slots = @slots[..slot_count]
  edit places = @places[..count]
  edit words = @words[..count]

  edges.each_group(group_of, (i, group, weight) => {
    (at, word) = find(slots, group)
    slots[at] = (word | u64(group)) + (u64(weight) << 32)
    places[i] = u32(at)
  })

  (own_at, own_word) = find(slots, own)
  slots[own_at] = 0
  var most: u64 = 0
  for i, at in places {
    words[i] = replace(edit slots[at], 0)
    most = max(most, words[i])
  }

  Weights { own: Int(own_word >> 32), rival: Int(most >> 32) }
}

// Returns the slot that has the group, or else the empty one where it belongs, and what's in it.
inline fn find(slots: [u64], group: u32) -> (Int, u64) {
  var at = Int(group) & (slots.size - 1)
  var word = slots[at]

  // This is one test, which is seldom true. Each half by itself would be hard to predict.
  while u64(u32.wrap(word) ^ group) *% (word >> 32) != 0 {
    hint.cold_path()
    at = (at + 1) & (slots.size - 1)
    word = slots[at]
  }

  (at, word)
}

fn Scales.make_room(edit self, count: Size, slot_count: Size) {
  hint.no_inline()
  if slot_count > @slots.size { @slots = List.filled(slot_count, 0) }
  @places.grow_to(max(count, 256), 0)
  @words.grow_to(@places.size, 0)
}

fn Scales.weigh_heavy(edit self, edges: Edges, group_of: [u32], own: u32) -> Weights {
  hint.no_inline()
  var found = List<(u32, Int)>(), own_weight = 0
  edges.each((target, weight) => {
    group = group_of[target]
    if group == own { own_weight += weight } else { found.push((group, weight)) }
  })

  found.sort_by_int(((group, _)) => group)
  for (group, weight) in found {
    if edit @heavy.last() is some(last) and last.0 == group {
      last.1 += weight
    } else {
      @heavy.push((group, weight))
    }
  }

  @count = 0
  Weights { own: own_weight, rival: @heavy.map(((_, weight)) => weight).max() else 0 }
}

// Visits each other group that the last node has a weight of at least `least` to, in any order.
pub inline fn Scales.each_rival(self, least: Int, visit: fn(u32, Int)) {
  require least > 0

  floor = u64(min(least, max_quick_strength + 1)) << 32
  for word in @words[..@count] {
    if word >= floor { visit(u32.wrap(word), Int(word >> 32)) }
  }

  for (group, weight) in @heavy {
    if weight >= least { visit(group, weight) }
  }
}
