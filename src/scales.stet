// Weighs one node's edges by the group that they lead to. This is the clustering's hottest loop.
//
// It's a hash table that's small enough to stay in the fastest cache, and to be made anew for each
// share of a batch. A slot is one word, with a sum above a *key*, which is a group plus `base`.
// Raising the base for each node makes all the older keys stale, so nothing has to be cleared.
part proofs/scales

import ./network { Edge, Edges, weight_into }

const min_slots = 2048
const max_roomy_slots = 1 << 14
const max_quick_strength = (1 << 31) - 1

// The node's own group starts at this sum, so that it's never taken for a rival.
const handicap = -(1 << 31)

pub type Scales {
  pub readonly group_count: u32,
  base: u32 = 1,
  slots: List<Int> = [],
  words: List<Int> = [],  // What each edge's slot held once that edge was added.
  count: Size = 0,
  heavy: List<(u32, Int)> = [],  // The sums instead, if they may not fit in a word.
}
  claim @base > 0 and Int(@base) + @group_count <= 1 << 32 and @count <= @words.size
  claim are_below(@slots, Int(@base) + @group_count)

// The node's weight to its own group, and the most that it has to any other.
pub data Weights { own: Int, rival: Int }

// Each is a group and some of the edges' weight to it. Unless it's the node's own, the group is
// there with all of that weight too.
pub spec fn are_rivals(rivals: [(u32, Int)], edges: [Edge], group_of: [u32], own: u32) -> Bool {
  opaque
  every rival in rivals {
    spec whole = weight_into(edges, group_of, rival.0)
    rival.0 == own
      or (rival.1 <= whole and any other in rivals { other.0 == rival.0 and other.1 == whole })
  }
}

pub spec fn Scales.readings(self) -> List<(u32, Int)> {
  readings_of(@words[..@count], @base) + @heavy
}

pub fn Scales.new(group_count: Size) -> Scales { Scales { group_count: u32(group_count) } }

// `strength` is at least the sum of the edges' weights.
pub inline fn Scales.weigh(
  edit self,
  edges: Edges,
  strength: Int,
  group_of: [u32],
  own: u32,
) -> Weights {
  proved require own < @group_count, every group in group_of { group < @group_count }
  proved require every edge in edges.list() { edge.weight > 0 }
  claim @group_count == old @group_count and result.own == weight_into(edges.list(), group_of, own)
  claim are_rivals(@readings(), edges.list(), group_of, own)

  slot_count = @empty_for(edges.count())
  if strength > max_quick_strength {
    @weigh_heavy(edges, group_of, own, slot_count)
  } else {
    @weigh_quickly(edges, group_of, own, slot_count)
  }
}

// Returns how many slots to use for this many edges.
inline fn Scales.empty_for(edit self, count: Size) -> Size {
  claim @group_count == old @group_count and @is_ready(result)

  @heavy.clear()
  @count = 0
  slot_count = if count < min_slots / 8 { min_slots } else { slots_for(count, @group_count) }
  if count > @words.size or slot_count > @slots.size { @make_room(count, slot_count) }
  if Int(@base) + 2 * Int(@group_count) < u32.max_value() {
    @base += @group_count
  } else {
    @slots.fill(0)
    @base = 1
  }

  slot_count
}

// It's a power of two, and either leaves half of the slots empty or gives each group its own.
fn slots_for(edge_count: Int, group_count: u32) -> Int {
  claim is_power_of_two(result)

  wanted = max(min(8 * edge_count, max_roomy_slots - 1), 2 * edge_count)
  1 << min(wanted, Int(group_count)).bit_width()
}

fn Scales.make_room(edit self, count: Size, slot_count: Size) {
  if slot_count > @slots.size { @slots = List.filled(slot_count, 0) }
  if count > @words.size { @words = List.filled(max(count, 512), 0) }
}

inline fn Scales.weigh_quickly(
  edit self,
  edges: Edges,
  group_of: [u32],
  own: u32,
  slot_count: Size,
) -> Weights {
  spec list = edges.list()
  proved require @is_ready(slot_count),
    own < @group_count,
    every group in group_of { group < @group_count }
  proved require every edge in list { edge.weight > 0 }
  claim @group_count == old @group_count and result.own == weight_into(list, group_of, own)
  claim are_rivals(@readings(), list, group_of, own)

  base = @base
  spec end = Int(base) + @group_count
  edit slots = @slots[..slot_count]
  edit words = @words[..edges.count()]
  proof an_empty_table(slots, base)
  _ = add_to(edit slots, base, own, handicap)

  var most = 0
  edges.each_group(group_of, (i, group, weight) => {
    invariant is_table(slots, base) and are_below(slots, end)
    invariant every each: u32 {
      sum_for(slots, base, each)
        == weight_into(list[..i], group_of, each) + Int(each == own) * handicap
    }

    invariant every done in 0..i {
      is_reading(reading_of(words[done], base), list, group_of, own, done)
    }

    word = add_to(edit slots, base, group, weight)
    prove word >> 32 == weight_into(list[..i + 1], group_of, group) + Int(group == own) * handicap
    words[i] = word
    most = max(most, word)
  })

  own_weight = (add_to(edit slots, base, own, 0) >> 32) - handicap
  proof running_sums_are_rivals(readings_of(words, base), list, group_of, own)
  @count = edges.count()
  Weights { own: own_weight, rival: most >> 32 }
}

// Here a slot has one more than a position in `heavy`, in place of a sum.
fn Scales.weigh_heavy(
  edit self,
  edges: Edges,
  group_of: [u32],
  own: u32,
  slot_count: Size,
) -> Weights {
  spec list = edges.list()
  proved require @is_ready(slot_count), every group in group_of { group < @group_count }
  claim @group_count == old @group_count and result.own == weight_into(list, group_of, own)
  claim are_rivals(@readings(), list, group_of, own)

  base = @base
  spec end = Int(base) + @group_count
  edit slots = @slots[..slot_count]
  edit heavy = @heavy

  var own_weight = 0
  edges.each_group(group_of, (i, group, weight) => {
    invariant is_table(slots, base) and are_below(slots, end)
    invariant own_weight == weight_into(list[..i], group_of, own)
    invariant every at, sum in heavy { sum.0 != own and sum_for(slots, base, sum.0) == at + 1 }
    invariant every each: u32 {
      spec place = sum_for(slots, base, each)
      spec so_far = weight_into(list[..i], group_of, each)
      each == own
        or (place == 0 and so_far == 0)
        or (0 < place <= heavy.size and heavy[place - 1].0 == each and heavy[place - 1].1 == so_far)
    }

    if group == own {
      own_weight += weight
      return
    }

    place = add_to(edit slots, base, group, 0) >> 32
    if place > 0 {
      heavy[place - 1].1 += weight
    } else {
      heavy.push((group, weight))
      _ = add_to(edit slots, base, group, heavy.size)
    }
  })

  Weights { own: own_weight, rival: @heavy.map(((_, weight)) => weight).max() else 0 }
}

// Adds to a group's sum, which starts at 0, and returns its slot's new word.
inline fn add_to(edit slots: [Int], base: u32, group: u32, amount: Int) -> Int {
  proved require is_table(slots, base), Int(base) + group < 1 << 32
  claim is_table(slots, base)
    and every at, slot in slots { slot == (old slots)[at] or slot == result }
  claim key_of(result) == Int(base) + group and result >> 32 == sum_for(slots, base, group)
  claim every each: u32 {
    sum_for(slots, base, each)
      == sum_for(old slots, base, each) + if each == group { amount } else { 0 }
  }

  key = base +% group
  var at = Int(group) & (slots.size - 1)
  var word = if u32.wrap(slots[at]) < base { Int(key) } else { slots[at] }
  while u32.wrap(word) != key {
    invariant is_searching(slots, base, key, at)
    invariant word == if key_of(slots[at]) < base { Int(key) } else { slots[at] }

    proof the_next_slot(slots, base, key, at)
    at = (at + 1) & (slots.size - 1)
    word = if u32.wrap(slots[at]) < base { Int(key) } else { slots[at] }
  }

  word += amount << 32
  proof writing_a_slot(slots, base, group, at, word)
  slots[at] = word
  word
}

// Adds each other group that the last node has a weight of at least `least` to, in any order. A
// group may also be added with a part of its weight, if that's at least `least` too.
pub inline fn Scales.add_rivals(self, least: Int, edit rivals: List<(u32, Int)>) {
  require least > 0
  claim rivals == old rivals + at_least(@readings(), least)

  base = @base
  too_light = if least > max_quick_strength { Int.max_value() } else { (least << 32) - 1 }
  for at, word in @words[..@count] {
    invariant rivals == old rivals + at_least(@readings()[..at], least)

    if word > too_light { rivals.push(reading_of(word, base)) }
  }

  for at, sum in @heavy {
    invariant rivals == old rivals + at_least(@readings()[..@count + at], least)

    if sum.1 >= least { rivals.push(sum) }
  }
}

inline fn reading_of(word: Int, base: u32) -> (u32, Int) { (u32.wrap(word) -% base, word >> 32) }
