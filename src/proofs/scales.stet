// Why the table has one sum for each group, and why the heaviest reading of a group is its weight.
part of scales

spec fn key_of(word: Int) -> Int { u32.wrap(word) }
spec fn is_power_of_two(size: Int) -> Bool { 0 < size < 1 << 63 and size & (size - 1) == 0 }

spec fn are_below(slots: [Int], end: Int) -> Bool {
  every slot in slots { key_of(slot) < end }
}

spec fn Scales.is_ready(self, slot_count: Int) -> Bool {
  are_below(@slots, @base) and is_power_of_two(slot_count) and @count == 0 and @heavy.size == 0
}

spec fn sum_for(slots: [Int], base: u32, group: u32) -> Int {
  opaque
  slots.sum(slot => if key_of(slot) == Int(base) + group { slot >> 32 } else { 0 })
}

// Where the search for a key starts.
spec fn home(size: Int, base: u32, key: Int) -> Int {
  opaque

  claim if size > 0 { 0 <= result < size }

  (key - base) & (size - 1)
}

// Whether a search from `start`, which wraps around, gets to one slot before another.
spec fn comes_first(start: Int, slot: Int, other: Int) -> Bool {
  if start <= other { start <= slot < other } else { start <= slot or slot < other }
}

// A search for the key passes only other live keys on its way to `at`.
spec fn is_reached(slots: [Int], base: u32, key: Int, at: Int) -> Bool {
  every passed, slot in slots {
    if comes_first(home(slots.size, base, key), passed, at) {
      base <= key_of(slot) and key_of(slot) != key
    }
  }
}

spec fn is_table(slots: [Int], base: u32) -> Bool {
  opaque
  is_power_of_two(slots.size) and every at, slot in slots {
    key_of(slot) < base or is_reached(slots, base, key_of(slot), at)
  }
}

spec fn is_searching(slots: [Int], base: u32, key: Int, at: Int) -> Bool {
  0 <= at < slots.size and is_reached(slots, base, key, at)
}

proof fn the_next_slot(slots: [Int], base: u32, key: Int, at: Int) {
  require is_table(slots, base), is_searching(slots, base, key, at)
  require key_of(slots[at]) >= base, key_of(slots[at]) != key
  claim is_searching(slots, base, key, (at + 1) & (slots.size - 1))

  prove (at + 1) & (slots.size - 1) == if at + 1 < slots.size { at + 1 } else { 0 }
}

proof fn an_empty_table(slots: [Int], base: u32) {
  require is_power_of_two(slots.size), are_below(slots, base)
  claim is_table(slots, base) and every group: u32 { sum_for(slots, base, group) == 0 }
}

proof fn writing_a_slot(slots: [Int], base: u32, group: u32, at: Int, word: Int) {
  spec key = Int(base) + group

  require is_table(slots, base), is_searching(slots, base, key, at), key_of(word) == key
  require key_of(slots[at]) < base or key_of(slots[at]) == key

  spec after = slots.with_item_at(at, word)
  claim is_table(after, base)
  claim sum_for(slots, base, group) == if key_of(slots[at]) == key { slots[at] >> 32 } else { 0 }
  claim every each: u32 {
    sum_for(after, base, each)
      == if each == group { word >> 32 } else { sum_for(slots, base, each) }
  }

  // No other slot has this key.
  prove every other, slot in slots { other == at or key_of(slot) != key }
}

spec fn readings_of(words: [Int], base: u32) -> List<(u32, Int)> {
  words.map(word => reading_of(word, base))
}

// It has the group of the edge `at`, and that group's sum up to there.
spec fn is_reading(reading: (u32, Int), edges: [Edge], group_of: [u32], own: u32, at: Int) -> Bool {
  0 <= at < edges.size
    and group_of.get(edges[at].target) == reading.0
    and (reading.0 == own or reading.1 == weight_into(edges[..at + 1], group_of, reading.0))
}

proof fn running_sums_are_rivals(readings: [(u32, Int)], edges: [Edge], group_of: [u32], own: u32) {
  require readings.size == edges.size, every edge in edges { edge.weight > 0 }
  require every at, reading in readings { is_reading(reading, edges, group_of, own, at) }
  claim are_rivals(readings, edges, group_of, own)

  prove every at, rival in readings {
    spec whole = weight_into(edges, group_of, rival.0)
    if rival.0 != own {
      rival.1 <= whole and any other in readings { other.0 == rival.0 and other.1 == whole }
    }
  } by {
    the_last_reading(readings, edges, group_of, own, at, edges.size)
  }
}

proof fn the_last_reading(
  readings: [(u32, Int)],
  edges: [Edge],
  group_of: [u32],
  own: u32,
  at: Int,
  end: Int,
) {
  require readings.size == edges.size, every edge in edges { edge.weight > 0 }
  require every i, reading in readings { is_reading(reading, edges, group_of, own, i) }
  require 0 <= at < end <= edges.size, readings[at].0 != own
  decreases end

  spec sum = weight_into(edges[..end], group_of, readings[at].0)
  claim readings[at].1 <= sum
    and any other in readings { other.0 == readings[at].0 and other.1 == sum }

  if end > at + 1 {
    the_last_reading(readings, edges, group_of, own, at, end - 1)
  }
}

pub spec fn at_least(readings: [(u32, Int)], least: Int) -> List<(u32, Int)> {
  readings.filter(reading => reading.1 >= least)
}

pub proof fn the_heaviest_are_rivals(
  readings: [(u32, Int)],
  least: Int,
  edges: [Edge],
  group_of: [u32],
  own: u32,
) {
  require are_rivals(readings, edges, group_of, own)
  claim are_rivals(at_least(readings, least), edges, group_of, own)
}
