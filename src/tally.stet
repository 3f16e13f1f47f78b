// Adds up weights by node or by group. Every hot loop of the clustering runs through this.
//
// It's a hash table that's sized anew for each use. So it stays in the fastest cache, where an
// array with a place for every group would take megabytes on each thread.

pub data Edge { target: u32, weight: Int }

const empty: u32 = 0
const slots_per_target = 4
const golden_ratio: u64 = 0x9e37_79b9_7f4a_7c15

pub type Tally {
  pub readonly sums: List<Edge>,  // One for each target, in the order that they were first added.
  slots: List<u32>,               // A position in `sums` plus one, or `empty`.
  slot_bits: Int where 1 <= it <= 40,
}

pub fn Tally.new() -> Tally { Tally { sums: [], slots: [], slot_bits: 1 } }

// Empties the tally, and makes room for up to `most_targets` different targets.
pub fn Tally.reset(edit self, most_targets: Int) {
  @slot_bits = max(slots_per_target * most_targets - 1, 1).bit_width()
  @slots.clear()
  @slots.grow_to(1 << @slot_bits, empty)
  @sums.clear()
}

pub inline fn Tally.add(edit self, target: u32, weight: Int) {
  slot = @find_slot(target)
  if @slots[slot] == empty {
    @sums.push(Edge { target, weight })
    @slots[slot] = u32(@sums.size)
  } else {
    @sums[@slots[slot] - 1].weight += weight
  }
}

pub fn Tally.weight_to(self, target: u32) -> Int {
  held = @slots[@find_slot(target)]
  if held == empty { 0 } else { @sums[held - 1].weight }
}

// Returns the slot that has the target, or else the empty one where it belongs.
inline fn Tally.find_slot(self, target: u32) -> Int {
  var slot = Int((u64(target) *% golden_ratio) >> (64 - @slot_bits))
  while @slots[slot] != empty and @sums[@slots[slot] - 1].target != target {
    slot = (slot + 1) & (@slots.size - 1)
  }

  slot
}
