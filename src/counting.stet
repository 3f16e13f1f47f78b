// Sorts by a small key in two passes: count each key's items, and then put each in its key's *run*.

// Run k is items[starts[k]..starts[k + 1]], and together the runs are all of the items.
pub spec fn are_starts(starts: [Int], item_count: Int) -> Bool {
  starts.size > 0
    and starts[0] == 0
    and starts[starts.size - 1] == item_count
    and (every k in 0..starts.size { 0 <= starts[k] <= item_count })
    and (every k in 0..starts.size - 1 { starts[k] <= starts[k + 1] })
}

// It's empty if there's no such run.
pub spec fn run_of<T: Exact>(items: [T], starts: [Int], k: Int) -> [T] {
  if 0 <= k < starts.size - 1 and 0 <= starts[k] <= starts[k + 1] <= items.size {
    items[starts[k]..starts[k + 1]]
  } else {
    []
  }
}

// The second pass. Each start is the end of its run at first, and moves back as the run is filled.
pub type Runs<T> {
  items: List<T>,
  starts: List<Int>,
  final_starts: ProofOnly<List<Int>>,
  pub readonly counts: ProofOnly<List<Int>>,
  pub readonly placed: ProofOnly<List<List<T>>>,
}
  claim @placed.size == @counts.size and @starts.size == @counts.size + 1
  claim @final_starts.size == @starts.size and are_starts(@final_starts, @items.size)
  claim @starts[@counts.size] == @items.size
  claim every k in 0..@counts.size {
    @final_starts[k] + @counts[k] == @final_starts[k + 1]
      and @starts[k] + @placed[k].size == @final_starts[k + 1]
  }
  // Unless a run has outgrown its count, each has what was placed in it.
  claim if every k in 0..@counts.size { @placed[k].size <= @counts[k] } {
    every k in 0..@counts.size {
      every i in 0..@placed[k].size { identical(@items.get(@starts[k] + i), some(@placed[k][i])) }
    }
  }

// Makes room for counts[k] items with each key k.
pub inline fn Runs.new<T: Plain>(counts: [Int], blank: T) -> Runs<T> {
  proved require every count in counts { count >= 0 }
  claim result.counts == counts and every run in result.placed { run.size == 0 }

  var starts = List.filled(counts.size + 1, 0), end = 0
  for k, count in counts {
    invariant starts.size == counts.size + 1 and end == counts[..k].sum()
    invariant every j in 0..k { starts[j] == counts[..j + 1].sum() and 0 <= starts[j] <= end }

    end += count
    starts[k] = end
  }

  starts[counts.size] = end
  Runs {
    items: List.filled(end, blank),
    final_starts: proof_only([0] + starts[..counts.size]),
    starts,
    counts: proof_only(counts),
    placed: proof_only(counts.map(_ => List<T>())),
  }
}

// Puts an item at the front of its key's run.
pub inline fn Runs.place<T: Plain>(edit self, key: Int, item: T) {
  claim 0 <= key < @counts.size and @counts == old @counts
  claim identical(@placed, (old @placed).with_item_at(key, [item] + (old @placed)[key]))

  edit start = @starts[..@starts.size - 1][key]
  start -= 1
  @items[start] = item
  @placed = proof_only(@placed.with_item_at(key, [item] + @placed[key]))
}

// Returns the items, and where each run starts.
pub inline fn Runs.finish<T: Plain>(take self) -> (List<T>, List<Int>) {
  proved require every k in 0..@counts.size { @placed[k].size == @counts[k] }
  claim result.1.size == @counts.size + 1 and are_starts(result.1, result.0.size)
  claim every k in 0..@counts.size { identical(run_of(result.0, result.1, k), @placed[k]) }

  Runs { items, starts, .. } = take self
  (items, starts)
}

// Sorts by a key in 0..key_count, and keeps equal items in order. Returns the items, and where each
// key's run starts.
pub inline fn counting_sort<T: Plain>(
  items: [T],
  key_count: Size,
  key: fn(T) -> Int,
) -> (List<T>, List<Int>) {
  claim result.1.size == key_count + 1 and are_starts(result.1, result.0.size)
  claim every item in items { 0 <= key(item) < key_count }
  claim every k in 0..key_count {
    identical(run_of(result.0, result.1, k), items.filter(item => key(item) == k))
  }

  if items.is_empty() { return ([], List.filled(key_count + 1, 0)) }
  var counts = List.filled(key_count, 0)
  for item in items { counts[key(item)] += 1 }

  var runs = Runs.new(counts, items[0])
  for at, item in reverse items {
    invariant every k in 0..key_count {
      identical(runs.placed[k], items[at..].filter(each => key(each) == k))
    }

    runs.place(key(item), item)
  }

  runs.finish()
}

test "a counting sort agrees with a stable sort" (numbers: List<u8>) {
  (items, starts) = counting_sort(numbers, 5, n => n % 5)
  expect items == numbers.sorted_by(n => n % 5)
  expect starts == List.filled_by(6, k => numbers.count(n => n % 5 < k))
}
