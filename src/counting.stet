// Sorts by a key in 0..key_count, and keeps equal items in order. Returns `starts`, where the items
// with key k are items[starts[k]..starts[k + 1]].
pub inline fn counting_sort<T: Plain>(
  edit items: [T],
  key_count: Int,
  key: fn(T) -> Int,
) -> List<Int> {
  var starts = List.filled(key_count + 1, 0)
  for item in items { starts[key(item)] += 1 }
  for k in 0..key_count { starts[k + 1] += starts[k] }

  // Each start is now the end of its run, and moves back as the run is filled.
  unsorted = items.list()
  for item in reverse unsorted {
    edit start = starts[key(item)]
    start -= 1
    items[start] = item
  }

  starts
}

test "it agrees with a stable sort" (numbers: List<u8>) {
  var items = copy numbers
  starts = counting_sort(edit items, 5, n => n % 5)
  expect items == numbers.sorted_by(n => n % 5)
  expect starts == List.filled_by(6, k => numbers.count(n => n % 5 < k))
}
