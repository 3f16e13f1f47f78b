// What became of the titles that both periods have. The groupings here have just those titles.
part proofs/changes

import parallel
import ./grouping { Grouping, are_members, have_same_groups, is_in, sum_of_members }

// These are in the order of the report's columns.
pub type Change = stayed | split | merged | moved | new | gone

// For two families with `shared` titles in common.
fn change_of(shared: Int, size_today: Int, size_earlier: Int) -> Change {
  match (2 * shared > size_today, 2 * shared > size_earlier) {
    (true, true) => :stayed
    (true, false) => :split
    (false, true) => :merged
    (false, false) => :moved
  }
}

// Each title's change from an earlier level to one of today's.
pub fn between(today: Grouping, earlier: Grouping) -> List<Change> {
  require today.group_of.size == earlier.group_of.size
  claim result.size == today.group_of.size
  claim every title, change in result {
    change == plain_change(today.group_of, earlier.group_of, title)
  }

  var found = List.filled(today.group_of.size, Change.moved), shared = List.filled(earlier.count, 0)
  for family in 0..today.count {
    invariant found.size == today.group_of.size and every title, change in found {
      today.group_of[title] >= family
        or change == plain_change(today.group_of, earlier.group_of, title)
    }

    members = today.members(family)
    count_shared(members, earlier.group_of, edit shared)
    for at, title in members {
      invariant found.size == today.group_of.size and every done, change in found {
        if today.group_of[done] < family or members[..at].count(each => each == done) > 0 {
          change == plain_change(today.group_of, earlier.group_of, done)
        }
      }

      source = earlier.group_of[title]
      former = earlier.members(source)
      proof members_are_counted(members, today.group_of, earlier.group_of, title)
      proof members_are_counted(former, earlier.group_of, today.group_of, title)
      found[title] = change_of(shared[source], members.size, former.size)
    }
  }

  found
}

spec fn count_in(members: [u32], group_of: [u32], group: Int) -> Int {
  members.count(title => is_in(group_of, title, group))
}

// Counts the members in each group that has any. It leaves the other groups' counts, since there
// may be far more groups than members.
fn count_shared(members: [u32], group_of: [u32], edit shared: [Int]) {
  claim every title in members {
    title < group_of.size
      and shared.get(group_of[title]) == count_in(members, group_of, group_of[title])
  }

  for title in members { shared[group_of[title]] = 0 }
  for title in members { shared[group_of[title]] += 1 }
}

// The depth of the earlier level where the most titles stayed. In a tie it's the nearest to today's
// depth, and then the lower.
pub fn best_match(today: Grouping, depth: Size, earlier: [Grouping]) -> Int {
  require earlier.size > 0
  claim is_best(earlier.map(level => stayed_count(today.group_of, level.group_of)), depth, result)

  ranks = parallel.filled_by(earlier.size, other => {
    stayed = between(today, earlier[other]).count(change => change == :stayed)
    (-stayed, (other - depth).abs(), other)
  })

  (ranks.min() else panic("there's an earlier level")).2
}

// Groups the titles that have the same family number.
pub fn grouped(numbers: [u32]) -> Grouping {
  claim have_same_groups(result.group_of, numbers)

  var first_with = Map<u32, u32>(), labels = List<u32>()
  for title, number in numbers {
    invariant labels.size == title
      and every i, label in labels { first_with.get(numbers[i]) == label }
    invariant every key, first in first_with { numbers.get(first) == key }

    labels.push(first_with.get_or_insert(number, u32(title)))
  }

  Grouping.of_labels(labels)
}
