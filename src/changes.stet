// What became of the titles that both periods have. The groupings here have just those titles.
import parallel
import ./grouping { Grouping }

// These are in the order of the report's columns.
pub type Change = stayed | split | merged | moved | new | gone

// For two families with `shared` titles in common.
fn change_of(shared: Int, size_today: Int, size_earlier: Int) -> Change {
  match (2 * shared > size_today, 2 * shared > size_earlier) {
    (true, true) => :stayed
    (true, false) => :split
    (false, true) => :merged
    (false, false) => :moved
  }
}

// Each title's change from an earlier level to one of today's.
pub fn between(today: Grouping, earlier: Grouping) -> List<Change> {
  require today.group_of.size == earlier.group_of.size

  var found = List.filled(today.group_of.size, Change.moved), shared = List.filled(earlier.count, 0)
  for family in 0..today.count {
    members = today.members(family)
    count_shared(members, earlier.group_of, edit shared)
    for title in members {
      source = earlier.group_of[title]
      found[title] = change_of(shared[source], members.size, earlier.members(source).size)
    }
  }

  found
}

// Counts the members in each group that has any. It leaves the other groups' counts, since there
// may be far more groups than members.
fn count_shared(members: [u32], group_of: [u32], edit shared: [Int]) {
  for title in members { shared[group_of[title]] = 0 }
  for title in members { shared[group_of[title]] += 1 }
}

// The depth of the earlier level where the most titles stayed. In a tie it's the nearest to today's
// depth, and then the lower.
pub fn best_match(today: Grouping, depth: Size, earlier: [Grouping]) -> Int {
  require earlier.size > 0

  ranks = parallel.filled_by(earlier.size, other => {
    stayed = between(today, earlier[other]).count(change => change == :stayed)
    (-stayed, (other - depth).abs(), other)
  })

  (ranks.min() else panic("there's an earlier level")).2
}

// Groups the titles that have the same family number.
pub fn grouped(numbers: [u32]) -> Grouping {
  var first_with = Map<u32, u32>(), labels = List<u32>()
  for title, number in numbers { labels.push(first_with.get_or_insert(number, u32(title))) }
  Grouping.of_labels(labels)
}
