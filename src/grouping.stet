// A division of nodes into groups that are numbered from 0, with none empty.
import ./counting { counting_sort }

pub type Grouping {
  pub readonly group_of: List<u32>,
  pub readonly count: Size,
  pub readonly nodes: List<u32>,   // Every node, in order of its group.
  pub readonly starts: List<Int>,  // Group g is nodes[starts[g]..starts[g + 1]].
}
  // Each node is in one of the groups.
  claim every group in @group_of { group < @count }

// Groups the nodes that have the same label, and numbers the groups in order of their first nodes.
// A label has to be less than the number of nodes.
pub fn Grouping.of_labels(labels: [u32]) -> Grouping {
  claim result.group_of.size == labels.size
  claim every a in 0..labels.size {
    every b in 0..labels.size {
      (result.group_of[a] == result.group_of[b]) == (labels[a] == labels[b])
    }
  }

  var numbers = List<u32?>.filled(labels.size, none), group_of = List<u32>(), count: Size = 0
  for node, label in labels {
    invariant group_of.size == node and numbers.size == labels.size
    invariant every i in 0..node {
      labels[i] < numbers.size and numbers[labels[i]] == group_of[i]
    }

    invariant every number in numbers {
      if number is some(group) { group < count }
    }

    invariant every a in 0..numbers.size {
      every b in 0..numbers.size {
        if numbers[a] is not none and numbers[a] == numbers[b] { a == b }
      }
    }

    if numbers[label] is some(number) {
      group_of.push(number)
    } else {
      numbers[label] = u32(count)
      group_of.push(u32(count))
      count += 1
    }
  }

  Grouping.of_numbers(group_of, count, List.filled_by(labels.size, node => u32(node)))
}

// Each group's members keep the order that they have in `order`.
fn Grouping.of_numbers(take group_of: List<u32>, count: Size, order: [u32]) -> Grouping {
  require every group in group_of { group < count }
  claim result.group_of == old group_of and result.count == count

  (nodes, starts) = counting_sort(order, count, node => group_of[node])
  Grouping { group_of, count, nodes, starts }
}

pub inline fn Grouping.members(self, group: Int) -> [u32] {
  @nodes[@starts[group]..@starts[group + 1]]
}

// Puts the nodes of each group g in the group numbers[g], whose members follow `order`.
pub fn Grouping.regrouped(self, numbers: [u32], count: Size, order: [u32]) -> Grouping {
  claim result.group_of.size == @group_of.size

  Grouping.of_numbers(@group_of.map(group => numbers[group]), count, order)
}
