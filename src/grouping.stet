// A division of nodes into groups that are numbered from 0, with none empty.
import ./counting { are_starts, counting_sort, run_of }

// Each of 0..count is there once, and nothing else is.
pub spec fn lists_each_once(nodes: [u32], count: Int) -> Bool {
  (every node in nodes { node < count })
    and (every node in 0..count { nodes.count(each => each == node) == 1 })
}

// Each of 0..count is some node's number, and nothing else is.
pub spec fn is_numbering(numbers: [u32], count: Int) -> Bool {
  (every number in numbers { number < count })
    and (every number in 0..count {
      any node in 0..numbers.size { numbers[node] == number }
    })
}

pub spec fn is_in(group_of: [u32], node: Int, group: Int) -> Bool {
  0 <= node < group_of.size and group_of[node] == group
}

// Adds up a value over the nodes of one group.
pub spec fn sum_in(group_of: [u32], group: Int, value: fn(Int) -> Int) -> Int {
  range_list(0, group_of.size)
    .sum(node => if is_in(group_of, node, group) { value(node) } else { 0 })
}

// The two differ only in what they call the groups.
pub spec fn have_same_groups(labels: [u32], others: [u32]) -> Bool {
  labels.size == others.size and every a in 0..labels.size {
    every b in 0..labels.size { (labels[a] == labels[b]) == (others[a] == others[b]) }
  }
}

// Nodes that share a narrow group share a broad one.
pub spec fn nests_in(narrow: [u32], broad: [u32]) -> Bool {
  narrow.size == broad.size and every a in 0..narrow.size {
    every b in 0..narrow.size {
      if narrow[a] == narrow[b] { broad[a] == broad[b] }
    }
  }
}

// Each node's label, once each group g has been put in the group outer[g].
pub spec fn merged(group_of: [u32], outer: [u32]) -> List<u32> {
  group_of.map(group => outer.get(group) else 0)
}

pub type Grouping {
  pub readonly group_of: List<u32>,
  pub readonly count: Size,
  pub readonly nodes: List<u32>,   // Every node, in order of its group.
  pub readonly starts: List<Int>,  // Group g is nodes[starts[g]..starts[g + 1]].
}
  // Each node is in one of the groups, and no group is empty.
  claim is_numbering(@group_of, @count)
  // A group's run of `nodes` has each of its own once, and no others.
  claim @starts.size == @count + 1 and are_starts(@starts, @nodes.size)
  claim every group in 0..@count {
    are_members(run_of(@nodes, @starts, group), @group_of, group)
  }

pub spec fn are_members(nodes: [u32], group_of: [u32], group: Int) -> Bool {
  (every node in nodes { node < group_of.size and group_of[node] == group })
    and every node in 0..group_of.size {
      if group_of[node] == group { nodes.count(each => each == node) == 1 }
    }
}

// Groups the nodes that have the same label, and numbers the groups in order of their first nodes.
// A label has to be less than the number of nodes.
pub fn Grouping.of_labels(labels: [u32]) -> Grouping {
  claim have_same_groups(result.group_of, labels)

  var numbers = List<u32?>.filled(labels.size, none), group_of = List<u32>(), count: Size = 0
  for node, label in labels {
    invariant group_of.size == node and numbers.size == labels.size
    invariant every i in 0..node {
      labels[i] < numbers.size and numbers[labels[i]] == group_of[i]
    }

    invariant every number in numbers {
      if number is some(group) { group < count }
    }

    invariant every a in 0..numbers.size {
      every b in 0..numbers.size {
        if numbers[a] is not none and numbers[a] == numbers[b] { a == b }
      }
    }

    if numbers[label] is some(number) {
      group_of.push(number)
    } else {
      numbers[label] = u32(count)
      group_of.push(u32(count))
      count += 1
    }
  }

  Grouping.of_numbers(group_of, count, nodes_below(labels.size))
}

// Each node in a group of its own.
pub spec fn apart(count: Int) -> List<u32> { range_list(0, count).map(node => u32.wrap(node)) }

pub fn nodes_below(count: Size) -> List<u32> {
  claim result.size == count and every i, node in result { node == i }
  claim lists_each_once(result, count)

  List.filled_by(count, node => u32(node))
}

// Each group's members keep the order that they have in `order`.
fn Grouping.of_numbers(take group_of: List<u32>, count: Size, order: [u32]) -> Grouping {
  proved require is_numbering(group_of, count), lists_each_once(order, group_of.size)
  claim result.group_of == old group_of and result.count == count

  (nodes, starts) = counting_sort(order, count, node => group_of[node])
  Grouping { group_of, count, nodes, starts }
}

pub inline fn Grouping.members(self, group: Int) -> [u32] {
  claim result.size > 0 and are_members(result, @group_of, group)

  @nodes[@starts[group]..@starts[group + 1]]
}

// Puts the nodes of each group g in the group numbers[g], whose members follow `order`.
pub fn Grouping.regrouped(self, numbers: [u32], count: Size, order: [u32]) -> Grouping {
  proved require numbers.size == @count, is_numbering(numbers, count)
  proved require lists_each_once(order, @group_of.size)
  claim result.group_of == merged(@group_of, numbers)

  Grouping.of_numbers(merge(@group_of, numbers), count, order)
}

pub fn merge(group_of: [u32], outer: [u32]) -> List<u32> {
  proved require is_numbering(group_of, outer.size)
  claim result == merged(group_of, outer)
  claim every count: Size {
    if is_numbering(outer, count) { is_numbering(result, count) }
  }

  group_of.map(group => outer[group])
}

// Where each node comes in `order`.
pub fn positions(order: [u32], count: Size) -> List<u32> {
  proved require lists_each_once(order, count)
  claim result.size == count and is_numbering(result, count)
  claim every node, position in result { order.get(position) == u32(node) }
  claim every position, node in order { result[node] == position }

  proof each_once_is_distinct(order, count)
  var found = List<u32>.filled(count, 0)
  for position, node in order { found[node] = u32(position) }

  found
}

pub proof fn each_node_is_listed_once(groups: Grouping) {
  claim lists_each_once(groups.nodes, groups.group_of.size)

  prove every end in 0..groups.count + 1 {
    spec done = groups.nodes[..groups.starts[end]]
    (every node in done { node < groups.group_of.size }) and every node in 0..groups.group_of.size {
      done.count(each => each == node) == Int(groups.group_of[node] < end)
    }
  } by {
    if end > 0 {
      prove groups.nodes[..groups.starts[end]]
        == groups.nodes[..groups.starts[end - 1]] + run_of(groups.nodes, groups.starts, end - 1)
    }
  }
}

pub proof fn each_once_is_distinct(nodes: [u32], count: Int) {
  require count >= 0, lists_each_once(nodes, count)
  claim nodes.all_distinct(node => Int(node))
  claim is_numbering(nodes, count)
  claim nodes.size == count

  sum_by_rows_or_columns(
    nodes,
    range_list(0, count),
    (each, node) => Int(each == node),
    _ => 1,
    _ => 1,
  )
}

pub proof fn sum_of_members(members: [u32], group_of: [u32], group: Int, value: fn(Int) -> Int) {
  require are_members(members, group_of, group)
  claim members.sum(node => value(node)) == sum_in(group_of, group, value)

  nodes = range_list(0, group_of.size)
  prove every member in members {
    value(member) == nodes.sum(node => if member == node { value(node) } else { 0 })
  } by {
    sum_differs_at(nodes, member, node => if member == node { value(node) } else { 0 }, _ => 0)
  }

  sum_by_rows_or_columns(
    members,
    nodes,
    (member, node) => if member == node { value(node) } else { 0 },
    member => value(member),
    node => if is_in(group_of, node, group) { value(node) } else { 0 },
  )
}
