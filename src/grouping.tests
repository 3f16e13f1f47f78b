test "groups are numbered in order of their first nodes" {
  grouping = Grouping.of_labels([4, 2, 4, 0, 2])
  expect grouping.group_of == [0, 1, 0, 2, 1] and grouping.count == 3
  expect grouping.members(0) == [0, 2] and grouping.members(1) == [1, 4]
  expect grouping.members(2) == [3]
}

expect Grouping.of_labels([]).count == 0
