// Each letter is one title's family.
fn level(letters: Str) -> Grouping { grouped(letters.bytes.map(letter => u32(letter) << 24)) }

fn changes_of(today: Str, earlier: Str) -> Text {
  between(level(today), level(earlier)).map(change => change.name).join(" ")
}

test "a change depends on which of the two families its titles are most of" {
  expect changes_of("aab", "yyx") == "stayed stayed stayed"
  expect changes_of("aab", "xxx") == "stayed stayed split"
  expect changes_of("aaa", "xxy") == "stayed stayed merged"
  expect changes_of("aaabb", "xxyyy") == "stayed stayed moved stayed stayed"
  expect changes_of("", "") == ""
}

test "just half of a family isn't most of it" {
  expect changes_of("ab", "xx") == "split split"
  expect changes_of("aa", "xy") == "merged merged"
  expect changes_of("aabb", "xyxy") == "moved moved moved moved"
}

test "the level where most titles stayed is taken, then the nearest, then the lower" {
  earlier = ["xxy", "xxx", "yyx", "xyz", "xxx", "xxy"].map(letters => level(letters))
  expect List.filled_by(8, depth => best_match(level("aab"), depth, earlier))
    == [0, 0, 2, 2, 5, 5, 5, 5]
  expect best_match(level("abc"), each(0..8), earlier) == 3
}
