import random

fn expect_in_order(titles: [Text]) {
  names = Names.of(titles.size, (node, edit bytes) => bytes.extend(titles[node]))
  expect titles.size.all_below(node => names.text(node) == titles[node])
  expect names.alphabetical().map(node => titles[node]) == titles.sorted()
}

test "titles are in byte order, even with zeros, long shared starts or early ends" (seed: u32) {
  var rng = random.new(seed)
  parts: List<Text> = ["a", "b", "\u{0}", "é", "Senior ", "x".repeat(50)]
  expect_in_order(List.filled_by(rng.below(300), _ => {
    List.filled_by(rng.below(6), _ => parts[rng.below(parts.size)]).join("")
  }))
}

test "titles are in byte order when there are enough to fill pages and share out runs" {
  expect_in_order(List.filled_by(long_run + 99, n => "Cook {n * 7919 % 100_003}"))
}
