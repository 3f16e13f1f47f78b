test "a title's number is its place in a plain list" (added: List<u8>) {
  var titles = Titles.new(), model = List<Text>()
  for n in added {
    model.push_unique("{n}")
    expect titles.add("{n}") == model.find("{n}").map(at => u32(at))
  }

  asked = List.filled_by(256, n => "{n}")
  expect titles.find_all(asked.map(title => title.bytes))
    == asked.map(title => model.find(title).map(at => u32(at)))
}

test "titles keep their numbers as the table grows" {
  var titles = Titles.new()
  for n in 0..6000 { expect titles.add("Cook {n % 3000}") == u32(n % 3000) }
  for n in 0..3000 { expect titles.title(n) == "Cook {n}".bytes }
}
