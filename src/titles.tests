// Some are too long to be simple, and some have a quote.
fn title_for(n: Int) -> Text { "{n}{["", "\"", "x".repeat(61), "é"][n % 4]}" }

test "a title's number is its place in a plain list" (added: List<u8>) {
  var titles = Titles.new(), model = List<Text>()
  for n in added {
    model.push_unique(title_for(n))
    expect titles.add(title_for(n)) == model.find(title_for(n)).map(at => u32(at))
  }

  for n in 0..256 {
    expect titles.find(title_for(n)) == model.find(title_for(n)).map(at => u32(at))
  }
}

test "titles keep their numbers as the table grows" {
  var titles = Titles.new()
  for n in 0..6000 { expect titles.add(title_for(n % 3000)) == u32(n % 3000) }
  for n in 0..3000 {
    expect titles.with_title(n, title => title == title_for(n).bytes)
  }
}

test "adding a table is like adding its titles in order" (first: List<u8>, second: List<u8>) {
  var titles = Titles.new(), more = Titles.new()
  for n in first { _ = titles.add(title_for(n)) }
  for n in second { _ = more.add(title_for(n)) }
  var model = copy titles
  expected = Set.of(second).keys().filter_map(n => model.add(title_for(n)))
  expect titles.add_all(more) == expected
}

test "a key from the middle of a text has only its own bytes" {
  text = "Cook, Line ".repeat(12)
  size = each(0..64)
  expect key_at(text, 3, size) == key_of_bytes(text.bytes[3..3 + size], size)
  expect not is_simple_key(key_at(text, 3, 64))
}

test "nearly every guess is right, even in a table that's about to grow" {
  var titles = Titles.new()
  for n in 0..2048 { _ = titles.add("Cook {n}") }
  var wrong = 0
  for number, key in titles.keys { wrong += Int(titles.guess(hash_of(key)) != number) }
  expect wrong < 40
}

test "a title that isn't simple can be guessed, but its key alone never finds it" {
  title: Text = each("a\"\"b", "x".repeat(64), "x".repeat(999))
  var titles = Titles.new()
  expect titles.add(title) == 0
  key = key_at(title + " ".repeat(64), 0, title.size)
  expect titles.guess(hash_of(key)) == 0 and titles.find_key(key, hash_of(key)) is none
}
