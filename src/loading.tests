// Feeds a loader `step` more bytes each time.
fn load(text: [u8], step: Size = 1 << 20, piece_size: Size = piece_bytes) -> Market {
  var loader = Loader.new(), used = 0
  for end in step..text.size by step { used += loader.feed(text[used..end], false, piece_size) }
  used += loader.feed(text[used..], true, piece_size)
  expect used == text.size
  loader.finish()
}

fn Market.weights(self) -> Map<(Text, Text), Int> {
  var weights = Map<(Text, Text), Int>()
  for node, title in @titles {
    @network.edges(node).each((target, weight) => { weights[(title, @titles[target])] = weight })
  }

  weights
}

table Title | cell: Str           | text: Str {
  plain     | "Cook"              | "Cook"
  quoted    | "\" Cook\""         | "Cook"
  comma     | "\"Cook, Line\""    | "Cook, Line"
  quotes    | "\"\"\"Ninja\"\"\"" | "\"Ninja\""
  two_lines | "\"Night\nNurse\""  | "Night\nNurse"
  accent    | "Maître d'"         | "Maître d'"
}

type Step = Int where 1 <= it <= 60

test "however the file is cut up, no link is lost, and a bad row's line is right" (
  drawn: List<(Title, Title, u8)>,
  step: Step,
  piece_size: Step,
) {
  var text: Text = each("", "\u{feff}", "\u{feff}\"a\",b,shared\r\n", "\n\n\nfrom,to,n\n")
  var titles = Set<Text>(), weights = Map<(Text, Text), Int>()
  for (a, b, count) in drawn {
    text.add("{a.cell},{b.cell},{count}\n")
    titles.add(a.text)
    titles.add(b.text)
    if a.text != b.text and count > 0 {
      weights.get_or_insert((a.text, b.text), 0) += count
      weights.get_or_insert((b.text, a.text), 0) += count
    }
  }

  market = load(text, step, piece_size)
  expect market.weights() == weights
  expect market.alphabetical.map(node => market.titles[node]) == titles.keys().sorted()

  bad_line = text.count("\n") + 1
  _ = load(text + "a,b,-1\n\"", step, piece_size) catch failure {
    expect failure == Invalid.bad_row(bad_line, :bad_count)
    return
  }

  panic("the bad row was accepted")
}

test "the order of the rows doesn't change the titles' numbers" {
  expect load("a,b,1\nc,d,2\ne,a,3").titles == load("a,e,3\nd,c,2\nb,a,1").titles
}

test "only the first row can be a header" {
  expect load("a,b,n\na,b,n\n", piece_size: each(1, 99)) fails :bad_row(2, :bad_count)
  expect load("a;b;n\n") fails :bad_row(1, :not_three_cells)
}

test "a total that's too large to score exactly is refused" {
  expect load("a,b,{max_total_weight - 1}\nc,d,1") succeeds
  expect load("a,b,{max_total_weight}\nc,d,1") fails :too_many_applicants
}
