import tasks
import ./families
import ./lines { MultilineRows }
import ./program_model

// Feeds a loader `step` more bytes each time.
fn fed(text: [u8], step: Size, piece_size: Size, has_header: HasHeader? = none) -> Loader {
  var loader = Loader.new(has_header), used = 0
  for end in step..text.size by step { used += loader.feed(text[used..end], false, piece_size) }
  used += loader.feed(text[used..], true, piece_size)
  expect used == text.size
  loader
}

fn load(text: [u8], step: Size = 1 << 20, piece_size: Size = piece_bytes) -> Market {
  fed(text, step, piece_size).finish()
}

fn Market.title_list(self) -> List<Text> {
  List.filled_by(@titles.count, node => "{@titles.text(node)}")
}

fn Market.weights(self) -> Map<(Text, Text), Int> {
  var weights = Map<(Text, Text), Int>()
  titles = @title_list()
  for node, title in titles {
    @network.edges(node).each((target, weight) => { weights[(title, titles[target])] = weight })
  }

  weights
}

table Title | cell: Str           | text: Str {
  plain     | "Cook"              | "Cook"
  quoted    | "\" Cook\""         | "Cook"
  comma     | "\"Cook, Line\""    | "Cook, Line"
  quotes    | "\"\"\"Ninja\"\"\"" | "\"Ninja\""
  two_lines | "\"Night\nNurse\""  | "Night\nNurse"
  accent    | "Maître d'"         | "Maître d'"
}

type Step = Int where 1 <= it <= 60

test "however the file is cut up, no link is lost, and the lines that are reported are right" (
  drawn: List<(Title, Title, u8)>,
  step: Step,
  piece_size: Step,
) {
  var text: Text = each("", "\u{feff}", "\u{feff}\"a\",b,shared\r\n", "\n\n\nfrom,to,n\n")
  var titles = Set<Text>(), weights = Map<(Text, Text), Int>(), starts = List<Int>()
  for (a, b, count) in drawn {
    if a == :two_lines or b == :two_lines { starts.push(text.count("\n") + 1) }
    text.add("{a.cell},{b.cell},{count}\n")
    titles.add(a.text)
    titles.add(b.text)
    if a.text != b.text and count > 0 {
      weights.get_or_insert((a.text, b.text), 0) += count
      weights.get_or_insert((b.text, a.text), 0) += count
    }
  }

  loader = fed(text, step, piece_size)
  notices = loader.notices()
  market = loader.finish()
  expect market.weights() == weights
  expect market.alphabetical.map(node => market.title_list()[node]) == titles.keys().sorted()
  expect notices.multiline_rows
    == starts.first().map(first_line => MultilineRows { first_line, count: starts.size })

  bad_line = text.count("\n") + 1
  _ = load(text + "a,b,-1\n\"", step, piece_size) catch failure {
    expect failure == Invalid.bad_row(bad_line, :bad_count)
    return
  }

  panic("the bad row was accepted")
}

// Joining or sorting files puts a mark in front of a row. Passing that through another program can
// then move it inside quotes, or to the second cell.
test "a byte-order mark in front of a row or a title never changes the links" (
  drawn: List<(Title, Title, u8)>,
  step: Step,
) {
  starts: List<Text> = ["", "\u{feff}", "\u{feff}\u{feff}", "\u{feff}\r\n"]
  fronts: List<Text> = ["", "\u{feff}", " \u{feff}", "\u{feff} \u{feff}"]
  var clean = "", marked = ""
  for (a, b, choice) in drawn {
    clean.add("{a.cell},{b.cell},1\n")
    marked.add(starts[choice % 4])
    marked.add("{a.cell_with(fronts[choice / 4 % 4])},{b.cell_with(fronts[choice / 16 % 4])},1\n")
  }

  // The second time, the titles are known, and are read quickly.
  expected = load(clean.repeat(2))
  market = load(marked.repeat(2), each(step, max(marked.size, 1)), step)
  expect market.title_list() == expected.title_list() and market.weights() == expected.weights()
}

fn Title.cell_with(self, front: Str) -> Text {
  if @cell.strip_prefix("\"") is some(rest) { "\"{front}{rest}" } else { "{front}{@cell}" }
}

test "the order of the rows doesn't change the titles' numbers" {
  expect load("a,b,1\nc,d,2\ne,a,3").title_list() == load("a,e,3\nd,c,2\nb,a,1").title_list()
}

test "only the first row can be a header" {
  expect load("a,b,n\na,b,n\n", piece_size: each(1, 99)) fails :bad_row(2, :bad_count)
  expect load("a;b;n\n") fails :bad_row(1, :not_three_cells)
}

test "however the file is cut up, a header is one row, and its line is right" (
  empty_lines: u8,
  step: Step,
  piece_size: Step,
) {
  front = "\u{feff}\r\n".repeat(empty_lines)
  rest = "0,1,2\nCook,Chef,4\n"
  guessed = fed("{front}\"a\nb\",c,n\n{rest}", step, piece_size)
  declared = fed("{front}\"a\nb\",c,3\n{rest}", step, piece_size, :yes)
  without = fed("{front}{rest}", step, piece_size, :no)

  line = Int(empty_lines) + 1
  multiline_rows = MultilineRows { first_line: line, count: 1 }
  expect guessed.notices() == Notices { header_line: line, is_header_guessed: true, multiline_rows }
  expect declared.notices() == Notices { ..guessed.notices(), is_header_guessed: false }
  expect without.notices().header_line is none and without.notices().multiline_rows is none

  market = without.finish()
  expect market.titles.count == 4
  expect guessed.finish().weights() == market.weights()
  expect declared.finish().weights() == market.weights()
}

test "a total that's too large to score exactly is refused" {
  expect load("a,b,{max_total_weight - 1}\nc,d,1") succeeds
  expect load("a,b,{max_total_weight}\nc,d,1") fails :too_many_applicants
}

// Each is valid or not for its own reason, and most are close to a title that's known.
const odd_cells: List<Text> = [
  "Cook",
  "\"Cook\"",
  " Cook\t",
  "\" Cook \"",
  "\u{c}Cook",
  "Cook\u{a0}",
  "\"\u{3000}Cook\u{b}\"",
  "\u{2009}",
  "\u{a0}",
  "Cook \u{a0}",
  "\"Cook\"\u{a0}",
  "Voilà",
  "\u{feff}Cook",
  "\u{feff}\"Cook\"",
  "\"\u{feff}Cook\"",
  "\u{feff}",
  "\rCook",
  "Cook\r",
  "Cook\u{0}",
  "Co\"ok",
  " \"Cook\"",
  "\"Cook\" ",
  "\"Cook",
  "a\"\"b",
  "\"a\"\"b\"",
  "a\rb",
  "\"a\rb\"",
  "\"a\nb\"",
  "\"a,b\"",
  "a\",\"b",
  "",
  "\"\"",
  " ",
  "!",
  "é",
  "x".repeat(63),
  "x".repeat(64),
  "x".repeat(9000),
]

const odd_counts: List<Text> = [
  "1",
  "0",
  "255",
  "256",
  "\"7\"",
  " 7 ",
  "\"7\" ",
  "7\r",
  "\"7\"\r",
  "7\r\r",
  "7\r ",
  "\"7\r\"",
  "7\u{c}",
  "\u{a0}7",
  "7\u{a0}",
  "",
  "x",
  "-1",
  "1,1",
  "1\n",
  "1\n\r\r",
  "4611686018427387904",
  "00000000000000000000000000000007",
]

const known_rows = "Cook,\"a\"\"b\",1\n\"a\rb\",\"a\nb\",1\n\"a,b\",{"x".repeat(63)},1\n"

// Returns the first bad row's line and problem.
fn first_problem(text: [u8]) -> Invalid? {
  var reader = Rows.new(text)
  while reader.has_more() {
    _ = reader.read_row() catch problem {
      return Invalid.bad_row(text[..reader.row_start].count(byte => byte == '\n') + 1, problem)
    }
  }

  none
}

fn load_in_two(text: [u8], cut: Size) -> Market {
  var loader = Loader.new()
  _ = loader.feed(text[..cut], true)
  _ = loader.feed(text[cut..], true)
  loader.finish()
}

// The rows come after titles that are known by then, and before enough others to be read quickly.
fn expect_the_model_reading(rows_between: [u8]) {
  text = concat([known_rows, rows_between, known_rows])
  market = load_in_two(text, known_rows.size) catch failure {
    expect failure == first_problem(text)
    return
  }

  expected = program_model.load(text)
  var weights = Map<(Text, Text), Int>()
  for node, edges in expected.graph {
    for other, weight in edges {
      weights[(expected.titles[node], expected.titles[other])] = weight
    }
  }

  expect market.title_list() == expected.titles and market.weights() == weights
}

test "an odd cell is read or refused just as `Rows` alone would" {
  for cell in odd_cells {
    expect_the_model_reading("{cell},Cook,1\n")
    expect_the_model_reading("Chef,{cell},2\n\n{cell},{cell},3\n")
  }

  for count in odd_counts { expect_the_model_reading("Cook,\"a,b\",{count}\n") }
  expect_the_model_reading(concat(["Cook,", [u8(255)], ",1\n"]))
  expect_the_model_reading("{"Cook,\"a\nb\",1\n".repeat(2000)}Cook,1\n")
}

test "rows of several odd cells are read or refused just as `Rows` alone would" (
  drawn: [(u8, u8, u8); 3],
) {
  lines = drawn.map(((a, b, count)) => {
    cells = [a, b].map(n => odd_cells.get(n % 64) else odd_cells[n % 4])
    "{cells[0]},{cells[1]},{odd_counts.get(count % 64) else odd_counts[count % 6]}\n"
  })

  expect_the_model_reading(lines.join(""))
}

// Feeds all of the text, as if more might follow.
fn refusal_before_the_end(text: [u8], step: Size, piece_size: Size) -> Invalid? {
  var loader = Loader.new(:no), used = 0
  for end in step..text.size + step by step {
    used += loader.feed(text[used..min(end, text.size)], false, piece_size) catch failure {
      return failure
    }
  }

  none
}

test "wherever a quote is put, only an unclosed cell has to wait for the end of the input" (
  rows_before: Step,
  step: Step,
  piece_size: Step,
) {
  good = "Cook,Chef,1\n"
  for row in ["ab,c,1", "\u{feff}\"a\"\"\n\",\"b\",\"1\"\r", "a,b,1,cd", "a\rb,c,1", ",b,1"] {
    for at in 0..=row.size {
      quoted = concat([row.bytes[..at], "\"", row.bytes[at..], "\n"])
      text = concat([good.repeat(rows_before - 1), quoted, good.repeat(20)])
      problem = first_problem(text)
      expect refusal_before_the_end(text, step, piece_size)
        == if problem is some(:bad_row(_, :unclosed_quote)) { none } else { problem }
    }
  }

  // An earlier bad row still comes first, and the quote's own line doesn't have to end.
  for row in ["a\"b", "ab\""] {
    expect refusal_before_the_end(",b,1\n{row}\n{good.repeat(20)}", step, piece_size)
      == Invalid.bad_row(1, :blank_title)
  }

  expect refusal_before_the_end("6\"{"x".repeat(240)}", step, piece_size)
    == Invalid.bad_row(1, :stray_quote)
}

test "a good row isn't refused for being cut short" {
  text = "\u{feff}\"a\"\"\r\n\",\"é\",\"12\"\r\n\r\né, b ,12\r\n"
  expect refusal_before_the_end(text.repeat(2), 1, 1) is none
}

test "titles whose hashes start alike are put in order by the rest" {
  // Each of these pairs agrees in its top 32 bits.
  pairs = [("Cook 64413", "Cook 108052"), ("Cook 2106", "Cook 124642")]
  text = pairs.map(((a, b)) => "{a},{b},1\n").join("")
  expect pairs.all(((a, b)) => xxh.xxh64(a) >> 32 == xxh.xxh64(b) >> 32)
  expect load(text).title_list() == program_model.load(text).titles
}

test "damaged input doesn't hang or crash the loader or the search" (position: u16, new_byte: u8?) {
  var input = copy "\u{feff}a,b,n\r\n\"c \"\"d\"\"\",é,12\n\né,f,3".bytes
  index = Int(position) % input.size
  if new_byte is some(byte) { input[index] = byte } else { input.truncate(index) }
  _ = tasks.isolated(limits: tasks.Limits { cpu: :total(1s), memory: 1 << 28 }, () => {
    var loader = Loader.new()
    _ = loader.feed(input, true) catch _ { return 0 }
    market = loader.finish()
    families.discover(market.network, market.alphabetical, 1).size
  })
}
