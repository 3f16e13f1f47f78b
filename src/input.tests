import random
import system { FakeDisk }
import ./loading { Invalid }
import ./titles { Titles }

with Fs, Disk, FileInfo, FileControl = FakeDisk.new()

const in_order = Sizes { first_read: 1 << 30 }

type Outcome = loaded(Summary) | refused(Invalid)

data Summary { titles: List<Text>, strengths: List<Int>, edge_count: Int, notices: Notices }

fn outcome(sizes: Sizes) -> Outcome {
  (market, notices) = load("in", none, sizes: sizes) catch Invalid(reason) {
    return :refused(reason)
  }

  :loaded(summary(market, notices))
}

// A reader's first fill takes in all of a small file, which leaves `load` nothing for spans. So
// this starts with them.
fn outcome_of_spans(text: [u8], sizes: Sizes) -> Outcome {
  var loader = Loader.new()
  {
    first = loader.feed(text[..text.find_or_end('\n') + 1], true)
    stop = read_spans(io.open("in"), first, text.size, edit loader, sizes)
    _ = loader.feed(text[stop..], true)
    notices = loader.notices()
    :loaded(summary(loader.finish(), notices))
  } catch Invalid(reason) {
    :refused(reason)
  }
}

fn summary(market: Market, notices: Notices) -> Summary {
  Summary {
    titles: List.filled_by(market.titles.count, node => "{market.titles.text(node)}"),
    strengths: market.network.strengths,
    edge_count: market.network.edge_count(),
    notices,
  }
}

// What can stop a span, or make its guess wrong.
const odd_rows: List<Text> = [
  "Cook,Chef,1",
  "\n\r\n",
  "\"Night\nNurse\",Cook,1",
  "\"{"Cook,Chef,1\n".repeat(40)}\",Cook,1",
  "{"x".repeat(5000)},Cook,1",
  "Cook,Chef",
  "Co\"ok,Chef,1",
  "\"Cook,Chef,1",
]

test "reading in spans gives what reading in order does" (seed: u32) {
  var rng = random.new(seed)
  var rows =
    List.filled_by(1000, _ => "Cook {rng.below(99)},\"Chef, {rng.below(9)}\",{rng.below(300)}")
  for _ in 0..rng.below(3) {
    rows[rng.below(rows.size)] = odd_rows[rng.below(odd_rows.size)]
  }

  text = concat(["a,b,n\n", rows.join("\n")])
  Fs.files["in"] = text

  sizes = Sizes {
    first_read: 1 + rng.below(99),
    read: 1 + rng.below(9999),
    span: 1 + rng.below(2000),
    span_buffer: 1 + rng.below(999),
  }

  expected = outcome(in_order)
  expect outcome(sizes) == expected and outcome_of_spans(text, sizes) == expected
}

test "an odd row loses no link, in a file that's large enough for `load` to read in spans" {
  set_time_limit(120s)
  rows = List.filled_by(9000, n => "Cook {n % 99},\"Chef, {n % 7}\",{n % 300}\n").join("")
  Fs.files["in"] = concat([rows, odd_rows[each(0..odd_rows.size)], "\n", rows])
  sizes = Sizes { first_read: 99, read: 9999, span: each(300, 7000), span_buffer: 999 }
  expect outcome(sizes) == outcome(in_order)
}

test "spans read all but the end of an ordinary file" {
  row = "Cook,Chef,1\r\n"
  Fs.files["in"] = concat([row.repeat(2000)])
  var loader = Loader.new()
  stop = read_spans(io.open("in"), 0, 2000 * row.size, edit loader, Sizes {
    span: 999,
    span_buffer: 200,
  })

  expect stop > 2000 * row.size - 2 * search_bytes and stop % row.size == 0
  expect loader.finish().network.strengths == [stop / row.size, stop / row.size]
}

test "a file that gets shorter as it's read is refused" {
  Fs.files["in"] = concat(["Cook,Chef,1\n".repeat(2000)])
  file = io.open("in")
  var reader = file.reader(), loader = Loader.new()
  Fs.files["in"] = concat(["Cook,Chef,1\n".repeat(1000)])
  expect reader.seek(read_spans(file, 0, 24_000, edit loader, Sizes { span: 999 }))
  expect reader.fill(24_000) fails io.Error { reason: :busy, .. }
}

test "a span that can't be read is left to be read in order" {
  text = concat(["Cook,Chef,1\n".repeat(2000)])
  Fs.files["in"] = text
  expected = outcome(in_order)
  Disk.read_at_yielding.answer_next(:failed(:denied))
  expect outcome_of_spans(text, Sizes { span: 999 }) == expected

  Disk.read_at_yielding.answer_next(:failed(:denied))
  known = Titles.new()
  expect read_span(io.open("in"), 0, 1200, PieceReader.new(known, 0), 999) is none
}

// What hasn't been read can't take memory.
fn bytes_read() -> Int {
  Disk.read_at_yielding.calls.sum(call => if call.result is :ok(size) { size } else { 0 })
}

test "a stray quote is refused without reading the rest of the file" {
  good = "Cook,Chef,1\n"
  Fs.files["in"] = concat([good, good, "Welder 6\" Pipe,Fitter,3\n", good.repeat(1_000_000)])
  expect load("in", none) fails Invalid.bad_row(3, :stray_quote)
  expect 0 < bytes_read() < Sizes {}.read
}

test "a stray quote in a header or a span is refused without reading the rest of the file" {
  good = "{"Cook".repeat(10)},{"Chef".repeat(10)},1\n"
  rows_before = each(0, 5000)
  Fs.files["in"] = concat([good.repeat(rows_before), "a,6\" b,n\n", good.repeat(50_000)])
  expect outcome(Sizes { read: 9999, span: 2000 })
    == :refused(Invalid.bad_row(rows_before + 1, :stray_quote))
  expect bytes_read() < 2_000_000
}
