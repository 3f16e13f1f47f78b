import random
import system { FakeDisk }
import ./loading { Invalid }

with Fs, Disk, FileInfo, FileControl = FakeDisk.new()

const in_order = Sizes { first_read: 1 << 30 }

fn outcome(sizes: Sizes) -> (List<Text>, List<Int>, Int, Invalid?) {
  market = load("in", sizes) catch Invalid(reason) { return ([], [], 0, reason) }
  titles = List.filled_by(market.titles.count, node => "{market.titles.text(node)}")
  (titles, market.network.strengths, market.network.edge_count(), none)
}

// What can stop a span, or make its guess wrong.
const odd_rows: List<Text> = [
  "Cook,Chef,1",
  "\n\r\n",
  "\"{"Cook,Chef,1\n".repeat(40)}\",Cook,1",
  "{"x".repeat(5000)},Cook,1",
  "Cook,Chef",
  "Co\"ok,Chef,1",
  "\"Cook,Chef,1",
]

test "reading in spans gives what reading in order does" (seed: u32) {
  var rng = random.new(seed)
  var rows =
    List.filled_by(1000, _ => "Cook {rng.below(99)},\"Chef, {rng.below(9)}\",{rng.below(300)}")
  for _ in 0..rng.below(3) {
    rows[rng.below(rows.size)] = odd_rows[rng.below(odd_rows.size)]
  }

  Fs.files["in"] = concat(["a,b,n\n", rows.join("\n")])

  sizes = Sizes {
    first_read: 1 + rng.below(99),
    read: 1 + rng.below(9999),
    span: 1 + rng.below(2000),
    span_buffer: 1 + rng.below(999),
  }

  expect outcome(sizes) == outcome(in_order)
}

test "spans read all but the end of an ordinary file" {
  row = "Cook,Chef,1\r\n"
  Fs.files["in"] = concat([row.repeat(2000)])
  var loader = Loader.new()
  stop = read_spans(io.open("in"), 0, 2000 * row.size, edit loader, Sizes {
    span: 999,
    span_buffer: 200,
  })

  expect stop > 2000 * row.size - 2 * search_bytes and stop % row.size == 0
  expect loader.finish().network.strengths == [stop / row.size, stop / row.size]
}

test "a file that gets shorter as it's read is refused" {
  Fs.files["in"] = concat(["Cook,Chef,1\n".repeat(2000)])
  file = io.open("in")
  var reader = file.reader(), loader = Loader.new()
  Fs.files["in"] = concat(["Cook,Chef,1\n".repeat(1000)])
  expect reader.seek(read_spans(file, 0, 24_000, edit loader, Sizes { span: 999 }))
  expect reader.fill(24_000) fails io.Error { reason: :busy, .. }
}
