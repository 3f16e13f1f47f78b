// Reads the links into a Loader, and any earlier table.
//
// Any input can be read in order, a few megabytes at a time. Most of a large file is instead read
// in *spans*, each by the thread that parses it, through a buffer that stays in its cache.
//
// A span guesses that a row ends at the line feed that it starts from. The span before shows that
// the guess was right, by ending there. At the first that doesn't, or that can't be read, the rest
// is read in order, which also reports what's wrong.
import cli
import cores
import io
import system
import ./earlier { Earlier }
import ./loading { HasHeader, Loader, Market }
import ./notices { Notices }
import ./pieces { Piece, PieceReader }

// None of these can change the result.
pub data Sizes {
  first_read: Size = 256 << 10,
  read: Size = 4 << 20,
  span: Size = 1 << 20,
  span_buffer: Size = 128 << 10,
}

// New titles are only shared between rounds of spans, so a round is a small part of what came
// before it, by when most titles are known.
const rounds_to_double = 4

// How far a span looks for its first line feed.
const search_bytes = 4096

// Reads standard input if there's no path.
pub fn load(
  path: Path?,
  has_header: HasHeader?,
  min_shared: Int = 1,
  sizes: Sizes = Sizes {},
) -> (Market, Notices) {
  file = if path is some(given) { some(io.open(given)) } else { io.open_stdin() }
  opened_as = version_of(file)
  loader = read_rows(file, has_header, sizes) catch e {
    // A row that's half from each version isn't the fault of either.
    refuse_if_changed(file, opened_as)
    fail e
  }

  refuse_if_changed(file, opened_as)
  notices = loader.notices()
  (loader.finish(min_shared), notices)
}

pub data InvalidEarlier { file: cli.File, reason: earlier.Invalid }

pub fn load_earlier(named: cli.File) -> Earlier {
  file = some(io.open(named.path()))
  opened_as = version_of(file)
  bytes = reader_of(file).read_all()
  refuse_if_changed(file, opened_as)
  Earlier.parse(bytes) catch reason { fail InvalidEarlier { file: named, reason } }
}

fn reader_of(file: io.File?) -> io.Reader {
  if file is some(open) { open.reader() } else { io.stdin() }
}

data Version { size: Int, modified: system.FileTime }

// A pipe has none, since its time changes with each write.
fn version_of(file: io.File?) -> Version? {
  stat = try file?.stat()
  if stat.kind == :file { Version { size: stat.size, modified: stat.modified } } else { none }
}

fn refuse_if_changed(file: io.File?, opened_as: Version?) {
  if file is some(open) and version_of(file) != opened_as { fail open.error(:changed) }
}

fn read_rows(file: io.File?, has_header: HasHeader?, sizes: Sizes) -> Loader {
  var reader = reader_of(file)
  var loader = Loader.new(has_header), has_tried_spans = false, least = sizes.first_read
  loop {
    // What's left over is part of a row. Doubling it keeps a huge row from taking quadratic time.
    wanted = max(least, 2 * reader.buffered().size)
    is_last = reader.fill(wanted) < wanted
    reader.skip(loader.feed(reader.buffered(), is_last))
    if is_last { return loader }
    least = sizes.read

    if loader.has_seen_row
        and not has_tried_spans
        and file is some(open)
        and reader.size() is some(size) {
      has_tried_spans = true
      if not reader.seek(read_spans(open, reader.position(), size, edit loader, sizes)) {
        fail open.error(:invalid)
      }
    }
  }
}

data Span { start: Int, stop: Int, piece: Piece }

// Starts at a row, and returns where it stopped, which is at a row too.
fn read_spans(file: io.File, start: Int, file_size: Int, edit loader: Loader, sizes: Sizes) -> Int {
  var at = start, rows_per_span = 0
  loop {
    wanted = max((at - start) / sizes.span / rounds_to_double, 1).round_up(cores.count())
    limit = file_size - search_bytes - pieces.margin
    if at >= limit { return at }
    count = min(wanted, (limit - at).ceil_div(sizes.span))
    round_start = at
    bounds = List.filled_by(count + 1, i => min(round_start + i * sizes.span, limit))
    known = loader.known
    expected_rows = rows_per_span + rows_per_span / 8
    spans = cores.map(List.filled_by(count, i => i), i => {
      first = if i == 0 { round_start } else { try after_line_feed(file, bounds[i]) }
      end = try after_line_feed(file, bounds[i + 1])
      read_span(file, first, end, PieceReader.new(known, expected_rows), sizes.span_buffer)
    })

    for i, found in take spans {
      span = take found else return at
      if span.start != at { return at }
      rows_per_span = span.piece.lines.count
      at = span.stop
      loader.add_piece(take span.piece)
      if at <= bounds[i + 1] { return at }
    }
  }
}

fn after_line_feed(file: io.File, at: Int) -> Int? {
  var bytes = [u8(0); search_bytes]
  size = file.read_at(at, edit bytes) catch _ { return none }
  at + 1 + try bytes[..size].find('\n')
}

fn read_span(
  file: io.File,
  start: Int,
  end: Int,
  take reader: PieceReader,
  buffer_size: Size,
) -> Span? {
  var buffer = List<u8>.filled(buffer_size + pieces.margin, 0), at = start
  while at < end {
    size = min(end - at, buffer_size)
    got = file.read_at(at, edit buffer[..size]) catch _ { return none }
    used = reader.read_quickly(buffer, got)
    if used == 0 { break }
    at += used
  }

  Span { start, stop: at, piece: reader.finish() }
}
