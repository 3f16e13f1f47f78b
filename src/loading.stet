// Turns a CSV file into a network of titles, a few megabytes at a time.
//
// Threads parse pieces of those bytes, and look up the titles that are already known. That leaves
// only the new titles for one thread to add.
import parallel
import xxh
import csv/split
import sorted/numbers
import ./grouping { lists_each_once }
import ./lines { Lines, line_count }
import ./links { Links }
import ./names { Names }
import ./network { Network, max_total_weight }
import ./notices { Notices }
import ./pieces { Piece, PieceReader }
import ./rows { Rows }
import ./titles { Titles }

const piece_bytes = 256 * 1024

pub type Market {
  pub readonly titles: Names,            // The title of each node.
  pub readonly alphabetical: List<u32>,  // The nodes, in the byte order of their titles.
  pub readonly network: Network,         // It has only the kept links.
  pub readonly ignored_links: Int,
}
  claim @network.node_count() == @titles.count and lists_each_once(@alphabetical, @titles.count)

pub type Invalid = bad_row(line: Int, problem: rows.Problem) | too_many_titles | too_many_applicants

pub Invalid is Shown {
  fn text(self) -> LogLine {
    match self {
      :bad_row(line, problem) => "line {line}: {problem.message}"
      :too_many_titles => "there are more than 2^32 - 1 titles"
      :too_many_applicants => "the shared applicants add up to more than 2^62 - 1"
    }
  }
}

// Whether the first row is a header. If the user doesn't say, it's guessed.
pub type HasHeader = yes | no

pub type Loader {
  has_header: HasHeader?,
  pub readonly known: Titles,
  links: List<Links> = [],
  total_weight: i128 = 0,
  lines_read: Lines = Lines.new(),
  pub readonly has_seen_row: Bool = false,
  header_line: Int? = none,
}

pub fn Loader.new(has_header: HasHeader? = none) -> Loader {
  Loader { has_header, known: Titles.new() }
}

// Reads rows from the front of `bytes`, and returns how many bytes it used. Pass the rest again,
// with more after them. If `is_last`, it uses them all.
pub fn Loader.feed(edit self, bytes: [u8], is_last: Bool, piece_size: Size = piece_bytes) -> Int {
  var ends = split.split_offsets(bytes, piece_size)

  // After a stray quote, every line feed seems to be quoted, so its row might never end. If most of
  // the bytes would be left over, and they're malformed already, they're read now, to be refused.
  rest = bytes[(ends.last() else 0)..]
  if is_last or (rest.size > bytes.size / 2 and rows.has_malformed_row(rest)) {
    ends.push(bytes.size)
  }

  var spans = List<(Int, Int)>(), used = 0
  for end in ends {
    start = if @has_seen_row { used } else { used + @skip_preamble(bytes[used..end]) }
    spans.push((start, end))
    used = end
  }

  pieces = parallel.map(spans, ((start, end)) => {
    var reader = PieceReader.new(@known, 0)
    reader.read_all(bytes[start..], end - start)
    reader.finish()
  })

  for piece in take pieces { @add_piece(piece) }
  used
}

pub fn Loader.notices(self) -> Notices {
  Notices {
    header_line: @header_line,
    is_header_guessed: @has_header is none,
    multiline_rows: @lines_read.multiline_rows,
  }
}

// Numbers the titles in order of their hashes. So the order of the rows can't matter, and similar
// titles, which are likely to be linked, seldom have to move in the same batch.
pub fn Loader.finish(take self, min_shared: Int = 1) -> Market {
  // Families and bridges are found from this network alone, so no weak link can shape them.
  claim if succeeds { result.network.has_nothing_below(min_shared) }

  if @total_weight > max_total_weight { fail Invalid.too_many_applicants }

  Loader { known, links: pieces, .. } = take self
  (titles, node_of) = name_nodes(known)
  alphabetical = titles.alphabetical()
  whole = Network.of_links(pieces, node_of)
  all_links = whole.link_count()
  kept = whole.without_links_below(min_shared)
  ignored_links = all_links - kept.link_count()
  Market { titles, alphabetical, network: kept, ignored_links }
}

// Returns each node's title, and each title's node. It frees the table, before the network is
// built.
fn name_nodes(take known: Titles) -> (Names, List<u32>) {
  claim every node in result.1 { node < result.1.size }

  by_hash = in_order_of_hash(known)
  var node_of = List<u32>.filled(by_hash.size, 0)
  for node, number in by_hash { node_of[number] = u32(node) }
  titles = Names.of(by_hash.size, (node, edit bytes) => {
    if by_hash.get(node + 16) is some(later) { known.prefetch_key(later) }
    known.add_text(by_hash[node], edit bytes)
  })

  (titles, node_of)
}

// The titles' numbers, in order of their hashes and then of their bytes.
fn in_order_of_hash(known: Titles) -> List<u32> {
  var words = parallel.filled_by(known.count(), number => {
    (known.with_title(number, title => xxh.xxh64(title)) & 0xffff_ffff_0000_0000) | u64(number)
  })

  numbers.sort_u64s(edit words)
  var sorted = words.map(word => u32.wrap(word)), start = 0
  for end in 1..=words.size {
    if end < words.size and words[end] >> 32 == words[start] >> 32 { continue }
    if end - start > 1 {
      sorted[start..end].sort_by(
        number => known.with_title(number, title => (xxh.xxh64(title), title.list()))
      )
    }

    start = end
  }

  sorted
}

// Returns how many bytes to skip for any empty lines and header.
fn Loader.skip_preamble(edit self, text: [u8]) -> Int {
  var reader = Rows.new(text)
  @has_seen_row = reader.has_more()
  start = reader.at
  @lines_read.add_single(line_count(text[..start]))

  // A malformed row is left where it is, to be reported like any other.
  is_header = @has_seen_row and (@read_header(edit reader) catch _ { false })
  if not is_header { return start }

  @header_line = @lines_read.count + 1
  @lines_read.add_row(text[start..reader.at])
  reader.at
}

// Reads the first row, and returns whether it's a header.
fn Loader.read_header(self, edit reader: Rows) -> Bool {
  (_, _, count) = reader.read_cells()
  match @has_header {
    some(answer) => answer == :yes
    // The guess is that a header has a word in place of the count.
    none => count.first() is some(byte) and (byte.is_letter() or byte >= 128)
  }
}

// The pieces have to come in order.
pub fn Loader.add_piece(edit self, take piece: Piece) {
  @lines_read.append(piece.lines)
  if piece.problem is some(problem) { fail Invalid.bad_row(@lines_read.count + 1, problem) }
  if piece.has_too_many_titles { fail Invalid.too_many_titles }

  new_numbers = @known.add_all(piece.new_titles) else fail Invalid.too_many_titles
  var more = Links.with_room_for(piece.new_links.size)
  for link in piece.new_links {
    a = new_numbers.get(link.a - piece.known_count) else link.a
    b = new_numbers.get(link.b - piece.known_count) else link.b
    more.add(a, b, link.weight)
  }

  @total_weight += piece.weight
  @links.push(take piece.links)
  @links.push(more)
}
