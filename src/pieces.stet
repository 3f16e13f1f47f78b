// Reads a run of rows into links, on one thread, while the table of known titles doesn't change.
//
// It takes a window of rows through one step at a time, so that the table's cache misses overlap:
// find the separators, make each title's key, guess its number, and check the guess.
//
// That checks little of a row's form, and doesn't have to. A cell that's the same as a known simple
// title has to be a valid one, on one line. Any row that's in doubt goes to rows.stet, which has
// the rules.
import masks
import ./lines { Lines, line_count }
import ./links { Link, Links }
import ./quick_cells { cell_count, cell_key }
import ./rows { Rows }
import ./titles { Key, Titles, hash_of, is_simple_key, no_key }

const window_bytes = 8192

// How far past a row's end the quick steps may read.
pub const margin = 64

const in_doubt = -1

pub data Piece {
  links: Links,
  weight: i128 = 0,

  // The titles that weren't known. In `new_links`, they're numbered after those that were.
  new_titles: Titles,
  new_links: List<Link> = [],
  known_count: Size,
  has_too_many_titles: Bool = false,

  lines: Lines = Lines.new(),  // If there's a problem, these are the lines before it.
  problem: rows.Problem? = none,
}

pub type PieceReader {
  known: read Titles,
  pub readonly piece: Piece,

  // These are for one window.
  separators: List<u16> = [],  // Where its commas and line feeds are, apart from quoted ones.
  row_ends: List<u16> = [],
  weights: List<Int> = [],
  keys: List<Key> = [],  // Two for each row.
  hashes: List<u64> = [],
  guesses: List<Int> = [],
}

pub fn PieceReader.new(known: Titles, expected_rows: Size) -> PieceReader {
  links = Links.with_room_for(expected_rows)
  PieceReader {
    known,
    piece: Piece { links, new_titles: Titles.new(), known_count: known.count() },
  }
}

pub fn PieceReader.finish(take self) -> Piece {
  var piece = take @piece
  piece.links.shrink_to_fit()
  piece
}

// Reads text[..end], which ends where a row or the input does.
pub fn PieceReader.read_all(edit self, text: [u8], end: Size) {
  var at = 0
  while at < end and @piece.problem is none {
    at += @read_quickly(text[at..], end - at)
    at += @read_plainly(text[at..end], 1)
  }
}

// Reads rows that end within text[..end], and returns how many bytes it used. It stops at a
// problem, at a row that's longer than a window, and short of the last `margin` bytes of the text.
pub fn PieceReader.read_quickly(edit self, text: [u8], end: Size) -> Size {
  var at: Size = 0
  while @piece.problem is none {
    size = min(window_bytes, min(end, text.size - margin) - at)
    used = if size > 0 { @read_window(text[at..], size) } else { 0 }
    if used == 0 { break }
    at += used
  }

  at
}

// Reads up to `most` rows by the rules, and returns how many bytes it used.
fn PieceReader.read_plainly(edit self, text: [u8], most: Int) -> Size {
  if @piece.problem is not none { return 0 }
  var reader = Rows.new(text), count = 0, row_end: Size = 0
  while count < most and reader.has_more() {
    @piece.lines.add_single(line_count(text[row_end..reader.at]))
    row = reader.read_row() catch problem {
      @piece.problem = problem
      return 0
    }

    @add_row(@number_of(row.a), @number_of(row.b), row.shared_applicants)
    row_end = reader.at
    @piece.lines.add_row(text[reader.row_start..row_end])
    count += 1
  }

  @piece.lines.add_single(line_count(text[row_end..reader.at]))
  reader.at
}

fn PieceReader.number_of(edit self, title: [u8]) -> Int {
  if @known.find(title) is some(number) { return number }
  @after_known(@piece.new_titles.add(title))
}

inline fn PieceReader.after_known(self, new_number: u32?) -> Int {
  @piece.known_count + Int(new_number else u32.max_value())
}

inline fn PieceReader.add_row(edit self, a: Int, b: Int, weight: Int) {
  if a == b or weight == 0 { return }
  @piece.weight += weight
  if max(a, b) < @piece.known_count {
    @piece.links.add(u32(a), u32(b), weight)
  } else if max(a, b) < u32.max_value() {
    @piece.new_links.push(Link { a: u32(a), b: u32(b), weight })
  } else {
    @piece.has_too_many_titles = true
  }
}

// Reads the rows that end within text[..size], and returns how many bytes it used.
simd fn PieceReader.read_window(edit self, text: [u8], size: Size) -> Size {
  @separators.grow_to(size + 2 * margin, 0)
  (separator_count, line_feeds) = find_separators(text, size, edit @separators)

  // A row that's in doubt has keys too.
  @row_ends.grow_to(line_feeds, 0)
  @weights.grow_to(line_feeds, 0)
  @keys.grow_to(2 * line_feeds, no_key)
  @hashes.grow_to(2 * line_feeds, 0)
  @guesses.grow_to(2 * line_feeds, 0)
  row_count = make_keys(
    text,
    @separators[..separator_count],
    @known,
    edit @row_ends,
    edit @weights,
    edit @keys,
    edit @hashes,
  )

  if row_count == 0 { return 0 }
  guess_all(@known, @hashes[..2 * row_count], edit @guesses[..2 * row_count])

  var row = 0
  loop {
    first = row
    row = add_known_rows(@known, @keys, @guesses, @weights[..row_count], first, edit @piece)
    @piece.lines.add_single(row - first)
    if row == row_count { break }
    start = if row == 0 { 0 } else { Int(@row_ends[row - 1]) }
    if @add_unknown_row(row) {
      @piece.lines.add_single(1)
    } else {
      soon = min(row + 4, row_count - 1)
      for guess in @guesses[2 * soon..2 * soon + 2] { @known.prefetch_other_bytes(guess) }
      _ = @read_plainly(text[start..@row_ends[row]], Int.max_value())
      if @piece.problem is not none { return start }
    }

    row += 1
  }

  Int(@row_ends[row_count - 1])
}

// Returns how many separators there are in text[..size], and how many line feeds of any kind.
simd fn find_separators(text: [u8], size: Size, edit found: [u16]) -> (Size, Size) {
  var count: Size = 0, line_feeds: Size = 0, in_quotes: u64 = 0
  for at in 0..size by 64 {
    block = text[at..at + 64]
    wanted = u64.max_value() >> max(at + 64 - size, 0)
    ends = masks.bitmask_x64(k => block[k] == '\n') & wanted
    commas = masks.bitmask_x64(k => block[k] == ',') & wanted

    // Each bit becomes whether an odd number of quotes come up to it.
    var quoted = masks.bitmask_x64(k => block[k] == '"')
    if quoted != 0 {
      for step in 0..6 { quoted ^= quoted <<% (1 << step) }
    }

    quoted ^= in_quotes
    in_quotes = 0 -% (quoted >> 63)

    // A block seldom has more than a few, and a fixed count of steps needs no branch.
    var left = (ends | commas) & ~quoted
    edit places = found[count..count + 64]
    count += left.count_ones()
    line_feeds += ends.count_ones()
    for k in 0..4 {
      places[k] = u16.wrap(at + masks.first_set_bit(left))
      left = masks.clear_first_set_bit(left)
    }

    var k = 4
    while left != 0 {
      places[k] = u16.wrap(at + masks.first_set_bit(left))
      left = masks.clear_first_set_bit(left)
      k += 1
    }
  }

  (count, line_feeds)
}

// Fills in each whole row's end, weight, keys and hashes, and returns how many rows there are.
simd fn make_keys(
  text: [u8],
  separators: [u16],
  known: Titles,
  edit row_ends: [u16],
  edit weights: [Int],
  edit keys: [Key],
  edit hashes: [u64],
) -> Size {
  var row: Size = 0, next: Size = 0, start: Size = 0
  while next < separators.size {
    if separators[next..] is [p, q, r, ..]
        and text[p] == ','
        and text[q] == ','
        and text[r] == '\n' {
      (first, second, third) = (Int(p), Int(q), Int(r))
      a = cell_key(text, start, first)
      b = cell_key(text, first + 1, second)
      (keys[2 * row], keys[2 * row + 1]) = (a, b)
      (hashes[2 * row], hashes[2 * row + 1]) = (hash_of(a), hash_of(b))
      known.prefetch_slot(hashes[2 * row])
      known.prefetch_slot(hashes[2 * row + 1])
      count_end = third - Int(text[third - 1] == '\r')
      weights[row] = cell_count(text, second + 1, count_end) else in_doubt
      next += 3
    } else {
      next += 1 + (separators[next..].find_where(at => text[at] == '\n') else break)
      weights[row] = in_doubt
    }

    start = Int(separators[next - 1]) + 1
    row_ends[row] = u16(start)
    row += 1
  }

  row
}

simd fn guess_all(known: Titles, hashes: [u64], edit guesses: [Int]) {
  require guesses.size == hashes.size

  for i, hash in hashes {
    guesses[i] = known.guess(hash)
    known.prefetch_key(guesses[i])
  }
}

// Adds the rows from `first` on, and stops at one whose guesses are wrong. Returns where it
// stopped.
simd fn add_known_rows(
  known: Titles,
  keys: [Key],
  guesses: [Int],
  weights: [Int],
  first: Int,
  edit piece: Piece,
) -> Int {
  for row in first..weights.size {
    (a, b, weight) = (guesses[2 * row], guesses[2 * row + 1], weights[row])
    if weight <= 0 or a == b { return row }
    if not known.has_at(a, keys[2 * row]) or not known.has_at(b, keys[2 * row + 1]) { return row }
    piece.links.add(u32(a), u32(b), weight)
    piece.weight += weight
  }

  weights.size
}

// Adds a row whose titles are simple, known or not. Returns false if it's in doubt.
inline fn PieceReader.add_unknown_row(edit self, row: Int) -> Bool {
  if @weights[row] == in_doubt { return false }
  a = @number_of_key(2 * row) else return false
  b = @number_of_key(2 * row + 1) else return false
  @add_row(a, b, @weights[row])
  true
}

inline fn PieceReader.number_of_key(edit self, i: Int) -> Int? {
  (key, hash) = (@keys[i], @hashes[i])
  if @known.find_key(key, hash) is some(number) { return Int(number) }
  if not is_simple_key(key) { return none }
  @after_known(@piece.new_titles.add_key(key, hash))
}
