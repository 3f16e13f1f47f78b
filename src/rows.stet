// Reads CSV rows (RFC 4180), without copying any of their bytes.
import ./network { max_total_weight }

pub table Problem  | message: LogLine {
  not_three_cells  | "expected three cells: a title, another title, and the applicants they share"
  stray_quote      | "a quote is in the middle of a cell"
  unclosed_quote   | "a quote isn't closed"
  blank_title      | "a title is blank"
  not_utf8         | "a title isn't UTF-8"
  bad_count        | "the shared applicants must be a whole number from 0 to 2^62 - 1"

  // Only an earlier table has these.
  bad_header       | "expected the header title,level_1,...,level_N"
  wrong_cell_count | "expected a title, and a family for each level in the header"
  stray_return     | "a carriage return is in the middle of a line"
  repeated_title   | "a title is repeated"
  bad_family       | "a family must be a whole number from 1 to 4,294,967,295"
}

const cell_end = ascii_set(",\n\r\"")

// A file may start with one, so joining or sorting files can put it in front of any row.
pub const byte_order_mark = "\u{feff}"

// A title's own quotes are still doubled here. That gives each title one spelling, whether or not
// its cell was quoted, so `title_text` is only needed once for each title.
pub data Row { a: [u8], b: [u8], shared_applicants: Int }

pub fn title_text(title: [u8]) -> Text {
  (title.utf8() else panic("a row's titles are UTF-8")).replace("\"\"", "\"")
}

// Leaves out Unicode's white space around a cell's text, and any byte-order marks in front of it.
// The cell needn't be UTF-8, since a header's is never checked.
pub inline fn trimmed(cell: [u8]) -> [u8] {
  if cell.first() is some('!'..='~') and cell.last() is some('!'..='~') { return cell }

  var rest = cell
  while rest.decode_char(0) is some((char, size)) and (char.is_space() or char == '\u{feff}') {
    rest = rest[size..]
  }

  while last_char(rest) is some((char, size)) and char.is_space() {
    rest = rest[..rest.size - size]
  }

  rest
}

// The character that the bytes end with and its size, if they end with a whole one.
inline fn last_char(bytes: [u8]) -> (Char, Size)? {
  start = try bytes.find_last_where(byte => byte is not 0x80..=0xbf)
  (char, size) = try bytes.decode_char(start)
  if start + size == bytes.size { (char, size) } else { none }
}

// Whether a row is malformed whatever comes after these bytes, which may stop in the middle of one.
pub fn has_malformed_row(bytes: [u8]) -> Bool {
  var reader = Rows.new(bytes)
  while reader.has_more() {
    _ = reader.read_cells() catch problem {
      return problem != :unclosed_quote and reader.at < bytes.size
    }
  }

  false
}

pub type Rows {
  bytes: [u8],
  pub readonly at: Size = 0,
  pub readonly row_start: Size = 0,  // After a failure, this is where the bad row begins.
}

pub fn Rows.new(bytes: [u8]) -> Rows { Rows { bytes } }

// Skips empty lines and byte-order marks, and returns whether there's another row.
pub inline fn Rows.has_more(edit self) -> Bool {
  loop {
    while @bytes.get(@at) is some('\n' | '\r') { @at += 1 }
    if not @bytes[@at..].starts_with(byte_order_mark) { return @at < @bytes.size }
    @at += byte_order_mark.size
  }
}

pub inline fn Rows.read_row(edit self) -> Row {
  (a, b, count) = @read_cells()
  if a.is_empty() or b.is_empty() { fail Problem.blank_title }
  shared_applicants = count.parse_digits(10) else fail Problem.bad_count
  if shared_applicants > max_total_weight { fail Problem.bad_count }
  if @bytes[@row_start..@at].utf8() is none { fail Problem.not_utf8 }
  Row { a, b, shared_applicants }
}

// Reads a row of three well-formed cells, whatever they say.
pub inline fn Rows.read_cells(edit self) -> ([u8], [u8], [u8]) {
  @row_start = @at
  a = @read_cell()
  if not @accept(',') { fail Problem.not_three_cells }
  b = @read_cell()
  if not @accept(',') { fail Problem.not_three_cells }
  count = @read_cell()
  if not @accept_row_end() { fail Problem.not_three_cells }
  (a, b, count)
}

// The same, for a row with any number of cells.
pub fn Rows.read_all_cells(edit self) -> List<[u8]> {
  @row_start = @at
  var cells: List<[u8]> = [@read_cell()]
  while @accept(',') { cells.push(@read_cell()) }
  if not @accept_row_end() { fail Problem.stray_return }
  cells
}

inline fn Rows.accept_row_end(edit self) -> Bool {
  _ = @accept('\r')
  @accept('\n') or @at >= @bytes.size
}

inline fn Rows.read_cell(edit self) -> [u8] {
  if @accept('"') { return @read_quoted_cell() }
  start = @at
  @at += @bytes[start..].find_in(cell_end) else (@bytes.size - start)
  if @accept('"') { fail Problem.stray_quote }
  trimmed(@bytes[start..@at])
}

fn Rows.read_quoted_cell(edit self) -> [u8] {
  start = @at
  loop {
    length = @bytes[@at..].find('"') else fail Problem.unclosed_quote
    @at += length + 1
    if not @accept('"') { break }
  }

  if @bytes.get(@at) is some(next) and not cell_end.has(next) { fail Problem.stray_quote }
  trimmed(@bytes[start..@at - 1])
}

inline fn Rows.accept(edit self, byte: u8) -> Bool {
  is_next = @bytes.get(@at) == byte
  if is_next { @at += 1 }
  is_next
}
