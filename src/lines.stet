// Counts the lines of the links, and the rows that take up more than one. Such a row is valid CSV,
// but it's more likely to be the work of two stray quotes.

pub data MultilineRows { first_line: Int, count: Int }

// A run of lines, which are numbered from 1.
pub type Lines { pub readonly count: Int = 0, pub readonly multiline_rows: MultilineRows? = none }

pub fn Lines.new() -> Lines { Lines {} }

// Adds lines that are each empty or a whole row.
pub inline fn Lines.add_single(edit self, count: Int) { @count += count }

// Adds one row's lines. Its bytes include its line ending, if it has one.
pub inline fn Lines.add_row(edit self, row: [u8]) {
  var lines = Lines { count: line_count(row) }
  if lines.count > Int(row.last() == '\n') {
    lines.multiline_rows = MultilineRows { first_line: 1, count: 1 }
  }

  @append(lines)
}

pub inline fn Lines.append(edit self, later: Lines) {
  if later.multiline_rows is some(more) {
    @multiline_rows = match @multiline_rows {
      some(found) => MultilineRows { ..found, count: found.count + more.count }
      none => MultilineRows { ..more, first_line: @count + more.first_line }
    }
  }

  @count += later.count
}

pub simd fn line_count(text: [u8]) -> Int { text.count(byte => byte == '\n') }
