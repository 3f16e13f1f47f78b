// Reads the table that `--csv families` wrote in an earlier period, and that may have been edited.
import ./lines { line_count }
import ./rows { Problem, Rows }

// A family's number, as the tables show it.
pub type Number = u32 where it >= 1

pub type Earlier {
  pub readonly titles: Set<Text>,           // A title's position is its row.
  pub readonly levels: List<List<Number>>,  // Each level has a family for each row.
}
  claim @levels.size > 0 and every level in @levels { level.size == @titles.size }

pub data Invalid { line: Int, problem: Problem }

pub Invalid is Shown {
  fn text(self) -> LogLine { "line {@line}: {@problem.message}" }
}

pub fn Earlier.parse(bytes: [u8]) -> Earlier {
  var reader = Rows.new(bytes)
  read_table(edit reader) catch problem {
    fail Invalid { line: line_count(bytes[..reader.row_start]) + 1, problem }
  }
}

fn read_table(edit reader: Rows) -> Earlier {
  var titles = Set<Text>(), levels = List.filled(read_header(edit reader), List<Number>())
  while reader.has_more() {
    cells = reader.read_all_cells()
    if cells.size != levels.size + 1 { fail Problem.wrong_cell_count }
    if not titles.put(title_in(cells[0])) { fail Problem.repeated_title }
    for depth, cell in cells[1..] { levels[depth].push(number_in(cell)) }
  }

  Earlier { titles, levels }
}

// Returns the number of levels.
fn read_header(edit reader: Rows) -> Size {
  if not reader.has_more() { fail Problem.bad_header }
  cells = reader.read_all_cells()
  if cells.size < 2 or cells[0] != "title".bytes { fail Problem.bad_header }
  for level in 1..cells.size {
    if cells[level] != "level_{level}".bytes { fail Problem.bad_header }
  }

  cells.size - 1
}

fn title_in(cell: [u8]) -> Text {
  title = rows.trimmed(cell.strip_prefix("'") else cell)
  if title.is_empty() { fail Problem.blank_title }
  if title.utf8() is none { fail Problem.not_utf8 }
  rows.title_text(title)
}

fn number_in(cell: [u8]) -> Number {
  number = cell.parse_digits(10) else fail Problem.bad_family
  Number.of(number) else fail Problem.bad_family
}
