import ./pieces { margin }
import ./rows { Rows }
import ./titles { is_simple_key }

fn with_margin(bytes: [u8]) -> List<u8> { concat([bytes, "x".repeat(margin)]) }
fn quick_key(cell: [u8]) -> Key { cell_key(with_margin(cell), 0, cell.size) }
fn title_key(title: [u8]) -> Key { key_at(with_margin(title), 0, title.size) }

test "a title with the commonest padding isn't left to the rules" {
  title: Str = each("Cook", "Voilà", "!Temp")
  for cell in ["{title}", " {title}\t", "\"{title}\"", "{title}\u{a0}", "\" {title}\u{a0} \""] {
    expect quick_key(cell) == title_key(title)
  }
}

// The last three make a no-break space, an "à", and much that isn't UTF-8.
const cell_bytes: List<u8> = ['7', '!', '"', ' ', '\t', 0x0b, 0xc2, 0xc3, 0xa0]

fn cells_of_size(size: Size) -> List<List<u8>> {
  if size == 0 { return [[]] }
  cells_of_size(size - 1).flat_map(cell => cell_bytes.map(byte => cell + [byte]))
}

fn read_by_the_rules(cell: [u8]) -> List<u8> {
  var reader = Rows.new(cell)
  reader.read_all_cells()[0].list()
}

test "any short cell that gives a simple title or a count is read as the rules read it" {
  for cell in cells_of_size(each(0..6)) {
    key = quick_key(cell)
    if is_simple_key(key) { expect key == title_key(read_by_the_rules(cell)) }
    if cell_count(cell, 0, cell.size) is some(count) {
      expect read_by_the_rules(cell).parse_digits(10) == count
    }
  }
}
