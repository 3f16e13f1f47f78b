import csv
import ./program_model { white_space }

fn rows_of(bytes: [u8]) -> List<(Text, Text, Int)> {
  var rows = Rows.new(bytes), found = List<(Text, Text, Int)>()
  while rows.has_more() {
    row = rows.read_row()
    found.push((title_text(row.a), title_text(row.b), row.shared_applicants))
  }

  found
}

table Piece       | text: Str {
  letter          | "é"
  space           | " "
  comma           | ","
  quote           | "\""
  line_feed       | "\n"
  carriage_return | "\r"
}

test "`Rows` reads what the csv library writes" (
  drawn: List<(List<Piece>, u32)>,
  ending: csv.LineEnding,
) {
  var writer = csv.Writer.for_programs(',', line_ending: ending)
  var written = List<(Text, Text, Int)>()
  for (pieces, count) in drawn {
    odd = pieces.map(piece => piece.text).join("")
    writer.write_row(["{odd}a", "b{odd}", "{count}"])
    written.push(("{odd}a".trim(), "b{odd}".trim(), count))
  }

  expect rows_of(writer.take_text()) == written
}

test "blank lines, spaces around cells and a missing last line ending are allowed" {
  expect rows_of("\r\n Cook , Chef , 12 \r\n\n\"Cook\",Baker,\"0\"")
    == [("Cook", "Chef", 12), ("Cook", "Baker", 0)]
}

test "a malformed row is refused" {
  expect rows_of(each("a", "a,b", "a,b\n1", "a,b,1,", "a,b,1\rc,d,2")) fails :not_three_cells
  expect rows_of(each("a\"b,c,1", "\"a\"b,c,1")) fails :stray_quote
  expect rows_of(each("\"a,b,1\n", "a,b,\"1\"\"")) fails :unclosed_quote
  expect rows_of(each(",b,1", "a,\" \",1")) fails :blank_title
  expect rows_of([255, ',', 'b', ',', '1']) fails :not_utf8
}

test "a count is a whole number that a network can hold" {
  count = each("", "-1", "1.5", "1e3", "4611686018427387904", "99999999999999999999")
  expect rows_of("a,b,{count}") fails :bad_count
  expect rows_of("a,b,4611686018427387903") succeeds
}

test "of all characters, only white space is trimmed, and a byte-order mark in front" {
  set_time_limit(120s)
  spaces = Set.of(white_space.char_list())
  for code in 0..=0x10ffff {
    char = Char.of(u32(code)) else continue
    text = "{char}"
    cell = "{text}a{text}b{text}"
    start = if spaces.has(char) or text == byte_order_mark { text.size } else { 0 }
    end = if spaces.has(char) { cell.size - text.size } else { cell.size }
    expect trimmed(cell) == cell.bytes[start..end]
  }
}

test "bytes that aren't UTF-8 stay, even if they're part of a space" {
  for space in white_space.chars {
    text = "{space}"
    for cut in 1..text.size {
      for part in [text.bytes[..cut], text.bytes[cut..]] {
        expect trimmed(part) == part and trimmed(concat([text, part, text])) == part
      }
    }
  }
}
