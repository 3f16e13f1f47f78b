fn contents(bytes: [u8]) -> (List<Text>, List<List<Int>>) {
  table = Earlier.parse(bytes)
  (table.titles.keys(), table.levels.map(level => level.map(number => Int(number))))
}

fn refusal(bytes: [u8]) -> (Int, Problem)? {
  _ = Earlier.parse(bytes) catch e { return (e.line, e.problem) }
  none
}

test "rows may come in any order or not at all, and levels needn't nest" {
  expect contents("title,level_1,level_2\nb,4294967295,007\na,1,7")
    == (["b", "a"], [[4294967295, 1], [7, 7]])
  expect contents(each("title,level_1", "title,level_1\n\n")) == ([], [[]])
}

test "quotes, line ends, byte-order marks and spaces are read as in the links" {
  header = "\n\u{feff}\"title\", level_1 \r\n"
  expect contents("{header}\r\n\u{feff}\" 6\"\" Pipe,\nWelder \",\"2\"\n \u{feff}Cook\t, 3 \r")
    == (["6\" Pipe,\nWelder", "Cook"], [[2, 3]])
}

test "a title loses one apostrophe, after it's trimmed" {
  expect contents("title,level_1\n '=a,1\n\"''b\",1\n'',1\nc',1\nd,1\ntitle,1").0
    == ["=a", "'b", "'", "c'", "d", "title"]
}

test "a title is trimmed again once it has lost its apostrophe, and loses no other" {
  expect contents("title,level_1\n' a,1\n'\t\u{feff} =b,1\n\"'\r\nc\",1\n' 'd,1\n'' e,1").0
    == ["a", "=b", "c", "'d", "' e"]
}

test "a missing or wrong header is refused" {
  expect refusal(each("", "\u{feff}\n\r\n")) == (1, :bad_header)
  for header in [
    "Cook,1", "title", "title,", "Title,level_1", "'title,level_1", "title,level_0",
    "title,level_01", "title,level_2,level_1", "title,level_1,level_3", "title,level_1,", " ",
  ] {
    expect refusal("\n{header}\nCook,1\n") == (2, :bad_header)
  }
}

const bad_rows: List<(Text, Problem)> = [
  ("Vet,1", :wrong_cell_count),
  ("Vet,1,1,", :wrong_cell_count),
  ("  ", :wrong_cell_count),
  ("V\"et,1,1", :stray_quote),
  ("\"Vet\" ,1,1", :stray_quote),
  ("\"Vet,1,1", :unclosed_quote),
  ("Vet,1,1\rNurse,1,1", :stray_return),
  (",1,1", :blank_title),
  ("\" ' \",1,1", :blank_title),
  ("' \u{feff},1,1", :blank_title),
  ("Cook,2,2", :repeated_title),
  ("' Cook,1,1", :repeated_title),
  ("\" 'Cook\",1,1", :repeated_title),
  ("title,level_1,level_2", :bad_family),
]

test "the first bad row is refused, with the line where it starts" {
  before = "title,level_1,level_2\r\nCook,1,1\n\n\"Sous\nChef\",1,1\n"
  for (row, problem) in bad_rows { expect refusal("{before}{row}\n,0\n") == (6, problem) }
  expect refusal(concat([before, [255], ",1,1"])) == (6, :not_utf8)
  for number in ["", "0", "-1", "+1", "1.0", "1e3", "'1", "4294967296", "99999999999999999999"] {
    expect refusal("{before}Vet,{number},1") == (6, :bad_family)
    expect refusal("{before}\"Head\nVet\",1,{number}") == (6, :bad_family)
  }
}

test "a damaged table is refused, or has a family for each title" (position: u16, new_byte: u8?) {
  var bytes = copy "\u{feff}title,level_1,level_2\r\n\"'c \"\"d\"\"\",1,12\n\né,3,4".bytes
  index = Int(position) % bytes.size
  if new_byte is some(byte) { bytes[index] = byte } else { bytes.truncate(index) }
  (titles, levels) = contents(bytes) catch _ { return }
  expect levels.size > 0 and levels.all(level => level.size == titles.size)
}
