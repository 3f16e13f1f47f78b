import csv
import ./program_model

test "a title, with any apostrophe, is quoted just as the csv library would" {
  for code in List.filled_by(128, n => n) + [0x85, 0xa0, 0x2028, 0xfeff] {
    char = Char.of(u32(code)) else panic("it's a character")
    for title in ["{char}", "{char}a", "a{char}b"] {
      if title.trim() != title { continue }
      var writer = csv.Writer.for_programs(',', line_ending: :lf), out = List<u8>()
      writer.write_row(["title", "level_1"])
      writer.write_row([program_model.cell_text(title), "1"])
      add_title(edit out, title)
      expect "title,level_1\n{out.utf8_lossy()},1\n" == writer.take_text()
    }
  }
}
