// What the user is told about links that were accepted, but may not have been read as they meant.
import ./lines { MultilineRows }

pub data Notices {
  header_line: Int?,  // Where the row that was skipped as a header starts.
  is_header_guessed: Bool,
  multiline_rows: MultilineRows?,
}

pub fn Notices.messages(self) -> List<LogLine> {
  var messages = List<LogLine>()
  if @is_header_guessed and @header_line is some(line) {
    messages.push("line {line} was skipped as a header (see --header)")
  }

  if @multiline_rows is some(found) {
    advice: LogLine = "{found.count} in all; check the quotes"
    messages.push("line {found.first_line} starts a row that spans lines ({advice})")
  }

  messages
}
