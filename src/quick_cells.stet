// Trims the cells that pieces.stet reads quickly. It only knows the commonest padding. A row with
// any other is left to rows.stet, which has the rules, and takes about twice as long.
//
// This can't disagree with `rows.trimmed`, for two reasons:
// - It only takes off what the rules would: a cell's own quotes, and whole white space characters.
// - What's left is only used if it's all digits or a simple title (titles.stet), and neither of
//   those has anything more to trim. So taking off too little only costs time.
import ./network { max_total_weight }
import ./titles { Key, key_at }

const blank = ascii_set(" \t")

// An export that's copied from web pages may end every title with one, and all of its rows would
// then be left to the rules.
const no_break_space = "\u{a0}"

pub inline fn cell_key(text: [u8], start: Size, end: Size) -> Key {
  if start < end and is_bare(text[start], text[end - 1]) { return key_at(text, start, end - start) }
  (from, to) = inside_cell(text, start, end)
  key_at(text, from, to - from)
}

pub inline fn cell_count(text: [u8], start: Size, end: Size) -> Int? {
  if end == start + 1 and text[start].is_digit() { return Int(text[start] - '0') }
  (from, to) = inside_cell(text, start, end)
  text[from..to].parse_digits_max(10, max_total_weight)
}

// Whether a cell's first and last bytes show that `inside_cell` would leave it whole, as most do.
// A space and a tab come before the quote in ASCII, so one comparison rules out all three.
inline fn is_bare(first: u8, last: u8) -> Bool {
  min(first, last) > '"' and last != no_break_space[no_break_space.size - 1]
}

// Leaves out a cell's quotes, then the blanks around what's left, and a no-break space at its end.
inline fn inside_cell(text: [u8], start: Size, end: Size) -> (Size, Size) {
  var from = start, to = end
  if to - from >= 2 and text[from] == '"' and text[to - 1] == '"' {
    (from, to) = (from + 1, to - 1)
  }

  while from < to and blank.has(text[from]) { from += 1 }
  while from < to and blank.has(text[to - 1]) { to -= 1 }

  // Both of its bytes, C2 A0, have to match. "Voilà" gets this far by ending in C3 A0, and is left
  // whole. C2 only ever starts a character, so this can't cut one in two.
  if text[from..to].ends_with(no_break_space) { to -= no_break_space.size }
  (from, to)
}
