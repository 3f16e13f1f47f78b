// Inputs and answers that several subjects use.
import random
import ../program_model

pub const title_parts: List<Text> = [
  "=", "+", "-", "@", "'", "\"", ",", " ", "\t", "\r", "\n", "1", "é",
]

// Links in trades of ten, a few hubs, repeated pairs, counts of every size, and titles that are
// quoted, long, like formulas, or alike for most of their bytes.
pub fn made_up_export(seed: Int, title_count: Size) -> Text {
  var rng = random.new(seed)
  cells = List.filled_by(title_count, n => match rng.below(12) {
    0 => "\"Cook, {n}\""
    1 => "\"{n} \"\"Ninja\"\"\""
    2 => "{"Very ".repeat(rng.below(30))}Senior {n}"
    3 => "\"Maître\r\n{n}\""
    4 => " Nurse\u{0}{n}\t"
    5 => "{Char("=+-@'"[n % 5])}{n}"
    else => "Registered Nurse {n}"
  })

  heaviest = [0, 6, 50][rng.below(3)]
  var text = ""
  for _ in 0..title_count * (1 + rng.below(5)) {
    a = rng.below(title_count)
    b = match rng.below(10) {
      0 => rng.below(3)
      1 | 2 => rng.below(title_count)
      else => a / 10 * 10 + rng.below(10)
    }

    count = if rng.below(8) > 0 { 1 } else { rng.below(2 << rng.below(heaviest + 1)) }
    text.add("{cells[a]},{cells[b % title_count]},{count}\n")
  }

  text
}

pub fn model_family_table(text: Str) -> Text {
  market = program_model.load(text)
  program_model.family_table(market, program_model.discover(market))
}
