// The whole output, against that of the program model and the comparison model.
import csv
import random
import server/scenarios { run_command }
import ../comparison_model { Period }
import ../main { demo, run_since, with_files, with_tool }
import ../program_model
import ./samples { made_up_export }

fn option_for(min_shared: Int?) -> Text {
  if min_shared is some(least) { "--min-shared {least}" } else { "" }
}

fn expect_the_model_output(text: Str, min_shared: Int? = none) {
  option = option_for(min_shared)
  market = program_model.load(text, min_shared else 1)
  levels = program_model.discover(market)
  with_files([("in", text)], () => {
    expect run_command("in {option} --levels 9 --families 2 --titles 2").stdout
      == program_model.report(market, levels, 9, 2)
    expect run_command("{option} --levels 2 --families 7 --titles 7", input: text).stdout
      == program_model.report(market, levels, 2, 7)
    expect run_command("in {option} --csv families").stdout
      == program_model.family_table(market, levels)
    expect run_command("in {option} --csv bridges").stdout
      == program_model.bridge_table(market, levels)
  })
}

// Drops some titles, picks levels in any order, renumbers their families and moves some titles.
fn edited(period: Period, edit rng: random.Rng) -> Period {
  var titles = period[0].keys()
  rng.shuffle(edit titles)
  if rng.below(2) == 0 { titles.truncate(rng.below(titles.size + 1)) }

  List.filled_by(1 + rng.below(4), _ => {
    level = period[rng.below(period.size)]
    moves_in_ten = [0, 1, 7][rng.below(3)]
    Map.of(titles, title => {
      family = if rng.below(10) < moves_in_ten { 1 + rng.below(12) } else { level[title] }
      (title, if family % 3 == 1 { (1 << 32) - family } else { family })
    })
  })
}

fn table_of(period: Period) -> Text {
  var out = csv.Writer.for_programs(',')
  out.write_row(["title"] + List.filled_by(period.size, depth => "level_{depth + 1}"))
  for title, _ in period[0] {
    out.write_row([program_model.cell_text(title)] + period.map(level => "{level[title]}"))
  }

  out.take_text()
}

// `min_shared` is only for the later period.
fn expect_the_model_comparison(seed: u32, size: u8, min_shared: Int? = none) {
  // Each period has most of one export's rows.
  var rng = random.new(seed)
  export = csv.rows(made_up_export(seed, Int(size) / 2 + 3), ',')
  exports = List.filled_by(2, _ => {
    var out = csv.Writer.for_programs(',')
    for row in export {
      if rng.below(4) > 0 { out.write_row(row) }
    }

    out.take_text()
  })

  earlier_market = program_model.load(exports[0])
  market = program_model.load(exports[1], min_shared else 1)
  earlier =
    edited(program_model.period(earlier_market, program_model.discover(earlier_market)), edit rng)
  levels = program_model.discover(market)
  compared = comparison_model.compare(program_model.period(market, levels), earlier)
  (table, links, option) = (table_of(earlier), exports[1], option_for(min_shared))
  with_tool(() => {
    expect run_since(table, links, "{option} --levels 2 --families 9 --titles 9").stdout
      == program_model.report(market, levels, 2, 9, compared)
    expect run_since(table, links, "{option} --csv flows").stdout
      == comparison_model.flow_table(compared)
    expect run_since(table, links, "{option} --csv changes").stdout
      == program_model.change_table(compared)
    expect run_since(table, links, "{option} --csv families").stdout
      == program_model.family_table(market, levels)
  })
}

test "the demo's output is the program model's" with scenarios {
  expect_the_model_output(demo.lines()[1..].join("\n"))
}

test "a made-up export's output is the program model's" (seed: u32, size: u8) with scenarios {
  set_time_limit(120s)
  expect_the_model_output(made_up_export(seed, Int(size) + 1))
}

test "without its weak links, an export's output is the program model's" (seed: u32, size: u8)
    with scenarios {
  set_time_limit(120s)
  min_shared = [2, 2, 2, 3, 4, 20, 1 << 26][seed % 7]
  expect_the_model_output(made_up_export(seed, Int(size) / 2 + 1), min_shared)
}

test "two made-up periods compare as in the comparison model" (seed: u32, size: u8) with scenarios {
  set_time_limit(120s)
  expect_the_model_comparison(seed, size)
}

test "a period without its weak links compares as in the comparison model" (seed: u32, size: u8)
    with scenarios {
  set_time_limit(120s)
  expect_the_model_comparison(seed, size, 2)
}
