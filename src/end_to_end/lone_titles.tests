// Titles that have no kept link.
import csv
import random
import server/scenarios { CommandResult, run_command }
import ../main { run_since, with_files, with_tool }
import ../program_model
import ../tables
import ./samples { made_up_export }

// With one more title, a batch of moves would have two titles in place of one.
const chain_of_jobs = List.filled_by(63, n => "Job {n + 1},Job {n + 2},5\n").join("")

// One row for each link of at least `min_shared`, and no others.
fn kept_links_of(text: Str, min_shared: Int) -> Text {
  market = program_model.load(text, min_shared)
  var out = csv.Writer.for_programs(',')
  for a, edges in market.graph {
    for b, shared in edges {
      if a < b {
        out.write_row([market.titles[a], market.titles[b], "{shared}"])
      }
    }
  }

  out.take_text()
}

fn modularities_in(report: Str) -> List<Text> {
  summary = report.split_text("\n\n").get(1) else panic("a report has a summary")
  summary.lines().map(line => "{line.cut_last(' ').1 else panic("it has three columns")}")
}

test "a title without links is a family by itself" with scenarios {
  with_tool(() => {
    expect run_command("--csv families", input: "b,b,7\na,c,0\n").stdout
      == "title,level_1\na,1\nb,2\nc,3\n"
    expect run_command("--csv families", input: "") == CommandResult { stdout: "title,level_1\n" }
  })
}

test "a title whose links are all ignored is a family by itself, and isn't gone" with scenarios {
  option = "--min-shared {each(21, 1 << 32, Int.max_value())}"
  expected = """
    2 titles, 0 links (1 weaker link ignored)

    Level  Families  Modularity
        1         2           -

    L1-1 Chef family (1 title)
        titles: Chef

    L1-2 Cook family (1 title)
        titles: Cook

    """
  (table, links) = ("title,level_1\nChef,1\nCook,1\n", "Cook,Chef,20\n")
  with_tool(() => {
    expect run_command(option, input: links) == CommandResult { stdout: expected }
    expect run_since(table, links, "{option} --csv changes").stdout
      == "{tables.change_header}1,Chef,1,1,1,split\n1,Cook,2,1,1,split\n"
  })
}

test "a title with no kept link is alone, and every other stays" with scenarios {
  (row, option) = each(
    ("Porter,Job 1,1\n", "--min-shared 2"),
    ("Porter,Job 1,0\n", ""),
    ("Porter,Porter,9\n", ""),
  )
  links = each(chain_of_jobs + row, row + chain_of_jobs)
  changes = "1,Porter,9,1,,new\n2,Porter,14,2,,new\n3,Porter,30,3,,new\n"
  with_tool(() => {
    table = run_command("--csv families", input: chain_of_jobs).stdout
    expect run_since(table, links, "{option} --csv changes")
      == CommandResult { stdout: tables.change_header + changes }
    expect run_command("{option} --csv bridges", input: links)
      == run_command("--csv bridges", input: chain_of_jobs)
  })
}

test "a title with no kept link adds a family to each level, and nothing to its modularity"
    with scenarios {
  expected = """
    65 titles, 63 links

    Level  Families  Modularity
        1         9      0.7557
        2        14      0.7310
        3        30      0.5197

    L1-1 Job 54 family (11 titles)
        titles: Job 54; Job 55; Job 56; and 8 more
        bridge: Job 54 -> L1-4 Job 45 family (5 of its 10)

    and 8 more families

    """
  with_tool(() => {
    expect run_command("--levels 1 --families 1", input: chain_of_jobs + "Porter,Job 1,0\n")
      == CommandResult { stdout: expected }
  })
}

test "exports with the same kept links have the same levels, families and bridges" (
  seed: u32,
  size: u8,
) with scenarios {
  set_time_limit(120s)
  var rng = random.new(seed)
  min_shared = [1, 1, 2, 2, 3][rng.below(5)]

  // A chain is full of ties, so it shows any change in how the moves are made.
  var export = made_up_export(seed, Int(size) + 1) + chain_of_jobs.repeat(rng.below(3))
  for n in 0..rng.below(200) {
    other = rng.below(n + 1)
    export.add("Lone {n},Lone {other},{rng.below(if other == n { 99 } else { min_shared })}\n")
  }

  kept = kept_links_of(export, min_shared)
  all = "all --min-shared {min_shared}"
  with_files([("all", export), ("kept", kept)], () => {
    expect modularities_in(run_command(all).stdout) == modularities_in(run_command("kept").stdout)
    expect run_command("{all} --csv bridges").stdout == run_command("kept --csv bridges").stdout

    table = csv.rows(run_command("{all} --csv families").stdout, ',')
    linked = csv.rows(run_command("kept --csv families").stdout, ',')
    expect table.filter(row => linked.has(row)) == linked
    expect table.size == 1 + program_model.load(export).titles.size
    for lone in table.filter(row => not linked.has(row)) {
      for level in 1..lone.size { expect table.count(row => row[level] == lone[level]) == 1 }
    }
  })
}
