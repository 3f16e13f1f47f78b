// These tests run the real main on a simulated machine.
import csv
import random
import sim
import server/scenarios { CommandResult, run_command, start_command, write_file }
import ./program_model
import ./rows { Problem }
import ./end_to_end/samples { made_up_export, title_parts }

pub const demo: Str = embed "../demo/applications.csv"
const earlier_demo: Str = embed "../demo/earlier_applications.csv"

pub fn with_files(files: [(Str, [u8])], scene: fn()) {
  scenarios.run(main, autostart: false, files: files, scene)
}

pub fn with_tool(scene: fn()) { with_files([("demo", demo)], scene) }

pub fn run_since(earlier: Str, links: Str, options: Str) -> CommandResult {
  write_file("last.csv", earlier)
  run_command("--since last.csv {options}", input: links)
}

// A refusal prints its one line, and nothing else.
pub fn refusal(exit_code: u8, message: Str) -> CommandResult {
  CommandResult { exit_code, stderr: "job-families: {message}\n" }
}

pub const too_many_applicants = refusal(1, "the shared applicants add up to more than 2^62 - 1")

pub fn header_notice(line: Int) -> Text {
  "job-families: line {line} was skipped as a header (see --header)\n"
}

pub fn multiline_notice(line: Int, count: Int) -> Text {
  "job-families: line {line} starts a row that spans lines ({count} in all; check the quotes)\n"
}

// In valid CSV, a row goes on for as long as it has an odd number of quotes.
pub fn multiline_notice_for(links: Str) -> Text {
  var starts = List<Int>(), is_open = false
  for index, line in links.lines() {
    if line.count("\"") % 2 == 0 { continue }
    is_open = not is_open
    if is_open { starts.push(index + 1) }
  }

  if starts.first() is some(line) { multiline_notice(line, starts.size) } else { "" }
}

test "a title without links is a family by itself" with scenarios {
  with_tool(() => {
    expect run_command("--csv families", input: "b,b,7\na,c,0\n").stdout
      == "title,level_1\na,1\nb,2\nc,3\n"
    expect run_command("--csv families", input: "") == CommandResult { stdout: "title,level_1\n" }
  })
}

test "an earlier table doesn't change the tables of families and bridges" with scenarios {
  with_tool(() => {
    write_file("last.csv", "title,level_1\nServer,9\nICU Nurse,9\nTypist,1\n")
    for table in ["families", "bridges"] {
      expect run_command("demo --since last.csv --csv {table}") == run_command("demo --csv {table}")
    }
  })
}

// Links every two titles of each trade.
fn links_within(trades: [Str]) -> Text {
  var links = ""
  for trade in trades {
    titles = trade.words().list()
    for i, a in titles {
      for b in titles[i + 1..] { links.add("{a},{b},5\n") }
    }
  }

  links
}

// Between them, these two have every kind of change.
const four_trades = links_within([
  "Baker Chef Cook Host Porter",
  "Doctor Medic Nurse Orderly",
  "Groomer Vet",
  "Pilot Steward",
])

const earlier_trades = "title,level_1\nBaker,10\nChef,10\nCook,10\nHost,2\nDoctor,1\nMedic,1\n"
  + "Nurse,1\nOrderly,1\nPorter,1\nGroomer,1\nVet,1\nMatron,1\nTypist,7\n"

test "flows are in order of their numbers, with empty cells last" with scenarios {
  expected = """
    level,family,earlier_level,earlier_family,change,titles
    1,1,1,1,moved,1
    1,1,1,2,merged,1
    1,1,1,10,stayed,3
    1,2,1,1,stayed,4
    1,3,1,1,split,2
    1,4,1,,new,2
    1,,1,1,gone,1
    1,,1,7,gone,1

    """
  with_tool(() => {
    expect run_since(earlier_trades, four_trades, "--csv flows")
      == CommandResult { stdout: expected }
    expect run_since("title,level_1\nCook,4294967295\n", "Cook,Chef,4\n", "--csv flows").stdout
      == "{tables.flow_header}1,1,1,4294967295,stayed,1\n1,1,1,,new,1\n"
  })
}

test "either period may have no titles" with scenarios {
  with_tool(() => {
    expect run_since("title,level_1,level_2\n", "Cook,Chef,4\nVet,Nurse,3\n", "--csv flows")
      == CommandResult { stdout: "{tables.flow_header}1,1,1,,new,2\n1,2,1,,new,2\n" }
    expect run_since("title,level_1\nCook,5\n", "", "--csv flows")
      == CommandResult { stdout: "{tables.flow_header}1,,1,5,gone,1\n" }
    expect run_since("title,level_1\nCook,5\n", "", "--csv changes")
      == CommandResult { stdout: "{tables.change_header}1,Cook,,1,5,gone\n" }
    expect run_since("title,level_1\n", "", "--csv changes")
      == CommandResult { stdout: tables.change_header }
  })
}

test "changes are in order of title, and written as in the table of families" with scenarios {
  table = "\u{feff}title,level_1\r\n Nurse ,4294967295\r\n\r\n\"Cook, Line\",4294967295\r\n"
    + "'=1+1,3\r\n''Tis Baker,3\r\n'-Temp,3\r\n"
  links = "=1+1,\"Cook, Line\",4\n'Tis Baker,Nurse,4\n@Home,@Home,1\n"
  expected = """
    level,title,family,earlier_level,earlier_family,change
    1,''Tis Baker,1,1,3,moved
    1,'-Temp,,1,3,gone
    1,'=1+1,2,1,3,moved
    1,'@Home,3,1,,new
    1,"Cook, Line",2,1,4294967295,moved
    1,Nurse,1,1,4294967295,moved

    """
  with_tool(() => {
    expect run_since(table, links, "--csv changes") == CommandResult { stdout: expected }
  })
}

test "links that are compared with their own table have all stayed, whatever their titles"
    with scenarios {
  parts =
    title_parts + ["", "\u{0}", "\u{b}", "\u{c}", "\u{a0}", "\u{feff}", "title", "x".repeat(62)]
  var links = ""
  for a in parts {
    for b in parts {
      for c in parts {
        title = "{a}{b}{c}".replace("\"", "\"\"")
        if not rows.trimmed(title).is_empty() { links.add("\"{title}\",Hub {title.size},1\n") }
      }
    }
  }

  with_tool(() => {
    table = run_command("--csv families", input: links).stdout
    expect run_since(table, links, "--csv changes")
      == CommandResult { stdout: tables.change_header, stderr: multiline_notice_for(links) }
  })
}

test "the report counts the changes, and says where each family came from" with scenarios {
  expected = """
    13 titles, 18 links

    Level  Families  Modularity
        1         4      0.5741

    Level  Earlier  Stayed  Split  Merged  Moved  New  Gone
        1        1       7      2       1      1    2     2

    L1-1 Baker family (5 titles, was L1-10)
        titles: Baker; and 4 more

    L1-2 Doctor family (4 titles, was L1-1)
        titles: Doctor; and 3 more

    L1-3 Groomer family (2 titles, split from L1-1)
        titles: Groomer; and 1 more

    L1-4 Pilot family (2 titles, newly formed)
        titles: Pilot; and 1 more

    """
  with_tool(() => {
    expect run_since(earlier_trades, four_trades, "--titles 1")
      == CommandResult { stdout: expected }
  })
}

test "a level can be compared with an earlier one of another number" with scenarios {
  table = """
    title,level_1,level_2,level_3
    Backend Developer,1,3,6
    Barista,1,2,4
    Bartender,1,2,4
    "Cook, Line",1,2,3
    Data Analyst,1,1,1
    Data Engineer,1,3,5
    Data Scientist,1,3,5
    DevOps Engineer,1,3,6
    Dishwasher,1,2,3
    Frontend Developer,1,3,6
    ICU Nurse,1,1,2
    Medical Biller,1,1,1
    Medical Coder,1,1,1
    Medical Receptionist,1,1,1
    Nursing Assistant,1,1,2
    Registered Nurse,1,1,2
    Server,1,2,4
    Sous Chef,1,2,3

    """
  expected = """
    18 titles, 31 links

    Level  Families  Modularity
        1         3      0.6391
        2         6      0.5899

    Level  Earlier  Stayed  Split  Merged  Moved  New  Gone
        1        2      17      0       0      1    0     0
        2        3      17      0       0      1    0     0

    L1-1 Backend Developer family (6 titles, was L2-3)
        titles: Backend Developer; and 5 more
        bridge: Data Analyst -> L1-3 Nursing Assistant family (90 of its 800)
        and 1 more bridge
        L2-1 Backend Developer family (3 titles, was L3-6)
            titles: Backend Developer; and 2 more
            bridge: Backend Developer -> L2-2 Data Engineer family (440 of its 1,290)
            and 2 more bridges
        and 1 more family

    and 2 more families

    """
  with_tool(() => {
    expect run_since(table, demo, "--header yes --families 1 --titles 1")
      == CommandResult { stdout: expected }
  })
}

test "between the demo's two periods, one title moved, one is new and one is gone" with scenarios {
  expected = """
    level,title,family,earlier_level,earlier_family,change
    1,Data Analyst,1,1,1,moved
    1,DevOps Engineer,1,1,,new
    1,Webmaster,,1,3,gone
    2,Data Analyst,2,2,1,moved
    2,DevOps Engineer,1,2,,new
    2,Webmaster,,2,5,gone

    """
  with_tool(() => {
    table = run_command("--csv families", input: earlier_demo).stdout
    expect run_since(table, demo, "--csv changes")
      == CommandResult { stdout: expected, stderr: header_notice(1) }
  })
}

// Porter shares more with the kitchen than with the ward, but by weaker links.
const kitchen_and_ward = "Cook,Chef,20\nCook,Server,15\nChef,Server,12\n"
  + "Nurse,Aide,22\nNurse,Medic,14\nAide,Medic,11\n"
  + "Porter,Cook,3\nPorter,Chef,2\nPorter,Server,3\nPorter,Aide,5\nServer,Aide,4\nCook,Nurse,1\n"

test "families and bridges come from the links of at least --min-shared" with scenarios {
  expected = """
    7 titles, 8 links (4 weaker links ignored)

    Level  Families  Modularity
        1         2      0.4600

    L1-1 Aide family (4 titles)
        titles: Aide; Nurse; Medic; and 1 more
        bridge: Aide -> L1-2 Cook family (4 of its 42)

    L1-2 Cook family (3 titles)
        titles: Cook; Chef; Server
        bridge: Server -> L1-1 Aide family (4 of its 31)

    """
  bridge_table = """
    level,title,family,other_family,shared_with_other,shared_in_all
    1,Aide,1,2,4,42
    1,Server,2,1,4,31

    """
  with_tool(() => {
    expect run_command("--min-shared 4", input: kitchen_and_ward)
      == CommandResult { stdout: expected }
    expect run_command("--min-shared 4 --csv bridges", input: kitchen_and_ward)
      == CommandResult { stdout: bridge_table }
  })
}

test "the report counts a single ignored link" with scenarios {
  expected = """
    7 titles, 11 links (1 weaker link ignored)

    Level  Families  Modularity
        1         2      0.4163

    L1-1 Cook family (4 titles)
        titles: Cook; Chef; Server; and 1 more
        bridge: Porter -> L1-2 Aide family (5 of its 13)
        bridge: Server -> L1-2 Aide family (4 of its 34)

    L1-2 Aide family (3 titles)
        titles: Aide; Nurse; Medic
        bridge: Aide -> L1-1 Cook family (9 of its 42)

    """
  with_tool(() => {
    expect run_command("--min-shared 2", input: kitchen_and_ward)
      == CommandResult { stdout: expected }
  })
}

test "--min-shared 1 is the default, and ignores nothing" with scenarios {
  option: Str = each("", "--min-shared 1")
  expected = """
    7 titles, 12 links

    Level  Families  Modularity
        1         2      0.4082

    L1-1 Cook family (4 titles)
        titles: Cook; Chef; Server; and 1 more
        bridge: Porter -> L1-2 Aide family (5 of its 13)
        bridge: Server -> L1-2 Aide family (4 of its 34)
        bridge: Cook -> L1-2 Aide family (1 of its 39)

    L1-2 Aide family (3 titles)
        titles: Aide; Nurse; Medic
        bridge: Aide -> L1-1 Cook family (9 of its 42)
        bridge: Nurse -> L1-1 Cook family (1 of its 37)

    """
  with_tool(() => {
    expect run_command(option, input: kitchen_and_ward) == CommandResult { stdout: expected }
  })
}

test "a pair's rows add up before it's judged, and only links count as ignored" with scenarios {
  input = "a,b,1\nc,d,1\ne,e,1\nb,a,2\nd,c,1\ne,f,0\ng,h,9\ng,h,1\nb,g,1\nb,g,3\na,i,9\n"
  with_tool(() => {
    expect run_command("--min-shared 3", input: input).stdout
      .starts_with("9 titles, 4 links (1 weaker link ignored)\n")
    expect run_command("--min-shared 3 --csv bridges", input: input).stdout
      == "{tables.bridge_header}1,b,1,2,3,7\n1,a,2,1,3,12\n"
  })
}

test "a title whose links are all ignored is a family by itself, and isn't gone" with scenarios {
  option = "--min-shared {each(21, 1 << 32, Int.max_value())}"
  expected = """
    2 titles, 0 links (1 weaker link ignored)

    Level  Families  Modularity
        1         2           -

    L1-1 Chef family (1 title)
        titles: Chef

    L1-2 Cook family (1 title)
        titles: Cook

    """
  (table, links) = ("title,level_1\nChef,1\nCook,1\n", "Cook,Chef,20\n")
  with_tool(() => {
    expect run_command(option, input: links) == CommandResult { stdout: expected }
    expect run_since(table, links, "{option} --csv changes").stdout
      == "{tables.change_header}1,Chef,1,1,1,split\n1,Cook,2,1,1,split\n"
  })
}

test "an earlier table is taken as it stands, whatever --min-shared is" with scenarios {
  table = "title,level_1\nAide,2\nBaker,1\nChef,1\nCook,1\nMedic,2\nNurse,2\nPorter,1\nServer,1\n"
  with_tool(() => {
    expect run_since(table, kitchen_and_ward, "--min-shared 5 --csv changes")
      == CommandResult { stdout: "{tables.change_header}1,Baker,,1,1,gone\n1,Porter,1,1,1,moved\n" }
  })
}

// With one more title, a batch of moves would have two titles in place of one.
const chain_of_jobs = List.filled_by(63, n => "Job {n + 1},Job {n + 2},5\n").join("")

test "a title with no kept link is alone, and every other stays" with scenarios {
  (row, option) = each(
    ("Porter,Job 1,1\n", "--min-shared 2"),
    ("Porter,Job 1,0\n", ""),
    ("Porter,Porter,9\n", ""),
  )
  links = each(chain_of_jobs + row, row + chain_of_jobs)
  changes = "1,Porter,9,1,,new\n2,Porter,14,2,,new\n3,Porter,30,3,,new\n"
  with_tool(() => {
    table = run_command("--csv families", input: chain_of_jobs).stdout
    expect run_since(table, links, "{option} --csv changes")
      == CommandResult { stdout: tables.change_header + changes }
    expect run_command("{option} --csv bridges", input: links)
      == run_command("--csv bridges", input: chain_of_jobs)
  })
}

test "a title with no kept link adds a family to each level, and nothing to its modularity"
    with scenarios {
  expected = """
    65 titles, 63 links

    Level  Families  Modularity
        1         9      0.7557
        2        14      0.7310
        3        30      0.5197

    L1-1 Job 54 family (11 titles)
        titles: Job 54; Job 55; Job 56; and 8 more
        bridge: Job 54 -> L1-4 Job 45 family (5 of its 10)

    and 8 more families

    """
  with_tool(() => {
    expect run_command("--levels 1 --families 1", input: chain_of_jobs + "Porter,Job 1,0\n")
      == CommandResult { stdout: expected }
  })
}

// One row for each link of at least `min_shared`, and no others.
fn kept_links_of(text: Str, min_shared: Int) -> Text {
  market = program_model.load(text, min_shared)
  var out = csv.Writer.for_programs(',')
  for a, edges in market.graph {
    for b, shared in edges {
      if a < b {
        out.write_row([market.titles[a], market.titles[b], "{shared}"])
      }
    }
  }

  out.take_text()
}

fn modularities_in(report: Str) -> List<Text> {
  summary = report.split_text("\n\n").get(1) else panic("a report has a summary")
  summary.lines().map(line => "{line.cut_last(' ').1 else panic("it has three columns")}")
}

test "exports with the same kept links have the same levels, families and bridges" (
  seed: u32,
  size: u8,
) with scenarios {
  set_time_limit(120s)
  var rng = random.new(seed)
  min_shared = [1, 1, 2, 2, 3][rng.below(5)]

  // A chain is full of ties, so it shows any change in how the moves are made.
  var export = made_up_export(seed, Int(size) + 1) + chain_of_jobs.repeat(rng.below(3))
  for n in 0..rng.below(200) {
    other = rng.below(n + 1)
    export.add("Lone {n},Lone {other},{rng.below(if other == n { 99 } else { min_shared })}\n")
  }

  kept = kept_links_of(export, min_shared)
  all = "all --min-shared {min_shared}"
  with_files([("all", export), ("kept", kept)], () => {
    expect modularities_in(run_command(all).stdout) == modularities_in(run_command("kept").stdout)
    expect run_command("{all} --csv bridges").stdout == run_command("kept --csv bridges").stdout

    table = csv.rows(run_command("{all} --csv families").stdout, ',')
    linked = csv.rows(run_command("kept --csv families").stdout, ',')
    expect table.filter(row => linked.has(row)) == linked
    expect table.size == 1 + program_model.load(export).titles.size
    for lone in table.filter(row => not linked.has(row)) {
      for level in 1..lone.size { expect table.count(row => row[level] == lone[level]) == 1 }
    }
  })
}
