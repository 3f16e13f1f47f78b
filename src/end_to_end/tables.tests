// The tables of families and bridges, and how any table writes a title.
import csv
import server/scenarios { CommandResult, run_command }
import ../main { demo, header_notice, multiline_notice_for, run_since, with_tool }
import ../tables
import ./samples { title_parts }

// Reads a table back as README.md says to.
fn titles_in(table: Str, column: Int) -> List<Text> {
  found = csv.rows(table, ',')
  expect found.all(row => row.all(cell => cell.trim().get(0) is not some('=' | '+' | '-' | '@')))
  found[1..].map(row => "{row[column].trim_prefix("'")}")
}

test "the demo has three labor markets, with two trades in each" with scenarios {
  expected = """
    title,level_1,level_2
    Backend Developer,1,1
    Barista,2,3
    Bartender,2,3
    "Cook, Line",2,4
    Data Analyst,1,2
    Data Engineer,1,2
    Data Scientist,1,2
    DevOps Engineer,1,1
    Dishwasher,2,4
    Frontend Developer,1,1
    ICU Nurse,3,5
    Medical Biller,3,6
    Medical Coder,3,6
    Medical Receptionist,3,6
    Nursing Assistant,3,5
    Registered Nurse,3,5
    Server,2,3
    Sous Chef,2,4

    """
  backward = demo.lines()[1..].reversed().join("\n")
  with_tool(() => {
    expect run_command("demo --csv families")
      == CommandResult { stdout: expected, stderr: header_notice(1) }
    expect run_command("-j 1 --csv families -", input: backward)
      == CommandResult { stdout: expected }
  })
}

test "both ends of a link between families are bridges" with scenarios {
  expected = """
    level,title,family,other_family,shared_with_other,shared_in_all
    1,b,1,2,2,11
    1,c,2,1,2,10

    """
  with_tool(() => {
    expect run_command("--csv bridges", input: "a,b,9\nb,c,2\nc,d,8\n").stdout == expected
  })
}

test "a title that looks like a formula gets an apostrophe, in the tables only" with scenarios {
  family_table = """
    title,level_1
    ''=1+1,1
    "'+Tips, Server",2
    '-Cook,2
    '=1+1,3
    '@Home Aide,1
    Nurse,3
    X-Ray Tech,4

    """
  bridge_table = """
    level,title,family,other_family,shared_with_other,shared_in_all
    1,2nd Cook,1,2,1,11
    1,'=Chef,1,2,1,11
    1,'@Home Aide,2,1,1,11
    1,Nurse,2,1,1,11

    """
  pairs = "=1+1,Nurse,3\n\"+Tips, Server\",-Cook,2\n@Home Aide,'=1+1,4\nX-Ray Tech,Nurse,0\n"
  ring = "2nd Cook,=Chef,10\n@Home Aide,Nurse,10\n=Chef,@Home Aide,1\n2nd Cook,Nurse,1\n"
  with_tool(() => {
    expect run_command("--csv families", input: pairs) == CommandResult { stdout: family_table }
    expect run_command("--csv bridges", input: ring) == CommandResult { stdout: bridge_table }
    expect run_command("", input: pairs).stdout.contains("titles: =1+1; Nurse\n")
  })
}

test "no cell of a table is a formula, and every title can be got back" (drawn: List<[u8; 3]>)
    with scenarios {
  // Each drawn title is in a family with its own partner, and bridges to the hub's.
  var input = "Hub,Spoke,9999\n", titles = List<Text>(), others: List<Text> = ["Hub", "Spoke"]
  for choices in drawn {
    title = choices.map(choice => title_parts[choice % title_parts.size]).join("")
    if title.is_blank() or titles.has(title.trim()) { continue }
    cell = "\"{title.replace("\"", "\"\"")}\""
    partner = "Partner {titles.size}"
    input.add("{cell},{partner},99\n{cell},Hub,1\n")
    titles.push(title.trim())
    others.push(partner)
  }

  with_tool(() => {
    expect titles_in(run_command("--csv families", input: input).stdout, 0)
      == (titles + others).sorted()
    bridging = titles_in(run_command("--csv bridges", input: input).stdout, 1)
    expect bridging.filter(title => title != "Hub").sorted() == titles.sorted()

    // All of them are new, then all are gone, and then all have stayed.
    table = run_command("--csv families", input: input).stdout
    expect titles_in(run_since("title,level_1", input, "--csv changes").stdout, 1)
      == (titles + others).sorted()
    expect titles_in(run_since(table, "", "--csv changes").stdout, 1) == (titles + others).sorted()
    expect run_since(table, input, "--csv changes")
      == CommandResult { stdout: tables.change_header, stderr: multiline_notice_for(input) }
  })
}
