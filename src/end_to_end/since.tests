// Comparing two periods, with `--since`.
import server/scenarios { CommandResult, run_command, write_file }
import ../main { demo, header_notice, multiline_notice_for, run_since, with_tool }
import ../rows
import ../tables
import ./samples { title_parts }

const earlier_demo: Str = embed "../../demo/earlier_applications.csv"

// Links every two titles of each trade.
fn links_within(trades: [Str]) -> Text {
  var links = ""
  for trade in trades {
    titles = trade.words().list()
    for i, a in titles {
      for b in titles[i + 1..] { links.add("{a},{b},5\n") }
    }
  }

  links
}

// Between them, these two have every kind of change.
const four_trades = links_within([
  "Baker Chef Cook Host Porter",
  "Doctor Medic Nurse Orderly",
  "Groomer Vet",
  "Pilot Steward",
])

const earlier_trades = "title,level_1\nBaker,10\nChef,10\nCook,10\nHost,2\nDoctor,1\nMedic,1\n"
  + "Nurse,1\nOrderly,1\nPorter,1\nGroomer,1\nVet,1\nMatron,1\nTypist,7\n"

test "the report counts the changes, and says where each family came from" with scenarios {
  expected = """
    13 titles, 18 links

    Level  Families  Modularity
        1         4      0.5741

    Level  Earlier  Stayed  Split  Merged  Moved  New  Gone
        1        1       7      2       1      1    2     2

    L1-1 Baker family (5 titles, was L1-10)
        titles: Baker; and 4 more

    L1-2 Doctor family (4 titles, was L1-1)
        titles: Doctor; and 3 more

    L1-3 Groomer family (2 titles, split from L1-1)
        titles: Groomer; and 1 more

    L1-4 Pilot family (2 titles, newly formed)
        titles: Pilot; and 1 more

    """
  with_tool(() => {
    expect run_since(earlier_trades, four_trades, "--titles 1")
      == CommandResult { stdout: expected }
  })
}

test "a level can be compared with an earlier one of another number" with scenarios {
  table = """
    title,level_1,level_2,level_3
    Backend Developer,1,3,6
    Barista,1,2,4
    Bartender,1,2,4
    "Cook, Line",1,2,3
    Data Analyst,1,1,1
    Data Engineer,1,3,5
    Data Scientist,1,3,5
    DevOps Engineer,1,3,6
    Dishwasher,1,2,3
    Frontend Developer,1,3,6
    ICU Nurse,1,1,2
    Medical Biller,1,1,1
    Medical Coder,1,1,1
    Medical Receptionist,1,1,1
    Nursing Assistant,1,1,2
    Registered Nurse,1,1,2
    Server,1,2,4
    Sous Chef,1,2,3

    """
  expected = """
    18 titles, 31 links

    Level  Families  Modularity
        1         3      0.6391
        2         6      0.5899

    Level  Earlier  Stayed  Split  Merged  Moved  New  Gone
        1        2      17      0       0      1    0     0
        2        3      17      0       0      1    0     0

    L1-1 Backend Developer family (6 titles, was L2-3)
        titles: Backend Developer; and 5 more
        bridge: Data Analyst -> L1-3 Nursing Assistant family (90 of its 800)
        and 1 more bridge
        L2-1 Backend Developer family (3 titles, was L3-6)
            titles: Backend Developer; and 2 more
            bridge: Backend Developer -> L2-2 Data Engineer family (440 of its 1,290)
            and 2 more bridges
        and 1 more family

    and 2 more families

    """
  with_tool(() => {
    expect run_since(table, demo, "--header yes --families 1 --titles 1")
      == CommandResult { stdout: expected }
  })
}

test "flows are in order of their numbers, with empty cells last" with scenarios {
  expected = """
    level,family,earlier_level,earlier_family,change,titles
    1,1,1,1,moved,1
    1,1,1,2,merged,1
    1,1,1,10,stayed,3
    1,2,1,1,stayed,4
    1,3,1,1,split,2
    1,4,1,,new,2
    1,,1,1,gone,1
    1,,1,7,gone,1

    """
  with_tool(() => {
    expect run_since(earlier_trades, four_trades, "--csv flows")
      == CommandResult { stdout: expected }
    expect run_since("title,level_1\nCook,4294967295\n", "Cook,Chef,4\n", "--csv flows").stdout
      == "{tables.flow_header}1,1,1,4294967295,stayed,1\n1,1,1,,new,1\n"
  })
}

test "earlier families are matched by their numbers' values, and titles by their bytes"
    with scenarios {
  earlier = "title,level_1\nCook,007\nChef,7\nVet,02\n"
  links = "\u{feff}Cook,Chef,4\n\u{feff}Cook,cook,3\n"
  flows = "1,1,1,7,stayed,2\n1,1,1,,new,1\n1,,1,2,gone,1\n"
  with_tool(() => {
    expect run_since(earlier, links, "--csv flows")
      == CommandResult { stdout: tables.flow_header + flows }
  })
}

test "changes are in order of title, and written as in the table of families" with scenarios {
  table = "\u{feff}title,level_1\r\n Nurse ,4294967295\r\n\r\n\"Cook, Line\",4294967295\r\n"
    + "'=1+1,3\r\n''Tis Baker,3\r\n'-Temp,3\r\n"
  links = "=1+1,\"Cook, Line\",4\n'Tis Baker,Nurse,4\n@Home,@Home,1\n"
  expected = """
    level,title,family,earlier_level,earlier_family,change
    1,''Tis Baker,1,1,3,moved
    1,'-Temp,,1,3,gone
    1,'=1+1,2,1,3,moved
    1,'@Home,3,1,,new
    1,"Cook, Line",2,1,4294967295,moved
    1,Nurse,1,1,4294967295,moved

    """
  with_tool(() => {
    expect run_since(table, links, "--csv changes") == CommandResult { stdout: expected }
  })
}

test "between the demo's two periods, one title moved, one is new and one is gone" with scenarios {
  expected = """
    level,title,family,earlier_level,earlier_family,change
    1,Data Analyst,1,1,1,moved
    1,DevOps Engineer,1,1,,new
    1,Webmaster,,1,3,gone
    2,Data Analyst,2,2,1,moved
    2,DevOps Engineer,1,2,,new
    2,Webmaster,,2,5,gone

    """
  with_tool(() => {
    table = run_command("--csv families", input: earlier_demo).stdout
    expect run_since(table, demo, "--csv changes")
      == CommandResult { stdout: expected, stderr: header_notice(1) }
  })
}

test "either period may have no titles" with scenarios {
  with_tool(() => {
    expect run_since("title,level_1,level_2\n", "Cook,Chef,4\nVet,Nurse,3\n", "--csv flows")
      == CommandResult { stdout: "{tables.flow_header}1,1,1,,new,2\n1,2,1,,new,2\n" }
    expect run_since("title,level_1\nCook,5\n", "", "--csv flows")
      == CommandResult { stdout: "{tables.flow_header}1,,1,5,gone,1\n" }
    expect run_since("title,level_1\nCook,5\n", "", "--csv changes")
      == CommandResult { stdout: "{tables.change_header}1,Cook,,1,5,gone\n" }
    expect run_since("title,level_1\n", "", "--csv changes")
      == CommandResult { stdout: tables.change_header }
  })
}

test "links that are compared with their own table have all stayed, whatever their titles"
    with scenarios {
  parts =
    title_parts + ["", "\u{0}", "\u{b}", "\u{c}", "\u{a0}", "\u{feff}", "title", "x".repeat(62)]
  var links = ""
  for a in parts {
    for b in parts {
      for c in parts {
        title = "{a}{b}{c}".replace("\"", "\"\"")
        if not rows.trimmed(title).is_empty() { links.add("\"{title}\",Hub {title.size},1\n") }
      }
    }
  }

  with_tool(() => {
    table = run_command("--csv families", input: links).stdout
    expect run_since(table, links, "--csv changes")
      == CommandResult { stdout: tables.change_header, stderr: multiline_notice_for(links) }
  })
}

test "an earlier table doesn't change the tables of families and bridges" with scenarios {
  with_tool(() => {
    write_file("last.csv", "title,level_1\nServer,9\nICU Nurse,9\nTypist,1\n")
    for table in ["families", "bridges"] {
      expect run_command("demo --since last.csv --csv {table}") == run_command("demo --csv {table}")
    }
  })
}
