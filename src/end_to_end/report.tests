// The report, without `--since` or `--min-shared`.
import server/scenarios { CommandResult, run_command }
import ../main { header_notice, with_tool }

fn outline_of(arguments: Str) -> Text {
  output = run_command(arguments).stdout
  output.lines().map(line => line.trim().cut(' ').0).filter(word => word.has('-')).join(" ")
}

test "the report nests families, and says what it leaves out" with scenarios {
  expected = """
    18 titles, 31 links

    Level  Families  Modularity
        1         3      0.6391
        2         6      0.5899

    L1-1 Backend Developer family (6 titles)
        titles: Backend Developer; and 5 more
        bridge: Data Analyst -> L1-3 Nursing Assistant family (90 of its 800)
        and 1 more bridge
        L2-1 Backend Developer family (3 titles)
            titles: Backend Developer; and 2 more
            bridge: Backend Developer -> L2-2 Data Engineer family (440 of its 1,290)
            and 2 more bridges
        and 1 more family

    and 2 more families

    """
  with_tool(() => {
    expect run_command("demo --families 1 --titles 1")
      == CommandResult { stdout: expected, stderr: header_notice(1) }
  })
}

test "each family is listed once, under its parent" with scenarios {
  with_tool(() => {
    most = Int.max_value()
    expect outline_of("demo --levels {most} --families {most} --titles {most}")
      == "L1-1 L2-1 L2-2 L1-2 L2-3 L2-4 L1-3 L2-5 L2-6"
    expect outline_of("demo --levels 1") == "L1-1 L1-2 L1-3"
  })
}

test "a modularity just below zero prints as 0.0000" with scenarios {
  expected = """
    4 titles, 4 links

    Level  Families  Modularity
        1         1      0.0000
        2         2      0.0000

    L1-1 Baker family (4 titles)
        titles: Baker; Cook; Host; and 1 more

    """
  ring = "Host,Baker,1002\nBaker,Cook,1002\nCook,Chef,999\nChef,Host,999\n"
  with_tool(() => {
    expect run_command("--levels 1", input: ring) == CommandResult { stdout: expected }
  })
}

test "a report of no titles has one level, without a modularity" with scenarios {
  expected = """
    0 titles, 0 links

    Level  Families  Modularity
        1         0           -

    """
  with_tool(() => {
    expect run_command("", input: "") == CommandResult { stdout: expected }
  })
}

test "a title in the report can't control the terminal" with scenarios {
  expected = """
    2 titles, 1 link

    Level  Families  Modularity
        1         1      0.0000

    L1-1 \u{fffd}[2JCook family (2 titles)
        titles: \u{fffd}[2JCook; Chef

    """
  with_tool(() => {
    expect run_command("", input: "Chef,\u{1b}[2JCook,5\n") == CommandResult { stdout: expected }
    expect run_command("", input: "\u{1b}[2J,b,1").stdout.contains("titles: \u{fffd}[2J; b\n")
  })
}

test "the report counts a pair that's listed both ways once, and a title with itself not at all"
    with scenarios {
  links = "Cook,Chef,6\nVet,Nurse,8\nChef,Cook,4\nChef,Nurse,1\nNurse,Chef,1\nCook,Cook,9\n"
  expected = """
    4 titles, 3 links

    Level  Families  Modularity
        1         2      0.3950

    L1-1 Chef family (2 titles)
        titles: Chef; Cook
        bridge: Chef -> L1-2 Nurse family (2 of its 12)

    L1-2 Nurse family (2 titles)
        titles: Nurse; Vet
        bridge: Nurse -> L1-1 Chef family (2 of its 10)

    """
  with_tool(() => {
    expect run_command("", input: links) == CommandResult { stdout: expected }
  })
}
