// Ignoring weak links, with `--min-shared`.
import server/scenarios { CommandResult, run_command }
import ../main { run_since, with_tool }
import ../tables

// Porter shares more with the kitchen than with the ward, but by weaker links.
const kitchen_and_ward = "Cook,Chef,20\nCook,Server,15\nChef,Server,12\n"
  + "Nurse,Aide,22\nNurse,Medic,14\nAide,Medic,11\n"
  + "Porter,Cook,3\nPorter,Chef,2\nPorter,Server,3\nPorter,Aide,5\nServer,Aide,4\nCook,Nurse,1\n"

test "families and bridges come from the links of at least --min-shared" with scenarios {
  expected = """
    7 titles, 8 links (4 weaker links ignored)

    Level  Families  Modularity
        1         2      0.4600

    L1-1 Aide family (4 titles)
        titles: Aide; Nurse; Medic; and 1 more
        bridge: Aide -> L1-2 Cook family (4 of its 42)

    L1-2 Cook family (3 titles)
        titles: Cook; Chef; Server
        bridge: Server -> L1-1 Aide family (4 of its 31)

    """
  bridge_table = """
    level,title,family,other_family,shared_with_other,shared_in_all
    1,Aide,1,2,4,42
    1,Server,2,1,4,31

    """
  with_tool(() => {
    expect run_command("--min-shared 4", input: kitchen_and_ward)
      == CommandResult { stdout: expected }
    expect run_command("--min-shared 4 --csv bridges", input: kitchen_and_ward)
      == CommandResult { stdout: bridge_table }
  })
}

test "the report counts a single ignored link" with scenarios {
  expected = """
    7 titles, 11 links (1 weaker link ignored)

    Level  Families  Modularity
        1         2      0.4163

    L1-1 Cook family (4 titles)
        titles: Cook; Chef; Server; and 1 more
        bridge: Porter -> L1-2 Aide family (5 of its 13)
        bridge: Server -> L1-2 Aide family (4 of its 34)

    L1-2 Aide family (3 titles)
        titles: Aide; Nurse; Medic
        bridge: Aide -> L1-1 Cook family (9 of its 42)

    """
  with_tool(() => {
    expect run_command("--min-shared 2", input: kitchen_and_ward)
      == CommandResult { stdout: expected }
  })
}

test "--min-shared 1 is the default, and ignores nothing" with scenarios {
  option: Str = each("", "--min-shared 1")
  expected = """
    7 titles, 12 links

    Level  Families  Modularity
        1         2      0.4082

    L1-1 Cook family (4 titles)
        titles: Cook; Chef; Server; and 1 more
        bridge: Porter -> L1-2 Aide family (5 of its 13)
        bridge: Server -> L1-2 Aide family (4 of its 34)
        bridge: Cook -> L1-2 Aide family (1 of its 39)

    L1-2 Aide family (3 titles)
        titles: Aide; Nurse; Medic
        bridge: Aide -> L1-1 Cook family (9 of its 42)
        bridge: Nurse -> L1-1 Cook family (1 of its 37)

    """
  with_tool(() => {
    expect run_command(option, input: kitchen_and_ward) == CommandResult { stdout: expected }
  })
}

test "a pair's rows add up before it's judged, and only links count as ignored" with scenarios {
  input = "a,b,1\nc,d,1\ne,e,1\nb,a,2\nd,c,1\ne,f,0\ng,h,9\ng,h,1\nb,g,1\nb,g,3\na,i,9\n"
  with_tool(() => {
    expect run_command("--min-shared 3", input: input).stdout
      .starts_with("9 titles, 4 links (1 weaker link ignored)\n")
    expect run_command("--min-shared 3 --csv bridges", input: input).stdout
      == "{tables.bridge_header}1,b,1,2,3,7\n1,a,2,1,3,12\n"
  })
}

test "--min-shared is exact for counts above 32 bits" with scenarios {
  links = "Cook,Chef,3000000000000\nChef,Nurse,4294967295\nVet,Nurse,2000000000000\n"
    + "Cook,Vet,4294967295\nNurse,Chef,1\n"
  bridges = "1,Chef,1,2,4294967296,3004294967296\n1,Nurse,2,1,4294967296,2004294967296\n"
  with_tool(() => {
    expect run_command("--min-shared 4294967296 --csv bridges", input: links)
      == CommandResult { stdout: tables.bridge_header + bridges }
  })
}

test "an earlier table is taken as it stands, whatever --min-shared is" with scenarios {
  table = "title,level_1\nAide,2\nBaker,1\nChef,1\nCook,1\nMedic,2\nNurse,2\nPorter,1\nServer,1\n"
  with_tool(() => {
    expect run_since(table, kitchen_and_ward, "--min-shared 5 --csv changes")
      == CommandResult { stdout: "{tables.change_header}1,Baker,,1,1,gone\n1,Porter,1,1,1,moved\n" }
  })
}
