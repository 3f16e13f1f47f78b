// Failures, with their messages and exit codes.
import server/scenarios { CommandResult, run_command, start_command, write_file }
import ../main { refusal, run_since, too_many_applicants, with_tool }

test "each failure has its message and exit code" with scenarios {
  with_tool(() => {
    expect run_command("", input: "a,b,1\n,b,1\n") == refusal(1, "line 2: a title is blank")
    expect run_command("", input: "a,b,4611686018427387903\nc,d,1\n") == too_many_applicants

    expect run_command("x") == refusal(2, "\"x\": no such file or folder")
    expect run_command("demo --threads 0").exit_code == 2
  })
}

test "a refusal comes without the notice of a header" with scenarios {
  with_tool(() => {
    expect run_command("", input: "a,b,n\n,b,1\n") == refusal(1, "line 2: a title is blank")
    expect run_command("", input: "a,b,n\na,b,4611686018427387903\nc,d,1\n") == too_many_applicants
  })
}

test "neither a refusal nor an earlier table gets the notice of a row that spans lines"
    with scenarios {
  with_tool(() => {
    expect run_command("", input: "\"a\nb\",c,1\n,b,1\n") == refusal(1, "line 3: a title is blank")
    expect run_command("", input: "\"a\nb\",c,4611686018427387903\nc,d,1\n") == too_many_applicants
    expect run_since("title,level_1\n\"a\nb\",1\n", "Cook,Chef,4\n", "--csv families")
      == CommandResult { stdout: "title,level_1\nChef,1\nCook,1\n" }
  })
}

test "a fault is refused in the same way, though its link would be ignored" with scenarios {
  input: Str = each(
    "Cook,Chef,20\n,Cook,1\n",
    "Cook,Chef,20\nVet,Cook,-1\n",
    "a,b,4611686018427387903\nc,d,1\n",
  )

  with_tool(() => {
    refused = run_command("", input: input)
    expect refused.exit_code == 1 and refused.stdout == ""
    expect run_command("--min-shared 5", input: input) == refused
  })
}

test "ignored links count toward a total that's too large" with scenarios {
  with_tool(() => {
    expect run_command("--min-shared 2", input: "Cook,Chef,4611686018427387903\nVet,Nurse,1\n")
      == too_many_applicants
  })
}

test "a bad earlier table is refused by name and line, with nothing else" with scenarios {
  option: Str = each("", "--csv families", "--csv bridges", "--csv flows", "--csv changes")
  links = "a,b,n\nCook,Chef,4\n"
  with_tool(() => {
    missing = refusal(2, "\"last.csv\": no such file or folder")
    expect run_command("--since last.csv {option}", input: links) == missing
    expect run_command("--since last.csv {option}", input: ",Chef,4\n") == missing

    write_file("last.csv", "title,level_1\nCook,1\nChef,1\n'Cook,1\nVet,0\n")
    repeated = refusal(1, "last.csv: line 4: a title is repeated")
    expect run_command("--since last.csv {option}", input: links) == repeated
    expect run_command("--since last.csv {option}", input: ",b,1\n") == repeated
  })
}

test "a table that compares needs --since" with scenarios {
  table: Str = each("flows", "changes")
  with_tool(() => {
    expect run_command("--csv {table}", input: "Cook,Chef,4\n")
      == refusal(2, "--csv flows and --csv changes need --since (see --help)")
  })
}

test "--min-shared takes a whole number of at least 1" with scenarios {
  with_tool(() => {
    for number in ["0", "-1", "1.5", "2.0", "1e3", "two", "''", ""] {
      outcome = run_command("--min-shared {number}", input: "Cook,Chef,20\n")
      expect outcome.exit_code == 2 and outcome.stdout == ""
      expect outcome.stderr.contains("--min-shared")
    }
  })
}

test "a reader that goes away ends the tool with 141" with scenarios {
  with_tool(() => {
    process = start_command("demo")
    process.close_output()
    expect process.wait_for_exit(1m) == 141
  })
}
