// Whether the first row of the links is a header.
import server/scenarios { CommandResult, run_command, write_file }
import ../main { header_notice, multiline_notice, refusal, with_tool }
import ../rows { Problem }
import ./samples { model_family_table }

// `problem` is what's wrong with it as a link.
table FirstRow | text: Str               | has_three_cells: Bool | has_word: Bool | problem: Problem? {
  link         | "Cook,Chef,4"           | true                  | false          | none
  numbers      | "0,1,2"                 | true                  | false          | none
  words        | "from,to,shared"        | true                  | true           | :bad_count
  no_figure    | "Cook,Chef,N/A"         | true                  | true           | :bad_count
  two_lines    | "\"a\nb\",c,\" écart\"" | true                  | true           | :bad_count
  unnamed      | ",to,n"                 | true                  | true           | :blank_title
  symbol       | "a,b,# shared"          | true                  | false          | :bad_count
  commas       | ",,"                    | true                  | false          | :blank_title
  spaces       | "  "                    | false                 | false          | :not_three_cells
  four_cells   | "a,b,n,m"               | false                 | false          | :not_three_cells
  stray        | "a\"b,c,n"              | false                 | false          | :stray_quote
}

test "a first row that's taken for a header isn't skipped in silence" with scenarios {
  with_tool(() => {
    expect run_command("--csv families", input: "\nCook,Chef,N/A\nVet,Nurse,3\n")
      == CommandResult { stdout: "title,level_1\nNurse,1\nVet,1\n", stderr: header_notice(2) }
  })
}

test "a first row is used or refused, unless the user asks or is told" with scenarios {
  set_time_limit(120s)
  option: Str = each("", "--header yes", "--header no")
  front: Str = each("", "\u{feff}", "\n\u{feff}\r\n")
  line = front.count("\n") + 1
  rest = "Vet,Nurse,3\n"
  with_tool(() => {
    for row in FirstRow.all {
      input = "{front}{row.text}\n{rest}"
      notice: Text = if row == :two_lines { multiline_notice(line, 1) } else { "" }
      expected = if option == "--header yes" and row.has_three_cells {
        CommandResult { stdout: model_family_table(rest), stderr: notice }
      } else if option == "" and row.has_word {
        CommandResult { stdout: model_family_table(rest), stderr: header_notice(line) + notice }
      } else if row.problem is some(problem) {
        refusal(1, "line {line}: {problem.message}")
      } else {
        CommandResult { stdout: model_family_table(input) }
      }

      expect run_command("--csv families {option}", input: input) == expected
    }
  })
}

test "--header takes yes or no, and needs no row" with scenarios {
  with_tool(() => {
    write_file("links.csv", "0,1,2\nCook,Chef,4\n")
    expect run_command("links.csv --header yes --csv families")
      == CommandResult { stdout: "title,level_1\nChef,1\nCook,1\n" }

    no_titles = CommandResult { stdout: "title,level_1\n" }
    expect run_command("--csv families --header yes", input: [255, ',', ',']) == no_titles
    for input in ["", "\u{feff}\n\r\n"] {
      expect run_command("--csv families --header yes", input: input) == no_titles
      expect run_command("--csv families --header no", input: input) == no_titles
    }

    for answer in ["maybe", "guess", "y", "YES", "true", "''", ""] {
      outcome = run_command("--header {answer}", input: "Cook,Chef,4\n")
      expect outcome.exit_code == 2 and outcome.stdout == "" and outcome.stderr.contains("--header")
    }
  })
}
