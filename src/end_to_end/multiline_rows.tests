// The notice of rows that span lines.
import random
import server/scenarios { CommandResult, run_command, write_file }
import ../main { header_notice, multiline_notice, multiline_notice_for, with_tool }

// Each is valid in any column. The first four take one line.
const line_cells: List<Text> = [
  "1",
  "\"2\"",
  "0",
  "\"3\r\"",
  "\"1\n\"",
  "\"\r\n0\"",
  "\"\n\n2\n\"",
  "\"{"\n".repeat(9000)}4\"",
]

test "two stray quotes don't swallow the lines between them in silence" with scenarios {
  links = "\"Rockstar Cook,Chef,5\nVet,Nurse,3\nWelder 6\",Fitter,4\n"
  with_tool(() => {
    expect run_command("--csv families", input: links) == CommandResult {
      stdout: "title,level_1\nFitter,1\n\"Rockstar Cook,Chef,5\nVet,Nurse,3\nWelder 6\",1\n",
      stderr: multiline_notice(1, 1),
    }
  })
}

test "a row that spans lines counts, though it's a header or makes no link" with scenarios {
  links = "\r\n\"first\r\ntitle\",other,shared\r\n\"Cook, Line\",Chef,5\r\n"
    + "\"Vet\r\n\",\"\r\nNurse\",0\r\nVet,Nurse,3\r\n"
  expected = "title,level_1\nChef,1\n\"Cook, Line\",1\nNurse,2\nVet,2\n"
  with_tool(() => {
    write_file("links.csv", links)
    expect run_command("links.csv --header yes --csv families")
      == CommandResult { stdout: expected, stderr: multiline_notice(2, 2) }
    expect run_command("links.csv --csv families")
      == CommandResult { stdout: expected, stderr: header_notice(2) + multiline_notice(2, 2) }
  })
}

test "every line is a row of its own, or the notice counts the row that it's in" (seed: u32)
    with scenarios {
  set_time_limit(120s)
  var rng = random.new(seed), links = ""
  titles = line_cells + ["\"Night\nNurse\"", "\"a,b,1\nc,d,2\ne\"", "\"6\"\"\r\nPipe\""]
  rarity = [2, 20, 300][rng.below(3)]
  for _ in 0..rng.below(60) {
    links.add(["", "", "\n", "\u{feff}\r\n", "Cook,Chef,1\n".repeat(99)][rng.below(5)])
    cells = [titles, titles, line_cells].map(choices => {
      choices[rng.below(if rng.below(rarity) == 0 { choices.size } else { 4 })]
    })

    links.add(cells.join(",") + ["\n", "\r\n"][rng.below(2)])
  }

  option = ["", "--header yes", "--min-shared 3"][rng.below(3)]
  input = if rng.below(2) == 0 { links.trim_end() } else { links[..] }
  with_tool(() => {
    outcome = run_command(option, input: input)
    expect outcome.exit_code == 0 and outcome.stderr == multiline_notice_for(input)
  })
}
