// White space and byte-order marks around either file's cells.
import csv
import random
import server/scenarios { CommandResult, run_command }
import ../main { refusal, run_since, with_tool }
import ../program_model
import ../tables
import ./samples { made_up_export, model_family_table }

// Puts white space around the text of some of the cells.
fn padded(table: Str, edit rng: random.Rng) -> Text {
  spaces = program_model.white_space.char_list()
  var out = csv.Writer.for_programs(',')
  for row in csv.rows(table, ',') {
    for cell in row {
      pads = List.filled_by(2, _ => {
        List.filled_by(rng.below(3), _ => "{spaces[rng.below(spaces.size)]}").join("")
      })

      out.write_cell("{pads[0]}{cell}{pads[1]}")
    }

    out.end_row()
  }

  out.take_text()
}

test "two exports that are joined, each with a byte-order mark, share their titles" with scenarios {
  with_tool(() => {
    expect run_command("--csv families", input: "\u{feff}Cook,Chef,5\n\u{feff}Cook,Baker,3\n")
      == CommandResult { stdout: "title,level_1\nBaker,1\nChef,1\nCook,1\n" }
  })
}

test "an invisible space around a title doesn't make it another" with scenarios {
  links = "Cook\u{a0},Chef,\u{a0}1\n\u{3000}Cook,Chef\u{b},1\n"
    + "\"Chef \u{202f}\",Cook\u{2003} \u{85},1\n\u{a0}=Vet,Voilà,4\nSous\u{a0}Chef,Sous Chef,3\n"
  expected = "title,level_1\n'=Vet,1\nChef,2\nCook,2\nSous Chef,3\nSous\u{a0}Chef,3\nVoilà,1\n"
  table = "title,level_1\nCook\u{a0},1\n'\u{2002}Chef,1\n\u{a0}-Temp,2\n"
  with_tool(() => {
    expect run_command("--min-shared 3 --csv families", input: links)
      == CommandResult { stdout: expected }
    expect run_since(table, "Cook,Chef\u{3000},4\n", "--csv changes")
      == CommandResult { stdout: "{tables.change_header}1,'-Temp,,1,2,gone\n" }
  })
}

test "a cell is trimmed alike at the start of the links, which is read quickly, and at their end"
    with scenarios {
  links = "Cook\u{a0},Chef,2\n\"Cook \u{a0}\",\tChef ,3\nCook\u{a0}\u{a0},\"Chef\u{a0} \",\"4\"\n"
    + "Voilà,!Temp,5\nVoilà\u{a0}, !Temp,3\u{a0}\nCook,\"Voilà\",1\r\n"
  with_tool(() => {
    expect run_command("--csv bridges", input: links.repeat(5))
      == CommandResult { stdout: "{tables.bridge_header}1,Voilà,1,2,5,45\n1,Cook,2,1,5,50\n" }
  })
}

test "an invisible space hides neither a blank title nor a repeated one" with scenarios {
  with_tool(() => {
    expect run_command("", input: "Cook,Chef,4\nVet,\u{a0} \u{2009},3\n")
      == refusal(1, "line 2: a title is blank")
    for (title, fault) in [("\u{a0}", "blank"), ("Cook\u{a0}", "repeated")] {
      expect run_since("title,level_1\nCook,1\n{title},1\n", "", "")
        == refusal(1, "last.csv: line 3: a title is {fault}")
    }
  })
}

test "a space after an earlier title's apostrophe hides neither it nor a formula" with scenarios {
  table = "title,level_1\n' Cook,1\nChef,1\n' =1+1,2\n"
  with_tool(() => {
    expect run_since(table, "Cook,Chef,20\n", "--csv changes")
      == CommandResult { stdout: "{tables.change_header}1,'=1+1,,1,2,gone\n" }
  })
}

test "white space around either file's cells never changes the output" (seed: u32, size: u8)
    with scenarios {
  set_time_limit(120s)
  var rng = random.new(seed)
  links = ["", "from,to,shared\n"][rng.below(2)] + made_up_export(seed, Int(size) / 4 + 1)
  padded_links = padded(links, edit rng)
  table = model_family_table(made_up_export(seed, 30))
  padded_table = padded(table, edit rng)
  with_tool(() => {
    for option in ["", "--csv families", "--csv changes"] {
      outcome = run_since(padded_table, padded_links, option)
      expect outcome.exit_code == 0 and outcome.stdout == run_since(table, links, option).stdout
    }
  })
}
