// The comparison model: two periods, compared by counting. It shares no code with the real one.
import unicode

// Each level has every title's family number.
pub type Period = List<Map<Text, Int>>

pub data Row { title: Text, family: Int?, earlier_family: Int?, change: Text }

// It has a row for every title of either period, in order.
pub data Compared { earlier_level: Int, rows: List<Row> }

fn change_of(
  title: Str,
  today: Map<Text, Int>,
  earlier: Map<Text, Int>,
  both: [(Int, Int)],
) -> Text {
  earlier_family = earlier.get(title) else return "new"
  family = today.get(title) else return "gone"
  shared = both.count(pair => pair == (family, earlier_family))
  is_most_of_today = shared > both.count(pair => pair.0 == family) / 2
  is_most_of_earlier = shared > both.count(pair => pair.1 == earlier_family) / 2
  if is_most_of_today and is_most_of_earlier { return "stayed" }
  if is_most_of_today { "split" } else if is_most_of_earlier { "merged" } else { "moved" }
}

fn rows_of(today: Map<Text, Int>, earlier: Map<Text, Int>) -> List<Row> {
  both = today.filter_map((title, family) => some((family, try earlier.get(title))))
  Set.of(today.keys() + earlier.keys()).keys().sorted().map(title => Row {
    title,
    family: today.get(title),
    earlier_family: earlier.get(title),
    change: change_of(title, today, earlier, both),
  })
}

pub fn compare(today: Period, earlier: Period) -> List<Compared> {
  List.filled_by(today.size, depth => {
    var choices = List.filled_by(earlier.size, i => Compared {
      earlier_level: i + 1,
      rows: rows_of(today[depth], earlier[i]),
    })

    most = choices.map(choice => choice.count("stayed")).max()
    choices.retain(choice => choice.count("stayed") == most)
    choices.sort_by(choice => (choice.earlier_level - (depth + 1)).abs())
    choices.remove(0)
  })
}

fn Compared.count(self, change: Str) -> Int { @rows.count(row => row.change == change) }

pub fn summary(levels: [Compared]) -> Text {
  changes: List<Text> = ["Stayed", "Split", "Merged", "Moved", "New", "Gone"]
  var table: List<List<Text>> = [["Level", "Earlier"] + changes]
  for depth, level in levels {
    counts = changes.map(change => level.count(change.lower_ascii()).with_commas())
    table.push(["{depth + 1}", "{level.earlier_level}"] + counts)
  }

  unicode.format_table(table, [:right; 8])
}

pub fn Compared.origin(self, family: Int) -> Text {
  rows = @rows.filter(row => row.family == family)
  if rows.first_where(row => row.change == "stayed") is some(stayed) {
    return "was L{@earlier_level}-{cell(stayed.earlier_family)}"
  }

  split = rows.first_where(row => row.change == "split") else return "newly formed"
  "split from L{@earlier_level}-{cell(split.earlier_family)}"
}

fn cell(family: Int?) -> Text {
  if family is some(number) { "{number}" } else { "" }
}

fn Compared.cells(self, row: Row) -> List<Text> {
  [cell(row.family), "{@earlier_level}", cell(row.earlier_family), row.change]
}

pub fn flow_table(levels: [Compared]) -> Text {
  var out = "level,family,earlier_level,earlier_family,change,titles\n"
  for depth, level in levels {
    flows = level.rows.group_by(
      row => (row.family else Int.max_value(), row.earlier_family else Int.max_value())
    )

    for pair in flows.keys().sorted() {
      out.add("{depth + 1},{level.cells(flows[pair][0]).join(",")},{flows[pair].size}\n")
    }
  }

  out
}

// The cells of the table of changes, before its titles get their apostrophes.
pub fn change_cells(levels: [Compared]) -> List<List<Text>> {
  var table: List<List<Text>> = [
    ["level", "title", "family", "earlier_level", "earlier_family", "change"],
  ]
  for depth, level in levels {
    for row in level.rows {
      if row.change != "stayed" { table.push(["{depth + 1}", row.title] + level.cells(row)) }
    }
  }

  table
}
