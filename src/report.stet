// The report for people: a summary of the levels, and then an outline of the families.
import parallel
import printf
import unicode
import ./changes { Change }
import ./comparison { ComparedLevel, Comparison, Origin }
import ./families { Level }
import ./grouping { Grouping }
import ./highlights { Highlights }
import ./loading { Market }

// The most that the outline shows: of levels, of families in each parent, and of titles and of
// bridges in each family.
pub data Limits { levels: Int, families: Int, titles: Int }

pub fn render(market: Market, levels: [Level], compared: Comparison?, limits: Limits) -> Text {
  shown = levels.first_items(limits.levels)
  var entries = List<Entry>()
  add_entries(edit entries, shown, limits.families, 0, 0, levels[0].families.count)

  namesakes = parallel.map(shown, level => busiest_titles(market, level.families))
  var summaries = summary(market, levels), histories = List<History>()
  if compared is some(found) {
    summaries.add("\n{change_summary(found.levels)}")
    histories = parallel.filled_by(shown.size, depth => History {
      earlier_depth: found.levels[depth].earlier_depth,
      origins: found.levels[depth].origins(shown[depth].families.count),
    })
  }

  outline = Outline { market, levels: shown, namesakes, histories, most_titles: limits.titles }
  summaries + parallel.map(entries, entry => outline.text(entry)).join("")
}

fn summary(market: Market, levels: [Level]) -> Text {
  var rows: List<List<Text>> = [["Level", "Families", "Modularity"]]
  for depth, level in levels {
    modularity = modularity_text(level.score, market.network.total_strength)
    rows.push(["{depth + 1}", level.families.count.with_commas(), modularity])
  }

  titles = market.titles.count.with_noun("title")
  var links = market.network.link_count().with_noun("link")
  if market.ignored_links > 0 {
    links.add(" ({market.ignored_links.with_noun("weaker link")} ignored)")
  }

  "{titles}, {links}\n\n" + unicode.format_table(rows, [:right, :right, :right])
}

fn change_summary(levels: [ComparedLevel]) -> Text {
  var rows: List<List<Text>> = [
    ["Level", "Earlier", "Stayed", "Split", "Merged", "Moved", "New", "Gone"],
  ]
  for depth, level in levels {
    var row: List<Text> = ["{depth + 1}", "{level.earlier_depth + 1}"]
    for change in Change.all {
      row.push(level.fates.count(fate => fate.change == change).with_commas())
    }

    rows.push(row)
  }

  unicode.format_table(rows, [:right; 8])
}

// Without links, modularity isn't defined.
fn modularity_text(score: i128, total_strength: Int) -> Text {
  if total_strength == 0 { return "-" }
  text = (F64(score) / F64(total_strength) / F64(total_strength)).to_fixed(4)
  if text == "-0.0000" { "0.0000" } else { text }
}

// The outline lists families, and says how many it leaves out of each list.
type Entry = family(depth: Int, family: u32) | more(depth: Int, count: Int)

// Adds the families first..end of one level, and those inside them.
fn add_entries(
  edit entries: List<Entry>,
  levels: [Level],
  most: Int,
  depth: Int,
  first: Int,
  end: Int,
) {
  shown_end = first + min(end - first, most)
  for family in first..shown_end {
    entries.push(:family(depth, u32(family)))
    if depth + 1 < levels.size {
      children = (first_child(levels, depth, family), first_child(levels, depth, family + 1))
      add_entries(edit entries, levels, most, depth + 1, children.0, children.1)
    }
  }

  if shown_end < end { entries.push(:more(depth, end - shown_end)) }
}

// Families are numbered in order of their parents, so each one's children follow the last one's.
fn first_child(levels: [Level], depth: Int, family: Int) -> Int {
  below = levels[depth + 1].families
  below.count.partition_point(
    child => levels[depth].families.group_of[below.members(child)[0]] < family
  )
}

// A family is named after its title with the most shared applicants.
fn busiest_titles(market: Market, families: Grouping) -> List<u32> {
  List.filled_by(families.count, family => {
    families.members(family).min_by(title => -market.network.strengths[title])
      else panic("no family is empty")
  })
}

// Where one level's families came from.
type History { earlier_depth: Int, origins: List<Origin> }

fn History.text(self, family: u32) -> Text {
  match @origins[family] {
    :was(source) => "was L{@earlier_depth + 1}-{source}"
    :split_from(source) => "split from L{@earlier_depth + 1}-{source}"
    :newly_formed => "newly formed"
  }
}

type Outline {
  market: read Market,
  levels: [Level],
  namesakes: List<List<u32>>,
  histories: List<History>,  // There are none without an earlier table.
  most_titles: Int,
}

fn Outline.text(self, entry: Entry) -> Text {
  match entry {
    :more(depth, count) => "{margin(depth)}and {count.with_noun("more family", "more families")}\n"
    :family(depth, family) => {
      size = @levels[depth].families.members(family).size
      var note = size.with_noun("title")
      if @histories.get(depth) is some(history) { note.add(", {history.text(family)}") }
      var out = "{margin(depth)}{@heading(depth, family)} ({note})\n"
      for line in @details(depth, family, size) { out.add("{"    ".repeat(depth + 1)}{line}\n") }
      out
    }
  }
}

fn margin(depth: Int) -> Text {
  if depth == 0 { "\n" } else { "    ".repeat(depth) }
}

// A line with a family's main titles, and a line for each of its main bridges.
fn Outline.details(self, depth: Int, family: u32, size: Size) -> List<Text> {
  main = Highlights.of(@market.network, @levels[depth].families, family, @most_titles)
  var names = main.titles.map(title => @name(title))
  if names.size < size { names.push("and {(size - names.size).with_commas()} more") }

  var lines: List<Text> = ["titles: {names.join("; ")}"]
  for bridge in main.bridges {
    share =
      "{bridge.weight.with_commas()} of its {@market.network.strengths[bridge.title].with_commas()}"
    lines.push("bridge: {@name(bridge.title)} -> {@heading(depth, bridge.other_family)} ({share})")
  }

  if main.bridges.size < main.bridge_count {
    lines.push("and {(main.bridge_count - main.bridges.size).with_noun("more bridge")}")
  }

  lines
}

fn Outline.heading(self, depth: Int, family: u32) -> Text {
  "L{depth + 1}-{Int(family) + 1} {@name(@namesakes[depth][family])} family"
}

fn Outline.name(self, title: u32) -> Text {
  printf.replace_control_chars(@market.titles.text(title))
}
