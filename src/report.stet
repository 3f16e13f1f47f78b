// The report for people: a summary of the levels, and then an outline of the families.
import printf
import unicode
import ./bridges { Bridges }
import ./counting { counting_sort }
import ./families { Level }
import ./grouping { Grouping }
import ./loading { Market }

// The most that the outline shows: of levels, of families in each parent, and of titles and of
// bridges in each family.
pub data Limits { levels: Int, families: Int, titles: Int }

pub fn render(market: Market, levels: [Level], limits: Limits) -> Text {
  var out = summary(market, levels)
  var busiest_first = copy market.alphabetical
  busiest_first.sort_by_int(title => -market.network.strengths[title])

  tiers = levels.first_items(limits.levels).map(level => Tier.new(level.families, busiest_first))
  Outline {
    market,
    levels,
    bridges: Bridges.find(market.network, levels),
    tiers,
    limits,
  }.add_families(edit out, 0, 0, levels[0].families.count)

  out
}

fn summary(market: Market, levels: [Level]) -> Text {
  var rows: List<List<Text>> = [["Level", "Families", "Modularity"]]
  for depth, level in levels {
    modularity = modularity_text(level.score, market.network.total_strength)
    rows.push(["{depth + 1}", level.families.count.with_commas(), modularity])
  }

  titles = market.titles.count.with_noun("title")
  links = (market.network.edge_count() / 2).with_noun("link")
  "{titles}, {links}\n\n" + unicode.format_table(rows, [:right, :right, :right])
}

// Without links, modularity isn't defined.
fn modularity_text(score: i128, total_strength: Int) -> Text {
  if total_strength == 0 { return "-" }
  (F64(score) / F64(total_strength) / F64(total_strength)).to_fixed(4)
}

// What the outline needs to know of one level.
type Tier {
  family_of: List<u32>,
  titles: List<u32>,  // In order of family, and then with the most shared applicants first.
  starts: List<Int>,
}

fn Tier.new(families: Grouping, take titles: List<u32>) -> Tier {
  starts = counting_sort(edit titles, families.count, title => families.group_of[title])
  Tier { family_of: families.group_of, titles, starts }
}

fn Tier.titles_of(self, family: Int) -> [u32] { @titles[@starts[family]..@starts[family + 1]] }

type Outline {
  market: read Market,
  levels: [Level],
  bridges: Bridges,
  tiers: List<Tier>,
  limits: Limits,
}

// Adds the families first..end of one level, and those inside them.
fn Outline.add_families(self, edit out: Text, depth: Int, first: Int, end: Int) {
  margin: Text = if depth == 0 { "\n" } else { "    ".repeat(depth) }
  shown_end = first + min(end - first, @limits.families)
  for family in first..shown_end {
    size = @tiers[depth].titles_of(family).size
    out.add("{margin}{@heading(depth, family)} ({size.with_noun("title")})\n")
    for line in @details(depth, family) { out.add("{"    ".repeat(depth + 1)}{line}\n") }
    if depth + 1 < @tiers.size {
      @add_families(
        edit out,
        depth + 1,
        @first_child(depth, family),
        @first_child(depth, family + 1),
      )
    }
  }

  if shown_end < end {
    out.add("{margin}and {(end - shown_end).with_noun("more family", "more families")}\n")
  }
}

// Families are numbered in order of their parents, so each one's children follow the last one's.
fn Outline.first_child(self, depth: Int, family: Int) -> Int {
  below = @tiers[depth + 1]
  child_count = below.starts.size - 1
  child_count.partition_point(child => @tiers[depth].family_of[below.titles_of(child)[0]] < family)
}

// A line with a family's main titles, and a line for each of its main bridges.
fn Outline.details(self, depth: Int, family: Int) -> List<Text> {
  titles = @tiers[depth].titles_of(family)
  var names = titles.first_items(@limits.titles).map(title => @name(title))
  if names.size < titles.size {
    names.push("and {(titles.size - names.size).with_commas()} more")
  }

  var lines: List<Text> = ["titles: {names.join("; ")}"]
  found = @bridges.of_titles(depth, @levels[depth].families.members(family))
  for bridge in found.first_items(@limits.titles) {
    share =
      "{bridge.weight.with_commas()} of its {@market.network.strengths[bridge.title].with_commas()}"
    lines.push("bridge: {@name(bridge.title)} -> {@heading(depth, bridge.other_family)} ({share})")
  }

  if found.size > @limits.titles {
    lines.push("and {(found.size - @limits.titles).with_noun("more bridge")}")
  }

  lines
}

// A family is named after its title with the most shared applicants.
fn Outline.heading(self, depth: Int, family: Int) -> Text {
  "L{depth + 1}-{family + 1} {@name(@tiers[depth].titles_of(family)[0])} family"
}

fn Outline.name(self, title: u32) -> Text {
  printf.replace_control_chars(@market.titles.text(title))
}
