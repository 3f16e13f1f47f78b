// The complete results as CSV, for other programs to read.
import csv
import ./bridges
import ./families { Level }
import ./loading { Market }

// One row for each title, with its family at each level.
pub fn family_table(market: Market, levels: [Level]) -> Text {
  var out = csv.Writer.for_programs(',', line_ending: :lf)
  out.write_cell("title")
  for depth in 0..levels.size { out.write_cell("level_{depth + 1}") }
  out.end_row()

  for title in market.alphabetical {
    out.write_cell(market.titles.text(title))
    for level in levels { out.write_cell("{level.families.group_of[title] + 1}") }
    out.end_row()
  }

  out.take_text()
}

// One row for each level's bridges.
pub fn bridge_table(market: Market, levels: [Level]) -> Text {
  var out = csv.Writer.for_programs(',', line_ending: :lf)
  out.write_row(["level", "title", "family", "other_family", "shared_with_other", "shared_in_all"])
  for depth, level in levels {
    for bridge in bridges.find(market.network, level.families, market.alphabetical) {
      out.write_row([
        "{depth + 1}",
        market.titles.text(bridge.title),
        "{bridge.family + 1}",
        "{bridge.other_family + 1}",
        "{bridge.weight}",
        "{market.network.strengths[bridge.title]}",
      ])
    }
  }

  out.take_text()
}
