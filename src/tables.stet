// The complete results as CSV, for spreadsheets and other programs to read.
//
// A table is made in parts, so that threads can work on the next ones while one is being written.
import ./bridges { Bridges }
import ./comparison { ComparedLevel, Comparison, Fate }
import ./earlier { Number }
import ./families { Level }
import ./loading { Market }
import ./names { Names }
import ./rows { byte_order_mark }

pub const titles_per_part = 4096
const needs_quotes = ascii_set(",\"\r\n")

// What can start a formula, and the apostrophe itself, so that dropping one gives any title back.
const needs_apostrophe = ascii_set("=+-@'")

pub fn family_header(levels: [Level]) -> Text {
  "title{List.filled_by(levels.size, depth => ",level_{depth + 1}").join("")}\n"
}

pub fn family_parts(market: Market) -> List<[u32]> {
  market.alphabetical.chunks(titles_per_part).list()
}

// One row for each title, with its family at each level.
pub simd fn family_rows(market: Market, levels: [Level], titles: [u32]) -> List<u8> {
  var out = List<u8>()
  out.reserve(64 * titles.size)
  last = titles.size - 1
  for i, title in titles {
    soon = titles[min(i + 8, last)]
    market.titles.prefetch(soon, titles[min(i + 16, last)])
    for level in levels { level.families.group_of.prefetch(soon) }

    add_title(edit out, market.titles.bytes(title))
    for level in levels {
      add_number(edit out, Int(level.families.group_of[title]) + 1)
    }

    out.push('\n')
  }

  out
}

pub const bridge_header = "level,title,family,other_family,shared_with_other,shared_in_all\n"

// The families first..end of one level.
pub data BridgePart { depth: Int, first: Int, end: Int }

pub fn bridge_parts(levels: [Level]) -> List<BridgePart> {
  var parts = List<BridgePart>()
  for depth, level in levels {
    var first = 0
    for end in 1..=level.families.count {
      size = level.families.starts[end] - level.families.starts[first]
      if size < titles_per_part and end < level.families.count { continue }
      parts.push(BridgePart { depth, first, end })
      first = end
    }
  }

  parts
}

// One row for each bridge, in order of family, then heaviest first, and then by title.
pub simd fn bridge_rows(
  market: Market,
  levels: [Level],
  bridges: Bridges,
  part: BridgePart,
) -> List<u8> {
  found = bridges.of_families(part.depth, levels[part.depth].families, part.first, part.end)
  var out = List<u8>()
  out.reserve(64 * found.size)
  level = "{part.depth + 1},"
  last = found.size - 1
  for i, (family, bridge) in found {
    soon = found[min(i + 8, last)].1.title
    market.titles.prefetch(soon, found[min(i + 16, last)].1.title)
    market.network.strengths.prefetch(soon)

    out.extend(level)
    add_title(edit out, market.titles.bytes(bridge.title))
    add_number(edit out, family + 1)
    add_number(edit out, Int(bridge.other_family) + 1)
    add_number(edit out, bridge.weight)
    add_number(edit out, market.network.strengths[bridge.title])
    out.push('\n')
  }

  out
}

pub const flow_header = "level,family,earlier_level,earlier_family,change,titles\n"

pub fn flow_rows(depth: Int, level: ComparedLevel) -> List<u8> {
  var out = List<u8>()
  for flow in level.flows() {
    out.extend_number(depth + 1, 10)
    add_fate(edit out, flow.fate, level.earlier_depth)
    add_number(edit out, flow.titles)
    out.push('\n')
  }

  out
}

pub const change_header = "level,title,family,earlier_level,earlier_family,change\n"

// Some of the roster's titles, at one level.
pub data ChangePart { depth: Int, titles: [u32] }

pub fn change_parts(level_count: Size, alphabetical: [u32]) -> List<ChangePart> {
  var parts = List<ChangePart>()
  for depth in 0..level_count {
    for titles in alphabetical.chunks(titles_per_part) { parts.push(ChangePart { depth, titles }) }
  }

  parts
}

// One row for each title that didn't stay.
pub simd fn change_rows(compared: Comparison, titles: Names, part: ChangePart) -> List<u8> {
  level = compared.levels[part.depth]
  changed = part.titles.filter(title => level.fates[title].change != :stayed)
  var out = List<u8>()
  out.reserve(64 * changed.size)
  last = changed.size - 1
  for i, title in changed {
    titles.prefetch(changed[min(i + 8, last)], changed[min(i + 16, last)])

    out.extend_number(part.depth + 1, 10)
    out.push(',')
    add_title(edit out, titles.bytes(title))
    add_fate(edit out, level.fates[title], level.earlier_depth)
    out.push('\n')
  }

  out
}

fn add_fate(edit out: List<u8>, fate: Fate, earlier_depth: Int) {
  add_family(edit out, fate.family)
  add_number(edit out, earlier_depth + 1)
  add_family(edit out, fate.earlier_family)
  out.push(',')
  out.extend(fate.change.name)
}

fn add_family(edit out: List<u8>, family: Number?) {
  if family is some(number) { add_number(edit out, number) } else { out.push(',') }
}

inline fn add_number(edit out: List<u8>, number: Int) {
  out.push(',')
  out.extend_number(number, 10)
}

inline fn add_title(edit out: List<u8>, title: [u8]) {
  // Whether or not the cell is quoted, a spreadsheet doesn't take its text for a formula.
  spec start = (old out).size
  claim out.get(if out.get(start) == '"' { start + 1 } else { start })
    is not some('=' | '+' | '-' | '@')

  is_quoted = title.find_in(needs_quotes) is not none or title.starts_with(byte_order_mark)
  if is_quoted { out.push('"') }
  if title.first() is some(byte) and needs_apostrophe.has(byte) { out.push('\'') }
  if not is_quoted { return out.extend(title) }

  if title.has('"') { out.extend(title.replace("\"", "\"\"")) } else { out.extend(title) }
  out.push('"')
}
