// Prints the report, or one of the tables.
import cores
import io
import ./bridges { Bridges }
import ./comparison { Comparison }
import ./earlier { Earlier }
import ./families { Level }
import ./loading { Market }
import ./report { Limits }
import ./tables

pub type Table = families | bridges | flows | changes

// What to print. Only an output that compares two periods holds the earlier one.
pub type Output = report(Limits) | families | bridges | comparison(ComparisonView, Earlier)
pub type ComparisonView = report(Limits) | flows | changes

// Without a table, it's the report. Returns none if the table needs `since`, and that's missing.
pub fn Output.of(table: Table?, limits: Limits, take since: Earlier?) -> Output? {
  match (table, take since) {
    (none, none) => :report(limits)
    (none, some(earlier)) => :comparison(:report(limits), earlier)
    (some(:families), _) => :families
    (some(:bridges), _) => :bridges
    (some(:flows), some(earlier)) => :comparison(:flows, earlier)
    (some(:changes), some(earlier)) => :comparison(:changes, earlier)
    (some(:flows | :changes), none) => none
  }
}

pub fn Output.print(self, market: Market, levels: [Level]) {
  match self {
    :report(limits) => print(report.render(market, levels, none, limits))
    :families => print_families(market, levels)
    :bridges => print_bridges(market, levels)
    :comparison(view, earlier) => {
      compared = Comparison.of(market.titles, levels, earlier)
      match view {
        :report(limits) => print(report.render(market, levels, compared, limits))
        :flows => print_flows(market, compared)
        :changes => print_changes(market, earlier, compared)
      }
    }
  }
}

fn print_families(market: Market, levels: [Level]) {
  print(tables.family_header(levels))
  parts = tables.family_parts(market)
  print_parts(market, parts, titles => tables.family_rows(market, levels, titles))
}

fn print_bridges(market: Market, levels: [Level]) {
  found = Bridges.find(market.network, levels)
  print(tables.bridge_header)
  parts = tables.bridge_parts(levels)
  print_parts(market, parts, part => tables.bridge_rows(market, levels, found, part))
}

fn print_flows(market: Market, compared: Comparison) {
  print(tables.flow_header)
  depths = List.filled_by(compared.levels.size, depth => depth)
  print_parts(market, depths, depth => tables.flow_rows(depth, compared.levels[depth]))
}

fn print_changes(market: Market, earlier: Earlier, compared: Comparison) {
  titles = compared.roster.names(market.titles, earlier.titles)
  alphabetical = titles.alphabetical()
  print(tables.change_header)
  parts = tables.change_parts(compared.levels.size, alphabetical)
  print_parts(market, parts, part => tables.change_rows(compared, titles, part))
}

// A small table is done sooner than threads would start.
inline fn print_parts<T: Any>(market: Market, parts: [T], rows_of: concurrent fn(T) -> List<u8>) {
  if market.titles.count <= tables.titles_per_part {
    for part in parts { print(rows_of(part)) }
  } else {
    _ = cores.fold(parts, :in_order, 0, rows_of, (edit _, take rows) => print(rows))
  }
}

fn print(bytes: [u8]) { io.with_stdout(add => add(bytes)) }
