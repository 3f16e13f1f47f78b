// The command line. Only this module and input.stet read or write anything.
import cli
import cores
import io
import ./bridges { Bridges }
import ./comparison { Comparison }
import ./earlier { Earlier }
import ./families { Level }
import ./input
import ./loading { HasHeader, Market }
import ./report
import ./tables

type Positive = Int where it >= 1, "must be at least 1"
type Table = families | bridges | flows | changes

// Finds families of related job titles. Each row of the CSV file, or of standard input, has two
// titles and the number of applicants that they share.
data Options {
  file: cli.FileOrDash?,
  header: HasHeader?,        // whether to skip the first row, which is otherwise guessed
  min_shared: Positive = 1,  // ignore links of fewer than N shared applicants
  since: cli.File?,          // compare with this table, which --csv families wrote earlier
  csv: Table?,               // print this whole table in place of the report
  levels: Positive = 3,      // outline the N broadest levels
  families: Positive = 10,   // show the N largest families in each list
  titles: Positive = 3,      // show N titles and N bridges for each family
  threads: Positive?,        // use at most N threads, which never changes the result
}
  where since is not none or csv is not some(:flows | :changes),
    "--csv flows and --csv changes need --since"

Options is cli.Cli {
  file as "FILE",
  header as "--header ANSWER",
  min_shared as "--min-shared N",
  since as "--since FILE",
  csv as "--csv",
  levels as "--levels N",
  families as "--families N",
  titles as "--titles N",
  threads as "-j --threads N"
}

fn print_results(market: Market, levels: [Level], before: Earlier?, options: Options) {
  match options.csv {
    none => {
      limits = report.Limits {
        levels: options.levels,
        families: options.families,
        titles: options.titles,
      }

      compared = before.map(table => Comparison.of(market.titles, levels, table))
      print(report.render(market, levels, compared, limits))
    }

    some(:families) => {
      print(tables.family_header(levels))
      parts = tables.family_parts(market)
      print_parts(market, parts, titles => tables.family_rows(market, levels, titles))
    }

    some(:bridges) => {
      found = Bridges.find(market.network, levels)
      print(tables.bridge_header)
      parts = tables.bridge_parts(levels)
      print_parts(market, parts, part => tables.bridge_rows(market, levels, found, part))
    }

    some(:flows) => print_flows(market, levels, before else panic("it needs --since"))
    some(:changes) => print_changes(market, levels, before else panic("it needs --since"))
  }
}

fn print_flows(market: Market, levels: [Level], before: Earlier) {
  compared = Comparison.of(market.titles, levels, before)
  print(tables.flow_header)
  depths = List.filled_by(levels.size, depth => depth)
  print_parts(market, depths, depth => tables.flow_rows(depth, compared.levels[depth]))
}

fn print_changes(market: Market, levels: [Level], before: Earlier) {
  compared = Comparison.of(market.titles, levels, before)
  titles = compared.roster.names(market.titles, before.titles)
  alphabetical = titles.alphabetical()
  print(tables.change_header)
  parts = tables.change_parts(levels.size, alphabetical)
  print_parts(market, parts, part => tables.change_rows(compared, titles, part))
}

// A small table is done sooner than threads would start.
inline fn print_parts<T: Any>(market: Market, parts: [T], rows_of: concurrent fn(T) -> List<u8>) {
  if market.titles.count <= tables.titles_per_part {
    for part in parts { print(rows_of(part)) }
  } else {
    _ = cores.fold(parts, :in_order, 0, rows_of, (edit _, take rows) => print(rows))
  }
}

fn print(bytes: [u8]) { io.with_stdout(add => add(bytes)) }

fn main() -> u8 {
  options = cli.read<Options>("job-families") catch e { return cli.report(e) }
  if options.threads is some(count) { cores.at_most(count) }

  var before: Earlier? = none
  if options.since is some(file) {
    before = input.load_earlier(file.path()) catch e {
      return match e {
        earlier.Invalid(reason) => io.report(1, "job-families: {file}: {reason}")
        io.Error(reason) => io.report(2, "job-families: {reason}")
      }
    }
  }

  (market, notices) = input.load(options.file?.path(), options.header, options.min_shared) catch e {
    return match e {
      loading.Invalid(reason) => io.report(1, "job-families: {reason}")
      io.Error(reason) => io.report(2, "job-families: {reason}")
    }
  }

  for message in notices.messages() { Log.line("job-families: {message}") }

  levels = families.discover(market.network, market.alphabetical, cores.count())
  print_results(market, levels, before, options) catch e {
    return io.report(3, "job-families: the output is incomplete: {e}")
  }

  0
}
