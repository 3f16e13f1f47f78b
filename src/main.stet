// The command line, its messages and its exit codes. Only this module, input.stet and output.stet
// read or write anything.
import cli
import cores
import io
import ./families
import ./input
import ./loading { HasHeader, Market }
import ./output { Output, Table }
import ./report { Limits }

type Positive = Int where it >= 1, "must be at least 1"

// Finds families of related job titles. Each row of the CSV file, or of standard input, has two
// titles and the number of applicants that they share.
data Options {
  file: cli.FileOrDash?,
  header: HasHeader?,        // whether to skip the first row, which is otherwise guessed
  min_shared: Positive = 1,  // ignore links of fewer than N shared applicants
  since: cli.File?,          // compare with this table, which --csv families wrote earlier
  csv: Table?,               // print this whole table in place of the report
  levels: Positive = 3,      // outline the N broadest levels
  families: Positive = 10,   // show the N largest families in each list
  titles: Positive = 3,      // show N titles and N bridges for each family
  threads: Positive?,        // use at most N threads, which never changes the result
}

Options is cli.Cli {
  file as "FILE",
  header as "--header ANSWER",
  min_shared as "--min-shared N",
  since as "--since FILE",
  csv as "--csv",
  levels as "--levels N",
  families as "--families N",
  titles as "--titles N",
  threads as "-j --threads N"
}

fn main() -> u8 {
  options = cli.read<Options>("job-families") catch e { return cli.report(e) }
  if options.threads is some(count) { cores.at_most(count) }

  (output, market) = (choose_output(options), load_links(options)) catch e {
    return match e {
      cli.Error(reason) => cli.report(reason)
      input.InvalidEarlier { file, reason } => io.report(1, "job-families: {file}: {reason}")
      loading.Invalid(reason) => io.report(1, "job-families: {reason}")
      io.Error(reason) => io.report(2, "job-families: {reason}")
    }
  }

  levels = families.discover(market.network, market.alphabetical, cores.count())
  output.print(market, levels) catch e {
    return io.report(3, "job-families: the output is incomplete: {e}")
  }

  0
}

// Any earlier table is read here, so that a bad one is refused before the links are read.
fn choose_output(options: Options) -> Output {
  earlier = if options.since is some(file) { some(input.load_earlier(file)) } else { none }
  limits = Limits { levels: options.levels, families: options.families, titles: options.titles }
  Output.of(options.csv, limits, earlier)
    else fail cli.invalid("job-families", "--csv flows and --csv changes need --since")
}

fn load_links(options: Options) -> Market {
  (market, notices) = input.load(options.file?.path(), options.header, options.min_shared)
  for message in notices.messages() { Log.line("job-families: {message}") }
  market
}
