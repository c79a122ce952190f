// The command. Only this module and intake.stet read or write anything.
import cli
import io
import parallel
import system
import ./adviser
import ./blocks { Progress }
import ./catalog { Coupling }
import ./description
import ./input { Mistake }
import ./intake { Scanned }
import ./preference { Advice }
import ./report { Summary }
import ./results { Results }
import ./survey { Survey }

// Finds a driveline's twisting resonances in every gear, and picks a coupling that avoids them.
data Options {
  driveline: cli.File,  // the engine, masses, shafts and gears
  catalog: cli.File,  // the couplings to choose from, as CSV
  show: Text?,  // list the resonances with this coupling, in place of the best one
  prefer: Text?,  // recommend this coupling if it's fit for the job, and close to the best one
}

Options is cli.Cli {
  driveline as "DRIVELINE", catalog as "CATALOG", show as "--show NAME", prefer as "--prefer NAME"
}

type BadInput { message: Text }

fn main() -> u8 {
  // Without a recommendation that was written out, only --help exits with 0. That's the one case in
  // which `cli.report` returns 0.
  claim if result == 0 {
    (survey_files never called and cli.report returned 0)
      or (print_report returned _
        and any adviser.advise returned advice { advice.verdict is :recommended(_) })
  }

  options = cli.read<Options>("driveline", reject_repeats: true) catch e { return cli.report(e) }
  (survey, results) = survey_files(options) catch e {
    return io.report(2, "driveline: {system.unquoted_line(e.message)}")
  }

  advice = adviser.advise(results.contest, survey, coupling_for(options.prefer, results))
  shown = coupling_for(options.show, results) else adviser.subject_of(results.contest, advice)
  print_report(survey, results, advice, shown) catch e {
    return io.report(3, "driveline: the report is incomplete: {e}")
  }

  if advice.verdict is :recommended(_) { 0 } else { 1 }
}

fn survey_files(options: Options) -> (Survey, Results) {
  claim if succeeds { result.1.are_from(result.0) }

  driveline = parse_file(options.driveline, path => description.parse(io.read_text(path)))
  requested = Set.of([options.show, options.prefer].filter_map(name => name)).keys()
  Scanned { survey, results } =
    parse_file(options.catalog, path => intake.scan_file(driveline, path, requested))
  missing = requested.filter(name => results.named(name) is none)
  if not missing.is_empty() {
    fail BadInput { message: "the catalog has no coupling named {missing.join(" or ")}" }
  }

  (survey, results)
}

fn coupling_for(option: Text?, results: Results) -> Coupling? { results.named(try option) }

// A file is written fastest in large blocks of a power of two.
const block_size = 256 * 1024

// One core writes each block while another makes the next, and the rest make the last tables.
fn print_report(survey: Survey, take results: Results, advice: Advice, shown: Coupling) {
  proved require results.are_from(survey) and adviser.supports(results.contest, advice)

  summary = Summary.new(survey, results, advice)
  var buffers = List.filled(2, List<u8>()), progress = Progress.new(summary)
  io.with_stdout(_ => {
    (_, tables) = parallel.both_complete(
      () => buffers.pipeline(
        Int.max_value(),
        (_, edit block) => progress.next_block(block_size, edit block),
        (_, edit block) => write_block(block),
      ),
      () => report.last_tables(survey.driveline, shown),
    )

    for block in tables.chunks(block_size) { write_block(block) }
  })
}

// Stops at the first block that's lost. The runtime would otherwise end the program itself, with
// another exit code, once it had lost 64 MB. `busy` only means that the reader is slow.
fn write_block(block: [u8]) {
  Stdout.write(block)
  if Stdout.flush() is :failed(reason) and reason is not :busy {
    fail io.Error { path: "standard output", reason }
  }
}

fn parse_file<T: Owned>(file: cli.File, parse: fn(Path) -> T fails Mistake | io.Error) -> T {
  parse(file.path()) catch e {
    message = match e {
      io.Error(reason) => "{reason.unquoted()}"
      Mistake { line: some(line), message } => "{file.text()}:{line}: {message}"
      Mistake { line: none, message } => "{file.text()}: {message}"
    }

    fail BadInput { message }
  }
}
