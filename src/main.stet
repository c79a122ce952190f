// The command. Only this module reads or writes anything.
import cli
import io
import system
import ./catalog { Catalog, Coupling }
import ./choice { Verdict }
import ./description
import ./input { Mistake }
import ./report
import ./survey

// Finds a driveline's twisting resonances in every gear, and picks a coupling that avoids them.
data Options {
  driveline: cli.File,  // the engine, masses, shafts and gears
  catalog: cli.File,    // the couplings to choose from, as CSV
  show: Text?,          // list the resonances with this coupling, in place of the best one
}

Options is cli.Cli {
  driveline as "DRIVELINE", catalog as "CATALOG", show as "--show NAME"
}

type BadInput { message: Text }

fn main() -> u8 {
  options = cli.read<Options>("driveline") catch e { return cli.report(e) }
  (verdict, text) = analyze(options) catch e {
    return io.report(2, "driveline: {system.unquoted_line(e.message)}")
  }

  io.with_stdout(add => add(text)) catch e {
    return io.report(3, "driveline: the report is incomplete: {e}")
  }

  if verdict is :recommended(_) { 0 } else { 1 }
}

fn analyze(options: Options) -> (Verdict, Text) {
  driveline = load(options.driveline, text => description.parse(text))
  couplings = load(options.catalog, text => catalog.parse(text))
  requested = options.show.map(name => named(couplings, name))

  outcomes = survey.outcomes(driveline, couplings)
  verdict = choice.decide(outcomes, driveline.engine.torque)
  summary = report.summary(driveline, outcomes, verdict)
  details = report.resonance_table(driveline, requested else shown_by_default(couplings, verdict))
  (verdict, "{summary}\n{details}")
}

fn load<T: Owned>(file: cli.File, parse: fn(Str) -> T fails Mistake) -> T {
  text = io.read_text(file.path()) catch e { fail BadInput { message: "{e.unquoted()}" } }
  parse(text) catch mistake {
    place = if mistake.line is some(line) { "{file.text()}:{line}" } else { "{file.text()}" }
    fail BadInput { message: "{place}: {mistake.message}" }
  }
}

fn named(couplings: Catalog, name: Str) -> Coupling {
  couplings.first_where(coupling => coupling.name == name)
    else fail BadInput { message: "the catalog has no coupling named {name}" }
}

fn shown_by_default(couplings: Catalog, verdict: Verdict) -> Coupling {
  match verdict {
    :recommended(best) | :least_bad(best) => best.coupling
    :all_too_weak => couplings.max_by(each => each.rated_torque) else panic("a catalog isn't empty")
  }
}
