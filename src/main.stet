// wedgecheck FRACTURES WALLS
import cli
import io
import ./advice { Finding, Threshold }
import ./alone { Warning }
import ./failure { ErrorCode, Failure }
import ./listing { Listing }
import ./options { Options }
import ./output { Stream }
import ./plot
import ./report
import ./rock_mass { RockMass }
import ./survey
import ./sweep
import ./wedge { Rock }

// The run went on after one or more failures, which have been reported.
data Reported { exit_code: ErrorCode }

fn load<T: Owned, E: Shown>(file: cli.File, parse: fn(Str) -> T fails E) -> T {
  text = io.read_text(file.path()) catch e { fail Failure.bad_input("{e.unquoted()}") }
  parse(text) catch e { fail Failure.bad_input("{file.text()}: {e}") }
}

fn save_plot(path: Path, mass: RockMass, findings: [Finding], warnings: [Warning?]) {
  output.save(path, add => plot.write_sheet(mass, findings, warnings, add))
}

fn run(options: Options) -> u8 {
  // It exits with 1 just when a wall was told to flatten, or that no slope will do.
  claim if succeeds {
    any advice.examine(_, _, _, _) returned findings {
      result == u8(
        findings.any(
          finding => finding.advice is some((:flatten(_) | :out_of_reach(_) | :unjudged(_), _))
        )
      )
    }
  }

  // It exits with 0 only if every wall meets the threshold by the plain count.
  claim if succeeds and result == 0 {
    any advice.examine(mass, walls, threshold, _) returned _ {
      if threshold is some(wanted) { advice.all_meet(walls, mass, wanted) }
    }
  }

  // Nothing is reported unless both files were read whole, and the counts passed their checks.
  claim before Stream.print(_, _) { advice.examine returned _ and alone.warnings returned _ }

  // What's examined is all that was read, with the options that were given and any sets' frictions.
  claim before advice.examine(mass, _, _, _) {
    last RockMass.new(measured, angle, given_sets) returned made
      and identical(mass, made)
      and last survey.read_fractures(_) returned all
      and identical(measured, all[..])
      and identical(angle, options.parallel)
      and if options.sets is none {
        given_sets is none
      } else {
        last survey.read_sets(_) returned named and identical(given_sets, some(named))
      }
  }

  claim before advice.examine(_, walls, threshold, _) {
    last survey.read_walls(_) returned all
      and identical(walls, all[..])
      and threshold?.limit == options.threshold
      and (threshold is none or threshold?.ignores_parallel == options.ignore_parallel)
  }

  // The counts, the warnings, the plot and the list all go by the same friction angles.
  claim before alone.warnings(mass, findings) {
    last advice.examine(mass, _, _, _) returned found and identical(findings, found[..])
  }

  claim before plot.write_sheet(mass, findings, drawn, _) {
    last alone.warnings(mass, findings) returned warnings and identical(drawn, warnings[..])
  }

  claim before Listing.new(mass, _, _) { last alone.warnings(mass, _) returned _ }

  // Once the report has been begun, every output is tried, whatever else fails.
  claim not Stream.print called or options.plot is none or save_plot called
  claim not Stream.print called
    or options.wedges is none
    or output.save_listing called
    or output.refuse_overwrites failed _

  // It exits with 0 or 1 only if all was written.
  claim if Stream.print failed _ or save_plot failed _ or output.save_listing failed _ { fails }

  // Any other way to print ends the program if the reader has gone.
  claim never uses Stdout except [io.write_stdout, io.save_or_print]

  measured = load(options.fractures, survey.read_fractures)
  walls = load(options.walls, survey.read_walls)
  given_sets = options.sets.map(file => load(file, survey.read_sets))
  output.refuse_overwrites(options)
  stream = output.report_stream(options)

  mass = RockMass(measured, options.parallel, given_sets)
  (fractures, sets) = (mass.fractures(), mass.sets)
  threshold =
    options.threshold.map(limit => Threshold { limit, ignores_parallel: options.ignore_parallel })
  interval = if options.plot is none { options.step } else { 1 }  // A chart shows every degree.
  findings = advice.examine(mass, walls, threshold, interval)
  warnings = alone.warnings(mass, findings)

  // No failure stops what comes after it, or an old output could pass for this run's. The last
  // one gives the exit code.
  var failed: ErrorCode? = none
  {
    stream.print(report.heading(fractures.size, options.parallel, sets))
    for w, finding in findings {
      stream.print(report.wall_section(finding, options.step, sets))
      if warnings[w] is some(warning) {
        stream.print(report.warning_section(warning, fractures.size, sets))
      }
    }
  } catch failure {
    failed = failure.report()
  }

  if options.plot is some(file) {
    save_plot(file.path(), mass, findings, warnings) catch failure {
      failed = failure.report(", so the plot wasn't saved")
    }
  }

  if options.wedges is some(file) {
    {
      // A plot that's new can only be recognized now that it exists.
      output.refuse_overwrites(options)
      counted = findings.map(finding => sweep.as_it_stands(finding.curve).tally.able)
      output.save_listing(file.path(), Listing(mass, walls, counted))
    } catch failure {
      failed = failure.report(", so the list wasn't saved")
    }
  }

  if failed is some(exit_code) { fail Reported { exit_code } }
  if findings.any(finding => finding.is_over_threshold()) { 1 } else { 0 }
}

fn main() -> u8 {
  claim every run(_) returned code { result == code }
  claim if run failed _ { result >= 2 }

  // The walls are examined, with the options that were read, unless the command line is refused or
  // asks for help.
  claim run called or cli.read failed _
  claim before run(given) {
    last cli.read<Options> returned parsed and identical(given, parsed)
  }

  options = cli.read<Options>("wedgecheck", reject_repeats: true) catch e { return cli.report(e) }
  run(options) catch e {
    match e {
      Failure(failure) => failure.report()
      Reported(reported) => reported.exit_code
    }
  }
}
