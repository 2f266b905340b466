// wedgecheck FRACTURES WALLS
import cli
import io
import ./advice
import ./alone
import ./input/inputs { Inputs }
import ./listing { Listing }
import ./options { Options }
import ./output { Stream }
import ./plot
import ./results { Results }
import ./rock_mass { RockMass }

// These rules hold for the whole program, whichever function makes the call.

// What's examined is all that was read, with the options that were given.
claim before advice.examine(mass, walls, threshold, _) {
  last cli.read<Options> returned options
    and last Inputs.read(options) returned inputs
    and last RockMass.new(measured, angle, given_sets) returned made
    and identical(mass, made)
    and identical(measured, inputs.fractures[..])
    and identical(given_sets, inputs.given_sets)
    and identical(walls, inputs.walls[..])
    and identical(angle, options.parallel)
    and threshold?.limit == options.threshold
    and (threshold is none or threshold?.ignores_parallel == options.ignore_parallel)
}

// The warnings, the plot and the list go by the rock mass that was examined, and what was found.
claim before alone.warnings(mass, findings) {
  last advice.examine(mass, _, _, _) returned found and identical(findings, found[..])
}

claim before plot.write_sheet(mass, findings, warnings, _) {
  last alone.warnings(mass, warned_of) returned found
    and identical(findings, warned_of)
    and identical(warnings, found[..])
}

claim before Listing.new(mass, _, _) { last alone.warnings(mass, _) returned _ }
claim never uses RockMass.without_sets except [advice.examine]

// Nothing is reported unless the files were read whole, and the counts passed their checks.
claim before Stream.print(_, _) { advice.examine returned _ and alone.warnings returned _ }

// The report is only begun by the function that goes on to try each output that was asked for.
claim never uses Stream.print except [Results.write]

claim before Results.write(_, _, options) {
  last cli.read<Options> returned parsed and identical(options, parsed)
}

// It fails if it stops before the report. After that, a loss only shows in the exit code.
fn run(options: Options) -> u8 {
  // If all was written, it's 1 just when a wall was told to flatten, or that no slope will do.
  claim if succeeds {
    Results.write returned some(_) or any advice.examine(_, _, _, _) returned findings {
      result == u8(
        findings.any(
          finding => finding.advice is some((:flatten(_) | :out_of_reach(_) | :unjudged(_), _))
        )
      )
    }
  }

  // It's 0 only if every wall meets the threshold by the plain count.
  claim if succeeds and result == 0 {
    any advice.examine(mass, walls, threshold, _) returned _ {
      if threshold is some(wanted) { advice.all_meet(walls, mass, wanted) }
    }
  }

  // It's 0 or 1 only if all was written.
  claim if succeeds and result < 2 {
    Results.write returned none and every Results.write(_, _, _) returned lost { lost is none }
  }

  // Any other way to print ends the program if the reader has gone.
  claim never uses Stdout except [io.write_stdout, io.save_or_print]

  inputs = Inputs.read(options)
  output.refuse_overwrites(options)
  stream = output.report_stream(options)

  mass = RockMass(inputs.fractures, options.parallel, inputs.given_sets)
  findings = advice.examine(mass, inputs.walls, options.wanted_threshold(), options.interval())
  warnings = alone.warnings(mass, findings)

  results = Results { mass, walls: inputs.walls, findings, warnings }
  if results.write(stream, options) is some(error_code) { return error_code }
  if findings.any(finding => finding.is_over_threshold()) { 1 } else { 0 }
}

fn main() -> u8 {
  claim every run(_) returned code { result == code }
  claim if run failed _ { result >= 2 }

  // The walls are examined, with the options that were read, unless the command line is refused or
  // asks for help.
  claim run called or cli.read failed _
  claim before run(given) {
    last cli.read<Options> returned parsed and identical(given, parsed)
  }

  options = cli.read<Options>("wedgecheck", reject_repeats: true) catch e { return cli.report(e) }
  run(options) catch failure { failure.report() }
}
