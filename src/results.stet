// Hands the results to the user, as the report, the plot and the list of wedges.
import ./advice { Finding }
import ./alone { Warning }
import ./failure { ErrorCode }
import ./listing { Listing }
import ./options { Options }
import ./output { Stream }
import ./plot
import ./report
import ./rock_mass { RockMass }
import ./survey { Wall }
import ./sweep

// `findings` and `warnings` have an item for each wall.
pub data Results { mass: read RockMass, walls: [Wall], findings: [Finding], warnings: [Warning?] }

fn Results.print_report(self, stream: Stream, options: Options) {
  (surveyed, sets) = (@mass.fractures().size, @mass.sets)
  stream.print(report.heading(surveyed, options.parallel, sets))
  for w, finding in @findings {
    stream.print(report.wall_section(finding, options.step, sets))
    if @warnings[w] is some(warning) {
      stream.print(report.warning_section(warning, surveyed, sets))
    }
  }
}

fn Results.save_plot(self, path: Path) {
  output.save(path, add => plot.write_sheet(@mass, @findings, @warnings, add))
}

fn Results.save_list(self, path: Path) {
  counted = @findings.map(finding => sweep.as_it_stands(finding.curve).tally.able)
  output.save_listing(path, Listing(@mass, @walls, counted))
}

// No failure stops what comes after it, or an old output could pass for this run's. Each is
// reported as it happens, and the last one's exit code is returned.
pub fn Results.write(self, stream: Stream, options: Options) -> ErrorCode? {
  // Every output is tried, whatever else fails.
  claim options.plot is none or Results.save_plot called
  claim options.wedges is none or output.save_listing called or output.refuse_overwrites failed _

  // There's an exit code just when something was lost.
  claim (result is not none)
    == (Stream.print failed _
      or Results.save_plot failed _
      or output.refuse_overwrites failed _
      or output.save_listing failed _)

  var exit_code: ErrorCode? = none
  @print_report(stream, options) catch failure { exit_code = failure.report() }

  if options.plot is some(file) {
    @save_plot(file.path()) catch failure {
      exit_code = failure.report(", so the plot wasn't saved")
    }
  }

  if options.wedges is some(file) {
    {
      output.refuse_overwrites(options)  // A new plot can only be recognized now that it exists.
      @save_list(file.path())
    } catch failure {
      exit_code = failure.report(", so the list wasn't saved")
    }
  }

  exit_code
}
