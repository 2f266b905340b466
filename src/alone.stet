// Finds the fractures that could slide out of a wall alone, whatever their pairs do.
import ./advice { Finding }
import ./survey { Azimuth, Fracture, Slope }
import ./wedge { Face, Line }

// How many fractures could slide alone at one slope.
pub data Count { slope: Slope, fractures: Size }

// `safe_slope` is the steepest whole degree at which none could, if there is one.
pub data Warning { as_it_stands: Count, at_suggestion: Count?, safe_slope: Slope? }

fn count_at(lines: [Line], slope: Slope, facing: Azimuth) -> Count {
  face = Face.checked(slope, facing)
  Count { slope, fractures: lines.count(line => line.slips_from(face)) }
}

fn safe_slope(lines: [Line], steepest: Slope, facing: Azimuth) -> Slope? {
  // The lines before `start` stayed put at a steeper slope, so they're tried last. Otherwise a
  // survey that's sorted by dip would be read through for every degree.
  var start: Size = 0
  for degrees in reverse 1..91 {
    slope: Slope = F64(degrees)
    if slope > steepest { continue }
    face = Face.checked(slope, facing)
    if lines[start..].find_where(line => line.slips_from(face)) is some(at) {
      start += at
    } else if not lines[..start].any(line => line.slips_from(face)) {
      return slope
    }
  }

  none
}

fn warning(lines: [Line], finding: Finding) -> Warning? {
  (slope, facing) = (finding.wall.slope, finding.wall.dip_direction)
  as_it_stands = count_at(lines, slope, facing)
  if as_it_stands.fractures == 0 { return none }

  Warning {
    as_it_stands,
    at_suggestion: finding.suggestion().map(flatter => count_at(lines, flatter, facing)),
    safe_slope: safe_slope(lines, slope, facing),
  }
}

// Each finding's warning, or none if no fracture could slide alone as its wall stands.
pub fn warnings(fractures: [Fracture], findings: [Finding]) -> List<Warning?> {
  lines = fractures.map(wedge.checked_dip_line)
  findings.map(finding => warning(lines, finding))
}
