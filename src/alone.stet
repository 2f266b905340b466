// Finds the fractures that could slide out of a wall alone, whatever their pairs do.
part proofs/alone

import ./advice { Finding }
import ./rock_mass { RockMass }
import ./sets { Sets }
import ./survey { Azimuth, Fracture, Slope, Wall }
import ./wedge { Face, Line }

// How many fractures could slide alone at one slope.
pub data Count { slope: Slope, fractures: Size }

// `safe_slope` is the steepest whole degree at which none could, if there is one. `by_set` shares
// out the count as the wall stands, and is empty if there are no sets.
pub data Warning {
  as_it_stands: Count,
  by_set: List<Size> = [],
  at_suggestion: Count?,
  safe_slope: Slope?,
}

spec fn could_slide(fracture: Fracture, slope: Slope, facing: Azimuth) -> Bool {
  opaque
  wedge.dip_line(fracture).slips_from(Face(slope, facing))
}

// Each row is counted by the rule, which leaves out none that would slip with no margin.
spec fn Count.is_right(self, fractures: [Fracture], facing: Azimuth) -> Bool {
  @fractures == fractures.count(fracture => could_slide(fracture, @slope, facing))
    and every fracture in fractures {
      if wedge.slips_alone(fracture, @slope, facing) { could_slide(fracture, @slope, facing) }
    }
}

spec fn stops_all(fractures: [Fracture], slope: Slope, facing: Azimuth) -> Bool {
  every fracture in fractures {
    not could_slide(fracture, slope, facing) and not wedge.slips_alone(fracture, slope, facing)
  }
}

// It stops them all, and no steeper whole degree does. It's none only if no whole degree does.
spec fn is_safe_slope(found: Slope?, fractures: [Fracture], wall: Wall) -> Bool {
  (if found is some(slope) {
    slope <= wall.slope
      and stops_all(fractures, slope, wall.dip_direction)
      and any degrees in 1..91 { slope == F64(degrees) }
  })
    and every degrees in 1..91 {
      if (found else 0.0) < F64(degrees) <= wall.slope {
        fractures.any(fracture => could_slide(fracture, F64(degrees), wall.dip_direction))
      }
    }
}

spec fn is_right_for(found: Warning?, fractures: [Fracture], finding: Finding) -> Bool {
  (slope, facing) = (finding.wall.slope, finding.wall.dip_direction)
  warning = found else return stops_all(fractures, slope, facing)
  warning.as_it_stands.slope == slope
    and warning.as_it_stands.fractures > 0
    and warning.as_it_stands.is_right(fractures, facing)
    and is_safe_slope(warning.safe_slope, fractures, finding.wall)
    and if finding.advice is some((:flatten(step), _)) {
      warning.at_suggestion is some(count)
        and count.slope == step.slope
        and count.is_right(fractures, facing)
    } else {
      warning.at_suggestion is none
    }
}

// The line down each fracture's dip, which all the walls share.
type Dips { fractures: [Fracture], lines: List<Line> }
  claim @lines.size == @fractures.size and every i, fracture in @fractures {
    identical(@lines[i], wedge.dip_line(fracture)) and @lines[i].is_cautious_for(fracture)
  }

fn Dips.count_at(self, slope: Slope, facing: Azimuth) -> Count {
  claim identical(result.slope, slope) and result.is_right(@fractures, facing)

  face = Face.checked(slope, facing)
  proof lines_decide(self, slope, facing)
  Count { slope, fractures: @lines.count(line => line.slips_from(face)) }
}

fn Dips.count_by_set(self, sets: Sets, wall: Wall) -> List<Size> {
  face = Face.checked(wall.slope, wall.dip_direction)
  sets.count_each(i => @lines[i].slips_from(face))
}

// Finds a fracture that could slide, trying those before `start` last.
fn Dips.find_sliding(self, slope: Slope, facing: Azimuth, start: Size) -> Size? {
  require start <= @lines.size
  claim if result is some(at) {
    at < @fractures.size and could_slide(@fractures[at], slope, facing)
  } else {
    stops_all(@fractures, slope, facing)
  }

  face = Face.checked(slope, facing)
  proof lines_decide(self, slope, facing)
  if @lines[start..].find_where(line => line.slips_from(face)) is some(at) { return start + at }
  @lines[..start].find_where(line => line.slips_from(face))
}

fn Dips.safe_slope(self, wall: Wall) -> Slope? {
  claim is_safe_slope(result, @fractures, wall)

  // Each search resumes at the fracture that last slid. Otherwise a survey that's sorted by dip
  // would be read through for every degree.
  var start: Size = 0
  for degrees in reverse 1..91 {
    // Every degree that has been passed over lets some fracture slide.
    invariant every steeper in degrees..91 {
      if F64(steeper) <= wall.slope {
        @fractures.any(fracture => could_slide(fracture, F64(steeper), wall.dip_direction))
      }
    }

    slope: Slope = F64(degrees)
    if slope > wall.slope { continue }
    start = @find_sliding(slope, wall.dip_direction, start) else return slope
  }

  none
}

fn Dips.warning(self, finding: Finding, sets: Sets?) -> Warning? {
  claim is_right_for(result, @fractures, finding)

  facing = finding.wall.dip_direction
  as_it_stands = @count_at(finding.wall.slope, facing)
  if as_it_stands.fractures == 0 { return none }

  Warning {
    as_it_stands,
    by_set: sets.map(known => @count_by_set(known, finding.wall)) else [],
    at_suggestion: finding.suggestion().map(flatter => @count_at(flatter, facing)),
    safe_slope: @safe_slope(finding.wall),
  }
}

// Each finding's warning, or none if no fracture could slide alone as its wall stands.
pub fn warnings(mass: RockMass, findings: [Finding]) -> List<Warning?> {
  claim result.size == findings.size
  claim every w, finding in findings { is_right_for(result[w], mass.fractures(), finding) }

  fractures = mass.fractures()
  dips = Dips { fractures, lines: fractures.map(wedge.checked_dip_line) }
  findings.map(finding => dips.warning(finding, mass.sets))
}
