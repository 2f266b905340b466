import random
import ./advice { Advice, Threshold }
import ./plain { Tally }
import ./samples { fracture_at, south_facing }
import ./survey { Wall }
import ./sweep { Step }

fn warning_for(fractures: [Fracture], wall: Wall, given: Advice? = none) -> Warning? {
  threshold = Threshold { limit: :pairs(0) }
  finding = Finding { wall, curve: [], advice: given.map(each => (each, threshold)) }
  warnings(RockMass(fractures, 2.0), [finding])[0]
}

fn south_dipping(dips: [survey.Inclination]) -> List<Fracture> {
  dips.map(dip => fracture_at(dip, 180.0, 0.0))
}

test "each row counts, repeats included" {
  expect warning_for(south_dipping([50.0, 70.0, 50.0]), south_facing(60.0)) == Warning {
    as_it_stands: Count { slope: 60.0, fractures: 2 },
    at_suggestion: none,
    safe_slope: 49.0,
  }

  expect warning_for(south_dipping([50.0, 70.0]), south_facing(49.99)) is none
}

fn safe_slope_for(dip: survey.Inclination, slope: Slope) -> Slope? {
  warning = warning_for(south_dipping([dip]), south_facing(slope)) else panic("it could slide")
  warning.safe_slope
}

test "the safe slope is a whole degree, from 1° up to the wall's slope" {
  expect safe_slope_for(62.25, 62.5) == 62.0
  expect safe_slope_for(62.0, 62.5) == 61.0
  expect safe_slope_for(90.0, 90.0) == 89.0
  expect safe_slope_for(1.01, 90.0) == 1.0
  expect safe_slope_for(1.0, 90.0) is none
  expect safe_slope_for(0.4, 0.5) is none
}

test "there's a second count only if a slope was suggested" {
  (fractures, wall) = (south_dipping([50.0, 40.0]), south_facing(60.0))
  step = Step { slope: 45.0, tally: Tally {} }
  expect warning_for(fractures, wall, :flatten(step))?.at_suggestion
    == Count { slope: 45.0, fractures: 1 }
  expect warning_for(fractures, wall, each(Advice.keep(step), Advice.out_of_reach(step)))
    == warning_for(fractures, wall)
}

// The number that could slide alone, from the angles alone, with this margin in degrees.
fn by_angles(fractures: [Fracture], slope: F64, facing: F64, margin: F64) -> Int {
  fractures.count(fracture => {
    (dip, aside) = (fracture.dip.to_radians(), (fracture.dip_direction - facing).to_radians())
    least_slope = dip.sin().atan2(dip.cos() * aside.cos()).to_degrees()
    fracture.dip >= fracture.friction - margin
      and (fracture.dip <= margin or least_slope <= slope + margin)
  })
}

// Rounding decides only the fractures that are within a hair of the margin's own edge.
const narrow = 0.005 - 1e-9
const wide = 0.005 + 1e-9

test "a warning agrees with a model that uses angles" (seed: u64, style: samples.Style) {
  var rng = random.new(seed)
  fractures = samples.fractures(edit rng, style, 1 + rng.below(40))
  wall = samples.wall(edit rng, style)
  facing = wall.dip_direction
  found = warning_for(fractures, wall)
  expect by_angles(fractures, wall.slope, facing, narrow)
    <= (found?.as_it_stands.fractures else 0)
    <= by_angles(fractures, wall.slope, facing, wide)

  warning = found else return
  for degrees in 1..=90 {
    slope = F64(degrees)
    if warning.safe_slope == slope {
      expect slope <= wall.slope and by_angles(fractures, slope, facing, narrow) == 0
    } else if (warning.safe_slope else 0.0) < slope <= wall.slope {
      expect by_angles(fractures, slope, facing, wide) > 0
    }
  }
}

test "a set's count is the warning that its fractures would get by themselves" (
  seed: u64,
  style: samples.Style,
) {
  var rng = random.new(seed)
  fractures = samples.fractures(edit rng, style, 40)
  mass = RockMass(fractures, 2.0, samples.sets(edit rng, style))
  sets = mass.sets else panic("sets were given")
  wall = samples.wall(edit rng, style)
  warning = warnings(mass, [Finding { wall, curve: [], advice: none }])[0] else return
  expect warning.by_set.size == sets.names.size
  expect warning.by_set.sum(count => Int(count)) == warning.as_it_stands.fractures
  for set, count in warning.by_set {
    var members = List<Fracture>()
    for i, fracture in fractures {
      if sets.places[i] == set { members.push(fracture) }
    }

    expect count == (warning_for(members, wall)?.as_it_stands.fractures else 0)
  }
}
