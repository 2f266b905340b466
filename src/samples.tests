// Fractures, walls and generated surveys, which the other tests share.
import random
import ./plain { Tally }
import ./survey { Azimuth, Fracture, FractureSet, Inclination, Radius, Slope, Wall }
import ./wedge { Face, Rock }

pub fn fracture_at(
  dip: Inclination,
  dip_direction: Azimuth,
  friction: Inclination,
  id: Str = "",
) -> Fracture {
  Fracture { id, dip, dip_direction, friction }
}

pub fn wall_at(slope: Slope, dip_direction: Azimuth, name: Str = "") -> Wall {
  Wall { name, slope, dip_direction }
}

pub fn south_facing(slope: Slope) -> Wall { wall_at(slope, 180.0) }

pub fn set_at(
  dip: Inclination,
  dip_direction: Azimuth,
  radius: Radius,
  friction: Inclination? = none,
) -> FractureSet {
  FractureSet { name: "", dip, dip_direction, radius, friction }
}

// Round numbers make exact ties, and `on_margins` puts pairs where rounding decides the verdict.
pub type Style = scattered | clustered | whole_degrees | round_numbers | on_margins

fn angle(edit rng: random.Rng, style: Style, most: Int) -> F64 {
  round = F64(rng.below(most / 15 + 1) * 15)
  degrees = match style {
    :scattered => rng.float() * F64(most)
    :clustered => F64(most) * 0.5 + rng.normal() * 1.5
    :whole_degrees => F64(rng.below(most + 1))
    :round_numbers => round
    :on_margins => round + F64(rng.between(-1, 1)) * 0.005 + F64(rng.between(-1, 1)) * 1e-6
  }

  degrees.clamp(0.0, F64(most))
}

pub fn fractures(edit rng: random.Rng, style: Style, count: Size) -> List<Fracture> {
  List.filled_by(count, i => Fracture {
    id: "J{i}",
    dip: angle(edit rng, style, 90),
    dip_direction: angle(edit rng, style, 360),
    friction: angle(edit rng, style, 90),
  })
}

// 270 fractures of one orientation and 260 of another, which meet in a line that plunges at 50.77°.
pub fn crowded() -> List<Fracture> {
  List.filled_by(530, i => Fracture {
    id: "J{i}",
    dip: 60.0,
    dip_direction: if i < 270 { 135.0 } else { 225.0 },
    friction: F64(20 + i % 60),
  })
}

pub fn wall(edit rng: random.Rng, style: Style) -> Wall {
  slope = max(angle(edit rng, style, 90), 0.5)
  Wall { name: "wall", slope, dip_direction: angle(edit rng, style, 360) }
}

// From one to four sets, which often overlap, or leave one of them or `other` empty.
pub fn sets(edit rng: random.Rng, style: Style) -> List<FractureSet> {
  List.filled_by(1 + rng.below(4), i => FractureSet {
    name: "S{i}",
    dip: angle(edit rng, style, 90),
    dip_direction: angle(edit rng, style, 360),
    radius: if style == :clustered { 2.0 } else { max(angle(edit rng, style, 90), 0.5) },
  })
}

// The same, but most of them have a friction, which may be above or below their fractures' own.
pub fn sets_with_friction(edit rng: random.Rng, style: Style) -> List<FractureSet> {
  var given = sets(edit rng, style)
  for edit set in given {
    if rng.below(4) > 0 { set.friction = angle(edit rng, style, 90) }
  }

  given
}

// Judges each pair that has one fracture from each rock, one at a time.
pub fn count_between(rock: Rock, other: Rock, face: Face) -> Tally {
  verdicts =
    rock.planes.flat_map(a => other.planes.map(b => wedge.intersect(a, b).judge(face, rock.cutoff)))

  Tally {
    unable: verdicts.count(verdict => verdict == :unable),
    able: verdicts.count(verdict => verdict == :able),
    parallel: verdicts.count(verdict => verdict == :parallel),
  }
}
