// The rule for one pair of fractures and one wall, which is Markland's test: a wedge can slide if
// its line of intersection comes out of the wall, and plunges more steeply than the friction angle.
// One fracture can slide alone if the line straight down its dip passes the same test.
//
// In vectors, x is east, y is north and z is up.
part proofs/wedge, proofs/margins

import vectors { Vec3, vec3 }
import ./survey { Azimuth, Fracture, Inclination, Slope, Wall }

// A pair within this many degrees of a limit is borderline, and is counted on the cautious side.
// It's far more than rounding can move an angle, and far less than anyone can measure.
pub const margin = 0.005

// Fractures with less than this many degrees between them are too nearly parallel to judge. The
// range keeps it more than `margin` from 0, where a pair has no line, and from 90.
pub type ParallelAngle = F64 where 0.01 <= it <= 89.0, "must be from 0.01 to 89"

pub type Verdict = unable | able | parallel

pub type Separation = too_close | borderline | apart

// A fracture, with its trigonometry done once.
pub data Plane { normal: Vec3<F64>, friction_sine: F64 }

// The sines of the angles at which pairs start and stop being borderline parallel.
pub data Cutoff { low_sine: F64, high_sine: F64 } where 8e-5 <= low_sine <= high_sine <= 1.0

pub fn is_bounded(v: Vec3<F64>) -> Bool {
  v.x.abs() <= 1.0 and v.y.abs() <= 1.0 and v.z.abs() <= 1.0
}

pub fn is_unit(v: Vec3<F64>) -> Bool { is_bounded(v) and (v.dot(v) - 1.0).abs() <= 1e-14 }

// The proofs can't see inside `sin` and `cos`, so what they need of them is checked. Rock does that
// for its planes, since the hot loops make too many for each to check itself.
pub fn Plane.is_sound(self) -> Bool { is_unit(@normal) and -1e-4 <= @friction_sine <= 1.0 }

pub data Rock { planes: List<Plane>, cutoff: Cutoff } where planes.all(plane => plane.is_sound())

// A wall at one slope. The normal points out of the rock.
pub data Face { normal: Vec3<F64> }

// `direction` never points up. Its `length` is the sine of the angle between the two fractures, or
// 1 for the line down one fracture's dip.
pub data Line { direction: Vec3<F64>, length: F64, friction_sine: F64 }

fn sine(degrees: F64) -> F64 { degrees.to_radians().sin() }
fn cosine(degrees: F64) -> F64 { degrees.to_radians().cos() }

pub const level_sine = sine(margin)

fn upward_normal(dip: F64, dip_direction: F64) -> Vec3<F64> {
  vec3(sine(dip) * sine(dip_direction), sine(dip) * cosine(dip_direction), cosine(dip))
}

// The friction is lowered by the margin, so that a line exactly at the friction angle slips.
pub fn Plane.new(dip: Inclination, dip_direction: Azimuth, friction: Inclination) -> Plane {
  claim identical(result.normal, upward_normal(dip, dip_direction))
  claim identical(result.friction_sine, sine(friction - 0.005))

  Plane { normal: upward_normal(dip, dip_direction), friction_sine: sine(friction - margin) }
}

// Two slopes that differ by much less than this are so alike that rounding could let a line out of
// the flatter one alone.
fn to_millionths(slope: Slope) -> F64 {
  claim (result - slope).abs() <= 1e-6

  (slope * 1e6).round() / 1e6
}

// The face is steepened by the margin, so that a line lying exactly in it comes out.
pub fn Face.new(slope: Slope, dip_direction: Azimuth) -> Face {
  claim identical(result.normal, upward_normal(to_millionths(slope) + 0.005, dip_direction))

  Face { normal: upward_normal(to_millionths(slope) + margin, dip_direction) }
}

// How much of one normal's level part makes the other's.
fn lean_ratio(flat: Vec3<F64>, steep: Vec3<F64>) -> F64 { flat.xy().length() / steep.xy().length() }

// Whether a normal leans the same way as another, and clearly further.
fn is_steeper(steep: Vec3<F64>, flat: Vec3<F64>) -> Bool {
  ratio = lean_ratio(flat, steep)
  is_unit(steep)
    and is_bounded(flat)
    and 0.0 <= ratio <= 2.0
    and (flat.x - ratio * steep.x).abs() <= 1e-14
    and (flat.y - ratio * steep.y).abs() <= 1e-14
    and flat.z - ratio * steep.z >= 5e-5
}

// The same as `Face.new`, but it checks that the margin came out on the cautious side.
pub fn Face.checked(slope: Slope, dip_direction: Azimuth) -> Face {
  claim identical(result, Face(slope, dip_direction))
  claim is_unit(result.normal) and is_steeper(result.normal, upward_normal(slope, dip_direction))

  face = Face(slope, dip_direction)
  if not is_steeper(face.normal, upward_normal(slope, dip_direction)) { panic(wrong_side) }
  face
}

const wrong_side = "a margin isn't on the cautious side"

fn is_clearly_less(a: F64, b: F64) -> Bool { a.abs() <= 1.0 and b.abs() <= 1.0 and a + 1e-9 <= b }

pub fn Cutoff.new(angle: ParallelAngle) -> Cutoff {
  claim identical(result.low_sine, sine(angle - 0.005))
  claim identical(result.high_sine, sine(angle + 0.005))

  Cutoff { low_sine: sine(angle - margin), high_sine: sine(angle + margin) }
}

fn Cutoff.surrounds(self, exact_sine: F64) -> Bool {
  is_clearly_less(@low_sine, exact_sine) and is_clearly_less(exact_sine, @high_sine)
}

pub fn Rock.new(fractures: [Fracture], parallel_angle: ParallelAngle) -> Rock {
  claim result.planes.size == fractures.size and result.cutoff.surrounds(sine(parallel_angle))
  claim identical(result.cutoff, Cutoff(parallel_angle))
  claim every i, f in fractures {
    identical(result.planes[i], Plane(f.dip, f.dip_direction, f.friction))
      and is_clearly_less(result.planes[i].friction_sine, sine(f.friction))
  }

  cutoff = Cutoff(parallel_angle)
  if not cutoff.surrounds(sine(parallel_angle)) { panic(wrong_side) }
  planes = fractures.map(f => Plane(f.dip, f.dip_direction, f.friction))
  for i, f in fractures {
    invariant every j in 0..i {
      is_clearly_less(planes[j].friction_sine, sine(fractures[j].friction))
    }

    if not is_clearly_less(planes[i].friction_sine, sine(f.friction)) { panic(wrong_side) }
  }

  Rock { planes, cutoff }
}

// This is exactly `a - b`. It's spelled out because the prover doesn't know that `b - a` rounds to
// the same size, and every proof that reorders the fractures needs that.
inline fn minus(a: F64, b: F64) -> F64 {
  if a < b { -(b - a) } else { a - b }
}

inline fn cross(a: Vec3<F64>, b: Vec3<F64>) -> Vec3<F64> {
  vec3(minus(a.y * b.z, a.z * b.y), minus(a.z * b.x, a.x * b.z), minus(a.x * b.y, a.y * b.x))
}

// That's the library's cross product, as far as the prover can tell.
pub proof fn cross_is_the_usual_one(a: Vec3<F64>, b: Vec3<F64>) {
  require is_bounded(a), is_bounded(b)
  claim (cross(a, b).x - a.cross(b).x).abs() <= 1e-15
  claim (cross(a, b).y - a.cross(b).y).abs() <= 1e-15
  claim (cross(a, b).z - a.cross(b).z).abs() <= 1e-15
}

inline fn downward(along: Vec3<F64>) -> Vec3<F64> { along.scale(F64(1).copysign(-along.z)) }

pub inline fn intersect(a: Plane, b: Plane) -> Line {
  along = cross(a.normal, b.normal)
  Line {
    direction: downward(along),
    length: along.length(),
    friction_sine: min(a.friction_sine, b.friction_sine),
  }
}

// The line that all fractures of two orientations share, with no friction.
pub inline fn line_between(a: Vec3<F64>, b: Vec3<F64>) -> Line {
  intersect(Plane { normal: a, friction_sine: 0.0 }, Plane { normal: b, friction_sine: 0.0 })
}

// The angle between two planes, from 0 to 90. Its sine is what tells whether they're parallel.
pub fn Plane.degrees_from(self, other: Plane) -> F64 {
  intersect(self, other).length.atan2(@normal.dot(other.normal).abs()).to_degrees()
}

fn down_dip(dip: F64, dip_direction: F64) -> Vec3<F64> {
  vec3(cosine(dip) * sine(dip_direction), cosine(dip) * cosine(dip_direction), -sine(dip))
}

// The line that a block follows if it slides on this fracture alone.
pub fn dip_line(fracture: Fracture) -> Line {
  Line {
    direction: down_dip(fracture.dip, fracture.dip_direction),
    length: 1.0,
    friction_sine: sine(fracture.friction - margin),
  }
}

// The same as `dip_line`, but it checks that the margin came out on the cautious side.
pub fn checked_dip_line(fracture: Fracture) -> Line {
  claim identical(result, dip_line(fracture)) and result.is_cautious_for(fracture)

  line = dip_line(fracture)
  if not line.is_cautious_for(fracture) { panic(wrong_side) }
  line
}

pub fn Line.is_cautious_for(self, fracture: Fracture) -> Bool {
  is_unit(@direction) and is_clearly_less(@friction_sine, sine(fracture.friction))
}

// The compass direction in which the line goes down.
pub fn Line.trend(self) -> F64 {
  (@direction.x.atan2(@direction.y).to_degrees() + 360.0).floor_mod(360.0)
}

pub fn Line.plunge(self) -> F64 {
  @direction.z.abs().atan2(@direction.xy().length()).to_degrees()
}

pub fn Line.is_steep_enough(self) -> Bool { -@direction.z >= @length * @friction_sine }

pub inline fn Line.is_held_by(self, friction_sine: F64) -> Bool {
  not Line { ..self, friction_sine }.is_steep_enough()
}

// Either end of a level line could be the lower, and one of them comes out of any wall.
pub fn Line.is_level(self) -> Bool { -@direction.z <= @length * level_sine }

pub fn Face.lets_out(self, direction: Vec3<F64>) -> Bool { direction.dot(@normal) >= 0.0 }

pub fn Line.emerges_from(self, face: Face) -> Bool { @is_level() | face.lets_out(@direction) }

pub inline fn Line.slips_from(self, face: Face) -> Bool { @is_steep_enough() & @emerges_from(face) }

pub fn Line.is_too_close(self, cutoff: Cutoff) -> Bool { @length < cutoff.low_sine }
pub fn Line.is_apart(self, cutoff: Cutoff) -> Bool { not (@length <= cutoff.high_sine) }

// Whether `judge` says :able. It has no branches, so that it can run in lanes.
pub inline fn Line.is_able(self, face: Face, cutoff: Cutoff) -> Bool {
  claim result == (@judge(face, cutoff) == :able)

  (not @is_too_close(cutoff)) & @slips_from(face)
}

pub fn Line.separation(self, cutoff: Cutoff) -> Separation {
  if @is_too_close(cutoff) { return :too_close }
  if @is_apart(cutoff) { :apart } else { :borderline }
}

// A pair that's borderline parallel gets the more cautious of the two verdicts that it might have.
table verdict(separation: Separation, slips: Bool) -> Verdict {
  :too_close  | _     => :parallel
  _           | true  => :able
  :borderline | false => :parallel
  :apart      | false => :unable
}

pub inline fn Line.judge(self, face: Face, cutoff: Cutoff) -> Verdict {
  claim (result == :able)
    == (not (@length < cutoff.low_sine) and @is_steep_enough() and @emerges_from(face))

  // No pair is cleared if it would slip, or if its fractures may be too nearly parallel.
  claim if @is_steep_enough() and @emerges_from(face) { result != :unable }
  claim if @length <= cutoff.high_sine { result != :unable }

  verdict(@separation(cutoff), @slips_from(face))
}

pub spec fn verdict_on(a: Plane, b: Plane, face: Face, cutoff: Cutoff) -> Verdict {
  opaque
  intersect(a, b).judge(face, cutoff)
}

// It doesn't matter which fracture of a pair comes first.
pub proof fn order_in_a_pair_is_ignored(a: Plane, b: Plane, face: Face, cutoff: Cutoff) {
  require a.is_sound(), b.is_sound()
  claim verdict_on(a, b, face, cutoff) == verdict_on(b, a, face, cutoff)

  swapping_reverses(a.normal, b.normal)
  same_line(cross(a.normal, b.normal), cross(b.normal, a.normal))
  alike_lines(intersect(a, b), intersect(b, a), face, cutoff)
}

// The verdict on a line's pairs that friction does or doesn't hold.
pub spec fn Line.verdict_when(self, is_held: Bool, face: Face, cutoff: Cutoff) -> Verdict {
  verdict(@separation(cutoff), not is_held and @emerges_from(face))
}

// Markland's test as the textbook gives it, with no margin, for one end of a line. A tie counts as
// slipping, and so does anything that's within rounding of one.
spec fn end_slips(end: Vec3<F64>, friction_sine: F64, wall_normal: Vec3<F64>) -> Bool {
  opaque
  end.z <= 1e-14
    and -end.z >= end.length() * friction_sine - 1e-14
    and end.dot(wall_normal) >= -1e-14
}

spec fn crossing(a: Fracture, b: Fracture) -> Vec3<F64> {
  cross(upward_normal(a.dip, a.dip_direction), upward_normal(b.dip, b.dip_direction))
}

spec fn slips(a: Fracture, b: Fracture, wall: Wall) -> Bool {
  normal = upward_normal(wall.slope, wall.dip_direction)
  end_slips(crossing(a, b), sine(a.friction), normal)
    or end_slips(crossing(a, b), sine(b.friction), normal)
    or end_slips(crossing(b, a), sine(a.friction), normal)
    or end_slips(crossing(b, a), sine(b.friction), normal)
}

// The harm that must never happen, in terms of the angles that were measured.
pub proof fn close_calls_are_cautious(
  fractures: [Fracture],
  angle: ParallelAngle,
  wall: Wall,
  i: Size,
  j: Size,
) {
  require i < fractures.size, j < fractures.size

  spec (a, b) = (fractures[i], fractures[j])
  claim if Rock(fractures, angle) returns rock
      and Face.checked(wall.slope, wall.dip_direction) returns face {
    given = verdict_on(rock.planes[i], rock.planes[j], face, rock.cutoff)
    (if slips(a, b, wall) or crossing(a, b).length() <= sine(angle) + 1e-14 { given != :unable })
      and (if slips(a, b, wall) and crossing(a, b).length() >= sine(angle) - 1e-14 {
        given == :able
      })
  }

  if Rock(fractures, angle) returns rock
      and Face.checked(wall.slope, wall.dip_direction) returns face {
    (p, q, flat) = (rock.planes[i], rock.planes[j], upward_normal(wall.slope, wall.dip_direction))
    prove p.is_sound() and q.is_sound()
    prove identical(crossing(a, b), cross(p.normal, q.normal))
      and identical(crossing(b, a), cross(q.normal, p.normal))
    swapping_reverses(p.normal, q.normal)
    margins_cover(p, q, crossing(a, b), sine(a.friction), flat, face, rock.cutoff)
    margins_cover(p, q, crossing(a, b), sine(b.friction), flat, face, rock.cutoff)
    margins_cover(p, q, crossing(b, a), sine(a.friction), flat, face, rock.cutoff)
    margins_cover(p, q, crossing(b, a), sine(b.friction), flat, face, rock.cutoff)
    cutoff_covers(p, q, sine(angle), face, rock.cutoff)
  }
}

// The same test with no margin, for the line down one fracture's dip.
pub spec fn slips_alone(fracture: Fracture, slope: Slope, facing: Azimuth) -> Bool {
  opaque
  end_slips(
    down_dip(fracture.dip, fracture.dip_direction),
    sine(fracture.friction),
    upward_normal(slope, facing),
  )
}

// The same harm, for a fracture alone.
pub proof fn lone_close_calls_are_cautious(fracture: Fracture, slope: Slope, facing: Azimuth) {
  require dip_line(fracture).is_cautious_for(fracture)
  claim if Face.checked(slope, facing) returns face and slips_alone(fracture, slope, facing) {
    dip_line(fracture).slips_from(face)
  }

  if Face.checked(slope, facing) returns face and slips_alone(fracture, slope, facing) {
    unit_line_slips(dip_line(fracture), sine(fracture.friction), upward_normal(slope, facing), face)
  }
}
