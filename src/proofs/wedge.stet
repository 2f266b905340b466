// Lemmas about the rule's floats.
part of wedge

pub spec fn is_short(v: Vec3<F64>) -> Bool {
  v.x.abs() <= 2.0 and v.y.abs() <= 2.0 and v.z.abs() <= 2.0
}

spec fn are_opposite(u: Vec3<F64>, v: Vec3<F64>) -> Bool {
  u.x == -v.x and u.y == -v.y and u.z == -v.z
}

proof fn minus_reverses(a: F64, b: F64) {
  require a.abs() <= 1.0, b.abs() <= 1.0
  claim minus(a, b) == -minus(b, a) and minus(a, b).abs() <= 2.0
}

proof fn swapping_reverses(a: Vec3<F64>, b: Vec3<F64>) {
  require is_bounded(a), is_bounded(b)
  claim are_opposite(cross(a, b), cross(b, a)) and is_short(cross(a, b))

  minus_reverses(a.y * b.z, a.z * b.y)
  minus_reverses(a.z * b.x, a.x * b.z)
  minus_reverses(a.x * b.y, a.y * b.x)
}

// Only a level line can point either way.
spec fn point_alike(u: Vec3<F64>, v: Vec3<F64>) -> Bool {
  is_short(u) and is_short(v) and u.z == v.z and (u.z == 0.0 or (u.x == v.x and u.y == v.y))
}

proof fn points_down(v: Vec3<F64>) {
  require is_short(v)
  claim is_short(downward(v)) and downward(v).z <= 0.0
  claim downward(v) == v or are_opposite(downward(v), v)

  prove F64(1).copysign(-v.z) == 1.0 or F64(1).copysign(-v.z) == -1.0
  prove if v.z > 0.0 { F64(1).copysign(-v.z) == -1.0 }
  prove if v.z < 0.0 { F64(1).copysign(-v.z) == 1.0 }
}

proof fn same_line(u: Vec3<F64>, v: Vec3<F64>) {
  require is_short(u), u == v or are_opposite(u, v)
  claim u.length() == v.length() and 0.0 <= u.length() <= 4.0
  claim point_alike(downward(u), downward(v))

  points_down(u)
  points_down(v)
  prove u.x * u.x == v.x * v.x and u.y * u.y == v.y * v.y and u.z * u.z == v.z * v.z
}

proof fn alike_lines(a: Line, b: Line, face: Face, cutoff: Cutoff) {
  require point_alike(a.direction, b.direction), a.length == b.length, 0.0 <= a.length <= 4.0
  require a.friction_sine == b.friction_sine, a.friction_sine.abs() <= 1.0
  claim a.judge(face, cutoff) == b.judge(face, cutoff)

  prove a.is_steep_enough() == b.is_steep_enough()
  prove a.is_level() == b.is_level()
  prove if a.direction.z == 0.0 {
    a.is_level()
  } else {
    face.lets_out(a.direction) == face.lets_out(b.direction)
  }
}

proof fn equal_normals_cross_alike(a: Vec3<F64>, b: Vec3<F64>, m: Vec3<F64>, n: Vec3<F64>) {
  require is_bounded(a), is_bounded(b), a == m, b == n
  claim cross(a, b) == cross(m, n)

  prove a.y * b.z == m.y * n.z and a.z * b.y == m.z * n.y
  prove a.z * b.x == m.z * n.x and a.x * b.z == m.x * n.z
  prove a.x * b.y == m.x * n.y and a.y * b.x == m.y * n.x
}

pub proof fn about_line(m: Vec3<F64>, n: Vec3<F64>) {
  require is_bounded(m), is_bounded(n)
  claim 0.0 <= line_between(m, n).length <= 4.0
  claim not line_between(m, n).is_held_by(-1.0)

  swapping_reverses(m, n)
  same_line(cross(m, n), cross(m, n))
  points_down(cross(m, n))
}

proof fn weaker_decides(line: Line, a: F64, b: F64) {
  require 0.0 <= line.length <= 4.0, a.abs() <= 1.0, b.abs() <= 1.0
  claim line.is_held_by(min(a, b)) == (line.is_held_by(a) and line.is_held_by(b))
}

// A pair can be judged by the line of its two orientations, and each fracture's own friction.
pub proof fn judged_by_orientations(
  a: Plane,
  b: Plane,
  m: Vec3<F64>,
  n: Vec3<F64>,
  face: Face,
  cutoff: Cutoff,
) {
  require a.is_sound(), b.is_sound(), a.normal == m, b.normal == n

  spec line = line_between(m, n)
  claim verdict_on(a, b, face, cutoff) == line.verdict_when(
    line.is_held_by(a.friction_sine) and line.is_held_by(b.friction_sine),
    face,
    cutoff,
  )

  equal_normals_cross_alike(a.normal, b.normal, m, n)
  same_line(cross(a.normal, b.normal), cross(m, n))
  weaker_decides(line, a.friction_sine, b.friction_sine)
  alike_lines(
    intersect(a, b),
    Line { ..line, friction_sine: min(a.friction_sine, b.friction_sine) },
    face,
    cutoff,
  )
}

pub proof fn one_orientation_is_parallel(a: Plane, b: Plane, face: Face, cutoff: Cutoff) {
  require a.is_sound(), b.is_sound(), a.normal == b.normal
  claim verdict_on(a, b, face, cutoff) == :parallel

  equal_normals_cross_alike(a.normal, b.normal, a.normal, a.normal)
  prove cross(a.normal, a.normal) == vec3(0.0, 0.0, 0.0)
  prove intersect(a, b).length < 1e-9
}

// What the 32-bit passes need to know of a line, in terms of the plain cross product.
pub proof fn line_is_near_the_cross(a: Plane, b: Plane) {
  require a.is_sound(), b.is_sound()

  spec (line, along) = (intersect(a, b), a.normal.cross(b.normal))
  claim is_near(line.direction, along) or is_near(line.direction, reversed(along))
  claim is_short(line.direction) and line.direction.z <= 0.0 and 0.0 <= line.length <= 1.001
  claim is_short(along) and along.dot(along) <= 1.0001
  claim (line.length * line.length - along.dot(along)).abs() <= 1e-12
  claim (line.length * line.length + a.normal.dot(b.normal) * a.normal.dot(b.normal) - 1.0).abs()
    <= 1e-11

  own = cross(a.normal, b.normal)
  swapping_reverses(a.normal, b.normal)
  points_down(own)
  cross_is_the_usual_one(a.normal, b.normal)
  lagrange(a.normal, b.normal)
  near_lengths(own, along)
  near_either_way(line.direction, own, along)
  alignment = a.normal.dot(b.normal)
  near_sums(line.length * line.length, along.dot(along), alignment * alignment)
}

pub spec fn is_near(u: Vec3<F64>, v: Vec3<F64>) -> Bool {
  (u.x - v.x).abs() <= 1e-14 and (u.y - v.y).abs() <= 1e-14 and (u.z - v.z).abs() <= 1e-14
}

pub spec fn reversed(v: Vec3<F64>) -> Vec3<F64> { vec3(-v.x, -v.y, -v.z) }

proof fn near_either_way(d: Vec3<F64>, u: Vec3<F64>, v: Vec3<F64>) {
  require is_short(u), is_short(v), d == u or are_opposite(d, u)
  require (u.x - v.x).abs() <= 1e-15, (u.y - v.y).abs() <= 1e-15, (u.z - v.z).abs() <= 1e-15
  claim if d == u { is_near(d, v) } else { is_near(d, reversed(v)) }
}

proof fn near_sums(a: F64, b: F64, c: F64) {
  require a.abs() <= 20.0,
    b.abs() <= 20.0,
    c.abs() <= 20.0,
    (a - b).abs() <= 1e-12,
    (b + c - 1.0).abs() <= 1e-12
  claim (a + c - 1.0).abs() <= 1e-11
}

proof fn lagrange(a: Vec3<F64>, b: Vec3<F64>) {
  require is_unit(a), is_unit(b)
  claim (a.cross(b).dot(a.cross(b)) + a.dot(b) * a.dot(b) - 1.0).abs() <= 1e-12
  claim is_short(a.cross(b)) and a.cross(b).dot(a.cross(b)) <= 1.0001
}

proof fn near_lengths(u: Vec3<F64>, v: Vec3<F64>) {
  require is_short(u), is_short(v), is_near(u, v), v.dot(v) <= 1.0001
  claim (u.length() * u.length() - v.dot(v)).abs() <= 1e-12 and 0.0 <= u.length() <= 1.001
}

pub proof fn dot_is_at_most_one(u: Vec3<F64>, v: Vec3<F64>) {
  require is_short(u), is_short(v), u.dot(u) <= 1.0001, v.dot(v) <= 1.0001
  claim u.dot(v).abs() <= 1.001
}
