// Lemmas about the rule's floats.
part of wedge

spec fn is_short(v: Vec3<F64>) -> Bool {
  v.x.abs() <= 2.0 and v.y.abs() <= 2.0 and v.z.abs() <= 2.0
}

spec fn are_opposite(u: Vec3<F64>, v: Vec3<F64>) -> Bool {
  u.x == -v.x and u.y == -v.y and u.z == -v.z
}

proof fn minus_reverses(a: F64, b: F64) {
  require a.abs() <= 1.0, b.abs() <= 1.0
  claim minus(a, b) == -minus(b, a) and minus(a, b).abs() <= 2.0
}

proof fn swapping_reverses(a: Vec3<F64>, b: Vec3<F64>) {
  require is_bounded(a), is_bounded(b)
  claim are_opposite(cross(a, b), cross(b, a)) and is_short(cross(a, b))

  minus_reverses(a.y * b.z, a.z * b.y)
  minus_reverses(a.z * b.x, a.x * b.z)
  minus_reverses(a.x * b.y, a.y * b.x)
}

// Only a level line can point either way.
spec fn point_alike(u: Vec3<F64>, v: Vec3<F64>) -> Bool {
  is_short(u) and is_short(v) and u.z == v.z and (u.z == 0.0 or (u.x == v.x and u.y == v.y))
}

proof fn points_down(v: Vec3<F64>) {
  require is_short(v)
  claim is_short(downward(v)) and downward(v).z <= 0.0
  claim downward(v) == v or are_opposite(downward(v), v)

  prove F64(1).copysign(-v.z) == 1.0 or F64(1).copysign(-v.z) == -1.0
  prove if v.z > 0.0 { F64(1).copysign(-v.z) == -1.0 }
  prove if v.z < 0.0 { F64(1).copysign(-v.z) == 1.0 }
}

proof fn same_line(u: Vec3<F64>, v: Vec3<F64>) {
  require is_short(u), u == v or are_opposite(u, v)
  claim u.length() == v.length() and 0.0 <= u.length() <= 4.0
  claim point_alike(downward(u), downward(v))

  points_down(u)
  points_down(v)
  prove u.x * u.x == v.x * v.x and u.y * u.y == v.y * v.y and u.z * u.z == v.z * v.z
}

proof fn alike_lines(a: Line, b: Line, face: Face, cutoff: Cutoff) {
  require point_alike(a.direction, b.direction), a.length == b.length, 0.0 <= a.length <= 4.0
  require a.friction_sine == b.friction_sine, a.friction_sine.abs() <= 1.0
  claim a.judge(face, cutoff) == b.judge(face, cutoff)

  prove a.is_steep_enough() == b.is_steep_enough()
  prove a.is_level() == b.is_level()
  prove if a.direction.z == 0.0 {
    a.is_level()
  } else {
    a.direction.dot(face.normal) == b.direction.dot(face.normal)
  }
}
