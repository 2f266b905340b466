// Why the margins are wide enough to cover ties and rounding.
part of wedge

proof fn steeper_lets_out(d: Vec3<F64>, steep: Vec3<F64>, flat: Vec3<F64>, ratio: F64) {
  require is_short(d), d.z <= -6e-9, is_bounded(steep), is_bounded(flat), 0.0 <= ratio <= 2.0
  require (flat.x - ratio * steep.x).abs() <= 1e-14, (flat.y - ratio * steep.y).abs() <= 1e-14
  require flat.z - ratio * steep.z >= 5e-5
  claim if d.dot(flat) >= -1e-14 { d.dot(steep) >= 0.0 }

  (x, y, z) = (flat.x - ratio * steep.x, flat.y - ratio * steep.y, flat.z - ratio * steep.z)
  prove (d.x * x).abs() <= 3e-14 and (d.y * y).abs() <= 3e-14
  prove d.z * z <= -2.5e-13
}

// `end` is one end of the line.
spec fn Line.has_end(self, end: Vec3<F64>) -> Bool {
  is_short(@direction)
    and @direction.z <= 0.0
    and @length == end.length()
    and 8e-5 <= @length <= 4.0
    and (@direction == end or are_opposite(@direction, end))
}

proof fn slipping_end_is_steep(
  line: Line,
  end: Vec3<F64>,
  low: F64,
  exact_sine: F64,
  flat: Vec3<F64>,
) {
  require line.has_end(end), end_slips(end, exact_sine, flat)
  claim if is_clearly_less(low, exact_sine) { not line.is_held_by(low) }
}

proof fn slipping_end_emerges(
  line: Line,
  end: Vec3<F64>,
  exact_sine: F64,
  flat: Vec3<F64>,
  face: Face,
) {
  require line.has_end(end), end_slips(end, exact_sine, flat), is_steeper(face.normal, flat)
  claim line.emerges_from(face)

  prove line.length * level_sine >= 6e-9

  if not line.is_level() {
    prove line.direction.z <= -6e-9 and line.direction == end
    steeper_lets_out(end, face.normal, flat, lean_ratio(flat, face.normal))
    prove face.lets_out(line.direction) == face.lets_out(end)
  }
}

proof fn margins_cover(
  p: Plane,
  q: Plane,
  end: Vec3<F64>,
  exact_sine: F64,
  flat: Vec3<F64>,
  face: Face,
  cutoff: Cutoff,
) {
  require p.is_sound(), q.is_sound()
  require cross(p.normal, q.normal) == end or are_opposite(cross(p.normal, q.normal), end)
  require is_clearly_less(p.friction_sine, exact_sine)
    or is_clearly_less(q.friction_sine, exact_sine)
  require is_steeper(face.normal, flat)
  claim if end_slips(end, exact_sine, flat) and not intersect(p, q).is_too_close(cutoff) {
    verdict_on(p, q, face, cutoff) == :able
  }

  (along, line) = (cross(p.normal, q.normal), intersect(p, q))
  same_line(along, end)
  points_down(along)
  if end_slips(end, exact_sine, flat) and not line.is_too_close(cutoff) {
    slipping_end_is_steep(line, end, p.friction_sine, exact_sine, flat)
    slipping_end_is_steep(line, end, q.friction_sine, exact_sine, flat)
    weaker_decides(line, p.friction_sine, q.friction_sine)
    slipping_end_emerges(line, end, exact_sine, flat, face)
  }
}

proof fn cutoff_covers(p: Plane, q: Plane, exact_sine: F64, face: Face, cutoff: Cutoff) {
  require p.is_sound(), q.is_sound(), cutoff.surrounds(exact_sine)

  spec length = cross(p.normal, q.normal).length()
  claim if length <= exact_sine + 1e-14 or intersect(p, q).is_too_close(cutoff) {
    verdict_on(p, q, face, cutoff) != :unable
  }

  claim if length >= exact_sine - 1e-14 { not intersect(p, q).is_too_close(cutoff) }
}

proof fn unit_line_slips(line: Line, exact_sine: F64, flat: Vec3<F64>, face: Face) {
  require is_unit(line.direction), line.length == 1.0, end_slips(line.direction, exact_sine, flat)
  require is_clearly_less(line.friction_sine, exact_sine), is_steeper(face.normal, flat)
  claim line.slips_from(face)

  prove (line.direction.length() - 1.0).abs() <= 1e-13
  prove line.is_steep_enough()

  if not line.is_level() {
    steeper_lets_out(line.direction, face.normal, flat, lean_ratio(flat, face.normal))
  }
}
