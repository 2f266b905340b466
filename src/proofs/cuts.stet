// Why 32-bit rounding can't put a line on the wrong side of a cut that it's clear of.
part of fan

// Whether one place is so far after another that rounding can't have put it there.
spec fn is_well_after(place: F32, other: F32, length: F32) -> Bool {
  (F64(place) - F64(other)) * F64(length) >= 1.95e-6
}

proof fn clear_by_length(place: F32, cut: F32, side: F32, length: F32) {
  require place.abs() <= 1.001,
    cut.abs() <= 1.001,
    side == 1.0 or side == -1.0,
    0.0049 <= length <= 1.01

  spec beyond = (in_bins(place) - (cut * F32(bins_per_unit) + F32(middle_bin))) * side
  claim if is_clear(beyond, length) {
    if (beyond > 0.0) == (side > 0.0) {
      is_well_after(place, cut, length)
    } else {
      is_well_after(cut, place, length)
    }
  }
}

proof fn clear_by_blur(place: F32, cut: F32, length: F32, cutoff: Cutoff) {
  require place.abs() <= 1.001, cut.abs() <= 1.001, rough_limits(cutoff).1 < length <= 1.01

  spec (cut_at, blur) = (cut * F32(bins_per_unit) + F32(middle_bin), blur_of(cutoff))
  claim if in_bins(place) >= cut_at + blur { is_well_after(place, cut, length) }
  claim if in_bins(place) <= cut_at - blur { is_well_after(cut, place, length) }

  least = max(cutoff.high_sine, shortest_line)
  prove shortest_line <= least <= F64(length)
  prove if in_bins(place) >= cut_at + blur {
    (F64(place) - F64(cut)) * bins_per_unit >= F64(blur) - 4.3e-4
  }

  prove if in_bins(place) <= cut_at - blur {
    (F64(cut) - F64(place)) * bins_per_unit >= F64(blur) - 4.3e-4
  }
}

// Whether `place` stands for a line with these parts, whose sizes add up to about `size`.
// `room` lets a lemma take the mirror image, which rounds differently.
spec fn stands_for_line(place: F64, size: F64, along: F64, down: F64, room: F64) -> Bool {
  place.abs() <= 1.0001
    and 0.004 <= size <= 1.5
    and along.abs() <= 1.001
    and 0.0 <= down <= 1.001
    and (place * size - along).abs() <= 9.6e-7 + room
    and ((1.0 - place.abs()) * size - down).abs() <= 9.6e-7 + room
    and (1.0 - place.abs()) * size >= 8.5e-5
}

// The same for a face, turned so that `along` isn't negative.
spec fn stands_for_face(place: F64, size: F64, along: F64, down: F64, room: F64) -> Bool {
  place.abs() <= 1.000001
    and 9.9e-7 <= size <= 2.01
    and along.abs() <= 1.001
    and down.abs() <= 1.001
    and (place * size + down).abs() <= 3e-7 * size + room
    and ((1.0 - place.abs()) * size - along).abs() <= 3.1e-7 * size + room
}

proof fn later_place_leans_out(p: F64, c: F64, n: F64) {
  require p.abs() <= 1.0001, c.abs() <= 1.000001, 0.004 <= n <= 1.5, (1.0 - p.abs()) * n >= 8.5e-5
  require (p - c) * n >= 1.94e-6
  claim p * n * (1.0 - c.abs()) - (1.0 - p.abs()) * n * c >= 1.83e-6

  prove p > c and p.abs() <= 1.0

  if p > 0.0 and c < 0.0 {
    if c >= -0.025 {
      prove p * n * (1.0 + c) >= 0.974 * (p * n) - 1e-12
      prove -c * n * p <= 0.025 * (p * n) + 1e-12
    } else if c >= -0.5 {
      prove p * n * (1.0 - c.abs()) >= 0.0
      prove (1.0 - p.abs()) * n * c <= -2.1e-6
    } else {
      prove p * n * (1.0 - c.abs()) >= -2e-6
      prove (1.0 - p.abs()) * n * c <= -4e-5
    }
  }
}

proof fn product_moves_little(factor: F64, exact: F64, rough: F64, most: F64) {
  require factor.abs() <= 1.01,
    exact.abs() <= 3.0,
    rough.abs() <= 3.0,
    (rough - exact).abs() <= most,
    0.0 <= most <= 1e-6
  claim (factor * rough - factor * exact).abs() <= most * factor.abs() + 1e-14
}

proof fn line_leans_out(p: F64, n: F64, x: F64, y: F64, c: F64) {
  require stands_for_line(p, n, x, y, 2e-15), (p - c) * n >= 1.94e-6, c.abs() <= 1.000001
  claim x * (1.0 - c.abs()) - y * c >= 8.6e-7 and x.abs() + y <= 1.51

  later_place_leans_out(p, c, n)
  prove (1.0 - c.abs()).abs() + c.abs() <= 1.00001
  if p < 0.0 { prove x.abs() <= -p * n + 1e-6 } else { prove x.abs() <= p * n + 1e-6 }
}

proof fn later_line_is_out(p: F64, n: F64, x: F64, y: F64, c: F64, size: F64, u: F64, v: F64) {
  require stands_for_line(p, n, x, y, 2e-15), stands_for_face(c, size, u, v, 2e-15)
  claim if (p - c) * n >= 1.94e-6 { x * u + y * v >= 3e-13 }

  if (p - c) * n >= 1.94e-6 {
    line_leans_out(p, n, x, y, c)
    prove (-c * size - v).abs() <= 3.2e-7 * size
    product_moves_little(y, v, -c * size, 3.2e-7 * size)
    lean = x * (1.0 - c.abs()) - y * c
    prove (x * ((1.0 - c.abs()) * size) + y * (-c * size) - lean * size).abs() <= 1e-14
    prove 3.2e-7 * size * x.abs() + 3.2e-7 * size * y.abs() <= 4.9e-7 * size
    prove lean * size >= 8.59e-7 * size
  }
}

proof fn earlier_line_is_in(p: F64, n: F64, x: F64, y: F64, c: F64, size: F64, u: F64, v: F64) {
  require stands_for_line(p, n, x, y, 0.0), stands_for_face(c, size, u, v, 0.0)
  claim if (c - p) * n >= 1.945e-6 { x * u + y * v <= -2.9e-13 }

  later_line_is_out(-p, n, -x, y, -c, size, u, -v)
}

proof fn line_stands(a: F32, d: F32, along: F64, down: F64) {
  require a.abs() <= 1.01, 8.7e-5 <= d <= 1.01, 0.004 <= F64(a).abs() + F64(d) <= 1.5
  require along.abs() <= 1.001,
    0.0 <= down <= 1.001,
    (F64(a) - along).abs() <= 7.51e-7,
    (F64(d) - down).abs() <= 4.4e-7
  claim stands_for_line(F64(a / (a.abs() + d)), F64(a).abs() + F64(d), along, down, 0.0)

  (p, n) = (F64(a / (a.abs() + d)), F64(a).abs() + F64(d))
  prove (p * n - F64(a)).abs() <= 2e-7 and p.abs() <= 1.0001
  if a < 0.0 { prove p <= 0.0 } else { prove p >= 0.0 }
  prove ((1.0 - p.abs()) * n - F64(d)).abs() <= 2.1e-7
}

proof fn face_stands(along: F64, down: F64) {
  require along.abs() <= 1.001, down.abs() <= 1.001

  spec cut = Cut.of(F32(along), F32(down))

  require cut.crossing >= least_crossing

  claim if F32(along) < 0.0 {
    stands_for_face(F64(cut.place), along.abs() + down.abs(), -along, -down, 0.0)
  } else {
    stands_for_face(F64(cut.place), along.abs() + down.abs(), along, down, 0.0)
  }

  (c, size) = (F64(cut.place), along.abs() + down.abs())
  prove 9.9e-7 <= size <= 2.01
  if F32(along) < 0.0 {
    prove -F32(down) * -1.0 == F32(down)
    share_rounds_little(along, down, -F32(down) * -1.0, down)
    prove identical(cut.place, -F32(down) * -1.0 / (F32(along).abs() + F32(down).abs()))
    prove (c * size - down).abs() <= 2.8e-7 * size
    turned_face_stands(c, size, -along, -down)
  } else {
    prove -F32(down) * 1.0 == -F32(down)
    share_rounds_little(along, down, -F32(down) * 1.0, -down)
    prove identical(cut.place, -F32(down) * 1.0 / (F32(along).abs() + F32(down).abs()))
    prove (c * size - -down).abs() <= 2.8e-7 * size
    turned_face_stands(c, size, along, down)
  }
}

proof fn share_rounds_little(along: F64, down: F64, rough: F32, exact: F64) {
  require along.abs() <= 1.001,
    down.abs() <= 1.001,
    F32(along).abs() + F32(down).abs() >= least_crossing
  require (rough == F32(down) and exact == down) or (rough == -F32(down) and exact == -down)

  spec (share, size) = (F64(rough / (F32(along).abs() + F32(down).abs())), along.abs() + down.abs())
  claim (share * size - exact).abs() <= 2.8e-7 * size and share.abs() <= 1e7

  (a, d) = (F32(along).abs(), F32(down).abs())
  size_rounds_little(along)
  size_rounds_little(down)
  prove 9.9e-7 <= size <= 2.01
  prove (F64(a + d) - size).abs() <= 1.21e-7 * size
  prove (F64(rough) - exact).abs() <= 6.1e-8 * size and F64(rough).abs() <= 1.000001 * size
  quotient_rounds_little(rough, a + d, exact, size)
}

proof fn size_rounds_little(x: F64) {
  require x.abs() <= 1.001
  claim (F64(F32(x).abs()) - x.abs()).abs() <= 6e-8 * x.abs() + 1e-20
  claim (F64(F32(x)) - x).abs() <= 6e-8 * x.abs() + 1e-20
}

proof fn quotient_rounds_little(top: F32, bottom: F32, exact: F64, size: F64) {
  require 9.9e-7 <= size <= 2.01, exact.abs() <= 1.001, top.abs() <= 1.01, 1e-6 <= bottom <= 2.1
  require (F64(bottom) - size).abs() <= 1.21e-7 * size,
    (F64(top) - exact).abs() <= 6.1e-8 * size,
    F64(top).abs() <= 1.000001 * size
  claim (F64(top / bottom) * size - exact).abs() <= 2.8e-7 * size and F64(top / bottom).abs() <= 1e7

  share = F64(top / bottom)
  if top < 0.0 { prove -1.0001 <= share <= 0.0 } else { prove 0.0 <= share <= 1.0001 }
  prove (share * F64(bottom) - F64(top)).abs() <= 6.2e-8 * size
}

proof fn turned_face_stands(c: F64, size: F64, along: F64, down: F64) {
  require -1e-30 <= along <= 1.001, down.abs() <= 1.001, 9.9e-7 <= size <= 2.01, c.abs() <= 1e7
  require (size - along.abs() - down.abs()).abs() <= 1e-15, (c * size + down).abs() <= 2.9e-7 * size
  claim stands_for_face(c, size, along, down, 0.0)

  prove (c * size).abs() <= 1.0000004 * size
  prove c.abs() <= 1.000001
  prove ((1.0 - c.abs()) * size - size + c.abs() * size).abs() <= 2e-15

  if along < 0.0 { prove along.abs() <= 1e-30 } else { prove along.abs() == along }
  prove (size - along - down.abs()).abs() <= 3e-15

  if down < 0.0 { prove down.abs() == -down } else { prove down.abs() == down }
  if c < 0.0 {
    prove c * size <= 0.0 and c.abs() * size == -c * size
    prove (-c * size - down.abs()).abs() <= 3e-7 * size
  } else {
    prove c * size >= 0.0 and c.abs() * size == c * size
    prove (c * size - down.abs()).abs() <= 3e-7 * size
  }
}

proof fn dot_by_parts(axes: Axes, direction: Vec3<F64>, along: F64, down: F64, face: Vec3<F64>) {
  require is_bounded(axes.along), is_bounded(axes.down), is_bounded(face), axes.along.z == 0.0
  require along.abs() <= 1.001, down.abs() <= 1.001, wedge.is_short(direction)

  spec made = along * (axes.along.x * face.x + axes.along.y * face.y) + down * axes.down.dot(face)
  claim if are_close(direction, axes.combined(along, down), 4e-14) {
    (direction.dot(face) - made).abs() <= 1.5e-13
  }

  claim if are_close(wedge.reversed(direction), axes.combined(along, down), 4e-14) {
    (direction.dot(face) + made).abs() <= 1.5e-13
  }

  prove (axes.combined(along, down).dot(face) - made).abs() <= 1e-14
}

// Which side of the cut a line is on, if `made` is its dot product with the face's normal.
spec fn sides_agree(place: F32, length: F32, cut: Cut, made: F64) -> Bool {
  place.abs() <= 1.001
    and cut.place.abs() <= 1.001
    and (if is_well_after(place, cut.place, length) {
      if cut.side > 0.0 { made >= 2.5e-13 } else { made <= -2.5e-13 }
    })
    and (if is_well_after(cut.place, place, length) {
      if cut.side > 0.0 { made <= -2.5e-13 } else { made >= 2.5e-13 }
    })
}

proof fn parts_decide(place: F32, length: F32, n: F64, x: F64, y: F64, u: F64, v: F64) {
  require stands_for_line(F64(place), n, x, y, 0.0),
    0.0049 <= F64(length) <= n * 1.0001,
    u.abs() <= 1.001,
    v.abs() <= 1.001

  spec cut = Cut.of(F32(u), F32(v))

  require cut.crossing >= least_crossing

  claim sides_agree(place, length, cut, x * u + y * v)

  (p, c, size) = (F64(place), F64(cut.place), u.abs() + v.abs())
  face_stands(u, v)
  well_after_by_size(place, cut.place, length, n)
  well_after_by_size(cut.place, place, length, n)
  if F32(u) < 0.0 {
    later_line_is_out(p, n, x, y, c, size, -u, -v)
    earlier_line_is_in(p, n, x, y, c, size, -u, -v)
    prove (x * -u + y * -v + (x * u + y * v)).abs() <= 1e-14
  } else {
    later_line_is_out(p, n, x, y, c, size, u, v)
    earlier_line_is_in(p, n, x, y, c, size, u, v)
  }
}

proof fn well_after_by_size(place: F32, other: F32, length: F32, n: F64) {
  require place.abs() <= 1.001,
    other.abs() <= 1.001,
    0.0049 <= F64(length) <= n * 1.0001,
    0.004 <= n <= 1.5
  claim if is_well_after(place, other, length) { (F64(place) - F64(other)) * n >= 1.945e-6 }
}

proof fn size_is_near_length(a: F32, d: F32) {
  require a.abs() <= 1.01, d.abs() <= 1.01, 0.005 <= length_of(a, d) <= 1.01

  spec (n, length) = (F64(a).abs() + F64(d).abs(), F64(length_of(a, d)))
  claim 0.004 <= n <= 1.5 and length <= n * 1.0001

  root_rounds_little(a, d)
  (x, y) = (F64(a).abs(), F64(d).abs())
  prove (x * x - F64(a) * F64(a)).abs() <= 1e-15 and (y * y - F64(d) * F64(d)).abs() <= 1e-15
  prove x * y >= 0.0 and (x - y) * (x - y) >= 0.0
  prove length * length <= 1.00001 * (n * n) and n * n <= 2.1
  prove if length > n * 1.0001 { (length - n * 1.00005) * (length + n * 1.00005) >= 0.0 }
}

proof fn rough_line_stands(rough: (F32, F32), along: F64, down: F64, length: F64) {
  require are_near(rough, along, down, length),
    0.005 <= length_of(rough.0, rough.1) <= 1.01,
    F64(rough.1.abs()) >= 8.9e-5

  spec (place, n) = (F64(place_in_fan(rough.0, rough.1)), F64(rough.0).abs() + F64(rough.1).abs())
  claim F64(length_of(rough.0, rough.1)) <= n * 1.0001 and down.abs() >= 8e-5
  claim if down < 0.0 {
    stands_for_line(place, n, -along, -down, 0.0)
  } else {
    stands_for_line(place, n, along, down, 0.0)
  }

  (a, d) = (rough.0, rough.1)
  size_is_near_length(a, d)
  if d < 0.0 {
    prove identical(d.abs(), -d) and identical((-a).abs(), a.abs())
    prove F64(-a).abs() + F64(-d) == n
    line_stands(-a, -d, -along, -down)
  } else {
    prove identical(d.abs(), d)
    prove F64(a).abs() + F64(d) == n
    line_stands(a, d, along, down)
  }
}

proof fn line_points_down(axes: Axes, line: Line, along: F64, down: F64) {
  require axes.make(line, along, down),
    is_bounded(axes.along),
    is_bounded(axes.down),
    line.direction.z <= -1e-5
  require axes.along.z == 0.0, axes.down.z <= 0.0, along.abs() <= 1.001, down.abs() <= 1.001
  claim are_close(
    if down < 0.0 { wedge.reversed(line.direction) } else { line.direction },
    axes.combined(along, down),
    4e-14,
  )
}

proof fn places_decide(a: Plane, b: Plane, axes: Axes, face: Face) {
  require a.is_sound(), b.is_sound(), axes.fit(a.normal), is_unit(face.normal)

  spec (rough, cut) = (rough_line(axes, b.normal), Cut(axes, face.normal))

  require rough.length >= 0.005, not may_be_level(rough.drop), cut.crossing >= least_crossing

  spec lets_out = face.lets_out(wedge.intersect(a, b).direction)
  claim rough.place.abs() <= 1.001 and cut.place.abs() <= 1.001 and rough.length <= 1.01
  claim if is_well_after(rough.place, cut.place, rough.length) { lets_out == (cut.side > 0.0) }
  claim if is_well_after(cut.place, rough.place, rough.length) { lets_out == (cut.side < 0.0) }

  (line, along, down) = (wedge.intersect(a, b), along_of(axes, b.normal), down_of(axes, b.normal))
  parts = parts_of(axes.along.to_f32(), axes.down.to_f32(), b.normal.to_f32())
  (u, v) = (axes.along.x * face.normal.x + axes.along.y * face.normal.y, axes.down.dot(face.normal))
  n = F64(parts.0).abs() + F64(parts.1).abs()
  line_by_parts(a, b, axes)
  rough_line_is_near(a, b, axes)
  drop_by_parts(axes, line, along, down)
  drop_is_near(parts.1, down, axes.down.z, -line.direction.z)
  prove rough.length <= 1.01 and line.direction.z <= -1e-5 and F64(parts.1.abs()) >= 8.9e-5
  face_parts_are_small(axes, face.normal)
  rough_line_stands(parts, along, down, line.length)
  line_points_down(axes, line, along, down)
  dot_by_parts(axes, line.direction, along, down, face.normal)
  if down < 0.0 {
    parts_decide(rough.place, rough.length, n, -along, -down, u, v)
    turning_negates(along, down, u, v)
  } else {
    parts_decide(rough.place, rough.length, n, along, down, u, v)
  }
}

proof fn face_parts_are_small(axes: Axes, face: Vec3<F64>) {
  require is_unit(axes.along), is_unit(axes.down), axes.along.z == 0.0, is_unit(face)
  claim (axes.along.x * face.x + axes.along.y * face.y).abs() <= 1.001
    and axes.down.dot(face).abs() <= 1.001
}

proof fn turning_negates(x: F64, y: F64, u: F64, v: F64) {
  require x.abs() <= 1.001, y.abs() <= 1.001, u.abs() <= 1.001, v.abs() <= 1.001
  claim (-x * u + -y * v + (x * u + y * v)).abs() <= 1e-14
}
