// Why 32-bit rounding can't change what the fan decides about a line.
part of fan

// The two parts of a line in 64 bits.
spec fn along_of(axes: Axes, other: Vec3<F64>) -> F64 { axes.down.dot(other) }
spec fn down_of(axes: Axes, other: Vec3<F64>) -> F64 { -axes.along.dot(other) }

spec fn rough_line(axes: Axes, other: Vec3<F64>) -> RoughLine {
  RoughLine(axes.along.to_f32(), axes.down.to_f32(), other.to_f32())
}

spec fn Axes.combined(self, along: F64, down: F64) -> Vec3<F64> {
  @along.scale(along) + @down.scale(down)
}

spec fn are_close(u: Vec3<F64>, v: Vec3<F64>, most: F64) -> Bool {
  (u.x - v.x).abs() <= most and (u.y - v.y).abs() <= most and (u.z - v.z).abs() <= most
}

proof fn cross_by_parts(axes: Axes, normal: Vec3<F64>, other: Vec3<F64>) {
  require axes.fit(normal), is_bounded(normal), is_bounded(other)
  claim are_close(
    normal.cross(other),
    axes.combined(along_of(axes, other), down_of(axes, other)),
    2e-14,
  )
}

proof fn length_by_parts(axes: Axes, along: F64, down: F64, line: Vec3<F64>) {
  require is_unit(axes.along), is_unit(axes.down), axes.along.dot(axes.down).abs() <= 4e-15
  require along.abs() <= 1.001,
    down.abs() <= 1.001,
    wedge.is_short(line),
    are_close(line, axes.combined(along, down), 2e-14)
  claim (line.dot(line) - along * along - down * down).abs() <= 1e-12

  made = axes.combined(along, down)
  prove (made.dot(made) - along * along - down * down).abs() <= 1e-13
  prove (made.dot(made) - line.dot(line)).abs() <= 5e-13
}

// Whether 32-bit parts are as near as rounding leaves them to those of a line of this length.
spec fn are_near(rough: (F32, F32), along: F64, down: F64, length: F64) -> Bool {
  along.abs() <= 1.001
    and down.abs() <= 1.001
    and 0.0 <= length <= 1.001
    and rough.0.abs() <= 1.01
    and rough.1.abs() <= 1.01
    and (length * length - along * along - down * down).abs() <= 3e-12
    and (F64(rough.0) - along).abs() <= 7.5e-7
    and (F64(rough.1) - down).abs() <= 4.3e-7
}

proof fn parts_round_little(axes: Axes, other: Vec3<F64>) {
  require is_bounded(axes.along), is_bounded(axes.down), is_bounded(other), axes.along.z == 0.0

  spec parts = parts_of(axes.along.to_f32(), axes.down.to_f32(), other.to_f32())
  claim (F64(parts.0) - along_of(axes, other)).abs() <= 7.5e-7
  claim (F64(parts.1) - down_of(axes, other)).abs() <= 4.3e-7
  claim parts.0.abs() <= 4.0 and parts.1.abs() <= 4.0
}

proof fn part_is_no_longer(part: F64, other: F64, length: F64) {
  require part.abs() <= 1.001, other.abs() <= 1.001, 8e-5 <= length <= 1.001
  require (length * length - part * part - other * other).abs() <= 3.1e-12
  claim part.abs() <= length + 3e-8

  prove if part.abs() > length + 3e-8 { (part.abs() - length) * (part.abs() + length) >= 4e-12 }
}

proof fn square_moves_little(rough: F64, exact: F64, length: F64, most: F64) {
  require rough.abs() <= 1.01, exact.abs() <= length + 3e-8, 8e-5 <= length <= 1.001
  require (rough - exact).abs() <= most, 0.0 <= most <= 7.5e-7
  claim (rough * rough - exact * exact).abs() <= 2.02 * most * length + 1e-13

  prove (rough + exact).abs() <= 2.015 * length
  prove ((rough - exact) * (rough + exact)).abs() <= most * (2.015 * length) + 1e-14
}

proof fn root_rounds_little(along: F32, down: F32) {
  require along.abs() <= 1.01, down.abs() <= 1.01

  spec (root, square) =
    (F64(length_of(along, down)), F64(along) * F64(along) + F64(down) * F64(down))
  claim 0.0 <= root <= 1.5 and (root * root - square).abs() <= 3e-7 * square + 1e-14
}

proof fn length_is_near(rough: (F32, F32), along: F64, down: F64, length: F64) {
  require are_near(rough, along, down, length)

  spec root = F64(length_of(rough.0, rough.1))
  claim if length >= 8e-5 { (root - length).abs() <= 1.5e-6 } else { root <= 0.001 }

  (a, d) = (F64(rough.0), F64(rough.1))
  if length >= 8e-5 {
    part_is_no_longer(along, down, length)
    part_is_no_longer(down, along, length)
    square_moves_little(a, along, length, 7.5e-7)
    square_moves_little(d, down, length, 4.3e-7)
  } else {
    prove length * length <= 7e-9
    prove along.abs() <= 1e-4 and down.abs() <= 1e-4
    prove a.abs() <= 2e-4 and d.abs() <= 2e-4
  }
}

// Whether a line is made of these two parts, one way up or the other.
spec fn Axes.make(self, line: Line, along: F64, down: F64) -> Bool {
  made = @combined(along, down)
  wedge.is_short(line.direction)
    and line.direction.z <= 0.0
    and (are_close(line.direction, made, 4e-14)
      or are_close(wedge.reversed(line.direction), made, 4e-14))
}

proof fn close_in_two_steps(u: Vec3<F64>, v: Vec3<F64>, w: Vec3<F64>) {
  require wedge.is_short(u),
    wedge.is_short(v),
    are_close(v, w, 2e-14),
    w.x.abs() <= 3.0,
    w.y.abs() <= 3.0,
    w.z.abs() <= 3.0
  claim if wedge.is_near(u, v) { are_close(u, w, 4e-14) }
  claim if wedge.is_near(u, wedge.reversed(v)) { are_close(wedge.reversed(u), w, 4e-14) }
}

proof fn line_by_parts(a: Plane, b: Plane, axes: Axes) {
  require a.is_sound(), b.is_sound(), axes.fit(a.normal)

  spec (line, along, down) =
    (wedge.intersect(a, b), along_of(axes, b.normal), down_of(axes, b.normal))
  claim axes.make(line, along, down)
  claim are_near(
    parts_of(axes.along.to_f32(), axes.down.to_f32(), b.normal.to_f32()),
    along,
    down,
    line.length,
  )

  usual = a.normal.cross(b.normal)
  wedge.line_is_near_the_cross(a, b)
  wedge.dot_is_at_most_one(axes.along, b.normal)
  wedge.dot_is_at_most_one(axes.down, b.normal)
  cross_by_parts(axes, a.normal, b.normal)
  length_by_parts(axes, along, down, usual)
  close_in_two_steps(line.direction, usual, axes.combined(along, down))
  parts_round_little(axes, b.normal)
  parts_are_near(
    parts_of(axes.along.to_f32(), axes.down.to_f32(), b.normal.to_f32()),
    along,
    down,
    line.length,
    usual.dot(usual),
  )
}

proof fn parts_are_near(rough: (F32, F32), along: F64, down: F64, length: F64, square: F64) {
  require along.abs() <= 1.001, down.abs() <= 1.001, 0.0 <= length <= 1.001, square.abs() <= 20.0
  require rough.0.abs() <= 4.0, rough.1.abs() <= 4.0
  require (length * length - square).abs() <= 1e-12,
    (square - along * along - down * down).abs() <= 1e-12
  require (F64(rough.0) - along).abs() <= 7.5e-7, (F64(rough.1) - down).abs() <= 4.3e-7
  claim are_near(rough, along, down, length)
}

proof fn drop_by_parts(axes: Axes, line: Line, along: F64, down: F64) {
  require axes.make(line, along, down), is_bounded(axes.along), is_bounded(axes.down)
  require axes.along.z == 0.0, axes.down.z <= 0.0, along.abs() <= 1.001, down.abs() <= 1.001
  claim (-line.direction.z - down.abs() * -axes.down.z).abs() <= 2e-13

  prove (axes.combined(along, down).z - down * axes.down.z).abs() <= 1e-15
  prove down.abs() * -axes.down.z >= 0.0

  if down < 0.0 {
    prove (down.abs() * -axes.down.z - down * axes.down.z).abs() <= 1e-15
  } else {
    prove (down.abs() * -axes.down.z + down * axes.down.z).abs() <= 1e-15
  }
}

proof fn sizes_are_near(rough: F32, exact: F64) {
  require rough.abs() <= 2.0, exact.abs() <= 2.0, (F64(rough) - exact).abs() <= 4.3e-7
  claim (F64(rough.abs()) - exact.abs()).abs() <= 4.4e-7

  if rough < 0.0 {
    prove F64(rough.abs()) == -F64(rough)
    if exact < 0.0 { prove exact.abs() == -exact } else { prove exact.abs() == exact }
  } else {
    prove F64(rough.abs()) == F64(rough)
    if exact < 0.0 { prove exact.abs() == -exact } else { prove exact.abs() == exact }
  }
}

proof fn drop_is_near(rough: F32, down: F64, z: F64, drop: F64) {
  require rough.abs() <= 1.01, down.abs() <= 1.001, -1.0 <= z <= 0.0, drop.abs() <= 2.0
  require (F64(rough) - down).abs() <= 4.3e-7, (drop - down.abs() * -z).abs() <= 2e-13
  claim (F64(rough.abs() * -F32(z)) - drop).abs() <= 6e-7
  claim 0.0 <= rough.abs() * -F32(z) <= 1.02
    and F64(rough.abs() * -F32(z)) <= F64(rough.abs()) + 1e-7

  sizes_are_near(rough, down)
}

// Whether a rough line's length and drop are near enough to the true ones.
spec fn RoughLine.is_near(self, line: Line) -> Bool {
  0.0 <= @length <= 1.5
    and 0.0 <= @drop <= 1.02
    and 0.0 <= line.length <= 1.001
    and line.direction.z.abs() <= 2.0
    and (F64(@drop) - -line.direction.z).abs() <= 6e-7
    and if line.length >= 8e-5 {
      (F64(@length) - line.length).abs() <= 1.5e-6
    } else {
      F64(@length) <= 0.001
    }
}

proof fn rough_line_is_near(a: Plane, b: Plane, axes: Axes) {
  require a.is_sound(), b.is_sound(), axes.fit(a.normal)
  claim rough_line(axes, b.normal).is_near(wedge.intersect(a, b))

  (line, along, down) = (wedge.intersect(a, b), along_of(axes, b.normal), down_of(axes, b.normal))
  parts = parts_of(axes.along.to_f32(), axes.down.to_f32(), b.normal.to_f32())
  line_by_parts(a, b, axes)
  root_rounds_little(parts.0, parts.1)
  length_is_near(parts, along, down, line.length)
  drop_by_parts(axes, line, along, down)
  drop_is_near(parts.1, down, axes.down.z, -line.direction.z)
}

proof fn near_lines_agree(rough: RoughLine, line: Line, cutoff: Cutoff, friction_sine: F64) {
  require rough.is_near(line), friction_sine.abs() <= 1.0
  claim rough.agrees_with(line, cutoff, friction_sine)

  if rough.length > rough_limits(cutoff).1 {
    prove line.length >= 8e-5
    prove (
      F64(spare(F32(friction_sine), rough.length, rough.drop))
        - (line.length * friction_sine + line.direction.z)
    ).abs() <= 2.9e-6
    prove line.length * wedge.level_sine <= wedge.level_sine + 1e-7
  }
}
