// Why the rough test drops no pair that can slide.
part of sliders

proof fn emerging_scores(line: Line, along: Vec3<F64>, face: Face) {
  require wedge.is_near(line.direction, along)
    or wedge.is_near(line.direction, wedge.reversed(along))
  require wedge.is_short(line.direction), wedge.is_short(along), along.dot(along) <= 1.0001
  require line.direction.z <= 0.0, 0.0 <= line.length <= 1.001, wedge.is_unit(face.normal)
  claim if line.emerges_from(face) { -along.z * along.dot(face.normal) >= -8.8e-5 }

  wedge.dot_is_at_most_one(along, face.normal)
  if line.is_level() {
    prove along.z.abs() <= 8.75e-5
  } else if wedge.is_near(line.direction, along) {
    prove (line.direction.dot(face.normal) - along.dot(face.normal)).abs() <= 1e-12
  } else {
    prove (line.direction.dot(face.normal) + along.dot(face.normal)).abs() <= 1e-12
  }
}

proof fn steep_scores(drop: F64, length: F64, friction_sine: F64, weaker: F64) {
  require 0.0 <= drop <= 2.0, 0.0 <= length <= 1.001, -1e-4 <= friction_sine <= 1.0
  require 0.0 <= weaker <= friction_sine * friction_sine + 1e-7
  claim if drop >= length * friction_sine { drop * drop - weaker * (length * length) >= -1e-6 }

  prove weaker * (length * length) <= (length * friction_sine) * (length * friction_sine) + 2e-7
}

proof fn rounding_moves_little(a: Vec3<F64>, b: Vec3<F64>, f: Vec3<F64>, weaker: F32) {
  require wedge.is_bounded(a), wedge.is_bounded(b), wedge.is_bounded(f), 0.0 <= weaker <= 1.001
  require -a.cross(b).z * a.cross(b).dot(f) >= -8.8e-5
  require a.cross(b).z * a.cross(b).z + F64(weaker) * (a.dot(b) * a.dot(b) - 1.0) >= -2e-6
  claim score(a.to_f32(), b.to_f32(), weaker, f.cross(a).to_f32()) > -leeway
}

spec fn weaker_of(a: Plane, b: Plane) -> F32 {
  lesser(F32(friction_square(b)), F32(friction_square(a)))
}

proof fn able_pairs_pass(a: Plane, b: Plane, face: Face, cutoff: Cutoff) {
  require a.is_sound(), b.is_sound(), wedge.is_unit(face.normal)
  claim if wedge.intersect(a, b).is_able(face, cutoff) {
    score(
      a.normal.to_f32(),
      b.normal.to_f32(),
      weaker_of(a, b),
      face.normal.cross(a.normal).to_f32(),
    ) > -leeway
  }

  (line, along) = (wedge.intersect(a, b), a.normal.cross(b.normal))
  if line.is_able(face, cutoff) {
    wedge.line_is_near_the_cross(a, b)
    weaker_is_least(a, b)
    prove a.normal.dot(b.normal).abs() <= 3.1
    drop_is_near(line.direction, along)
    emerging_scores(line, along, face)
    steep_scores(-line.direction.z, line.length, line.friction_sine, F64(weaker_of(a, b)))
    same_excess(
      -line.direction.z,
      line.length,
      along.z,
      a.normal.dot(b.normal),
      F64(weaker_of(a, b)),
    )
    rounding_moves_little(a.normal, b.normal, face.normal, weaker_of(a, b))
  }
}

proof fn weaker_is_least(a: Plane, b: Plane) {
  require -1e-4 <= a.friction_sine <= 1.0, -1e-4 <= b.friction_sine <= 1.0

  spec lower = min(a.friction_sine, b.friction_sine)
  claim 0.0 <= weaker_of(a, b) <= 1.001 and F64(weaker_of(a, b)) <= lower * lower + 1e-7
}

proof fn same_excess(drop: F64, length: F64, z: F64, alignment: F64, weaker: F64) {
  require 0.0 <= drop <= 2.0,
    0.0 <= length <= 1.001,
    0.0 <= weaker <= 1.001,
    alignment.abs() <= 3.1,
    z.abs() <= 2.0
  require (drop - z).abs() <= 1e-13 or (drop + z).abs() <= 1e-13
  require (length * length + alignment * alignment - 1.0).abs() <= 1e-11
  require drop * drop - weaker * (length * length) >= -1e-6
  claim z * z + weaker * (alignment * alignment - 1.0) >= -2e-6
}

spec fn Block.holds(self, k: Int, plane: Plane) -> Bool {
  0 <= k < block_size
    and identical(vec3(@x[k], @y[k], @z[k]), plane.normal.to_f32())
    and identical(@friction_square[k], F32(friction_square(plane)))
}

spec fn Candidates.is_able(self, i: Int, plane: Plane, face: Face, cutoff: Cutoff) -> Bool {
  0 <= i < capacity and wedge.verdict_on(plane, @plane_at(i), face, cutoff) == :able
}

// Whether a block's mask has only wanted lanes, and all of those that can slide.
spec fn covers(
  mask: u64,
  rock: Rock,
  face: Face,
  first: Int,
  from: Int,
  start: Int,
  end: Int,
) -> Bool {
  every k in 0..block_size {
    if start <= from + k < end {
      has_bit(mask, k) or not can_slide(rock, face, first, from + k)
    } else {
      not has_bit(mask, k)
    }
  }
}

spec fn without_lowest(mask: u64, n: Int) -> u64 {
  if n <= 0 { mask } else { masks.clear_first_set_bit(without_lowest(mask, n - 1)) }
}

spec fn nth_bit(mask: u64, n: Int) -> Int { masks.first_set_bit(without_lowest(mask, n)) }

proof fn clearing_drops_one(mask: u64) {
  claim (mask == 0) == (mask.count_ones() == 0)
  claim if mask != 0 {
    masks.clear_first_set_bit(mask).count_ones() == mask.count_ones() - 1
  }
}

proof fn first_bits(mask: u64, n: Int) {
  require 0 <= n <= mask.count_ones()
  decreases n

  spec left = without_lowest(mask, n)
  claim left.count_ones() == mask.count_ones() - n
  claim every k in 0..64 {
    has_bit(left, k) == (has_bit(mask, k) and (n == 0 or k > nth_bit(mask, n - 1)))
  }

  claim every i in 0..n { has_bit(mask, nth_bit(mask, i)) }
  claim every j in 0..n {
    every i in 0..j { nth_bit(mask, i) < nth_bit(mask, j) }
  }

  claim every k in 0..64 {
    if has_bit(mask, k) and not has_bit(left, k) {
      any i in 0..n { nth_bit(mask, i) == k }
    }
  }

  if n > 0 {
    first_bits(mask, n - 1)
    clearing_drops_one(without_lowest(mask, n - 1))
  }
}

proof fn block_is_included(
  before: [Size],
  after: [Size],
  mask: u64,
  rock: Rock,
  face: Face,
  first: Int,
  from: Int,
  start: Int,
  end: Int,
) {
  require includes_all(before, rock, face, first, start, from),
    covers(mask, rock, face, first, from, start, end),
    from < end
  require after.size == before.size + mask.count_ones(),
    every i in 0..before.size { after[i] == before[i] }
  require every i in before.size..after.size { after[i] == from + nth_bit(mask, i - before.size) }
  claim includes_all(after, rock, face, first, start, min(from + block_size, end))

  first_bits(mask, mask.count_ones())
  clearing_drops_one(without_lowest(mask, mask.count_ones()))

  prove every second in from..min(from + block_size, end) {
    if has_bit(mask, second - from) { after.any(each => each == second) }
  }
}

proof fn drop_is_near(d: Vec3<F64>, along: Vec3<F64>) {
  require wedge.is_short(d), wedge.is_short(along)
  claim if wedge.is_near(d, along) { (-d.z + along.z).abs() <= 1e-13 }
  claim if wedge.is_near(d, wedge.reversed(along)) { (-d.z - along.z).abs() <= 1e-13 }
}
