// Finds the pairs that can slide out of one wall, and their trends and plunges, with SIMD.
//
// A rough test in 32-bit lanes drops the pairs that clearly can't. The rest get the plain rule.
part proofs/sliders

import masks
import vectors { Vec3, vec3 }
import ./wedge { Cutoff, Face, Line, Plane, Rock }

const block_size = 64
type BlockLanes = [F32; block_size]

// The planes of 64 fractures, one in each lane.
data Block { x: BlockLanes, y: BlockLanes, z: BlockLanes, friction_square: BlockLanes }

pub type Sieve { blocks: List<Block> }

pub spec fn Sieve.is_for(self, rock: Rock) -> Bool {
  every j, plane in rock.planes {
    j / block_size < @blocks.size and @blocks[j / block_size].holds(j % block_size, plane)
  }
}

// The last block is padded with zeros.
fn lanes_of(planes: [Plane], part: fn(Plane) -> F64) -> BlockLanes {
  require planes.size <= block_size
  claim every k, plane in planes { identical(result[k], F32(part(plane))) }

  var parts: BlockLanes = [0.0; block_size]
  for k, plane in planes { parts[k] = F32(part(plane)) }
  parts
}

fn friction_square(plane: Plane) -> F64 { plane.friction_sine * plane.friction_sine }

fn Block.new(planes: [Plane]) -> Block {
  require planes.size <= block_size
  claim every k, plane in planes { result.holds(k, plane) }

  Block {
    x: lanes_of(planes, plane => plane.normal.x),
    y: lanes_of(planes, plane => plane.normal.y),
    z: lanes_of(planes, plane => plane.normal.z),
    friction_square: lanes_of(planes, friction_square),
  }
}

pub fn Sieve.new(rock: Rock) -> Sieve {
  claim result.is_for(rock)

  var blocks = List<Block>()
  for b in 0..rock.planes.size.ceil_div(block_size) {
    planes = rock.planes[b * block_size..].first_items(block_size)

    blocks.push(Block(planes))
  }

  Sieve { blocks }
}

// It's far more than 32-bit rounding can add, and enough to let every level line through.
const leeway: F32 = 1e-4

inline fn lesser<T: Ordered + Plain>(a: T, b: T) -> T {
  if a < b { a } else { b }
}

// It's above `-leeway` if a pair may be steep enough and come out of the face. `across` is the
// face's normal crossed with the first plane's, and `weaker` the square of the lower friction's
// sine.
inline fn score(plane: Vec3<F32>, other: Vec3<F32>, weaker: F32, across: Vec3<F32>) -> F32 {
  down = plane.y.mul_add(other.x, -plane.x * other.y)
  alignment = plane.x.mul_add(other.x, plane.y.mul_add(other.y, plane.z * other.z))
  outward = across.x.mul_add(other.x, across.y.mul_add(other.y, across.z * other.z))
  excess = down.mul_add(down, weaker * alignment.mul_add(alignment, -1.0))
  lesser(excess, down * outward)
}

// The lanes whose pairs with `plane` may slide.
inline fn Block.may_slide(self, plane: Vec3<F32>, friction_square: F32, across: Vec3<F32>) -> u64 {
  claim every k in 0..block_size {
    has_bit(result, k)
      == (score(
        plane,
        vec3(@x[k], @y[k], @z[k]),
        lesser(@friction_square[k], friction_square),
        across,
      ) > -leeway)
  }

  var scores: BlockLanes = [0.0; block_size]
  for k in 0..block_size {
    weaker = lesser(@friction_square[k], friction_square)
    scores[k] = score(plane, vec3(@x[k], @y[k], @z[k]), weaker, across)
  }

  masks.bitmask_x64(k => scores[k] > -leeway)
}

fn lanes_below(count: Int) -> u64 {
  claim every k in 0..block_size { has_bit(result, k) == (k < count) }

  if count <= 0 { 0 } else if count >= block_size { ~u64(0) } else { (u64(1) << count) - 1 }
}

// atan(t) / t in hundredths of a degree, for t from 0 to 1, as a polynomial in t². The highest
// power is first.
const arctangent_terms = [
  6.0596442, -40.2827687, 125.5519314, -251.6912535, 383.0384158, -503.3459029, 633.1625545,
  -818.1021437, 1145.8902713, -1909.8586958, 5729.5779488,
]

// How many hundredths of a degree `angle` may be out by, with room to spare.
const angle_slack = 1e-4

// atan(rise / run) in hundredths of a degree, for lengths that aren't negative. It's NaN if both
// are 0. A polynomial can run in lanes.
inline fn angle(rise: F64, run: F64) -> F64 {
  t = lesser(run, rise) / (if rise > run { rise } else { run })
  var ratio = arctangent_terms[0]
  for i in 1..arctangent_terms.size { ratio = ratio.mul_add(t * t, arctangent_terms[i]) }
  if rise > run { 9000.0 - t * ratio } else { t * ratio }
}

inline fn trend_of(x: F64, y: F64) -> F64 {
  acute = angle(x.abs(), y.abs())
  eastward = if y < 0.0 { 18_000.0 - acute } else { acute }
  if x < 0.0 { 36_000.0 - eastward } else { eastward }
}

// These stand in for an angle.
pub const unsure = 36_001  // The plain code has to work it out.
pub const cannot_slide = 36_002

// Just west of north, a trend may come out as either 360 or 0, so that's unsure too.
inline fn rounded(hundredths: F64) -> F64 {
  claim result <= F64(unsure)

  nearest = hundredths.round_half_even()
  is_sure =
    ((hundredths - nearest).abs() < 0.5 - angle_slack) & (hundredths < 36_000.0 - angle_slack)
  if is_sure { nearest } else { F64(unsure) }
}

const capacity = 256
const lanes = 16

// Fractures that may slide with one other. The angles are in hundredths of a degree, and a plunge
// is `cannot_slide` if the plain rule says so.
pub type Candidates {
  pub readonly size: Int where 0 <= it <= capacity = 0,
  pub readonly second: [Size; capacity] = [0; capacity],
  pub readonly trend: [u16; capacity] = [0; capacity],
  pub readonly plunge: [u16; capacity] = [0; capacity],
  x: [F64; capacity] = [0.0; capacity],
  y: [F64; capacity] = [0.0; capacity],
  z: [F64; capacity] = [0.0; capacity],
  friction_sine: [F64; capacity] = [0.0; capacity],
}

pub fn Candidates.new() -> Candidates { Candidates {} }

// Whether the candidates are in order, and those that aren't marked `cannot_slide` are just the
// fractures from `start` up to `end` that are able to slide with `first`.
pub spec fn Candidates.are_right(
  self,
  rock: Rock,
  face: Face,
  first: Size,
  start: Int,
  end: Int,
) -> Bool {
  first < rock.planes.size
    and end <= rock.planes.size
    and includes_all(@second[..@size], rock, face, first, start, end)
    and every i in 0..@size {
      (@plunge[i] != cannot_slide) == can_slide(rock, face, first, @second[i])
    }
}

spec fn can_slide(rock: Rock, face: Face, first: Int, second: Int) -> Bool {
  0 <= first < rock.planes.size
    and 0 <= second < rock.planes.size
    and wedge.verdict_on(rock.planes[first], rock.planes[second], face, rock.cutoff) == :able
}

spec fn includes_all(
  seconds: [Size],
  rock: Rock,
  face: Face,
  first: Int,
  start: Int,
  end: Int,
) -> Bool {
  (every second in seconds { start <= second < end })
    and (every j in 0..seconds.size {
      every i in 0..j { seconds[i] < seconds[j] }
    })
    and every second in start..end {
      if can_slide(rock, face, first, second) { seconds.any(each => each == second) }
    }
}

// The lanes past `size` hold earlier candidates, and nothing reads their answers. Three short loops
// overlap better than one long one.
simd fn Candidates.judge(edit self, plane: Plane, face: Face, cutoff: Cutoff) {
  claim @size == old @size and @second == old @second
  claim every i in 0..@size {
    (@plunge[i] != cannot_slide) == (old self).is_able(i, plane, face, cutoff)
  }

  vectors = @size.ceil_div(lanes)
  for v in 0..vectors {
    invariant every i in v * lanes..capacity { identical(@plane_at(i), (old self).plane_at(i)) }

    var x = [0.0; lanes], y = [0.0; lanes], down = [0.0; lanes]
    for k in 0..lanes {
      line = wedge.intersect(plane, @plane_at(v * lanes + k))
      (x[k], y[k]) = (line.direction.x, line.direction.y)
      down[k] = if line.is_able(face, cutoff) { line.direction.z.abs() } else { -1.0 }
    }

    for k in 0..lanes {
      invariant every i in 0..v * lanes + k {
        (not (@z[i] < 0.0)) == (old self).is_able(i, plane, face, cutoff)
      }

      invariant every i in (v + 1) * lanes..capacity {
        identical(@plane_at(i), (old self).plane_at(i))
      }

      (@x[v * lanes + k], @y[v * lanes + k], @z[v * lanes + k]) = (x[k], y[k], down[k])
    }
  }

  for v in 0..vectors {
    for k in 0..lanes {
      i = v * lanes + k
      @trend[i] = u16(rounded(trend_of(@x[i], @y[i])).to_int_clamped(0, cannot_slide))
    }
  }

  for v in 0..vectors {
    for k in 0..lanes {
      i = v * lanes + k
      @plunge[i] = plunge_of(@x[i], @y[i], @z[i])
    }
  }
}

// `down` is negative for a pair that can't slide.
inline fn plunge_of(x: F64, y: F64, down: F64) -> u16 {
  claim (result == cannot_slide) == (down < 0.0)

  plunge = rounded(angle(down, (x * x + y * y).sqrt()))
  u16((if down < 0.0 { F64(cannot_slide) } else { plunge }).to_int_clamped(0, cannot_slide))
}

inline fn Candidates.plane_at(self, i: Size) -> Plane {
  Plane { normal: vec3(@x[i], @y[i], @z[i]), friction_sine: @friction_sine[i] }
}

// Puts `from` plus the place of each of the mask's bits after the first `size` slots, and returns
// how many there were.
inline fn put_bits(edit slots: [Size; capacity], size: Size, mask: u64, from: Size) -> Size {
  proved require size <= capacity - block_size
  claim result == mask.count_ones()
  claim every i in 0..size { slots[i] == (old slots)[i] }
  claim every i in size..size + result { slots[i] == from + nth_bit(mask, i - size) }

  // Writing 16 at a time, whether or not there are that many, saves a hard-to-predict branch.
  var left = mask
  found = mask.count_ones()
  for v in 0..found.ceil_div(lanes) {
    invariant left == without_lowest(mask, v * lanes)

    for k in 0..lanes {
      invariant left == without_lowest(mask, v * lanes + k)
      invariant every i in size..size + v * lanes + k { slots[i] == from + nth_bit(mask, i - size) }

      slots[size + v * lanes + k] = from + masks.first_set_bit(left)
      left = masks.clear_first_set_bit(left)
    }
  }

  found
}

// The lanes of the block that begins at `from`, whose pairs with `first` are wanted and may slide.
inline fn Sieve.passing(
  self,
  rock: Rock,
  face: Face,
  first: Size,
  from: Size,
  start: Size,
  end: Size,
) -> u64 {
  proved require @is_for(rock) and wedge.is_unit(face.normal) and from % block_size == 0
  proved require first < rock.planes.size and from < end <= rock.planes.size
  claim covers(result, rock, face, first, from, start, end)

  plane = rock.planes[first]
  (normal, across) = (plane.normal.to_f32(), face.normal.cross(plane.normal).to_f32())
  block = @blocks[from / block_size]
  may_slide = block.may_slide(normal, F32(friction_square(plane)), across)
  prove every k in 0..min(block_size, end - from) {
    if can_slide(rock, face, first, from + k) { has_bit(may_slide, k) }
  } by {
    prove block.holds(k, rock.planes[from + k])
    able_pairs_pass(plane, rock.planes[from + k], face, rock.cutoff)
  }

  may_slide & lanes_below(end - from) & ~lanes_below(start - from)
}

// Looks at the pairs of `first` with the fractures from `start` up to `end`, until it's nearly
// full. Returns where it stopped.
pub simd fn Candidates.find(
  edit self,
  sieve: Sieve,
  rock: Rock,
  face: Face,
  first: Size,
  start: Size,
  end: Size,
) -> Size {
  require first < rock.planes.size, start < end <= rock.planes.size
  proved require sieve.is_for(rock) and wedge.is_unit(face.normal)
  claim start < result <= end and @are_right(rock, face, first, start, result)

  var size: Size = 0, from: Size = start / block_size * block_size
  while from < end and size <= capacity - block_size {
    invariant includes_all(@second[..size], rock, face, first, start, min(from, end))

    mask = sieve.passing(rock, face, first, from, start, end)
    spec before = @second[..size]
    size += put_bits(edit @second, size, mask, from)
    proof block_is_included(before, @second[..size], mask, rock, face, first, from, start, end)
    from += block_size
  }

  planes = rock.planes[..]
  for i in 0..size {
    other = planes[@second[i]]
    (@x[i], @y[i], @z[i]) = (other.normal.x, other.normal.y, other.normal.z)
    @friction_sine[i] = other.friction_sine
  }

  @size = size
  @judge(planes[first], face, rock.cutoff)
  min(from, end)
}
