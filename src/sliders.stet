// Finds the pairs that can slide out of one wall, and their trends and plunges, with SIMD.
//
// A rough test in 32-bit lanes drops the pairs that clearly can't. The rest get the plain rule.
import masks
import vectors { Vec3, vec3 }
import ./wedge { Cutoff, Face, Line, Plane, Rock }

const block_size = 64
type Row = [F32; block_size]

// 64 fractures, with a row for each part of their planes.
data Block { x: Row, y: Row, z: Row, friction_square: Row }

pub type Sieve { blocks: List<Block> }

// The last block is padded with zeros.
fn row_of(planes: [Plane], part: fn(Plane) -> F64) -> Row {
  var row: Row = [0.0; block_size]
  for k, plane in planes { row[k] = F32(part(plane)) }
  row
}

fn friction_square(plane: Plane) -> F64 { plane.friction_sine * plane.friction_sine }

pub fn Sieve.new(rock: Rock) -> Sieve {
  Sieve {
    blocks: rock.planes.chunks(block_size).map(planes => Block {
      x: row_of(planes, plane => plane.normal.x),
      y: row_of(planes, plane => plane.normal.y),
      z: row_of(planes, plane => plane.normal.z),
      friction_square: row_of(planes, friction_square),
    }),
  }
}

// It's far more than 32-bit rounding can add, and enough to let every level line through.
const leeway: F32 = 1e-4

inline fn lesser<T: Ordered + Plain>(a: T, b: T) -> T {
  if a < b { a } else { b }
}

// The lanes whose pairs with `plane` may be steep enough and come out of the face. `across` is the
// face's normal crossed with the plane's.
inline fn Block.may_slide(self, plane: Vec3<F32>, friction_square: F32, across: Vec3<F32>) -> u64 {
  var scores: Row = [0.0; block_size]
  for k in 0..block_size {
    (x, y, z) = (@x[k], @y[k], @z[k])
    down = plane.y.mul_add(x, -plane.x * y)
    alignment = plane.x.mul_add(x, plane.y.mul_add(y, plane.z * z))
    outward = across.x.mul_add(x, across.y.mul_add(y, across.z * z))
    weaker = lesser(@friction_square[k], friction_square)
    excess = down.mul_add(down, weaker * alignment.mul_add(alignment, -1.0))
    scores[k] = lesser(excess, down * outward)
  }

  masks.bitmask_x64(k => scores[k] > -leeway)
}

fn lanes_below(count: Int) -> u64 {
  if count <= 0 { 0 } else if count >= block_size { ~u64(0) } else { (u64(1) << count) - 1 }
}

// atan(t) / t in hundredths of a degree, for t from 0 to 1, as a polynomial in t². The highest
// power is first.
const arctangent_terms = [
  6.0596442, -40.2827687, 125.5519314, -251.6912535, 383.0384158, -503.3459029, 633.1625545,
  -818.1021437, 1145.8902713, -1909.8586958, 5729.5779488,
]

// How many hundredths of a degree `angle` may be out by, with room to spare.
const angle_slack = 1e-4

// atan(rise / run) in hundredths of a degree, for lengths that aren't negative. It's NaN if both
// are 0. A polynomial can run in lanes.
inline fn angle(rise: F64, run: F64) -> F64 {
  t = lesser(run, rise) / (if rise > run { rise } else { run })
  var ratio = arctangent_terms[0]
  for i in 1..arctangent_terms.size { ratio = ratio.mul_add(t * t, arctangent_terms[i]) }
  if rise > run { 9000.0 - t * ratio } else { t * ratio }
}

inline fn trend_of(x: F64, y: F64) -> F64 {
  acute = angle(x.abs(), y.abs())
  eastward = if y < 0.0 { 18_000.0 - acute } else { acute }
  if x < 0.0 { 36_000.0 - eastward } else { eastward }
}

// These stand in for an angle.
pub const unsure = 36_001  // The plain code has to work it out.
pub const cannot_slide = 36_002

// Just west of north, a trend may come out as either 360 or 0, so that's unsure too.
inline fn rounded(hundredths: F64) -> F64 {
  nearest = hundredths.round_half_even()
  is_sure =
    ((hundredths - nearest).abs() < 0.5 - angle_slack) & (hundredths < 36_000.0 - angle_slack)
  if is_sure { nearest } else { F64(unsure) }
}

const capacity = 256
const lanes = 16

// Fractures that may slide with one other. The angles are in hundredths of a degree, and a plunge
// is `cannot_slide` if the plain rule says so.
pub type Candidates {
  pub readonly size: Int where 0 <= it <= capacity = 0,
  pub readonly second: [Size; capacity] = [0; capacity],
  pub readonly trend: [u16; capacity] = [0; capacity],
  pub readonly plunge: [u16; capacity] = [0; capacity],
  x: [F64; capacity] = [0.0; capacity],
  y: [F64; capacity] = [0.0; capacity],
  z: [F64; capacity] = [0.0; capacity],
  friction_sine: [F64; capacity] = [0.0; capacity],
}

pub fn Candidates.new() -> Candidates { Candidates {} }

// The lanes past `size` hold earlier candidates, and nothing reads their answers. Three short loops
// overlap better than one long one.
simd fn Candidates.judge(edit self, plane: Plane, face: Face, cutoff: Cutoff) {
  vectors = @size.ceil_div(lanes)
  for v in 0..vectors {
    var x = [0.0; lanes], y = [0.0; lanes], down = [0.0; lanes]
    for k in 0..lanes {
      i = v * lanes + k
      line = wedge.intersect(plane, Plane {
        normal: vec3(@x[i], @y[i], @z[i]),
        friction_sine: @friction_sine[i],
      })

      (x[k], y[k]) = (line.direction.x, line.direction.y)
      down[k] = if line.is_able(face, cutoff) { line.direction.z.abs() } else { -1.0 }
    }

    for k in 0..lanes {
      (@x[v * lanes + k], @y[v * lanes + k], @z[v * lanes + k]) = (x[k], y[k], down[k])
    }
  }

  for v in 0..vectors {
    for k in 0..lanes {
      i = v * lanes + k
      @trend[i] = u16(rounded(trend_of(@x[i], @y[i])).to_int_clamped(0, cannot_slide))
    }
  }

  for v in 0..vectors {
    for k in 0..lanes {
      i = v * lanes + k
      plunge = rounded(angle(@z[i], (@x[i] * @x[i] + @y[i] * @y[i]).sqrt()))
      @plunge[i] =
        u16((if @z[i] < 0.0 { F64(cannot_slide) } else { plunge }).to_int_clamped(0, cannot_slide))
    }
  }
}

// Looks at the pairs of `first` with the fractures from `start` up to `end`, until it's nearly
// full. Returns where it stopped.
pub simd fn Candidates.find(
  edit self,
  sieve: Sieve,
  rock: Rock,
  face: Face,
  first: Size,
  start: Size,
  end: Size,
) -> Size {
  planes = rock.planes[..]
  plane = planes[first]
  (normal, across) = (plane.normal.to_f32(), face.normal.cross(plane.normal).to_f32())
  var size = 0, from = start / block_size * block_size
  while from < end and size <= capacity - block_size {
    var left =
      sieve.blocks[from / block_size].may_slide(normal, F32(friction_square(plane)), across)
    left &= lanes_below(end - from) & ~lanes_below(start - from)
    found = left.count_ones()

    // Writing 16 at a time, whether or not there are that many, saves a hard-to-predict branch.
    for done in 0..found by lanes {
      edit slots = @second[size + done..][..lanes]
      for k in 0..lanes {
        slots[k] = from + masks.first_set_bit(left)
        left = masks.clear_first_set_bit(left)
      }
    }

    size += found
    from += block_size
  }

  for i in 0..size {
    other = planes[@second[i]]
    (@x[i], @y[i], @z[i]) = (other.normal.x, other.normal.y, other.normal.z)
    @friction_sine[i] = other.friction_sine
  }

  @size = size
  @judge(plane, face, rock.cutoff)
  min(from, end)
}
