// Intersects one fracture with a batch of others at a time, with SIMD.
//
// Lanes hold F32s, so a vector takes twice as many pairs as it would of the F64s in wedge.stet.
// A pair is only sorted here if rounding couldn't have changed the outcome. The few others are
// marked as doubtful, and left to the plain rule.
import masks
import parallel
import ./wedge { Rock }

// A block has one pair for each bit of a mask.
pub const block_size = 64
const blocks = 8
pub const capacity = blocks * block_size

// The work is split this many ways among the cores.
const shares = 32

// How far rounding may move anything that's computed from a line. With u = 2^-24, each component
// is within 4u of its true value, the length within 10u, and a sum of their products with sines
// within 17u. This is about twice that.
pub const slack: F32 = 2e-6

pub type Row = [F32; block_size]

// 64 fractures, with a row for each part of their planes.
data Planes { x: Row, y: Row, z: Row, friction_sine: Row }

// The lines of 64 pairs. No pair is in two masks, and a lane that's in none holds no pair.
pub data Block {
  east: Row = [0.0; block_size],
  north: Row = [0.0; block_size],
  down: Row = [0.0; block_size],
  length: Row = [0.0; block_size],
  steep: u64 = 0,  // would slip, if the line came out of a wall
  held: u64 = 0,   // held by friction
  parallel: u64 = 0,
  doubtful: u64 = 0,
}

// Lane k of block b pairs fracture `first` with fracture `start + 64 * b + k`.
pub data Batch { first: Int, start: Int, blocks: [Block] }

// The last block is padded with zeros.
fn row_of(rock: Rock, block: Int, part: fn(wedge.Plane) -> F64) -> Row {
  var row: Row = [0.0; block_size]
  for k, plane in rock.planes[block * block_size..].first_items(block_size) {
    row[k] = F32(part(plane))
  }

  row
}

fn in_blocks(rock: Rock) -> List<Planes> {
  List.filled_by(rock.planes.size.ceil_div(block_size), block => Planes {
    x: row_of(rock, block, plane => plane.normal.x),
    y: row_of(rock, block, plane => plane.normal.y),
    z: row_of(rock, block, plane => plane.normal.z),
    friction_sine: row_of(rock, block, plane => plane.friction_sine),
  })
}

fn lanes_below(count: Int) -> u64 {
  if count <= 0 { 0 } else if count >= block_size { ~u64(0) } else { (u64(1) << count) - 1 }
}

pub inline fn each_lane(mask: u64, visit: fn(masks.Lane64)) {
  var left = mask
  while left != 0 {
    visit(masks.first_set_bit(left))
    left = masks.clear_first_set_bit(left)
  }
}

simd fn Block.intersect(
  edit self,
  plane: wedge.Plane,
  others: Planes,
  cutoff: wedge.Cutoff,
  pairs: u64,
) {
  normal = plane.normal.to_f32()
  friction_sine = F32(plane.friction_sine)
  var excess: Row = [0.0; block_size]
  for k in 0..block_size {
    x = normal.y * others.z[k] - normal.z * others.y[k]
    y = normal.z * others.x[k] - normal.x * others.z[k]
    z = normal.x * others.y[k] - normal.y * others.x[k]
    length = (x * x + y * y + z * z).sqrt()
    other_sine = others.friction_sine[k]
    weaker = if other_sine < friction_sine { other_sine } else { friction_sine }
    @east[k] = if z > 0.0 { -x } else { x }
    @north[k] = if z > 0.0 { -y } else { y }
    @down[k] = z.abs()
    @length[k] = length
    excess[k] = z.abs() - length * weaker
  }

  (low, high) = (F32(cutoff.low_sine) - slack, F32(cutoff.high_sine) + slack)
  apart = pairs & masks.bitmask_x64(k => @length[k] > high)
  plunging = masks.bitmask_x64(k => @down[k] > F32(wedge.level_sine) + slack)
  @steep = apart & plunging & masks.bitmask_x64(k => excess[k] > slack)
  @held = apart & masks.bitmask_x64(k => excess[k] < -slack)
  @parallel = pairs & masks.bitmask_x64(k => @length[k] < low)
  @doubtful = pairs & ~(@steep | @held | @parallel)
}

// Passes every unordered pair to `add` in just one batch, on all cores, and joins their totals.
pub fn fold<T: Owned + Copy>(
  rock: Rock,
  empty: T,
  add: pure fn(edit T, Batch),
  join: pure fn(edit T, take T),
) -> T {
  planes = in_blocks(rock)
  parallel.fold(shares, shares, empty, (edit total, share) => {
    var lines = [Block {}; blocks]

    // Early fractures have the most later ones to pair with, so they're dealt out in turn.
    for first in share..rock.planes.size by shares {
      for from in (first + 1) / block_size..planes.size by blocks {
        others = planes[from..].first_items(blocks)
        for b, other in others {
          start = (from + b) * block_size
          pairs = lanes_below(rock.planes.size - start) & ~lanes_below(first + 1 - start)
          lines[b].intersect(rock.planes[first], other, rock.cutoff, pairs)
        }

        add(edit total, Batch { first, start: from * block_size, blocks: lines[..others.size] })
      }
    }
  }, join)
}

// The line of the pair at `64 * b + k`, by the plain rule.
pub fn Batch.plain_line(self, rock: Rock, at: Int) -> wedge.Line {
  wedge.intersect(rock.planes[@first], rock.planes[@start + at])
}
