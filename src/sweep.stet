// Counts every wall at every flatter slope, in one pass over the pairs.
//
// A line comes out of a wall whose slope is at least the line's apparent dip, which is its dip as
// seen in the wall's cross-section. So each pair has a flattest step at which it can slide, and a
// running total of those gives the count at every step.
import masks
import ./batch { Batch, Block, block_size, capacity, slack }
import ./plain { Tally }
import ./survey { Slope, Wall }
import ./wedge { Cutoff, Face, Line, Rock }

pub data Step { slope: Slope, tally: Tally }

// A wall's steps, flattest first. The last is the wall as it stands.
pub type Curve = List<Step>

pub fn as_it_stands(curve: [Step]) -> Step { curve.last() else panic("a wall has a slope") }

// Every whole degree below the wall's slope, and then that slope.
fn slopes_of(wall: Wall) -> List<Slope> {
  count = wall.slope.ceil().to_int(1, 90) else panic("a slope is above 0 and at most 90")
  List.filled_by(count, i => Slope(min(F64(i + 1), wall.slope)))
}

const degrees_per_radian = F32(1).to_degrees()

// How many degrees the arctangent below may be out by, with its rounding and room to spare.
const arctangent_slack: F32 = 5e-4

// atan(down / out) in degrees, for positive lengths. A polynomial can run in lanes.
inline fn apparent_dip(out: F32, down: F32) -> F32 {
  (less, more) = if down > out { (out, down) } else { (down, out) }
  t = less / more
  s = t * t
  high_terms = -0.11643287 + s * (0.05265332 + s * -0.0117212)
  radians = t * (0.99997726 + s * (-0.33262347 + s * (0.19354346 + s * high_terms)))
  if down > out { 90.0 - radians * degrees_per_radian } else { radians * degrees_per_radian }
}

// The lines of a batch that may come out of a wall, packed together.
type Candidates {
  size: Int where 0 <= it <= capacity = 0,
  place: [u32; capacity] = [0; capacity],  // in the batch
  out: [F32; capacity] = [0.0; capacity],  // how far the line runs toward the pit
  down: [F32; capacity] = [0.0; capacity],
  degree: [u32; capacity] = [0; capacity],  // the first step that frees it, from 1, or 0 for doubt
}

simd fn Candidates.pick(edit self, blocks: [Block], sweep: WallSweep) {
  var size = 0
  for b, block in blocks {
    var out: batch.Row = [0.0; block_size]
    for k in 0..block_size {
      out[k] = block.east[k] * sweep.east + block.north[k] * sweep.north
    }

    emerging = masks.bitmask_x64(k => out[k] * sweep.sine - block.down[k] * sweep.cosine > -slack)
    batch.each_lane(block.steep & emerging, k => {
      @place[size] = u32(b * block_size + k)
      @out[size] = out[k]
      @down[size] = block.down[k]
      size += 1
    })
  }

  @size = size
}

simd fn Candidates.find_degrees(edit self, slope: F32) {
  // Whole vectors are quicker than a scalar tail, and nothing reads the extra answers.
  for i in 0..@size.round_up(8) {
    (out, down) = (@out[i], @down[i])
    flattest = apparent_dip(out, down) - F32(wedge.margin)

    // The shorter a line looks in cross-section, the further rounding can turn it.
    doubt = arctangent_slack + slack * degrees_per_radian / (if down > out { down } else { out })
    degree = (flattest + doubt).ceil()
    is_sure = (out > 0.0) & (flattest - doubt > degree - 1.0) & (flattest + doubt < slope)
    @degree[i] = u32((if is_sure { degree } else { F32(0) }).to_int_clamped(0, 90))
  }
}

// A wall's face at each step, and for the lanes, the way that it faces and its own slope.
data WallSweep { faces: List<Face>, east: F32, north: F32, slope: F32, sine: F32, cosine: F32 }

fn WallSweep.new(wall: Wall) -> WallSweep {
  toward = wall.dip_direction.to_radians()
  steepened = (wall.slope + wedge.margin).to_radians()
  WallSweep {
    faces: slopes_of(wall).map(slope => Face(slope, wall.dip_direction)),
    east: F32(toward.sin()),
    north: F32(toward.cos()),
    slope: F32(wall.slope),
    sine: F32(steepened.sin()),
    cosine: F32(steepened.cos()),
  }
}

// How a wall's counts differ at each step from the step before. The slot after its last step takes
// the pairs that never slide.
type Changes { able: [Int; 91] = [0; 91], parallel: [Int; 91] = [0; 91] }

fn Changes.add_plainly(edit self, line: Line, faces: [Face], cutoff: Cutoff) {
  first_able = faces.partition_point(face => line.judge(face, cutoff) != :able)
  @able[first_able] += 1
  if line.judge(faces[0], cutoff) == :parallel {
    @parallel[0] += 1
    @parallel[first_able] -= 1
  }
}

fn Changes.curve(self, wall: Wall, pairs: Int) -> Curve {
  var curve: Curve = [], able = 0, parallel = 0
  for i, slope in slopes_of(wall) {
    able += @able[i]
    parallel += @parallel[i]
    curve.push(Step { slope, tally: Tally { unable: pairs - able - parallel, able, parallel } })
  }

  curve
}

// One core's changes for each wall, and its scratch space.
type Counter { walls: List<Changes>, candidates: Candidates = Candidates {} }

fn Counter.add(edit self, pairs: Batch, rock: Rock, sweeps: [WallSweep]) {
  for w, sweep in sweeps {
    edit changes = @walls[w]
    @candidates.pick(pairs.blocks, sweep)
    @candidates.find_degrees(sweep.slope)
    for i, degree in @candidates.degree[..@candidates.size] {
      if degree > 0 {
        changes.able[Int(degree) - 1] += 1
      } else {
        changes.add_plainly(pairs.plain_line(rock, @candidates.place[i]), sweep.faces, rock.cutoff)
      }
    }

    for b, block in pairs.blocks {
      changes.parallel[0] += block.parallel.count_ones()
      batch.each_lane(block.doubtful, k => {
        changes.add_plainly(pairs.plain_line(rock, b * block_size + k), sweep.faces, rock.cutoff)
      })
    }
  }
}

fn Counter.join(edit self, take other: Counter) {
  for w, changes in other.walls {
    for i in 0..changes.able.size {
      @walls[w].able[i] += changes.able[i]
      @walls[w].parallel[i] += changes.parallel[i]
    }
  }
}

pub fn curves(rock: Rock, walls: [Wall]) -> List<Curve> {
  sweeps = walls.map(wall => WallSweep(wall))
  counted = batch.fold(
    rock,
    Counter { walls: List.filled(walls.size, Changes {}) },
    (edit counter, pairs) => counter.add(pairs, rock, sweeps),
    Counter.join,
  )

  pair_count = plain.pair_count(rock.planes.size)
  List.filled_by(walls.size, w => counted.walls[w].curve(walls[w], pair_count))
}
