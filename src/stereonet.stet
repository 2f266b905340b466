// The lower-hemisphere, equal-area projection that geologists plot orientations on, and how many
// lines of intersection fall in each part of it. The net is a circle of radius 1, with y north.
import vectors { Vec2, Vec3, vec3 }
import ./batch { Batch, Block, block_size }
import ./wedge { Rock }

pub fn project(downward: Vec3<F64>) -> Vec2<F64> {
  length = downward.length()
  downward.xy().scale(1.0 / (length * (length - downward.z)).sqrt())
}

pub fn point(trend: F64, plunge: F64) -> Vec2<F64> {
  (toward, down) = (trend.to_radians(), plunge.to_radians())
  project(vec3(down.cos() * toward.sin(), down.cos() * toward.cos(), -down.sin()))
}

// The lines that lie in a plane, from one end of its strike, clockwise, to the other.
pub fn great_circle(dip: F64, dip_direction: F64) -> List<Vec2<F64>> {
  (toward, down) = (dip_direction.to_radians(), dip.to_radians())
  strike = vec3(-toward.cos(), toward.sin(), 0.0)
  steepest = vec3(down.cos() * toward.sin(), down.cos() * toward.cos(), -down.sin())
  List.filled_by(61, i => {
    rake = F64(3 * i).to_radians()
    project(strike.scale(rake.cos()) + steepest.scale(rake.sin()))
  })
}

// The outline of the lines that come out of a wall: those between its great circle and the rim.
pub fn daylight_zone(slope: F64, dip_direction: F64) -> List<Vec2<F64>> {
  rim = List.filled_by(61, i => point(dip_direction + 90.0 - F64(3 * i), 0.0))
  great_circle(slope, dip_direction) + rim
}

// The square around the net has this many cells a side, in rows from the north-west corner.
pub const grid = 96

// `all` has every pair that's judged, and `steep` those that friction doesn't hold.
pub data Density { all: List<Int>, steep: List<Int> }

// A point on the rim belongs to the last cell inside it.
inline fn cell_at(x: F32, y: F32) -> Int {
  half = F32(grid / 2)
  row = (half - y * half).to_int_clamped(0, grid - 1)
  row * grid + (half + x * half).to_int_clamped(0, grid - 1)
}

simd fn cells_of(block: Block) -> [u32; block_size] {
  var cells = [u32(0); block_size]
  for k in 0..block_size {
    scale = 1.0 / (block.length[k] * (block.length[k] + block.down[k])).sqrt()
    cells[k] = u32(cell_at(block.east[k] * scale, block.north[k] * scale))
  }

  cells
}

fn Density.add(edit self, pairs: Batch, rock: Rock) {
  for b, block in pairs.blocks {
    cells = cells_of(block)
    batch.each_lane(block.steep | block.held, k => { @all[cells[k]] += 1 })
    batch.each_lane(block.steep, k => { @steep[cells[k]] += 1 })
    batch.each_lane(block.doubtful, k => {
      line = pairs.plain_line(rock, b * block_size + k)
      if line.separation(rock.cutoff) == :too_close { return }

      place = project(line.direction).to_f32()
      cell = cell_at(place.x, place.y)
      @all[cell] += 1
      @steep[cell] += Int(line.is_steep_enough())
    })
  }
}

fn Density.join(edit self, take other: Density) {
  for cell in 0..grid * grid {
    @all[cell] += other.all[cell]
    @steep[cell] += other.steep[cell]
  }
}

pub fn density(rock: Rock) -> Density {
  empty = Density { all: List.filled(grid * grid, 0), steep: List.filled(grid * grid, 0) }
  batch.fold(rock, empty, (edit total, pairs) => total.add(pairs, rock), Density.join)
}
