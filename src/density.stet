// How many lines of intersection fall in each cell of a stereonet.
//
// Lines are placed by 32-bit arithmetic, unless its rounding leaves it in doubt whether they're
// parallel, steep or level. Those get the plain rule.
import masks
import vectors { Vec3, vec2, vec3 }
import ./groups { Groups, Table, each_lane, held_pairs, lanes }
import ./stereonet
import ./wedge { Cutoff, Face, Plane }

// The square around the net has this many cells a side, in rows from the north-west corner.
pub const grid = 96
const cell_count = grid * grid

// `all` has every pair that's judged, and `steep` those that friction doesn't hold. `has_level`
// marks the cells where one of those is level, and so comes out of any wall.
pub data Density { all: List<Int>, steep: List<Int>, has_level: List<Bool> }

// Rounding moves the shortest line by less than this many radians, perhaps into the next cell.
const drift = 0.005

// The lines behind a face make a convex shape on the net, so a cell's corners speak for all of it.
fn reaches_out_of(face: Face, cell: Size) -> Bool {
  half = F64(grid / 2)
  [(0, 0), (0, 1), (1, 0), (1, 1)].any(((right, down)) => {
    corner = vec2(F64(cell % grid + right) / half - 1.0, 1.0 - F64(cell / grid + down) / half)
    stereonet.direction_at(corner).dot(face.normal) >= -drift
  })
}

// `steep`, but with 0 for each cell none of whose lines can come out of the face.
pub fn Density.sliding_from(self, face: Face) -> List<Int> {
  List.filled_by(cell_count, cell => {
    may_slide = @steep[cell] > 0 and (@has_level[cell] or reaches_out_of(face, cell))
    if may_slide { @steep[cell] } else { 0 }
  })
}

// How far rounding may move anything that's computed from a line. With u = 2^-24, each component
// is within 4u of its true value, the length within 10u, and a sum of their products with sines
// within 17u. This is about twice that.
const slack: F32 = 2e-6

// A point on the rim belongs to the last cell inside it.
inline fn cell_at(x: F32, y: F32) -> u32 {
  half = F32(grid / 2)
  row = u32((half - y * half).to_int_clamped(0, grid - 1))
  row * grid + u32((half + x * half).to_int_clamped(0, grid - 1))
}

// A line that's exactly level points one way or the other, by which plane is first.
data RoughLine { east: F32, north: F32, down: F32, length: F32 }

inline fn RoughLine.new(first: Vec3<F32>, second: Vec3<F32>) -> RoughLine {
  along = first.cross(second)
  RoughLine {
    east: if along.z > 0.0 { -along.x } else { along.x },
    north: if along.z > 0.0 { -along.y } else { along.y },
    down: along.z.abs(),
    length: along.length(),
  }
}

inline fn RoughLine.cell(self) -> u32 {
  scale = 1.0 / (@length * (@length + @down)).sqrt()
  cell_at(@east * scale, @north * scale)
}

inline fn is_apart(length: F32, cutoff: Cutoff) -> Bool { length > F32(cutoff.high_sine) + slack }

inline fn is_too_close(length: F32, cutoff: Cutoff) -> Bool {
  length < F32(cutoff.low_sine) - slack
}

inline fn may_be_level(down: F32) -> Bool { down <= F32(wedge.level_sine) + slack }

// A cell's two counts share a word, with its steep pairs in the high half, so one sum adds to both.
inline fn packed(all: u32, steep: u32) -> u64 { (u64(steep) << 32) | u64(all) }

// A word is moved to `full` before one half can run into the other. No count has grown by more than
// `added` since they were all below 2^31.
type Counter {
  cells: List<u64> = List.filled(cell_count, 0),
  full: List<(Size, u64)> = [],
  added: Int = 0,
  has_level: List<Bool> = List.filled(cell_count, false),
}

inline fn Counter.add(edit self, cell: u32, pairs: u64) { @cells[cell] += pairs }

// Call this before adding up to this many pairs.
fn Counter.make_room(edit self, pairs: Int) {
  require pairs <= 1 << 31

  @added += pairs
  if @added <= 1 << 31 { return }

  @added = pairs
  for cell, edit word in @cells {
    if (word & (1 << 31)) != 0 { @full.push((cell, replace(edit word, 0))) }
  }
}

fn Counter.join(edit self, take other: Counter) {
  @make_room(1 << 31)
  var more = other
  more.make_room(1 << 31)
  for cell, pairs in more.cells { @add(u32(cell), pairs) }
  @full.extend(more.full)
  for cell, has_level in more.has_level {
    if has_level { @has_level[cell] = true }
  }
}

fn Counter.density(self) -> Density {
  var density = Density {
    all: @cells.map(pairs => Int(pairs & 0xffff_ffff)),
    steep: @cells.map(pairs => Int(pairs >> 32)),
    has_level: @has_level,
  }

  for (cell, pairs) in @full {
    density.all[cell] += Int(pairs & 0xffff_ffff)
    density.steep[cell] += Int(pairs >> 32)
  }

  density
}

// `first` is the earlier in the survey.
fn Counter.add_pair(edit self, first: Plane, second: Plane, cutoff: Cutoff) {
  rough = RoughLine(first.normal.to_f32(), second.normal.to_f32())
  excess = rough.down - rough.length * F32(min(first.friction_sine, second.friction_sine))
  is_steep = excess > slack and not may_be_level(rough.down)
  if is_apart(rough.length, cutoff) and (is_steep or excess < -slack) {
    return @add(rough.cell(), packed(1, u32(is_steep)))
  }

  line = wedge.intersect(first, second)
  if line.is_too_close(cutoff) { return }

  place = stereonet.project(line.direction).to_f32()
  cell = cell_at(place.x, place.y)
  @add(cell, packed(1, u32(line.is_steep_enough())))
  if line.is_steep_enough() and line.is_level() { @has_level[cell] = true }
}

fn Counter.add_each_pair(edit self, groups: Groups, first: Size, second: Size) {
  planes = groups.rock.planes[..]
  for i in groups.members_of(groups.list[first]) {
    for j in groups.members_of(groups.list[second]) {
      @add_pair(planes[min(i, j)], planes[max(i, j)], groups.rock.cutoff)
    }
  }
}

// For two groups whose line is exactly level, and is clearly held by every fracture.
fn Counter.add_both_ends(edit self, groups: Groups, first: Size, second: Size) {
  (a, b) = (groups.list[first], groups.list[second])
  (these, those) = (groups.members_of(a), groups.members_of(b))
  in_order = those.sum(j => these.partition_point(i => i < j))
  reversed = a.size * b.size - in_order
  (a_normal, b_normal) = (a.normal.to_f32(), b.normal.to_f32())
  if in_order > 0 {
    @add(RoughLine(a_normal, b_normal).cell(), packed(u32(in_order), 0))
  }

  if reversed > 0 {
    @add(RoughLine(b_normal, a_normal).cell(), packed(u32(reversed), 0))
  }
}

type Lanes = [F32; lanes]
const zeros: Lanes = [0.0; lanes]

// This many blocks are placed at a time.
const batch_size = 32

// Lanes that are marked as doubtful or level have no pairs here.
type Batch {
  size: Int where 0 <= it <= batch_size = 0,
  cells: [u32; batch_size * lanes] = [0; batch_size * lanes],
  pairs: [u64; batch_size * lanes] = [0; batch_size * lanes],
  doubtful: [u16; batch_size] = [0; batch_size],
  level: [u16; batch_size] = [0; batch_size],
}

// Pairs group `first`, whose frictions are given, with the later groups of the blocks from `start`.
simd fn Batch.fill(
  edit self,
  groups: Groups,
  table: Table<F32>,
  first: Size,
  friction_sines: [F32],
  start: Size,
) {
  (normal, cutoff) = (groups.list[first].normal.to_f32(), groups.rock.cutoff)
  members = F32(friction_sines.size)
  var factors = zeros
  for k in 0..lanes {
    factors[k] = if start * lanes + k > first { members } else { 0.0 }
  }

  blocks = table.blocks[start..].first_items(batch_size)
  (@size, @doubtful, @level) = (blocks.size, [0; batch_size], [0; batch_size])
  for b, block in blocks {
    var down = zeros, length = zeros, pairs = zeros
    for k in 0..lanes {
      line = RoughLine(normal, vec3(block.x[k], block.y[k], block.z[k]))
      @cells[b * lanes + k] = line.cell()
      (down[k], length[k], pairs[k]) = (line.down, line.length, factors[k] * F32(block.size[k]))
      factors[k] = members
    }

    (held, closest) =
      held_pairs(table, block, friction_sines, (k, sine) => length[k] * sine - down[k])
    var steep = zeros, unusual = zeros
    for k in 0..lanes {
      steep[k] = pairs[k] - held[k]
      is_level = (down[k] == 0.0) | (may_be_level(down[k]) & (steep[k] > 0.0))
      is_unusual = (not is_apart(length[k], cutoff)) | (closest[k] <= slack) | is_level
      unusual[k] = if is_unusual { pairs[k] } else { 0.0 }
    }

    if masks.bitmask_x16(k => unusual[k] > 0.0) != 0 {
      judged = masks.bitmask_x16(k => unusual[k] > 0.0)
        & ~masks.bitmask_x16(k => is_too_close(length[k], cutoff))
      clear = masks.bitmask_x16(
        k => is_apart(length[k], cutoff) & (closest[k] > slack) & (steep[k] == 0.0)
      )
      (@doubtful[b], @level[b]) = (judged & ~clear, judged & clear)
      for k in 0..lanes { pairs[k] -= unusual[k] }
    }

    for k in 0..lanes {
      kept_steep = if steep[k] < pairs[k] { steep[k] } else { pairs[k] }
      @pairs[b * lanes + k] =
        packed(u32(pairs[k].to_int_clamped(0, 65_535)), u32(kept_steep.to_int_clamped(0, 65_535)))
    }
  }
}

// `simd` keeps it from being inlined into a caller that would leave it too few registers.
simd fn Counter.add_batch(edit self, batch: Batch) {
  edit words = @cells[..cell_count]
  for i in 0..batch.size * lanes by 8 {
    // On some machines, a load waits for the addresses of all earlier stores. So these come first.
    (a, b, c, d) = (batch.cells[i], batch.cells[i + 1], batch.cells[i + 2], batch.cells[i + 3])
    (e, f, g, h) = (batch.cells[i + 4], batch.cells[i + 5], batch.cells[i + 6], batch.cells[i + 7])
    for k, cell in [a, b, c, d, e, f, g, h] { words[cell] += batch.pairs[i + k] }
  }
}

fn Counter.add_later_pairs(
  edit self,
  edit batch: Batch,
  groups: Groups,
  table: Table<F32>,
  first: Size,
) {
  friction_sines = groups.friction_sines_of(first, sine => F32(sine))
  for start in (first + 1) / lanes..table.blocks.size by batch_size {
    batch.fill(groups, table, first, friction_sines, start)

    // No later group is larger than this one.
    @make_room(batch_size * lanes * friction_sines.size * friction_sines.size)
    @add_batch(batch)
    each_lane(batch.doubtful, start, second => @add_each_pair(groups, first, second))
    each_lane(batch.level, start, second => @add_both_ends(groups, first, second))
  }
}

pub fn Density.new(groups: Groups) -> Density {
  table = groups.table(number => F32(number))
  counter = groups.fold(
    Counter {},
    () => Batch {},
    (edit counted, edit batch, first) => counted.add_later_pairs(edit batch, groups, table, first),
    Counter.join,
  )

  counter.density()
}
