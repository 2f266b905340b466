// Counts the lines that one group makes with its partners, against any number of faces at once.
//
// All those lines lie in the first group's plane, so they make a fan, in which one number says
// where a line is. Each face cuts the fan in one place, and lets out the lines on one side of the
// cut. So the lines are found with SIMD and sorted into narrow bins, and a face's count is a
// running total of bins. Only the lines in the bin that it cuts are looked at singly, and the plain
// rule decides any that's too near the cut to tell.
//
// Lanes hold F32s. A pair only goes into a bin if rounding can't have changed whether it's parallel
// or friction holds it. The few others are marked as doubtful, and left to the caller.
part proofs/fan, proofs/cuts

import masks
import vectors { Vec3, vec3 }
import ./groups { Pairing, Table, each_bit, held_pairs, lanes }
import ./wedge { Cutoff, Face, Line, Plane, is_bounded, is_unit }

// How far rounding may move a line's length, or its drop less what friction holds.
const slack: F32 = 3e-6

// A line's place is along / (|along| + down), which is from -1 to 1, and is then scaled to bins.
const bin_count = 2048
const bins_per_unit = 1022.0
const middle_bin = 1024.0

// Rounding moves a place, and a cut, by less than this many bins, divided by the line's length.
const place_slack = 2.4e-6 * bins_per_unit

// A shorter line is doubtful, so that none is ever more than half a bin out.
const shortest_line = 0.005

// A face that's this near to lying in the fan doesn't cut it cleanly, so every line gets the rule.
const least_crossing: F32 = 1e-6

// Bins are stored as 16 columns side by side, so that running totals take a vector at a time.
const column_size = bin_count / lanes

inline fn stored_at(bin: u32) -> u32 { bin % column_size * lanes + bin / column_size }

// A fan takes up to this many blocks, so that its lines can be numbered in 16 bits, and their pairs
// counted in 32. A power of two would make its arrays compete for the same places in the cache.
pub const most_blocks = 700
const capacity = (most_blocks + 1) * lanes

// Two unit vectors in a plane: a level one, and the one that goes straight down it.
data Axes { along: Vec3<F64>, down: Vec3<F64> }

fn Axes.guess(normal: Vec3<F64>) -> Axes {
  dip_sine = min(normal.xy().length(), 1.0)
  if dip_sine < 1e-100 {
    return Axes { along: vec3(0.0, 1.0, 0.0), down: vec3(1.0, 0.0, 0.0) }
  }

  (east, north) = (normal.x / dip_sine, normal.y / dip_sine)
  Axes { along: vec3(-north, east, 0.0), down: vec3(east * normal.z, north * normal.z, -dip_sine) }
}

fn Axes.fit(self, normal: Vec3<F64>) -> Bool {
  made = @down.cross(@along)
  is_unit(@along)
    and is_unit(@down)
    and @along.z == 0.0
    and @down.z <= 0.0
    and @along.dot(@down).abs() <= 4e-15
    and (made.x - normal.x).abs() <= 4e-15
    and (made.y - normal.y).abs() <= 4e-15
    and (made.z - normal.z).abs() <= 4e-15
}

fn Axes.new(normal: Vec3<F64>) -> Axes {
  claim result.fit(normal)

  axes = Axes.guess(normal)
  if not axes.fit(normal) { panic("a fan's axes don't lie in its plane") }
  axes
}

// A line of the fan in 32 bits. Its `place` is from -1 to 1, and `drop` is how far it goes down.
data RoughLine { place: F32, drop: F32, length: F32 }

// The line is square to the other plane's normal, so the normal's two parts change places.
inline fn parts_of(along_axis: Vec3<F32>, down_axis: Vec3<F32>, other: Vec3<F32>) -> (F32, F32) {
  (
    down_axis.x.mul_add(other.x, down_axis.y.mul_add(other.y, down_axis.z * other.z)),
    -along_axis.x.mul_add(other.x, along_axis.y * other.y),
  )
}

inline fn length_of(along: F32, down: F32) -> F32 { along.mul_add(along, down * down).sqrt() }

inline fn place_in_fan(along: F32, down: F32) -> F32 {
  (if down < 0.0 { -along } else { along }) / (along.abs() + down.abs())
}

inline fn RoughLine.new(
  along_axis: Vec3<F32>,
  down_axis: Vec3<F32>,
  other: Vec3<F32>,
) -> RoughLine {
  (along, down) = parts_of(along_axis, down_axis, other)
  RoughLine {
    place: place_in_fan(along, down),
    drop: down.abs() * -down_axis.z,
    length: length_of(along, down),
  }
}

// A line that's shorter than the first of these is too close, and one longer than the second apart.
inline fn rough_limits(cutoff: Cutoff) -> (F32, F32) {
  (F32(cutoff.low_sine) - slack, F32(max(cutoff.high_sine, shortest_line)) + slack)
}

// It's above 0 if this friction holds the line.
inline fn spare(friction_sine: F32, length: F32, drop: F32) -> F32 {
  friction_sine.mul_add(length, -drop)
}

inline fn may_be_level(drop: F32) -> Bool { drop < F32(wedge.level_sine) + slack }

inline fn in_bins(place: F32) -> F32 { place.mul_add(F32(bins_per_unit), F32(middle_bin)) }

// Where a face cuts the fan, from -1 to 1. `side` is 1 if it lets out the lines after that place,
// and -1 if those before. `crossing` is 0 if it lies in the fan.
data Cut { place: F32, side: F32, crossing: F32 }

inline fn Cut.of(along: F32, down: F32) -> Cut {
  (side, crossing) = (if along < 0.0 { F32(-1) } else { F32(1) }, along.abs() + down.abs())
  Cut { place: -down * side / crossing, side, crossing }
}

inline fn Cut.new(axes: Axes, face: Vec3<F64>) -> Cut {
  Cut.of(F32(axes.along.x * face.x + axes.along.y * face.y), F32(axes.down.dot(face)))
}

// `beyond` is how many bins a line is past a cut.
inline fn is_clear(beyond: F32, length: F32) -> Bool { beyond.abs() * length > F32(place_slack) }

// A line that's this many bins from a cut is clear of it, however short it is.
inline fn blur_of(cutoff: Cutoff) -> F32 { F32(place_slack / max(cutoff.high_sine, shortest_line)) }

type Lanes = [F32; lanes]
const zeros: Lanes = [0.0; lanes]

// An F32 holds the pairs of this many blocks exactly.
const exact_blocks = 256

inline fn total(pairs: Lanes) -> Int {
  var sum: u32 = 0
  for k in 0..lanes { sum += u32(pairs[k].to_int_clamped(0, 1 << 24)) }
  sum
}

// A face, and the next line to try from a bin that it cuts. `side` is 1 if it lets out the lines
// after the cut, and -1 if those before.
data Query { cut: F32 = 0.0, side: F32 = 0.0, face: u16 = 0, line: u16 = 0 }

type Half = u16 where it < capacity / 8

// This many faces are cut at a time.
const face_batch = 256

// Line k of block b is number 16 * (b + 1) + k, so that 0 can end a bin's chain. A lane with no
// steep pair goes to a spare bin of its own.
pub type Fan {
  start: Size = 0,  // the table's number for block 0
  size: Int where 0 <= it <= most_blocks = 0,
  steep: [u16; most_blocks] = [0; most_blocks],  // a mask for each block
  occupied: [Half; 2 * most_blocks] = [0; 2 * most_blocks],  // each half block with a steep pair
  reach: F64 = 0.0,  // no line is further than this from the middle bin

  // For each line:
  place: [F32; capacity] = [0.0; capacity],
  length: [F32; capacity] = [0.0; capacity],
  pairs: [u16; capacity] = [0; capacity],  // that friction doesn't hold
  bin: [u16; capacity] = [0; capacity],    // as it's stored
  next: [u16; capacity] = [0; capacity],   // the line before it in its bin

  // For each bin:
  bins: [u64; bin_count + lanes] = [0; bin_count + lanes],  // its pairs << 32, plus its last line
  totals: [u32; bin_count] = [0; bin_count],  // its pairs and those of the bins before it

  queries: [Query; 2 * face_batch] = [Query {}; 2 * face_batch],
  pub readonly too_close: Int = 0,
  pub readonly judged: Int = 0,  // the pairs that friction holds, and those that reached a bin
  pub readonly doubtful: List<u16> = [],  // a mask for each block
}

pub fn Fan.new() -> Fan { Fan {} }

// Places the lines that one group, whose frictions are given, makes with the table's groups from
// `partners_from` on, and counts each one's steep pairs.
simd fn Fan.intersect(
  edit self,
  table: Table<F32>,
  axes: Axes,
  friction_sines: [F32],
  cutoff: Cutoff,
  partners_from: Size,
  start: Size,
) {
  (along_axis, down_axis) = (axes.along.to_f32(), axes.down.to_f32())
  (low, high) = rough_limits(cutoff)
  members = F32(friction_sines.size)
  var too_close = [u32(0); lanes], judged = 0, held_lately = zeros, reach = zeros, factors = zeros
  for k in 0..lanes {
    factors[k] = if start * lanes + k >= partners_from { members } else { 0.0 }
  }

  blocks = table.blocks[start..].first_items(most_blocks)
  @doubtful.clear()
  @doubtful.grow_to(blocks.size, 0)
  for b, block in blocks {
    var place = zeros, drop = zeros, length = zeros, pairs = zeros
    for k in 0..lanes {
      line = RoughLine(along_axis, down_axis, vec3(block.x[k], block.y[k], block.z[k]))
      (place[k], drop[k], length[k]) = (line.place, line.drop, line.length)
      pairs[k] = factors[k] * F32(block.size[k])
      factors[k] = members
    }

    (held, closest) =
      held_pairs(table, block, friction_sines, (k, sine) => spare(sine, length[k], drop[k]))
    var steep = zeros, unusual = zeros
    for k in 0..lanes {
      steep[k] = pairs[k] - held[k]
      is_level = may_be_level(drop[k]) & (steep[k] > 0.0)
      unusual[k] = if (length[k] <= high) | (closest[k] <= slack) | is_level {
        pairs[k]
      } else {
        0.0
      }

      if pairs[k] > unusual[k] { held_lately[k] += held[k] }
    }

    if b % exact_blocks == exact_blocks - 1 { judged += total(replace(edit held_lately, zeros)) }
    if masks.bitmask_x16(k => unusual[k] > 0.0) != 0 {
      for k in 0..lanes {
        if unusual[k] > 0.0 { steep[k] = 0.0 }
        too_close[k] += u32(
          (if length[k] < low { pairs[k] } else { F32(0) }).to_int_clamped(0, 65_535)
        )
        if length[k] < low { unusual[k] = 0.0 }
      }

      @doubtful[b] = masks.bitmask_x16(k => unusual[k] > 0.0)
    }

    at = (b + 1) * lanes
    for k in 0..lanes {
      placed = in_bins(place[k])
      bin = u32(placed.to_int_clamped(0, bin_count - 1))
      (@place[at + k], @length[at + k]) = (placed, length[k])
      @bin[at + k] = u16(if steep[k] > 0.0 { stored_at(bin) } else { u32(bin_count + k) })
      @pairs[at + k] = u16(steep[k].to_int_clamped(0, 65_535))
      if (steep[k] > 0.0) & (place[k].abs() > reach[k]) { reach[k] = place[k].abs() }
    }

    @steep[b] = masks.bitmask_x16(k => steep[k] > 0.0)
  }

  (@start, @size, @too_close) = (start, blocks.size, too_close.sum(count => Int(count)))
  @judged = judged + total(held_lately)
  @reach = F64(reach.max() else 0.0) * bins_per_unit
}

inline fn pairs_in(bin: u64) -> u32 { u32(bin >> 32) }
inline fn last_line_in(bin: u64) -> u16 { u16.wrap(bin) }

inline fn Fan.file(edit self, line: Size, at: u16) {
  bin = @bins[at]
  @next[line] = last_line_in(bin)
  @bins[at] = ((bin & ~0xffff) | u64(line)) + (u64(@pairs[line]) << 32)
}

// On some machines, a load waits for the addresses of all earlier stores. So the loads come first.
inline fn Fan.file_eight(edit self, line: Size) {
  (a, b, c, d) = (@bin[line], @bin[line + 1], @bin[line + 2], @bin[line + 3])
  (e, f, g, h) = (@bin[line + 4], @bin[line + 5], @bin[line + 6], @bin[line + 7])
  for k, at in [a, b, c, d, e, f, g, h] { @file(line + k, at) }
}

// Chains each line to its bin, and makes the running totals.
simd fn Fan.sort(edit self) {
  var halves = 0
  for b in 0..@size {
    @occupied[halves] = u16(2 * b + 2)
    halves += Int((@steep[b] & 0xff) != 0)
    @occupied[halves] = u16(2 * b + 3)
    halves += Int(@steep[b] > 0xff)
  }

  @bins.fill(0)
  for i in 0..halves { @file_eight(8 * Int(@occupied[i])) }

  var running = [u32(0); lanes]
  for row in 0..column_size {
    for k in 0..lanes {
      running[k] += pairs_in(@bins[row * lanes + k])
      @totals[row * lanes + k] = running[k]
    }
  }

  var before = [u32(0); lanes]
  for k in 1..lanes { before[k] = before[k - 1] + running[k - 1] }
  for row in 0..column_size {
    for k in 0..lanes { @totals[row * lanes + k] += before[k] }
  }
}

// The line's steep pairs if the plain rule lets them out of the face, and otherwise 0.
fn Fan.let_out(self, line: Size, pairing: Pairing, first: Size, face: Face) -> u64 {
  if @pairs[line] == 0 { return 0 }
  second = (@start - 1) * lanes + line
  if face.lets_out(pairing.line(first, second).direction) { @pairs[line] } else { 0 }
}

fn Fan.let_out_of_all(self, pairing: Pairing, first: Size, face: Face) -> u64 {
  var count: u64 = 0
  for line in lanes..(@size + 1) * lanes { count += @let_out(line, pairing, first, face) }
  count
}

// Some faces' normals, one in each lane.
data FaceLanes { x: [F64; lanes], y: [F64; lanes], z: [F64; lanes] }

// The list is padded with copies of its last face, to fill the last row.
pub type Faces { pub readonly list: List<Face>, rows: List<FaceLanes> }

pub fn Faces.new(take faces: List<Face>) -> Faces {
  var list = faces
  if list.last() is some(last) { list.grow_to(list.size.round_up(lanes), last) }
  rows = list.chunks(lanes).map(faces_in_row => {
    var row = FaceLanes { x: [0.0; lanes], y: [0.0; lanes], z: [0.0; lanes] }
    for k, face in faces_in_row {
      (row.x[k], row.y[k], row.z[k]) = (face.normal.x, face.normal.y, face.normal.z)
    }

    row
  })

  Faces { list, rows }
}

// Adds the bins that each face lets out whole to `able`, and returns how many queries that leaves.
simd fn Fan.cut(
  edit self,
  edit able: [u64],
  pairing: Pairing,
  first: Size,
  axes: Axes,
  rows: [FaceLanes],
  faces: [Face],
) -> Size {
  blur = blur_of(pairing.cutoff())
  (all_pairs, reach) = (@totals[bin_count - 1], F32(@reach + 1.0))
  var queries = 0
  for r, row in rows {
    edit counts = able[r * lanes..][..lanes]
    var cuts = zeros, sides = zeros, crossings = zeros
    for k in 0..lanes {
      cut = Cut(axes, vec3(row.x[k], row.y[k], row.z[k]))
      (cuts[k], sides[k], crossings[k]) = (cut.place * F32(bins_per_unit), cut.side, cut.crossing)
    }

    unclean = masks.bitmask_x16(k => crossings[k] < least_crossing)
    inside = masks.bitmask_x16(k => cuts[k].abs() < reach) & ~unclean
    var lows = [u32(0); lanes]
    var highs = [u32(0); lanes]
    var edges = [u32(0); lanes]
    var whole = [u32(0); lanes]
    for k in 0..lanes {
      // A cut that misses the lines lets out all or none.
      misses = (crossings[k] >= least_crossing) & (cuts[k].abs() >= reach)
      whole[k] = if misses & (cuts[k] * sides[k] < 0.0) { all_pairs } else { 0 }
      cuts[k] += F32(middle_bin)
      low = u32((cuts[k] - blur).to_int_clamped(1, bin_count - 1))
      high = u32((cuts[k] + blur).to_int_clamped(1, bin_count - 1))
      (lows[k], highs[k]) = (stored_at(low), stored_at(high))
      edges[k] = stored_at(if sides[k] > 0.0 { high } else { low - 1 })
    }

    for k in 0..lanes { counts[k] += whole[k] }
    each_bit(inside, k => {
      (low_line, high_line, side) =
        (last_line_in(@bins[lows[k]]), last_line_in(@bins[highs[k]]), sides[k])
      before = @totals[edges[k]]
      counts[k] += if side > 0.0 { all_pairs - before } else { before }
      query = Query { cut: cuts[k], side, face: u16(r * lanes + k), line: low_line }
      @queries[queries] = query
      queries += Int(low_line != 0)
      if lows[k] != highs[k] {
        @queries[queries] = Query { ..query, line: high_line }
        queries += Int(high_line != 0)
      }
    })

    each_bit(unclean, k => {
      counts[k] += @let_out_of_all(pairing, first, faces[r * lanes + k])
    })
  }

  queries
}

// Tries one line for each query in turn, since the chains' lengths would be hard to predict.
simd fn Fan.answer(
  edit self,
  edit able: [u64],
  pairing: Pairing,
  first: Size,
  faces: [Face],
  queries: Size,
) {
  var left = queries
  while left > 0 {
    var kept = 0
    for i in 0..left {
      query = @queries[i]
      beyond = (@place[query.line] - query.cut) * query.side
      (pairs, next) = (@pairs[query.line], @next[query.line])
      if is_clear(beyond, @length[query.line]) {
        able[query.face] += u64(beyond > 0.0) * pairs
      } else {
        able[query.face] += @let_out(query.line, pairing, first, faces[query.face])
      }

      @queries[kept] = Query { ..query, line: next }
      kept += Int(next != 0)
    }

    left = kept
  }
}

// Pairs group `first` with its partners in the blocks from `start` on, and adds the pairs that
// are able to slide out of each face to `able`. That leaves out those in `doubtful`.
pub fn Fan.count(
  edit self,
  edit able: [u64],
  pairing: Pairing,
  table: Table<F32>,
  faces: Faces,
  first: Size,
  start: Size,
) {
  axes = Axes(pairing.firsts.list[first].normal)
  @intersect(
    table,
    axes,
    pairing.firsts.friction_sines_of(first, sine => F32(sine)),
    pairing.cutoff(),
    pairing.partners_from(first),
    start,
  )
  if @steep[..@size].all(mask => mask == 0) { return }

  @sort()
  @judged += @totals[bin_count - 1]
  for from in 0..faces.list.size by face_batch {
    (rows, some_faces) =
      (faces.rows[from / lanes..].first_items(face_batch / lanes), faces.list[from..])
    queries = @cut(edit able[from..], pairing, first, axes, rows, some_faces)
    @answer(edit able[from..], pairing, first, some_faces, queries)
  }
}

spec fn RoughLine.agrees_with(self, line: Line, cutoff: Cutoff, friction_sine: F64) -> Bool {
  (low, high) = rough_limits(cutoff)
  to_spare = spare(F32(friction_sine), @length, @drop)
  (if @length < low { line.is_too_close(cutoff) })
    and if @length > high {
      line.is_apart(cutoff)
        and (to_spare.abs() <= slack or (to_spare > 0.0) == line.is_held_by(friction_sine))
        and (may_be_level(@drop) or not line.is_level())
    }
}

// Whenever the 32-bit tests say that a line is too close, apart, held or not level, the plain rule
// says the same.
pub proof fn rounding_keeps_lines(
  a: Plane,
  b: Plane,
  axes: Axes,
  cutoff: Cutoff,
  friction_sine: F64,
) {
  require a.is_sound(), b.is_sound(), axes.fit(a.normal), friction_sine.abs() <= 1.0
  claim rough_line(axes, b.normal).agrees_with(wedge.intersect(a, b), cutoff, friction_sine)

  rough_line_is_near(a, b, axes)
  near_lines_agree(rough_line(axes, b.normal), wedge.intersect(a, b), cutoff, friction_sine)
}

// Whenever a line in a bin is clear of a cut, by either test, it's on the side that the plain rule
// says.
pub proof fn rounding_keeps_sides(a: Plane, b: Plane, axes: Axes, cutoff: Cutoff, face: Face) {
  require a.is_sound(), b.is_sound(), axes.fit(a.normal), is_unit(face.normal)

  spec (rough, cut) = (rough_line(axes, b.normal), Cut(axes, face.normal))

  require rough.length > rough_limits(cutoff).1,
    not may_be_level(rough.drop),
    cut.crossing >= least_crossing

  spec (placed, cut_at) = (in_bins(rough.place), cut.place * F32(bins_per_unit) + F32(middle_bin))
  spec (beyond, lets_out) =
    ((placed - cut_at) * cut.side, face.lets_out(wedge.intersect(a, b).direction))
  claim if is_clear(beyond, rough.length) { lets_out == (beyond > 0.0) }
  claim if placed >= cut_at + blur_of(cutoff) { lets_out == (cut.side > 0.0) }
  claim if placed <= cut_at - blur_of(cutoff) { lets_out == (cut.side < 0.0) }

  places_decide(a, b, axes, face)
  clear_by_length(rough.place, cut.place, cut.side, rough.length)
  clear_by_blur(rough.place, cut.place, rough.length, cutoff)
}
