// Checks a count before it's given out, by applying the plain rule to every pair of orientations.
//
// The rule's own 64-bit arithmetic runs in SIMD lanes, so nothing here is approximate, and it
// shares none of the sweep's geometry.
import masks { Lane16 }
import parallel
import vectors { Vec3, vec3 }
import ./groups { Block, Groups, Table, lanes }
import ./plain { Tally }
import ./wedge { Face, Line, Plane }

// A count for each lane. None can overflow, and the wrapping operators spare them a guard.
type Row = [Int; lanes]
const zeros: Row = [0; lanes]

// The lines that one group makes with those of a block.
data Lines { x: [F64; lanes], y: [F64; lanes], z: [F64; lanes], length: [F64; lanes] }

inline fn Lines.new(normal: Vec3<F64>, block: Block<F64>) -> Lines {
  var x = [0.0; lanes], y = [0.0; lanes], z = [0.0; lanes], length = [0.0; lanes]
  for k in 0..lanes {
    line = wedge.line_between(normal, vec3(block.x[k], block.y[k], block.z[k]))
    (x[k], y[k], z[k]) = (line.direction.x, line.direction.y, line.direction.z)
    length[k] = line.length
  }

  Lines { x, y, z, length }
}

inline fn Lines.at(self, k: Lane16) -> Line {
  Line { direction: vec3(@x[k], @y[k], @z[k]), length: @length[k], friction_sine: 0.0 }
}

// How many of one group's frictions would hold each line.
inline fn Lines.holders(self, friction_sines: [F64]) -> Row {
  var counts = zeros
  for friction_sine in friction_sines {
    for k in 0..lanes {
      if @at(k).is_held_by(friction_sine) { counts[k] = counts[k] +% 1 }
    }
  }

  counts
}

// The same, where each lane has frictions of its own.
inline fn Lines.holders_by_lane(self, rows: [[F64; lanes]]) -> Row {
  var counts = zeros
  for row in rows {
    for k in 0..lanes {
      if @at(k).is_held_by(row[k]) { counts[k] = counts[k] +% 1 }
    }
  }

  counts
}

// Adds each line's pairs to the sums of the faces that it comes out of.
inline fn Lines.add_emerging(self, edit sums: [Row], pairs: Row, faces: [Face]) {
  if masks.bitmask_x16(k => pairs[k] != 0) == 0 { return }

  for w, face in faces {
    var sum = sums[w]
    for k in 0..lanes {
      if @at(k).emerges_from(face) { sum[k] = sum[k] +% pairs[k] }
    }

    sums[w] = sum
  }
}

// What's known of each lane's pairs before any face is tried. The `steep` ones are able to slide if
// their line comes out. The `close` ones aren't clearly apart, and `both` are steep and close.
data Pairs { lines: Lines, steep: Row, close: Row, both: Row }

// Pairs group `first`, whose frictions are given, with the later groups of block `b`.
inline fn Pairs.new(
  groups: Groups,
  table: Table<F64>,
  first: Size,
  friction_sines: [F64],
  b: Size,
) -> Pairs {
  (group, block, cutoff) = (groups.list[first], table.blocks[b], groups.rock.cutoff)
  lines = Lines(group.normal, block)
  holders = lines.holders(friction_sines)
  other_holders = lines.holders_by_lane(table.friction_sines[block.start..][..block.depth])
  var steep = zeros, close = zeros, both = zeros
  for k in 0..lanes {
    (line, is_later) = (lines.at(k), b * lanes + k > first)
    pairs = Int(group.size) * Int(block.size[k])
    held = Int(u8.wrap(holders[k])) * Int(u8.wrap(other_holders[k]))
    steep[k] = if is_later & (not line.is_too_close(cutoff)) { pairs - held } else { 0 }
    close[k] = if is_later & (not line.is_apart(cutoff)) { pairs } else { 0 }
    both[k] = if line.is_apart(cutoff) { 0 } else { steep[k] }
  }

  Pairs { lines, steep, close, both }
}

// Adds the pairs that group `first` makes with later ones to each face's tally, except for those
// that are unable to slide.
simd fn add_later_pairs(
  edit tallies: [Tally],
  groups: Groups,
  table: Table<F64>,
  first: Size,
  faces: [Face],
) {
  friction_sines = table.friction_sines_of(first, groups)
  var able = List.filled(faces.size, zeros), close_and_able = List.filled(faces.size, zeros)
  var close = zeros
  for b in (first + 1) / lanes..table.blocks.size {
    pairs = Pairs(groups, table, first, friction_sines, b)
    pairs.lines.add_emerging(edit able, pairs.steep, faces)
    pairs.lines.add_emerging(edit close_and_able, pairs.both, faces)
    for k in 0..lanes { close[k] = close[k] +% pairs.close[k] }
  }

  for w in 0..faces.size {
    tallies[w].able += able[w].sum()
    tallies[w].parallel += close.sum() - close_and_able[w].sum()
  }
}

// Early groups have the most later ones to pair with, so it takes many shares to balance the cores.
const share_count = 128

pub fn tallies(groups: Groups, faces: [Face]) -> List<Tally> {
  tested claim if groups.is_as_made() {
    result == faces.map(face => plain.count(groups.rock, face))
  }

  if faces.is_empty() { return [] }
  table = groups.table(number => number)
  shares = parallel.filled_by(share_count, share => {
    var sums = List.filled(faces.size, Tally {})
    for first in share * groups.list.size / share_count
        ..(share + 1) * groups.list.size / share_count {
      add_later_pairs(edit sums, groups, table, first, faces)
    }

    sums
  })

  (pairs, within) = (plain.pair_count(groups.rock.planes.size), groups.pairs_within())
  List.filled_by(
    faces.size,
    w => Tally.out_of(
      pairs,
      shares.sum(sums => sums[w].able),
      shares.sum(sums => sums[w].parallel) + within,
    ),
  )
}
