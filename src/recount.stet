// Checks a count before it's given out, by applying the plain rule to every pair of orientations.
//
// The rule's own 64-bit arithmetic runs in SIMD lanes, so nothing here is approximate, and it
// shares none of the sweep's geometry.
part proofs/recount

import masks { Lane16 }
import parallel
import vectors { Vec3, vec3 }
import ./groups {
  Block, Groups, Table, about_group, groups_add_up, holders_among, lanes, padding_adds_nothing,
  between_by_friction,
}
import ./plain { Pick, Tally }
import ./wedge { Face, Line, Plane, Verdict }

// A count for each lane. None can overflow, and the wrapping operators spare them a guard.
type Row = [Int; lanes]
const zeros: Row = [0; lanes]

// The lines that one group makes with those of a block.
data Lines { x: [F64; lanes], y: [F64; lanes], z: [F64; lanes], length: [F64; lanes] }

inline fn Lines.new(normal: Vec3<F64>, block: Block<F64>) -> Lines {
  claim every k in 0..lanes {
    identical(result.at(k), wedge.line_between(normal, vec3(block.x[k], block.y[k], block.z[k])))
  }

  var x = [0.0; lanes], y = [0.0; lanes], z = [0.0; lanes], length = [0.0; lanes]
  for k in 0..lanes {
    line = wedge.line_between(normal, vec3(block.x[k], block.y[k], block.z[k]))
    (x[k], y[k], z[k]) = (line.direction.x, line.direction.y, line.direction.z)
    length[k] = line.length
  }

  Lines { x, y, z, length }
}

inline fn Lines.at(self, k: Lane16) -> Line {
  Line { direction: vec3(@x[k], @y[k], @z[k]), length: @length[k], friction_sine: 0.0 }
}

// How many of one group's frictions would hold each line.
inline fn Lines.holders(self, friction_sines: [F64]) -> Row {
  claim every k in 0..lanes {
    result[k] == friction_sines.count(sine => @at(k).is_held_by(sine))
  }

  var counts = zeros
  for friction_sine in friction_sines {
    for k in 0..lanes {
      if @at(k).is_held_by(friction_sine) { counts[k] = counts[k] +% 1 }
    }
  }

  counts
}

// The same, where each lane has frictions of its own.
inline fn Lines.holders_by_lane(self, rows: [[F64; lanes]]) -> Row {
  claim every k in 0..lanes { result[k] == rows.count(row => @at(k).is_held_by(row[k])) }

  var counts = zeros
  for row in rows {
    for k in 0..lanes {
      if @at(k).is_held_by(row[k]) { counts[k] = counts[k] +% 1 }
    }
  }

  counts
}

inline fn added(sum: Row, more: Row) -> Row {
  proved require is_at_most(sum, room), is_at_most(more, most_pairs)
  claim every k in 0..lanes { result[k] == sum[k] + more[k] }

  var total = zeros
  for k in 0..lanes { total[k] = sum[k] +% more[k] }
  total
}

// Keeps the pairs whose lines come out of the face.
inline fn Lines.emerging(self, pairs: Row, face: Face) -> Row {
  claim every k in 0..lanes {
    result[k] == if @at(k).emerges_from(face) { pairs[k] } else { 0 }
  }

  var kept = zeros
  for k in 0..lanes {
    kept[k] = if @at(k).emerges_from(face) { pairs[k] } else { 0 }
  }

  kept
}

// Adds each line's pairs to the sums of the faces that it comes out of.
inline fn Lines.add_emerging(self, edit sums: [Row], pairs: Row, faces: [Face]) {
  proved require sums.size == faces.size and is_at_most(pairs, most_pairs)
  proved require every sum in sums { is_at_most(sum, room) }
  claim every w, face in faces { @adds_emerging((old sums)[w], sums[w], pairs, face) }

  if masks.bitmask_x16(k => pairs[k] != 0) == 0 { return }

  for w, face in faces { sums[w] = added(sums[w], @emerging(pairs, face)) }
}

// What's known of each lane's pairs before any face is tried. The `steep` ones are able to slide if
// their line comes out. The `close` ones aren't clearly apart, and `both` are steep and close.
data Pairs { lines: Lines, steep: Row, close: Row, both: Row }

// Pairs group `first`, whose frictions are given, with the later groups of block `b`.
inline fn Pairs.new(
  groups: Groups,
  table: Table<F64>,
  first: Size,
  friction_sines: [F64],
  b: Size,
) -> Pairs {
  proved require groups.is_table(table, same) and first < groups.list.size and b < table.blocks.size
  proved require are_frictions_of(friction_sines, groups, first)
  claim every k in 0..lanes { result.is_right_in_lane(k, groups, first, b * lanes + k) }

  (group, block, cutoff) = (groups.list[first], table.blocks[b], groups.rock.cutoff)
  lines = Lines(group.normal, block)
  holders = lines.holders(friction_sines)
  other_holders = lines.holders_by_lane(table.friction_sines[block.start..][..block.depth])
  prove every k in 0..lanes {
    identical(lines.at(k), line_of(groups, first, b * lanes + k))
      and block.size[k] == groups.planes_of(b * lanes + k).size
  }

  prove every k in 0..lanes {
    holders[k] == holders_of(groups, first, lines.at(k)) and 0 <= holders[k] <= group.size
  }

  prove every k in 0..lanes {
    other_holders[k] == holders_of(groups, b * lanes + k, lines.at(k))
      and 0 <= other_holders[k] <= block.size[k]
  } by {
    lane_holders(groups, table, first, b, k)
  }

  prove group.size == groups.planes_of(first).size

  var steep = zeros, close = zeros, both = zeros
  for k in 0..lanes {
    (line, is_later) = (lines.at(k), b * lanes + k > first)
    pairs = Int(group.size) * Int(block.size[k])
    held = Int(u8.wrap(holders[k])) * Int(u8.wrap(other_holders[k]))
    steep[k] = if is_later & (not line.is_too_close(cutoff)) { pairs - held } else { 0 }
    close[k] = if is_later & (not line.is_apart(cutoff)) { pairs } else { 0 }
    both[k] = if line.is_apart(cutoff) { 0 } else { steep[k] }
  }

  Pairs { lines, steep, close, both }
}

// Running sums of the pairs that one group makes. The lists have a row for each face.
data Sums { able: List<Row>, close: Row, close_and_able: List<Row> }

inline fn Sums.add(edit self, pairs: Pairs, faces: [Face]) {
  proved require @are_at_most(room, faces) and pairs.are_few()
  claim @able.size == faces.size and @close_and_able.size == faces.size
  claim every k in 0..lanes { @close[k] == (old @close)[k] + pairs.close[k] }
  claim every w, face in faces { @of_face(w).follow((old self).of_face(w), pairs, face) }

  pairs.lines.add_emerging(edit @able, pairs.steep, faces)
  pairs.lines.add_emerging(edit @close_and_able, pairs.both, faces)
  @close = added(@close, pairs.close)
}

// Sums the pairs that group `first` makes with later ones.
simd fn Sums.new(groups: Groups, table: Table<F64>, first: Size, faces: [Face]) -> Sums {
  proved require groups.is_table(table, same) and first < groups.list.size
  claim result.are_right(groups, faces, first, groups.list.size)

  friction_sines = table.friction_sines_of(first, groups)
  empty = List.filled(faces.size, zeros)
  var sums = Sums { able: empty, close: zeros, close_and_able: empty }
  for b in (first + 1) / lanes..table.blocks.size {
    invariant sums.are_at_most(b * most_pairs, faces)

    // The sums have the pairs of the blocks so far.
    invariant sums.are_right(groups, faces, first, b * lanes)

    spec before = sums
    pairs = Pairs(groups, table, first, friction_sines, b)
    proof pairs_are_few(pairs, groups, first, b)
    sums.add(pairs, faces)
    proof block_adds_up(before, sums, pairs, groups, faces, first, b)
  }

  proof padding_is_ignored(sums, groups, faces, first, table.blocks.size * lanes)
  sums
}

// Adds the pairs that group `first` makes with later ones to each face's tally, except for those
// that are unable to slide.
fn add_later_pairs(
  edit tallies: [Tally],
  groups: Groups,
  table: Table<F64>,
  first: Size,
  faces: [Face],
) {
  proved require groups.is_table(table, same)
  proved require first < groups.list.size and tallies.size == faces.size
  claim every w, face in faces {
    has_grown((old tallies)[w], tallies[w], groups, face, first, first + 1)
  }

  sums = Sums(groups, table, first, faces)
  for w in 0..faces.size {
    invariant every v in w..faces.size { tallies[v] == (old tallies)[v] }

    tallies[w].able += sums.able[w].sum()
    tallies[w].parallel += sums.close.sum() - sums.close_and_able[w].sum()
  }
}

fn same(number: F64) -> F64 { number }

// Early groups have the most later ones to pair with, so it takes many shares to balance the cores.
const share_count = 128

fn share_start(groups: Groups, share: Int) -> Int { share * groups.list.size / share_count }

fn count_share(groups: Groups, table: Table<F64>, faces: [Face], share: Int) -> List<Tally> {
  proved require groups.is_table(table, same) and 0 <= share < share_count
  claim is_share(result, groups, faces, share)

  (start, end) = (share_start(groups, share), share_start(groups, share + 1))
  var sums = List.filled(faces.size, Tally {})
  for first in start..end { add_later_pairs(edit sums, groups, table, first, faces) }

  sums
}

// Joins the shares' counts for face `w`. Every other pair is unable to slide.
fn joined(shares: [List<Tally>], groups: Groups, faces: [Face], w: Size) -> Tally {
  proved require shares.size == share_count and w < faces.size
  proved require every share, sums in shares { is_share(sums, groups, faces, share) }
  claim result.is_right(groups.rock, faces[w])

  var able = 0, parallel = 0
  for share, sums in shares {
    invariant able
      == groups.pairs_from(pick(:able, groups, faces[w]), share * groups.list.size / share_count)
    invariant parallel == groups.pairs_from(
      pick(:parallel, groups, faces[w]),
      share * groups.list.size / share_count,
    )

    able += sums[w].able
    parallel += sums[w].parallel
  }

  // The pairs within a group are all parallel, and the shares have all the rest.
  proof groups_add_up(groups, pick(:able, groups, faces[w]))
  proof groups_add_up(groups, pick(:parallel, groups, faces[w]))
  Tally.out_of(plain.pair_count(groups.rock.planes.size), able, parallel + groups.pairs_within())
}

pub fn tallies(groups: Groups, faces: [Face]) -> List<Tally> {
  claim result.size == faces.size
  claim every w, face in faces { result[w].is_right(groups.rock, face) }
  claim every w, face in faces { result[w] == plain.count(groups.rock, face) }

  if faces.is_empty() { return [] }
  table = groups.table(same)
  shares = parallel.filled_by(share_count, share => count_share(groups, table, faces, share))
  List.filled_by(faces.size, w => joined(shares, groups, faces, w))
}
