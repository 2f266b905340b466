// Checks a count before it's given out, by applying the plain rule to every pair of orientations.
//
// The rule's own 64-bit arithmetic runs in SIMD lanes, so nothing here is approximate, and it
// shares none of the sweep's geometry.
part proofs/recount

import masks { Lane16 }
import parallel
import vectors { Vec3, vec3 }
import ./groups {
  Block, Groups, Pairing, Table, about_group, groups_add_up, holders_among, lanes,
  padding_adds_nothing, between_by_friction,
}
import ./plain { Pick, Tally }
import ./wedge { Face, Line, Plane, Verdict }

// A count for each lane. None can overflow, and the wrapping operators spare them a guard.
type Lanes = [Int; lanes]
const zeros: Lanes = [0; lanes]

// The lines that one group makes with those of a block.
data Lines { x: [F64; lanes], y: [F64; lanes], z: [F64; lanes], length: [F64; lanes] }

inline fn Lines.new(normal: Vec3<F64>, block: Block<F64>) -> Lines {
  claim every k in 0..lanes {
    identical(result.at(k), wedge.line_between(normal, vec3(block.x[k], block.y[k], block.z[k])))
  }

  var x = [0.0; lanes], y = [0.0; lanes], z = [0.0; lanes], length = [0.0; lanes]
  for k in 0..lanes {
    line = wedge.line_between(normal, vec3(block.x[k], block.y[k], block.z[k]))
    (x[k], y[k], z[k]) = (line.direction.x, line.direction.y, line.direction.z)
    length[k] = line.length
  }

  Lines { x, y, z, length }
}

inline fn Lines.at(self, k: Lane16) -> Line {
  Line { direction: vec3(@x[k], @y[k], @z[k]), length: @length[k], friction_sine: 0.0 }
}

// How many of one group's frictions would hold each line.
inline fn Lines.holders(self, friction_sines: [F64]) -> Lanes {
  claim every k in 0..lanes {
    result[k] == friction_sines.count(sine => @at(k).is_held_by(sine))
  }

  var counts = zeros
  for friction_sine in friction_sines {
    for k in 0..lanes {
      if @at(k).is_held_by(friction_sine) { counts[k] = counts[k] +% 1 }
    }
  }

  counts
}

// The same, where each lane has frictions of its own.
inline fn Lines.holders_by_lane(self, rows: [[F64; lanes]]) -> Lanes {
  claim every k in 0..lanes { result[k] == rows.count(row => @at(k).is_held_by(row[k])) }

  var counts = zeros
  for row in rows {
    for k in 0..lanes {
      if @at(k).is_held_by(row[k]) { counts[k] = counts[k] +% 1 }
    }
  }

  counts
}

inline fn added(sum: Lanes, more: Lanes) -> Lanes {
  proved require is_at_most(sum, room), is_at_most(more, most_pairs)
  claim every k in 0..lanes { result[k] == sum[k] + more[k] }

  var total = zeros
  for k in 0..lanes { total[k] = sum[k] +% more[k] }
  total
}

// Keeps the pairs whose lines come out of the face.
inline fn Lines.emerging(self, pairs: Lanes, face: Face) -> Lanes {
  claim every k in 0..lanes {
    result[k] == if @at(k).emerges_from(face) { pairs[k] } else { 0 }
  }

  var kept = zeros
  for k in 0..lanes {
    kept[k] = if @at(k).emerges_from(face) { pairs[k] } else { 0 }
  }

  kept
}

// Adds each line's pairs to the sums of the faces that it comes out of.
inline fn Lines.add_emerging(self, edit sums: [Lanes], pairs: Lanes, faces: [Face]) {
  proved require sums.size == faces.size and is_at_most(pairs, most_pairs)
  proved require every sum in sums { is_at_most(sum, room) }
  claim every w, face in faces { @adds_emerging((old sums)[w], sums[w], pairs, face) }

  if masks.bitmask_x16(k => pairs[k] != 0) == 0 { return }

  for w, face in faces { sums[w] = added(sums[w], @emerging(pairs, face)) }
}

// What's known of each lane's pairs before any face is tried. The `steep` ones are able to slide if
// their line comes out. The `close` ones aren't clearly apart, and `both` are steep and close.
data Pairs { lines: Lines, steep: Lanes, close: Lanes, both: Lanes }

// Pairs group `first`, whose frictions are given, with its partners in block `b`. The table is of
// the second groups.
inline fn Pairs.new(
  pairing: Pairing,
  table: Table<F64>,
  first: Size,
  friction_sines: [F64],
  b: Size,
) -> Pairs {
  proved require pairing.seconds.is_table(table, same)
    and first < pairing.firsts.list.size
    and b < table.blocks.size
  proved require are_frictions_of(friction_sines, pairing.firsts, first)
  claim every k in 0..lanes { result.is_right_in_lane(k, pairing, first, b * lanes + k) }

  (group, block, cutoff) = (pairing.firsts.list[first], table.blocks[b], pairing.cutoff())
  lines = Lines(group.normal, block)
  holders = lines.holders(friction_sines)
  other_holders = lines.holders_by_lane(table.friction_sines[block.start..][..block.depth])
  prove every k in 0..lanes {
    identical(lines.at(k), line_of(pairing, first, b * lanes + k))
      and block.size[k] == pairing.seconds.planes_of(b * lanes + k).size
  }

  prove every k in 0..lanes {
    holders[k] == holders_of(pairing.firsts, first, lines.at(k)) and 0 <= holders[k] <= group.size
  }

  prove every k in 0..lanes {
    other_holders[k] == holders_of(pairing.seconds, b * lanes + k, lines.at(k))
      and 0 <= other_holders[k] <= block.size[k]
  } by {
    lane_holders(pairing, table, first, b, k)
  }

  prove group.size == pairing.firsts.planes_of(first).size

  from = pairing.partners_from(first)
  var steep = zeros, close = zeros, both = zeros
  for k in 0..lanes {
    (line, is_partner) = (lines.at(k), b * lanes + k >= from)
    pairs = Int(group.size) * Int(block.size[k])
    held = Int(u8.wrap(holders[k])) * Int(u8.wrap(other_holders[k]))
    steep[k] = if is_partner & (not line.is_too_close(cutoff)) { pairs - held } else { 0 }
    close[k] = if is_partner & (not line.is_apart(cutoff)) { pairs } else { 0 }
    both[k] = if line.is_apart(cutoff) { 0 } else { steep[k] }
  }

  Pairs { lines, steep, close, both }
}

// Running sums of the pairs that one group makes. The lists have an item for each face.
data Sums { able: List<Lanes>, close: Lanes, close_and_able: List<Lanes> }

inline fn Sums.add(edit self, pairs: Pairs, faces: [Face]) {
  proved require @are_at_most(room, faces) and pairs.are_few()
  claim @able.size == faces.size and @close_and_able.size == faces.size
  claim every k in 0..lanes { @close[k] == (old @close)[k] + pairs.close[k] }
  claim every w, face in faces { @of_face(w).follow((old self).of_face(w), pairs, face) }

  pairs.lines.add_emerging(edit @able, pairs.steep, faces)
  pairs.lines.add_emerging(edit @close_and_able, pairs.both, faces)
  @close = added(@close, pairs.close)
}

// Sums the pairs that group `first` makes with its partners.
simd fn Sums.new(pairing: Pairing, table: Table<F64>, first: Size, faces: [Face]) -> Sums {
  proved require pairing.seconds.is_table(table, same) and first < pairing.firsts.list.size
  claim result.are_right(pairing, faces, first, pairing.seconds.list.size)

  friction_sines = pairing.firsts.friction_sines_of(first, same)
  empty = List.filled(faces.size, zeros)
  var sums = Sums { able: empty, close: zeros, close_and_able: empty }
  for b in pairing.partners_from(first) / lanes..table.blocks.size {
    invariant sums.are_at_most(b * most_pairs, faces)

    // The sums have the pairs of the blocks so far.
    invariant sums.are_right(pairing, faces, first, b * lanes)

    spec before = sums
    pairs = Pairs(pairing, table, first, friction_sines, b)
    proof pairs_are_few(pairs, pairing, first, b)
    sums.add(pairs, faces)
    proof block_adds_up(before, sums, pairs, pairing, faces, first, b)
  }

  proof padding_is_ignored(sums, pairing, faces, first, table.blocks.size * lanes)
  sums
}

// Adds the pairs that group `first` makes with its partners to each face's tally, except for those
// that are unable to slide.
fn add_partner_pairs(
  edit tallies: [Tally],
  pairing: Pairing,
  table: Table<F64>,
  first: Size,
  faces: [Face],
) {
  proved require pairing.seconds.is_table(table, same)
  proved require first < pairing.firsts.list.size and tallies.size == faces.size
  claim every w, face in faces {
    has_grown((old tallies)[w], tallies[w], pairing, face, first, first + 1)
  }

  sums = Sums(pairing, table, first, faces)
  for w in 0..faces.size {
    invariant every v in w..faces.size { tallies[v] == (old tallies)[v] }

    tallies[w].able += sums.able[w].sum()
    tallies[w].parallel += sums.close.sum() - sums.close_and_able[w].sum()
  }
}

fn same(number: F64) -> F64 { number }

// Within one lot, early groups have the most partners, so it takes many shares to balance the
// cores.
const share_count = 128

fn share_start(pairing: Pairing, share: Int) -> Int {
  share * pairing.firsts.list.size / share_count
}

fn count_share(pairing: Pairing, table: Table<F64>, faces: [Face], share: Int) -> List<Tally> {
  proved require pairing.seconds.is_table(table, same) and 0 <= share < share_count
  claim is_share(result, pairing, faces, share)

  (start, end) = (share_start(pairing, share), share_start(pairing, share + 1))
  var sums = List.filled(faces.size, Tally {})
  for first in start..end { add_partner_pairs(edit sums, pairing, table, first, faces) }

  sums
}

// Joins the shares' counts for face `w`. Every other pair is unable to slide.
fn joined(shares: [List<Tally>], pairing: Pairing, faces: [Face], w: Size) -> Tally {
  proved require shares.size == share_count and w < faces.size
  proved require every share, sums in shares { is_share(sums, pairing, faces, share) }
  claim pairing.has_tally(result, faces[w])

  var able = 0, parallel = 0
  for share, sums in shares {
    invariant able == pairing.pairs_from(
      pick(:able, pairing, faces[w]),
      share * pairing.firsts.list.size / share_count,
    )
    invariant parallel == pairing.pairs_from(
      pick(:parallel, pairing, faces[w]),
      share * pairing.firsts.list.size / share_count,
    )

    able += sums[w].able
    parallel += sums[w].parallel
  }

  // The pairs within a group are all parallel, and the shares have all the rest.
  proof groups_add_up(pairing, pick(:able, pairing, faces[w]))
  proof groups_add_up(pairing, pick(:parallel, pairing, faces[w]))
  Tally.out_of(pairing.pair_count(), able, parallel + pairing.pairs_within_groups())
}

pub fn tallies_of(pairing: Pairing, faces: [Face]) -> List<Tally> {
  claim result.size == faces.size
  claim every w, face in faces { pairing.has_tally(result[w], face) }

  if faces.is_empty() { return [] }
  table = pairing.seconds.table(same)
  shares = parallel.filled_by(share_count, share => count_share(pairing, table, faces, share))
  List.filled_by(faces.size, w => joined(shares, pairing, faces, w))
}

pub fn tallies(groups: Groups, faces: [Face]) -> List<Tally> {
  claim result.size == faces.size
  claim every w, face in faces { result[w].is_right(groups.rock, face) }
  claim every w, face in faces { result[w] == plain.count(groups.rock, face) }

  tallies_of(Pairing.among(groups), faces)
}
