// Checks a slope before it's given out, by applying the plain rule to every pair of orientations.
//
// The rule's own 64-bit arithmetic runs in SIMD lanes, so nothing here is approximate, and it
// shares none of the sweep's geometry.
import masks
import vectors { vec3 }
import ./groups { Groups, Table, each_lane, lanes }
import ./plain { Tally }
import ./wedge { Face, Line, Plane }

// Floats hold these counts exactly, and save converting them.
type Row = [F64; lanes]
const zeros: Row = [0.0; lanes]

inline fn total(row: Row) -> Int {
  var sums = [0.0; 4]
  for k in 0..4 { sums[k] = (row[k] + row[k + 4]) + (row[k + 8] + row[k + 12]) }
  ((sums[0] + sums[2]) + (sums[1] + sums[3])).to_int() else panic("a batch has few pairs")
}

// The lines of a block, and how many of each one's pairs friction doesn't hold.
data Lines { x: Row = zeros, y: Row = zeros, z: Row = zeros, steep_pairs: Row = zeros }

// This many blocks are tried against each wall at a time.
const batch_size = 48
type Slot = Int where 0 <= it < batch_size

// A pair is left out, and its lane is marked in `special`, if it's borderline parallel, or is level
// and yet not held. `steep[..size]` lists the blocks that have any other steep pair.
type Batch {
  lines: [Lines; batch_size] = [Lines {}; batch_size],
  steep: [Slot; batch_size] = [0; batch_size],
  size: Int where 0 <= it <= batch_size = 0,
  too_close: Int = 0,
  special: [u16; batch_size] = [0; batch_size],
}

inline fn line_of(z: F64, length: F64, friction_sine: F64) -> Line {
  Line { direction: vec3(0.0, 0.0, z), length, friction_sine }
}

// Pairs group `first`, whose frictions are given, with the later groups of the blocks from `start`.
simd fn Batch.fill(
  edit self,
  groups: Groups,
  table: Table<F64>,
  first: Size,
  friction_sines: [F64],
  start: Size,
) {
  plane = Plane { normal: groups.list[first].normal, friction_sine: 0.0 }
  (members, cutoff) = (F64(friction_sines.size), groups.rock.cutoff)
  var are_steep = [false; batch_size], too_close = zeros, factors = zeros
  for k in 0..lanes {
    factors[k] = if start * lanes + k > first { members } else { 0.0 }
  }

  @special.fill(0)
  for b, block in table.blocks[start..].first_items(batch_size) {
    edit lines = @lines[b]
    var z = zeros, length = zeros, pairs = zeros
    for k in 0..lanes {
      other = Plane { normal: vec3(block.x[k], block.y[k], block.z[k]), friction_sine: 0.0 }
      line = wedge.intersect(plane, other)
      (lines.x[k], lines.y[k], lines.z[k]) = (line.direction.x, line.direction.y, line.direction.z)
      (z[k], length[k]) = (line.direction.z, line.length)
      pairs[k] = factors[k] * block.size[k]
      factors[k] = members
    }

    var holders = zeros, other_holders = zeros, steep = zeros
    for friction_sine in friction_sines {
      for k in 0..lanes {
        if not line_of(z[k], length[k], friction_sine).is_steep_enough() { holders[k] += 1.0 }
      }
    }

    for row in table.friction_sines[block.start..][..block.depth] {
      for k in 0..lanes {
        if not line_of(z[k], length[k], row[k]).is_steep_enough() { other_holders[k] += 1.0 }
      }
    }

    var unusual = zeros
    for k in 0..lanes {
      line = line_of(z[k], length[k], 0.0)
      steep[k] = pairs[k] - holders[k] * other_holders[k]
      is_unusual = (not line.is_apart(cutoff)) | (line.is_level() & (steep[k] > 0.0))
      unusual[k] = if is_unusual { pairs[k] } else { 0.0 }
    }

    if masks.bitmask_x16(k => unusual[k] > 0.0) != 0 {
      for k in 0..lanes {
        if unusual[k] > 0.0 { steep[k] = 0.0 }
        if line_of(z[k], length[k], 0.0).is_too_close(cutoff) {
          too_close[k] += pairs[k]
          unusual[k] = 0.0
        }
      }

      @special[b] = masks.bitmask_x16(k => unusual[k] > 0.0)
    }

    for k in 0..lanes {
      lines.steep_pairs[k] = if steep[k] > 0.0 { steep[k] } else { 0.0 }
    }

    are_steep[b] = masks.bitmask_x16(k => steep[k] > 0.0) != 0
  }

  var size = 0
  for b, is_steep in are_steep {
    @steep[size] = b
    size += Int(is_steep)
  }

  (@size, @too_close) = (size, total(too_close))
}

simd fn Batch.add_to(self, edit tallies: [Tally], faces: [Face]) {
  for w, face in faces {
    var able = zeros
    for b in @steep[..@size] {
      lines = @lines[b]
      for k in 0..lanes {
        if face.lets_out(vec3(lines.x[k], lines.y[k], lines.z[k])) {
          able[k] += lines.steep_pairs[k]
        }
      }
    }

    tallies[w].add(Tally { able: total(able), parallel: @too_close })
  }
}

fn add_later_pairs(
  edit tallies: [Tally],
  edit batch: Batch,
  groups: Groups,
  table: Table<F64>,
  first: Size,
  faces: [Face],
) {
  friction_sines = table.friction_sines_of(first, groups)
  for start in (first + 1) / lanes..table.blocks.size by batch_size {
    batch.fill(groups, table, first, friction_sines, start)
    batch.add_to(edit tallies, faces)
    each_lane(batch.special, start, second => {
      groups.each_kind_of_pair(first, second, (line, pairs) => {
        for w, face in faces {
          tallies[w].add(Tally.of(line.judge(face, groups.rock.cutoff), pairs))
        }
      })
    })
  }
}

pub fn tallies(groups: Groups, faces: [Face]) -> List<Tally> {
  tested claim if groups.is_as_made() {
    result == faces.map(face => plain.count(groups.rock, face))
  }

  if faces.is_empty() { return [] }
  table = groups.table(number => number)
  counted = groups.fold(
    List.filled(faces.size, Tally {}),
    () => Batch {},
    (edit sums, edit batch, first) => add_later_pairs(
      edit sums,
      edit batch,
      groups,
      table,
      first,
      faces,
    ),
    (edit sums, take more) => {
      for w, tally in more { sums[w].add(tally) }
    },
  )

  (pairs, within) = (plain.pair_count(groups.rock.planes.size), groups.pairs_within())
  counted.map(tally => Tally.out_of(pairs, tally.able, tally.parallel + within))
}
