// Gathers fractures that have the same orientation. A compass reads whole degrees, so a large
// survey repeats many, and all the pairs between two groups share one line of intersection.
part proofs/groups, proofs/group_pairs

import masks { Lane16 }
import parallel
import vectors { Vec3, vec3 }
import ./plain { Pick, Tally }
import ./wedge { Cutoff, Face, Line, Plane, Rock }

// A larger group is split, so that the pairs between two groups can be counted in 16 bits.
pub const most_members = 255

// Its fractures are `members[start..start + size]`.
pub data Group { normal: Vec3<F64>, start: Size, size: Int where 1 <= it <= most_members }

// The largest groups come first, and those of one size are in order of where their poles are. So
// neighboring lanes have about as much work as each other, and often the same answers.
pub type Groups { pub readonly rock: Rock, pub readonly list: List<Group>, members: List<Size> }
  // Each fracture is in exactly one group, and has that group's orientation.
  claim is_permutation(all_members(@list, @members), range_list(0, @rock.planes.size))
  claim every group in @list { has_one_orientation(group, @members, @rock) }

spec fn members_in(group: Group, members: [Size]) -> [Int] {
  if group.start + group.size > members.size { return [] }
  members[group.start..group.start + group.size].map(i => Int(i))
}

spec fn all_members(list: [Group], members: [Size]) -> [Int] {
  list.flat_map(group => members_in(group, members))
}

spec fn has_one_orientation(group: Group, members: [Size], rock: Rock) -> Bool {
  group.start + group.size <= members.size
    and wedge.is_bounded(group.normal)
    and every at in group.start..group.start + group.size {
      members[at] < rock.planes.size and rock.planes[members[at]].normal == group.normal
    }
}

// A key for sorting poles, which goes across the hemisphere in bands.
fn band_key(normal: Vec3<F64>) -> Int {
  band = ((normal.y + 1.0) * 12.0).to_int_clamped(0, 24)
  (band << 28)
    | (((normal.x + 1.0) * 8191.0).to_int_clamped(0, 16_383) << 14)
    | ((normal.y + 1.0) * 8191.0).to_int_clamped(0, 16_383)
}

// Orientations that share a key are kept apart, so that each makes a single run.
fn order_of(normal: Vec3<F64>) -> (Int, F64, F64, F64) {
  (band_key(normal), normal.x, normal.y, normal.z)
}

// Makes a group of each run of `members` that has one orientation.
fn runs_in(members: [Size], rock: Rock) -> List<Group> {
  proved require every i in members { i < rock.planes.size }
  claim all_members(result, members) == members.map(i => Int(i))
  claim every group in result { has_one_orientation(group, members, rock) }

  var runs = List<Group>(), start: Size = 0
  runs.reserve_exact(members.size)
  while start < members.size {
    // The runs so far have the members before `start`, in order.
    invariant start <= members.size
      and all_members(runs, members) == members[..start].map(i => Int(i))

    normal = rock.planes[members[start]].normal
    rest = members[start + 1..].first_items(most_members - 1)
    size = 1 + (rest.find_where(i => rock.planes[i].normal != normal) else rest.size)

    runs.push(Group { normal, start, size })
    start += size
  }

  runs
}

pub fn Groups.new(take rock: Rock) -> Groups {
  claim identical(result.rock, rock)

  var members = List<Size>.filled_by(rock.planes.size, i => i)
  spec in_order = members
  prove in_order.map(i => Int(i)) == range_list(0, rock.planes.size)
  members.sort_by(i => order_of(rock.planes[i].normal))
  proof permutation_map(members, in_order, i => Int(i))

  var list = runs_in(members, rock)
  spec runs = list
  list.sort_by_int(group => -group.size)
  proof same_members_in_any_order(list, runs, members)
  Groups { rock, list, members }
}

// A group's fractures. There are none in the groups that pad the last block.
pub spec fn Groups.planes_of(self, at: Int) -> [Plane] {
  group = @list.get(at) else return []
  members_in(group, @members).map(i => plane_at(@rock, i))
}

pub spec fn Groups.normal_of(self, at: Int) -> Vec3<F64> {
  if 0 <= at < @list.size { @list[at].normal } else { vec3(0.0, 0.0, 0.0) }
}

pub spec fn plane_at(rock: Rock, i: Int) -> Plane {
  if 0 <= i < rock.planes.size {
    rock.planes[i]
  } else {
    Plane { normal: vec3(0.0, 0.0, 0.0), friction_sine: 0.0 }
  }
}

// The places of a group's fractures in the survey, in order.
pub fn Groups.members_of(self, group: Group) -> [Size] { @members[group.start..][..group.size] }

// The pairs within a group are exactly parallel.
pub fn Groups.pairs_within(self) -> Int { @list.sum(group => group.size * (group.size - 1) / 2) }

// The pairs that a count takes in: those among one lot of fractures, or those between two lots.
pub type Pairing {
  pub readonly firsts: read Groups,
  pub readonly seconds: read Groups,
  pub readonly is_among: Bool,
}
  claim identical(@firsts.rock.cutoff, @seconds.rock.cutoff)
  claim if @is_among { identical(@firsts, @seconds) }

pub fn Pairing.among(groups: Groups) -> Pairing {
  Pairing { firsts: groups, seconds: groups, is_among: true }
}

pub fn Pairing.between(firsts: Groups, seconds: Groups) -> Pairing {
  proved require identical(firsts.rock.cutoff, seconds.rock.cutoff)

  Pairing { firsts, seconds, is_among: false }
}

pub fn Pairing.cutoff(self) -> Cutoff { @firsts.rock.cutoff }

// Group `first` is paired with the second groups from this one on.
pub fn Pairing.partners_from(self, first: Size) -> Int {
  if @is_among { first + 1 } else { 0 }
}

pub fn Pairing.pair_count(self) -> Int {
  size = @firsts.rock.planes.size
  if @is_among { plain.pair_count(size) } else { size * @seconds.rock.planes.size }
}

pub fn Pairing.pairs_within_groups(self) -> Int {
  if @is_among { @firsts.pairs_within() } else { 0 }
}

pub spec fn Pairing.has_tally(self, tally: Tally, face: Face) -> Bool {
  if @is_among {
    tally.is_right(@firsts.rock, face)
  } else {
    tally.is_right_between(@firsts.rock, @seconds.rock, face)
  }
}

// The line that two groups share, with no friction.
pub fn Pairing.line(self, first: Size, second: Size) -> Line {
  wedge.line_between(@firsts.list[first].normal, @seconds.list[second].normal)
}

// How many of a group's fractures would hold this line, and their lowest and highest frictions.
fn Groups.holders(self, group: Group, line: Line) -> (Int, F64, F64) {
  var count = 0, weakest = F64.infinity(), strongest = -F64.infinity()
  for i in @members_of(group) {
    friction_sine = @rock.planes[i].friction_sine
    count += Int(line.is_held_by(friction_sine))
    (weakest, strongest) = (min(weakest, friction_sine), max(strongest, friction_sine))
  }

  (count, weakest, strongest)
}

// The pairs between two groups differ only in whether friction holds them, which it does if both
// fractures would. For each kind that there is, this passes one's line, and how many there are.
pub fn Pairing.each_kind_of_pair(self, first: Size, second: Size, visit: fn(Line, Int)) {
  (a, b) = (@firsts.list[first], @seconds.list[second])
  line = @line(first, second)
  (a_holders, a_weakest, a_strongest) = @firsts.holders(a, line)
  (b_holders, b_weakest, b_strongest) = @seconds.holders(b, line)
  held = a_holders * b_holders
  if held > 0 {
    visit(Line { ..line, friction_sine: min(a_strongest, b_strongest) }, held)
  }

  if held < a.size * b.size {
    visit(Line { ..line, friction_sine: min(a_weakest, b_weakest) }, a.size * b.size - held)
  }
}

pub const lanes = 16

// 16 groups, one in each lane. The last block is padded with groups of size 0. Its frictions are
// `depth` rows, from `start` on, with one row for each member of its largest group.
pub data Block<T> {
  x: [T; lanes],
  y: [T; lanes],
  z: [T; lanes],
  size: [u8; lanes],
  start: Size,
  depth: Size,
}

pub data Table<T> { blocks: List<Block<T>>, friction_sines: List<[T; lanes]> }

// It pads the rows of frictions, and never holds a line.
const no_friction = -1.0

// The friction in one row of a group's lane.
pub spec fn Groups.friction_at(self, at: Int, row: Int) -> F64 {
  planes = @planes_of(at)
  if 0 <= row < planes.size { planes[row].friction_sine } else { no_friction }
}

pub spec fn Groups.is_block<T: Plain>(
  self,
  b: Int,
  block: Block<T>,
  convert: fn(F64) -> T,
) -> Bool {
  block.depth <= most_members and every k in 0..lanes {
    normal = @normal_of(b * lanes + k)
    identical(block.x[k], convert(normal.x))
      and identical(block.y[k], convert(normal.y))
      and identical(block.z[k], convert(normal.z))
      and block.size[k] == @planes_of(b * lanes + k).size <= block.depth
  }
}

pub spec fn Groups.is_friction_row<T: Plain>(
  self,
  b: Int,
  r: Int,
  row: [T; lanes],
  convert: fn(F64) -> T,
) -> Bool {
  every k in 0..lanes { identical(row[k], convert(@friction_at(b * lanes + k, r))) }
}

pub spec fn Groups.has_frictions<T: Plain>(
  self,
  b: Int,
  block: Block<T>,
  rows: [[T; lanes]],
  convert: fn(F64) -> T,
) -> Bool {
  block.start + block.depth <= rows.size
    and every r in 0..block.depth { @is_friction_row(b, r, rows[block.start + r], convert) }
}

pub spec fn Groups.is_table<T: Plain>(self, table: Table<T>, convert: fn(F64) -> T) -> Bool {
  table.blocks.size == (@list.size + lanes - 1) / lanes and every b, block in table.blocks {
    @is_block(b, block, convert) and @has_frictions(b, block, table.friction_sines, convert)
  }
}

fn Groups.block<T: Plain>(self, b: Size, start: Size, convert: pure fn(F64) -> T) -> Block<T> {
  claim @is_block(b, result, convert) and result.start == start

  zeros = [convert(0.0); lanes]
  var x = zeros, y = zeros, z = zeros, size = [u8(0); lanes], depth: Size = 0
  for k in 0..lanes {
    invariant depth <= most_members

    group = @list.get(b * lanes + k) else continue
    (x[k], y[k], z[k]) = (convert(group.normal.x), convert(group.normal.y), convert(group.normal.z))
    size[k] = u8(group.size)
    depth = max(depth, group.size)
  }

  Block { x, y, z, size, start, depth }
}

fn Groups.friction_row<T: Plain>(self, b: Size, r: Size, convert: pure fn(F64) -> T) -> [T; lanes] {
  claim @is_friction_row(b, r, result, convert)

  var row = [convert(no_friction); lanes]
  for k in 0..lanes {
    if @list.get(b * lanes + k) is some(group) and r < group.size {
      row[k] = convert(@rock.planes[@members_of(group)[r]].friction_sine)
    }
  }

  row
}

// Lays the groups out for SIMD, as 32-bit or 64-bit numbers.
pub fn Groups.table<T: Plain>(self, convert: pure fn(F64) -> T) -> Table<T> {
  claim @is_table(result, convert)

  var rows = List<[T; lanes]>(), blocks = List<Block<T>>()
  rows.reserve_exact(@list.chunks(lanes).map(row => Int(row[0].size)).sum())
  blocks.reserve_exact(@list.size.ceil_div(lanes))
  for b in 0..@list.size.ceil_div(lanes) {
    invariant blocks.size == b and every at, done in blocks {
      @is_block(at, done, convert) and @has_frictions(at, done, rows, convert)
    }

    block = @block(b, rows.size, convert)
    rows.append(List.filled_by(block.depth, r => @friction_row(b, r, convert)))
    blocks.push(block)
  }

  Table { blocks, friction_sines: rows }
}

pub fn Groups.friction_sines_of<T: Plain>(self, at: Size, convert: pure fn(F64) -> T) -> List<T> {
  @members_of(@list[at]).map(i => convert(@rock.planes[i].friction_sine))
}

// For the lines between one group, whose frictions are given, and those of a block: how many pairs
// friction holds, and how near that came to a tie. `spare` is above 0 if a friction holds a lane.
pub inline fn held_pairs(
  table: Table<F32>,
  block: Block<F32>,
  friction_sines: [F32],
  spare: fn(Lane16, F32) -> F32,
) -> ([F32; lanes], [F32; lanes]) {
  var holders = [F32(0); lanes], other_holders = [F32(0); lanes], closest = [F32(1); lanes]
  for friction_sine in friction_sines {
    for k in 0..lanes {
      margin = spare(k, friction_sine)
      if margin > 0.0 { holders[k] += 1.0 }
      closest[k] = if margin.abs() < closest[k] { margin.abs() } else { closest[k] }
    }
  }

  for row in table.friction_sines[block.start..][..block.depth] {
    for k in 0..lanes {
      margin = spare(k, row[k])
      if margin > 0.0 { other_holders[k] += 1.0 }
      closest[k] = if margin.abs() < closest[k] { margin.abs() } else { closest[k] }
    }
  }

  for k in 0..lanes { holders[k] *= other_holders[k] }
  (holders, closest)
}

// The work is split this many ways among the cores.
const most_shares = 12

// Calls `add` for each group, on all cores, and joins the totals. It should count that group's
// pairs with its partners. The scratch space is made once for many calls.
pub fn Groups.fold<T: Owned + Copy, S: Owned>(
  self,
  empty: T,
  new_scratch: pure fn() -> S,
  add: pure fn(edit T, edit S, Size),
  join: pure fn(edit T, take T),
) -> T {
  shares = min(@list.size / 64 + 1, most_shares)
  parallel.fold(shares, shares, empty, (edit total, share) => {
    var scratch = new_scratch()

    // Within one lot, early groups have the most partners, so they're dealt out in turn.
    for first in share..@list.size by shares { add(edit total, edit scratch, first) }
  }, join)
}

pub inline fn each_bit(mask: u16, visit: fn(Lane16)) {
  var left = u64(mask)
  while left != 0 {
    visit(masks.first_set_bit(left))
    left = masks.clear_first_set_bit(left)
  }
}

// Passes the group of each lane that's marked, given a mask for each block from `start` on.
pub inline fn each_lane(marks: [u16], start: Size, visit: fn(Size)) {
  var any_mark: u16 = 0
  for mark in marks { any_mark |= mark }
  if any_mark == 0 { return }

  for b, mark in marks { each_bit(mark, k => visit((start + b) * lanes + k)) }
}
