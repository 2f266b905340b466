// Why the recount's lanes add up to the plain count.
part of recount

// The most pairs that two groups can have, and a sum that has room for that many more.
const most_pairs = 255 * 255
const room = 1 << 62

spec fn is_at_most(row: Lanes, most: Int) -> Bool {
  every k in 0..lanes { 0 <= row[k] <= most }
}

spec fn Lines.adds_emerging(self, before: Lanes, after: Lanes, pairs: Lanes, face: Face) -> Bool {
  every k in 0..lanes {
    after[k] == before[k] + if @at(k).emerges_from(face) { pairs[k] } else { 0 }
  }
}

spec fn line_of(pairing: Pairing, first: Int, second: Int) -> Line {
  wedge.line_between(pairing.firsts.normal_of(first), pairing.seconds.normal_of(second))
}

spec fn holders_of(groups: Groups, at: Int, line: Line) -> Int {
  holders_among(groups.planes_of(at), line)
}

spec fn are_frictions_of(friction_sines: [F64], groups: Groups, at: Int) -> Bool {
  identical(friction_sines, groups.planes_of(at).map(plane => plane.friction_sine))
}

spec fn Pairs.is_right_in_lane(self, k: Lane16, pairing: Pairing, first: Int, second: Int) -> Bool {
  (line, cutoff) = (@lines.at(k), pairing.cutoff())
  pairs = pairing.firsts.planes_of(first).size * pairing.seconds.planes_of(second).size
  held = holders_of(pairing.firsts, first, line) * holders_of(pairing.seconds, second, line)
  identical(line, line_of(pairing, first, second))
    and @steep[k]
      == (if second >= pairing.start_for(first) and not line.is_too_close(cutoff) {
        pairs - held
      } else {
        0
      })
    and @close[k]
      == (if second >= pairing.start_for(first) and not line.is_apart(cutoff) { pairs } else { 0 })
    and @both[k] == (if line.is_apart(cutoff) { 0 } else { @steep[k] })
}

proof fn padded_holders(planes: [Plane], rows: [[F64; lanes]], k: Lane16, line: Line, n: Int) {
  require 0 <= n <= rows.size, not line.is_held_by(-1.0)
  require every r, row in rows {
    identical(row[k], if r < planes.size { planes[r].friction_sine } else { -1.0 })
  }

  decreases n
  claim rows[..n].count(row => line.is_held_by(row[k]))
    == holders_among(planes[..min(n, planes.size)], line)

  if n > 0 { padded_holders(planes, rows, k, line, n - 1) }
}

proof fn lane_holders(pairing: Pairing, table: Table<F64>, first: Int, b: Int, k: Lane16) {
  require pairing.seconds.is_table(table, same), 0 <= b < table.blocks.size

  spec line = line_of(pairing, first, b * lanes + k)
  spec rows = table.friction_sines[table.blocks[b].start..][..table.blocks[b].depth]
  claim rows.count(row => line.is_held_by(row[k]))
    == holders_of(pairing.seconds, b * lanes + k, line)

  wedge.about_line(pairing.firsts.normal_of(first), pairing.seconds.normal_of(b * lanes + k))
  padded_holders(pairing.seconds.planes_of(b * lanes + k), rows, k, line, rows.size)
}

spec fn pick(verdict: Verdict, pairing: Pairing, face: Face) -> Pick {
  Pick { verdict, face, cutoff: pairing.cutoff() }
}

// One face's running sums.
data FaceSums { able: Lanes, close: Lanes, close_and_able: Lanes }

spec fn FaceSums.are_right(self, pairing: Pairing, face: Face, first: Int, end: Int) -> Bool {
  @able.sum() == pairing.partner_pairs(pick(:able, pairing, face), first, end)
    and @close.sum() - @close_and_able.sum()
      == pairing.partner_pairs(pick(:parallel, pairing, face), first, end)
}

// Whether a tally has gained the pairs that the groups from `start` to `end` make with their
// partners.
spec fn has_grown(
  before: Tally,
  after: Tally,
  pairing: Pairing,
  face: Face,
  start: Int,
  end: Int,
) -> Bool {
  (able, close) = (pick(:able, pairing, face), pick(:parallel, pairing, face))
  after.able - before.able == pairing.pairs_from(able, end) - pairing.pairs_from(able, start)
    and after.parallel - before.parallel
      == pairing.pairs_from(close, end) - pairing.pairs_from(close, start)
}

spec fn is_share(sums: [Tally], pairing: Pairing, faces: [Face], share: Int) -> Bool {
  (start, end) = (
    share * pairing.firsts.list.size / share_count,
    (share + 1) * pairing.firsts.list.size / share_count,
  )
  sums.size == faces.size
    and every w, face in faces { has_grown(Tally {}, sums[w], pairing, face, start, end) }
}

proof fn lane_has_few(pairs: Pairs, k: Lane16, pairing: Pairing, first: Int, second: Int) {
  require pairs.is_right_in_lane(k, pairing, first, second)
  claim 0 <= pairs.steep[k] <= most_pairs
    and 0 <= pairs.close[k] <= most_pairs
    and 0 <= pairs.both[k] <= most_pairs

  (m, n) = (pairing.firsts.planes_of(first).size, pairing.seconds.planes_of(second).size)
  (i, j) = (
    holders_of(pairing.firsts, first, pairs.lines.at(k)),
    holders_of(pairing.seconds, second, pairs.lines.at(k)),
  )
  prove 0 <= i * j <= m * n <= most_pairs
}

proof fn pairs_are_few(pairs: Pairs, pairing: Pairing, first: Int, b: Int) {
  require every k in 0..lanes { pairs.is_right_in_lane(k, pairing, first, b * lanes + k) }
  claim is_at_most(pairs.steep, most_pairs)
    and is_at_most(pairs.close, most_pairs)
    and is_at_most(pairs.both, most_pairs)

  prove every k in 0..lanes {
    0 <= pairs.steep[k] <= most_pairs
      and 0 <= pairs.close[k] <= most_pairs
      and 0 <= pairs.both[k] <= most_pairs
  } by {
    lane_has_few(pairs, k, pairing, first, b * lanes + k)
  }
}

proof fn lane_adds_up(
  pairs: Pairs,
  k: Lane16,
  pairing: Pairing,
  face: Face,
  first: Int,
  second: Int,
) {
  require pairs.is_right_in_lane(k, pairing, first, second)

  spec (able, close) = (pick(:able, pairing, face), pick(:parallel, pairing, face))
  spec emerges = pairs.lines.at(k).emerges_from(face)
  claim pairing.partner_pairs(able, first, second + 1)
    == pairing.partner_pairs(able, first, second) + if emerges { pairs.steep[k] } else { 0 }
  claim pairing.partner_pairs(close, first, second + 1)
    == pairing.partner_pairs(close, first, second)
      + pairs.close[k]
      - if emerges { pairs.both[k] } else { 0 }

  about_group(pairing.firsts, first)
  about_group(pairing.seconds, second)
  (these, those) = (pairing.firsts.planes_of(first), pairing.seconds.planes_of(second))
  between_by_friction(
    able,
    these,
    those,
    pairing.firsts.normal_of(first),
    pairing.seconds.normal_of(second),
  )
  between_by_friction(
    close,
    these,
    those,
    pairing.firsts.normal_of(first),
    pairing.seconds.normal_of(second),
  )
  prove if pairs.lines.at(k).is_too_close(pairing.cutoff()) {
    not pairs.lines.at(k).is_apart(pairing.cutoff())
  }
}

spec fn FaceSums.follow(self, before: FaceSums, pairs: Pairs, face: Face) -> Bool {
  pairs.lines.adds_emerging(before.able, @able, pairs.steep, face)
    and pairs.lines.adds_emerging(before.close_and_able, @close_and_able, pairs.both, face)
    and every k in 0..lanes { @close[k] == before.close[k] + pairs.close[k] }
}

proof fn lanes_add_up(
  before: FaceSums,
  after: FaceSums,
  pairs: Pairs,
  pairing: Pairing,
  face: Face,
  first: Int,
  b: Int,
  n: Int,
) {
  require every k in 0..lanes { pairs.is_right_in_lane(k, pairing, first, b * lanes + k) }
  require after.follow(before, pairs, face), 0 <= n <= lanes
  decreases n

  spec (able, close) = (pick(:able, pairing, face), pick(:parallel, pairing, face))
  claim after.able[..n].sum() - before.able[..n].sum()
    == pairing.partner_pairs(able, first, b * lanes + n)
      - pairing.partner_pairs(able, first, b * lanes)
  claim after.close[..n].sum()
      - after.close_and_able[..n].sum()
      - before.close[..n].sum()
      + before.close_and_able[..n].sum()
    == pairing.partner_pairs(close, first, b * lanes + n)
      - pairing.partner_pairs(close, first, b * lanes)

  if n > 0 {
    lanes_add_up(before, after, pairs, pairing, face, first, b, n - 1)
    lane_adds_up(pairs, n - 1, pairing, face, first, b * lanes + n - 1)
  }
}

proof fn block_adds_up_for_face(
  before: FaceSums,
  after: FaceSums,
  pairs: Pairs,
  pairing: Pairing,
  face: Face,
  first: Int,
  b: Int,
) {
  require every k in 0..lanes { pairs.is_right_in_lane(k, pairing, first, b * lanes + k) }
  require after.follow(before, pairs, face), before.are_right(pairing, face, first, b * lanes)
  claim after.are_right(pairing, face, first, (b + 1) * lanes)

  lanes_add_up(before, after, pairs, pairing, face, first, b, lanes)
}

spec fn Pairs.are_few(self) -> Bool {
  is_at_most(@steep, most_pairs)
    and is_at_most(@close, most_pairs)
    and is_at_most(@both, most_pairs)
}

spec fn Sums.of_face(self, w: Int) -> FaceSums {
  FaceSums {
    able: @able.get(w) else zeros,
    close: @close,
    close_and_able: @close_and_able.get(w) else zeros,
  }
}

spec fn Sums.are_at_most(self, most: Int, faces: [Face]) -> Bool {
  @able.size == faces.size
    and @close_and_able.size == faces.size
    and is_at_most(@close, most)
    and every w in 0..faces.size {
      is_at_most(@able[w], most) and is_at_most(@close_and_able[w], most)
    }
}

// Whether they have the pairs that group `first` makes with its partners before `end`.
spec fn Sums.are_right(self, pairing: Pairing, faces: [Face], first: Int, end: Int) -> Bool {
  @able.size == faces.size
    and @close_and_able.size == faces.size
    and every w, face in faces { @of_face(w).are_right(pairing, face, first, end) }
}

proof fn block_adds_up(
  before: Sums,
  after: Sums,
  pairs: Pairs,
  pairing: Pairing,
  faces: [Face],
  first: Int,
  b: Int,
) {
  require every k in 0..lanes { pairs.is_right_in_lane(k, pairing, first, b * lanes + k) }
  require after.able.size == faces.size, after.close_and_able.size == faces.size
  require every w, face in faces { after.of_face(w).follow(before.of_face(w), pairs, face) }
  require before.are_right(pairing, faces, first, b * lanes)
  claim after.are_right(pairing, faces, first, (b + 1) * lanes)

  prove every w, face in faces {
    after.of_face(w).are_right(pairing, face, first, (b + 1) * lanes)
  } by {
    block_adds_up_for_face(before.of_face(w), after.of_face(w), pairs, pairing, face, first, b)
  }
}

proof fn padding_is_ignored(sums: Sums, pairing: Pairing, faces: [Face], first: Int, end: Int) {
  require sums.are_right(pairing, faces, first, end), end >= pairing.seconds.list.size
  claim sums.are_right(pairing, faces, first, pairing.seconds.list.size)

  prove every w, face in faces {
    sums.of_face(w).are_right(pairing, face, first, pairing.seconds.list.size)
  } by {
    padding_adds_nothing(pairing, pick(:able, pairing, face), first, end)
  }
}
