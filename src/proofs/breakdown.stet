// Why the rows add up to the plain count.
part of breakdown

spec fn places_with(second: Int, end: Int) -> [(Int, Int)] {
  claim every place in result { 0 <= place.0 < end and place.1 == second }
  claim every first in 0..end { result.has((first, second)) }

  if end <= 0 { [] } else { places_with(second, end - 1) + [(end - 1, second)] }
}

// Each two of the sets before `end`, and each of them with itself.
spec fn places_below(end: Int) -> [(Int, Int)] {
  claim every place in result { 0 <= place.0 <= place.1 < end }
  claim every second in 0..end {
    every first in 0..second + 1 { result.has((first, second)) }
  }

  if end <= 0 { [] } else { places_below(end - 1) + places_with(end - 1, end) }
}

spec fn SetPairRow.place(self) -> (Int, Int) { (@first, @second) }

spec fn are_at(rows: [SetPairRow], places: [(Size, Size)]) -> Bool {
  rows.map(row => row.place()) == places.map(place => (Int(place.0), Int(place.1)))
}

spec fn SetPairRow.picked(self, pick: Pick) -> Int {
  if pick.verdict == :able { @tally.able } else { @tally.parallel }
}

spec fn set_at(set_groups: [Groups], place: Int) -> [Plane] {
  if 0 <= place < set_groups.size { set_groups[place].rock.planes } else { [] }
}

// The picked pairs that belong in one row, and all the pairs that do, twice over.
spec fn picked_in(pick: Pick, set_groups: [Groups], place: (Int, Int)) -> Int {
  (these, those) = (set_at(set_groups, place.0), set_at(set_groups, place.1))
  if place.0 == place.1 { pick.among(these) } else { pick.between(these, those) }
}

spec fn twice_pairs_in(set_groups: [Groups], place: (Int, Int)) -> Int {
  (m, n) = (set_at(set_groups, place.0).size, set_at(set_groups, place.1).size)
  if place.0 == place.1 { m * (m - 1) } else { 2 * m * n }
}

// The rows that set `second` makes with the sets before `end` have all its pairs with them.
proof fn earlier_rows_add_up(pick: Pick, set_groups: [Groups], second: Int, end: Int) {
  require 0 <= end <= second < set_groups.size
  decreases end

  spec (earlier, own) = (planes_in(set_groups[..end]), set_at(set_groups, second))
  claim places_with(second, end).sum(place => picked_in(pick, set_groups, place))
    == pick.between(earlier, own)
  claim places_with(second, end).sum(place => twice_pairs_in(set_groups, place))
    == 2 * earlier.size * own.size

  if end > 0 {
    earlier_rows_add_up(pick, set_groups, second, end - 1)
    prove identical(earlier, planes_in(set_groups[..end - 1]) + set_at(set_groups, end - 1))
  }
}

// The rows of the sets before `end` have all the pairs among them.
proof fn first_rows_add_up(pick: Pick, set_groups: [Groups], end: Int) {
  require 0 <= end <= set_groups.size
  decreases end

  spec planes = planes_in(set_groups[..end])
  claim places_below(end).sum(place => picked_in(pick, set_groups, place)) == pick.among(planes)
  claim places_below(end).sum(place => twice_pairs_in(set_groups, place))
    == planes.size * (planes.size - 1)

  if end > 0 {
    first_rows_add_up(pick, set_groups, end - 1)
    earlier_rows_add_up(pick, set_groups, end - 1, end - 1)
    prove identical(planes, planes_in(set_groups[..end - 1]) + set_at(set_groups, end - 1))
    plain.among_joined(pick, planes_in(set_groups[..end - 1]), set_at(set_groups, end - 1))
  }
}

proof fn picked_rows_add_up(rows: [SetPairRow], set_groups: [Groups], rock: Rock, pick: Pick) {
  require set_groups.size > 0, divides(set_groups, rock), are_right(rows, set_groups, pick.face)
  require identical(pick.cutoff, rock.cutoff), pick.verdict != :unable
  claim rows.sum(row => row.picked(pick)) == pick.among(rock.planes)
  claim rows.sum(row => 2 * (row.tally.unable + row.tally.able + row.tally.parallel))
    == rock.planes.size * (rock.planes.size - 1)

  first_rows_add_up(pick, set_groups, set_groups.size)
  plain.among_in_any_order(pick, planes_in(set_groups), rock.planes)
  sum_same(rows, row => row.picked(pick), row => picked_in(pick, set_groups, row.place()))
  sum_same(
    rows,
    row => 2 * (row.tally.unable + row.tally.able + row.tally.parallel),
    row => twice_pairs_in(set_groups, row.place()),
  )
}

// Every pair is in exactly one row, so the total of the rows is the plain count.
proof fn rows_add_up(
  tally: Tally,
  rows: [SetPairRow],
  set_groups: [Groups],
  rock: Rock,
  face: Face,
) {
  require set_groups.size > 0,
    divides(set_groups, rock),
    are_right(rows, set_groups, face),
    is_total(tally, rows)
  claim tally.is_right(rock, face)

  picked_rows_add_up(rows, set_groups, rock, Pick { verdict: :able, face, cutoff: rock.cutoff })
  picked_rows_add_up(rows, set_groups, rock, Pick { verdict: :parallel, face, cutoff: rock.cutoff })
}
