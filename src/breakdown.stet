// Breaks a wall's count down into rows: one for each two sets, and one for each set with itself.
//
// Each row is counted by itself and the wall's count is their total, so no pair is judged twice.
// `sets` has each set's fractures, in groups. It's empty if no sets were given, and then so are the
// rows.
import ./groups { Groups, Pairing }
import ./plain { Tally }
import ./recount
import ./survey { Wall }
import ./sweep { Curve, Interval, Step }
import ./wedge { Face, Rock }

// `first` and `second` are the places of its sets, the earlier first.
pub data Row { first: Size, second: Size, tally: Tally }

// The two sets of each row.
fn places_among(sets: Size) -> List<(Size, Size)> {
  var places = List<(Size, Size)>()
  for second in 0..sets {
    for first in 0..second + 1 { places.push((first, second)) }
  }

  places
}

// Each of the first groups has a fixed cost, so the set with fewer goes first.
fn pairing_of(sets: [Groups], first: Size, second: Size) -> Pairing {
  (a, b) = (sets[first], sets[second])
  if first == second { return Pairing.among(a) }
  if a.list.size <= b.list.size { Pairing.between(a, b) } else { Pairing.between(b, a) }
}

// Makes a row for each of `places`, given its index there.
fn rows_at(places: [(Size, Size)], tally_of: fn(Size) -> Tally) -> List<Row> {
  List.filled_by(places.size, r => Row {
    first: places[r].0,
    second: places[r].1,
    tally: tally_of(r),
  })
}

fn total(rows: [Row]) -> Tally {
  Tally {
    unable: rows.sum(row => row.tally.unable),
    able: rows.sum(row => row.tally.able),
    parallel: rows.sum(row => row.tally.parallel),
  }
}

// The fast counts, with their rows.
pub fn curves(groups: Groups, sets: [Groups], walls: [Wall], interval: Interval) -> List<Curve> {
  if sets.is_empty() { return sweep.curves(groups, walls, interval) }

  places = places_among(sets.size)
  swept = places.map(((a, b)) => sweep.curves_of(pairing_of(sets, a, b), walls, interval))
  List.filled_by(walls.size, w => List.filled_by(swept[0][w].size, i => {
    rows = rows_at(places, r => swept[r][w][i].tally)
    Step { slope: swept[0][w][i].slope, tally: total(rows), rows }
  }))
}

// The plain count at each face, with its rows.
pub fn recounts(groups: Groups, sets: [Groups], faces: [Face]) -> List<(Tally, List<Row>)> {
  if sets.is_empty() {
    return recount.tallies(groups, faces).map(tally => (tally, List<Row>()))
  }

  places = places_among(sets.size)
  counted = places.map(((a, b)) => recount.tallies_of(pairing_of(sets, a, b), faces))
  List.filled_by(faces.size, w => {
    rows = rows_at(places, r => counted[r][w])
    (total(rows), rows)
  })
}

// Shares are compared exactly, and a row with none judged has no share.
fn Row.ranks_above(self, other: Row) -> Bool {
  (judged, other_judged) = (@tally.judged(), other.tally.judged())
  (judged == 0, i128(other.tally.able) * i128(judged), @first, @second)
    < (other_judged == 0, i128(@tally.able) * i128(other_judged), other.first, other.second)
}

// The rows that have a pair, with the highest share first.
pub fn ranked(rows: [Row]) -> List<Row> {
  var shown = rows.filter(row => row.tally.total() > 0)
  shown.sort_with(Row.ranks_above)
  shown
}
