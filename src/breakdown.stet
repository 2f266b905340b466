// Breaks a wall's count down into rows: one for each two sets, and one for each set with itself.
//
// Each row is counted by itself and the wall's count is their total, so no pair is judged twice.
// With no sets, there are no rows.
part proofs/breakdown

import ./groups { Groups, Pairing }
import ./plain { Pick, Tally }
import ./recount
import ./rock_mass { RockMass }
import ./survey { Wall }
import ./sweep { Curve, Interval, Step }
import ./wedge { Face, Plane, Rock }

// `first` and `second` are the places of its sets, the earlier first.
pub data SetPairRow { first: Size, second: Size, tally: Tally }

spec fn planes_in(set_groups: [Groups]) -> [Plane] { set_groups.flat_map(set => set.rock.planes) }

// If there are sets, each of the rock's fractures is in exactly one.
pub spec fn divides(set_groups: [Groups], rock: Rock) -> Bool {
  (set_groups.size == 0 or is_permutation(planes_in(set_groups), rock.planes))
    and every set in set_groups { identical(set.rock.cutoff, rock.cutoff) }
}

// Puts each set's fractures in groups.
pub fn grouped(take rocks: List<Rock>) -> List<Groups> {
  spec given = old rocks

  claim result.size == given.size and every s, set in result { identical(set.rock, given[s]) }
  claim identical(planes_in(result), given.flat_map(part => part.planes))

  var set_groups = List<Groups>()
  for rock in take rocks { set_groups.push(Groups(rock)) }
  set_groups
}

// Whether its tally is the one that judging each of its sets' pairs plainly gives.
spec fn SetPairRow.is_right(self, set_groups: [Groups], face: Face) -> Bool {
  @first <= @second < set_groups.size
    and if @first == @second {
      @tally.is_right(set_groups[@first].rock, face)
    } else {
      @tally.is_right_between(set_groups[@first].rock, set_groups[@second].rock, face)
    }
}

// There's one row for each two sets, and one for each set with itself.
pub spec fn are_complete(rows: [SetPairRow], set_groups: [Groups]) -> Bool {
  rows.map(row => row.place()) == places_below(set_groups.size)
}

pub spec fn are_right(rows: [SetPairRow], set_groups: [Groups], face: Face) -> Bool {
  are_complete(rows, set_groups) and every row in rows { row.is_right(set_groups, face) }
}

pub spec fn is_total(tally: Tally, rows: [SetPairRow]) -> Bool {
  tally.unable == rows.sum(row => row.tally.unable)
    and tally.able == rows.sum(row => row.tally.able)
    and tally.parallel == rows.sum(row => row.tally.parallel)
}

// The two sets of each row.
fn places_among(set_count: Size) -> List<(Size, Size)> {
  claim result.map(place => (Int(place.0), Int(place.1))) == places_below(set_count)

  var places = List<(Size, Size)>()
  for second in 0..set_count {
    invariant places.map(place => (Int(place.0), Int(place.1))) == places_below(second)

    for first in 0..second + 1 {
      invariant places.map(place => (Int(place.0), Int(place.1)))
        == places_below(second) + places_with(second, first)

      places.push((first, second))
    }
  }

  places
}

// Each of the first groups has a fixed cost, so the set with fewer goes first.
fn pairing_of(set_groups: [Groups], first: Size, second: Size) -> Pairing {
  proved require every a in set_groups { identical(a.rock.cutoff, set_groups[0].rock.cutoff) }

  (a, b) = (set_groups[first], set_groups[second])
  if first == second { return Pairing.among(a) }
  if a.list.size <= b.list.size { Pairing.between(a, b) } else { Pairing.between(b, a) }
}

fn total(rows: [SetPairRow]) -> Tally {
  claim is_total(result, rows)

  Tally {
    unable: rows.sum(row => row.tally.unable),
    able: rows.sum(row => row.tally.able),
    parallel: rows.sum(row => row.tally.parallel),
  }
}

// Makes one curve for wall `w`, out of those that were swept for each of `places`.
fn joined(places: [(Size, Size)], swept: [List<Curve>], w: Size) -> Curve {
  require swept.size == places.size > 0
  require every row in swept { w < row.size and row[w].size == swept[0][w].size }
  claim if every row in swept { sweep.never_falls(row[w]) } { sweep.never_falls(result) }
  claim identical(result.map(step => step.slope), swept[0][w].map(step => step.slope))
  claim every step in result {
    are_at(step.rows, places) and is_total(step.tally, step.rows)
  }

  List.filled_by(swept[0][w].size, i => {
    rows = List.filled_by(places.size, r => SetPairRow {
      first: places[r].0,
      second: places[r].1,
      tally: swept[r][w][i].tally,
    })

    Step { slope: swept[0][w][i].slope, tally: total(rows), rows }
  })
}

// The fast counts, with their rows.
pub fn curves(mass: RockMass, walls: [Wall], interval: Interval) -> List<Curve> {
  claim result.size == walls.size and every curve in result { sweep.never_falls(curve) }
  claim every w, wall in walls {
    sweep.are_slopes_of(result[w].map(step => step.slope), wall, interval)
  }

  claim if mass.sets is not none {
    every curve in result {
      every step in curve {
        are_complete(step.rows, mass.set_groups) and is_total(step.tally, step.rows)
      }
    }
  }

  if mass.sets is none { return sweep.curves(mass.groups, walls, interval) }

  places = places_among(mass.set_groups.size)
  swept =
    places.map(((a, b)) => sweep.curves_of(pairing_of(mass.set_groups, a, b), walls, interval))
  List.filled_by(walls.size, w => joined(places, swept, w))
}

fn recount_row(set_groups: [Groups], first: Size, second: Size, faces: [Face]) -> List<SetPairRow> {
  proved require every a in set_groups { identical(a.rock.cutoff, set_groups[0].rock.cutoff) }
  require first <= second < set_groups.size
  claim result.size == faces.size and every w, face in faces {
    result[w].first == first and result[w].second == second and result[w].is_right(set_groups, face)
  }

  spec (a, b) = (set_groups[first].rock, set_groups[second].rock)
  tallies = recount.tallies_of(pairing_of(set_groups, first, second), faces)

  // Either set may have gone first, which changes neither count.
  prove every w, face in faces {
    tallies[w].is_right_between(a, b, face) == tallies[w].is_right_between(b, a, face)
  } by {
    plain.between_either_way(Pick { verdict: :able, face, cutoff: a.cutoff }, a.planes, b.planes)
    plain.between_either_way(
      Pick { verdict: :parallel, face, cutoff: a.cutoff },
      a.planes,
      b.planes,
    )
  }

  tallies.map(tally => SetPairRow { first, second, tally })
}

// The plain count at each face, with its rows.
pub fn recounts(mass: RockMass, faces: [Face]) -> List<(Tally, List<SetPairRow>)> {
  claim result.size == faces.size and every w, face in faces {
    result[w].0.is_right(mass.groups.rock, face) and are_right(result[w].1, mass.set_groups, face)
  }

  if mass.sets is none {
    return recount.tallies(mass.groups, faces).map(tally => (tally, List<SetPairRow>()))
  }

  places = places_among(mass.set_groups.size)
  counted = places.map(((a, b)) => recount_row(mass.set_groups, a, b, faces))
  List.filled_by(faces.size, w => {
    rows = counted.map(row => row[w])
    tally = total(rows)
    proof rows_add_up(tally, rows, mass.set_groups, mass.groups.rock, faces[w])
    (tally, rows)
  })
}

// Shares are compared exactly, and a row with none judged has no share.
fn SetPairRow.ranks_above(self, other: SetPairRow) -> Bool {
  (judged, other_judged) = (@tally.judged(), other.tally.judged())
  (judged == 0, i128(other.tally.able) * i128(judged), @first, @second)
    < (other_judged == 0, i128(@tally.able) * i128(other_judged), other.first, other.second)
}

// The rows that have a pair, with the highest share first.
pub fn ranked(rows: [SetPairRow]) -> List<SetPairRow> {
  var shown = rows.filter(row => row.tally.total() > 0)
  shown.sort_with(SetPairRow.ranks_above)
  shown
}
