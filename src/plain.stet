// The plain check: judge every pair, one at a time, against one wall at one slope. It says what the
// faster counts have to return.
part proofs/plain

import parallel
import ./wedge { Cutoff, Face, Plane, Rock, Verdict }

pub data Tally { unable: Int = 0, able: Int = 0, parallel: Int = 0 }

pub fn Tally.total(self) -> Int { @unable + @able + @parallel }

pub fn Tally.judged(self) -> Int { @unable + @able }

// The rest of the pairs are unable to slide.
pub fn Tally.out_of(pairs: Int, able: Int, parallel: Int) -> Tally {
  Tally { unable: pairs - able - parallel, able, parallel }
}

pub fn pair_count(fractures: Size) -> Int {
  claim 2 * result == fractures * (fractures - 1)

  fractures * (fractures - 1) / 2
}

// How many of the pairs that a fracture makes with later ones have this verdict.
spec fn later_pairs_with(verdict: Verdict, rock: Rock, face: Face, first: Int) -> Int {
  a = rock.planes.get(first) else return 0
  rock.planes[first + 1..].count(b => wedge.intersect(a, b).judge(face, rock.cutoff) == verdict)
}

spec fn pairs_with(verdict: Verdict, rock: Rock, face: Face, rows: Int) -> Int {
  if rows <= 0 { return 0 }
  pairs_with(verdict, rock, face, rows - 1) + later_pairs_with(verdict, rock, face, rows - 1)
}

// Picks out the pairs that get one verdict at one face.
pub spec data Pick { verdict: Verdict, face: Face, cutoff: Cutoff }

pub spec fn Pick.partners(self, a: Plane, others: [Plane]) -> Int {
  others.count(b => wedge.verdict_on(a, b, @face, @cutoff) == @verdict)
}

pub spec fn Pick.between(self, these: [Plane], those: [Plane]) -> Int {
  these.sum(a => @partners(a, those))
}

pub spec fn Pick.among(self, planes: [Plane]) -> Int {
  if planes.size == 0 { 0 } else { @partners(planes[0], planes[1..]) + @among(planes[1..]) }
}

// Each unordered pair is counted once, under its own verdict. Only one tally is right.
pub spec fn Tally.is_right(self, rock: Rock, face: Face) -> Bool {
  2 * (@unable + @able + @parallel) == rock.planes.size * (rock.planes.size - 1)
    and @able == Pick { verdict: :able, face, cutoff: rock.cutoff }.among(rock.planes)
    and @parallel == Pick { verdict: :parallel, face, cutoff: rock.cutoff }.among(rock.planes)
}

// The same, for the pairs that have one fracture from each rock.
pub spec fn Tally.is_right_between(self, rock: Rock, other: Rock, face: Face) -> Bool {
  (these, those, cutoff) = (rock.planes, other.planes, rock.cutoff)
  @unable + @able + @parallel == these.size * those.size
    and @able == Pick { verdict: :able, face, cutoff }.between(these, those)
    and @parallel == Pick { verdict: :parallel, face, cutoff }.between(these, those)
}

fn count_later_pairs(rock: Rock, face: Face, first: Size) -> Tally {
  require first < rock.planes.size
  claim result.unable + result.able + result.parallel == rock.planes.size - 1 - first
  claim result.able == later_pairs_with(:able, rock, face, first)
  claim result.parallel == later_pairs_with(:parallel, rock, face, first)

  var tally = Tally {}
  a = rock.planes[first]
  for b in rock.planes[first + 1..] {
    verdict = wedge.intersect(a, b).judge(face, rock.cutoff)
    tally.unable += Int(verdict == :unable)
    tally.able += Int(verdict == :able)
    tally.parallel += Int(verdict == :parallel)
  }

  tally
}

pub fn count(rock: Rock, face: Face) -> Tally {
  // Each unordered pair is counted once, under its own verdict.
  claim 2 * (result.unable + result.able + result.parallel)
    == rock.planes.size * (rock.planes.size - 1)
  claim result.able == pairs_with(:able, rock, face, rock.planes.size)
  claim result.parallel == pairs_with(:parallel, rock, face, rock.planes.size)
  claim result.is_right(rock, face) by {
    rows_make_all_pairs(:able, rock, face, rock.planes.size)
    rows_make_all_pairs(:parallel, rock, face, rock.planes.size)
  }

  rows = parallel.filled_by(rock.planes.size, first => count_later_pairs(rock, face, first))
  var tally = Tally {}
  for at, row in rows {
    invariant 2 * (tally.unable + tally.able + tally.parallel) == at * (2 * rows.size - 1 - at)
    invariant tally.able == pairs_with(:able, rock, face, at)

    tally.unable += row.unable
    tally.able += row.able
    tally.parallel += row.parallel
  }

  tally
}

// The order of the fractures never changes a count.
pub proof fn order_is_ignored(rock: Rock, shuffled: Rock, face: Face) {
  require is_permutation(rock.planes, shuffled.planes), identical(rock.cutoff, shuffled.cutoff)
  claim count(rock, face) == count(shuffled, face)

  among_in_any_order(
    Pick { verdict: :able, face, cutoff: rock.cutoff },
    rock.planes,
    shuffled.planes,
  )
  among_in_any_order(
    Pick { verdict: :parallel, face, cutoff: rock.cutoff },
    rock.planes,
    shuffled.planes,
  )
}
