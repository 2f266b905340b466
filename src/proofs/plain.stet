// Lemmas about counting pairs.
part of plain

proof fn rows_make_all_pairs(verdict: Verdict, rock: Rock, face: Face, rows: Int) {
  require 0 <= rows <= rock.planes.size
  decreases rows

  spec pick = Pick { verdict, face, cutoff: rock.cutoff }
  claim pairs_with(verdict, rock, face, rows) + pick.among(rock.planes[rows..])
    == pick.among(rock.planes)

  if rows > 0 {
    rows_make_all_pairs(verdict, rock, face, rows - 1)
    a = rock.planes[rows - 1]
    count_same(
      rock.planes[rows..],
      b => wedge.intersect(a, b).judge(face, rock.cutoff) == verdict,
      b => wedge.verdict_on(a, b, face, rock.cutoff) == verdict,
    )
  }
}

pub proof fn between_joined(pick: Pick, these: [Plane], those: [Plane], more: [Plane]) {
  claim pick.between(these, those + more) == pick.between(these, those) + pick.between(these, more)
}

pub proof fn among_joined(pick: Pick, these: [Plane], those: [Plane]) {
  decreases these.size
  claim pick.among(these + those)
    == pick.among(these) + pick.between(these, those) + pick.among(those)

  if these.size > 0 { among_joined(pick, these[1..], those) }
}

proof fn partners_either_way(pick: Pick, a: Plane, others: [Plane]) {
  require a.is_sound(), every b in others { b.is_sound() }
  decreases others.size
  claim pick.between(others, [a]) == pick.partners(a, others)

  if others.size > 0 {
    partners_either_way(pick, a, others[1..])
    wedge.order_in_a_pair_is_ignored(a, others[0], pick.face, pick.cutoff)
  }
}

pub proof fn between_either_way(pick: Pick, these: [Plane], those: [Plane]) {
  require every a in these { a.is_sound() }, every b in those { b.is_sound() }
  decreases these.size
  claim pick.between(these, those) == pick.between(those, these)

  if these.size > 0 {
    between_either_way(pick, these[1..], those)
    partners_either_way(pick, these[0], those)
  }
}

// Taking every fracture with every fracture gives each pair twice, and each fracture with itself.
proof fn among_twice(pick: Pick, planes: [Plane]) {
  require every plane in planes { plane.is_sound() }
  decreases planes.size
  claim 2 * pick.among(planes) + planes.sum(a => pick.partners(a, [a]))
    == pick.between(planes, planes)

  if planes.size > 0 {
    (a, rest) = (planes[0], planes[1..])
    among_twice(pick, rest)
    partners_either_way(pick, a, rest)
    between_joined(pick, rest, [a], rest)
    prove pick.partners(a, planes) == pick.partners(a, [a]) + pick.partners(a, rest)
  }
}

pub proof fn among_in_any_order(pick: Pick, planes: [Plane], shuffled: [Plane]) {
  require is_permutation(planes, shuffled), every plane in shuffled { plane.is_sound() }
  claim pick.among(planes) == pick.among(shuffled)

  // Each side is half of a sum over every fracture with every fracture, which has no order.
  among_twice(pick, planes)
  among_twice(pick, shuffled)
  sum_same(planes, a => pick.partners(a, planes), a => pick.partners(a, shuffled))
}

pub proof fn between_in_any_order(
  pick: Pick,
  these: [Plane],
  those: [Plane],
  these_shuffled: [Plane],
  those_shuffled: [Plane],
) {
  require is_permutation(these, these_shuffled), is_permutation(those, those_shuffled)
  claim pick.between(these, those) == pick.between(these_shuffled, those_shuffled)
}
