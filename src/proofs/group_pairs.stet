// Why counting the pairs of groups gives the plain count.
part of groups

pub spec fn holders_among(planes: [Plane], line: Line) -> Int {
  planes.count(plane => line.is_held_by(plane.friction_sine))
}

// How many of some pairs on one line are picked, if friction holds `held` of them.
pub spec fn picked(pick: Pick, line: Line, pairs: Int, held: Int) -> Int {
  (if line.verdict_when(true, pick.face, pick.cutoff) == pick.verdict { held } else { 0 })
    + (if line.verdict_when(false, pick.face, pick.cutoff) == pick.verdict {
      pairs - held
    } else {
      0
    })
}

pub spec fn all_have(planes: [Plane], normal: Vec3<F64>) -> Bool {
  every plane in planes { plane.is_sound() and plane.normal == normal }
}

proof fn partners_by_friction(pick: Pick, a: Plane, those: [Plane], m: Vec3<F64>, n: Vec3<F64>) {
  require a.is_sound(), a.normal == m, all_have(those, n)
  decreases those.size

  spec line = wedge.line_between(m, n)
  claim pick.partners(a, those) == picked(
    pick,
    line,
    those.size,
    if line.is_held_by(a.friction_sine) { holders_among(those, line) } else { 0 },
  )

  if those.size > 0 {
    partners_by_friction(pick, a, those[1..], m, n)
    wedge.judged_by_orientations(a, those[0], m, n, pick.face, pick.cutoff)
  }
}

// Friction holds a pair only if both of its fractures would.
pub proof fn between_by_friction(
  pick: Pick,
  these: [Plane],
  those: [Plane],
  m: Vec3<F64>,
  n: Vec3<F64>,
) {
  require all_have(these, m), all_have(those, n)
  decreases these.size

  spec line = wedge.line_between(m, n)
  claim pick.between(these, those) == picked(
    pick,
    line,
    these.size * those.size,
    holders_among(these, line) * holders_among(those, line),
  )

  if these.size > 0 {
    between_by_friction(pick, these[1..], those, m, n)
    partners_by_friction(pick, these[0], those, m, n)
  }
}

proof fn among_one_orientation(pick: Pick, planes: [Plane], normal: Vec3<F64>) {
  require all_have(planes, normal)
  decreases planes.size
  claim 2 * pick.among(planes)
    == if pick.verdict == :parallel { planes.size * (planes.size - 1) } else { 0 }

  if planes.size > 0 {
    among_one_orientation(pick, planes[1..], normal)
    prove every b in planes[1..] {
      wedge.verdict_on(planes[0], b, pick.face, pick.cutoff) == :parallel
    } by {
      wedge.one_orientation_is_parallel(planes[0], b, pick.face, pick.cutoff)
    }
  }
}

// This is `partners_from`, for any number.
pub spec fn Pairing.start_for(self, first: Int) -> Int {
  if @is_among { first + 1 } else { 0 }
}

// The picked pairs between group `first` and its partners before `end`.
pub spec fn Pairing.partner_pairs(self, pick: Pick, first: Int, end: Int) -> Int {
  decreases end - @start_for(first)

  if end <= @start_for(first) { return 0 }
  @partner_pairs(pick, first, end - 1)
    + pick.between(@firsts.planes_of(first), @seconds.planes_of(end - 1))
}

// All the picked pairs that the groups before `end` make with their partners.
pub spec fn Pairing.pairs_from(self, pick: Pick, end: Int) -> Int {
  if end <= 0 { return 0 }
  @pairs_from(pick, end - 1) + @partner_pairs(pick, end - 1, @seconds.list.size)
}

pub proof fn padding_adds_nothing(pairing: Pairing, pick: Pick, first: Int, end: Int) {
  spec size = pairing.seconds.list.size

  require end >= size
  decreases end

  claim pairing.partner_pairs(pick, first, end) == pairing.partner_pairs(pick, first, size)

  if end > size { padding_adds_nothing(pairing, pick, first, end - 1) }
}

spec fn Groups.planes_in(self, start: Int, end: Int) -> [Plane] {
  decreases end - start

  if end <= start { [] } else { @planes_in(start, end - 1) + @planes_of(end - 1) }
}

proof fn first_group_off(groups: Groups, start: Int, end: Int) {
  require start < end
  decreases end - start
  claim identical(
    groups.planes_in(start, end),
    groups.planes_of(start) + groups.planes_in(start + 1, end),
  )

  if start + 1 < end { first_group_off(groups, start, end - 1) }
}

proof fn partner_pairs_at_once(pairing: Pairing, pick: Pick, first: Int, end: Int) {
  decreases end - pairing.start_for(first)

  spec (these, start) = (pairing.firsts.planes_of(first), pairing.start_for(first))
  claim pairing.partner_pairs(pick, first, end)
    == pick.between(these, pairing.seconds.planes_in(start, end))

  if end > start {
    partner_pairs_at_once(pairing, pick, first, end - 1)
    plain.between_joined(
      pick,
      these,
      pairing.seconds.planes_in(start, end - 1),
      pairing.seconds.planes_of(end - 1),
    )
  }
}

proof fn planes_of_members(groups: Groups, end: Int) {
  require 0 <= end <= groups.list.size
  decreases end
  claim identical(
    groups.planes_in(0, end),
    all_members(groups.list[..end], groups.members).map(i => plane_at(groups.rock, i)),
  )

  if end > 0 { planes_of_members(groups, end - 1) }
}

proof fn groups_hold_the_rock(groups: Groups) {
  claim is_permutation(groups.planes_in(0, groups.list.size), groups.rock.planes)

  places = range_list(0, groups.rock.planes.size)
  planes_of_members(groups, groups.list.size)
  prove identical(places.map(i => plane_at(groups.rock, i)), groups.rock.planes[..])
}

proof fn first_groups_add_up(pairing: Pairing, pick: Pick, end: Int) {
  spec groups = pairing.firsts

  require pairing.is_among, 0 <= end <= groups.list.size
  decreases end

  spec within = groups.list[..end].sum(group => group.size * (group.size - 1) / 2)
  claim pick.among(groups.planes_in(0, groups.list.size))
    == pairing.pairs_from(pick, end)
      + (if pick.verdict == :parallel { within } else { 0 })
      + pick.among(groups.planes_in(end, groups.list.size))

  if end > 0 {
    (at, size) = (end - 1, groups.list.size)
    first_groups_add_up(pairing, pick, at)
    first_group_off(groups, at, size)
    about_group(groups, at)
    among_one_orientation(pick, groups.planes_of(at), groups.normal_of(at))
    plain.among_joined(pick, groups.planes_of(at), groups.planes_in(end, size))
    partner_pairs_at_once(pairing, pick, at, size)
  }
}

proof fn first_groups_meet_all(pairing: Pairing, pick: Pick, end: Int) {
  require not pairing.is_among, end >= 0
  decreases end

  spec size = pairing.seconds.list.size
  claim pairing.pairs_from(pick, end)
    == pick.between(pairing.firsts.planes_in(0, end), pairing.seconds.planes_in(0, size))

  if end > 0 {
    first_groups_meet_all(pairing, pick, end - 1)
    partner_pairs_at_once(pairing, pick, end - 1, size)
  }
}

// Each pair of fractures is either within one group, or between a group and one of its partners.
pub proof fn groups_add_up(pairing: Pairing, pick: Pick) {
  spec (firsts, seconds) = (pairing.firsts, pairing.seconds)
  spec within = firsts.list.sum(group => group.size * (group.size - 1) / 2)
  spec across = pairing.pairs_from(pick, firsts.list.size)
  claim if pairing.is_among {
    pick.among(firsts.rock.planes) == across + if pick.verdict == :parallel { within } else { 0 }
  } else {
    pick.between(firsts.rock.planes, seconds.rock.planes) == across
  }

  // Grouping only reorders each lot, and no count depends on the order.
  (these, those) = (firsts.planes_in(0, firsts.list.size), seconds.planes_in(0, seconds.list.size))
  groups_hold_the_rock(firsts)
  groups_hold_the_rock(seconds)
  if pairing.is_among {
    plain.among_in_any_order(pick, these, firsts.rock.planes)
    first_groups_add_up(pairing, pick, firsts.list.size)
  } else {
    plain.between_in_any_order(pick, these, those, firsts.rock.planes, seconds.rock.planes)
    first_groups_meet_all(pairing, pick, firsts.list.size)
  }
}
