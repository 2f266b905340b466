// Sorts the fractures into the geologist's sets, and gives them their sets' frictions.
part proofs/sets

import ./groups { plane_at }
import ./survey { Fracture, FractureSet, Inclination }
import ./wedge { Face, ParallelAngle, Plane, Rock }

// Without this, rounding would decide for a fracture that's exactly at the edge of a set's margin.
const rounding = 1e-9

// The place of the first set that takes this plane, or else the place after the last.
fn first_set_taking(plane: Plane, given: [FractureSet], centers: [Plane]) -> Size {
  require centers.size == given.size
  claim result <= given.size

  for place, set in given {
    if plane.degrees_from(centers[place]) <= set.radius + wedge.margin + rounding { return place }
  }

  given.size
}

// `names` ends with `other`, and `places` says which of them each fracture belongs to.
pub type Sets {
  pub readonly given: List<FractureSet>,
  pub readonly names: List<Text>,
  pub readonly places: List<Size>,
}
  claim @names.size == @given.size + 1 and every place in @places { place < @names.size }

pub fn Sets.new(take given: List<FractureSet>, fractures: [Fracture]) -> Sets {
  claim identical(result.given, given) and result.places.size == fractures.size

  centers = given.map(set => Plane(set.dip, set.dip_direction, 0.0))
  places = fractures.map(f => first_set_taking(Plane(f.dip, f.dip_direction, 0.0), given, centers))
  var names = given.map(set => set.name)
  names.push(survey.other_set)
  Sets { given, names, places }
}

pub fn Sets.name_of(self, fracture: Size) -> Str { @names[@places[fracture]] }

// A set's friction never raises a fracture's, or giving sets could clear a wall that was over.
fn Sets.friction_of(self, fracture: Size, own: Inclination) -> Inclination {
  if @given.get(@places[fracture])?.friction is some(angle) and angle < own { angle } else { own }
}

// Each fracture is as it was measured, but with the lower of its own friction and any of its set's.
pub spec fn Sets.are_weakened(self, fractures: [Fracture], measured: [Fracture]) -> Bool {
  fractures.size == measured.size == @places.size and every i, own in measured {
    (place, friction) = (@places[i], fractures[i].friction)
    if place < @given.size and @given[place].friction is some(angle) {
      identical(fractures[i], Fracture { ..own, friction }) and friction == min(own.friction, angle)
    } else {
      identical(fractures[i], own)
    }
  }
}

// The fractures with their sets' frictions. It's none if no set has one.
pub fn Sets.weaken(self, measured: [Fracture]) -> List<Fracture>? {
  require @places.size == measured.size
  claim @are_weakened(result else measured, measured)
  claim (result is none) == every set in @given { set.friction is none }

  if @given.all(set => set.friction is none) { return none }
  List.filled_by(measured.size, i => Fracture {
    ..measured[i],
    friction: @friction_of(i, measured[i].friction),
  })
}

// Whatever one set's friction is, a pair with no fracture in that set gets the same verdict.
pub proof fn other_pairs_are_left_alone(
  sets: Sets,
  changed: Sets,
  set: Size,
  measured: [Fracture],
  angle: ParallelAngle,
  face: Face,
) {
  require sets.places == changed.places, sets.places.size == measured.size
  require sets.given.size == changed.given.size
  require every s, other in sets.given { s == set or identical(other, changed.given[s]) }
  claim if Rock(sets.weaken(measured) else measured, angle) returns before
      and Rock(changed.weaken(measured) else measured, angle) returns after {
    every i, first in sets.places {
      every j, second in sets.places {
        if first != set and second != set {
          wedge.verdict_on(before.planes[i], before.planes[j], face, before.cutoff)
            == wedge.verdict_on(after.planes[i], after.planes[j], face, after.cutoff)
        }
      }
    }
  }

  // A fracture outside the set has the same friction both times, and so the same plane.
  (these, those) = (sets.weaken(measured) else measured, changed.weaken(measured) else measured)
  prove every i, place in sets.places { place == set or identical(these[i], those[i]) }
  if Rock(these, angle) returns before and Rock(those, angle) returns after {
    prove every i, place in sets.places {
      place == set or identical(before.planes[i], after.planes[i])
    }
  }
}

// How many of each set's fractures are picked, going by their places in the survey.
pub fn Sets.count_each(self, is_picked: fn(Size) -> Bool) -> List<Size> {
  var counts = List<Size>.filled(@names.size, 0)
  for i, place in @places {
    if is_picked(i) { counts[place] += 1 }
  }

  counts
}

pub fn Sets.sizes(self) -> List<Size> { @count_each(_ => true) }

pub spec fn Sets.planes_of(self, set: Int, rock: Rock) -> [Plane] {
  @within(set, set + 1).map(i => plane_at(rock, i))
}

// Each set's fractures, as a rock of their own.
pub fn Sets.divide(self, rock: Rock) -> List<Rock> {
  require @places.size == rock.planes.size
  claim result.size == @names.size and every set, part in result {
    identical(part.planes[..], @planes_of(set, rock)) and identical(part.cutoff, rock.cutoff)
  }

  // No fracture is lost, or is in two sets.
  claim is_permutation(result.flat_map(part => part.planes), rock.planes)

  rocks =
    List.filled_by(@names.size, set => Rock { planes: @members(set, rock), cutoff: rock.cutoff })
  proof rocks_hold_the_survey(self, rock, rocks)
  rocks
}

fn Sets.members(self, set: Size, rock: Rock) -> List<Plane> {
  require @places.size == rock.planes.size
  claim identical(result[..], @planes_of(set, rock))

  var planes = List<Plane>()
  for i, place in @places {
    invariant identical(
      planes[..],
      range_list(0, i)
        .filter(j => 0 <= j < @places.size and set <= @places[j] < set + 1)
        .map(j => plane_at(rock, j)),
    )

    if place == set { planes.push(rock.planes[i]) }
  }

  planes
}
