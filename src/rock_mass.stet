// The survey, made ready for counting. This is the one place that applies the sets to the
// fractures, and the counts, the warnings, the plot and the list all start from it.
import ./breakdown
import ./groups { Groups }
import ./sets { Sets }
import ./survey { Fracture, FractureSet }
import ./wedge { ParallelAngle, Rock }

// `sets` is none if no sets were given. `groups` has all the fractures, and `set_groups` has the
// same ones again, set by set. The frictions as measured are private, so that no output can go by
// them when the counts don't.
pub type RockMass {
  measured: [Fracture],
  weakened: List<Fracture>?,
  pub readonly parallel_angle: ParallelAngle,
  pub readonly sets: Sets?,
  pub readonly groups: Groups,
  pub readonly set_groups: List<Groups>,
}
  claim @groups.rock.planes.size == (@weakened else @measured).size
  claim breakdown.divides(@set_groups, @groups.rock)
  claim if @sets is some(known) {
    @set_groups.size == known.names.size and every s, set in @set_groups {
      identical(set.rock.planes[..], known.planes_of(s, @groups.rock))
    }
  } else {
    @set_groups.size == 0
  }

pub fn RockMass.new(
  measured: [Fracture],
  parallel_angle: ParallelAngle,
  given_sets: List<FractureSet>? = none,
) -> RockMass {
  from measured

  // The sets are the ones given. Each fracture is as it was measured, but for its set's friction.
  claim if given_sets is some(given) {
    last Sets.new(named, divided) returned made
      and identical(named, given)
      and identical(divided, measured)
      and identical(result.sets, some(made))
      and made.are_weakened(result.fractures(), measured)
      and result.has_set_friction() == any set in given { set.friction is not none }
  } else {
    result.sets is none
      and identical(result.fractures(), measured)
      and not result.has_set_friction()
  }

  // Those same fractures are the ones that are counted.
  claim last Rock.new(counted, angle) returned rock
    and identical(counted, result.fractures())
    and identical(angle, parallel_angle)
    and identical(result.groups.rock, rock)

  sets = given_sets.map(given => Sets(given, measured))
  weakened = sets?.weaken(measured)
  groups = Groups(Rock(weakened else measured, parallel_angle))
  set_groups = breakdown.grouped(sets?.divide(groups.rock) else [])
  RockMass { measured, weakened, parallel_angle, sets, groups, set_groups }
}

// Each has the lower of its own friction and its set's.
pub fn RockMass.fractures(self) -> [Fracture] { @weakened else @measured }

pub fn RockMass.has_set_friction(self) -> Bool { @weakened is not none }

// The same survey, as if no sets had been given.
pub fn RockMass.without_sets(self) -> RockMass { RockMass(@measured, @parallel_angle) }
