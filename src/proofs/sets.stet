// Why the sets' rocks hold each fracture once.
part of sets

// The fractures whose sets are from `start` up to `end`.
spec fn Sets.within(self, start: Int, end: Int) -> [Int] {
  range_list(0, @places.size).filter(i => 0 <= i < @places.size and start <= @places[i] < end)
}

proof fn first_rocks_hold_their_sets(sets: Sets, rock: Rock, rocks: [Rock], end: Int) {
  require 0 <= end <= rocks.size
  require every set, part in rocks { identical(part.planes[..], sets.planes_of(set, rock)) }
  decreases end
  claim is_permutation(
    rocks[..end].flat_map(part => part.planes),
    sets.within(0, end).map(i => plane_at(rock, i)),
  )

  if end > 0 {
    first_rocks_hold_their_sets(sets, rock, rocks, end - 1)
    (before, last, all) = (sets.within(0, end - 1), sets.within(end - 1, end), sets.within(0, end))
    permutation_map(before + last, all, i => plane_at(rock, i))
    prove identical(
      (before + last).map(i => plane_at(rock, i)),
      before.map(i => plane_at(rock, i)) + rocks[end - 1].planes[..],
    )
  }
}

proof fn rocks_hold_the_survey(sets: Sets, rock: Rock, rocks: [Rock]) {
  require sets.places.size == rock.planes.size, rocks.size == sets.names.size
  require every set, part in rocks { identical(part.planes[..], sets.planes_of(set, rock)) }
  claim is_permutation(rocks.flat_map(part => part.planes), rock.planes)

  first_rocks_hold_their_sets(sets, rock, rocks, rocks.size)
  prove sets.within(0, rocks.size) == range_list(0, rock.planes.size)
  prove identical(range_list(0, rock.planes.size).map(i => plane_at(rock, i)), rock.planes[..])
}
