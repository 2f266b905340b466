import ./samples { fracture_at, set_at }
import ./wedge { Plane }

test "a set's friction reaches the fractures and all their groups, until the sets are left out" {
  measured = [fracture_at(45.0, 125.0, 35.0), fracture_at(45.0, 235.0, 35.0)]
  clay = set_at(45.0, 235.0, 15.0, 22.0)
  (held, weak) = (Plane(45.0, 125.0, 35.0), Plane(45.0, 235.0, 22.0))

  mass = RockMass(measured, 2.0, [clay])
  expect mass.fractures().map(fracture => F64(fracture.friction)) == [35.0, 22.0]
  expect mass.groups.rock.planes == [held, weak]
  expect mass.set_groups.map(set => set.rock.planes) == [[weak], [held]]

  bare = mass.without_sets()
  expect bare.sets is none and bare.fractures() == measured
}
