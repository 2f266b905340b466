import random
import ./samples { fracture_at, set_at }

fn place_among(given: [FractureSet], dip: F64, dip_direction: F64) -> Size {
  Sets(given, [fracture_at(dip, dip_direction, 30.0)]).places[0]
}

test "a set reaches exactly to its radius and the margin" {
  toward = each(0.0, 77.0, 135.0, 360.0)
  for radius in 1..=44 {
    given = [set_at(45.0, toward, F64(radius))]
    for side in [-1.0, 1.0] {
      expect place_among(given, 45.0 + side * (F64(radius) + 0.005), toward) == 0
      expect place_among(given, 45.0 + side * (F64(radius) + 0.005_001), toward) == 1
    }
  }
}

test "steep planes that dip opposite ways are close" {
  expect place_among([set_at(88.0, 90.0, 4.0)], 88.0, 270.0) == 0
  expect place_among([set_at(88.0, 90.0, 3.99)], 88.0, 270.0) == 1
}

test "a radius of 90° takes a plane at right angles, and one just short of it doesn't" {
  expect place_among([set_at(0.0, 0.0, each(90.0, 89.995))], 90.0, 33.0) == 0
  expect place_among([set_at(0.0, 0.0, 89.99)], 90.0, 33.0) == 1
}

test "the first set that reaches a fracture takes it, though a later one is nearer" {
  given = [set_at(10.0, 0.0, 5.0), set_at(60.0, 90.0, 20.0), set_at(75.0, 90.0, 20.0)]
  expect place_among(given, 75.0, 90.0) == 1
  expect place_among(given, 85.0, 90.0) == 2
}

test "the sets agree with the spherical law of cosines" (seed: u64) {
  var rng = random.new(seed)
  fractures = samples.fractures(edit rng, :scattered, 30)
  given = samples.sets(edit rng, :scattered)
  sets = Sets(given, fractures)
  for i, fracture in fractures {
    first = given.find_where(set => {
      (a, b) = (set.dip.to_radians(), fracture.dip.to_radians())
      turn = (set.dip_direction - fracture.dip_direction).to_radians()
      (a.cos() * b.cos() + a.sin() * b.sin() * turn.cos()).abs()
        >= (set.radius + 0.005).to_radians().cos()
    })

    expect sets.places[i] == (first else given.size)
  }

  expect sets.sizes() == List.filled_by(given.size + 1, s => sets.places.count(at => at == s))
}

test "a set's friction lowers its own fractures', and raises none" {
  // The second set reaches the first one's fractures too, but doesn't get them.
  given = [set_at(10.0, 0.0, 5.0), set_at(20.0, 0.0, 15.0, 25.0), set_at(80.0, 0.0, 5.0, 0.0)]

  measured = [
    (10.0, 30.0),
    (20.0, 30.0),
    (20.0, 25.0),
    (20.0, 24.0),
    (60.0, 30.0),
    (80.0, 90.0),
  ].map(((dip, friction)) => fracture_at(dip, 0.0, friction))
  weakened = Sets(given, measured).weaken(measured) else panic("two sets have a friction")
  expect weakened.map(fracture => F64(fracture.friction)) == [30.0, 25.0, 25.0, 24.0, 30.0, 0.0]
  expect Sets(given[..1], measured).weaken(measured) is none
}

test "frictions move no fracture to another set, and make no pair safer" (
  seed: u64,
  style: samples.Style,
) {
  var rng = random.new(seed)
  measured = samples.fractures(edit rng, style, 16)
  given = samples.sets_with_friction(edit rng, style)
  sets = Sets(given, measured)
  expect sets.places
    == Sets(given.map(set => FractureSet { ..set, friction: none }), measured).places

  wall = samples.wall(edit rng, style)
  face = Face(wall.slope, wall.dip_direction)
  (bare, weakened) = (Rock(measured, 15.0), Rock(sets.weaken(measured) else measured, 15.0))
  has_friction = sets.places.map(place => given.get(place)?.friction is not none)
  for j in 0..measured.size {
    for i in 0..j {
      before = wedge.intersect(bare.planes[i], bare.planes[j]).judge(face, bare.cutoff)
      after = wedge.intersect(weakened.planes[i], weakened.planes[j]).judge(face, bare.cutoff)
      expect after == before or (after == :able and (has_friction[i] or has_friction[j]))
    }
  }
}
