import random
import ./samples
import ./wedge { Face }

test "each fracture is in one group, which has its orientation" (seed: u64, style: samples.Style) {
  var rng = random.new(seed), seen = List<Size>()
  rock = Rock(samples.fractures(edit rng, style, 100), 2.0)
  groups = Groups(rock)
  for group in groups.list {
    expect groups.members_of(group).all(i => rock.planes[i].normal == group.normal)
    expect groups.members_of(group).is_sorted()
    seen.extend(groups.members_of(group))
  }

  expect seen.sorted() == List<Size>.filled_by(100, i => i)
  expect groups.list.is_sorted_by(group => -group.size)
}

test "each orientation has one group, however near the others are" (
  seed: u64,
  style: samples.Style,
) {
  var rng = random.new(seed)
  measured = samples.fractures(edit rng, style, 100)
  groups = Groups(Rock(measured + measured, 2.0)).list
  for i, group in groups {
    expect groups[..i].all(other => other.normal != group.normal)
  }
}

test "a group that's too large is split" {
  rock = Rock(samples.crowded(), 2.0)
  expect Groups(rock).list.map(group => Int(group.size)) == [255, 255, 15, 5]
}

test "friction holds a pair only if both of its fractures would" {
  // The line plunges at 50.77°.
  planes: List<Plane> = [
    Plane(60.0, 135.0, 30.0),
    Plane(60.0, 135.0, 55.0),
    Plane(60.0, 135.0, 60.0),
    Plane(60.0, 225.0, 50.0),
    Plane(60.0, 225.0, 51.0),
  ]

  rock = Rock { planes, cutoff: wedge.Cutoff(2.0) }
  var kinds = List<(wedge.Verdict, Int)>()
  Pairing.among(Groups(rock)).each_kind_of_pair(0, 1, (line, pairs) => {
    kinds.push((line.judge(Face(70.0, 180.0), rock.cutoff), pairs))
  })

  expect kinds == [(:unable, 2), (:able, 4)]
}

test "each group is folded once, at the edges of shares" {
  size = each(0, 1, 2, 63, 64, 65, 129, 1600)
  var rng = random.new(1)
  rock = Rock(samples.fractures(edit rng, :scattered, size), 2.0)
  seen = Groups(rock).fold(
    List<Size>(),
    () => 0,
    (edit firsts, edit _, first) => firsts.push(first),
    (edit firsts, take more) => firsts.append(more),
  )
  expect seen.sorted() == List<Size>.filled_by(size, i => i)
}
