import random
import ./groups { Groups }
import ./samples
import ./survey
import ./wedge { Rock }

test "lengths and places are well within their slack" (seed: u64, style: samples.Style) {
  var rng = random.new(seed), fan = Fan()
  rock = Rock(samples.fractures(edit rng, style, 30), 0.01)
  groups = Groups(rock)
  table = groups.table(number => F32(number))
  for first, group in groups.list {
    axes = Axes(group.normal)
    fan.intersect(
      table,
      axes,
      groups.friction_sines_of(first, sine => F32(sine)),
      rock.cutoff,
      first + 1,
      0,
    )
    for second in first + 1..groups.list.size {
      (line, number) = (Pairing.among(groups).line(first, second), lanes + second)
      expect (F64(fan.length[number]) - line.length).abs() < 5e-7
      if fan.pairs[number] == 0 { continue }

      (along, down) = (line.direction.dot(axes.along), line.direction.dot(axes.down))
      place = middle_bin + bins_per_unit * along / (along.abs() + down)
      expect (F64(fan.place[number]) - place).abs() * line.length < 3.75e-7 * bins_per_unit
    }
  }
}

// A cut then has to look in two bins at most.
expect place_slack / shortest_line < 0.5

test "every plane's axes pass their check" (fracture: survey.Fracture) {
  normal = Plane(fracture.dip, fracture.dip_direction, 0.0).normal
  expect Axes.guess(normal).fit(normal)
}

test "axes pass their check at every whole degree, and for planes that are all but level or upright" {
  dips = List.filled_by(91, dip => F64(dip)) + [5e-324, 1e-160, 5.7e-99, 5.8e-99, 1e-9, 89.9999999]
  for dip in dips {
    for toward in 0..=360 {
      normal = Plane(dip, F64(toward), 0.0).normal
      expect Axes.guess(normal).fit(normal)
    }
  }
}
