import random
import ./samples
import ./wedge { Rock }

test "lengths and places are well within their slack" (seed: u64, style: samples.Style) {
  var rng = random.new(seed), fan = Fan()
  rock = Rock(samples.fractures(edit rng, style, 30), 0.01)
  groups = Groups(rock)
  table = groups.table(number => F32(number))
  for first, group in groups.list {
    axes = Axes(group.normal)
    fan.intersect(table, axes, table.friction_sines_of(first, groups), rock.cutoff, first, 0)
    for second in first + 1..groups.list.size {
      (line, number) = (groups.line(first, second), lanes + second)
      expect (F64(fan.length[number]) - line.length).abs() < F64(slack) / 4.0
      if fan.pairs[number] == 0 { continue }

      (along, down) = (line.direction.dot(axes.along), line.direction.dot(axes.down))
      place = middle_bin + bins_per_unit * along / (along.abs() + down)
      expect (F64(fan.place[number]) - place).abs() * line.length < place_slack / 4.0
    }
  }
}

// A cut then has to look in two bins at most.
expect place_slack / shortest_line < 0.5
