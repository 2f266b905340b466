import random
import ./samples

type Sort = steep | held | parallel | doubtful
data Seen { first: Int, second: Int, sort: Sort, east: F32, north: F32, down: F32, length: F32 }

fn all_seen(rock: Rock) -> List<Seen> {
  fold(
    rock,
    List<Seen>(),
    (edit seen, batch) => {
      for b, block in batch.blocks {
        for i, mask in [block.steep, block.held, block.parallel, block.doubtful] {
          each_lane(mask, k => seen.push(Seen {
            first: batch.first,
            second: batch.start + 64 * b + k,
            sort: Sort.all[i],
            east: block.east[k],
            north: block.north[k],
            down: block.down[k],
            length: block.length[k],
          }))
        }
      }
    },
    (edit seen, take more) => seen.append(more),
  )
}

test "each pair comes once, at the edges of blocks and batches" {
  size = each(0, 1, 2, 63, 64, 65, 129, 514)
  var rng = random.new(1)
  seen = all_seen(Rock(samples.fractures(edit rng, :round_numbers, size), 2.0))
  expect seen.size == size * (size - 1) / 2
  expect seen.all(pair => 0 <= pair.first < pair.second < size)
  expect Set.of(seen.map(pair => pair.first * size + pair.second)).size == seen.size
}

fn is_close(fast: F32, exact: F64) -> Bool { (F64(fast) - exact).abs() < F64(slack) / 4.0 }

test "lines are well within the slack, and sorted as the plain rule would" (
  seed: u64,
  style: samples.Style,
) {
  var rng = random.new(seed)
  rock = Rock(samples.fractures(edit rng, style, 40), 15.0)
  for pair in all_seen(rock) {
    line = wedge.intersect(rock.planes[pair.first], rock.planes[pair.second])
    is_apart = line.length > rock.cutoff.high_sine
    is_steep = -line.direction.z >= line.length * line.friction_sine
    expect is_close(pair.length, line.length) and is_close(pair.down, -line.direction.z)
    match pair.sort {
      :steep => {
        expect is_apart and is_steep
        expect is_close(pair.east, line.direction.x) and is_close(pair.north, line.direction.y)
      }
      :held => expect is_apart and not is_steep
      :parallel => expect line.length < rock.cutoff.low_sine
      :doubtful => {}
    }
  }
}
