// Counts every wall at every flatter slope, in one pass over the pairs.
import ./breakdown { SetPairRow }
import ./fan { Faces, Fan }
import ./groups { Groups, Pairing, Table, each_lane, lanes }
import ./plain { Tally }
import ./survey { Slope, Wall }
import ./wedge { Cutoff, Face, Line }

// `rows` breaks the tally down by set, if there are sets.
pub data Step { slope: Slope, tally: Tally, rows: List<SetPairRow> = [] }

// A wall's steps, flattest first. The last is the wall as it stands.
pub type Curve = List<Step>

pub fn as_it_stands(curve: [Step]) -> Step { curve.last() else panic("a wall has a slope") }

// The degrees between a curve's steps.
pub type Interval = Int where 1 <= it <= 90

// They rise to the wall's own slope, and an interval of 1 leaves out no whole degree.
pub spec fn are_slopes_of(slopes: [Slope], wall: Wall, interval: Interval) -> Bool {
  slopes.size > 0
    and identical(slopes[slopes.size - 1], wall.slope)
    and (every j in 0..slopes.size {
      every i in 0..j { slopes[i] < slopes[j] }
    })
    and every degrees in 1..90 {
      if interval == 1 and F64(degrees) < wall.slope {
        degrees < slopes.size and slopes[degrees - 1] == F64(degrees)
      }
    }
}

// 1° and each multiple of `interval` below the wall's slope, and then that slope.
fn slopes_of(wall: Wall, interval: Interval) -> List<Slope> {
  claim are_slopes_of(result, wall, interval)

  var slopes = List<Slope>()
  for degrees in 1..90 {
    invariant every slope in slopes { slope < wall.slope and slope < F64(degrees) }

    invariant every earlier in 1..degrees {
      if interval == 1 and F64(earlier) < wall.slope {
        slopes.size >= earlier and slopes[earlier - 1] == F64(earlier)
      }
    }

    is_step = degrees == 1 or degrees % interval == 0
    if is_step and F64(degrees) < wall.slope { slopes.push(F64(degrees)) }
  }

  slopes.push(wall.slope)
  slopes
}

// The faces of all the walls' steps, in one list. Wall w's are from `starts[w]` to `starts[w + 1]`.
data Steps { faces: Faces, starts: List<Size> }

// How the doubtful pairs' counts differ at a step from the step before.
data Change { able: Int = 0, parallel: Int = 0 }

// `able` and `changes` have an item for each step. `seen` has every pair that was dealt with.
data Counts { able: List<u64>, changes: List<Change>, always_parallel: Int = 0, seen: Int = 0 }

fn Counts.add_plainly(edit self, line: Line, pairs: Int, steps: Steps, cutoff: Cutoff) {
  @seen += pairs
  if not line.is_apart(cutoff) { @always_parallel += pairs }
  if line.is_too_close(cutoff) or not line.is_steep_enough() { return }

  for w in 1..steps.starts.size {
    faces = steps.faces.list[steps.starts[w - 1]..steps.starts[w]]
    first_able = faces.partition_point(face => not line.is_able(face, cutoff))
    if first_able == faces.size { continue }

    edit change = @changes[steps.starts[w - 1] + first_able]
    change.able += pairs
    if not line.is_apart(cutoff) { change.parallel -= pairs }
  }
}

fn Counts.add_partner_pairs(
  edit self,
  edit lines: Fan,
  pairing: Pairing,
  table: Table<F32>,
  steps: Steps,
  first: Size,
) {
  for start in pairing.partners_from(first) / lanes..table.blocks.size by fan.most_blocks {
    lines.count(edit @able, pairing, table, steps.faces, first, start)
    @always_parallel += lines.too_close
    @seen += lines.too_close + lines.judged
    each_lane(lines.doubtful, start, second => {
      pairing.each_kind_of_pair(
        first,
        second,
        (line, pairs) => @add_plainly(line, pairs, steps, pairing.cutoff()),
      )
    })
  }
}

fn Counts.join(edit self, take other: Counts) {
  @always_parallel += other.always_parallel
  @seen += other.seen
  for i, change in other.changes {
    @able[i] += other.able[i]
    @changes[i].able += change.able
    @changes[i].parallel += change.parallel
  }
}

// Flattening never raises a count, whether or not it takes in the pairs that can't be judged.
pub fn never_falls(curve: [Step]) -> Bool {
  every i in 1..curve.size {
    curve[i - 1].tally.able <= curve[i].tally.able
      and curve[i - 1].tally.unable >= curve[i].tally.unable
  }
}

// Stops the program if the counts can't be right.
fn Counts.curve(self, slopes: [Slope], start: Size, pairing: Pairing) -> Curve {
  claim identical(result.map(step => step.slope)[..], slopes)
  claim never_falls(result)
  claim every step in result {
    (m, n) = (pairing.firsts.rock.planes.size, pairing.seconds.rock.planes.size)
    2 * (step.tally.unable + step.tally.able + step.tally.parallel)
      == if pairing.is_among { m * (m - 1) } else { 2 * m * n }
  }

  // A pair that was missed would otherwise pass as unable to slide.
  pairs = @seen + pairing.pairs_within_groups()
  if pairs != pairing.pair_count() { panic("the fast count missed or repeated a pair") }

  var curve: Curve = []
  var doubtful_able = 0
  var parallel = @always_parallel + pairing.pairs_within_groups()
  for i, slope in slopes {
    doubtful_able += @changes[start + i].able
    parallel += @changes[start + i].parallel
    curve.push(Step {
      slope,
      tally: Tally.out_of(pairs, Int(@able[start + i]) + doubtful_able, parallel),
    })
  }

  if not never_falls(curve) { panic("flattening raised a count") }
  curve
}

pub fn curves_of(pairing: Pairing, walls: [Wall], interval: Interval) -> List<Curve> {
  claim result.size == walls.size and every curve in result { never_falls(curve) }
  claim every w, wall in walls {
    are_slopes_of(result[w].map(step => step.slope), wall, interval)
  }

  slopes = walls.map(wall => slopes_of(wall, interval))
  var faces = List<Face>(), starts: List<Size> = [0]
  for w, wall in walls {
    for slope in slopes[w] { faces.push(Face.checked(slope, wall.dip_direction)) }
    starts.push(faces.size)
  }

  steps = Steps { faces: Faces(faces), starts }
  size = steps.faces.list.size
  empty = Counts { able: List.filled(size, 0), changes: List.filled(size, Change {}) }
  table = pairing.seconds.table(number => F32(number))
  counts = pairing.firsts.fold(
    empty,
    () => Fan(),
    (edit counted, edit lines, first) => counted.add_partner_pairs(
      edit lines,
      pairing,
      table,
      steps,
      first,
    ),
    Counts.join,
  )

  List.filled_by(walls.size, w => counts.curve(slopes[w], steps.starts[w], pairing))
}

pub fn curves(groups: Groups, walls: [Wall], interval: Interval = 1) -> List<Curve> {
  curves_of(Pairing.among(groups), walls, interval)
}
